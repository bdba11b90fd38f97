import time
import ./clock { Stamp }

// A slow model, which lists every possible pair and takes the closest first. Ties go to the earlier
// outgoing row, and then to the earlier incoming row. The earlier of two has the lower position.
fn model_partners(rows: [SeenCall], times: [Int]) -> List<Size?> {
  var candidates = List<(Int, Size, Size)>()
  for out, made in rows {
    for into, got in rows {
      apart = (times[out] - times[into]).abs()
      is_same_line = made.caller == got.caller and made.callee == got.callee
      if made.is_outgoing and not got.is_outgoing and is_same_line and apart <= 60_000 {
        candidates.push((apart, out, into))
      }
    }
  }

  var partners = List.filled<Size?>(rows.size, none)
  for (_, out, into) in candidates.sorted() {
    if partners[out] is not none or partners[into] is not none { continue }
    partners[out] = into
    partners[into] = out
  }

  partners
}

fn seen_call(ms: Int, is_outgoing: Bool, caller: Size = 0, callee: Size = 1) -> SeenCall {
  at = Stamp { date: time.Date.of(2026, 12, 31), second: ms / 1000, ms: ms % 1000, offset: none }
  SeenCall { at, time: "", is_outgoing, caller, callee, seconds: 0 }
}

test "a pair is at most 60 seconds apart, whichever phone's clock is ahead" {
  is_ahead = each(true, false)
  expect find_partners([seen_call(0, is_ahead), seen_call(60_000, not is_ahead)]) == [1, 0]
  expect find_partners([seen_call(0, is_ahead), seen_call(60_001, not is_ahead)]) == [none, none]
}

test "the closest pair comes first, even if that leaves two rows too far apart" {
  rows = [
    seen_call(0, true),
    seen_call(50_000, false),
    seen_call(60_000, true),
    seen_call(110_000, false),
  ]
  expect find_partners(rows) == [none, 2, 1, none]
}

type Wait = Int where 0 <= it <= 3

// Few waits and people make many ties.
data Drawn { wait: Wait, is_outgoing: Bool, line: (Bool, Bool)? }

test "the pairs are the model's" (drawn: List<Drawn>) {
  unit = each(1, 15_000, 20_000, 30_001)
  var rows = List<SeenCall>(), times = List<Int>(), now = 0
  for row in drawn.first_items(200) {
    now += row.wait * unit
    (from, to) = row.line else (false, true)
    rows.push(seen_call(now, row.is_outgoing, if from { 1 } else { 0 }, if to { 1 } else { 0 }))
    times.push(now)
  }

  expect find_partners(rows) == model_partners(rows, times)
}

test "the pairs are the model's, for every six rows between two people" {
  for pattern in 0..6.pow(6) {
    var rows = List<SeenCall>(), times = List<Int>(), now = 0, rest = pattern
    for _ in 0..6 {
      now += rest % 3 * 20_000
      rows.push(seen_call(now, rest % 6 < 3))
      times.push(now)
      rest /= 6
    }

    expect find_partners(rows) == model_partners(rows, times)
  }
}
