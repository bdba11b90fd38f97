import ./samples { Row, night, night_of }

test "a call sprouts from the last one that its caller answered" {
  garden = sow(night("23:50,A,B,9\n23:51,C,B,9\n23:52,D,B,0\n23:53,B,E,9\n23:53,E,E,9\n").calls)
  expect garden.sources == [none, none, none, 1, 3]
  expect garden.seedlings == [0, 1, 2]
}

test "midnight opens the flowers" {
  calls = night("23:58,A,B,120\n23:58,A,B,121\n23:59,A,B,0\n00:00,A,B,1\n00:01,A,B,1\n").calls
  expect calls.map(bloom) == [:furled, :gilded, :bud, :gilded, :open]
}

expect leaf_length(30) < leaf_length(60) < leaf_length(600) < leaf_length(3600)

test "the man who tried eleven times stands apart, even if he was rung and got through" {
  tries = "23:51,Finch,Lark,0\n".repeat(10)
  garden = sow(night("23:50,A,Finch,9\n{tries}23:58,Finch,Lark,9\n23:59,Lark,B,9\n").calls)
  expect garden.spears == [[1, 2, 3, 4, 5, 6, 7, 8, 9, 10, 11]]
  expect garden.offspring[0].is_empty() and garden.offspring[11] == [12]
}

test "answered calls, or fewer than six tries, aren't asparagus" {
  expect sow(night("23:51,A,B,9\n".repeat(6)).calls).seedlings.size == 6
  expect sow(night("23:51,A,B,0\n".repeat(5)).calls).spears.is_empty()
  expect sow(night("23:51,A,B,9\n23:51,B,A,9\n".repeat(11)).calls).spears.is_empty()
}

test "every call is sown exactly once, and on its source unless it's asparagus" (rows: List<Row>) {
  calls = night_of(rows).calls
  garden = sow(calls)
  sown = garden.seedlings + (garden.spears + garden.offspring).flat_map(ids => ids)
  expect sown.sorted() == List.filled_by(calls.size, id => id)
  expect garden.seedlings.all(id => garden.sources[id] is none)
  for parent, children in garden.offspring {
    expect children.all(id => garden.sources[id] == parent)
  }
}

test "six tries are asparagus only if more than half went unanswered, rung first or not" {
  (answered, unanswered) = (each(0..8), each(0..8))
  tries = "23:51,A,B,9\n".repeat(answered) + "23:51,A,B,0\n".repeat(unanswered)
  rung_first = each("23:50,C,A,9\n", "")
  expect sow(night(rung_first + tries).calls).spears.is_empty()
    == not (answered + unanswered >= 6 and unanswered > answered)
}

test "answered calls are ordinary, even if only some have a call to sprout from" {
  expect sow(night("23:50,A,B,9\n".repeat(6) + "23:51,C,A,9\n23:52,A,B,9\n").calls).spears
    .is_empty()
}

// Milliseconds from the stroke of midnight.
type NearMidnight = Int where -3000 <= it <= 3000

test "order and blooms go by the time as it's written, to the millisecond" (
  times: List<NearMidnight>,
) {
  has_dates = each(false, true)
  starts = times + [-1001, -1000, -999, -1, 0, 1]
  var rows = ""
  for start in starts {
    (date, minute) = if start < 0 { ("2026-12-31 ", "23:59") } else { ("2027-01-01 ", "00:00") }
    ms = start.floor_mod(60_000)
    time = "{minute}:{(ms / 1000).zero_pad(2)}.{(ms % 1000).zero_pad(3)}"
    rows.add("{if has_dates { date } else { "" }}{time},{start},A,1\n")
  }

  log = night(rows)
  for id, start in starts.sorted() {
    expect log.names[log.calls[id].caller] == "{start}"
    expect bloom(log.calls[id])
      == if start > 0 { :open } else if start + 1000 > 0 { :gilded } else { :furled }
  }
}
