// Finds the calls that were seen twice: on the caller's phone, and on the one that was rung.
import ./exports { SeenCall }

const window_ms = 60_000

// Whether `made` is one person's outgoing row to another, and `got` is the other's incoming row
// from them, at most 60 seconds before or after.
pub spec fn are_one_call(made: SeenCall, got: SeenCall) -> Bool {
  made.is_outgoing
    and not got.is_outgoing
    and made.caller == got.caller
    and made.callee == got.callee
    and -60 * 1000 <= made.order() - got.order() <= 60 * 1000
}

// Each row is its partner's partner, so none pairs twice, and the two could be one call.
pub spec fn are_sound(rows: [SeenCall], partners: [Size?]) -> Bool {
  partners.size == rows.size and every id in 0..rows.size {
    if partners[id] is some(other) {
      other < rows.size
        and partners[other] == id
        and (are_one_call(rows[id], rows[other]) or are_one_call(rows[other], rows[id]))
    }
  }
}

// Each person has one phone, so such rows are on the caller's and on the callee's.
fn can_pair(a: SeenCall, b: SeenCall) -> Bool {
  claim result == (are_one_call(a, b) or are_one_call(b, a))

  a.is_outgoing != b.is_outgoing
    and (a.caller, a.callee) == (b.caller, b.callee)
    and (a.order() - b.order()).abs() <= window_ms
}

// Makes two rows a pair, if they can be one and both are free.
fn join(rows: [SeenCall], edit partners: List<Size?>, a: Size, b: Size) -> Bool {
  if partners[a] is not none or partners[b] is not none or not can_pair(rows[a], rows[b]) {
    return false
  }

  partners[a] = b
  partners[b] = a
  true
}

// The unpaired rows that have one caller, callee, time and direction, earliest first. `before` and
// `after` are the nearest runs that still have rows.
type Run { time: Int, rows: Deque<Size>, before: Size?, after: Size? }

// Two runs that are next to each other, and the time between them.
data Gap { ms: Int, left: Size, right: Size }

// Of two gaps that tie, the left one has the earlier rows.
fn is_closer(a: Gap, b: Gap) -> Bool { (a.ms, a.left) < (b.ms, b.left) }

// The runs are sorted by caller, callee and time. The closest pair is then always in two runs that
// are neighbors, so even a flood of calls in one minute needs only a few gaps for each row.
type Lineup { runs: List<Run> = [], gaps: Heap<Gap> = Heap() }

fn Lineup.new(rows: [SeenCall]) -> Lineup {
  keys = rows.map(row => (row.caller, row.callee, row.order(), row.is_outgoing))
  all: List<Size> = List.filled_by(rows.size, id => id)
  sorted = all.sorted_by(id => keys[id])
  var lineup = Lineup {}
  for at, ids in sorted.chunks_by(id => keys[id]) {
    lineup.runs.push(Run {
      time: rows[ids[0]].order(),
      rows: Deque.of(ids),
      before: none,
      after: none,
    })

    if at > 0 { lineup.link(at - 1, at) }
  }

  lineup
}

fn Lineup.link(edit self, before: Size?, after: Size?) {
  if before is some(left) { @runs[left].after = after }
  if after is some(right) { @runs[right].before = before }
  if before is some(left) and after is some(right) {
    @gaps.push(Gap { ms: @runs[right].time - @runs[left].time, left, right }, is_closer)
  }
}

// Takes a run's earliest row. Its neighbors meet if that was its last.
fn Lineup.take_first(edit self, at: Size) {
  @runs[at].rows.pop_front()
  if @runs[at].rows.is_empty() { @link(@runs[at].before, @runs[at].after) }
}

// Returns each row's partner, taking the closest pairs first. Ties go to the earlier outgoing row,
// and then to the earlier incoming row, so rows at the same time have to be in their phone's order.
pub fn find_partners(rows: [SeenCall]) -> List<Size?> {
  claim are_sound(rows, result)

  var partners = List.filled<Size?>(rows.size, none), lineup = Lineup(rows)
  while lineup.gaps.pop(is_closer) is some(gap) {
    invariant are_sound(rows, partners)

    while lineup.runs[gap.left].rows.first() is some(a)
        and lineup.runs[gap.right].rows.first() is some(b)
        and join(rows, edit partners, a, b) {
      lineup.take_first(gap.left)
      lineup.take_first(gap.right)
    }
  }

  partners
}
