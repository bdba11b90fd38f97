// A night's calls, and how they're read from CSV.
import unicode
import ./clock { FormCheck, Stamp }
import ./sheet { Mistake, Column, Row }

// A position in `Log.names`.
pub type Person = Size

// `seconds` is the length of the conversation, if there was one and the log gives it.
pub data Call { at: Stamp, caller: Person, callee: Person, is_answered: Bool, seconds: Size? }

// The calls are in the order in which they were plugged. Elsewhere a call is known by its position.
// Each warning is one line, and is safe to show on a terminal.
pub data Log { names: List<Text>, calls: List<Call>, warnings: List<Text> }

// The people met so far. The first spelling of a name is the one that's printed.
pub data Directory { names: List<Text> = [], people: Map<Text, Person> = Map() }

pub fn Directory.look_up(edit self, key: Str, name: Str) -> Person {
  person = @people.get_or_insert(key, @names.size)
  if person == @names.size { @names.push(name) }
  person
}

// Tidies a name's spaces. Returns none if it can't be printed.
pub fn parse_name(written: Str) -> Text? {
  name = unicode.words(written).join(" ")
  if unicode.display_width(name) == 0 or name.char_list().any(c => c.is_unsafe_to_print()) {
    return none
  }

  name
}

fn read_person(row: Row, column: Column, edit directory: Directory) -> Person {
  name = parse_name(row.required_cell(column))
    else fail row.bad_cell(column, "a name that can be printed")
  directory.look_up(unicode.name_key(name), name)
}

fn read_is_answered(row: Row, seconds: Size?) -> Bool {
  answer = row.cell(:answered) else return row.cell(:seconds) is none or (seconds else 0) > 0
  match answer.lower_ascii() {
    "yes" | "true" | "1" => true
    "no" | "false" | "0" => false
    else => fail row.bad_cell(:answered, "yes or no")
  }
}

fn read_call(row: Row, edit directory: Directory) -> Call {
  at = row.read_time()
  caller = read_person(row, :caller, edit directory)
  callee = read_person(row, :callee, edit directory)
  seconds = row.read_seconds()
  is_answered = read_is_answered(row, seconds)
  Call { at, caller, callee, is_answered, seconds: if is_answered { seconds } else { none } }
}

fn read_rows(text: Str) -> Log {
  var directory = Directory {}, form = FormCheck {}
  file = sheet.read(text, :log, row => {
    call = read_call(row, edit directory)
    if not form.accepts(call.at) {
      fail Mistake { line: row.line, problem: "a date or a zone has to be on every row or on none" }
    }

    call
  })

  Log { names: directory.names, calls: take file.rows, warnings: file.warnings }
}

// No row is later than the row above it, and at least one is earlier.
spec fn runs_backward(rows: [Call], opening: clock.DaySecond) -> Bool {
  (every lower in 1..rows.size {
    rows[lower].at.order(opening) <= rows[lower - 1].at.order(opening)
  })
    and any lower in 1..rows.size {
      rows[lower].at.order(opening) < rows[lower - 1].at.order(opening)
    }
}

pub fn is_newest_first(times: [Int]) -> Bool {
  times.reversed().is_sorted() and not times.is_sorted()
}

// Of two calls at the same time the upper row is first, unless the log is newest first.
fn put_in_order(edit calls: List<Call>, opening: clock.DaySecond) {
  claim is_permutation(calls, old calls)
  claim every at in 1..calls.size {
    calls[at - 1].at.order(opening) <= calls[at].at.order(opening)
  }

  claim if runs_backward(old calls, opening) {
    identical(calls, (old calls).reversed())
  } else {
    keeps_ties(calls, old calls, (a, b) => a.at.order(opening) < b.at.order(opening))
  }

  times = calls.map(call => call.at.order(opening))
  if is_newest_first(times) {
    calls.reverse()
  } else {
    calls.sort_by_int(call => call.at.order(opening))
  }
}

pub fn read(text: Str) -> Log {
  // There's one call for each line that isn't blank, apart from the headings.
  claim if succeeds {
    result.calls.size == text.lines().count(line => not line.is_empty()) - 1
  }

  var log = read_rows(text)
  opening = clock.opening_time(log.calls.map(call => call.at.second))
  put_in_order(edit log.calls, opening)
  log
}
