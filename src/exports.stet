// One phone's export: the calls that it made and got.
import unicode
import ./clock { FormCheck, Stamp }
import ./log { Person }
import ./people { Label, People }
import ./sheet { Mistake, Row, Sheet }

// A call as one phone saw it. `time` is `at` as a log is to give it, and `seconds` is 0 if nobody
// answered.
pub data SeenCall {
  at: Stamp,
  time: Text,
  is_outgoing: Bool,
  caller: Person,
  callee: Person,
  seconds: Size,
}

// In milliseconds. Every row has a date, so there's no opening time to count from.
pub fn SeenCall.order(self) -> Int { @at.order(0) }

type Direction = outgoing | incoming | missed

table direction_named(word: Str) -> Direction? {
  "out" or "outgoing"    => :outgoing
  "in" or "incoming"     => :incoming
  "missed" or "rejected" => :missed
  else                   => none
}

fn read_other_party(row: Row) -> Label {
  written = row.required_cell(:number)
  Label.parse(if unicode.trim(written).is_empty() { "Withheld" } else { written })
    else fail row.bad_cell(:number, "a number, or a name that can be printed")
}

fn read_call(row: Row, owner: Person, edit everyone: People) -> SeenCall {
  at = row.read_time()
  date = at.date else fail Mistake { line: row.line, problem: "every row needs a date" }
  direction = direction_named(row.required_cell(:direction).lower_ascii())
    else fail row.bad_cell(:direction, "out, outgoing, in, incoming, missed or rejected")
  other = everyone.meet(read_other_party(row))
  seconds = row.read_seconds() else 0

  is_outgoing = direction is :outgoing
  SeenCall {
    at,
    time: "{date} {at.clock_time()}{clock.fraction_and_zone(row.required_cell(:time))}",
    is_outgoing,
    caller: if is_outgoing { owner } else { other },
    callee: if is_outgoing { other } else { owner },
    seconds: if direction is :missed { 0 } else { seconds },
  }
}

// The rows come in the phone's own order, which is from the bottom if it lists the newest first.
// All the phones share one `form`.
pub fn read(
  text: Str,
  owner: Person,
  edit everyone: People,
  edit form: FormCheck,
) -> Sheet<SeenCall> {
  // There's one row for each line that isn't blank, apart from the headings.
  claim if succeeds {
    result.rows.size == text.lines().count(line => not line.is_empty()) - 1
  }

  var export = sheet.read(text, :export, row => {
    call = read_call(row, owner, edit everyone)
    if not form.accepts(call.at) {
      fail Mistake { line: row.line, problem: "a zone has to be on every phone's rows or on none" }
    }

    call
  })

  if log.is_newest_first(export.rows.map(call => call.order())) { export.rows.reverse() }
  export
}
