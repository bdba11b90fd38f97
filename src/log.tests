fn callers(text: Str) -> Text {
  log = read(text)
  log.calls.map(call => log.names[call.caller]).join(" ")
}

test "calls are put in order across midnight, and ties go by their rows" {
  expect callers("time,caller,callee\n00:05,C,A\n23:50,B,A\n23:50,A,B\n") == "A B C"
  expect callers("time,caller,callee\n23:50,B,A\n00:05,C,A\n23:50,A,B\n") == "B A C"
  expect callers("time,caller,callee\n23:50,B,A\n23:50,A,B\n") == "B A"
  expect callers("time,caller,callee\n2027-01-02 00:05,C,A\n2027-01-01 00:10,B,A\n") == "B C"
}

type Hour = Int where 0 <= it < 24

test "a log with no dates keeps every row, and is read as the shortest night that it could be" (
  hours: List<Hour>,
) {
  var text = "time,caller,callee\n"
  for row, hour in hours { text.add("{hour}:00,{row},A\n") }
  log = read(text)
  rows = log.calls.map(call => log.names[call.caller].to_int() else panic("callers are numbers"))
  expect rows.sorted() == List.filled_by(hours.size, row => row)

  start = hours[rows.first() else return]
  elapsed = hours.map(hour => (hour - start + 24) % 24)
  is_newest_first = elapsed.reversed().is_sorted() and not elapsed.is_sorted()
  expect rows.map(row => (elapsed[row], if is_newest_first { -row } else { row })).is_sorted()
  spans = hours.map(first => hours.map(hour => (hour - first + 24) % 24).max() else 0)
  expect spans[rows[0]] == spans.min()
}

test "a zone decides the order, but not the time that's printed" {
  log = read("time,from,to\n2026-12-31T23:30-05:00,A,B\n2027-01-01T00:10+01:00,B,A\n")
  expect log.calls.map(call => call.at.spoken()) == ["12:10 a.m.", "11:30 p.m."]
}

test "zones and fractions count toward whether a log is newest first" {
  (earlier, also_earlier, later) = each(
    ("2027-01-01T00:10+01:00", "2026-12-31T23:10Z", "2026-12-31T23:30-05:00"),
    ("23:50:10.1", "23:50:10.100", "23:50:10.9"),
  )

  expect callers("time,from,to\n{later},C,A\n{earlier},B,A\n{also_earlier},A,B\n") == "A B C"
  expect callers("time,from,to\n{earlier},B,A\n{also_earlier},A,B\n{later},C,A\n") == "B A C"
}

test "the date may have a column of its own" {
  expect callers("date,time,from,to\n2026-12-30,23:55,A,B\n2026-12-31,23:50,B,C\n") == "A B"
}

type Day = Int where 10 <= it <= 31

test "a date means the same in its own column as before the time" (times: List<(Day, Hour)>) {
  zone = each("", "-05:00")
  var joined = "time,from,to\n", apart = "time,from,to,Date\n"
  for row, (day, hour) in times {
    joined.add("2026-12-{day} {hour}:30{zone},{row},A\n")
    apart.add("{hour}:30{zone},{row},A,2026-12-{day}\n")
  }

  expect read(apart) == read(joined)
}

test "a date is never passed over or guessed at" {
  date = each("01/02/2027", "Friday", "2027-02-30", "")
  expect read("date,time,from,to\n2026-12-31,23:50,A,B\n{date},00:10,B,C\n") fails Mistake {
    line: 3,
    ..,
  }
}

test "a time that has its date needs none from the date column" {
  expect read("date,time,from,to\nThursday,2026-12-31 23:50,A,B\n")
    == read("time,from,to\n2026-12-31 23:50,A,B\n")
}

test "headings may be in any order and case, with others among them" {
  expect callers("To;Note;WHEN; From\nB;hello;23:50;A\n") == "A"
}

test "a column that's ignored may be there twice" {
  expect callers("time,from,note,to,note\n23:50,A,x,B,y\n") == "A"
}

table Extra | heading: Str {
  note      | "note"
  shouted   | "NOTE "
  blank     | ""
  similar   | "time zone"
  exported  | "direction"
}

test "other columns change nothing, wherever they are" (extras: List<(Extra, u8)>) {
  var headings: List<Text> = ["time", "from", "to", "seconds"]
  var cells: List<Text> = ["23:50", "A", "B", "9"]
  plain = read("{headings.join(",")}\n{cells.join(",")}\n")
  for (extra, place) in extras {
    at = Int(place) % (cells.size + 1)
    headings.insert(at, extra.heading)
    cells.insert(at, "0")
  }

  log = read("{headings.join(",")}\n{cells.join(",")}\n")
  expect log.names == plain.names and log.calls == plain.calls
}

test "a column that's read may not be there twice, by either of its names" {
  again = each("time", "WHEN", "caller", "from", "to", "duration")
  expect read("\ntime,from,to,seconds,{again}\n23:50,A,B,9,9\n") fails Mistake { line: 2, .. }
}

test "commas in a log's cells don't hide its semicolons" {
  expect callers("time;from;to;notes (who, what, where, why, when)\n23:50;Smith, J;B;\n")
    == "Smith, J"

  row = "23:50;Smith, J;B\n"
  expect read("time;from;to\n{row}23:51 Smith, J B\n{row}{row}") fails Mistake { line: 3, .. }
}

type Marks = Int where 0 <= it <= 5

test "the separator is the one between the headings, whatever the cells hold" (
  in_heading: Marks,
  in_name: Marks,
  before: Marks,
  after: Marks,
) {
  (between, inside) = (each(",", ";", "\t", "|"), each(",", ";", "|"))
  if between == inside { return }
  name = "A{"{inside} J".repeat(in_name)}"
  row = ["23:50", name, "B", "\n"].join(between)
  head = ["time", "from", "to", "note{"{inside} x".repeat(in_heading)}\n"].join(between)
    + row.repeat(before)
  expect callers(head + row.repeat(after)) == List.filled(before + after, name).join(" ")

  var line = 0
  _ = read("{head}23:50 {name} B\n{row.repeat(after)}") catch Mistake(e) { line = e.line }
  expect line == 2 + before
}

test "one person may be spelled in several ways" {
  log = read("time,caller,callee\n23:50,Aunt Zoë,Bo\n23:51, bo ,AUNT  ZOË\n")
  expect log.names == ["Aunt Zoë", "Bo"]
}

fn outcomes(text: Str) -> List<(Bool, Size?)> {
  read(text).calls.map(call => (call.is_answered, call.seconds))
}

test "a call is answered by its answered column, or else by its seconds" {
  expect outcomes("time,from,to\n23:50,A,B\n") == [(true, none)]
  expect outcomes("time,from,to,seconds\n23:50,A,B,9\n23:51,A,B,0\n23:52,A,B,\n")
    == [(true, 9), (false, none), (false, none)]
  expect outcomes("time,from,to,seconds,answered\n23:50,A,B,9,no\n23:51,A,B,0,Yes\n")
    == [(false, none), (true, 0)]
}

test "a length may be written as on a phone" {
  expect outcomes("time,from,to,seconds\n23:50,A,B,3:20\n23:51,A,B,1:03:20\n23:52,A,B,00:00\n")
    == [(true, 200), (true, 3800), (false, none)]
}

test "any kind of space may be around a heading" {
  space = each(" ", "\u{a0}", "\u{3000}")
  expect outcomes("time,from,to,{space}Seconds{space}\n23:50,A,B,0\n") == [(false, none)]
}

test "a bad row is reported by its line" {
  row = each(
    "soon,A,B,1",
    "2026-12-31 23:51,A,B,1",
    "23:51,,B,1",
    "23:51,A,\u{200b},1",
    "23:51,A,B\u{1b}[2J,1",
    "23:51,A,B,-1",
    "23:51,A,B,1.5",
    "23:51,A,B,3:75",
    "23:51,A,B",
    "23:51,A,B,1,1",
    "23:51,\"A,B,1",
    "23:51,\"A\nB\",C,1",
    "\u{feff}",
    " ",
  )

  expect read("time,caller,callee,seconds\n23:50,A,B,1\n{row}\n") fails Mistake { line: 3, .. }
}

// What a log may have before its bad row.
table Filler | text: Str {
  row        | "23:50,A,B\n"
  windows    | "23:50,A,B\r\n"
  blank      | "\n"
  quoted     | "23:50,\"A, \"\"B\"\"\",C\n"
}

test "the line is right wherever the bad row is, even if it isn't UTF-8" (
  before: List<Filler>,
  after: List<Filler>,
) {
  bad_row =
    each(concat(["23:51,A,\n"]), concat(["23:51,A\n"]), concat(["23:51,Zo", [0xeb], ",B\n"]))
  (head, tail) =
    (before.map(filler => filler.text).join(""), after.map(filler => filler.text).join(""))
  bytes = concat(["time,caller,callee\n", head, bad_row, tail])
  var line = 0
  _ = read(sheet.decode(bytes)) catch Mistake(e) { line = e.line }
  expect line == 2 + before.size
}

// How a cell may be written, where # stands for its words.
table Quoting | is_closed: Bool | form: Str {
  bare        | true            | "#"
  quoted      | true            | "\"#\""
  ditto       | false           | "\""
  opened      | false           | "\"#"
  doubled     | false           | "\"#\"\""
  only_closed | false           | "#\""
}

type Place = Int where 0 <= it < 4

test "each line is its own call, or the first with an odd quote is refused" (
  in_headings: Quoting?,
  rows: List<(Quoting, Bool)>,
  place: Place,
) {
  (between, ending) = (each(",", ";", "\t", "|"), each("\n", "\r\n"))
  var lines = List<Text>(), bad_lines = List<Int>()
  for row, (quoting, has_gap) in [(in_headings else :bare, false)] + rows {
    var cells: List<Text> = ["time", "from", "to", "note"]
    if row > 0 { cells = ["23:50", "{row}", "B", "hats"] }
    cells[place] = quoting.form.replace("#", cells[place])
    if has_gap { lines.push("") }
    lines.push(cells.join(between))
    if not quoting.is_closed { bad_lines.push(lines.size) }
  }

  text = lines.join(ending) + each("", ending)
  var refused_at: Int? = none
  _ = read(text) catch Mistake(e) { refused_at = e.line }
  expect refused_at == bad_lines.first()
  if refused_at is none {
    expect callers(text) == List.filled_by(rows.size, row => "{row + 1}").join(" ")
  }
}

expect read("\n\ntime,caller\n") fails Mistake { line: 3, .. }

expect read("time,from,to\n2026-12-31 23:50,A,B\n2026-12-31 23:51Z,A,B\n") fails Mistake {
  line: 3,
  ..,
}

expect read("time,from,to\n23:52,A,B\n23:51,,B\n23:50,A,B\n23:50,A,B\n") fails Mistake {
  line: 3,
  ..,
}

expect read("") fails Mistake { line: 1, .. }
expect read("23:50,A,B\n") fails Mistake { line: 1, .. }
expect read("time,from,to,answered\n23:50,A,B,maybe\n") fails Mistake { line: 2, .. }

test "a damaged log is read or refused" (position: u16, damage: Text) {
  whole = "time,caller,callee,seconds\n2026-12-31T23:50:00Z,\"A, B\",C,12\n"
  at = Int(position) % whole.size
  _ = read("{whole[..at]}{damage}{whole[at + 1..]}") catch Mistake(_) { return }
}
