// A night's calls, and how they're read from CSV.
import csv
import printf
import time
import unicode
import ./clock { Stamp }

// A position in `Log.names`.
pub type Person = Size

// `seconds` is the length of the conversation, if there was one and the log gives it.
pub data Call { at: Stamp, caller: Person, callee: Person, is_answered: Bool, seconds: Size? }

// The calls are in the order in which they were plugged. Elsewhere a call is known by its position.
// Each warning is one line, and is safe to show on a terminal.
pub data Log { names: List<Text>, calls: List<Call>, warnings: List<Text> }

pub data BadLog { line: Int, problem: Text }

table Column | alias: Str? {
  time       | "when"
  date       | none
  caller     | "from"
  callee     | "to"
  seconds    | "duration"
  answered   | "connected"
}

// Returns none for a column that's ignored.
fn column_headed(heading: Str) -> Column? {
  name = unicode.name_key(heading)
  Column.all.first_where(column => column.name == name or column.alias == name)
}

const separators: [csv.Separator; 4] = [',', ';', '\t', '|']

fn has_needed_columns(headings: [Text]) -> Bool {
  columns = headings.filter_map(column_headed)
  columns.has(:time) and columns.has(:caller) and columns.has(:callee)
}

// Returns the separator that splits the first row into a log's headings, if any does.
fn find_separator(text: Str) -> csv.Separator? {
  for separator in separators {
    var first = csv.reader(text, separator)
    if (first.next() catch _ { false }) and has_needed_columns(first.row) { return separator }
  }

  none
}

// Whether the text begins as a log does, whatever its rows are like. A heading may run over several
// lines here, since a log that's refused is still worth keeping.
pub fn has_headings(text: Str) -> Bool { find_separator(text) is not none }

// The people met so far. The first spelling of a name is the one that's printed.
type Directory { names: List<Text> = [], people: Map<Text, Person> = Map() }

fn Directory.look_up(edit self, name: Str) -> Person {
  person = @people.get_or_insert(unicode.name_key(name), @names.size)
  if person == @names.size { @names.push(name) }
  person
}

// `columns` says what each of the cells is.
type Row { line: Int, columns: [Column?], cells: [Text] } where cells.size == columns.size

fn cell(row: Row, column: Column) -> Str? { row.cells[try row.columns.find(column)].trim() }

fn required_cell(row: Row, column: Column) -> Str {
  cell(row, column) else panic("the heading was checked")
}

fn bad_cell(row: Row, column: Column, expected: Str) -> BadLog {
  BadLog { line: row.line, problem: "the {column.name} column needs {expected}" }
}

// The date column is for a time that has no date of its own.
fn read_time(row: Row) -> Stamp {
  (date, written) = (cell(row, :date) else "", required_cell(row, :time))
  var at = Stamp.parse(written)
  if not date.is_empty() and at?.date is none {
    if time.Date.parse(date) is none { fail bad_cell(row, :date, "a date such as 2026-12-31") }
    at = Stamp.parse("{date} {written}")
  }

  at else fail bad_cell(row, :time, "a time such as 23:52 or 2026-12-31 23:52:10")
}

fn read_name(row: Row, column: Column) -> Text {
  name = unicode.words(required_cell(row, column)).join(" ")
  if unicode.display_width(name) == 0 or name.char_list().any(c => c.is_unsafe_to_print()) {
    fail bad_cell(row, column, "a name that can be printed")
  }

  name
}

fn read_seconds(row: Row) -> Size? {
  text = try cell(row, :seconds)
  if text.is_empty() { return none }
  if text.has(':') {
    return clock.parse_length(text)
      else fail bad_cell(row, :seconds, "a length such as 3:20 or 1:03:20")
  }

  number = text.to_int() else fail bad_cell(row, :seconds, "a whole number")
  seconds = Size.of(number) else fail bad_cell(row, :seconds, "a length that a call could have")
  seconds
}

fn read_is_answered(row: Row, seconds: Size?) -> Bool {
  answer = cell(row, :answered) else return cell(row, :seconds) is none or (seconds else 0) > 0
  match answer.lower_ascii() {
    "yes" | "true" | "1" => true
    "no" | "false" | "0" => false
    else => fail bad_cell(row, :answered, "yes or no")
  }
}

fn read_call(row: Row, edit directory: Directory) -> Call {
  at = read_time(row)
  caller = directory.look_up(read_name(row, :caller))
  callee = directory.look_up(read_name(row, :callee))
  seconds = read_seconds(row)
  is_answered = read_is_answered(row, seconds)
  Call { at, caller, callee, is_answered, seconds: if is_answered { seconds } else { none } }
}

// Each line is split by itself, so a quote that's left open can't take in the lines below it.
fn split_cells(text: Str, line: Int, separator: csv.Separator) -> List<Text> {
  // Unlike `csv.reader`, this one doesn't pass over a byte-order mark in the middle of the file.
  var reader = csv.reader_with_blank_lines(text, separator)
  _ = reader.next() catch e { fail BadLog { line, problem: "{e.kind.message()}" } }
  reader.row
}

const no_headings = "expected the headings time, caller and callee"

fn read_headings(headings: [Text], line: Int) -> List<Column?> {
  if not has_needed_columns(headings) { fail BadLog { line, problem: no_headings } }

  columns = headings.map(column_headed)
  for column in Column.all {
    if columns.count(each => each == column) > 1 {
      fail BadLog { line, problem: "there's more than one {column.name} column" }
    }
  }

  columns
}

fn heading_warnings(headings: [Text], columns: [Column?]) -> List<Text> {
  var ignored = List<Text>()
  for at, heading in headings {
    if columns[at] is not none { continue }
    name = printf.replace_control_chars(unicode.trim(heading))
    ignored.push(if name.is_empty() { "column {at + 1}" } else { name })
  }

  if ignored.is_empty() { return [] }
  var warnings: List<Text> = ["ignored columns: {ignored.join(", ")}"]
  if not columns.has(:seconds) and not columns.has(:answered) {
    warnings.push("no seconds or answered column, so every call counts as answered")
  }

  warnings
}

fn read_rows(text: Str) -> Log {
  // If no separator gives the headings, the guess only serves to say what's wrong with them.
  separator = find_separator(text) else csv.guess_separator(text)
  lines = text.lines()
  top = lines.find_where(line => not line.is_empty())
    else fail BadLog { line: 1, problem: no_headings }
  headings = split_cells(lines[top], top + 1, separator)
  columns = read_headings(headings, top + 1)
  var directory = Directory {}, calls = List<Call>()
  for at in top + 1..lines.size {
    if lines[at].is_empty() { continue }
    line = at + 1
    cells = split_cells(lines[at], line, separator)
    if cells.size != columns.size {
      fail BadLog { line, problem: "{csv.ErrorKind.wrong_cell_count.message()}" }
    }

    call = read_call(Row { line, columns, cells }, edit directory)
    if calls.first() is some(first) and not call.at.has_form_of(first.at) {
      fail BadLog { line, problem: "a date or a zone has to be on every row or on none" }
    }

    calls.push(call)
  }

  Log { names: directory.names, calls, warnings: heading_warnings(headings, columns) }
}

pub fn decode(bytes: [u8]) -> Str {
  if bytes.find_invalid_utf8() is some(at) {
    fail BadLog {
      line: 1 + bytes[..at].count(byte => byte == '\n'),
      problem: "the text isn't UTF-8",
    }
  }

  bytes.utf8() else panic("it was just checked")
}

// No row is later than the row above it, and at least one is earlier.
spec fn runs_backward(rows: [Call], opening: clock.DaySecond) -> Bool {
  (every lower in 1..rows.size {
    rows[lower].at.order(opening) <= rows[lower - 1].at.order(opening)
  })
    and any lower in 1..rows.size {
      rows[lower].at.order(opening) < rows[lower - 1].at.order(opening)
    }
}

// Of two calls at the same time the upper row is first, unless the log is newest first.
fn put_in_order(edit calls: List<Call>, opening: clock.DaySecond) {
  claim is_permutation(calls, old calls)
  claim every at in 1..calls.size {
    calls[at - 1].at.order(opening) <= calls[at].at.order(opening)
  }

  claim if runs_backward(old calls, opening) {
    identical(calls, (old calls).reversed())
  } else {
    keeps_ties(calls, old calls, (a, b) => a.at.order(opening) < b.at.order(opening))
  }

  times = calls.map(call => call.at.order(opening))
  is_newest_first = times.reversed().is_sorted() and not times.is_sorted()
  if is_newest_first { calls.reverse() } else { calls.sort_by_int(call => call.at.order(opening)) }
}

pub fn read(text: Str) -> Log {
  // There's one call for each line that isn't blank, apart from the headings.
  claim if succeeds {
    result.calls.size == text.lines().count(line => not line.is_empty()) - 1
  }

  var log = read_rows(text)
  opening = clock.opening_time(log.calls.map(call => call.at.second))
  put_in_order(edit log.calls, opening)
  log
}
