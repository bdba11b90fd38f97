// The rules that every file is read by: its headings, its lines and the cells in them.
import csv
import printf
import time
import unicode
import ./clock { Stamp }

// What's wrong with a log, an export or an address book.
pub data Mistake { line: Int, problem: Text }

pub table Column | alias: Str? {
  time           | "when"
  date           | none
  caller         | "from"
  callee         | "to"
  seconds        | "duration"
  answered       | "connected"
  direction      | none
  number         | none
  name           | none
}

pub table Kind | noun: Str      | needed: [Column]                       | optional: [Column] {
  log          | "log"          | [:time, :caller, :callee]              | [:date, :seconds, :answered]
  export       | "export"       | [:time, :direction, :number, :seconds] | [:date]
  book         | "address book" | [:number, :name]                       | []
}

// Returns none for a column that's ignored.
fn Kind.column_headed(self, heading: Str) -> Column? {
  name = unicode.name_key(heading)
  (@needed + @optional).first_where(column => column.name == name or column.alias == name)
}

const separators: [csv.Separator; 4] = [',', ';', '\t', '|']

fn Kind.has_needed_columns(self, headings: [Text]) -> Bool {
  columns = headings.filter_map(heading => @column_headed(heading))
  @needed.all(column => columns.has(column))
}

// Returns the separator that splits the first row into this kind's headings, if any does.
fn Kind.find_separator(self, text: Str) -> csv.Separator? {
  for separator in separators {
    var first = csv.reader(text, separator)
    if (first.next() catch _ { false }) and @has_needed_columns(first.row) { return separator }
  }

  none
}

// Whether the text begins as this kind of file does, whatever its rows are like, and even if a
// heading runs over several lines. This mostly chooses the message when --out refuses a file. It's
// what keeps one only if that's a redirected stream, or also begins as a packet or advice does.
pub fn Kind.has_headings(self, text: Str) -> Bool { @find_separator(text) is not none }

fn Kind.no_headings(self, line: Int) -> Mistake {
  names = @needed.map(column => column.name)
  last = names.size - 1
  Mistake { line, problem: "expected the headings {names[..last].join(", ")} and {names[last]}" }
}

fn Kind.read_headings(self, headings: [Text], line: Int) -> List<Column?> {
  if not @has_needed_columns(headings) { fail @no_headings(line) }

  columns = headings.map(heading => @column_headed(heading))
  for column in Column.all {
    if columns.count(each => each == column) > 1 {
      fail Mistake { line, problem: "there's more than one {column.name} column" }
    }
  }

  columns
}

fn Kind.heading_warnings(self, headings: [Text], columns: [Column?]) -> List<Text> {
  var ignored = List<Text>()
  for at, heading in headings {
    if columns[at] is not none { continue }
    name = printf.replace_control_chars(unicode.trim(heading))
    ignored.push(if name.is_empty() { "column {at + 1}" } else { name })
  }

  if ignored.is_empty() { return [] }
  var warnings: List<Text> = ["ignored columns: {ignored.join(", ")}"]
  if self is :log and not columns.has(:seconds) and not columns.has(:answered) {
    warnings.push("no seconds or answered column, so every call counts as answered")
  }

  warnings
}

// `columns` says what each of the cells is.
pub type Row { pub line: Int, columns: [Column?], cells: [Text] } where cells.size == columns.size

pub fn Row.cell(self, column: Column) -> Str? { @cells[try @columns.find(column)].trim() }

pub fn Row.required_cell(self, column: Column) -> Str {
  @cell(column) else panic("the heading was checked")
}

pub fn Row.bad_cell(self, column: Column, expected: Str) -> Mistake {
  Mistake { line: @line, problem: "the {column.name} column needs {expected}" }
}

// The date column is for a time that has no date of its own.
pub fn Row.read_time(self) -> Stamp {
  (date, written) = (@cell(:date) else "", @required_cell(:time))
  var at = Stamp.parse(written)
  if not date.is_empty() and at?.date is none {
    if time.Date.parse(date) is none { fail @bad_cell(:date, "a date such as 2026-12-31") }
    at = Stamp.parse("{date} {written}")
  }

  at else fail @bad_cell(:time, "a time such as 23:52 or 2026-12-31 23:52:10")
}

pub fn Row.read_seconds(self) -> Size? {
  text = try @cell(:seconds)
  if text.is_empty() { return none }
  if text.has(':') {
    return clock.parse_length(text)
      else fail @bad_cell(:seconds, "a length such as 3:20 or 1:03:20")
  }

  number = text.to_int() else fail @bad_cell(:seconds, "a whole number")
  seconds = Size.of(number) else fail @bad_cell(:seconds, "a length that a call could have")
  seconds
}

// Each line is split by itself, so a quote that's left open can't take in the lines below it.
fn split_cells(text: Str, line: Int, separator: csv.Separator) -> List<Text> {
  // Unlike `csv.reader`, this one doesn't pass over a byte-order mark in the middle of the file.
  var reader = csv.reader_with_blank_lines(text, separator)
  _ = reader.next() catch e { fail Mistake { line, problem: "{e.kind.message()}" } }
  reader.row
}

// The rows are in the file's order. Each warning is one line, and is safe to show on a terminal.
pub data Sheet<T> { rows: List<T>, warnings: List<Text> }

pub fn read<T: Owned>(text: Str, kind: Kind, read_row: fn(Row) -> T fails Mistake) -> Sheet<T> {
  // If no separator gives the headings, the guess only serves to say what's wrong with them.
  separator = kind.find_separator(text) else csv.guess_separator(text)
  lines = text.lines()
  top = lines.find_where(line => not line.is_empty()) else fail kind.no_headings(1)
  headings = split_cells(lines[top], top + 1, separator)
  columns = kind.read_headings(headings, top + 1)
  var rows = List<T>()
  for at in top + 1..lines.size {
    if lines[at].is_empty() { continue }
    line = at + 1
    cells = split_cells(lines[at], line, separator)
    if cells.size != columns.size {
      fail Mistake { line, problem: "{csv.ErrorKind.wrong_cell_count.message()}" }
    }

    rows.push(read_row(Row { line, columns, cells }))
  }

  Sheet { rows, warnings: kind.heading_warnings(headings, columns) }
}

pub fn decode(bytes: [u8]) -> Str {
  if bytes.find_invalid_utf8() is some(at) {
    fail Mistake {
      line: 1 + bytes[..at].count(byte => byte == '\n'),
      problem: "the text isn't UTF-8",
    }
  }

  bytes.utf8() else panic("it was just checked")
}
