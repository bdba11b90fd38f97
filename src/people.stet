// Who's who on the family's phones, where one person may go by a name or by a number.
import unicode
import ./log { Directory, Person }
import ./sheet { Mistake, Sheet }

// A name or a number, as it's printed. Labels with the same key are the same person.
pub data Label { printed: Text, key: Text }

fn is_direction_mark(c: Char) -> Bool {
  Int(c) is 0x61c | 0x200e | 0x200f | 0x202a..=0x202e | 0x2066..=0x2069
}

fn parse_number(written: Str) -> Label? {
  var shown = "", digits = ""
  for c in written.chars {
    if is_direction_mark(c) { continue }
    if c is '0'..='9' {
      digits.push_char(c)
    } else if not c.is_space() and c is not '+' | '-' | '.' | '(' | ')' {
      return none
    }

    shown.push_char(c)
  }

  if digits.is_empty() { return none }
  Label { printed: unicode.words(shown).join(" "), key: digits }
}

// Returns none for a name.
pub fn digits_of(printed: Str) -> Text? { parse_number(printed)?.key }

// Returns none for what's neither a number nor a name that a log could hold.
pub fn Label.parse(written: Str) -> Label? {
  if parse_number(written) is some(number) { return number }
  name = try log.parse_name(written)
  Label { printed: name, key: unicode.name_key(name) }
}

pub Label is Shown {
  fn text(self) -> Text { @printed }
}

pub Label is FromText {
  misfit = "needs a name or a number before the ="
  fn read(text: Str) -> Label? { Label.parse(text) }
}

// A row of the address book. `number` is the number's digits.
pub data Listing { number: Text, name: Label }

pub fn read_book(text: Str) -> Sheet<Listing> {
  var name_keys = Map<Text, Text>()
  sheet.read(text, :book, row => {
    number = parse_number(row.required_cell(:number))
      else fail row.bad_cell(:number, "a number such as 07700 900123")
    name = Label.parse(row.required_cell(:name))
      else fail row.bad_cell(:name, "a name that can be printed")
    if name_keys.get_or_insert(number.key, name.key) != name.key {
      fail Mistake { line: row.line, problem: "{number} already has a different name" }
    }

    Listing { number: number.key, name }
  })
}

// Everyone is printed as they were spelled when they first went into `directory`.
pub type People { directory: Directory, by_number: Map<Text, Person> }

// The phones' owners are spelled as in the options, unless that's by a number that the book names.
pub fn People.new(owners: [Label], book: [Listing]) -> People {
  var directory = Directory {}, by_number = Map<Text, Person>()
  for owner in owners {
    if book.any(listing => listing.number == owner.key) { continue }
    _ = directory.look_up(owner.key, owner.printed)
  }

  for listing in book {
    by_number[listing.number] = directory.look_up(listing.name.key, listing.name.printed)
  }

  People { directory, by_number }
}

pub fn People.meet(edit self, label: Label) -> Person {
  @by_number.get(label.key) else @directory.look_up(label.key, label.printed)
}

pub fn People.name(self, person: Person) -> Str { @directory.names[person] }

pub fn People.rename(edit self, person: Person, name: Str) { @directory.names[person] = name }
