// Who's who on the family's phones, where one person may go by a name or by a number.
import unicode
import ./log { Directory, Person }

// A name or a number, as it's printed. Labels with the same key are the same person.
pub data Label { printed: Text, key: Text }

fn is_direction_mark(c: Char) -> Bool {
  Int(c) is 0x61c | 0x200e | 0x200f | 0x202a..=0x202e | 0x2066..=0x2069
}

fn parse_number(written: Str) -> Label? {
  var shown = "", digits = ""
  for c in written.chars {
    if is_direction_mark(c) { continue }
    if c is '0'..='9' {
      digits.push_char(c)
    } else if not c.is_space() and c is not '+' | '-' | '.' | '(' | ')' {
      return none
    }

    shown.push_char(c)
  }

  if digits.is_empty() { return none }
  Label { printed: unicode.words(shown).join(" "), key: digits }
}

// Returns none for what's neither a number nor a name that a log could hold.
pub fn Label.parse(written: Str) -> Label? {
  if parse_number(written) is some(number) { return number }
  name = try log.parse_name(written)
  Label { printed: name, key: unicode.name_key(name) }
}

pub Label is Shown {
  fn text(self) -> Text { @printed }
}

pub Label is FromText {
  misfit = "needs a name or a number before the ="
  fn read(text: Str) -> Label? { Label.parse(text) }
}

pub type People { directory: Directory = Directory {} }

pub fn People.new() -> People { People {} }

// Everyone is printed as they were spelled when first met.
pub fn People.meet(edit self, label: Label) -> Person {
  @directory.look_up(label.key, label.printed)
}

pub fn People.name(self, person: Person) -> Str { @directory.names[person] }
