// What's printed in place of people's numbers, for --hide-numbers.
import unicode
import ./people

const digits_shown = 4
const most_digits_in_name = 5

// All that may be shown of someone. `is_hidden` is false if they have few enough digits.
data Mask { text: Text, is_hidden: Bool }

fn mask(name: Str) -> Mask {
  if people.digits_of(name) is some(digits) {
    if digits.size > digits_shown {
      return Mask { text: "No. {digits.last_bytes(digits_shown)}", is_hidden: true }
    }
  } else if name.char_list().count(c => unicode.is_digit(c)) > most_digits_in_name {
    // Its last four digits may be a PIN.
    return Mask { text: "Ex-directory", is_hidden: true }
  }

  Mask { text: name, is_hidden: false }
}

// Counts from a to z, and goes on with aa. A figure might be taken for more of the number.
fn letters(rank: Size) -> Text {
  last = Char(u8(rank % 26) + 'a')
  if rank < 26 { "{last}" } else { "{letters(rank / 26 - 1)}{last}" }
}

fn lettered(masked: Str, rank: Size) -> Text {
  if rank == 0 { "{masked}" } else { "{masked} ({letters(rank)})" }
}

// `keys` are the names in use, as a log compares them. `ranks` has the next one to try for each
// mask.
type Roster { keys: Set<Text> = Set(), ranks: Map<Text, Size> = Map() }

fn Roster.add_unused(edit self, masked: Str) -> Text {
  claim result.starts_with(masked)
  claim not (old @keys).has(unicode.name_key(result))
  claim @keys.has(unicode.name_key(result)) and @keys.has_all(old @keys)

  edit rank = @ranks.get_or_insert(masked, 0)
  loop {
    name = lettered(masked, rank)
    rank += 1
    if @keys.add(unicode.name_key(name)) { return name }
  }
}

// A log knows people only by their names, so a mask gets a letter if it would otherwise be taken
// for someone else.
fn tell_apart(masks: [Mask]) -> List<Text> {
  claim result.size == masks.size
  claim every at in 0..masks.size {
    if masks[at].is_hidden {
      result[at].starts_with(masks[at].text)
    } else {
      result[at] == masks[at].text
    }
  }

  claim every at in 0..masks.size, other in 0..masks.size {
    if masks[at].is_hidden and at != other {
      unicode.name_key(result[at]) != unicode.name_key(result[other])
    }
  }

  var roster = Roster {}, shown = List<Text>()
  for at, person in masks {
    invariant every done in 0..at {
      masks[done].is_hidden or roster.keys.has(unicode.name_key(masks[done].text))
    }

    if not person.is_hidden { roster.keys.add(unicode.name_key(person.text)) }
  }

  for at, person in masks {
    invariant shown.size == at
    invariant every each in masks {
      each.is_hidden or roster.keys.has(unicode.name_key(each.text))
    }

    invariant every done in 0..at {
      roster.keys.has(unicode.name_key(shown[done]))
        and if masks[done].is_hidden {
          shown[done].starts_with(masks[done].text)
        } else {
          shown[done] == masks[done].text
        }
    }

    invariant every done in 0..at, other in 0..masks.size {
      if masks[done].is_hidden and done != other {
        if other < at {
          unicode.name_key(shown[done]) != unicode.name_key(shown[other])
        } else {
          masks[other].is_hidden
            or unicode.name_key(shown[done]) != unicode.name_key(masks[other].text)
        }
      }
    }

    shown.push(if person.is_hidden { roster.add_unused(person.text) } else { person.text })
  }

  shown
}

spec fn end_alike(a: Str, b: Str) -> Bool {
  people.digits_of(a) is some(first)
    and first.size > 4
    and people.digits_of(b) is some(second)
    and second.size > 4
    and first.last_bytes(4) == second.last_bytes(4)
}

spec fn is_ex_directory(name: Str) -> Bool {
  people.digits_of(name) is none and name.char_list().count(c => unicode.is_digit(c)) >= 6
}

// Takes everyone who's in a log, and returns how each is to be printed.
pub fn hide_numbers(names: [Text]) -> List<Text> {
  claim result.size == names.size
  claim every at in 0..names.size {
    if people.digits_of(names[at]) is some(digits) and digits.size > 4 {
      result[at].starts_with("No. {digits.last_bytes(4)}")
    } else if is_ex_directory(names[at]) {
      result[at].starts_with("Ex-directory")
    } else {
      result[at] == names[at]
    }
  }

  // Hiding never makes two people one.
  claim every at in 0..names.size, other in 0..names.size {
    if at != other and unicode.name_key(names[at]) != unicode.name_key(names[other]) {
      unicode.name_key(result[at]) != unicode.name_key(result[other])
    }
  }

  tell_apart(names.map(name => mask(name)))
}

// Any numbers may be changed for others with the same last four digits, and any names of six digits
// or more for other such names, and nobody could tell.
pub proof fn hidden_digits_make_no_difference(names: [Text], others: [Text]) {
  require names.size == others.size
  require every at in 0..names.size {
    names[at] == others[at]
      or end_alike(names[at], others[at])
      or (is_ex_directory(names[at]) and is_ex_directory(others[at]))
  }

  claim if hide_numbers(names) returns shown {
    if hide_numbers(others) returns shown_for_others { shown == shown_for_others }
  }
}
