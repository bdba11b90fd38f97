// What's printed in place of people's numbers, for --hide-numbers.
import unicode
import ./people

const digits_shown = 4

// Returns none for what's printed as it is: a name, or a number that's short enough.
fn mask(name: Str) -> Text? {
  digits = try people.digits_of(name)
  if digits.size <= digits_shown { return none }
  "No. {digits.last_bytes(digits_shown)}"
}

// Counts from a to z, and goes on with aa. A figure might be taken for more of the number.
fn letters(rank: Size) -> Text {
  last = Char(u8(rank % 26) + 'a')
  if rank < 26 { "{last}" } else { "{letters(rank / 26 - 1)}{last}" }
}

fn lettered(masked: Str, rank: Size) -> Text {
  if rank == 0 { "{masked}" } else { "{masked} ({letters(rank)})" }
}

// `keys` are the names in use, as a log compares them. `ranks` has the next one to try for each
// mask.
type Roster { keys: Set<Text> = Set(), ranks: Map<Text, Size> = Map() }

fn Roster.add_unused(edit self, masked: Str) -> Text {
  edit rank = @ranks.get_or_insert(masked, 0)
  loop {
    name = lettered(masked, rank)
    rank += 1
    if @keys.add(unicode.name_key(name)) { return name }
  }
}

// Takes everyone who's in a log, and returns how each is to be printed. A log knows people only by
// their names, so a number gets a letter if it would otherwise be taken for someone else.
pub fn hide_numbers(names: [Text]) -> List<Text> {
  masks = names.map(name => mask(name))
  var roster = Roster {}, shown = List<Text>()
  for at, name in names {
    if masks[at] is none { roster.keys.add(unicode.name_key(name)) }
  }

  for at, name in names {
    shown.push(if masks[at] is some(masked) { roster.add_unused(masked) } else { name })
  }

  shown
}
