// What's printed in place of people's numbers, for --hide-numbers.
import ./people

const digits_shown = 4

// Returns none for what's printed as it is: a name, or a number that's short enough.
fn mask(name: Str) -> Text? {
  digits = try people.digits_of(name)
  if digits.size <= digits_shown { return none }
  "No. {digits.last_bytes(digits_shown)}"
}

// Takes everyone who's in a log, and returns how each is to be printed.
pub fn hide_numbers(names: [Text]) -> List<Text> { names.map(name => mask(name) else name) }
