fn label(written: Str) -> Label { Label.parse(written) else panic("the test's label is valid") }

// Returns how each is printed, when they're met in this order.
fn printed(take people: People, labels: [Str]) -> List<Text> {
  met = labels.map(written => people.meet(label(written)))
  met.map(person => "{people.name(person)}")
}

test "numbers with the same digits are one person, who's printed as first spelled" {
  again = each("07700900123", "(07700) 900-123", "+0.7700\u{a0}900123", "\u{202a}07700 900123")
  expect printed(People(), ["07700 900123", again]) == ["07700 900123", "07700 900123"]
}

test "a number is printed without its direction marks" {
  mark = each("\u{61c}", "\u{200e}", "\u{200f}", "\u{202a}", "\u{202e}", "\u{2066}", "\u{2069}")
  expect label("{mark} +44 {mark} 20-79{mark}46 {mark}").printed == "+44 20-7946"
}

test "other digits make another person, and so does anything that a number can't have" {
  other = each("7700 900123", "+44 7700 900123", "07700 900123 x", "07700/900123", "#07700900123")
  expect printed(People(), ["07700 900123", other]) == ["07700 900123", other]
}

expect printed(People(), ["Aunt  Zoë", " AUNT ZOË", "-", "()"])
  == ["Aunt Zoë", "Aunt Zoë", "-", "()"]

test "what can't be printed is neither a name nor a number" {
  expect Label.parse(each("", " ", "\u{202a}\u{202c}", "\u{202a}Ann", "123\u{1b}")) is none
}

test "a log takes any label as it's printed" (written: Text, before: Text) {
  found = Label.parse(each(written, "{before}1{written}")) else return
  expect log.parse_name(found.printed) == found.printed
  expect Label.parse(found.printed) == found
}
