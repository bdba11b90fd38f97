fn label(written: Str) -> Label { Label.parse(written) else panic("the test's label is valid") }

// Returns how each is printed, when they're met in this order.
fn printed(take people: People, labels: [Str]) -> List<Text> {
  met = labels.map(written => people.meet(label(written)))
  met.map(person => "{people.name(person)}")
}

test "numbers with the same digits are one person, who's printed as first spelled" {
  again = each("07700900123", "(07700) 900-123", "+0.7700\u{a0}900123", "\u{202a}07700 900123")
  expect printed(People([], []), ["07700 900123", again]) == ["07700 900123", "07700 900123"]
}

test "a number is printed without its direction marks" {
  mark = each("\u{61c}", "\u{200e}", "\u{200f}", "\u{202a}", "\u{202e}", "\u{2066}", "\u{2069}")
  expect label("{mark} +44 {mark} 20-79{mark}46 {mark}").printed == "+44 20-7946"
}

test "other digits make another person, and so does anything that a number can't have" {
  other = each("7700 900123", "+44 7700 900123", "07700 900123 x", "07700/900123", "#07700900123")
  expect printed(People([], []), ["07700 900123", other]) == ["07700 900123", other]
}

expect printed(People([], []), ["Aunt  Zoë", " AUNT ZOË", "-", "()"])
  == ["Aunt Zoë", "Aunt Zoë", "-", "()"]

test "what can't be printed is neither a name nor a number" {
  expect Label.parse(each("", " ", "\u{202a}\u{202c}", "\u{202a}Ann", "123\u{1b}")) is none
}

test "a log takes any label as it's printed" (written: Text, before: Text) {
  found = Label.parse(each(written, "{before}1{written}")) else return
  expect log.parse_name(found.printed) == found.printed
  expect Label.parse(found.printed) == found
}

fn book(rows: Str) -> List<Listing> { read_book("number,name\n{rows}").rows }

test "a person may have several numbers, and an unlisted one serves as a name" {
  expect printed(People([], book("1,Bob\n+2,BOB\n(1),bob\n")), ["2", "bOb", "1", "3-3", "33"])
    == ["Bob", "Bob", "Bob", "3-3", "3-3"]
}

test "the options' spelling comes first, and then the book's from the top" {
  people = People(["ann", "(3)", "4 4"].map(label), book("1,ANN\n2,Cy\n3,CY\n"))
  expect printed(people, ["1", "3", "cy", "44"]) == ["ann", "Cy", "Cy", "4 4"]
}

test "a name in the book that's a number goes by its digits, and isn't looked up again" {
  people = People([], book("1,\u{202a}5-5\u{202c}\n1,55\n2,3\n3,Cy\n"))
  expect printed(people, ["55", "1", "2", "3"]) == ["5-5", "5-5", "3", "Cy"]
}

test "a bad row of the book is reported by its line" {
  row = each("0-1,Cy", "2,", ",Cy", "Cy,2", "2,\u{200b}", "2", "2,\"Cy")
  expect book("01,Bob\n\n{row}\n") fails Mistake { line: 4, .. }
}

expect read_book("name\n") fails Mistake {
  line: 1,
  problem: "expected the headings number and name",
}
