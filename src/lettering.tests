const body = Style { face: :roman, size: 10.0 }

expect body.width("Will") < body.width("WWWW")
expect body.width("e\u{301}") == body.width("e")
expect body.width("花子") > 20.0
expect body.wrap("Do not plant near the doctor.", 66.0) == ["Do not plant", "near the doctor."]

test "wrapping loses no letter, and every row fits" (words: List<Text>) {
  text = unicode.words(words.join(" ") + " Wolverhampton-under-Wychwood").join(" ")
  rows = body.wrap(text, 60.0)
  expect rows.join("").replace(" ", "") == text.replace(" ", "")
  expect rows.all(row => body.width(row) <= 60.01 or unicode.grapheme_count(row) == 1)
}

test "a line runs away from its anchor" {
  expect body.beside("nun", point(100.0, 0.0), :left).area().right == 100.0
  expect body.beside("nun", point(100.0, 0.0), :right).area().left == 100.0
  expect body.centered("nun", point(100.0, 0.0)).start.x == 92.5
}

test "a name can't add markup" {
  svg = body.centered("<b>&", point(0.0, 0.0)).svg()
  expect svg.text().contains(">&lt;b&gt;&amp;</text>")
}
