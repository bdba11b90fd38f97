expect hide_numbers(["020 7946 0958", "+1 (555) 010-01.23", "86000"])
  == ["No. 0958", "No. 0123", "No. 6000"]

test "a name or a short number is printed as it is" {
  name = each("999", "14-71", "+(1) 2.3-4", "Flat 12", "Bus 12345", "No. 12345", "Withheld", "-")
  expect hide_numbers([name]) == [name]
}

expect hide_numbers(["020 7946 0958", "11111", "0161 496 0958", "0958", "1-0958"])
  == ["No. 0958", "No. 1111", "No. 0958 (b)", "0958", "No. 0958 (c)"]

test "a number passes over real names, wherever they come" {
  expect hide_numbers(["No. 0958 (B)", "10958", "20958", "no. 0958"])
    == ["No. 0958 (B)", "No. 0958 (c)", "No. 0958 (d)", "no. 0958"]
}

test "a name's digits are counted in all, in any script, but only decimal ones" {
  expect hide_numbers(["1٢३４𝟓6", "1٢३４𝟓", "12345²", "Ex-directory 123456", "123456"])
    == ["Ex-directory", "1٢३４𝟓", "12345²", "Ex-directory (b)", "No. 3456"]
}

test "the letters don't run out" {
  shown = hide_numbers(List.filled_by(703, at => "{at}0958"))
  expect Set.of(shown).size == 703
  expect [25, 26, 27, 701, 702].map(at => shown[at])
    == ["z", "aa", "ab", "zz", "aaa"].map(suffix => "No. 0958 ({suffix})")
}

// What a name may be made of. The digits are ASCII, Arabic-Indic, Devanagari, wide and bold.
const some_digits = "09٠٩०९０９𝟎𝟗"
const other_chars = "/-\u{2011}\u{200b} #x²"

fn drawn_name(picks: [u8]) -> Text {
  chars = "{some_digits}{other_chars}".char_list()
  picks.map(pick => "{chars[Int(pick) % chars.size]}").join("")
}

fn digits_on_show(name: Str) -> Int { name.char_list().count(c => some_digits.contains("{c}")) }

test "nobody shows more than five digits, and no two people become one" (drawn: List<List<u8>>) {
  names = drawn.map(picks => drawn_name(picks)) + ["ex-directory (B)", "No. 0909"]
  shown = hide_numbers(names)
  for at, name in shown {
    expect digits_on_show(name) <= 5
    for other in 0..at {
      expect unicode.name_key(name) != unicode.name_key(shown[other])
        or unicode.name_key(names[at]) == unicode.name_key(names[other])
    }
  }
}
