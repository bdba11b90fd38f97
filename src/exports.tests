const headings = "time,direction,number,seconds\n"

// Reads Ann's phone, and describes each row.
fn described(text: Str) -> List<Text> {
  var everyone = People([], []), form = FormCheck {}
  ann = everyone.meet(Label { printed: "Ann", key: "ann" })
  read(text, ann, edit everyone, edit form).rows.map(call => {
    "{call.time} {everyone.name(call.caller)}>{everyone.name(call.callee)} {call.seconds}"
  })
}

test "the direction says who rang whom, and whether the seconds count" {
  (direction, expected) = each(
    ("out", "Ann>Bob 200"),
    ("OutGoing", "Ann>Bob 200"),
    ("IN", "Bob>Ann 200"),
    ("incoming", "Bob>Ann 200"),
    ("Missed", "Bob>Ann 0"),
    ("rejected", "Bob>Ann 0"),
  )

  expect described("{headings}2026-12-31 23:52,{direction},Bob,3:20\n")
    == ["2026-12-31 23:52:00 {expected}"]
}

test "an empty number is Withheld, and an empty length is 0" {
  expect described("{headings}2026-12-31 23:52,in,{each("", " ", "\u{a0}", "\"\"")},\n")
    == ["2026-12-31 23:52:00 Withheld>Ann 0"]
}

test "a time keeps its fraction and its zone" {
  ending = each("", ".5", ".000", ".123456", "Z", "+00:00", "-05:00", ".25+0530")
  (date, time) =
    each(("2026-12-31", "9:05:07"), ("", "2026-12-31T09:05:07"), ("Thursday", "2026-12-31 9:05:07"))

  expect described("date,{headings}{date},{time}{ending},out,Bob,1\n")
    == ["2026-12-31 09:05:07{ending} Ann>Bob 1"]
}

test "a newest-first export is read from the bottom" {
  rows = ["23:51,out,Di,1", "23:50,out,Cy,1", "23:50,in,Bob,1"].map(row => "2026-12-31 {row}\n")
  expect described(headings + rows.join("")) == described(headings + rows.reversed().join(""))
  expect described(headings + rows.join(""))[0] == "2026-12-31 23:50:00 Bob>Ann 1"
}

test "a bad row is reported by its line" {
  row = each(
    "23:51,out,Bob,1",
    "2026-12-31 23:51Z,out,Bob,1",
    "2026-12-31 23:51,sideways,Bob,1",
    "2026-12-31 23:51,,Bob,1",
    "2026-12-31 23:51,in,\u{202a}\u{202c},1",
    "2026-12-31 23:51,in,\",1",
    "2026-12-31 23:51,missed,Bob,soon",
    "2026-12-31 23:51,out,Bob",
  )

  expect described("{headings}\n2026-12-31 23:50,out,Bob,1\n{row}\n") fails Mistake { line: 4, .. }
}

expect described("{headings}23:51,out,Bob,1\n") fails Mistake { line: 2, .. }

test "all four columns are needed, once each" {
  text = each("time,direction,number", "time,from,to,seconds", "time,direction,number,seconds,when")
  expect described("{text}\n") fails Mistake { line: 1, .. }
}

test "a damaged export is read or refused" (position: u16, damage: Text) {
  whole = "{headings}2026-12-31T23:50:00.5Z,out,\"(0) 1\",1:02:03\n"
  at = Int(position) % whole.size
  _ = described("{whole[..at]}{damage}{whole[at + 1..]}") catch Mistake(_) { return }
}
