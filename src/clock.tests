fn stamp(text: Str) -> Stamp { Stamp.parse(text) else panic("the test's time is valid") }

test "each form of time is read by the clock on the wall" {
  text = each(
    "23:52",
    "23:52:10",
    "2026-12-31 23:52",
    "2026-12-31T23:52:10.5",
    "2026-12-31T23:52Z",
    "2026-12-31 23:52:10-05:00",
  )

  expect stamp(text).spoken() == "11:52 p.m."
}

test "what isn't a time is refused" {
  text = each("", "late", "24:00", "11:52 pm", "2026-12-31", "2026-02-30 10:00", "23:52Z", "é:é")
  expect Stamp.parse(text) is none
}

test "no text upsets the reader" (text: Text) {
  _ = Stamp.parse(text)
  _ = Stamp.parse("2026-12-31 {text}")
}

expect stamp("0:00").spoken() == "12:00 a.m."
expect stamp("12:00:59").spoken() == "12:00 p.m."
expect stamp("2027-01-01T01:00+02:00").order(0) < stamp("2026-12-31T23:30Z").order(0)

expect opening_time([600, 85_000, 86_000]) == 85_000
expect opening_time([17 * 3600, 9 * 3600, 13 * 3600]) == 9 * 3600

expect spoken_length(0) == "0 seconds"
expect spoken_length(120) == "2 minutes"
expect spoken_length(3601) == "1 hour 1 second"
