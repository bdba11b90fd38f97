fn stamp(text: Str) -> Stamp { Stamp.parse(text) else panic("the test's time is valid") }

test "each form of time is read by the clock on the wall" {
  text = each(
    "23:52",
    "23:52:10",
    "2026-12-31 23:52",
    "2026-12-31T23:52:10.5",
    "2026-12-31T23:52Z",
    "2026-12-31 23:52:10-05:00",
  )

  expect stamp(text).spoken() == "11:52 p.m."
}

test "what isn't a time is refused" {
  text = each("", "late", "24:00", "11:52 pm", "2026-12-31", "2026-02-30 10:00", "23:52Z", "é:é")
  expect Stamp.parse(text) is none
}

test "no text upsets the reader" (text: Text) {
  _ = Stamp.parse(text)
  _ = Stamp.parse("2026-12-31 {text}")
}

expect stamp("0:00").spoken() == "12:00 a.m."
expect stamp("12:00:59").spoken() == "12:00 p.m."
expect stamp("2027-01-01T01:00+02:00").order(0) < stamp("2026-12-31T23:30Z").order(0)

test "a night runs from noon to noon, whatever the zone" {
  night = time.Date.of(2026, 12, 31) else panic("that's a date")
  zone = each("", "Z", "-05:00", "+14:00")
  inside = each("2026-12-31 12:00", "2027-01-01 00:00", "2027-01-01 11:59:59.999")
  outside = each("2026-12-31 11:59:59.999", "2027-01-01 12:00", "2027-12-31 23:00")
  expect stamp("{inside}{zone}").is_on_night_of(night)
  expect not stamp("{outside}{zone}").is_on_night_of(night)
}

expect opening_time([600, 85_000, 86_000]) == 85_000
expect opening_time([17 * 3600, 9 * 3600, 13 * 3600]) == 9 * 3600

test "a length may be written in minutes or in hours" (seconds: u32) {
  (minutes, rest) = (seconds / 60, (seconds % 60).zero_pad(2))
  expect parse_length("{minutes}:{rest}") == Int(seconds)
  expect parse_length("{minutes / 60}:{(minutes % 60).zero_pad(2)}:{rest}") == Int(seconds)
}

test "what isn't a length is refused" {
  text = each(
    ":20",
    "3:",
    "3:2",
    "3:020",
    "3:60",
    "1:3:20",
    "1:60:00",
    "1:00:00:00",
    "-3:20",
    "3:+2",
    "3: 2",
    "3:20.5",
    "72057594037927936:00",
    "99999999999999999999:00",
  )

  expect parse_length(text) is none
}

expect spoken_length(0) == "0 seconds"
expect spoken_length(120) == "2 minutes"
expect spoken_length(3601) == "1 hour 1 second"
