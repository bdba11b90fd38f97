// Times as a log writes them, and as the packet prints them.
import time

pub const day = 86_400
pub const noon = 43_200

// Seconds since midnight, by the clock on the wall.
pub type DaySecond = Int where 0 <= it < day

// Milliseconds past the second.
pub type Fraction = Int where 0 <= it < 1000

// A time as it was written. `offset` is in minutes east of UTC.
pub data Stamp { date: time.Date?, second: DaySecond, ms: Fraction, offset: time.Offset? }

// Reads 23:52, 23:52:10, 23:52:10.5, any of those after a date, or an RFC 3339 timestamp.
pub fn Stamp.parse(text: Str) -> Stamp? {
  if parse_time(text) is some(at) { return at }

  (date_text, after) = if text.has('T') { text.cut('T') } else { text.cut(' ') }
  date = try time.Date.parse(date_text)
  rest = try after
  if parse_time(rest) is some(at) { return Stamp { ..at, date } }

  zone_at = try rest.bytes.find_where(byte => byte is 'Z' | '+' | '-')
  at = try parse_time(rest[..zone_at])
  Stamp { ..at, date, offset: try parse_offset(rest[zone_at..]) }
}

fn parse_time(text: Str) -> Stamp? {
  padded = if text.get(1) == ':' { "0{text}" } else { "{text}" }
  ms = (try time.TimeOfDay.parse(padded)).ms_since_midnight()
  Stamp { date: none, second: ms / 1000, ms: ms % 1000, offset: none }
}

fn parse_offset(text: Str) -> time.Offset? {
  (_, offset) = time.Timestamp.parse_zoned("2000-01-01T00:00:00{text}") catch _ { return none }
  offset
}

// Returns what follows the whole seconds or minutes of a time that `Stamp.parse` accepts.
pub fn fraction_and_zone(text: Str) -> Str {
  (_, after_hour) = text.cut(':')
  rest = after_hour else panic("a time has minutes")
  rest[rest.bytes.find_where(byte => byte is '.' | 'Z' | '+' | '-') else rest.size..]
}

// Reads 3:20 or 1:03:20 as seconds. The first part may be any size, as in 75:00.
pub fn parse_length(text: Str) -> Size? {
  parts = text.split(':').list()
  if parts.size is not 2..=3 { return none }
  var seconds: Size = try Size.of(try parts[0].parse_digits(10))
  for part in parts[1..] {
    sixtieths = try part.parse_digits(10)
    if part.size != 2 or sixtieths >= 60 { return none }
    seconds = try Size.of(seconds * 60 + Int(sixtieths))
  }

  seconds
}

// Stamps can be put in order only if they have one form: all or none with a date, and all or none
// with a zone. The first stamp that's checked sets the form.
pub data FormCheck { first: Stamp? = none }

pub fn FormCheck.accepts(edit self, at: Stamp) -> Bool {
  first = @first else {
    @first = at
    return true
  }

  (at.date is none) == (first.date is none) and (at.offset is none) == (first.offset is none)
}

// A night runs from noon on its date up to the next noon, by the clock as it's written.
pub fn Stamp.is_on_night_of(self, night: time.Date) -> Bool {
  claim if @date is some(written) {
    since_noon = (written.day_number() - night.day_number()) * 24 * 3600 + @second - 12 * 3600
    result == (0 <= since_noon < 24 * 3600)
  }

  date = @date else return false
  date.day_number() - night.day_number() == if @second < noon { 1 } else { 0 }
}

// Milliseconds that sort stamps of one form. Those with no date are counted from `opening`.
pub fn Stamp.order(self, opening: DaySecond) -> Int {
  seconds = match @date {
    some(date) => date.day_number() * day + @second - (@offset else 0) * 60
    none => (@second - opening).floor_mod(day)
  }

  seconds * 1000 + @ms
}

// A time with a date is earlier exactly if it's earlier in UTC. With no date, time runs on from
// `opening`, through midnight.
pub proof fn stamps_sort_by_time(a: Stamp, b: Stamp, opening: DaySecond) {
  claim if a.date is some(first) and b.date is some(second) {
    apart = (first.day_number() - second.day_number()) * 24 * 3600
      + a.second
      - b.second
      - 60 * ((a.offset else 0) - (b.offset else 0))
    (a.order(opening) < b.order(opening)) == (apart < 0 or (apart == 0 and a.ms < b.ms))
  }

  claim if a.date is none and b.date is none {
    (a.order(opening) < b.order(opening))
      == if (a.second < opening) == (b.second < opening) {
        a.second < b.second or (a.second == b.second and a.ms < b.ms)
      } else {
        b.second < opening
      }
  }
}

// Whether every other call was at least `length` seconds before `end`, going back around the clock.
pub spec fn ends_a_lull(seconds: [DaySecond], end: Int, length: Int) -> Bool {
  length <= day and every second in seconds {
    (if second < end { end - second } else { end + day - second }) >= length
  }
}

// Returns the time that ends the longest lull, which is when a log with no dates must have begun.
pub fn opening_time(seconds: [DaySecond]) -> DaySecond {
  claim seconds.is_empty() or seconds.has(result)
  claim every other in seconds {
    every length in 1..=day {
      if ends_a_lull(seconds, other, length) { ends_a_lull(seconds, result, length) }
    }
  }

  in_order = seconds.sorted()
  var opening: DaySecond = in_order.first() else return 0
  var longest = opening + day - in_order[in_order.size - 1]
  for at in 1..in_order.size {
    invariant longest > 0 and in_order.has(opening) and ends_a_lull(in_order, opening, longest)
    invariant every done in 0..at { not ends_a_lull(in_order, in_order[done], longest + 1) }

    lull = in_order[at] - in_order[at - 1]
    if lull > longest {
      longest = lull
      opening = in_order[at]
    }
  }

  opening
}

// As in 23:52:10.
pub fn Stamp.clock_time(self) -> Text {
  [@second / 3600, @second / 60 % 60, @second % 60].map(part => part.zero_pad(2)).join(":")
}

// As in 11:52.
pub fn Stamp.dial(self) -> Text {
  "{(@second / 3600 + 11) % 12 + 1}:{(@second / 60 % 60).zero_pad(2)}"
}

// As in 11:52 p.m.
pub fn Stamp.spoken(self) -> Text { "{@dial()} {if @second < noon { "a.m." } else { "p.m." }}" }

// As in 31 December 2026.
pub fn spoken_date(date: time.Date) -> Text {
  "{date.day} {time.month_names[date.month - 1]} {date.year}"
}

// As in 1 hour 5 seconds. Nothing is rounded.
pub fn spoken_length(seconds: Size) -> Text {
  var parts = List<Text>()
  if seconds >= 3600 { parts.push((seconds / 3600).with_noun("hour", "hours")) }
  if seconds / 60 % 60 > 0 {
    parts.push((seconds / 60 % 60).with_noun("minute", "minutes"))
  }

  if seconds % 60 > 0 or seconds == 0 { parts.push((seconds % 60).with_noun("second", "seconds")) }
  parts.join(" ")
}
