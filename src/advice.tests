import ./samples { Row, night, night_of, written_out }

fn advice_for(calls: Log) -> Text { as_text(advise(calls, botany.sow(calls.calls))) }

test "a night with something of everything" {
  calls = night("""
    23:52,Tom,Aunt Ida,60
    23:54,Aunt Ida,Dr. Quill,20
    23:55,Aunt Ida,Aunt May,1325
    00:20,Aunt May,Dr. Quill,15
    {"00:30,Mr. Finch,Miss Lark,0\n".repeat(11)}
    """)

  expect advice_for(calls).lines() == [
    "Germinates at 11:52 p.m. Sown when Tom rang Aunt Ida.",
    "Spreads by aunts. 2 of them made 3 of the 3 calls that passed a greeting on.",
    "Grows to 3 calls. The longest chain runs from Tom to Dr. Quill.",
    "Flowers from midnight. 2 calls opened, with 1 on the line at the stroke.",
    "Foliage may need cutting back. Aunt Ida kept Aunt May for 22 minutes 5 seconds.",
    "Some buds will not open. 11 of 15 calls went unanswered.",
    "Asparagus cannot be forced. Mr. Finch tried Miss Lark 11 times, and never got through.",
    "Do not plant near the doctor. Dr. Quill answered 2 calls from which nothing grew.",
  ]
}

test "nothing is said of what the log doesn't give" {
  expect advice_for(night("")) == "Lies dormant. Nobody rang anybody.\n"
  expect advice_for(log.read("time,from,to\n2026-12-31 23:00,Dr. A,Dr. B Jr.\n")).lines() == [
    "Germinates at 11:00 p.m. Sown when Dr. A rang Dr. B Jr. on 31 December 2026.",
    "Does not spread. No greeting was passed on.",
    "Grows to 1 call. The longest chain runs from Dr. A to Dr. B Jr.",
    "Shy to flower. No call was answered between midnight and noon.",
    "Do not plant near Dr. B Jr. Dr. B Jr. answered 1 call from which nothing grew.",
  ]
}

test "large figures have commas" {
  expect advice_for(night("23:00,A,B,0\n".repeat(1000))).contains("1,000 of 1,000 calls went")
}

// What follows is a slow model, which counts from the rows and uses nothing of the program's.

fn model_source(rows: [Row], id: Int) -> Int? {
  rows[..id].find_last_where(row => row.seconds() > 0 and row.callee == rows[id].caller)
}

fn model_height(sources: [Int?], id: Int) -> Int {
  if sources[id] is some(source) { model_height(sources, source) + 1 } else { 1 }
}

fn model_calls(count: Int) -> Text {
  if count == 1 { "1 call" } else { "{count.with_commas()} calls" }
}

// Returns the advice for the rows, the rows in order of time, and their positions.
fn advised(given: [Row]) -> (Text, List<Row>, List<Int>) {
  rows = written_out(given).sorted_by(row => row.minute)
  (advice_for(night_of(given)), rows, List.filled_by(rows.size, id => id))
}

test "the times and totals are true" (first: Row, others: List<Row>) {
  (text, rows, ids) = advised([first] + others)
  minute = rows[0].minute
  expect text.starts_with("Germinates at {11 + minute / 60}:{(minute % 60).zero_pad(2)} ")

  sources = ids.map(id => model_source(rows, id))
  tallest = ids.map(id => model_height(sources, id)).max() else 0
  expect text.contains("Grows to {model_calls(tallest)}.")

  unanswered = rows.count(row => row.seconds() == 0)
  expect text.contains(". {unanswered.with_commas()} of {model_calls(rows.size)} went")
    == (unanswered > 0)

  flowers = rows.filter(row => row.seconds() > 0 and row.minute * 60 + row.seconds() > 3600)
  at_the_stroke = flowers.count(row => row.minute <= 60)
  expect text.contains(". {model_calls(flowers.size)} opened") == (flowers.size > 0)
  expect text.contains("with {at_the_stroke.with_commas()} on the line") == (at_the_stroke > 0)
}

test "what's said of people is true" (given: List<Row>) {
  (text, rows, ids) = advised(given)
  answered = ids.filter(id => rows[id].seconds() > 0)
  sources = ids.map(id => model_source(rows, id))
  passed_on = answered.filter(id => sources[id] is not none).map(id => rows[id].caller)
  barren = answered.filter(id => sources.all(source => source != id))
  share = "of the {model_calls(passed_on.size)} that"
  expect text.contains("Spreads by") == (passed_on.size > 0)
  if text.contains("Spreads by aunts") {
    expect text.contains(
      "2 of them made {passed_on.count(who => who is :mabel | :ida).with_commas()} {share}"
    )
  }

  for person in samples.Resident.all {
    if text.contains("Spreads by {person.title}") {
      part = if passed_on == [person] {
        "the only call"
      } else {
        "{passed_on.count(who => who == person).with_commas()} {share}"
      }

      expect text.contains("{person.title} made {part}")
    }

    if text.contains("{person.title} answered") {
      count = barren.count(id => rows[id].callee == person)
      expect text.contains("{person.title} answered {model_calls(count)} ")
    }

    for other in samples.Resident.all {
      theirs = rows.filter(row => row.caller == person and row.callee == other)
      if text.contains("{person.title} tried {other.title}") {
        expect text.contains("tried {other.title} {theirs.size.with_commas()} times")
        got_through = theirs.count(row => row.seconds() > 0)
        expect text.contains("never got through") == (got_through == 0)
        expect text.contains("got through once") == (got_through == 1)
        expect text.contains("got through twice") == (got_through == 2)
        expect text.contains("got through {got_through.with_commas()} times") == (got_through > 2)
      }

      if text.contains("{person.title} kept {other.title}") {
        expect theirs.map(row => row.seconds()).max() == rows.map(row => row.seconds()).max()
      }
    }
  }
}
