import random
import ./samples { Resident, Row, night, night_of, written_out }

fn advice_for(calls: Log) -> Text { as_text(advise(calls, botany.sow(calls.calls))) }

test "a night with something of everything gets every line of advice" {
  calls = night("""
    23:52,Tom,Aunt Ida,60
    23:54,Aunt Ida,Dr. Quill,20
    23:55,Aunt Ida,Aunt May,1325
    00:20,Aunt May,Dr. Quill,15
    {"00:30,Mr. Finch,Miss Lark,0\n".repeat(11)}
    """)

  expect advice_for(calls).lines() == [
    "Germinates at 11:52 p.m. Sown when Tom rang Aunt Ida.",
    "Spreads by aunts. 2 of them made 3 of the 3 calls that passed a greeting on.",
    "Grows to 3 calls. The longest chain runs from Tom to Dr. Quill.",
    "Flowers from midnight. 2 calls opened, with 1 on the line at the stroke.",
    "Foliage may need cutting back. Aunt Ida kept Aunt May for 22 minutes 5 seconds.",
    "Some buds will not open. 11 of 15 calls went unanswered.",
    "Asparagus cannot be forced. Mr. Finch tried Miss Lark 11 times, and never got through.",
    "Do not plant near the doctor. Dr. Quill answered 2 calls from which nothing grew.",
  ]
}

test "nothing is said of what the log doesn't give" {
  expect advice_for(night("")) == "Lies dormant. Nobody rang anybody.\n"
  expect advice_for(log.read("time,from,to\n2026-12-31 23:00,Dr. A,Dr. B Jr.\n")).lines() == [
    "Germinates at 11:00 p.m. Sown when Dr. A rang Dr. B Jr. on 31 December 2026.",
    "Does not spread. No greeting was passed on.",
    "Grows to 1 call. The longest chain runs from Dr. A to Dr. B Jr.",
    "Shy to flower. No call was answered between midnight and noon.",
    "Do not plant near Dr. B Jr. Dr. B Jr. answered 1 call from which nothing grew.",
  ]
}

test "aunts are counted together, however they're spelled, and the only doctor goes unnamed" {
  calls = log.read("""
    When;From;To;Duration;Connected
    23:52;Tom;Aunt Ida;1:00;yes
    23:54;Aunt Ida;Dr. Quill;20;yes
    23:55;aunt  ida;Auntie May;10:00;yes
    00:06;Auntie May;Dr. Quill;15;yes
    00:07;Auntie May;Tom;1:00:00;no

    """)
  expect advice_for(calls).lines() == [
    "Germinates at 11:52 p.m. Sown when Tom rang Aunt Ida.",
    "Spreads by aunts. 2 of them made 3 of the 3 calls that passed a greeting on.",
    "Grows to 3 calls. The longest chain runs from Tom to Dr. Quill.",
    "Flowers from midnight. 2 calls opened, with 1 on the line at the stroke.",
    "Foliage may need cutting back. Aunt Ida kept Auntie May for 10 minutes.",
    "Some buds will not open. 1 of 5 calls went unanswered.",
    "Do not plant near the doctor. Dr. Quill answered 2 calls from which nothing grew.",
  ]
}

test "the longest chain may end in an unanswered call" {
  calls = night("2026-12-31T23:30-05:00,Bob,Cy,0\n2027-01-01T00:10+01:00,Ann,Bob,5\n")
  expect advice_for(calls).lines() == [
    "Germinates at 12:10 a.m. Sown when Ann rang Bob on 1 January 2027.",
    "Does not spread. No greeting was passed on.",
    "Grows to 2 calls. The longest chain runs from Ann to Cy.",
    "Flowers from midnight. 1 call opened.",
    "Foliage is compact. Ann kept Bob for 5 seconds.",
    "Some buds will not open. 1 of 2 calls went unanswered.",
  ]
}

test "a right-to-left name gets a left-to-right mark only where a figure comes next" {
  calls = night(List.filled_by(6, n => "23:5{n},Tom,שרה,0\n").join(""))
  expect advice_for(calls).lines() == [
    "Germinates at 11:50 p.m. Sown when Tom rang שרה.",
    "Does not spread. No greeting was passed on.",
    "Grows to 1 call. The longest chain runs from Tom to שרה.",
    "Shy to flower. No call was answered between midnight and noon.",
    "Some buds will not open. 6 of 6 calls went unanswered.",
    "Asparagus cannot be forced. Tom tried שרה\u{200e} 6 times, and never got through.",
  ]
}

test "a fraction of a second can decide which call came first, and which saw midnight" {
  expect advice_for(night("23:50:10.9,B,C,5\n23:50:10.1,A,B,5\n")).contains("Sown when A rang B.")
  expect advice_for(night("23:59:59.9,A,B,1\n")).contains("with 1 on the line at the stroke")
  expect not advice_for(night("00:00:00.9,A,B,1\n")).contains("at the stroke")
}

test "a newest-first log keeps its chains" {
  calls = log.read("time,caller,callee\n23:51,Cy,Di\n23:50,Bob,Cy\n23:50,Ann,Bob\n")
  expect advice_for(calls).lines() == [
    "Germinates at 11:50 p.m. Sown when Ann rang Bob.",
    "Spreads by Bob. Bob made 1 of the 2 calls that passed a greeting on.",
    "Grows to 3 calls. The longest chain runs from Ann to Di.",
    "Shy to flower. No call was answered between midnight and noon.",
    "Do not plant near Di. Di answered 1 call from which nothing grew.",
  ]
}

test "a newest-first log keeps its chains over midnight, and each name's first spelling" {
  calls = night("00:01,Di,Ed,20\n00:01,Cy,Di,15\n23:59,BOB,Cy,10\n23:59,Ann,Bob,30\n")
  expect advice_for(calls).lines() == [
    "Germinates at 11:59 p.m. Sown when Ann rang BOB.",
    "Spreads by BOB. BOB made 1 of the 3 calls that passed a greeting on.",
    "Grows to 4 calls. The longest chain runs from Ann to Ed.",
    "Flowers from midnight. 2 calls opened.",
    "Foliage is compact. Ann kept BOB for 30 seconds.",
    "Do not plant near Ed. Ed answered 1 call from which nothing grew.",
  ]
}

test "one row that's later than the row above it keeps the upper of two calls first" {
  calls = night("23:51,Cy,Di,10\n23:50,Bob,Cy,10\n23:50,Ann,Bob,20\n23:52,Di,Ed,10\n")
  expect advice_for(calls).lines() == [
    "Germinates at 11:50 p.m. Sown when Bob rang Cy.",
    "Spreads by Cy. Cy made 1 of the 2 calls that passed a greeting on.",
    "Grows to 3 calls. The longest chain runs from Bob to Ed.",
    "Shy to flower. No call was answered between midnight and noon.",
    "Foliage is compact. Ann kept Bob for 20 seconds.",
    "Do not plant near Bob. Bob answered 1 call from which nothing grew.",
  ]
}

test "six good chats aren't asparagus" {
  calls = night(List.filled_by(6, n => "23:5{n},Ann,Bob,1{n}\n").join(""))
  expect advice_for(calls).lines() == [
    "Germinates at 11:50 p.m. Sown when Ann rang Bob.",
    "Does not spread. No greeting was passed on.",
    "Grows to 1 call. The longest chain runs from Ann to Bob.",
    "Shy to flower. No call was answered between midnight and noon.",
    "Foliage is compact. Ann kept Bob for 15 seconds.",
    "Do not plant near Bob. Bob answered 6 calls from which nothing grew.",
  ]
}

test "four unanswered calls in eight aren't asparagus, but four in six are" {
  half = [0, 11, 0, 13, 0, 15, 0, 17]
  most = [0, 0, 5, 0, 0, 5]
  calls = night(
    List.filled_by(8, n => "23:4{n},Ann,Bob,{half[n]}\n").join("")
      + List.filled_by(6, n => "23:5{n},Cy,Di,{most[n]}\n").join("")
  )

  expect advice_for(calls).lines() == [
    "Germinates at 11:40 p.m. Sown when Ann rang Bob.",
    "Does not spread. No greeting was passed on.",
    "Grows to 1 call. The longest chain runs from Ann to Bob.",
    "Shy to flower. No call was answered between midnight and noon.",
    "Foliage is compact. Ann kept Bob for 17 seconds.",
    "Some buds will not open. 8 of 14 calls went unanswered.",
    "Asparagus cannot be forced. Cy tried Di 6 times, and got through twice.",
    "Do not plant near Bob. Bob answered 4 calls from which nothing grew.",
  ]
}

test "large figures have commas" {
  expect advice_for(night("23:00,A,B,0\n".repeat(1000))).contains("1,000 of 1,000 calls went")
}

test "a kind of person is known by a name's first word" {
  (first, second, kind) = each(
    ("Auntie A", "AUNTY B", "aunts"),
    ("Uncle A", "uncle B", "uncles"),
    ("Cousin A", "Cousin B", "cousins"),
    ("Granny A", "Grandma B", "grandmothers"),
    ("Nurse A", "Nurse B", "nurses"),
    ("Dr A", "Doctor B", "doctors"),
    ("Rev. A", "Reverend B", "the clergy"),
    ("Aunt A", "Auntley B", "Aunt A"),
    ("Aunt A", "Uncle B", "Aunt A"),
  )

  calls = night(
    "23:50,Tom,{first},9\n23:51,{first},Bo,9\n23:52,{first},{second},9\n23:53,{second},Bo,9\n"
  )
  expect advice_for(calls).contains("Spreads by {kind}. ")
}

// What follows is a slow model, which works from the rows and uses nothing of the program's. For
// each line of advice it lists all that could truly be said, which is several things if there's a
// tie, and nothing if the line should be left out.

// The rows are in order of time.
data Model { rows: List<Row>, ids: List<Int>, sources: List<Int?> }

fn Model.new(given: [Row]) -> Model {
  minutes = given.map(row => row.minute)
  is_newest_first = minutes.reversed().is_sorted() and not minutes.is_sorted()
  written = written_out(given)
  rows = (if is_newest_first { written.reversed() } else { written }).sorted_by(row => row.minute)
  ids = List.filled_by(rows.size, id => id)
  sources = ids.map(id => {
    rows[..id].find_last_where(row => row.seconds() > 0 and row.callee == rows[id].caller)
  })

  Model { rows, ids, sources }
}

fn model_calls(count: Int) -> Text {
  if count == 1 { "1 call" } else { "{count.with_commas()} calls" }
}

// All those who are named most often, with how often.
fn commonest(people: [Resident]) -> List<(Resident, Int)> {
  tallies = Resident.all.map(person => (person, people.count(each => each == person)))
  tallies.filter(((_, count)) => count > 0 and tallies.all(((_, other)) => other <= count))
}

fn Model.germination(self) -> List<Text> {
  Row { minute, caller, callee, .. } = @rows[0]
  time =
    "{11 + minute / 60}:{(minute % 60).zero_pad(2)} {if minute < 60 { "p.m." } else { "a.m." }}"
  ["Germinates at {time} Sown when {caller.title} rang {callee.title}."]
}

fn Model.spread(self) -> List<Text> {
  passed_on = @ids
    .filter(id => @rows[id].seconds() > 0 and @sources[id] is not none)
    .map(id => @rows[id].caller)
  if passed_on.is_empty() { return ["Does not spread. No greeting was passed on."] }
  share = "of the {model_calls(passed_on.size)} that passed a greeting on."
  commonest(passed_on).map(((person, count)) => {
    theirs = passed_on.filter(other => other.kind == person.kind)
    if person.kind is some(kind) and theirs.size > count {
      "Spreads by {kind}. 2 of them made {theirs.size.with_commas()} {share}"
    } else if passed_on.size == 1 {
      "Spreads by {person.title}. {person.title} made the only call that passed a greeting on."
    } else {
      "Spreads by {person.title}. {person.title} made {count.with_commas()} {share}"
    }
  })
}

fn Model.height(self) -> List<Text> {
  chains = @ids.map(last => {
    var first = last, length = 1
    while @sources[first] is some(source) {
      first = source
      length += 1
    }

    (length, "{@rows[first].caller.title} to {@rows[last].callee.title}")
  })

  most = chains.map(chain => chain.0).max() else 0
  remark = "Grows to {model_calls(most)}.{if most > 9 { " Stake well." } else { "" }}"
  chains
    .filter(chain => chain.0 == most)
    .map(((_, ends)) => "{remark} The longest chain runs from {ends}.")
}

fn Model.flowering(self) -> List<Text> {
  flowers = @rows.filter(row => row.seconds() > 0 and row.minute * 60 + row.seconds() > 3600)
  if flowers.is_empty() {
    return ["Shy to flower. No call was answered between midnight and noon."]
  }

  opened = "Flowers from midnight. {model_calls(flowers.size)} opened"
  match flowers.count(row => row.minute <= 60) {
    0 => ["{opened}."]
    count => ["{opened}, with {count.with_commas()} on the line at the stroke."]
  }
}

fn Model.foliage(self) -> List<Text> {
  most = @rows.map(row => row.seconds()).max() else 0
  length = [(most / 3600, "hour"), (most % 3600 / 60, "minute"), (most % 60, "second")]
    .filter(((count, _)) => count > 0)
    .map(((count, unit)) => "{count} {unit}{if count > 1 { "s" } else { "" }}")
    .join(" ")
  remark = if most < 10 * 60 { "Foliage is compact." } else { "Foliage may need cutting back." }
  @rows
    .filter(row => most > 0 and row.seconds() == most)
    .map(row => "{remark} {row.caller.title} kept {row.callee.title} for {length}.")
}

fn Model.buds(self) -> List<Text> {
  count = @rows.count(row => row.seconds() == 0)
  if count == 0 { return [] }
  ["Some buds will not open. {count.with_commas()} of {model_calls(@rows.size)} went unanswered."]
}

fn Model.asparagus(self) -> List<Text> {
  var spears = List<(Int, Text)>()
  for caller in Resident.all {
    for callee in Resident.all {
      tries = @ids.filter(id => @rows[id].caller == caller and @rows[id].callee == callee)
      answered = tries.count(id => @rows[id].seconds() > 0)
      is_in_vain = answered < tries.size - answered
      if tries.size < 6 or not is_in_vain { continue }
      outcome = ["never got through", "got through once", "got through twice"].get(answered)
      count = tries.size.with_commas()
      end = if outcome is some(words) {
        "{words}"
      } else {
        "got through {answered.with_commas()} times"
      }

      spears.push((tries.size, "{caller.title} tried {callee.title} {count} times, and {end}."))
    }
  }

  spears
    .filter(((size, _)) => spears.all(((other, _)) => other <= size))
    .map(((_, facts)) => "Asparagus cannot be forced. {facts}")
}

fn Model.neighbors(self) -> List<Text> {
  barren = @ids.filter(id => @rows[id].seconds() > 0 and not @sources.has(id))
  present = Set.of(@rows.flat_map(row => [row.caller, row.callee]))
  doctors = present.keys().filter(person => person.kind == "doctors")
  commonest(barren.map(id => @rows[id].callee)).map(((person, count)) => {
    name = if doctors == [person] { "the doctor" } else { person.title }
    "Do not plant near {name}. {person.title} answered {model_calls(count)} from which nothing grew."
  })
}

fn expect_true_advice(given: [Row]) {
  model = Model(given)
  truths = [
    model.germination(),
    model.spread(),
    model.height(),
    model.flowering(),
    model.foliage(),
    model.buds(),
    model.asparagus(),
    model.neighbors(),
  ].filter(choices => not choices.is_empty())

  advice = advice_for(night_of(given))
  lines = advice.lines()
  expect lines.size == truths.size
  for at, line in lines { expect truths[at].has("{line}") }
}

test "every word of the advice is true" (first: Row, others: List<Row>) {
  expect_true_advice([first] + others)
}

test "the advice is true on busy nights, with long chains and close counts" {
  var rng = random.new(each(1..=150))
  people = Resident.all[rng.below(3)..4 + rng.below(4)]
  longest = [2, 600, 601, 7300][rng.below(4)]
  expect_true_advice(List.filled_by(1 + rng.below(60), _ => Row {
    minute: rng.below(120),
    caller: people[rng.below(people.size)],
    callee: people[rng.below(people.size)],
    length: if rng.chance(0.3) {
      :unanswered
    } else {
      :talked(u16(min(rng.below(2 * longest), longest - 1)))
    },
    repeats: if rng.chance(0.1) { 1 + rng.below(8) } else { none },
  }))
}

test "a newest-first log has the advice that it would have upside down" (given: List<Row>) {
  // Rounding the times makes many ties.
  step = each(1, 20, 60)
  rows =
    given.map(row => Row { ..row, minute: row.minute / step * step }).sorted_by(row => row.minute)
  if rows.first()?.minute == rows.last()?.minute { return }
  expect advice_for(night_of(rows.reversed())) == advice_for(night_of(rows))
}
