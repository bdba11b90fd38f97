// The growing advice. Each line is a gardener's remark, followed by the facts that it rests on.
import ./botany { Garden }
import ./clock
import ./figures
import ./lettering { before_figure }
import ./log { Log, Person }

pub data Advice { remark: Text, facts: Text }

// --out knows earlier advice by its first words, which are the dormant line or `germination`'s. To
// change those, or what comes first, see `saving.openings`.
pub fn advise(night: Log, garden: Garden) -> List<Advice> {
  if night.calls.is_empty() {
    return [Advice { remark: "Lies dormant.", facts: "Nobody rang anybody." }]
  }

  [
    germination(night),
    spread(night, garden),
    height(night, garden),
    flowering(night),
    foliage(night),
    buds(night),
    asparagus(night, garden),
    neighbors(night, garden),
  ].filter_map(advice => advice)
}

fn calls_text(count: Int) -> Text {
  "{count.with_commas()} {if count == 1 { "call" } else { "calls" }}"
}

fn germination(night: Log) -> Advice? {
  first = try night.calls.first()
  date = if first.at.date is some(day) { " on {clock.spoken_date(day)}" } else { "" }
  Advice {
    remark: "Germinates at {first.at.spoken()}",
    facts: sentence("Sown when {night.names[first.caller]} rang {night.names[first.callee]}{date}"),
  }
}

// The kind of person that a name's first word shows someone to be.
table kind_of(title: Str) -> Str? {
  "aunt" or "auntie" or "aunty" => "aunts"
  "uncle"                       => "uncles"
  "cousin"                      => "cousins"
  "granny" or "grandma"         => "grandmothers"
  "nurse"                       => "nurses"
  "dr" or "dr." or "doctor"     => "doctors"
  "rev" or "rev." or "reverend" => "the clergy"
  else                          => none
}

fn kind(night: Log, person: Person) -> Text? {
  (title, _) = night.names[person].cut(' ')
  kind_of(title.lower_ascii()).map(name => "{name}")
}

// Ends a sentence, without doubling the stop after a name such as "Tom Jr."
fn sentence(words: Str) -> Text {
  if words.ends_with(".") { "{words}" } else { "{words}." }
}

fn spread(night: Log, garden: Garden) -> Advice? {
  spreaders = figures.spreaders(night.calls, garden.sources)
  top = figures.most_named(spreaders)
    else return Advice { remark: "Does not spread.", facts: "No greeting was passed on." }
  share = "of the {calls_text(spreaders.size)} that passed a greeting on."
  if kind(night, top.person) is some(plural) {
    theirs = spreaders.filter(person => kind(night, person) == plural)
    members = Set.of(theirs).size
    if members > 1 {
      return Advice {
        remark: "Spreads by {plural}.",
        facts: "{members.with_commas()} of them made {theirs.size.with_commas()} {share}",
      }
    }
  }

  name = night.names[top.person]
  part = if spreaders.size == 1 {
    "the only call that passed a greeting on."
  } else {
    "{top.count.with_commas()} {share}"
  }

  Advice { remark: sentence("Spreads by {name}"), facts: "{name} made {part}" }
}

fn height(night: Log, garden: Garden) -> Advice? {
  chain = try figures.longest_chain(garden.sources)
  from = night.names[night.calls[chain.first].caller]
  to = night.names[night.calls[chain.last].callee]
  Advice {
    remark: "Grows to {calls_text(chain.length)}.{if chain.length >= 10 { " Stake well." } else { "" }}",
    facts: sentence("The longest chain runs from {from} to {to}"),
  }
}

fn flowering(night: Log) -> Advice {
  gilded = night.calls.count(call => botany.bloom(call) is :gilded)
  open = night.calls.count(call => botany.bloom(call) is :open) + gilded
  if open == 0 {
    return Advice {
      remark: "Shy to flower.",
      facts: "No call was answered between midnight and noon.",
    }
  }

  stroke = if gilded > 0 { ", with {gilded.with_commas()} on the line at the stroke" } else { "" }
  Advice { remark: "Flowers from midnight.", facts: "{calls_text(open)} opened{stroke}." }
}

fn foliage(night: Log) -> Advice? {
  call = try figures.longest_talk(night.calls)
  seconds = try call.seconds
  Advice {
    remark: if seconds >= 600 { "Foliage may need cutting back." } else { "Foliage is compact." },
    facts: "{night.names[call.caller]} kept {night.names[call.callee]} for {clock.spoken_length(seconds)}.",
  }
}

fn buds(night: Log) -> Advice? {
  unanswered = night.calls.count(call => not call.is_answered)
  if unanswered == 0 { return none }
  Advice {
    remark: "Some buds will not open.",
    facts: "{unanswered.with_commas()} of {calls_text(night.calls.size)} went unanswered.",
  }
}

fn asparagus(night: Log, garden: Garden) -> Advice? {
  tries = try garden.spears.first()
  call = night.calls[tries[0]]
  outcome = match tries.count(id => night.calls[id].is_answered) {
    0 => "never got through"
    1 => "got through once"
    2 => "got through twice"
    answered => "got through {answered.with_commas()} times"
  }

  callee = before_figure(night.names[call.callee])
  Advice {
    remark: "Asparagus cannot be forced.",
    facts: "{night.names[call.caller]} tried {callee} {tries.size.with_commas()} times, and {outcome}.",
  }
}

fn neighbors(night: Log, garden: Garden) -> Advice? {
  worst = try figures.most_named(figures.dead_ends(night.calls, garden.sources))
  name = night.names[worst.person]
  doctors =
    List.filled_by(night.names.size, person => kind(night, person)).count(k => k == "doctors")
  is_the_doctor = doctors == 1 and kind(night, worst.person) == "doctors"
  Advice {
    remark: sentence("Do not plant near {if is_the_doctor { "the doctor" } else { name }}"),
    facts: "{name} answered {calls_text(worst.count)} from which nothing grew.",
  }
}

pub fn as_text(advice: [Advice]) -> Text {
  advice.map(line => "{line.remark} {line.facts}\n").join("")
}
