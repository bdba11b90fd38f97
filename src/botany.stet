// What grows from each call: where it sprouts, how it flowers, and how long its leaf is.
import ./clock
import ./log { Call, Person }

pub spec fn reaches(call: Call, person: Person) -> Bool {
  call.is_answered and call.callee == person
}

// Whether `found` is the last of the first `count` calls that `person` received.
pub spec fn is_last_received(calls: [Call], count: Int, person: Person, found: Size?) -> Bool {
  match found {
    some(last) => last < count <= calls.size
      and reaches(calls[last], person)
      and every later in last + 1..count { not reaches(calls[later], person) }
    none => count <= calls.size
      and every earlier in 0..count { not reaches(calls[earlier], person) }
  }
}

// Returns, for each call, the last one that its caller received.
pub fn find_sources(calls: [Call]) -> List<Size?> {
  claim result.size == calls.size
  claim every id in 0..calls.size { is_last_received(calls, id, calls[id].caller, result[id]) }

  // No greeting is passed on before it has arrived, or by someone who never heard it.
  claim every id in 0..calls.size {
    if result[id] is some(source) {
      source < id and calls[source].is_answered and calls[source].callee == calls[id].caller
    }
  }

  var sources = List<Size?>(), last_received = Map<Person, Size>()
  for id, call in calls {
    invariant every person: Person {
      is_last_received(calls, id, person, last_received.get(person))
    }

    sources.push(last_received.get(call.caller))
    if call.is_answered { last_received[call.callee] = id }
  }

  sources
}

// `gilded` is the open flower of a call that was on the line at the stroke of midnight.
pub type Bloom = bud | furled | open | gilded

pub fn bloom(call: Call) -> Bloom {
  spec is_small_hours = call.at.second < 12 * 3600
  spec sees_midnight = call.at.second == 0 or call.at.second + (call.seconds else 0) > 24 * 3600
  claim (result == :bud) == not call.is_answered
  claim (result == :gilded) == (call.is_answered and sees_midnight)
  claim (result == :open) == (call.is_answered and is_small_hours and not sees_midnight)

  if not call.is_answered { return :bud }
  until_midnight = clock.day - call.at.second
  if call.at.second == 0 or (call.seconds else 0) > until_midnight { return :gilded }
  if call.at.second < clock.noon { :open } else { :furled }
}

// The scale is the same on every packet. It flattens out, so that a receiver left off the hook
// doesn't shade the whole bed.
pub fn leaf_length(seconds: Size) -> Int {
  claim 50 <= result <= 320

  320 - 270 * 420 / (seconds + 420)
}

pub proof fn longer_talk_never_has_a_shorter_leaf(shorter: Size, longer: Size) {
  require shorter <= longer
  claim leaf_length(shorter) <= leaf_length(longer)
}

const fewest_tries = 6

fn is_asparagus(calls: [Call], sources: [Size?], tries: [Size]) -> Bool {
  unanswered = tries.count(id => not calls[id].is_answered)
  tries.size >= fewest_tries
    and (unanswered * 2 > tries.size or tries.all(id => sources[id] is none))
}

// Each spear lists all the calls from one person to one number. The longest comes first.
fn find_spears(calls: [Call], sources: [Size?]) -> List<List<Size>> {
  var by_pair = Map<(Person, Person), List<Size>>()
  for id, call in calls {
    by_pair.get_or_insert((call.caller, call.callee), []).push(id)
  }

  by_pair.values()
    .filter(tries => is_asparagus(calls, sources, tries))
    .sorted_by(tries => -tries.size)
}

// `sources` and `offspring` have an item for each call. A call is in exactly one of `seedlings`,
// `spears` and `offspring`.
pub data Garden {
  sources: List<Size?>,
  seedlings: List<Size>,
  spears: List<List<Size>>,
  offspring: List<List<Size>>,
}

pub fn sow(calls: [Call]) -> Garden {
  sources = find_sources(calls)
  spears = find_spears(calls, sources)
  apart = Set.of(spears.flat_map(tries => tries))
  var seedlings = List<Size>(), offspring = List.filled(calls.size, List<Size>())
  for id, source in sources {
    if apart.has(id) { continue }
    if source is some(parent) { offspring[parent].push(id) } else { seedlings.push(id) }
  }

  Garden { sources, seedlings, spears, offspring }
}
