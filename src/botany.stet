// What grows from each call: where it sprouts, how it flowers, and how long its leaf is.
import ./clock
import ./log { Call, Person }

pub spec fn reaches(call: Call, person: Person) -> Bool {
  call.is_answered and call.callee == person
}

// Whether `found` is the last of the first `count` calls that `person` received.
pub spec fn is_last_received(calls: [Call], count: Int, person: Person, found: Size?) -> Bool {
  match found {
    some(last) => last < count <= calls.size
      and reaches(calls[last], person)
      and every later in last + 1..count { not reaches(calls[later], person) }
    none => count <= calls.size
      and every earlier in 0..count { not reaches(calls[earlier], person) }
  }
}

// Returns, for each call, the last one that its caller received.
pub fn find_sources(calls: [Call]) -> List<Size?> {
  claim result.size == calls.size
  claim every id in 0..calls.size { is_last_received(calls, id, calls[id].caller, result[id]) }

  // No greeting is passed on before it has arrived, or by someone who never heard it.
  claim every id in 0..calls.size {
    if result[id] is some(source) {
      source < id and calls[source].is_answered and calls[source].callee == calls[id].caller
    }
  }

  var sources = List<Size?>(), last_received = Map<Person, Size>()
  for id, call in calls {
    invariant every person: Person {
      is_last_received(calls, id, person, last_received.get(person))
    }

    sources.push(last_received.get(call.caller))
    if call.is_answered { last_received[call.callee] = id }
  }

  sources
}

// `gilded` is the open flower of a call that was on the line at the stroke of midnight.
pub type Bloom = bud | furled | open | gilded

pub fn bloom(call: Call) -> Bloom {
  spec is_small_hours = call.at.second < 12 * 3600
  spec start_ms = call.at.second * 1000 + call.at.ms
  spec sees_midnight = start_ms == 0 or start_ms + (call.seconds else 0) * 1000 > 24 * 3_600_000
  claim (result == :bud) == not call.is_answered
  claim (result == :gilded) == (call.is_answered and sees_midnight)
  claim (result == :open) == (call.is_answered and is_small_hours and not sees_midnight)

  if not call.is_answered { return :bud }
  ms_to_midnight = (clock.day - call.at.second) * 1000 - call.at.ms
  if ms_to_midnight == clock.day * 1000 or (call.seconds else 0) > ms_to_midnight / 1000 {
    return :gilded
  }

  if call.at.second < clock.noon { :open } else { :furled }
}

// The scale is the same on every packet. It flattens out, so that a receiver left off the hook
// doesn't shade the whole bed.
pub fn leaf_length(seconds: Size) -> Int {
  claim 50 <= result <= 320

  320 - 270 * 420 / (seconds + 420)
}

pub proof fn longer_talk_never_has_a_shorter_leaf(shorter: Size, longer: Size) {
  require shorter <= longer
  claim leaf_length(shorter) <= leaf_length(longer)
}

// Within the usual lengths of a call, the difference is large enough to see.
pub proof fn twice_the_talk_has_a_longer_leaf(shorter: Size, longer: Size) {
  require 30 <= shorter <= 3600 and 2 * shorter <= longer
  claim leaf_length(shorter) + 10 < leaf_length(longer)
}

const fewest_tries = 6

// Those of the first `count` calls that are from one person to one number, in order.
pub spec fn tries_between(calls: [Call], count: Int, pair: (Person, Person)) -> [Int] {
  range_list(0, count)
    .filter(id => calls.get(id) is some(call) and (call.caller, call.callee) == pair)
}

pub spec fn is_answered_at(calls: [Call], id: Int) -> Bool {
  calls.get(id) is some(call) and call.is_answered
}

// Six or more tries make a spear, if most went unanswered.
pub spec fn make_a_spear(calls: [Call], tries: [Int]) -> Bool {
  answered = tries.count(id => is_answered_at(calls, id))
  tries.size >= 6 and answered < tries.size - answered
}

// All the calls that have the same caller and callee as this one.
pub spec fn tries_like(calls: [Call], id: Int) -> [Int] {
  call = calls.get(id) else return []
  tries_between(calls, calls.size, (call.caller, call.callee))
}

pub spec fn stands_apart(calls: [Call], id: Int) -> Bool {
  make_a_spear(calls, tries_like(calls, id))
}

fn is_asparagus(calls: [Call], tries: [Size]) -> Bool {
  claim result == make_a_spear(calls, tries)

  unanswered = tries.count(id => not calls[id].is_answered)
  prove unanswered == tries.count(id => not is_answered_at(calls, id))
  tries.size >= fewest_tries and unanswered * 2 > tries.size
}

// Each spear lists all the calls from one person to one number. The longest comes first.
fn find_spears(calls: [Call]) -> List<List<Size>> {
  claim result.all_distinct(tries => tries)
  claim every tries in result { make_a_spear(calls, tries) }
  claim every tries in result {
    every id in tries { id < calls.size and tries == tries_like(calls, id) }
  }

  claim every id in 0..calls.size {
    if stands_apart(calls, id) {
      any tries in result { tries.has(id) }
    }
  }

  claim every at in 0..result.size { result[at].size <= result[0].size }

  var by_pair = Map<(Person, Person), List<Size>>()
  for id, call in calls {
    invariant every pair: (Person, Person) {
      (by_pair.get(pair) else []) == tries_between(calls, id, pair)
    }

    invariant every _, tries in by_pair { tries.size > 0 }

    by_pair.get_or_insert((call.caller, call.callee), []).push(id)
  }

  spears = by_pair.values().filter(tries => is_asparagus(calls, tries))
  prove every pair, tries in by_pair { tries == tries_between(calls, calls.size, pair) }
  prove every pair, tries in by_pair {
    tries.size > 0
      and tries[0] < calls.size
      and (calls[tries[0]].caller, calls[tries[0]].callee) == pair
  }

  prove every id in 0..calls.size { tries_like(calls, id).has(id) }
  prove every id in 0..calls.size {
    by_pair.get((calls[id].caller, calls[id].callee)) is some(tries)
      and tries == tries_like(calls, id)
  }

  spears.sorted_by(tries => -tries.size)
}

// Those of the first `count` calls that sprout from `parent`, or else from the soil, in order.
pub spec fn sprouts(calls: [Call], sources: [Size?], count: Int, parent: Int?) -> [Int] {
  range_list(0, count).filter(
    id => sources.get(id) is some(source) and source == parent and not stands_apart(calls, id)
  )
}

// `sources` and `offspring` have an item for each call. A call is in exactly one of `seedlings`,
// `spears` and `offspring`.
pub data Garden {
  sources: List<Size?>,
  seedlings: List<Size>,
  spears: List<List<Size>>,
  offspring: List<List<Size>>,
}

pub fn sow(calls: [Call]) -> Garden {
  claim result.sources.size == calls.size and result.offspring.size == calls.size
  claim every id in 0..calls.size {
    is_last_received(calls, id, calls[id].caller, result.sources[id])
  }

  claim result.seedlings == sprouts(calls, result.sources, calls.size, none)
  claim every parent in 0..calls.size {
    result.offspring[parent] == sprouts(calls, result.sources, calls.size, parent)
  }

  claim every id in 0..calls.size {
    stands_apart(calls, id) == any tries in result.spears { tries.has(id) }
  }

  claim every tries in result.spears {
    every id in tries { tries == tries_like(calls, id) }
  }

  claim result.spears.all_distinct(tries => tries)
  claim every tries in result.spears { 6 <= tries.size <= result.spears[0].size }

  // Nobody stands apart unless most of their tries went unanswered.
  claim every tries in result.spears {
    2 * tries.count(id => is_answered_at(calls, id)) < tries.size
  }

  // No call is lost, and none is hung on a call that its caller never heard.
  claim every id in 0..calls.size {
    result.seedlings.has(id)
      or (any tries in result.spears { tries.has(id) })
      or (result.sources[id] is some(parent) and result.offspring[parent].has(id))
  }

  claim every parent in 0..calls.size {
    every child in result.offspring[parent] {
      parent < child < calls.size and reaches(calls[parent], calls[child].caller)
    }
  }

  sources = find_sources(calls)
  spears = find_spears(calls)
  apart = Set.of(spears.flat_map(tries => tries))
  var seedlings = List<Size>(), offspring = List.filled(calls.size, List<Size>())
  prove every id in 0..calls.size { apart.has(id) == stands_apart(calls, id) }
  for id, source in sources {
    invariant seedlings == sprouts(calls, sources, id, none)
    invariant offspring.size == calls.size
    invariant every parent in 0..calls.size {
      offspring[parent] == sprouts(calls, sources, id, parent)
    }

    if apart.has(id) { continue }
    if source is some(parent) { offspring[parent].push(id) } else { seedlings.push(id) }
  }

  Garden { sources, seedlings, spears, offspring }
}
