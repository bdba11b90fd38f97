// The counts behind the growing advice. `sources` is always the result of `botany.find_sources`.
import ./log { Call, Person }

pub data Tally { person: Person, count: Int }

// Returns whoever is named most often. A tie goes to the one who got there first.
pub fn most_named(people: [Person]) -> Tally? {
  claim (result is none) == people.is_empty()
  claim if result is some(top) {
    top.count == people.count(each => each == top.person)
      and every other: Person { people.count(each => each == other) <= top.count }
  }

  var counts = Map<Person, Int>(), top = Tally { person: 0, count: 0 }
  for at, person in people {
    invariant every other: Person {
      (counts.get(other) else 0) == people[..at].count(each => each == other)
    }

    invariant top.count == (counts.get(top.person) else 0)

    count = (counts.get(person) else 0) + 1
    counts[person] = count
    if count > top.count { top = Tally { person, count } }
  }

  if people.is_empty() { none } else { top }
}

spec fn passed_on_by(calls: [Call], sources: [Size?], id: Int, person: Person) -> Bool {
  calls.get(id) is some(call)
    and call.caller == person
    and call.is_answered
    and sources.get(id) is some(some(_))
}

// The caller of each call that sprouted from another and got through.
pub fn spreaders(calls: [Call], sources: [Size?]) -> List<Person> {
  claim every person: Person {
    result.count(each => each == person)
      == range_list(0, calls.size).count(id => passed_on_by(calls, sources, id, person))
  }

  var people = List<Person>()
  for id, call in calls {
    invariant every person: Person {
      people.count(each => each == person)
        == range_list(0, id).count(done => passed_on_by(calls, sources, done, person))
    }

    if call.is_answered and sources[id] is not none { people.push(call.caller) }
  }

  people
}

spec fn ended_with(calls: [Call], sources: [Size?], id: Int, person: Person) -> Bool {
  calls.get(id) is some(call)
    and call.callee == person
    and call.is_answered
    and not any source in sources { source is some(parent) and parent == id }
}

// The callee of each answered call from which nothing sprouted.
pub fn dead_ends(calls: [Call], sources: [Size?]) -> List<Person> {
  claim every person: Person {
    result.count(each => each == person)
      == range_list(0, calls.size).count(id => ended_with(calls, sources, id, person))
  }

  fruitful = Set.of(sources.filter_map(source => source))
  var people = List<Person>()
  for id, call in calls {
    invariant every person: Person {
      people.count(each => each == person)
        == range_list(0, id).count(done => ended_with(calls, sources, done, person))
    }

    if call.is_answered and not fruitful.has(id) { people.push(call.callee) }
  }

  people
}

// Calls that each sprouted from the one before.
pub data Chain { first: Size, last: Size, length: Int }

spec fn generation(sources: [Size?], id: Int) -> Int {
  decreases max(id, 0)

  if 0 <= id < sources.size and sources[id] is some(source) and source < id {
    generation(sources, source) + 1
  } else {
    1
  }
}

spec fn ancestor(sources: [Size?], id: Int) -> Int {
  decreases max(id, 0)

  if 0 <= id < sources.size and sources[id] is some(source) and source < id {
    ancestor(sources, source)
  } else {
    id
  }
}

pub fn longest_chain(sources: [Size?]) -> Chain? {
  claim (result is none) == sources.is_empty()
  claim if result is some(chain) {
    chain.last < sources.size
      and chain.length == generation(sources, chain.last)
      and chain.first == ancestor(sources, chain.last)
      and every id in 0..sources.size { generation(sources, id) <= chain.length }
  }

  var chains = List<Chain>()
  for id, source in sources {
    invariant chains.size == id
    invariant every done in 0..id {
      chains[done].last == done
        and chains[done].length == generation(sources, done)
        and chains[done].first == ancestor(sources, done)
    }

    chains.push(match source {
      some(parent) => Chain { ..chains[parent], last: id, length: chains[parent].length + 1 }
      none => Chain { first: id, last: id, length: 1 }
    })
  }

  chains.max_by(chain => chain.length)
}

pub fn longest_talk(calls: [Call]) -> Call? {
  claim (result is none) == calls.all(call => call.seconds is none)
  claim if result is some(longest) {
    calls.has(longest)
      and longest.seconds is some(most)
      and every call in calls { (call.seconds else 0) <= most }
  }

  calls.filter(call => call.seconds is not none).max_by(call => call.seconds else 0)
}
