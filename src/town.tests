import ./botany
import ./figures
import ./log

test "a night has the calls that were asked for, and nobody talks on two lines" (
  seed: Int,
  count: u8,
) {
  night = log.read(invent_log(seed, count))
  expect night.calls.size == count

  var free_at = List.filled(night.names.size, Int.min_value())
  for call in night.calls {
    start = call.at.order(0) / 1000
    expect call.caller != call.callee and free_at[call.caller] <= start
    if call.seconds is some(seconds) {
      expect free_at[call.callee] <= start
      free_at[call.caller] = start + seconds
      free_at[call.callee] = start + seconds
    }
  }
}

test "a town has its hollyhock, its asparagus, and every kind of flower" {
  night = log.read(invent_log(each(1..=20), 90))
  garden = botany.sow(night.calls)
  expect garden.spears.map(tries => tries.size) == [11]
  expect (figures.longest_chain(garden.sources)?.length else 0) >= 10
  expect botany.Bloom.all.all(bloom => night.calls.map(botany.bloom).has(bloom))
}

test "a town that has run out of names still has room" {
  var rng = random.new(1)
  expect invent_residents(edit rng, 40_000).size == 40_000
}

expect timestamp(-480) == "1926-12-31 23:52:00"
expect invent_log(1, 30) != invent_log(2, 30)
