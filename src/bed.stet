// Sets the plants side by side. The bed is planted from both ends toward the middle, so the
// largest stands in the center and the asparagus keeps to the far right.
import ./botany { Garden }
import ./geometry { Side }
import ./growth { Growth }
import ./log { Log }
import ./plants { Nursery }
import ./stalk { Stalk }

// x runs from 0 to `width`. The soil is at y = 0, and the highest tip is `height` above it.
pub data Bed { growth: Growth, width: F64, height: F64 }

// The least gap between two plants, and the extra gap that sets the asparagus apart.
const spacing = 12.0
const path_width = 70.0

// Every plant has at least this much bare stem above the soil, and a spear has twice as much.
const bare_rows = 7

// How the plants are trained. Each number is the width that's worth spending to save a unit of
// height: `branching` within a plant, and `lifting` between plants. Staked plants flower on one
// side only, and so can be stacked closely on a crowded night.
table Habit | branching: F64 | lifting: F64 | is_staked: Bool {
  lanky     | 0.15           | 0.1          | false
  upright   | 0.5            | 0.2          | false
  bushy     | 1.3            | 0.15         | false
  sprawling | 4.0            | 0.4          | false
  staked    | 0.8            | 0.04         | true
  espalier  | 4.0            | 0.04         | true
}

// One end of the bed, planted toward `inward` from x = 0. `front` says how far in it's occupied,
// for each row up from the soil, and nothing more may be planted behind `fence`.
type End {
  inward: Side,
  front: List<F64> = [],
  fence: F64 = 0.0,
  last_rows: Int = 0,
  growth: Growth = Growth {},
}

fn End.occupied(self, level: Int) -> F64 { max(@front.get(level) else 0.0, @fence) }

fn End.depth(self) -> F64 { max(@front.max() else 0.0, @fence) }

// How far in a plant has to stand if it's `rows` tall.
fn End.standoff(self, plant: Stalk, rows: Int) -> F64 {
  var distance = F64.min_value()
  for row in 0..rows {
    distance = max(distance, @occupied(rows - 1 - row) + plant.reach(@inward.opposite(), row))
  }

  distance + spacing
}

// A longer stem can lift a plant's leaves over its neighbor's, and let it stand closer.
fn End.best_rows(self, plant: Stalk, thrift: F64, ceiling: Int) -> Int {
  lift = max(min(@last_rows, ceiling - plant.rows()) - bare_rows, 0)
  shortest = plant.rows() + bare_rows
  choices = stalk.rows_to_try(shortest, shortest + lift)
  choices.min_by(rows => @standoff(plant, rows) + thrift * stalk.depth_of(rows))
    else panic("there are nine choices")
}

fn End.plant(edit self, take plant: Stalk, rows: Int) {
  distance = @standoff(plant, rows)
  @front.grow_to(rows, 0.0)
  for row in 0..rows {
    @front[rows - 1 - row] = distance + plant.reach(@inward, row)
  }

  @last_rows = rows

  var grown = plant.cut(rows)
  grown.shift(@inward.sign * distance, -stalk.depth_of(rows))
  @growth.absorb(grown)
}

// Shares out the small plants between the larger, so that they fill the shade beneath them.
fn planting_order(nursery: Nursery, smallest_first: [Size], most_small: Int) -> List<Size> {
  small = smallest_first.filter(id => nursery.size(id) <= most_small)
  large = smallest_first[small.size..]
  var order = List<Size>()
  for gap in 0..=large.size {
    order.extend(
      small[small.size * gap / (large.size + 1)..small.size * (gap + 1) / (large.size + 1)]
    )
    if large.get(gap) is some(id) { order.push(id) }
  }

  order
}

// Each spear is fenced off, so that nothing stands over or under it, and then comes the path.
fn End.plant_spears(edit self, nursery: Nursery, spears: [List<Size>]) {
  if spears.is_empty() { return }
  for tries in spears {
    spear = nursery.grow_spear(tries)
    @plant(spear, spear.rows() + 2 * bare_rows)
    @fence = @depth()
  }

  @fence += path_width
  @last_rows = 0
}

// How the plants on either side of the centerpiece are kept. None is lifted above `ceiling` rows,
// and one of up to `most_small` calls flowers on one side only.
data Training { lifting: F64, ceiling: Int, most_small: Int }

// A square of this many rows has about the area of one flower with its name.
const rows_per_call = 22

fn training_around(centerpiece: Stalk, its_calls: Int, all_calls: Int, habit: Habit) -> Training {
  // The others keep below the centerpiece's top fifth, so that it stands out. But if the night is
  // mostly small plants, they may be stacked as high as a square bed of all its calls would be.
  ceiling = max(centerpiece.rows() * 4 / 5, rows_per_call * all_calls.isqrt())

  // Plants that come near the centerpiece's size are never staked.
  most_staked = if habit.is_staked { its_calls / 3 } else { 0 }
  Training { lifting: habit.lifting, ceiling, most_small: max(plants.most_one_sided, most_staked) }
}

fn End.plant_share(edit self, nursery: Nursery, largest_first: [Size], training: Training) {
  for id in planting_order(nursery, largest_first.reversed(), training.most_small) {
    plant = nursery.grow(id, @inward.opposite(), nursery.size(id) <= training.most_small)
    @plant(plant, @best_rows(plant, training.lifting, training.ceiling))
  }
}

// To lift the centerpiece raises the whole packet, so it has to save more width than the others do.
// It may go up to twice their ceiling.
fn End.plant_centerpiece(edit self, take centerpiece: Stalk, training: Training) {
  @plant(centerpiece, @best_rows(centerpiece, thrift: 1.0, ceiling: 2 * training.ceiling))
}

// Pushes the two ends together, until they're as close as they may be in some row.
fn join_ends(take left: End, take right: End) -> Bed {
  rows = max(left.front.size, right.front.size)
  var width = 0.0
  for level in 0..rows {
    width = max(width, left.occupied(level) + right.occupied(level) + spacing)
  }

  right.growth.shift(width, 0.0)
  left.growth.absorb(take right.growth)
  Bed { growth: left.growth, width, height: stalk.depth_of(rows) }
}

fn every_other(ids: [Size], first: Int) -> List<Size> {
  List.filled_by((ids.size - first + 1) / 2, turn => ids[first + 2 * turn])
}

fn plant_with(night: Log, garden: Garden, habit: Habit) -> Bed {
  nursery = Nursery(night, garden, habit.branching)
  var left = End { inward: :right }, right = End { inward: :left }
  right.plant_spears(nursery, garden.spears)

  by_size = garden.seedlings.sorted_by(id => -nursery.size(id))
  if by_size.first() is some(largest) {
    centerpiece = nursery.grow(largest, :left, false)
    training = training_around(centerpiece, nursery.size(largest), night.calls.size, habit)
    left.plant_share(nursery, every_other(by_size, first: 1), training)
    right.plant_share(nursery, every_other(by_size, first: 2), training)
    right.plant_centerpiece(centerpiece, training)
  }

  join_ends(left, right)
}

// How large a packet the bed needs. That goes mostly by its longer side, but both count for a
// little, to choose between beds that are nearly as long.
fn Bed.cost(self, habit: Habit) -> F64 {
  // Staked plants look stiff, so they have to save a good deal.
  handicap = if habit.is_staked { 1.12 } else { 1.0 }
  (max(@width, @height) + 0.15 * (@width + @height)) * handicap
}

// Tries each habit, and keeps the one that makes the smallest packet, where the names look largest.
pub fn plant_out(night: Log, garden: Garden) -> Bed {
  best = Habit.all.min_by(habit => plant_with(night, garden, habit).cost(habit))
    else panic("there are several habits")
  plant_with(night, garden, best)
}
