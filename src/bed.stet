// Sets the plants side by side. The bed is planted from both ends toward the middle, so the
// largest stands in the center and the asparagus keeps to the far right.
import ./botany { Garden }
import ./geometry { Side }
import ./growth { Growth }
import ./log { Log }
import ./plants { Nursery }
import ./stalk { Stalk }

// x runs from 0 to `width`. The soil is at y = 0, and the highest tip is `height` above it.
pub data Bed { growth: Growth, width: F64, height: F64 }

const spacing = 12.0
const path_width = 70.0
const bare_rows = 7

// One end of the bed, planted toward `inward` from x = 0. `front` says how far in it's occupied,
// for each row up from the soil, and nothing more may be planted behind `fence`.
type End {
  inward: Side,
  front: List<F64> = [],
  fence: F64 = 0.0,
  last_rows: Int = 0,
  growth: Growth = Growth {},
}

fn End.occupied(self, level: Int) -> F64 { max(@front.get(level) else 0.0, @fence) }

fn End.depth(self) -> F64 { max(@front.max() else 0.0, @fence) }

// How far in a plant has to stand if it's `rows` tall.
fn End.standoff(self, plant: Stalk, rows: Int) -> F64 {
  var distance = F64.min_value()
  for row in 0..rows {
    distance = max(distance, @occupied(rows - 1 - row) + plant.reach(@inward.opposite(), row))
  }

  distance + spacing
}

// A longer stem can lift a plant's leaves over its neighbor's, and let it stand closer.
fn End.best_rows(self, plant: Stalk, thrift: F64, most_lift: Int) -> Int {
  lift = (@last_rows - bare_rows).clamp(0, most_lift)
  choices = List.filled_by(9, step => plant.rows() + bare_rows + lift * step / 8)
  choices.min_by(rows => @standoff(plant, rows) + thrift * stalk.depth_of(rows))
    else panic("there are nine choices")
}

fn End.plant(edit self, take plant: Stalk, rows: Int) {
  distance = @standoff(plant, rows)
  @front.grow_to(rows, 0.0)
  for row in 0..rows {
    @front[rows - 1 - row] = distance + plant.reach(@inward, row)
  }

  @last_rows = rows

  var grown = plant.cut(rows)
  grown.shift(@inward.sign * distance, -stalk.depth_of(rows))
  @growth.absorb(grown)
}

// Shares out the small plants between the larger, so that they fill the shade beneath them.
fn planting_order(nursery: Nursery, smallest_first: [Size]) -> List<Size> {
  small = smallest_first.filter(id => nursery.size(id) <= plants.most_one_sided)
  large = smallest_first[small.size..]
  var order = List<Size>()
  for gap in 0..=large.size {
    order.extend(
      small[small.size * gap / (large.size + 1)..small.size * (gap + 1) / (large.size + 1)]
    )
    if large.get(gap) is some(id) { order.push(id) }
  }

  order
}

fn plant_with(nursery: Nursery, garden: Garden, thrift: F64) -> Bed {
  var left = End { inward: :right }, right = End { inward: :left }
  for tries in garden.spears {
    spear = nursery.grow_spear(tries)
    right.plant(spear, spear.rows() + 2 * bare_rows)
    right.fence = right.depth()
  }

  if not garden.spears.is_empty() {
    right.fence += path_width
    right.last_rows = 0
  }

  by_size = garden.seedlings.sorted_by(id => -nursery.size(id))
  if by_size.first() is some(largest) {
    centerpiece = nursery.grow(largest, :left)
    most_lift = max(centerpiece.rows() * 3 / 5, 3 * by_size.size)
    for at, side in Side.all {
      edit end = if side is :left { left } else { right }
      share = List.filled_by((by_size.size - at) / 2, turn => by_size[1 + at + 2 * turn])
      for id in planting_order(nursery, share.reversed()) {
        plant = nursery.grow(id, side)
        end.plant(plant, end.best_rows(plant, thrift * 0.4, most_lift))
      }
    }

    // To lift this one would raise the whole packet, so it has to save more.
    right.plant(centerpiece, right.best_rows(centerpiece, max(thrift, 1.0), most_lift))
  }

  rows = max(left.front.size, right.front.size)
  var width = 0.0
  for level in 0..rows {
    width = max(width, left.occupied(level) + right.occupied(level) + spacing)
  }

  right.growth.shift(width, 0.0)
  left.growth.absorb(take right.growth)
  Bed { growth: left.growth, width, height: stalk.depth_of(rows) }
}

// Tries a few habits of growth, from lanky to sprawling, and keeps the one that best fills a
// square.
pub fn plant_out(night: Log, garden: Garden) -> Bed {
  [0.12, 0.3, 0.5, 0.9, 1.8]
      .map(thrift => plant_with(Nursery(night, garden, thrift), garden, thrift))
      .min_by(bed => max(bed.width, bed.height) + 0.3 * (bed.width + bed.height))
    else panic("there are five habits")
}
