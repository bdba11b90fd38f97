// Turns each family of calls into a plant.
import ./botany { Garden }
import ./geometry { Side }
import ./lettering { before_figure }
import ./log { Call, Log }
import ./stalk { Sprig, Stalk, Sway }

// A stalk with no more calls than this has all its flowers on the outside, and stays narrow.
pub const most_one_sided = 3

// The room that a spear's flesh and scales take, on each side of its cords.
const spear_girth = 32.0

// A spear's scales are spaced to fill about this many rows at most, until they can't be any closer.
const spear_rows = 150

// `sizes` counts each call and all that sprouted from it. `thrift` is as for `Stalk.add_branch`.
pub type Nursery { night: read Log, garden: read Garden, sizes: List<Int>, thrift: F64 }

pub fn Nursery.new(night: Log, garden: Garden, thrift: F64) -> Nursery {
  var sizes = List.filled(night.calls.size, 1)
  for id in reverse 0..sizes.size {
    for child in garden.offspring[id] { sizes[id] += sizes[child] }
  }

  Nursery { night, garden, sizes, thrift }
}

pub fn Nursery.size(self, id: Size) -> Int { @sizes[id] }

// A call that was never answered has no leaf. One of unknown length has the smallest.
pub fn leaf_length(call: Call) -> F64? {
  if call.is_answered { F64(botany.leaf_length(call.seconds else 0)) } else { none }
}

fn Nursery.sprig(self, id: Size) -> Sprig {
  call = @night.calls[id]
  Sprig {
    call: id,
    name: @night.names[call.callee],
    detail: "from {before_figure(@night.names[call.caller])}, {call.at.dial()}",
    leaf_length: leaf_length(call) else 0.0,
  }
}

// The calls along a stalk, from its foot. It follows the largest family each time, so a branch has
// under half of its stalk's calls, and branches nest only a few deep.
fn Nursery.main_line(self, first: Size) -> List<Size> {
  var line: List<Size> = [first]
  while @garden.offspring[line[line.size - 1]].max_by(id => (@sizes[id], id)) is some(heir) {
    line.push(heir)
  }

  line
}

// Adds a call and all that sprouted from it, as a branch on one side of `stem`.
fn Nursery.add_branch(self, edit stem: Stalk, first: Size, side: Side, is_one_sided: Bool) {
  branch = @grow(first, side, is_one_sided or @sizes[first] <= most_one_sided)
  stem.add_branch(branch, side, @thrift)
}

// These numbers are a matter of looks. A larger family sways in longer waves, and `first % 7` keeps
// plants of one size from looking alike. A longer wave is wider too, up to a limit that saves room.
fn Nursery.sway(self, first: Size, outward: Side) -> Sway {
  quarter = 130.0 + 9.0 * F64(@sizes[first] + first % 7)
  Sway { amplitude: outward.sign * min(0.11 * quarter, 60.0), quarter }
}

// Grows a call and all that sprouted from it, leaning toward `outward`. If `is_one_sided`, all its
// flowers face that way.
pub fn Nursery.grow(self, first: Size, outward: Side, is_one_sided: Bool) -> Stalk {
  var stem = Stalk.new(@sway(first, outward), 0.0)
  line = @main_line(first)
  for at, id in reverse line {
    for child in reverse @garden.offspring[id] {
      if child == line.get(at + 1) { continue }
      side = if is_one_sided { outward } else { stem.freer_side(outward) }
      @add_branch(edit stem, child, side, is_one_sided)
    }

    stem.add_flower(@sprig(id), if is_one_sided { outward } else { stem.freer_side(outward) })
    stem.tie()
  }

  stem
}

// Grows a spear of asparagus, with the last try at its tip.
pub fn Nursery.grow_spear(self, tries: [Size]) -> Stalk {
  var stem = Stalk.new(stalk.straight, spear_girth)
  first = @night.calls[tries[0]]
  stem.add_heading(
    @night.names[first.caller],
    "tried {before_figure(@night.names[first.callee])} {tries.size.with_commas()} times",
  )

  widest_gap = max(spear_rows / tries.size, 2)
  for from_tip, id in tries.reversed() {
    side = stem.freer_side(:left)
    if @night.calls[id].is_answered {
      // Its family keeps to one side, so that twine can go around it and leave the other tries out.
      for child in reverse @garden.offspring[id] { @add_branch(edit stem, child, side, false) }
      stem.add_flower(@sprig(id), side)
      stem.tie_outermost(@sizes[id], side)
    } else {
      // The scales crowd together toward the tip.
      stem.add_scale(id, side, min(1 + from_tip * from_tip / 5, widest_gap))
    }
  }

  stem
}
