// Everything that's above the soil, with its place worked out but not yet drawn.
import ./geometry { Point, Side, point }
import ./lettering { Line }

// A point that a cord passes through. `slope` is how far x moves for each unit of y.
pub data Knot { at: Point, slope: F64 }

// Where a cord is at height y, on its way down from one knot to the next. This is the same cubic
// that's drawn.
pub fn x_between(upper: Knot, lower: Knot, y: F64) -> F64 {
  span = lower.at.y - upper.at.y
  t = ((y - upper.at.y) / span).clamp(0.0, 1.0)
  ease = t * t * (3.0 - 2.0 * t)
  bow = span * t * (1.0 - t) * (upper.slope * (1.0 - t) - lower.slope * t)
  upper.at.x + (lower.at.x - upper.at.x) * ease + bow
}

// The knots run from the tip downward. `lane` is its distance from the middle of its stalk.
pub data Cord { call: Size, lane: F64, knots: List<Knot> }

pub fn Cord.end(self) -> Knot { @knots[@knots.size - 1] }

// A scale is an unanswered try, pressed against a spear of asparagus.
pub type Form = flower | scale

pub const flower_radius = 39.0

// The tip of a cord. `axil` is where it leaves the stalk, and where its leaf grows.
pub data Head { call: Size, form: Form, side: Side, center: Point, axil: Point }

// Twine around a stalk. All the cords in it come of the call whose flower is just above it.
pub data Tie { left: Point, width: F64 }

// A detail is the small print under a name.
pub data Growth {
  cords: List<Cord> = [],
  heads: List<Head> = [],
  ties: List<Tie> = [],
  names: List<Line> = [],
  details: List<Line> = [],
}

pub fn Growth.shift(edit self, x: F64, y: F64) {
  step = point(x, y)
  for edit cord in @cords {
    for edit knot in cord.knots { knot.at = knot.at + step }
  }

  for edit head in @heads {
    head.center = head.center + step
    head.axil = head.axil + step
  }

  for edit tie in @ties { tie.left = tie.left + step }
  for edit line in @names { line.start = line.start + step }
  for edit line in @details { line.start = line.start + step }
}

pub fn Growth.absorb(edit self, take other: Growth) {
  Growth { cords, heads, ties, names, details } = take other
  @cords.append(cords)
  @heads.append(heads)
  @ties.append(ties)
  @names.append(names)
  @details.append(details)
}
