// A stalk is a bundle of cords lying side by side. It's built from its tip, at y = 0, downward, and
// each cord that joins it takes a new lane on the outside. So no two cords ever cross.
//
// Each flank keeps an outline of how far out it's occupied, in rows. Whatever is added goes below
// that outline or beyond it, and so no name is ever covered.
import math { pi }
import ./geometry { Point, Side, point }
import ./growth { Cord, Growth, Head, Knot, Tie, flower_radius }
import ./lettering { Style, name_style }

// Outlines are kept to the nearest row.
pub const row_height = 6.0

// From the middle of one cord to the middle of the next. A cord is drawn 3.5 wide.
const lane_width = 4.0

// The least gap between a branch and what's beside it.
const branch_gap = 18.0

const detail_style = Style { face: :italic, size: 17.0 }

// Where the small print goes, which is far enough below a name's baseline to clear its descenders.
fn below_name(name_at: Point) -> Point { point(name_at.x, name_at.y + 21.0) }

pub fn depth_of(row: Int) -> F64 { F64(row) * row_height }

fn rows_in(depth: F64) -> Int {
  (depth / row_height).ceil().to_int() else panic("depths are finite")
}

// The stalk's middle follows a cosine, which has a knot every `quarter` of its wave.
pub data Sway { amplitude: F64, quarter: F64 }

// With no amplitude a stalk is straight, whatever its quarter. That then only spaces out the knots,
// so it's long enough that only a spear of many thousands of tries gets an extra one.
pub const straight = Sway { amplitude: 0.0, quarter: 100_000.0 }

fn Sway.knot(self, lane: F64, y: F64) -> Knot {
  rate = pi / 2.0 / @quarter
  Knot {
    at: point(lane + @amplitude * (y * rate).cos(), y),
    slope: -@amplitude * rate * (y * rate).sin(),
  }
}

// `edge` is the distance to the outermost lane. Below the outline there's only bare stalk.
type Flank { edge: F64 = 0.0, outline: List<F64> = [] }

// `last_join` is the row at which the latest cord joined. `girth` is room kept beside the cords.
pub type Stalk { sway: Sway, girth: F64, flanks: [Flank; 2], last_join: Int, growth: Growth }

pub fn Stalk.new(sway: Sway, girth: F64) -> Stalk {
  Stalk { sway, girth, flanks: [Flank {}, Flank {}], last_join: 0, growth: Growth {} }
}

// The first row on this side that has nothing but bare stalk.
fn Stalk.floor(self, side: Side) -> Int { @flanks[Int(side)].outline.size }

// How many rows it takes to hold all that has been added.
pub fn Stalk.rows(self) -> Int { max(max(@floor(:left), @floor(:right)), @last_join) }

// The side with more room left, or `preferred` if they're level.
pub fn Stalk.freer_side(self, preferred: Side) -> Side {
  if @floor(preferred.opposite()) < @floor(preferred) { preferred.opposite() } else { preferred }
}

pub fn Stalk.middle(self, row: Int) -> F64 { @sway.knot(0.0, depth_of(row)).at.x }

// How far toward `side` this row is occupied.
pub fn Stalk.reach(self, side: Side, row: Int) -> F64 {
  flank = @flanks[Int(side)]
  flank.outline.get(row) else (side.sign * @middle(row) + flank.edge + @girth)
}

fn Stalk.occupy(edit self, side: Side, row: Int, reach: F64) {
  while @floor(side) <= row {
    bare = @reach(side, @floor(side))
    @flanks[Int(side)].outline.push(bare)
  }

  edit occupied = @flanks[Int(side)].outline[row]
  occupied = max(occupied, reach)
}

// The lane that the next cord on this side will take.
fn Stalk.next_lane(self, side: Side) -> F64 {
  if @growth.cords.is_empty() { 0.0 } else { side.sign * (@flanks[Int(side)].edge + lane_width) }
}

// Runs a cord from its head into the next lane. Its rows have to be occupied already.
fn Stalk.join(edit self, head: Head, slope: F64, row: Int) {
  lane = @next_lane(head.side)
  knots: List<Knot> = [Knot { at: head.center, slope }, @sway.knot(lane, depth_of(row))]
  @growth.cords.push(Cord { call: head.call, lane, knots })
  @growth.heads.push(head)
  @flanks[Int(head.side)].edge = lane.abs()
  @last_join = row
}

// What a flower needs room for.
pub data Sprig { call: Size, name: Text, detail: Text, leaf_length: F64 }

// A flower has this many rows to itself, and its cord joins the stalk at the bottom of them. From
// the top down they hold:
// - the flower, with its name and small print beside it, in the first `label_rows`
// - the lower part of the flower, and the leaf, in the rest
// So these numbers have to agree with each other, with the type sizes and with the leaf's shape.
// stalk.tests checks the type, and test/read_back.py checks the leaf as it's drawn.
const flower_rows = 17
const label_rows = 11

// These are measured from the top of a flower's rows. The label is about level with the flower. The
// broadest leaf reaches 19.2 above its axil and 16.8 below, so it just fits between the label's
// rows and the next flower, which is why that has a little headroom.
const flower_depth = flower_radius + 1.0
const name_baseline = 34.0
const axil_depth = 86.0

// These are measured outward: the flower's and the axil's from their lane, and the label's from the
// middle of the flower.
const flower_offset = flower_radius + 5.0
const axil_offset = 3.0
const label_offset = flower_radius + 6.0

// The slope of a cord as it meets its flower, which makes the flower nod.
const nod = 1.3

// Adds a flower that nods toward `side`, with its name beside it and room for its leaf beneath.
pub fn Stalk.add_flower(edit self, sprig: Sprig, side: Side) {
  // Flowers on opposite sides may overlap by half their rows, and so alternate up the stalk.
  top_row = max(@floor(side), @last_join - flower_rows / 2)
  top = depth_of(top_row)
  lane = @next_lane(side)
  center = @sway.knot(lane + side.sign * flower_offset, top + flower_depth).at
  axil = @sway.knot(lane + side.sign * axil_offset, top + axil_depth).at

  label = point(center.x + side.sign * label_offset, top + name_baseline)
  @growth.names.push(name_style.beside(sprig.name, label, side))
  @growth.details.push(detail_style.beside(sprig.detail, below_name(label), side))

  label_width = max(name_style.width(sprig.name), detail_style.width(sprig.detail))
  label_reach = side.sign * label.x + label_width
  leaf_reach = max(side.sign * axil.x + sprig.leaf_length, side.sign * center.x + flower_radius)
  for row in 0..flower_rows {
    @occupy(side, top_row + row, if row < label_rows { label_reach } else { leaf_reach })
  }

  head = Head { call: sprig.call, form: :flower, side, center, axil }
  @join(head, -nod * side.sign, top_row + flower_rows)
}

// A heading's rows hold its two lines, and then room for the first scale, which reaches above its
// row.
const heading_rows = 16
const heading_baseline = 24.0

// Writes a name and its small print over the tip. Do this before anything else is added.
pub fn Stalk.add_heading(edit self, name: Str, detail: Str) {
  label = point(0.0, heading_baseline)
  @growth.names.push(name_style.centered(name, label))
  @growth.details.push(detail_style.centered(detail, below_name(label)))
  reach = max(name_style.width(name), detail_style.width(detail)) / 2.0
  for row in 0..heading_rows {
    for side in Side.all { @occupy(side, row, reach) }
  }
}

// From the middle of a scale down to where its cord joins the spear.
const scale_rows = 3

// Adds a scale to a spear, at least `gap` rows below the last thing that joined it.
pub fn Stalk.add_scale(edit self, call: Size, side: Side, gap: Int) {
  row = max(@floor(side), @last_join - scale_rows + gap)
  lane = @next_lane(side)

  // The first scale is upright and the second leans less than the rest, which gives the spear a
  // point.
  lean = min(F64(@growth.cords.size) * 9.0, 13.0)
  center = point(lane + side.sign * lean, depth_of(row))
  axil = point(lane, depth_of(row + scale_rows))
  @occupy(side, row + scale_rows - 1, lane.abs() + @girth)
  @join(Head { call, form: :scale, side, center, axil }, 0.0, row + scale_rows)
}

// Ties twine around the outermost `count` cords on one side, if that's more than one.
pub fn Stalk.tie_outermost(edit self, count: Int, side: Side) {
  if count < 2 { return }
  width = F64(count - 1) * lane_width
  edge = @flanks[Int(side)].edge
  left_lane = if side is :left { -edge } else { edge - width }
  @growth.ties.push(Tie { left: @sway.knot(left_lane, depth_of(@last_join)).at, width })
}

// Ties twine around all the cords so far.
pub fn Stalk.tie(edit self) { @tie_outermost(@growth.cords.size, :left) }

// Runs every cord down to `row`, and gives up all that has grown.
pub fn Stalk.cut(take self, row: Int) -> Growth {
  (sway, bottom) = (@sway, depth_of(row))
  var grown = take @growth
  for edit cord in grown.cords {
    var y = ((cord.end().at.y / sway.quarter).floor() + 1.0) * sway.quarter
    while y < bottom - 1.0 {
      if y > cord.end().at.y + 1.0 { cord.knots.push(sway.knot(cord.lane, y)) }
      y += sway.quarter
    }

    if bottom > cord.end().at.y { cord.knots.push(sway.knot(cord.lane, bottom)) }
  }

  grown
}

// How far toward `side` a branch has to stand, to clear the outline with its tip at `top_row`.
fn Stalk.standoff(self, branch: Stalk, side: Side, top_row: Int) -> F64 {
  var distance = F64.min_value()
  for row in 0..=branch.rows() {
    distance = max(distance, @reach(side, top_row + row) + branch.reach(side.opposite(), row))
  }

  distance + branch_gap
}

// Nine evenly spaced numbers, from `low` to `high`. To try every row would be slow on a tall plant.
pub fn rows_to_try(low: Int, high: Int) -> List<Int> {
  List.filled_by(9, step => low + (high - low) * step / 8)
}

// A branch can go beside what's already there or beneath it. `thrift` is how much width is worth
// spending to save a unit of height.
fn Stalk.best_top_row(self, branch: Stalk, side: Side, thrift: F64) -> Int {
  highest = max(max(@floor(side), @last_join) - branch.rows(), flower_rows / 2)
  lowest = max(@floor(side), highest)
  rows_to_try(highest, lowest).min_by(row => @standoff(branch, side, row) + thrift * depth_of(row))
    else panic("there are nine choices")
}

// Stands a branch on one side, and sweeps its cords down into this stalk.
pub fn Stalk.add_branch(edit self, take branch: Stalk, side: Side, thrift: F64) {
  top_row = @best_top_row(branch, side, thrift)
  distance = @standoff(branch, side, top_row)
  base_row = top_row + branch.rows()
  for row in 0..branch.rows() {
    @occupy(side, top_row + row, distance + branch.reach(side, row))
  }

  inner_edge = branch.flanks[Int(side.opposite())].edge
  first_lane = @next_lane(side)
  sweep = (distance - inner_edge - first_lane.abs()).abs()

  // A wider sweep needs more height, but less than in proportion, or a large plant would be all
  // stem.
  rise = 24.0 + min(0.8 * sweep, 9.0 * sweep.sqrt())
  var grown = branch.cut(base_row - top_row)
  grown.shift(side.sign * distance, depth_of(top_row))
  for edit cord in grown.cords {
    // Outer cords join lower down, which keeps them apart where the sweep is nearly level.
    outward = side.sign * cord.lane + inner_edge
    cord.lane = first_lane + side.sign * outward
    cord.knots.push(@sway.knot(cord.lane, depth_of(base_row) + rise + 1.5 * outward))
  }

  outermost = grown.cords.max_by(cord => side.sign * cord.lane) else panic("a branch has a cord")
  (upper, lower) = (outermost.knots[outermost.knots.size - 2], outermost.end())
  @last_join = rows_in(lower.at.y)
  for row in base_row..@last_join {
    @occupy(side, row, side.sign * growth.x_between(upper, lower, depth_of(row)) + lane_width / 2.0)
  }

  @flanks[Int(side)].edge = outermost.lane.abs()
  @growth.absorb(grown)
}
