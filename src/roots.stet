// The switchboard under the soil, which is at y = 0. The jacks line the rim of a bowl that's
// centered on x = 0, and their names are outside it. The bowl is convex and every cord is steered
// from inside it, so no cord can stray over a name.
import math { tau }
import random
import ./geometry { Point, Side, point }
import ./growth { Knot }
import ./lettering { Line, name_style }
import ./log { Log, Person }

// The room between the rim and a name.
pub const name_gap = 30.0

// The soil above the highest jack, where the cords gather on their way up.
const topsoil = 120.0

// From one of a jack's sockets to the one below it, and to the one beside it.
const socket_pitch = 8.5
const column_pitch = 11.0

// However few the jacks, the bowl goes this far below the topsoil, so that there's room for a
// tangle.
const least_bowl_depth = 420.0

// Each cord has a socket to itself at both ends. A jack is all of one person's, in order of time.
pub data Jack { person: Person, sockets: List<Point>, name: Line }

// `jacks` has an item for each person, and `ends` has the caller's and callee's socket for each
// call.
pub data Board { half_width: F64, depth: F64, jacks: List<Jack>, ends: List<(Point, Point)> }

// How far the rim is from the middle, as a share of the half width. It's 0.4 at the bottom.
fn rim(y: F64, depth: F64) -> F64 {
  descent = max(y - topsoil, 0.0) / (depth - topsoil)
  (1.0 - 0.84 * descent * descent * descent).sqrt()
}

// A share of one side of the rim, before it's stretched to the bowl's depth.
data Berth { side: Side, top: F64, height: F64 }

// Returns each person's berth, and the height that each side needs.
fn allot_berths(row_counts: [Int]) -> (List<Berth>, [F64; 2]) {
  var berths = List<Berth>(), used = [0.0, 0.0]
  for count in row_counts {
    side: Side = if used[0] <= used[1] { :left } else { :right }

    // This leaves a gap between two plates, and is never too short for a name.
    height = max(F64(count) * socket_pitch + 16.0, 32.0)
    berths.push(Berth { side, top: used[Int(side)], height })
    used[Int(side)] += height
  }

  (berths, used)
}

// The room that the jacks need, whatever the bowl's width. `counts` has each person's number of
// sockets, and `heights` has the height that each side's berths take.
data Seating { counts: List<Int>, columns: Int, berths: List<Berth>, heights: [F64; 2] }

fn Seating.new(night: Log) -> Seating {
  var counts = List.filled(night.names.size, 0)
  for call in night.calls {
    counts[call.caller] += 1
    counts[call.callee] += 1
  }

  // On a crowded night the sockets stand several abreast, so that the bowl isn't a well.
  columns = (night.calls.size / 60).isqrt().clamp(1, 8)
  (berths, heights) = allot_berths(counts.map(count => count.ceil_div(columns)))
  Seating { counts, columns, berths, heights }
}

// A wide bowl is at least a quarter as deep as it's wide, so that it isn't a saucer.
fn Seating.depth(self, half_width: F64) -> F64 {
  topsoil + max(max(@heights[0], @heights[1]), max(0.5 * half_width, least_bowl_depth))
}

// How deep `build_board` would make it.
pub fn board_depth(night: Log, half_width: F64) -> F64 { Seating(night).depth(half_width) }

pub fn build_board(night: Log, half_width: F64) -> Board {
  seating = Seating(night)
  (columns, depth) = (seating.columns, seating.depth(half_width))
  var jacks = List<Jack>()
  for person, berth in seating.berths {
    stretch = (depth - topsoil) / seating.heights[Int(berth.side)]
    middle = topsoil + (berth.top + berth.height / 2.0) * stretch
    rows = seating.counts[person].ceil_div(columns)
    sockets = List.filled_by(seating.counts[person], at => {
      y = middle + (F64(at / columns) - F64(rows - 1) / 2.0) * socket_pitch
      point(berth.side.sign * (half_width * rim(y, depth) - column_pitch * F64(at % columns)), y)
    })

    // The name is centered on its jack, and clears the rim at its own top, where the bowl is wider.
    outside = berth.side.sign * (half_width * rim(middle - 18.0, depth) + name_gap)
    name = name_style.beside(night.names[person], point(outside, middle + 7.0), berth.side)
    jacks.push(Jack { person, sockets, name })
  }

  Board { half_width, depth, ends: plug_in(night, jacks), jacks }
}

fn plug_in(night: Log, jacks: [Jack]) -> List<(Point, Point)> {
  var taken = List.filled(jacks.size, 0), ends = List<(Point, Point)>()
  for call in night.calls {
    from = jacks[call.caller].sockets[taken[call.caller]]
    taken[call.caller] += 1
    ends.push((from, jacks[call.callee].sockets[taken[call.callee]]))
    taken[call.callee] += 1
  }

  ends
}

// A point in the ball, from its middle at `reach` 0 to its edge at 1. The ball's proportions keep
// it inside the bowl, as roots.tests checks. The other numbers from here on only shape the tangle.
fn Board.in_ball(self, angle: F64, reach: F64) -> Point {
  across = min(0.66 * @half_width, 0.9 * @depth)
  point(across * reach * angle.cos(), @depth * (0.54 + 0.42 * reach * angle.sin()))
}

// The slack in a cord, which winds part of the way around the ball.
fn Board.slack(self, edit rng: random.Rng, bends: Int) -> List<Point> {
  turn = if rng.chance(0.5) { 1.0 } else { -1.0 }
  var angle = rng.float() * tau, points = List<Point>()
  for _ in 0..bends {
    points.push(@in_ball(angle, 0.35 + 0.65 * rng.float().sqrt()))
    angle += turn * (0.8 + 0.9 * rng.float())
  }

  points
}

// Where a cord heads as it leaves a socket, which is straight in from the rim.
fn inward_of(socket: Point, share: F64) -> Point { point(socket.x * (1.0 - share), socket.y) }

// The control points of a call's cord, from its plug to where it surfaces at `crown`. The curve
// passes halfway between each point and the next, and so through the callee's socket.
pub fn Board.route(self, call: Size, crown: Knot) -> List<Point> {
  var rng = random.new(call)
  (plug, eyelet) = @ends[call]
  var points: List<Point> = [plug, inward_of(plug, 0.16 + 0.12 * rng.float())]
  points.append(@slack(edit rng, 2))
  points.extend([
    inward_of(eyelet, 0.22),
    eyelet + point(0.0, 4.0),
    eyelet - point(0.0, 4.0),
    inward_of(eyelet - point(0.0, 14.0), 0.22),
  ])

  points.append(@slack(edit rng, 2 + rng.below(2)))
  gathering = point(crown.at.x * 0.72, topsoil + @depth * 0.16 * rng.float())
  points.extend([gathering, crown.at + point(crown.slope, 1.0) * 70.0, crown.at])
  points
}
