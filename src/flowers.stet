// Draws the flowers, buds, leaves and asparagus. Each shape is drawn once around the origin,
// pointing up, and takes its petals' ink from `color`.
import markup
import ./botany { Bloom }
import ./geometry { number, pair, point }
import ./growth { Head, Tie }
import ./inks

pub const shapes: Html = embed "flowers.svg"
const shape_radius = 31.0

// All the flowers of one plant are of one species.
pub table Species | corolla: Literal | petal: Literal | tint: Literal {
  hollyhock       | "mallow"         | "#d9687a"      | "#e88f98"
  marigold        | "daisy"          | "#e3a23f"      | "#e9ba5c"
  musk_mallow     | "mallow"         | "#b899c6"      | "#cbb2d3"
  poppy           | "poppy"          | "#d65f43"      | "#e07d57"
  moon_daisy      | "daisy"          | "#f1e6cb"      | "#ead9b4"
  cranesbill      | "poppy"          | "#8db1d0"      | "#a9c4d8"
  peach_mallow    | "mallow"         | "#edb08d"      | "#f0c5a3"
}

// Only the largest plant, of rank 0, is a hollyhock.
pub fn Species.of_rank(rank: Size) -> Species {
  if rank == 0 { :hollyhock } else { Species.all[1 + (rank - 1) % (Species.all.size - 1)] }
}

// A small difference from one call to the next, from -1 to 1.
fn quirk(call: Size) -> F64 { F64(call * 7 % 11 - 5) / 5.0 }

pub fn flower(head: Head, bloom: Bloom, species: Species) -> Html {
  ink = if head.call % 3 == 0 { species.tint } else { species.petal }
  tilt = head.side.sign * 46.0 + 8.0 * quirk(head.call)
  size = growth.flower_radius / shape_radius
  shape: Html = match bloom {
    :bud => "<use href='#bud'/>"
    :furled => "<use href='#furled'/>"
    :open => "<use href='#{species.corolla}'/>"
    :gilded => "<use href='#glory'/><use href='#{species.corolla}' transform='scale(.78)'/>"
  }

  "<g class='{bloom.name}' color='{ink}' transform='translate({pair(head.center)})rotate({number(tilt)})scale({size.to_fixed(2)})'>{shape}</g>"
}

const leaf_inks: [Literal; 3] = ["#6f9460", "#86a468", "#5f8a63"]

// The leaf is drawn along x, 100 long, and stretched to `length`.
pub fn leaf(head: Head, length: F64) -> Html {
  ink = leaf_inks[head.call % leaf_inks.size]
  stretch = (head.side.sign * length / 100.0).to_fixed(2)
  breadth = min(0.7 + length / 300.0, 1.2).to_fixed(2)
  "<use class='leaf' href='#leaf' color='{ink}' transform='translate({pair(head.axil)})scale({stretch} {breadth})'/>"
}

pub fn scale(head: Head) -> Html {
  "<use class='bud' href='#scale' transform='translate({pair(head.center)})scale({number(1.3 * head.side.sign)} 1.3)'/>"
}

// The flesh of the asparagus, which is a thick line behind each scale's cord.
pub fn spears(scales: [Head]) -> Html {
  path = scales.map(head => "M{pair(head.axil - point(0.0, 8.0))}V0").join("")
  """
    <g class="spears" fill="none" stroke-linecap="round"><path d="{path}" stroke="{inks.black}" stroke-width="39"/><path d="{path}" stroke="#a9bd7f" stroke-width="36"/></g>

    """
}

pub fn tie(twine: Tie) -> Html {
  path = "M{pair(twine.left - point(2.5, 1.0))}q{number(twine.width / 2.0 + 2.5)} 5 {number(twine.width + 5.0)} 0"
  "<path d='{path}' stroke='{inks.black}' stroke-width='4.6'/><path d='{path}' stroke='#d9c08a' stroke-width='2.8'/>\n"
}
