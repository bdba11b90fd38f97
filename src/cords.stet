// Draws the cords and the jacks that they're plugged into.
import markup
import ./geometry { Point, number, pair, point }
import ./growth { Cord, Knot }
import ./inks { Braid }
import ./roots { Jack }

pub fn braid_gradients() -> List<Html> { Braid.all.map(braid => braid_gradient(braid)) }

fn braid_gradient(braid: Braid) -> Html {
  """
    <linearGradient id="{braid.name}" gradientUnits="userSpaceOnUse" x1="0" y1="10" x2="0" y2="-130"><stop stop-color="{braid.below}"/><stop offset="1" stop-color="{braid.above}"/></linearGradient>

    """
}

fn through_the_ball(route: [Point]) -> Text {
  var path = "M{pair(route[0])}"
  for at in 1..route.size - 1 {
    end = if at == route.size - 2 { route[at + 1] } else { route[at].mix(route[at + 1], 0.5) }
    path.add("Q{pair(route[at])} {pair(end)}")
  }

  path
}

fn up_the_plant(knots: [Knot]) -> Text {
  var path = ""
  for at in reverse 1..knots.size {
    (lower, upper) = (knots[at], knots[at - 1])
    third = (lower.at.y - upper.at.y) / 3.0
    leaving = lower.at - point(lower.slope, 1.0) * third
    arriving = upper.at + point(upper.slope, 1.0) * third
    path.add("C{pair(leaving)} {pair(arriving)} {pair(upper.at)}")
  }

  path
}

// One unbroken path from plug to tip. Its dark casing shows which cord is on top where two cross.
pub fn cord(above: Cord, route: [Point], braid: Braid) -> Html {
  path = through_the_ball(route) + up_the_plant(above.knots)
  paint = "url(#{braid.name})"
  facing = if route[0].x < 0.0 { 1 } else { -1 }
  """
    <g class="cord" fill="none" stroke="{paint}" stroke-width="3.5"><use href="#cord-{above.call}" stroke="{inks.black}" stroke-width="5.6"/><path id="cord-{above.call}" d="{path}"/></g>
    <use href="#plug" fill="{braid.below}" transform="translate({pair(route[0])})scale({facing} 1)"/>
    """
}

// It points along x, from a socket at the origin.
pub fn plug_shape() -> Html {
  """
    <g id="plug" stroke="{inks.black}" stroke-width="0.9"><rect x="-3" y="-2" width="11" height="4" rx="2" fill="{inks.gold}"/><path d="M6-3.6h15l6 2v3.2l-6 2h-15z"/></g>

    """
}

fn socket(at: Point) -> Html { "<circle cx='{number(at.x)}' cy='{number(at.y)}' r='3.4'/>" }

// A plate in the color of its owner's cords, with a socket for each call that they made or had.
pub fn jack(plate: Jack) -> Html {
  strip = "M" + plate.sockets.map(at => pair(at)).join("L") + "h0.1"
  """
    <g class="jack" stroke-linejoin="round" stroke-linecap="round"><path d="{strip}" fill="none" stroke="{inks.black}" stroke-width="24"/><path d="{strip}" fill="none" stroke="{inks.braid_of(plate.person).below}" stroke-width="20"/><g fill="{inks.black}" stroke="{inks.cream}">{plate.sockets.map(at => socket(at))}</g></g>

    """
}
