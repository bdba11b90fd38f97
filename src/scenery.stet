// The sky, the sleeping town and the soil. None of it is data, so it's dim and keeps out of the
// way.
import markup
import math { pi }
import random
import ./geometry { Area, number, pair, point }
import ./inks

const shapes: Html = embed "scenery.svg"

// The scenery is designed for a picture 1,800 wide, and this scales it to the real one.
fn unit(area: Area) -> F64 { (area.right - area.left) / 1800.0 }

fn rays(area: Area) -> Html {
  far = area.right - area.left - area.top
  path = List.filled_by(15, ray => {
    (from, to) = (pi * F64(2 * ray) / 29.0, pi * F64(2 * ray + 1) / 29.0)
    "M0 0L{pair(point(from.cos(), -from.sin()) * far)}L{pair(point(to.cos(), -to.sin()) * far)}Z"
  })

  "<path d='{path.join("")}' fill='{inks.cream}' opacity='.035'/>\n"
}

// The moon is a clock at midnight. It hangs in the first upper corner that has room, if one has.
fn moon_area(area: Area, taken: [Area]) -> Area? {
  inset = 190.0 * unit(area)
  [area.left + inset, area.right - inset]
    .map(x => Area.around(point(x, area.top + inset), 130.0 * unit(area)))
    .filter(moon => not taken.any(other => other.overlaps(moon)))
    .first()
}

fn placed(shape: Literal, at: Area, size: F64) -> Html {
  center = point(at.left + at.right, at.top + at.bottom) * 0.5
  "<use href='#{shape}' transform='translate({pair(center)})scale({size.to_fixed(2)})'/>\n"
}

fn heavens(area: Area, growing: [Area]) -> List<Html> {
  var lights = List<Html>(), taken = copy growing, rng = random.new(0)
  if moon_area(area, growing) is some(moon) {
    lights.push(placed("moon", moon, unit(area)))
    taken.push(moon)
  }

  for _ in 0..130 {
    at = point(area.right * (1.94 * rng.float() - 0.97), area.top * (0.22 + 0.76 * rng.float()))
    star = Area.around(at, 24.0 * unit(area))
    if taken.any(other => other.overlaps(star)) { continue }
    lights.push(placed("star", star, unit(area) * (0.25 + 0.8 * rng.float().powi(3))))
    taken.push(star)
  }

  lights
}

// `growing` is where the flowers and names are.
pub fn sky(area: Area, growing: [Area]) -> Html {
  """
    <defs>{shapes}</defs>
    <path d="M{number(area.left)} 9V{number(area.top)}H{number(area.right)}V9Z" fill="{inks.night}"/>
    {rays(area)}{heavens(area, growing)}<use href="#town" transform="scale({unit(area).to_fixed(3)})"/>

    """
}

pub fn soil(area: Area) -> Html {
  var rng = random.new(0), surface = "M{number(area.left)} 0"
  clod = (area.right - area.left) / 70.0
  for _ in 0..70 {
    surface.add("q{number(clod / 2.0)} {number(-4.0 - 16.0 * rng.float())} {clod.to_fixed(3)} 0")
  }

  earth = "{surface}V{number(area.bottom)}H{number(area.left)}Z"
  """
    <path d="{earth}" fill="{inks.soil}"/><path d="{earth}" fill="url(#grit)"/>
    <path d="{surface}" fill="none" stroke="#8a6a45" stroke-width="5" stroke-linejoin="round"/>

    """
}
