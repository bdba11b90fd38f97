// What the tests expect of anything that has been combed.
import ./botany { Garden }
import ./geometry { Area }
import ./growth { Cord, Growth }

// Where the cord is at height y, if it's there at all.
fn x_at(cord: Cord, y: F64) -> F64? {
  below = try cord.knots.find_where(knot => knot.at.y >= y)
  if below == 0 {
    none
  } else {
    growth.x_between(cord.knots[below - 1], cord.knots[below], y)
  }
}

pub fn expect_combed(grown: Growth) {
  flowers = grown.heads.filter(head => head.form is :flower)
  labels = (grown.names + grown.details).map(line => line.area())
  areas = labels + flowers.map(head => Area.around(head.center, growth.flower_radius))
  for at, area in areas { expect not areas[..at].any(other => other.overlaps(area)) }

  // From left to right at the bottom, the cords keep their order all the way up.
  cords = grown.cords.sorted_by(cord => cord.end().at.x)
  var y = cords.map(cord => cord.knots[0].at.y).min() else return
  while y < cords[0].end().at.y {
    xs = cords.filter_map(cord => x_at(cord, y))
    for at in 1..xs.size { expect xs[at] - xs[at - 1] > 1.0 }
    for label in labels {
      if label.top <= y <= label.bottom {
        expect not xs.any(x => label.left - 2.0 < x < label.right + 2.0)
      }
    }

    y += 5.0
  }
}

// A call and all that sprouted from it, in order.
fn family_of(garden: Garden, first: Size) -> List<Size> {
  var family: List<Size> = [first], done = 0
  while done < family.size {
    family.extend(garden.offspring[family[done]])
    done += 1
  }

  family.sorted()
}

// The calls whose cords are between `left` and `right` at height y, in order.
fn calls_between(grown: Growth, left: F64, right: F64, y: F64) -> List<Size> {
  grown.cords
    .filter(cord => x_at(cord, y) is some(x) and left <= x <= right)
    .map(cord => cord.call)
    .sorted()
}

// Reads what sprouted from what as a reader would, by which cords each piece of twine goes around.
pub fn expect_tied(grown: Growth, garden: Garden) {
  heads = Map.of(grown.heads, head => (head.call, head))
  var parents = List<Size>()
  for twine in grown.ties {
    left = twine.left
    held = calls_between(grown, left.x - 2.0, left.x + twine.width + 2.0, left.y)
    expect held.size >= 2
    parents.push(held[0])
    expect held == family_of(garden, held[0])

    // The twine is just below the first call's flower, and the rest flower higher up.
    axil = heads[held[0]].axil
    expect 0.0 < left.y - axil.y < 20.0
    expect min((left.x - axil.x).abs(), (left.x + twine.width - axil.x).abs()) < 10.0
    expect held[1..].all(id => heads[id].axil.y < axil.y)

    // From there to the soil they're one stem, with no gap and no other cord among them.
    feet = grown.cords.filter(cord => held.has(cord.call)).map(cord => cord.end().at.x).sorted()
    for at in 1..feet.size { expect feet[at] - feet[at - 1] < 4.1 }
  }

  expect parents.sorted() == heads.keys().filter(id => not garden.offspring[id].is_empty()).sorted()
}
