// What the tests expect of anything that has been combed.
import ./geometry { Area }
import ./growth { Cord, Growth }

// Where the cord is at height y, if it's there at all.
fn x_at(cord: Cord, y: F64) -> F64? {
  below = try cord.knots.find_where(knot => knot.at.y >= y)
  if below == 0 {
    none
  } else {
    growth.x_between(cord.knots[below - 1], cord.knots[below], y)
  }
}

pub fn expect_combed(grown: Growth) {
  flowers = grown.heads.filter(head => head.form is :flower)
  labels = (grown.names + grown.details).map(line => line.area())
  areas = labels + flowers.map(head => Area.around(head.center, growth.flower_radius))
  for at, area in areas { expect not areas[..at].any(other => other.overlaps(area)) }

  // From left to right at the bottom, the cords keep their order all the way up.
  cords = grown.cords.sorted_by(cord => cord.end().at.x)
  var y = cords.map(cord => cord.knots[0].at.y).min() else return
  while y < cords[0].end().at.y {
    xs = cords.filter_map(cord => x_at(cord, y))
    for at in 1..xs.size { expect xs[at] - xs[at - 1] > 1.0 }
    for label in labels {
      if label.top <= y <= label.bottom {
        expect not xs.any(x => label.left - 2.0 < x < label.right + 2.0)
      }
    }

    y += 5.0
  }
}
