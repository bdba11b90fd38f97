const picture = Area { left: -900.0, top: -1200.0, right: 900.0, bottom: 600.0 }

test "the moon moves aside for the plants, or stays in" {
  upper_left = Area { ..picture, right: 0.0 }
  expect (moon_area(picture, [])?.right else 0.0) < 0.0
  expect (moon_area(picture, [upper_left])?.left else 0.0) > 0.0
  expect heavens(picture, [picture]).is_empty()
}
