import ./combing

type Count = Int where 1 <= it <= 6
type Step = flower(Side, u8) | branch(Side, Count, Bool)

fn sprig(length: u8) -> Sprig {
  Sprig { call: 0, name: "W".repeat(length % 16 + 1), detail: "11:52", leaf_length: F64(length) }
}

fn stalk_of(flowers: Int, outward: Side) -> Stalk {
  var stalk = Stalk.new(Sway { amplitude: 20.0 * outward.sign, quarter: 150.0 }, 0.0)
  for _ in 0..flowers { stalk.add_flower(sprig(200), stalk.freer_side(outward)) }
  stalk
}

test "flowers take turns on each side" {
  expect stalk_of(4, :right).cut(60).heads.map(head => head.side) == [:right, :left, :right, :left]
}

test "a flower's name and small print keep apart, and within the rows that are kept for them" {
  grown = stalk_of(1, :right).cut(flower_rows)
  (name, detail) = (grown.names[0].area(), grown.details[0].area())
  expect 0.0 < name.top and name.bottom < detail.top and detail.bottom < depth_of(label_rows)
  expect grown.heads[0].center.y + flower_radius < grown.heads[0].axil.y < depth_of(flower_rows)
}

test "however it's built, no cords cross and no name is covered" (steps: List<Step>) {
  var stalk = stalk_of(1, :left)
  for step in steps.first_items(12) {
    match step {
      :flower(side, length) => stalk.add_flower(sprig(length), side)
      :branch(side, flowers, is_thrifty) => {
        stalk.add_branch(stalk_of(flowers, side), side, if is_thrifty { 3.0 } else { 0.1 })
      }
    }
  }

  rows = stalk.rows()
  combing.expect_combed(stalk.cut(rows + 5))
}
