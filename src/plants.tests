import ./combing
import ./growth { Growth }
import ./samples { Row, night, night_of }

fn cut(take stem: Stalk) -> Growth {
  rows = stem.rows()
  stem.cut(rows + 5)
}

test "a greeting passed along rises from the foot of the stalk, with each name beside it" {
  calls = night("23:50,A,B,9\n23:51,B,C,9\n23:52,B,X,0\n23:53,C,D,9\n")
  grown = cut(Nursery(calls, botany.sow(calls.calls), 1.0).grow(0, :left, false))
  expect grown.heads.sorted_by(head => -head.axil.y).map(head => head.call) == [0, 2, 1, 3]
  expect grown.names.map(line => line.text) == ["D", "C", "X", "B"]
  expect grown.details[0].text == "from C, 11:53"
}

test "a spear has a scale for each try, and one heading" {
  calls = night("23:50,Mr. Finch,Miss Lark,0\n".repeat(11))
  garden = botany.sow(calls.calls)
  grown = cut(Nursery(calls, garden, 1.0).grow_spear(garden.spears[0]))
  expect grown.heads.count(head => head.form is :scale) == 11
  expect (grown.names + grown.details).map(line => line.text)
    == ["Mr. Finch", "tried Miss Lark 11 times"]
}

fn expect_well_grown(calls: Log) {
  garden = botany.sow(calls.calls)
  nursery = Nursery(calls, garden, 0.5)
  plants = garden.seedlings.map(id => cut(nursery.grow(id, :right, id % 2 == 0)))
    + garden.spears.map(tries => cut(nursery.grow_spear(tries)))

  var ids = List<Size>()
  for grown in plants {
    combing.expect_combed(grown)
    combing.expect_tied(grown, garden)
    family = grown.cords.map(cord => cord.call)
    expect family.all(id => garden.offspring[id].all(child => family.has(child)))
    ids.append(family)
  }

  expect ids.sorted() == List.filled_by(calls.calls.size, id => id)
}

test "every call gets one cord, tied to its source's, and combed" (rows: List<Row>) {
  expect_well_grown(night_of(rows))
}

test "every family of seven calls is tied and combed, with one cord for each" {
  // The digits of `shape` choose which earlier call each one sprouts from.
  for shape in 0..720 {
    var rows = "23:50,Ann,No. 0,60\n", digits = shape
    for id in 1..7 {
      rows.add("23:50,No. {digits % id},No. {id},60\n")
      digits /= id
    }

    expect_well_grown(night(rows))
  }
}

test "a try that gets through is tied to what sprouted from it, and to no other try" {
  tries = "23:50,Mr. Finch,Miss Lark,0\n"
  got_through = "23:50,Mr. Finch,Miss Lark,600\n"
  earlier = each(0, 3, 10)
  passed_on = each(
    "23:50,Miss Lark,Ann,300\n",
    "23:50,Miss Lark,Ann,300\n23:50,Ann,Bo,9\n23:50,Miss Lark,Cy,0\n23:50,Miss Lark,Di,9\n",
  )

  family = (got_through + passed_on).repeat(each(1, 2))
  expect_well_grown(night(tries.repeat(earlier) + family + tries.repeat(10 - earlier)))
}
