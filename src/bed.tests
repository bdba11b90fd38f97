import random
import ./combing
import ./log
import ./samples { Row, night_of }
import ./town

fn expect_well_planted(night: Log) {
  garden = botany.sow(night.calls)
  bed = plant_out(night, garden)
  combing.expect_combed(bed.growth)
  combing.expect_tied(bed.growth, garden)
  expect bed.growth.cords.map(cord => cord.call).sorted()
    == List.filled_by(night.calls.size, id => id)
  expect bed.growth.cords.all(cord => cord.end().at.y.abs() < 0.001)
  for line in bed.growth.names + bed.growth.details {
    area = line.area()
    expect 0.0 <= area.left and area.right <= bed.width
    expect -bed.height <= area.top and area.bottom < 0.0
  }
}

test "any log fits its bed, with one cord for each call and every name clear" (rows: List<Row>) {
  expect_well_planted(night_of(rows))
}

test "an invented town fits its bed, with one cord for each call and every name clear" {
  expect_well_planted(log.read(town.invent_log(each(1..=6), each(25, 90, 300))))
}

test "a busy exchange is combed and tied in every habit" {
  var rng = random.new(each(1..=4)), rows = ""
  people = each(4, 15, 60)
  for _ in 0..150 {
    rows.add("23:59,No. {rng.below(people)},No. {rng.below(people)},{rng.below(4) * 300}\n")
  }

  night = samples.night(rows)
  garden = botany.sow(night.calls)
  for habit in Habit.all {
    grown = plant_with(night, garden, habit).growth
    combing.expect_combed(grown)
    combing.expect_tied(grown, garden)
  }
}

test "the asparagus stands apart" {
  night = log.read(town.invent_log(each(1..=6), 90))
  grown = plant_out(night, botany.sow(night.calls)).growth
  heading =
    grown.names.first_where(line => line.text == "Mr. Finch") else panic("he's in every town")
  others = grown.names.filter(line => line.text != "Mr. Finch")
  expect others.all(line => line.area().right + path_width < heading.area().left)
}
