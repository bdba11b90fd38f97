// The picture on the front of the packet: the bed against the night sky, and the roots beneath it.
// Its origin is the middle of the soil line.
import markup
import ./bed { Bed }
import ./botany { Garden }
import ./clock
import ./cords
import ./flowers { Species }
import ./geometry { Area }
import ./growth { Head }
import ./inks
import ./lettering { Line }
import ./log { Call, Log }
import ./plants
import ./roots { Board }
import ./scenery

const margin = 50.0
const least_width = 1100.0

// The cords and the heads are both in the order of their calls, with none missing or repeated.
pub data Picture { bed: Bed, board: Board, area: Area }
  where bed.growth.cords.size == board.ends.size,
    bed.growth.heads.size == board.ends.size,
    every id in 0..board.ends.size {
      bed.growth.cords[id].call == id and bed.growth.heads[id].call == id
    }

// The picture grows to fit the night. Nothing in it is ever scaled down.
pub fn compose(night: Log, garden: Garden) -> Picture {
  var planted = bed.plant_out(night, garden)
  planted.growth.shift(-planted.width / 2.0, 0.0)
  planted.growth.cords.sort_by_int(cord => cord.call)
  planted.growth.heads.sort_by_int(head => head.call)

  widest_name = night.names.map(name => roots.name_style.width(name)).max() else 0.0
  beside_bowl = roots.name_gap + widest_name + margin
  farthest_crown = planted.growth.cords.map(cord => cord.end().at.x.abs()).max() else 0.0
  needed = max(planted.width / 2.0 + margin, max(farthest_crown + margin, 250.0) + beside_bowl)

  // A very tall picture is widened, within reason, to keep the shape of a packet.
  height = planted.height + roots.build_board(night, needed - beside_bowl).depth
  half = max(max(needed, least_width / 2.0), min(0.36 * height, 2.0 * needed))
  board = roots.build_board(night, half - beside_bowl)
  sky = max(planted.height + margin, 0.9 * half)
  area = Area { left: -half, top: -sky, right: half, bottom: board.depth + margin }
  Picture { bed: planted, board, area }
}

fn caption(night: Log, call: Call) -> Text {
  outcome = match call.seconds {
    some(seconds) => ", {clock.spoken_length(seconds)}"
    none => if call.is_answered { "" } else { ", no answer" }
  }

  "{night.names[call.caller]} to {night.names[call.callee]} at {call.at.spoken()}{outcome}"
}

// Returns each call's species, which goes by the size of the plant that it's on.
fn species_of_calls(garden: Garden) -> List<Species> {
  var plant_of = List.filled_by(garden.offspring.size, id => id), sizes = Map<Size, Int>()
  for id, children in garden.offspring {
    for child in children { plant_of[child] = plant_of[id] }
    sizes.increment(plant_of[id])
  }

  var species = Map<Size, Species>()
  for rank, (plant, _) in sizes
      .map((plant, size) => (plant, size))
      .sorted_by(((_, size)) => -size) {
    species[plant] = Species.of_rank(rank)
  }

  plant_of.map(plant => species.get(plant) else panic("every plant was ranked"))
}

fn tip(call: Call, head: Head, species: Species) -> Html {
  if head.form is :scale { return flowers.scale(head) }
  leaf: Html = if plants.leaf_length(call) is some(length) {
    flowers.leaf(head, length)
  } else {
    ""
  }

  "{leaf}{flowers.flower(head, botany.bloom(call), species)}"
}

fn Picture.call(self, night: Log, id: Size, species: Species) -> Html {
  (call, above) = (night.calls[id], @bed.growth.cords[id])
  cord = cords.cord(above, @board.route(id, above.end()), inks.braid_of(call.caller))
  "<g class='call'><title>{caption(night, call)}</title>{cord}{tip(call, @bed.growth.heads[id], species)}</g>\n"
}

fn lines(class: Str, ink: Str, all: [Line]) -> Html {
  "<g class='{class}' fill='{ink}'>\n{all.map(line => line.svg())}</g>\n"
}

fn Picture.growing_areas(self) -> List<Area> {
  grown = @bed.growth
  (grown.names + grown.details).map(line => line.area())
    + grown.heads.map(head => Area.around(head.center, growth.flower_radius))
}

pub fn Picture.svg(self, night: Log, garden: Garden) -> Html {
  // The calls are drawn in order, so a later cord lies over an earlier one.
  species = species_of_calls(garden)
  calls = List.filled_by(night.calls.size, id => @call(night, id, species[id]))
  """
    <defs>{cords.braid_gradients()}{cords.plug_shape()}{flowers.shapes}</defs>
    {scenery.sky(@area, @growing_areas())}
    {flowers.spears(@bed.growth.heads.filter(head => head.form is :scale))}
    {scenery.soil(@area)}
    {@board.jacks.map(jack => cords.jack(jack))}{calls}
    <g class="twine" fill="none" stroke-linecap="round">{@bed.growth.ties.map(twine => flowers.tie(twine))}</g>
    {lines("names", inks.cream, @bed.growth.names + @board.jacks.map(jack => jack.name))}
    {lines("details", inks.paper, @bed.growth.details)}
    """
}
