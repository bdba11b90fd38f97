// The picture on the front of the packet: the bed against the night sky, and the roots beneath it.
// Its origin is the middle of the soil line.
import markup
import ./bed { Bed }
import ./botany { Garden }
import ./clock
import ./cords
import ./flowers { Species }
import ./geometry { Area }
import ./growth { Head }
import ./inks
import ./lettering { inked, name_style }
import ./log { Call, Log }
import ./plants
import ./roots { Board }
import ./scenery

// The room between the picture's edge and anything in it.
const margin = 50.0

// Even a night of one call has a picture and a bowl this wide, so that it still looks like a
// packet.
const least_width = 1100.0
const least_bowl_width = 500.0

// A tall picture is widened until its width is this share of its height, to keep the shape of a
// packet. But it's never made more than `most_widening` times as wide as it needs to be.
const width_per_height = 0.72
const most_widening = 2.0

// Over a low, wide bed, the sky's height is still this share of the picture's width.
const least_sky_per_width = 0.45

// The cords and the heads are both in the order of their calls, with none missing or repeated.
pub data Picture { bed: Bed, board: Board, area: Area }
  where bed.growth.cords.size == board.ends.size,
    bed.growth.heads.size == board.ends.size,
    every id in 0..board.ends.size {
      bed.growth.cords[id].call == id and bed.growth.heads[id].call == id
    }

// Half of the picture's width. The bed is centered, and `beside_bowl` is the room for the jacks'
// names.
fn half_width(night: Log, planted: Bed, beside_bowl: F64) -> F64 {
  // Every cord has to surface inside the bowl.
  farthest_crown = planted.growth.cords.map(cord => cord.end().at.x.abs()).max() else 0.0
  half_bowl = max(farthest_crown + margin, least_bowl_width / 2.0)
  needed = max(planted.width / 2.0 + margin, half_bowl + beside_bowl)

  height = planted.height + roots.board_depth(night, needed - beside_bowl)
  well_shaped = min(width_per_height * height / 2.0, most_widening * needed)
  max(max(needed, least_width / 2.0), well_shaped)
}

// The picture grows to fit the night. Nothing in it is ever scaled down.
pub fn compose(night: Log, garden: Garden) -> Picture {
  var planted = bed.plant_out(night, garden)
  planted.growth.shift(-planted.width / 2.0, 0.0)
  planted.growth.cords.sort_by_int(cord => cord.call)
  planted.growth.heads.sort_by_int(head => head.call)

  widest_name = night.names.map(name => name_style.width(name)).max() else 0.0
  beside_bowl = roots.name_gap + widest_name + margin
  half = half_width(night, planted, beside_bowl)
  board = roots.build_board(night, half - beside_bowl)
  sky = max(planted.height + margin, least_sky_per_width * 2.0 * half)
  area = Area { left: -half, top: -sky, right: half, bottom: board.depth + margin }
  Picture { bed: planted, board, area }
}

fn caption(night: Log, call: Call) -> Text {
  outcome = match call.seconds {
    some(seconds) => ", {clock.spoken_length(seconds)}"
    none => if call.is_answered { "" } else { ", no answer" }
  }

  "{night.names[call.caller]} to {night.names[call.callee]} at {call.at.spoken()}{outcome}"
}

// Returns each call's species, which goes by the size of the plant that it's on.
fn species_of_calls(garden: Garden) -> List<Species> {
  var plant_of = List.filled_by(garden.offspring.size, id => id), sizes = Map<Size, Int>()
  for id, children in garden.offspring {
    for child in children { plant_of[child] = plant_of[id] }
    sizes.increment(plant_of[id])
  }

  var species = Map<Size, Species>()
  for rank, (plant, _) in sizes
      .map((plant, size) => (plant, size))
      .sorted_by(((_, size)) => -size) {
    species[plant] = Species.of_rank(rank)
  }

  plant_of.map(plant => species.get(plant) else panic("every plant was ranked"))
}

fn tip(call: Call, head: Head, species: Species) -> Html {
  if head.form is :scale { return flowers.scale(head) }
  leaf: Html = if plants.leaf_length(call) is some(length) {
    flowers.leaf(head, length)
  } else {
    ""
  }

  "{leaf}{flowers.flower(head, botany.bloom(call), species)}"
}

fn Picture.call(self, night: Log, id: Size, species: Species) -> Html {
  (call, above) = (night.calls[id], @bed.growth.cords[id])
  cord = cords.cord(above, @board.route(id, above.end()), inks.braid_of(call.caller))
  "<g class='call'><title>{caption(night, call)}</title>{cord}{tip(call, @bed.growth.heads[id], species)}</g>\n"
}

fn Picture.growing_areas(self) -> List<Area> {
  grown = @bed.growth
  (grown.names + grown.details).map(line => line.area())
    + grown.heads.map(head => Area.around(head.center, growth.flower_radius))
}

pub fn Picture.svg(self, night: Log, garden: Garden) -> Html {
  // The calls are drawn in order, so a later cord lies over an earlier one.
  species = species_of_calls(garden)
  calls = List.filled_by(night.calls.size, id => @call(night, id, species[id]))
  """
    <defs>{cords.braid_gradients()}{cords.plug_shape()}{flowers.shapes}</defs>
    {scenery.sky(@area, @growing_areas())}
    {flowers.spears(@bed.growth.heads.filter(head => head.form is :scale))}
    {scenery.soil(@area)}
    {@board.jacks.map(jack => cords.jack(jack))}{calls}
    <g class="twine" fill="none" stroke-linecap="round">{@bed.growth.ties.map(twine => flowers.tie(twine))}</g>
    {inked(inks.cream, @bed.growth.names + @board.jacks.map(jack => jack.name), class: "names")}
    {inked(inks.paper, @bed.growth.details, class: "details")}
    """
}
