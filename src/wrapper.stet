// The printing around the picture: the title above it, and the directions below. It's all designed
// for a packet 2,000 wide, with y counted from the top of each part.
import markup
import ./advice { Advice }
import ./geometry { number, point }
import ./inks
import ./lettering { Line, Style, inked }
import ./log { Log }

pub const width = 2000.0
const border = 100.0

// The picture, the directions and the key all run from border to border.
pub const inner_width = width - 2.0 * border
const middle = width / 2.0

const masthead: Html = embed "masthead.svg"

pub data Panel { art: Html, height: F64 }

fn roundel(x: F64, count: Int, one: Str, many: Str) -> Html {
  figure = count.with_commas()
  style = Style { face: :bold, size: min(74.0, 250.0 / F64(figure.size)) }
  noun = Style { face: :bold, size: 25.0 }
  lines = [
    style.centered(figure, point(x, 168.0)),
    noun.centered(if count == 1 { one } else { many }, point(x, 204.0)),
  ]

  "<use href='#roundel' transform='translate({number(x)} 164)'/>{inked(inks.cream, lines)}"
}

pub fn heading(night: Log, town: Str?) -> Panel {
  style = Style { face: :italic, size: 50.0 }
  variety = if town is some(name) { ", var. ‘{name}’" } else { "" }
  rows = style.wrap("Althaea telephonica{variety}", width - 4.0 * border)
  lines = List.filled_by(rows.size, at => {
    style.centered(rows[at], point(middle, 482.0 + 56.0 * F64(at)))
  })

  calls = roundel(190.0, night.calls.size, "CALL", "CALLS")
  names = roundel(width - 190.0, night.names.size, "NAME", "NAMES")
  Panel {
    art: "{masthead}{calls}{names}{inked(inks.night, lines)}",
    height: 470.0 + 56.0 * F64(rows.size),
  }
}

const remark_style = Style { face: :bold, size: 41.0 }
const facts_style = Style { face: :italic, size: 29.0 }
const half_gutter = 40.0
const column_width = inner_width / 2.0 - half_gutter

// Sets a paragraph below `top`, and moves `top` past it.
fn paragraph(style: Style, text: Str, x: F64, edit top: F64) -> List<Line> {
  var lines = List<Line>()
  for row in style.wrap(text, column_width) {
    top += 1.2 * style.size
    lines.push(style.beside(row, point(x, top), :right))
  }

  lines
}

pub fn directions(all: [Advice]) -> Panel {
  var remarks = List<Line>(), facts = List<Line>(), top = 112.0
  for couple in all.chunks(2) {
    var bottom = top
    for column, line in couple {
      x = if column == 0 { border + 10.0 } else { middle + half_gutter }
      var y = top
      remarks.append(paragraph(remark_style, line.remark, x, edit y))
      facts.append(paragraph(facts_style, line.facts, x, edit y))
      bottom = max(bottom, y)
    }

    top = bottom + 22.0
  }

  title = Style { face: :bold, size: 38.0 }.centered("DIRECTIONS FOR GROWING", point(middle, 79.0))
  (left, right) = (number(border), number(width - border))
  art: Html = """
    <path d="M{left} 66H{right}M{left} 73H{right}M{number(middle)} 130V{number(top - 10.0)}" stroke="{inks.green}" stroke-width="2"/>
    <path d="M640 34H1360L1334 66L1360 98H640L666 66Z" fill="{inks.green}"/>
    {inked(inks.cream, [title])}<g class="advice">{inked(inks.red, remarks)}{inked(inks.black, facts)}</g>
    """
  Panel { art, height: top + 14.0 }
}

table Specimen | shape: Literal | title: Str  | meaning: Str {
  bud          | "bud"          | "In bud"    | "nobody answered"
  furled       | "furled"       | "Furled"    | "over before midnight"
  gilded       | "key-gilded"   | "Gilded"    | "on the line at midnight"
  open         | "mallow"       | "Open"      | "midnight to noon"
  leaf         | "key-leaf"     | "Long leaf" | "long conversation"
}

fn specimen(kind: Specimen) -> Html {
  x = 175.0 + 352.0 * F64(Int(kind))
  lines = [
    Style { face: :bold, size: 28.0 }.beside(kind.title, point(x + 52.0, 50.0), :right),
    Style { face: :italic, size: 24.0 }.beside(kind.meaning, point(x + 52.0, 78.0), :right),
  ]

  "<use href='#{kind.shape}' color='#d9687a' transform='translate({number(x)} 56)scale(1.25)'/>{inked(inks.cream, lines)}"
}

pub fn key() -> Panel {
  guarantee = Style { face: :roman, size: 26.0 }.centered(
    "Each cord is one call: from the caller’s plug, through the jack that was rung, and up the stem of the call that the caller last received.",
    point(middle, 156.0),
  )

  art: Html = """
    <defs><g id="key-gilded"><use href="#glory"/><use href="#mallow" transform="scale(.78)"/></g><use id="key-leaf" href="#leaf" color="#86a468" transform="rotate(-40)scale(.8)translate(-54)"/></defs>
    <rect x="{number(border)}" width="{number(inner_width)}" height="112" rx="16" fill="{inks.night}"/>
    {Specimen.all.map(kind => specimen(kind))}{inked(inks.black, [guarantee])}
    """
  Panel { art, height: 236.0 }
}

// A line around the paper, `inset` from its edges.
fn ruled_line(paper_height: F64, inset: F64, radius: F64, ink: Str, thickness: F64) -> Html {
  (across, down) = (width - 2.0 * inset, paper_height - 2.0 * inset)
  """
    <rect x="{number(inset)}" y="{number(inset)}" width="{number(across)}" height="{number(down)}" rx="{number(radius)}" stroke="{ink}" stroke-width="{number(thickness)}"/>
    """
}

// The paper itself, with its ruled border and its freckles.
pub fn paper(height: F64) -> Html {
  outer = ruled_line(height, inset: 30.0, radius: 22.0, ink: inks.red, thickness: 13.0)
  inner = ruled_line(height, inset: 47.0, radius: 10.0, ink: inks.green, thickness: 2.5)
  """
    <rect width="{number(width)}" height="{number(height)}" fill="{inks.paper}"/><rect width="{number(width)}" height="{number(height)}" fill="url(#foxing)"/>
    <g fill="none">{outer}{inner}</g>

    """
}
