// The whole seed packet, as an SVG file. It's measured in the picture's units, and the wrapper is
// scaled to fit around that.
import markup
import ./advice
import ./botany
import ./geometry { Area, number }
import ./inks
import ./log { Log }
import ./picture
import ./wrapper { Panel }

// A crowded packet opens larger, so that its names are always the same size on screen.
const pixels_per_unit = 0.6

// Pointing at a cord or its flower picks it out from root to tip.
const highlight: Html = "<style>.call:hover .cord \{ stroke: #fff; stroke-width: 8px }</style>"

fn framed(area: Area, art: Html) -> Html {
  (width, height) = (number(area.right - area.left), number(area.bottom - area.top))
  (x, y) = (number(area.left), number(area.top))
  """
    <clipPath id="window"><rect x="{x}" y="{y}" width="{width}" height="{height}" rx="60"/></clipPath>
    <g clip-path="url(#window)">{art}</g>
    <rect x="{x}" y="{y}" width="{width}" height="{height}" rx="60" fill="none" stroke="{inks.gold}" stroke-width="10"/>
    """
}

fn printed(panel: Panel, top: F64, scale: F64) -> Html {
  "<g transform='translate(0 {number(top)})scale({scale.to_fixed(4)})'>{panel.art}</g>\n"
}

pub fn svg(night: Log, town: Str?) -> Text {
  garden = botany.sow(night.calls)
  front = picture.compose(night, garden)
  heading = wrapper.heading(night, town)
  directions = wrapper.directions(advice.advise(night, garden))
  key = wrapper.key()

  area = front.area
  scale = (area.right - area.left) / wrapper.inner_width
  soil_line = heading.height * scale - area.top
  directions_top = soil_line + area.bottom
  key_top = directions_top + directions.height * scale
  (width, height) = (wrapper.width * scale, key_top + key.height * scale)
  paper = Panel { art: wrapper.paper(height / scale), height: height / scale }

  // --out knows an earlier packet by its opening, up to the end of the title. To change that, see
  // `saving.openings`.
  document: Html = """
    <svg xmlns="http://www.w3.org/2000/svg" width="{number(width * pixels_per_unit)}" height="{number(height * pixels_per_unit)}" viewBox="0 0 {number(width)} {number(height)}" font-family="'Times New Roman', 'Liberation Serif', Times, serif">
    <title>Hardy Midnight Callers</title>{highlight}
    {printed(paper, 0.0, scale)}{printed(heading, 0.0, scale)}
    <g class="picture" transform="translate({number(width / 2.0)} {number(soil_line)})">{framed(area, front.svg(night, garden))}</g>
    {printed(directions, directions_top, scale)}{printed(key, key_top, scale)}</svg>

    """
  document.xml()
}
