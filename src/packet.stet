// The whole seed packet, as an SVG file.
import markup
import ./botany
import ./geometry { number }
import ./log { Log }
import ./picture

pub fn svg(night: Log) -> Text {
  garden = botany.sow(night.calls)
  front = picture.compose(night, garden)
  area = front.area
  view = [area.left, area.top, area.right - area.left, area.bottom - area.top]
  document: Html = """
    <svg xmlns="http://www.w3.org/2000/svg" viewBox="{view.map(value => number(value)).join(" ")}" font-family="'Times New Roman', 'Liberation Serif', Times, serif">
    {front.svg(night, garden)}
    </svg>

    """
  document.xml()
}
