// Lines of type. Each is measured here and held to that width in the SVG, so a name stays in its
// place whichever serif font the viewer has.
import markup
import unicode
import unicode/wrapping
import ./geometry { Area, Point, Side, number, point }

pub table Face | weight: Str | slant: Str | stretch: F64 {
  roman        | "normal"    | "normal"   | 1.0
  italic       | "normal"    | "italic"   | 0.98
  bold         | "bold"      | "normal"   | 1.08
}

pub data Style { face: Face, size: F64 }

// Everyone's name in the picture is set in this, above the soil and below it.
pub const name_style = Style { face: :bold, size: 25.0 }

// In ems, and close to Times.
fn char_width(c: Char) -> F64 {
  match c {
    ' ' | '.' | ',' | '\'' | '·' => 0.25
    'i' | 'j' | 'l' | 't' | ':' | ';' => 0.28
    'f' | 'r' | 'I' | '-' | '!' | '(' | ')' => 0.34
    's' | 'J' => 0.39
    'a' | 'c' | 'e' | 'z' => 0.45
    'E' | 'F' | 'L' | 'P' | 'S' | 'T' | 'Z' => 0.6
    'm' | 'w' | '&' => 0.76
    'M' | 'W' | '@' | '%' => 0.92
    'a'..='z' | '0'..='9' => 0.5
    else => if unicode.is_upper(c) { 0.72 } else { 0.54 * F64(unicode.char_width(c)) }
  }
}

pub fn Style.width(self, text: Str) -> F64 {
  var ems = 0.0
  for c in text.chars { ems += char_width(c) }
  ems * @size * @face.stretch
}

// Breaks text at its spaces, and inside a word only if it's wider than a whole row.
pub fn Style.wrap(self, text: Str, width: F64) -> List<Text> {
  var rows = List<Text>()
  for row in wrapping.at_spaces(text, width, words => @width(words)) {
    var piece = "", used = 0.0
    for letter in unicode.graphemes(row) {
      if used + @width(letter) > width + 0.001 and not piece.is_empty() {
        rows.push(replace(edit piece, ""))
        used = 0.0
      }

      piece.add(letter)
      used += @width(letter)
    }

    rows.push(piece)
  }

  rows
}

// The blocks that Unicode keeps for Hebrew, Arabic and other such scripts.
fn is_right_to_left(c: Char) -> Bool {
  Int(c) is 0x590..=0x8ff | 0xfb1d..=0xfdff | 0xfe70..=0xfefc | 0x1_0800..=0x1_0fff
    | 0x1_e800..=0x1_efff
}

// Use this for a name that a figure follows. A viewer would put the figure on the left of a
// right-to-left name, so such a name is closed with an invisible left-to-right mark.
pub fn before_figure(name: Str) -> Text {
  if name.char_list().any(is_right_to_left) { "{name}\u{200e}" } else { "{name}" }
}

// `start` is the left end of the baseline.
pub data Line { text: Text, style: Style, start: Point }

// Sets text so that it runs from `anchor` toward `side`.
pub fn Style.beside(self, text: Str, anchor: Point, side: Side) -> Line {
  shift = if side is :left { @width(text) } else { 0.0 }
  Line { text, style: self, start: point(anchor.x - shift, anchor.y) }
}

pub fn Style.centered(self, text: Str, anchor: Point) -> Line {
  Line { text, style: self, start: point(anchor.x - @width(text) / 2.0, anchor.y) }
}

pub fn Line.area(self) -> Area {
  Area {
    left: @start.x,
    top: @start.y - 0.8 * @style.size,
    right: @start.x + @style.width(@text),
    bottom: @start.y + 0.22 * @style.size,
  }
}

pub fn Line.svg(self) -> Html {
  face = @style.face
  """
    <text x="{number(@start.x)}" y="{number(@start.y)}" font-size="{number(@style.size)}" font-weight="{face.weight}" font-style="{face.slant}" textLength="{number(@style.width(@text))}" lengthAdjust="spacingAndGlyphs">{@text}</text>

    """
}

// Draws lines as one group, in one ink.
pub fn inked(ink: Str, lines: [Line], class: Str? = none) -> Html {
  texts = lines.map(line => line.svg())
  if class is some(name) { return "<g class='{name}' fill='{ink}'>\n{texts}</g>\n" }
  "<g fill='{ink}'>\n{texts}</g>\n"
}
