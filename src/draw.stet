// The few SVG shapes that the chart is made of. Positions are in pixels from the top left.
import markup
import ./arial

pub data Xy { x: F64, y: F64 }

pub fn xy(x: F64, y: F64) -> Xy { Xy { x, y } }
pub fn Xy.moved(self, right: F64, down: F64) -> Xy { xy(@x + right, @y + down) }
pub fn Xy.distance(self, other: Xy) -> F64 { (other.x - @x).hypot(other.y - @y) }

pub fn Xy.toward(self, other: Xy, share: F64) -> Xy {
  @moved((other.x - @x) * share, (other.y - @y) * share)
}

pub const ink = "#1d2733"
pub const muted = "#5b6776"
pub const faint = "#e4e8ed"
pub const paper = "#ffffff"

pub data Pen { color: Text, width: F64 = 1.0, dashes: Text = "none" }

pub data Font { size: F64 = 12.0, color: Text = ink, is_bold: Bool = false }

pub type Anchor = start | middle | end

fn px(value: F64) -> Text { value.to_fixed(1) }

fn point_list(points: [Xy]) -> Text { points.map(at => "{px(at.x)},{px(at.y)}").join(" ") }

pub fn line(points: [Xy], pen: Pen) -> Html {
  """
    <polyline points="{point_list(points)}" fill="none" stroke="{pen.color}" stroke-width="{px(pen.width)}" stroke-dasharray="{pen.dashes}"/>

    """
}

pub fn tint(points: [Xy], color: Str, opacity: F64) -> Html {
  """
    <polygon points="{point_list(points)}" fill="{color}" fill-opacity="{opacity.to_fixed(3)}"/>

    """
}

pub fn circle(at: Xy, radius: F64, fill: Str, pen: Pen) -> Html {
  """
    <circle cx="{px(at.x)}" cy="{px(at.y)}" r="{px(radius)}" fill="{fill}" stroke="{pen.color}" stroke-width="{px(pen.width)}"/>

    """
}

// `at` is halfway up the letters, and the text is turned clockwise about it.
pub fn text(at: Xy, words: Str, font: Font, anchor: Anchor = :start, degrees: F64 = 0.0) -> Html {
  weight = if font.is_bold { 700 } else { 400 }
  """
    <text transform="translate({px(at.x)} {px(at.y)}) rotate({px(degrees)})" y="{px(font.size * 0.35)}" text-anchor="{anchor.name}" font-size="{px(font.size)}" font-weight="{weight}" fill="{font.color}">{words}</text>

    """
}

// Keeps text readable where a line passes behind it.
pub fn with_halo(words: Html) -> Html {
  """
    <g stroke="{paper}" stroke-width="3" stroke-opacity="0.85" paint-order="stroke">
    {words}</g>

    """
}

pub fn Font.width(self, words: Str) -> F64 { arial.ems(words, @is_bold) * @size }

// Breaks words that are wider than `most` before each " + ", and after a comma where a line is
// full.
pub fn Font.wrap(self, words: Str, most: F64) -> List<Text> {
  if @width(words) <= most { return [words] }
  var lines = List<Text>()
  for part in words.replace(" + ", "\n+ ").lines() {
    var line = ""
    for piece in part.replace(", ", ",\n").lines() {
      if line.is_empty() {
        line = piece
      } else if @width("{line} {piece}") <= most {
        line += " {piece}"
      } else {
        lines.push(replace(edit line, piece))
      }
    }

    lines.push(line)
  }

  lines
}

pub fn document(title: Str, width: F64, height: F64, body: Html) -> Text {
  page: Html = """
    <svg xmlns="http://www.w3.org/2000/svg" width="{px(width)}" height="{px(height)}" viewBox="0 0 {px(width)} {px(height)}" font-family="Helvetica, Arial, sans-serif" stroke-linejoin="round">
    <title>{title}</title>
    <rect width="100%" height="100%" fill="{paper}"/>
    {body}</svg>

    """
  page.xml()
}

test "words can't become markup" {
  expect text(xy(0.0, 0.0), "<b> & co", Font {}).text().contains(">&lt;b&gt; &amp; co</text>")
}

test "a long result is broken between its limits, and then between its legs" {
  result = "tank size (wet out, wet back, dry out) + seats"
  expect Font {}.wrap(result, 300.0) == [result]
  expect Font {}.wrap(result, 210.0) == ["tank size (wet out, wet back, dry out)", "+ seats"]
  expect Font {}.wrap(result, 110.0) == ["tank size (wet out,", "wet back, dry out)", "+ seats"]
}
