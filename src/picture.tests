// Reads a finished SVG as a person would. Its scales come from the numbers on its axes, and its
// colors from the legend, so none of the chart's own arithmetic is used to judge it.
import ./draw { Font, Xy, faint, muted, xy }
import ./ruler

// Positions are written to a tenth of a pixel, and so are the ticks that they're measured against.
pub const rounding = 0.2

pub data Shape { points: List<Xy>, color: Text, width: F64 }
pub data Circle { at: Xy, radius: F64, stroke: F64, color: Text, is_hollow: Bool }
pub data Words { at: Xy, degrees: F64, text: Text, anchor: Text, color: Text, font: Font }

// Each list is in the order that it's painted.
pub data Picture {
  page: Xy = Xy { x: 0.0, y: 0.0 },  // Its bottom right corner.
  lines: List<Shape> = [],
  solids: List<Shape> = [],
  circles: List<Circle> = [],
  words: List<Words> = [],
  labels: List<Words> = [],  // The words on the plot itself, which have a halo.
}

fn attribute(element: Str, name: Str) -> Text {
  (element.cut_text(" {name}=\"").1 else panic("no {name}")).cut('"').0
}

fn number(text: Str) -> F64 { text.to_float() else panic("{text} isn't a number") }

fn pair(text: Str, separator: Str) -> Xy {
  (x, y) = text.cut_text(separator)
  xy(number(x), number(y else panic("{text} isn't a pair")))
}

fn shape(element: Str, paint: Str) -> Shape {
  points = attribute(element, "points").words().map(each => pair(each, ","))
  width = if paint == "stroke" { number(attribute(element, "stroke-width")) } else { 0.0 }
  Shape { points, color: attribute(element, paint), width }
}

fn circle(element: Str) -> Circle {
  (fill, color) = (attribute(element, "fill"), attribute(element, "stroke"))
  expect fill == color or fill == "#ffffff"
  Circle {
    at: xy(number(attribute(element, "cx")), number(attribute(element, "cy"))),
    radius: number(attribute(element, "r")),
    stroke: number(attribute(element, "stroke-width")),
    is_hollow: fill != color,
    color,
  }
}

fn words(element: Str) -> Words {
  Words {
    at: pair(attribute(element, "transform").trim_prefix("translate(").cut(')').0, " "),
    degrees: number(attribute(element, "transform").cut_last('(').1?.trim_suffix(")") else ""),
    text: (element.cut('>').1 else panic("no text")).trim_suffix("</text>"),
    anchor: attribute(element, "text-anchor"),
    color: attribute(element, "fill"),
    font: Font {
      size: number(attribute(element, "font-size")),
      is_bold: attribute(element, "font-weight") == "700",
    },
  }
}

pub fn Picture.read(svg: Str) -> Picture {
  var picture = Picture {}, has_halo = false
  for element in svg.lines() {
    match element.cut(' ').0 {
      "<svg" =>
        picture.page = xy(number(attribute(element, "width")), number(attribute(element, "height")))
      "<polyline" => picture.lines.push(shape(element, "stroke"))
      "<polygon" => if attribute(element, "fill-opacity") == "1.000" {
        picture.solids.push(shape(element, "fill"))
      }
      "<circle" => picture.circles.push(circle(element))
      "<text" if has_halo => picture.labels.push(words(element))
      "<text" => picture.words.push(words(element))
      "<g" => has_halo = true
      "</g>" => has_halo = false
      else => {}
    }
  }

  picture
}

// The legend comes first.
pub fn Picture.color_of(self, variant: Str) -> Text {
  (@words.first_where(each => each.text == variant) else panic("no {variant}")).color
}

// The one other line that's drawn as the variant's is in the legend.
pub fn Picture.boundary_of(self, variant: Str) -> Shape {
  color = @color_of(variant)
  lines = @lines.filter(line => line.color == color)
  [_, boundary] = lines.filter(line => line.width == lines[0].width) else panic("no one boundary")
  boundary
}

pub fn Picture.painted_after(self, circle: Circle) -> List<Circle> {
  painted = @circles.find_last_where(each => each == circle) else panic("no such circle")
  copy @circles[painted + 1..]
}

// Whether a circle's inside, which tells hollow from filled, is left in sight by those within it.
pub fn Picture.shows(self, circle: Circle) -> Bool {
  @painted_after(circle).filter(other => other.at == circle.at).all(other => {
    other.radius + other.stroke / 2.0 + 1.0 <= circle.radius - circle.stroke / 2.0
  })
}

// Each wind arrow's tail and tip, apart from the key's, which comes first.
pub fn Picture.arrows(self) -> List<(Xy, Xy)> {
  tips = @solids.filter(solid => solid.color == muted).map(head => head.points[0])
  shafts = @lines
    .filter(line => line.color == muted)
    .map(line => (line.points[line.points.size - 2], line.points[line.points.size - 1]))
    .filter(((_, tip)) => tips.has(tip))
  expect shafts.size == tips.size
  copy shafts[1..]
}

// The only thin lines that aren't the grid's, an axis's, an arrow's or a label's.
pub fn Picture.stems(self) -> List<Shape> {
  @lines.filter(line => line.width == 1.0 and line.color != faint and line.color != muted)
}

// An axis, by its first tick, which is 0, and its last.
pub data Scale { origin: F64, far: F64, end: Int }

pub fn Scale.pixel(self, value: Int) -> F64 {
  if value == 0 { @origin } else { @origin + (@far - @origin) * F64(value) / F64(@end) }
}

pub data Scales { miles: Scale, payload: Scale, passengers: Scale }

pub fn Scales.at(self, miles: Int, payload: Int) -> Xy {
  xy(@miles.pixel(miles), @payload.pixel(payload))
}

// Each number has to be at the end of a line of its own, and in proportion to the others.
fn Picture.scale(self, anchor: Str, across: fn(Xy) -> F64) -> Scale {
  var ticks = List<(Int, F64)>()
  for each in @words.filter(each => each.anchor == anchor) {
    value = each.text.replace(",", "").to_int() else continue
    expect @lines.any(line => {
      line.points.all(at => across(at) == across(each.at))
        and line.points.any(at => at.distance(each.at) < 20.0)
    })

    ticks.push((value, across(each.at)))
  }

  (end, far) = ticks[ticks.size - 1]
  scale = Scale { origin: ticks[0].1, far, end }
  for (value, pixel) in ticks { expect (scale.pixel(value) - pixel).abs() <= rounding }
  scale
}

// Numbers are centered below the plot, end at its left side, and start at its right.
pub fn Picture.scales(self) -> Scales {
  Scales {
    miles: @scale("middle", at => at.x),
    payload: @scale("end", at => at.y),
    passengers: @scale("start", at => at.y),
  }
}

// How far a point is from the nearest part of a line.
pub fn Shape.distance(self, point: Xy) -> F64 {
  var nearest = @points[0].distance(point)
  for i in 1..@points.size {
    (from, to) = (@points[i - 1], @points[i])
    if from == to { continue }
    ahead = (point.x - from.x) * (to.x - from.x) + (point.y - from.y) * (to.y - from.y)
    share = (ahead / from.distance(to).powi(2)).clamp(0.0, 1.0)
    nearest = min(nearest, from.toward(to, share).distance(point))
  }

  nearest
}

pub fn Shape.center(self) -> Xy {
  count = F64(@points.size)
  xy(@points.sum(at => at.x) / count, @points.sum(at => at.y) / count)
}

// The corners of the room that the words take in Arial, in order around it.
pub fn Words.corners(self) -> List<Xy> {
  width = ruler.width(@text, @font)
  left = if @anchor == "start" { 0.0 } else if @anchor == "end" { -width } else { -width / 2.0 }
  half = @font.size / 2.0
  (sine, cosine) = (@degrees.to_radians().sin(), @degrees.to_radians().cos())
  [xy(left, -half), xy(left + width, -half), xy(left + width, half), xy(left, half)].map(
    at => @at.moved(at.x * cosine - at.y * sine, at.x * sine + at.y * cosine)
  )
}

pub fn Words.is_crossed_by(self, line: Shape) -> Bool {
  corners = @corners()
  (left, right) = (corners[0].toward(corners[3], 0.5), corners[1].toward(corners[2], 0.5))
  for step in 0..=50 {
    if line.distance(left.toward(right, F64(step) / 50.0)) <= line.width { return true }
  }

  false
}

// Whether all of `points` are beyond one side of a rectangle.
fn are_outside(points: [Xy], corners: [Xy]) -> Bool {
  for i, from in corners {
    to = corners[(i + 1) % corners.size]
    if points.all(at => (to.x - from.x) * (at.y - from.y) <= (to.y - from.y) * (at.x - from.x)) {
      return true
    }
  }

  false
}

// The words that run into other words, or off the page.
pub fn Picture.collisions(self) -> List<Text> {
  all = @words + @labels
  boxes = all.map(each => each.corners())
  var found = List<Text>()
  for i, box in boxes {
    if not box.all(at => 0.0 <= at.x <= @page.x and 0.0 <= at.y <= @page.y) {
      found.push("{all[i].text} is off the page")
    }

    for j in 0..i {
      if not are_outside(box, boxes[j]) and not are_outside(boxes[j], box) {
        found.push("{all[i].text} meets {all[j].text}")
      }
    }
  }

  found
}

// Allows for about half of the words' width, and a small gap.
pub fn Words.is_beside(self, point: Xy) -> Bool {
  (@at.x - point.x).abs() <= 18.0 + 3.6 * F64(@text.size) and (@at.y - point.y).abs() <= 36.0
}

// Where the lines start that lead to a label.
pub fn Picture.led_from(self, label: Words) -> List<Xy> {
  @lines
    .filter(line => line.color == label.color and line.width < 1.0)
    .filter(line => label.is_beside(line.points[1]))
    .map(line => line.points[0])
}

// Whether the plot says `lines` about a point, in one of `colors`.
pub fn Picture.says(self, lines: [Text], point: Xy, colors: [Text]) -> Bool {
  for at in 0..@labels.size + 1 - lines.size {
    found = @labels[at..at + lines.size]
    if found.map(label => label.text) != lines or not colors.has(found[0].color) { continue }

    // A label is a block, which is as wide as its longest line.
    longest = lines.max_by(line => line.size) else panic("no lines")
    for line in found {
      label = Words { ..line, text: longest }
      if label.is_beside(point) { return true }
      if @led_from(label).any(start => start.distance(point) < 1.0) { return true }
    }
  }

  false
}

// The lines of one caption, from the top, and the point that a line leads to it from.
pub data Caption { lines: List<Words>, led_from: Xy? = none }

pub fn Caption.text(self) -> List<Text> { @lines.map(line => line.text) }
pub fn Caption.color(self) -> Text { @lines[0].color }
pub fn Caption.middle(self) -> Xy { @lines[0].at.toward(@lines[@lines.size - 1].at, 0.5) }

// Whether an upright line runs through the words.
pub fn Caption.crosses(self, stem: Shape) -> Bool {
  corners = @lines.flat_map(line => line.corners())
  (foot, top) = (stem.points[0], stem.points[1])
  corners.any(at => at.x < foot.x)
    and corners.any(at => at.x > foot.x)
    and corners.any(at => at.y > top.y)
}

const caption_size = 11.5  // No other label is in type of this size.
const caption_spacing = 1.15 * caption_size

// Neighbors are close, so a line is only taken for a caption's if it ends right on the edge of the
// room that the chart left for it.
fn Caption.ends_line_at(self, point: Xy) -> Bool {
  width = (@lines.map(line => line.font.width(line.text)).max() else 0.0) + 4.0
  across = (point.x - @middle().x).abs() - width / 2.0
  down = (point.y - @middle().y).abs() - caption_spacing * F64(@lines.size) / 2.0
  max(across, down).abs() <= rounding
}

pub fn Picture.captions(self) -> List<Caption> {
  var all = List<Caption>(), next_line = xy(0.0, 0.0)
  for line in @labels.filter(label => label.font.size == caption_size) {
    if line.at.distance(next_line) > rounding { all.push(Caption { lines: [] }) }
    all[all.size - 1].lines.push(line)
    next_line = line.at.moved(0.0, caption_spacing)
  }

  for edit caption in all {
    caption.led_from = @lines
      .filter(line => line.width < 1.0 and line.color == caption.color())
      .first_where(line => caption.ends_line_at(line.points[1]))
      .map(line => line.points[0])
  }

  all
}

// The last table's bottom line under `column`.
pub fn Picture.total(self, column: Str) -> Text {
  x = (@words.last_where(each => each.text == column) else panic("no {column}")).at.x
  (@words.filter(each => each.at.x == x).max_by(each => each.at.y) else panic("no lines")).text
}

// The lines in the last table's cell that's level with `row` and under `column`. A rule ends it.
pub fn Picture.cell(self, row: Str, column: Str) -> List<Text> {
  y = (@words.last_where(each => each.text == row) else panic("no {row}")).at.y
  x = (@words.last_where(each => each.text == column) else panic("no {column}")).at.x
  rule = @lines.map(line => line.points[0].y).filter(below => below > y).min() else panic("no rule")
  @words.filter(each => each.at.x == x and y <= each.at.y < rule).map(each => each.text)
}
