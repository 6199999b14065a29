// Reads a finished SVG as a person would. Its scales come from the numbers on its axes, and its
// colors from the legend, so none of the chart's own arithmetic is used to judge it.
import ./draw { Font, Xy, faint, muted, xy }
import ./ruler

// Positions are written to a tenth of a pixel, and so are the ticks that they're measured against.
pub const rounding = 0.2

const line_spacing = 1.15
const caption_size = 11.5  // No other label is in type of this size.

pub data Shape { points: List<Xy>, color: Text, width: F64 }
pub data Circle { at: Xy, radius: F64, stroke: F64, color: Text, is_hollow: Bool }
pub data Words { at: Xy, degrees: F64, text: Text, anchor: Text, color: Text, font: Font }

// The lines of one label on the plot, from the top, and the point that a line leads to it from.
pub data PlotLabel { lines: List<Words>, led_from: Xy? = none }

// Each list is in the order that it's painted.
pub data Picture {
  page: Xy = Xy { x: 0.0, y: 0.0 },  // Its bottom right corner.
  lines: List<Shape> = [],
  solids: List<Shape> = [],
  circles: List<Circle> = [],
  words: List<Words> = [],       // All but those of the labels.
  labels: List<PlotLabel> = [],  // These are on the plot itself, and have a halo.
}

fn attribute(element: Str, name: Str) -> Text {
  (element.cut_text(" {name}=\"").1 else panic("no {name}")).cut('"').0
}

fn number(text: Str) -> F64 { text.to_float() else panic("{text} isn't a number") }

fn pair(text: Str, separator: Str) -> Xy {
  (x, y) = text.cut_text(separator)
  xy(number(x), number(y else panic("{text} isn't a pair")))
}

fn shape(element: Str, paint: Str) -> Shape {
  points = attribute(element, "points").words().map(each => pair(each, ","))
  width = if paint == "stroke" { number(attribute(element, "stroke-width")) } else { 0.0 }
  Shape { points, color: attribute(element, paint), width }
}

fn circle(element: Str) -> Circle {
  (fill, color) = (attribute(element, "fill"), attribute(element, "stroke"))
  expect fill == color or fill == "#ffffff"
  Circle {
    at: xy(number(attribute(element, "cx")), number(attribute(element, "cy"))),
    radius: number(attribute(element, "r")),
    stroke: number(attribute(element, "stroke-width")),
    is_hollow: fill != color,
    color,
  }
}

fn words(element: Str) -> Words {
  Words {
    at: pair(attribute(element, "transform").trim_prefix("translate(").cut(')').0, " "),
    degrees: number(attribute(element, "transform").cut_last('(').1?.trim_suffix(")") else ""),
    text: (element.cut('>').1 else panic("no text")).trim_suffix("</text>"),
    anchor: attribute(element, "text-anchor"),
    color: attribute(element, "fill"),
    font: Font {
      size: number(attribute(element, "font-size")),
      is_bold: attribute(element, "font-weight") == "700",
    },
  }
}

pub fn Picture.read(svg: Str) -> Picture {
  var picture = Picture {}, has_halo = false
  for element in svg.lines() {
    match element.cut(' ').0 {
      "<svg" =>
        picture.page = xy(number(attribute(element, "width")), number(attribute(element, "height")))
      "<polyline" => picture.lines.push(shape(element, "stroke"))
      "<polygon" => if attribute(element, "fill-opacity") == "1.000" {
        picture.solids.push(shape(element, "fill"))
      }
      "<circle" => picture.circles.push(circle(element))
      "<text" if has_halo => picture.add_to_labels(words(element))
      "<text" => picture.words.push(words(element))
      "<g" => has_halo = true
      "</g>" => has_halo = false
      else => {}
    }
  }

  for edit label in picture.labels {
    label.led_from = picture.lines
      .filter(line => line.width < 1.0 and line.color == label.color())
      .first_where(line => label.ends_line_at(line.points[1]))
      .map(line => line.points[0])
  }

  picture
}

// Words go on the last label if they're right below it, and otherwise begin another.
fn Picture.add_to_labels(edit self, line: Words) {
  if edit @labels.last() is some(label) and line.is_next_line_after(label.last_line()) {
    label.lines.push(line)
  } else {
    @labels.push(PlotLabel { lines: [line] })
  }
}

fn Words.is_next_line_after(self, above: Words) -> Bool {
  @font == above.font
    and @color == above.color
    and @at.distance(above.at.moved(0.0, line_spacing * @font.size)) <= rounding
}

pub fn Picture.all_words(self) -> List<Words> { @words + @labels.flat_map(label => label.lines) }

// The legend comes first.
pub fn Picture.color_of(self, variant: Str) -> Text {
  (@words.first_where(each => each.text == variant) else panic("no {variant}")).color
}

// The one other line that's drawn as the variant's is in the legend.
pub fn Picture.boundary_of(self, variant: Str) -> Shape {
  color = @color_of(variant)
  lines = @lines.filter(line => line.color == color)
  [_, boundary] = lines.filter(line => line.width == lines[0].width) else panic("no one boundary")
  boundary
}

pub fn Picture.painted_after(self, circle: Circle) -> List<Circle> {
  painted = @circles.find_last_where(each => each == circle) else panic("no such circle")
  copy @circles[painted + 1..]
}

// Whether a circle's inside, which tells hollow from filled, is left in sight by those within it.
pub fn Picture.shows(self, circle: Circle) -> Bool {
  @painted_after(circle).filter(other => other.at == circle.at).all(other => {
    other.radius + other.stroke / 2.0 + 1.0 <= circle.radius - circle.stroke / 2.0
  })
}

// Each wind arrow's tail and tip, apart from the key's, which comes first.
pub fn Picture.arrows(self) -> List<(Xy, Xy)> {
  tips = @solids.filter(solid => solid.color == muted).map(head => head.points[0])
  shafts = @lines
    .filter(line => line.color == muted)
    .map(line => (line.points[line.points.size - 2], line.points[line.points.size - 1]))
    .filter(((_, tip)) => tips.has(tip))
  expect shafts.size == tips.size
  copy shafts[1..]
}

// The only thin lines that aren't the grid's, an axis's, an arrow's or a label's.
pub fn Picture.stems(self) -> List<Shape> {
  @lines.filter(line => line.width == 1.0 and line.color != faint and line.color != muted)
}

// An axis, by its first tick, which is 0, and its last.
pub data Scale { origin: F64, far: F64, end: Int }

pub fn Scale.pixel(self, value: Int) -> F64 {
  if value == 0 { @origin } else { @origin + (@far - @origin) * F64(value) / F64(@end) }
}

pub data Scales { miles: Scale, payload: Scale, passengers: Scale }

pub fn Scales.at(self, miles: Int, payload: Int) -> Xy {
  xy(@miles.pixel(miles), @payload.pixel(payload))
}

// Each number has to be at the end of a line of its own, and in proportion to the others.
fn Picture.scale(self, anchor: Str, across: fn(Xy) -> F64) -> Scale {
  var ticks = List<(Int, F64)>()
  for each in @words.filter(each => each.anchor == anchor) {
    value = each.text.replace(",", "").to_int() else continue
    expect @lines.any(line => {
      line.points.all(at => across(at) == across(each.at))
        and line.points.any(at => at.distance(each.at) < 20.0)
    })

    ticks.push((value, across(each.at)))
  }

  (end, far) = ticks[ticks.size - 1]
  scale = Scale { origin: ticks[0].1, far, end }
  for (value, pixel) in ticks { expect (scale.pixel(value) - pixel).abs() <= rounding }
  scale
}

// Numbers are centered below the plot, end at its left side, and start at its right.
pub fn Picture.scales(self) -> Scales {
  Scales {
    miles: @scale("middle", at => at.x),
    payload: @scale("end", at => at.y),
    passengers: @scale("start", at => at.y),
  }
}

// How far a point is from the nearest part of a line.
pub fn Shape.distance(self, point: Xy) -> F64 {
  var nearest = @points[0].distance(point)
  for i in 1..@points.size {
    (from, to) = (@points[i - 1], @points[i])
    if from == to { continue }
    ahead = (point.x - from.x) * (to.x - from.x) + (point.y - from.y) * (to.y - from.y)
    share = (ahead / from.distance(to).powi(2)).clamp(0.0, 1.0)
    nearest = min(nearest, from.toward(to, share).distance(point))
  }

  nearest
}

pub fn Shape.center(self) -> Xy {
  count = F64(@points.size)
  xy(@points.sum(at => at.x) / count, @points.sum(at => at.y) / count)
}

// The corners of the room that the words take in Arial, in order around it.
pub fn Words.corners(self) -> List<Xy> {
  width = ruler.width(@text, @font)
  left = if @anchor == "start" { 0.0 } else if @anchor == "end" { -width } else { -width / 2.0 }
  half = @font.size / 2.0
  (sine, cosine) = (@degrees.to_radians().sin(), @degrees.to_radians().cos())
  [xy(left, -half), xy(left + width, -half), xy(left + width, half), xy(left, half)].map(
    at => @at.moved(at.x * cosine - at.y * sine, at.x * sine + at.y * cosine)
  )
}

pub fn Words.is_crossed_by(self, line: Shape) -> Bool {
  corners = @corners()
  (left, right) = (corners[0].toward(corners[3], 0.5), corners[1].toward(corners[2], 0.5))
  for step in 0..=50 {
    if line.distance(left.toward(right, F64(step) / 50.0)) <= line.width { return true }
  }

  false
}

// Whether all of `points` are beyond one side of a rectangle.
fn are_outside(points: [Xy], corners: [Xy]) -> Bool {
  for i, from in corners {
    to = corners[(i + 1) % corners.size]
    if points.all(at => (to.x - from.x) * (at.y - from.y) <= (to.y - from.y) * (at.x - from.x)) {
      return true
    }
  }

  false
}

// The words that run into other words, or off the page.
pub fn Picture.collisions(self) -> List<Text> {
  all = @all_words()
  boxes = all.map(each => each.corners())
  var found = List<Text>()
  for i, box in boxes {
    if not box.all(at => 0.0 <= at.x <= @page.x and 0.0 <= at.y <= @page.y) {
      found.push("{all[i].text} is off the page")
    }

    for j in 0..i {
      if not are_outside(box, boxes[j]) and not are_outside(boxes[j], box) {
        found.push("{all[i].text} meets {all[j].text}")
      }
    }
  }

  found
}

pub fn PlotLabel.text(self) -> List<Text> { @lines.map(line => line.text) }
pub fn PlotLabel.color(self) -> Text { @lines[0].color }
pub fn PlotLabel.middle(self) -> Xy { @lines[0].at.toward(@last_line().at, 0.5) }
fn PlotLabel.last_line(self) -> read Words { @lines[@lines.size - 1] }

// How far a point is outside a level label that's `width` wide, or less than 0 if it's inside.
fn PlotLabel.gap_to(self, point: Xy, width: F64) -> F64 {
  height = line_spacing * @lines[0].font.size * F64(@lines.size)
  max((point.x - @middle().x).abs() - width / 2.0, (point.y - @middle().y).abs() - height / 2.0)
}

// Neighbors are close, so a line is only taken for a label's if it ends right on the edge of the
// room that the chart left for it. Nothing else here goes by the chart's own widths.
fn PlotLabel.ends_line_at(self, point: Xy) -> Bool {
  room = (@lines.map(line => line.font.width(line.text)).max() else 0.0) + 4.0
  @gap_to(point, room).abs() <= rounding
}

// Whether the label is beside a point, or has a line from it. Words may take a tenth less room than
// was left for them.
fn PlotLabel.is_about(self, point: Xy) -> Bool {
  if @led_from is some(start) { return start.distance(point) < 1.0 }
  width = @lines.map(line => ruler.width(line.text, line.font)).max() else 0.0
  @gap_to(point, 1.1 * width) <= 15.0 + rounding
}

// Whether an upright line runs through the words.
pub fn PlotLabel.crosses(self, stem: Shape) -> Bool {
  corners = @lines.flat_map(line => line.corners())
  (foot, top) = (stem.points[0], stem.points[1])
  corners.any(at => at.x < foot.x)
    and corners.any(at => at.x > foot.x)
    and corners.any(at => at.y > top.y)
}

pub fn Picture.captions(self) -> List<PlotLabel> {
  @labels.filter(label => label.lines[0].font.size == caption_size)
}

// The labels that have just these lines.
pub fn Picture.labels_saying(self, lines: [Text]) -> List<PlotLabel> {
  @labels.filter(label => label.text() == lines)
}

pub fn Picture.has_label(self, lines: [Text]) -> Bool { not @labels_saying(lines).is_empty() }

// Whether the plot says `lines` about a point, in `color`.
pub fn Picture.says(self, lines: [Text], point: Xy, color: Str) -> Bool {
  @labels_saying(lines).any(label => label.color() == color and label.is_about(point))
}

// The last table's bottom line under `column`.
pub fn Picture.total(self, column: Str) -> Text {
  x = (@words.last_where(each => each.text == column) else panic("no {column}")).at.x
  (@words.filter(each => each.at.x == x).max_by(each => each.at.y) else panic("no lines")).text
}

// The lines in the last table's cell that's level with `row` and under `column`. A rule ends it.
pub fn Picture.cell(self, row: Str, column: Str) -> List<Text> {
  y = (@words.last_where(each => each.text == row) else panic("no {row}")).at.y
  x = (@words.last_where(each => each.text == column) else panic("no {column}")).at.x
  rule = @lines.map(line => line.points[0].y).filter(below => below > y).min() else panic("no rule")
  @words.filter(each => each.at.x == x and y <= each.at.y < rule).map(each => each.text)
}
