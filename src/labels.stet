// Finds room on the plot for labels, so that none covers another label or a marker.
import markup
import ./draw { Font, Pen, Xy, xy }

const cell_size = 2.0
const line_spacing = 1.15

// What it costs to write over one cell of something, against 1 for each pixel that a label strays.
pub table Obstacle | cost: F64 {
  nothing          | 0.0
  guide            | 0.5
  curve            | 4.0
  solid            | F64.infinity()
}

// A place for a label's center. If it isn't beside what it names, a line leads to `subject`.
pub data Spot { center: Xy, degrees: F64 = 0.0, cost: F64 = 0.0, subject: Xy? = none }

pub data Label { lines: List<Text>, font: Font }

pub fn Label.width(self) -> F64 { (@lines.map(line => @font.width(line)).max() else 0.0) + 4.0 }
pub fn Label.height(self) -> F64 { @font.size * line_spacing * F64(@lines.size) }

// Spots in rings around a point, nearest first.
pub fn Label.spots_around(self, subject: Xy) -> List<Spot> {
  size = xy(@width(), @height())
  var spots = List<Spot>()
  for reach in [9.0, 13.0, 22.0, 34.0, 50.0, 70.0, 100.0] {
    for degrees in [0.0, 180.0, 315.0, 45.0, 225.0, 135.0, 270.0, 90.0] {
      spots.push(spot_from(subject, size, reach, degrees))
    }
  }

  spots
}

// More and wider rings, which take longer to search.
fn Label.spots_far_around(self, subject: Xy) -> List<Spot> {
  size = xy(@width(), @height())
  var spots = List<Spot>()
  for reach in 20..=600 by 20 {
    for degrees in 0..360 by 10 {
      spots.push(spot_from(subject, size, F64(reach), F64(degrees)))
    }
  }

  spots
}

fn spot_from(subject: Xy, size: Xy, reach: F64, degrees: F64) -> Spot {
  way = xy(degrees.to_radians().cos(), degrees.to_radians().sin())
  center = subject.moved(
    way.x * reach + way.x.round() * size.x / 2.0,
    way.y * reach + way.y.round() * size.y / 2.0,
  )
  Spot { center, cost: reach, subject: if reach > 13.0 { subject } else { none } }
}

// A grid that records what's been drawn in each part of the plot, and the labels that it took.
pub type Board {
  origin: Xy,
  columns: Int,
  rows: Int,
  cells: List<Obstacle>,
  leaders: Html,
  words: Html,
  pub readonly is_crowded: Bool = false,  // Whether any label was left out.
}

pub fn Board.new(top_left: Xy, bottom_right: Xy) -> Board {
  columns = whole((bottom_right.x - top_left.x) / cell_size)
  rows = whole((bottom_right.y - top_left.y) / cell_size)
  Board {
    origin: top_left,
    columns,
    rows,
    cells: List.filled(columns * rows, Obstacle.nothing),
    leaders: "",
    words: "",
  }
}

fn whole(value: F64) -> Int { value.floor().to_int() else panic("positions are finite") }

fn Board.index(self, at: Xy) -> Int? {
  column = whole((at.x - @origin.x) / cell_size)
  row = whole((at.y - @origin.y) / cell_size)
  if 0 <= column < @columns and 0 <= row < @rows { row * @columns + column } else { none }
}

fn Board.mark(edit self, at: Xy, obstacle: Obstacle) {
  if @index(at) is some(index) and @cells[index].cost < obstacle.cost { @cells[index] = obstacle }
}

pub fn Board.mark_line(edit self, points: [Xy], obstacle: Obstacle) {
  for i in 1..points.size {
    steps = whole(points[i - 1].distance(points[i])) + 1
    for step in 0..=steps {
      @mark(points[i - 1].toward(points[i], F64(step) / F64(steps)), obstacle)
    }
  }
}

pub fn Board.mark_dot(edit self, center: Xy, radius: F64) {
  for at in samples(Spot { center }, 2.0 * radius, 2.0 * radius) { @mark(at, :solid) }
}

// Points that cover a turned rectangle, less than a cell apart.
fn samples(spot: Spot, width: F64, height: F64) -> List<Xy> {
  across = whole(width / cell_size) + 1
  down = whole(height / cell_size) + 1
  sine = spot.degrees.to_radians().sin()
  cosine = spot.degrees.to_radians().cos()
  var points = List<Xy>()
  for i in 0..=across {
    for j in 0..=down {
      x = width * (F64(i) / F64(across) - 0.5)
      y = height * (F64(j) / F64(down) - 0.5)
      points.push(spot.center.moved(x * cosine - y * sine, x * sine + y * cosine))
    }
  }

  points
}

fn Board.cost_at(self, at: Xy) -> F64 {
  index = @index(at) else return Obstacle.solid.cost
  @cells[index].cost
}

// The line from a label's subject to the nearest part of its area, if it needs one.
fn leader(spot: Spot, area: [Xy]) -> (Xy, Xy)? {
  subject = try spot.subject
  (subject, try area.min_by(at => at.distance(subject)))
}

// A line may pass behind a label or a marker, but it's worth a long detour not to.
fn Board.leader_cost(self, line: (Xy, Xy)?) -> F64 {
  (from, to) = line else return 0.0
  length = from.distance(to)
  var cost = 0.0
  for step in 10..whole(length) by 2 {
    cost += min(@cost_at(from.toward(to, F64(step) / length)), 12.0)
  }

  cost
}

// A spot with no line only counts if `is_clear` accepts its center.
fn Board.cheapest(self, label: Label, spots: [Spot], is_clear: fn(Xy) -> Bool) -> Spot? {
  var best: Spot? = none, lowest = F64.infinity()
  for spot in spots {
    if spot.cost + @cost_at(spot.center) >= lowest { continue }
    area = samples(spot, label.width(), label.height())
    cost = spot.cost + area.sum(at => @cost_at(at)) + @leader_cost(leader(spot, area))
    if cost < lowest and (spot.subject is not none or is_clear(spot.center)) {
      best = spot
      lowest = cost
    }
  }

  best
}

// Writes the label at the cheapest spot, and returns that. If none is free, it goes farther off,
// with a line to `subject`.
pub fn Board.place(edit self, label: Label, spots: [Spot], subject: Xy? = none) -> Spot? {
  @place_near_or_far(label, spots, subject, shuns_curves: false, is_clear: _ => true)
}

// A caption only goes without a line where `is_clear` accepts its center, and it looks farther off
// before it's written across a curve.
pub fn Board.place_caption(edit self, label: Label, marker: Xy, is_clear: fn(Xy) -> Bool) -> Spot? {
  @place_near_or_far(label, label.spots_around(marker), marker, shuns_curves: true, is_clear)
}

// Once a label has been left out, the plot is too full to be worth searching far.
fn Board.place_near_or_far(
  edit self,
  label: Label,
  near: [Spot],
  subject: Xy?,
  shuns_curves: Bool,
  is_clear: fn(Xy) -> Bool,
) -> Spot? {
  var best = @cheapest(label, near, is_clear)
  if not @is_crowded and subject is some(point) {
    will_do = best is some(spot) and (not shuns_curves or @is_off_the_curves(label, spot))
    if not will_do {
      var spots = label.spots_far_around(point)
      if best is some(spot) { spots.insert(0, spot) }  // It comes first, so that it wins a tie.
      best = @cheapest(label, spots, is_clear)
    }
  }

  if best is some(spot) { @write(label, spot) } else { @is_crowded = true }
  best
}

fn Board.is_off_the_curves(self, label: Label, spot: Spot) -> Bool {
  samples(spot, label.width(), label.height()).all(at => @cost_at(at) < Obstacle.curve.cost)
}

fn Board.write(edit self, label: Label, spot: Spot) {
  area = samples(spot, label.width(), label.height())
  for at in area { @mark(at, :solid) }
  if leader(spot, area) is some((from, to)) {
    @mark_line([from, to], :curve)
    @leaders.add(draw.line([from, to], Pen { color: label.font.color, width: 0.7 }))
  }

  turn = spot.degrees.to_radians()
  for index, line in label.lines {
    down = (F64(index) + 0.5) * label.font.size * line_spacing - label.height() / 2.0
    at = spot.center.moved(-down * turn.sin(), down * turn.cos())
    @words.add(draw.text(at, line, label.font, :middle, spot.degrees))
  }
}

// The labels are drawn over `markers`, and the lines that lead to them under.
pub fn Board.svg(self, markers: Html) -> Html { "{@leaders}{markers}{draw.with_halo(@words)}" }
