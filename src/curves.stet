// Draws a variant's envelope, and labels its edges and corners.
import markup
import ./draw { Font, Pen, Xy }
import ./envelope { Edge, Envelope, Point }
import ./flight
import ./frame { Frame }
import ./labels { Board, Label, Spot }

// These stay apart for color-blind readers, and are dark enough for text.
const colors: List<Text> = ["#0b66b2", "#c4500a", "#0a7d5c", "#9a3f8f", "#7a6400", "#4a5568"]
const dashes: List<Text> = ["none", "9 4", "2 4", "10 4 2 4"]

const max_stray = 0.5  // How many pixels a line may be from the boundary that it shows.
const max_bow = 6.0    // How many pixels an edge may bend away from a name that lies along it.

// Dashes tell variants apart once the colors run out.
pub fn pen_for(variant: Int) -> Pen {
  Pen {
    color: colors[variant % colors.size],
    width: 2.4,
    dashes: dashes[variant / colors.size % dashes.size],
  }
}

pub fn repeats_a_color(variant: Int) -> Bool { variant >= colors.size }

fn place(point: Point, frame: Frame) -> Xy { frame.at(point.miles, point.payload) }

// Points along an edge, from the corner before it to its own.
fn trace_edge(envelope: Envelope, edge: Edge, frame: Frame) -> List<Xy> {
  corner = envelope.corner(edge)
  first = max(edge.start - 1, 0)
  exact = List.filled_by(corner.miles + 1 - first, i => place(envelope.point(first + i), frame))
  var points: List<Xy> = [exact[0]]
  if exact.size > 1 { add_bends(edit points, exact) }
  points.push(place(corner, frame))
  points.dedup()
  points
}

// Adds enough of `exact`, after its first point, for the line to stay close to all of it. Evenly
// spaced points wouldn't do, since an edge may drop sheer between one mile and the next.
fn add_bends(edit points: List<Xy>, exact: [Xy]) {
  (from, to) = (exact[0], exact[exact.size - 1])
  length = from.distance(to)
  is_straight = exact.all(at => {
    ((at.x - from.x) * (to.y - from.y) - (at.y - from.y) * (to.x - from.x)).abs()
      <= max_stray * length
  })

  if is_straight {
    points.push(to)
    return
  }

  middle = exact.size / 2
  add_bends(edit points, exact[..middle + 1])
  add_bends(edit points, exact[middle..])
}

fn outline(envelope: Envelope, frame: Frame) -> List<Xy> {
  var points = envelope.edges.flat_map(edge => trace_edge(envelope, edge, frame))
  points.dedup()
  points
}

pub fn shade(envelope: Envelope, pen: Pen, opacity: F64, frame: Frame) -> Html {
  var points = outline(envelope, frame)
  points.push(frame.at(0, 0))
  draw.tint(points, pen.color, opacity)
}

pub fn boundary(envelope: Envelope, pen: Pen, frame: Frame, edit board: Board) -> Html {
  points = outline(envelope, frame)
  board.mark_line(points, :curve)
  var svg = draw.line(points, pen)
  for edge in envelope.edges {
    at = place(envelope.corner(edge), frame)
    diamond = [at.moved(-5.0, 0.0), at.moved(0.0, -5.0), at.moved(5.0, 0.0), at.moved(0.0, 5.0)]
    svg.add(draw.tint(diamond, pen.color, 1.0))
    board.mark_dot(at, 4.0)
  }

  svg
}

// The point that's `share` of the way along a line, by length.
fn along(points: [Xy], share: F64) -> Xy {
  var left = share * length(points)
  for i in 1..points.size {
    step = points[i - 1].distance(points[i])
    if left < step { return points[i - 1].toward(points[i], left / step) }
    left -= step
  }

  points[points.size - 1]
}

fn length(points: [Xy]) -> F64 {
  var total = 0.0
  for i in 1..points.size { total += points[i - 1].distance(points[i]) }
  total
}

// Spots that lie along an edge, best in the middle and on the outside.
fn spots_along(points: [Xy], label: Label) -> List<Spot> {
  var spots = List<Spot>()
  half = label.width() / 2.0 / length(points)
  for twentieth in 1..20 {
    share = F64(twentieth) / 20.0
    if share - half < 0.0 or share + half > 1.0 { continue }
    (from, to) = (along(points, share - half), along(points, share + half))
    middle = from.toward(to, 0.5)
    if middle.distance(along(points, share)) > max_bow { continue }
    turn = (to.y - from.y).atan2(to.x - from.x)
    for (lift, cost) in [(12.0, 0.0), (-12.0, 8.0)] {
      spots.push(Spot {
        center: middle.moved(lift * turn.sin(), -lift * turn.cos()),
        degrees: turn.to_degrees(),
        cost: cost + 30.0 * (share - 0.5).abs(),
      })
    }
  }

  spots
}

pub fn label_edges(envelope: Envelope, pen: Pen, frame: Frame, edit board: Board) {
  for edge in envelope.edges {
    label = Label {
      lines: [flight.describe(edge.limits)],
      font: Font { size: 13.0, color: pen.color, is_bold: true },
    }

    points = trace_edge(envelope, edge, frame)

    // Away from its edge, a name could be taken for a neighbor's, so it always gets a line.
    middle = along(points, 0.5)
    away = label.spots_around(middle)
      .filter(spot => spot.subject is not none)
      .map(spot => Spot { ..spot, cost: spot.cost + 200.0 })
    _ = board.place(label, spots_along(points, label) + away, middle)
  }
}

pub fn label_corners(envelope: Envelope, pen: Pen, frame: Frame, edit board: Board) {
  for edge in envelope.edges {
    corner = envelope.corner(edge)
    var label = Label {
      lines: ["{corner.miles.with_commas()} nm"],
      font: Font { size: 10.5, color: pen.color },
    }

    if corner.payload > 0 { label.lines.push("{corner.payload.with_commas()} kg") }
    at = place(corner, frame)
    _ = board.place(label, label.spots_around(at), at)
  }
}
