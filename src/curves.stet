// Draws a variant's envelope.
import markup
import ./draw { Pen, Xy }
import ./envelope { Edge, Envelope, Point }
import ./frame { Frame }

// These stay apart for color-blind readers, and are dark enough for text.
const colors: List<Text> = ["#0b66b2", "#c4500a", "#0a7d5c", "#9a3f8f", "#7a6400", "#4a5568"]
const dashes: List<Text> = ["none", "9 4", "2 4", "10 4 2 4"]

// Dashes tell variants apart once the colors run out.
pub fn pen_for(variant: Int) -> Pen {
  Pen {
    color: colors[variant % colors.size],
    width: 2.4,
    dashes: dashes[variant / colors.size % dashes.size],
  }
}

fn place(point: Point, frame: Frame) -> Xy { frame.at(point.miles, point.payload) }

// Points along an edge, from the corner before it to its own.
fn trace_edge(envelope: Envelope, edge: Edge, frame: Frame) -> List<Xy> {
  last = edge.end - 1
  stride = frame.miles.end / 200 + 1
  var points = List<Xy>()
  for miles in max(edge.start - 1, 0)..last by stride {
    points.push(place(envelope.point(miles), frame))
  }

  if last > envelope.ferry_miles() { points.push(place(envelope.point(last - 1), frame)) }
  points.push(place(envelope.corner(edge), frame))
  points
}

fn outline(envelope: Envelope, frame: Frame) -> List<Xy> {
  var points = envelope.edges.flat_map(edge => trace_edge(envelope, edge, frame))
  points.dedup()
  points
}

pub fn shade(envelope: Envelope, pen: Pen, opacity: F64, frame: Frame) -> Html {
  var points = outline(envelope, frame)
  points.push(frame.at(0, 0))
  draw.tint(points, pen.color, opacity)
}

pub fn boundary(envelope: Envelope, pen: Pen, frame: Frame) -> Html {
  var svg = draw.line(outline(envelope, frame), pen)
  for edge in envelope.edges {
    at = place(envelope.corner(edge), frame)
    diamond = [at.moved(-5.0, 0.0), at.moved(0.0, -5.0), at.moved(5.0, 0.0), at.moved(0.0, 5.0)]
    svg.add(draw.tint(diamond, pen.color, 1.0))
  }

  svg
}
