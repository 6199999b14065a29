// Lays out the whole picture.
import markup
import ./curves
import ./draw { Font, xy }
import ./frame { Axis, Frame }
import ./labels { Board }
import ./study { Study }
import ./tables { Table }

const margin = 32.0
const min_width = 1_320.0
const plot_height = 640.0

pub fn chart(study: Study) -> Text {
  title_font = Font { size: 24.0, is_bold: true }
  var below: List<Table> = [tables.edges(study)]
  if not study.routes.is_empty() { below.push(tables.routes(study)) }
  var width = max(min_width, title_font.width(study.title) + 2.0 * margin)
  for each in below { width = max(width, each.width() + 2.0 * margin) }

  var svg = draw.text(xy(margin, 40.0), study.title, title_font)
  frame = frame_for(study, add_legend(edit svg, study, width), width)
  svg.add(frame.axes(study.passenger_kg))
  svg.add(plot(study, frame))
  var y = frame.bottom + 70.0
  for each in below {
    svg.add(each.svg(xy(margin, y), width - 2.0 * margin))
    y += each.height() + 20.0
  }

  draw.document(study.title, width, y, svg)
}

// Returns where the legend ends, since it wraps onto as many lines as it needs.
fn add_legend(edit svg: Html, study: Study, width: F64) -> F64 {
  var at = xy(margin, 76.0)
  for index, performance in study.performances {
    pen = curves.pen_for(index)
    font = Font { size: 14.0, color: pen.color, is_bold: true }
    size = font.width(performance.variant.name) + 36.0
    if at.x > margin and at.x + size > width - margin { at = xy(margin, at.y + 22.0) }
    svg.add(draw.line([at, at.moved(28.0, 0.0)], pen))
    svg.add(draw.text(at.moved(36.0, 0.0), performance.variant.name, font))
    at.x += size + 28.0
  }

  at.y + 26.0
}

fn frame_for(study: Study, top: F64, width: F64) -> Frame {
  var farthest = 0, heaviest = 0
  for performance in study.performances {
    farthest = max(farthest, performance.envelope.ferry_miles())
    heaviest = max(heaviest, performance.envelope.point(0).payload)
  }

  Frame {
    left: margin + 78.0,
    top,
    right: width - margin - 64.0,
    bottom: top + plot_height,
    miles: Axis(farthest),
    payload: Axis(heaviest),
  }
}

fn plot(study: Study, frame: Frame) -> Html {
  var shades: Html = "", boundaries: Html = ""
  var board = Board(xy(frame.left + 2.0, frame.top - 8.0), xy(frame.right, frame.bottom))
  opacity = 0.12 / F64(study.performances.size)
  for index, performance in study.performances {
    pen = curves.pen_for(index)
    shades.add(curves.shade(performance.envelope, pen, opacity, frame))
    boundaries.add(curves.boundary(performance.envelope, pen, frame, edit board))
  }

  // The labels that matter most get the first choice of room.
  for index, performance in study.performances {
    curves.label_edges(performance.envelope, curves.pen_for(index), frame, edit board)
  }

  for index, performance in study.performances {
    curves.label_corners(performance.envelope, curves.pen_for(index), frame, edit board)
  }

  "{shades}{board.svg(boundaries)}"
}
