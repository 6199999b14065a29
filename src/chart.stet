// Lays out the whole picture.
import markup
import ./captions
import ./curves
import ./draw { Font, Xy, xy }
import ./frame { Axis, Frame }
import ./labels { Board }
import ./markers
import ./stems
import ./study { Study }
import ./tables { Table }

const margin = 32.0
const min_width = 1_320.0
const max_plot_width = 1_800.0  // The tables may make the page wider than this.
const plot_height = 640.0
const legend_font = Font { size: 14.0, is_bold: true }

pub fn chart(study: Study) -> Text {
  title_font = Font { size: 24.0, is_bold: true }
  var below: List<Table> = [tables.edges(study)]
  if not study.routes.is_empty() { below.push(tables.routes(study)) }
  var width = max(min_width, title_font.width(study.heading()) + 2.0 * margin)
  for each in below { width = max(width, each.width() + 2.0 * margin) }
  for each in study.performances {
    width = max(width, legend_width(each.variant.name) + 2.0 * margin)
  }

  var svg = draw.text(xy(margin, 40.0), study.heading(), title_font)
  frame = frame_for(study, add_legend(edit svg, study, width), width)
  svg.add(frame.axes(study.passenger_kg))
  svg.add(plot(study, frame))
  var y = frame.bottom + 70.0
  for each in below {
    svg.add(each.svg(xy(margin, y), width - 2.0 * margin))
    y += each.height() + 20.0
  }

  draw.document(study.heading(), width, y, svg)
}

fn legend_width(name: Str) -> F64 { legend_font.width(name) + 36.0 }

// Returns where the legend ends, since it wraps onto as many lines as it needs.
fn add_legend(edit svg: Html, study: Study, width: F64) -> F64 {
  var at = xy(margin, 76.0)
  for index, performance in study.performances {
    pen = curves.pen_for(index)
    font = Font { ..legend_font, color: pen.color }
    size = legend_width(performance.variant.name)
    if at.x > margin and at.x + size > width - margin { at = xy(margin, at.y + 22.0) }
    svg.add(draw.line([at, at.moved(28.0, 0.0)], pen))
    svg.add(draw.text(at.moved(36.0, 0.0), performance.variant.name, font))
    at.x += size + 28.0
  }

  if study.routes.is_empty() { return at.y + 26.0 }
  svg.add(route_key(xy(margin, at.y + 25.0)))
  at.y + 56.0
}

fn route_key(at: Xy) -> Html {
  font = Font { color: draw.muted }
  Html.join([
    markers.dot(at.moved(6.0, 0.0), 4.2, draw.muted, false),
    draw.text(at.moved(18.0, 0.0), "route served, with the passengers it could carry", font),
    markers.dot(at.moved(306.0, 0.0), 4.2, draw.muted, true),
    draw.text(at.moved(318.0, 0.0), "route falls short, with the limit that stops it", font),
    stems.wind_arrow(at.moved(576.0, 0.0), at.moved(600.0, 0.0)),
    draw.text(at.moved(608.0, 0.0), "wind, from the distance over the ground", font),
  ])
}

fn frame_for(study: Study, top: F64, width: F64) -> Frame {
  var farthest = 0, heaviest = 0
  for performance in study.performances {
    farthest = max(farthest, performance.envelope.ferry_miles())
    heaviest = max(heaviest, performance.envelope.point(0).payload)
  }

  // The axis stretches for a route that's out of range, but not so far as to squash the envelopes.
  stretch_limit = farthest + farthest / 3
  for performance in study.performances {
    for at, service in performance.services {
      for miles in [service.figures().still_air_miles, study.routes[at].distance_nm] {
        if miles <= stretch_limit { farthest = max(farthest, miles) }
      }
    }
  }

  Frame {
    left: margin + 78.0,
    top,
    right: min(width, max_plot_width) - margin - 64.0,
    bottom: top + plot_height,
    miles: Axis(farthest),
    payload: Axis(heaviest),
  }
}

fn plot(study: Study, frame: Frame) -> Html {
  var board = Board(xy(frame.left + 2.0, frame.top - 8.0), xy(frame.right, frame.bottom))
  var behind: Html = "", in_front: Html = ""
  opacity = 0.12 / F64(study.performances.size)
  for index, performance in study.performances {
    pen = curves.pen_for(index)
    behind.add(curves.shade(performance.envelope, pen, opacity, frame))
    in_front.add(curves.boundary(performance.envelope, pen, frame, edit board))
  }

  clusters = markers.clusters(study, frame)
  route_stems = stems.stems(study, clusters, frame)
  for stem in route_stems { behind.add(stem.svg(frame, edit board)) }
  in_front.add(markers.svg(clusters, edit board))

  // The labels that matter most get the first choice of room.
  for index, performance in study.performances {
    curves.label_edges(performance.envelope, curves.pen_for(index), frame, edit board)
  }

  for stem in route_stems { stem.label(frame, edit board) }
  captions.label_clusters(study, clusters, route_stems, edit board)
  for index, performance in study.performances {
    curves.label_corners(performance.envelope, curves.pen_for(index), frame, edit board)
  }

  if board.is_crowded {
    note = "Not every label fits on the plot. The tables below have them all."
    behind.add(
      draw.text(xy(frame.right, frame.bottom + 42.0), note, Font { color: draw.muted }, :end)
    )
  }

  "{behind}{board.svg(in_front)}"
}
