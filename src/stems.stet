// Draws each route's stem at its still-air distance, with its name and its wind arrow.
import markup
import ./bidi
import ./draw { Font, Pen, Xy, xy }
import ./frame { Frame }
import ./labels { Board, Label, Spot }
import ./markers { Cluster, closeness }
import ./study { Study }

const stem_pen = Pen { color: "#98a2af" }
const name_font = Font { size: 12.5 }

// `ground_x` is none if the distance over the ground is past the end of the axis.
pub data Stem { route: Size, name: Text, top: Xy, ground_x: F64? }

// Wind costs a slow variant more than a fast one, so a route may have several stems.
pub fn stems(study: Study, clusters: [Cluster], frame: Frame) -> List<Stem> {
  var all = List<Stem>()
  for Cluster { route, at, markers } in clusters {
    var name: Text = study.routes[route].name
    is_off_scale = markers.any(marker => marker.is_off_scale)
    if is_off_scale { name = "{bidi.marked(name)} (off the scale)" }
    beside_name = max(frame.bottom - name_font.width(name) - 60.0, frame.top)
    top = xy(at.x, min(at.y, beside_name))
    if edit all.last_where(stem => stem.route == route and (stem.top.x - at.x).abs() < closeness)
        is some(stem) {
      stem.top.y = min(stem.top.y, top.y)
      if is_off_scale { stem.name = name }
      continue
    }

    ground = study.routes[route].distance_nm
    ground_x: F64? = if ground <= frame.miles.end { frame.at(ground, 0).x } else { none }
    all.push(Stem { route, name, top, ground_x })
  }

  all
}

pub fn wind_arrow(from: Xy, to: Xy) -> Html {
  back = if to.x > from.x { -6.0 } else { 6.0 }
  shaft =
    draw.line([from.moved(0.0, -3.0), from.moved(0.0, 3.0), from, to], Pen { color: draw.muted })
  "{shaft}{draw.tint([to, to.moved(back, -3.0), to.moved(back, 3.0)], draw.muted, 1.0)}"
}

pub fn Stem.svg(self, frame: Frame, edit board: Board) -> Html {
  line = [xy(@top.x, frame.bottom), @top]
  board.mark_line(line, :guide)
  var svg = draw.line(line, stem_pen)
  if @ground_x is some(ground_x) and (@top.x - ground_x).abs() > 7.0 {
    y = frame.bottom - 34.0 - 7.0 * F64(@route % 3)  // Staggered, so that neighbors stay apart.
    board.mark_line([xy(ground_x, y), xy(@top.x, y)], :curve)
    svg.add(wind_arrow(xy(ground_x, y), xy(@top.x, y)))
  }

  svg
}

pub fn Stem.label(self, frame: Frame, edit board: Board) {
  label = Label { lines: [@name], font: name_font }
  var spots = List<Spot>()
  for lift in 56..400 by 20 {
    y = frame.bottom - F64(lift) - label.width() / 2.0
    if y < @top.y { break }
    for (side, cost) in [(-10.0, 0.0), (10.0, 5.0)] {
      spots.push(Spot {
        center: xy(@top.x + side, y),
        degrees: -90.0,
        cost: cost + F64(lift) / 4.0,
      })
    }
  }

  _ = board.place(label, spots, xy(@top.x, frame.bottom - 56.0))
}
