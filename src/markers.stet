// Marks each route on the plot once for each variant, at its still-air distance and at the weight
// of the passengers that it could carry.
import markup
import ./curves
import ./draw { Pen, Xy }
import ./frame { Frame }
import ./labels { Board }
import ./study { Study }

// Stems or markers that are closer than this many pixels are drawn as one.
pub const closeness = 5.0

const ring_spacing = 3.0  // Any closer, and the rings' lines would leave no gap to look hollow.

pub data Marker { variant: Size, color: Text, is_off_scale: Bool, falls_short: Bool }

// The markers of one route that are drawn in one place.
pub data Cluster { route: Size, at: Xy, markers: List<Marker> }

// A route that's far beyond every envelope stands at the end of the axis, and its name says so.
fn place(miles: Int, payload: Int, frame: Frame) -> Xy {
  frame.at(min(miles, frame.miles.end), payload)
}

// Takes the place of an earlier marker if there's one close by, whichever route it's for.
fn settle(at: Xy, edit taken: List<Xy>) -> Xy {
  if taken.first_where(other => other.distance(at) < closeness) is some(near) { return near }
  taken.push(at)
  at
}

pub fn clusters(study: Study, frame: Frame) -> List<Cluster> {
  var all = List<Cluster>(), taken = List<Xy>()
  for route in 0..study.routes.size {
    var own = List<Cluster>()
    for index, performance in study.performances {
      service = performance.services[route]
      figures = service.figures()
      exact = place(figures.still_air_miles, figures.passengers * study.passenger_kg, frame)
      at = settle(exact, edit taken)
      marker = Marker {
        variant: index,
        color: curves.pen_for(index).color,
        is_off_scale: figures.still_air_miles > frame.miles.end,
        falls_short: service.falls_short(),
      }

      if edit own.first_where(cluster => cluster.at == at) is some(cluster) {
        cluster.markers.push(marker)
      } else {
        own.push(Cluster { route, at, markers: [marker] })
      }
    }

    all.append(own)
  }

  all
}

pub fn dot(at: Xy, radius: F64, color: Str, falls_short: Bool) -> Html {
  draw.circle(at, radius, if falls_short { draw.paper } else { color }, Pen { color, width: 1.8 })
}

data Ring { at: Xy, radius: F64, color: Text, falls_short: Bool }

// Markers in one place are drawn as rings, one around another. Those that look alike share a ring.
fn rings(clusters: [Cluster]) -> List<Ring> {
  var all = List<Ring>()
  hollow_first = clusters
    .flat_map(cluster => cluster.markers.map(marker => (cluster.at, copy marker)))
    .sorted_by(((_, marker)) => not marker.falls_short)
  for (at, Marker { color, falls_short, .. }) in hollow_first {
    inside = all.filter(ring => ring.at == at)
    if inside.any(ring => ring.color == color and ring.falls_short == falls_short) { continue }
    all.push(Ring { at, radius: 4.2 + ring_spacing * F64(inside.size), color, falls_short })
  }

  all
}

// Small rings go on top of large ones, and hollow on top of filled. The hollow ones are innermost,
// so a place where a route falls short can't be made to look filled.
pub fn svg(clusters: [Cluster], edit board: Board) -> Html {
  var circles: Html = ""
  for ring in rings(clusters).sorted_by(ring => (-ring.radius, ring.falls_short)) {
    board.mark_dot(ring.at, ring.radius + 1.0)
    circles.add(dot(ring.at, ring.radius, ring.color, ring.falls_short))
  }

  circles
}
