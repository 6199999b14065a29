// Puts the routes on the plot. Each is a stem at its still-air distance, with a marker for each
// variant at the weight of the passengers that it could carry.
import markup
import ./bidi
import ./curves
import ./draw { Font, Pen, Xy, xy }
import ./frame { Frame }
import ./labels { Board, Label, Spot }
import ./service { Service }
import ./study { Study }

// Stems or markers that are closer than this many pixels are drawn as one.
const closeness = 5.0

// A name stands 10 pixels from its stem, so it could be taken for that of another within this many.
const stem_room = 20.0

// A caption with no line has to be this many pixels nearer to its own marker than to a rival.
const clear_lead = 3.0

const ring_spacing = 3.0  // Any closer, and the rings' lines would leave no gap to look hollow.
const stem_pen = Pen { color: "#98a2af" }
const name_font = Font { size: 12.5 }
const caption_font = Font { size: 11.5 }
const caption_width = 240.0  // A list of legs is wrapped at this many pixels.

pub data Marker {
  route: Size,
  variant: Size,
  color: Text,
  at: Xy,
  is_off_scale: Bool,
  falls_short: Bool,
  caption: List<Text>,
}

// `ground_x` is none if the distance over the ground is past the end of the axis.
pub data Stem { route: Size, name: Text, top: Xy, ground_x: F64? }

fn caption(service: Service) -> List<Text> {
  verdict = service.figures()
  count = verdict.passengers.with_commas()
  if not service.falls_short() { return [count] }
  var lines: List<Text> = if service.has_named_legs() {
    caption_font.wrap(service.stopped_by(), caption_width)
  } else {
    [service.stopped_by()]
  }

  heading: Text = if verdict.allowance.payload is none {
    "no flight"
  } else if verdict.falls_short() {
    "{count} of {verdict.wanted.with_commas()}"
  } else {
    "{count}, short on another leg"
  }

  lines.insert(0, heading)
  lines
}

// A route that's far beyond every envelope stands at the end of the axis, and its name says so.
fn place(miles: Int, payload: Int, frame: Frame) -> Xy {
  frame.at(min(miles, frame.miles.end), payload)
}

// Takes the place of an earlier marker if there's one close by, whichever route it's for.
fn settle(at: Xy, edit taken: List<Xy>) -> Xy {
  if taken.first_where(other => other.distance(at) < closeness) is some(near) { return near }
  taken.push(at)
  at
}

// Returns the markers in groups that share a route and a place.
pub fn clusters(study: Study, frame: Frame) -> List<List<Marker>> {
  var all = List<List<Marker>>(), taken = List<Xy>()
  for route in 0..study.routes.size {
    var groups = List<List<Marker>>()
    for index, performance in study.performances {
      service = performance.services[route]
      verdict = service.figures()
      exact = place(verdict.still_air_miles, verdict.passengers * study.passenger_kg, frame)
      at = settle(exact, edit taken)
      var words = caption(service)
      if curves.repeats_a_color(index) { words.insert(0, performance.variant.name) }
      marker = Marker {
        route,
        variant: index,
        color: curves.pen_for(index).color,
        at,
        is_off_scale: verdict.still_air_miles > frame.miles.end,
        falls_short: service.falls_short(),
        caption: words,
      }

      if groups.find_where(group => group[0].at == at) is some(near) {
        groups[near].push(marker)
      } else {
        groups.push([marker])
      }
    }

    all.append(groups)
  }

  all
}

// Wind costs a slow variant more than a fast one, so a route may have several stems.
pub fn stems(study: Study, clusters: [List<Marker>], frame: Frame) -> List<Stem> {
  var all = List<Stem>()
  for cluster in clusters {
    Marker { route, at, .. } = cluster[0]
    var name: Text = study.routes[route].name
    is_off_scale = cluster.any(marker => marker.is_off_scale)
    if is_off_scale { name = "{bidi.marked(name)} (off the scale)" }
    beside_name = max(frame.bottom - name_font.width(name) - 60.0, frame.top)
    top = xy(at.x, min(at.y, beside_name))
    if edit all.last_where(stem => stem.route == route and (stem.top.x - at.x).abs() < closeness)
        is some(stem) {
      stem.top.y = min(stem.top.y, top.y)
      if is_off_scale { stem.name = name }
      continue
    }

    ground = study.routes[route].distance_nm
    ground_x: F64? = if ground <= frame.miles.end { frame.at(ground, 0).x } else { none }
    all.push(Stem { route, name, top, ground_x })
  }

  all
}

pub fn wind_arrow(from: Xy, to: Xy) -> Html {
  back = if to.x > from.x { -6.0 } else { 6.0 }
  shaft =
    draw.line([from.moved(0.0, -3.0), from.moved(0.0, 3.0), from, to], Pen { color: draw.muted })
  "{shaft}{draw.tint([to, to.moved(back, -3.0), to.moved(back, 3.0)], draw.muted, 1.0)}"
}

pub fn Stem.svg(self, frame: Frame, edit board: Board) -> Html {
  line = [xy(@top.x, frame.bottom), @top]
  board.mark_line(line, :guide)
  var svg = draw.line(line, stem_pen)
  if @ground_x is some(ground_x) and (@top.x - ground_x).abs() > 7.0 {
    y = frame.bottom - 34.0 - 7.0 * F64(@route % 3)  // Staggered, so that neighbors stay apart.
    board.mark_line([xy(ground_x, y), xy(@top.x, y)], :curve)
    svg.add(wind_arrow(xy(ground_x, y), xy(@top.x, y)))
  }

  svg
}

pub fn Stem.label(self, frame: Frame, edit board: Board) {
  label = Label { lines: [@name], font: name_font }
  var spots = List<Spot>()
  for lift in 56..400 by 20 {
    y = frame.bottom - F64(lift) - label.width() / 2.0
    if y < @top.y { break }
    for (side, cost) in [(-10.0, 0.0), (10.0, 5.0)] {
      spots.push(Spot {
        center: xy(@top.x + side, y),
        degrees: -90.0,
        cost: cost + F64(lift) / 4.0,
      })
    }
  }

  _ = board.place(label, spots, xy(@top.x, frame.bottom - 56.0))
}

pub fn dot(at: Xy, radius: F64, color: Str, falls_short: Bool) -> Html {
  draw.circle(at, radius, if falls_short { draw.paper } else { color }, Pen { color, width: 1.8 })
}

data Ring { at: Xy, radius: F64, color: Text, falls_short: Bool }

// Markers in one place are drawn as rings, one around another. Those that look alike share a ring.
fn rings(clusters: [List<Marker>]) -> List<Ring> {
  var all = List<Ring>()
  hollow_first = clusters.flat_map(cluster => cluster).sorted_by(marker => not marker.falls_short)
  for Marker { at, color, falls_short, .. } in hollow_first {
    inside = all.filter(ring => ring.at == at)
    if inside.any(ring => ring.color == color and ring.falls_short == falls_short) { continue }
    all.push(Ring { at, radius: 4.2 + ring_spacing * F64(inside.size), color, falls_short })
  }

  all
}

// Small rings go on top of large ones, and hollow on top of filled. The hollow ones are innermost,
// so a place where a route falls short can't be made to look filled.
pub fn svg(clusters: [List<Marker>], edit board: Board) -> Html {
  var circles: Html = ""
  for ring in rings(clusters).sorted_by(ring => (-ring.radius, ring.falls_short)) {
    board.mark_dot(ring.at, ring.radius + 1.0)
    circles.add(dot(ring.at, ring.radius, ring.color, ring.falls_short))
  }

  circles
}

// All that a caption could be taken for. `captions` has each route's, variant by variant.
type Scene {
  study: read Study,
  clusters: [List<Marker>],
  stems: [Stem],
  captions: List<List<List<Text>>>,
}

// Routes with the same captions needn't be told apart.
fn Scene.differ(self, route: Size, other: Size) -> Bool { @captions[route] != @captions[other] }

// Routes with the same captions are named too if they share a place, but not for the same variants,
// since a black caption would seem to speak for the rings of both.
fn Scene.needs_name(self, cluster: [Marker]) -> Bool {
  Marker { route, at, .. } = cluster[0]
  @clusters.any(other => {
    (other[0].at.x - at.x).abs() < stem_room
      and (@differ(route, other[0].route)
        or (other[0].at == at and not have_same_variants(cluster, other)))
  })
}

fn have_same_variants(one: [Marker], other: [Marker]) -> Bool {
  one.size == other.size and one.all(marker => other.any(each => each.variant == marker.variant))
}

// Whether a caption at `center`, with no line, can't be taken for another route's or variant's.
fn Scene.is_clear(self, marker: Marker, label: Label, is_named: Bool, center: Xy) -> Bool {
  reach = center.distance(marker.at) + clear_lead
  for other in @clusters {
    Marker { route, at, .. } = other[0]
    if at == marker.at or center.distance(at) >= reach { continue }
    if is_named and route != marker.route { continue }
    if @differ(route, marker.route) or other.any(each => each.is_misrepresented_by(label, marker)) {
      return false
    }
  }

  is_named
    or not @stems.any(stem => stem.meets(label, center) and @differ(stem.route, marker.route))
}

// Whether `owner`'s label is wrong for this marker, and its color doesn't say so.
fn Marker.is_misrepresented_by(self, label: Label, owner: Marker) -> Bool {
  @caption != owner.caption and (label.font.color == draw.ink or label.font.color == @color)
}

// Whether a label lies across the stem, or sits just over its top.
fn Stem.meets(self, label: Label, center: Xy) -> Bool {
  (@top.x - center.x).abs() <= label.width() / 2.0
    and @top.y - stem_room <= center.y + label.height() / 2.0
}

// The routes that fall short get the first choice of room.
pub fn label_clusters(study: Study, clusters: [List<Marker>], stems: [Stem], edit board: Board) {
  captions = List.filled_by(study.routes.size, route => {
    study.performances.map(performance => caption(performance.services[route]))
  })

  scene = Scene { study, clusters, stems, captions }
  for falls_short in [true, false] {
    for cluster in clusters {
      if cluster.any(marker => marker.falls_short) == falls_short {
        scene.label_cluster(cluster, edit board)
      }
    }
  }
}

// The caption that most of the markers share is written once, in black. That speaks for every ring
// with none in its own color, so it comes last, and only if all the others found room.
fn Scene.label_cluster(self, cluster: [Marker], edit board: Board) {
  is_named = @needs_name(cluster)
  markers = cluster.sorted_by(marker => not marker.falls_short)
  groups = markers.group_by(marker => marker.caption).values().filter(group => group.size > 1)
  sharing = groups.min_by(group => -group.size) else []
  var others_have_theirs = true
  for marker in markers.filter(each => not sharing.has(each)) {
    if not @label(marker, marker.color, is_named, edit board) { others_have_theirs = false }
  }

  if others_have_theirs and sharing.first() is some(marker) {
    _ = @label(marker, draw.ink, is_named, edit board)
  } else {
    for marker in sharing { _ = @label(marker, marker.color, is_named, edit board) }
  }
}

// Returns whether there was room.
fn Scene.label(self, marker: Marker, color: Str, is_named: Bool, edit board: Board) -> Bool {
  var label = Label { lines: marker.caption, font: Font { ..caption_font, color } }
  if is_named { label.lines.insert(0, @study.routes[marker.route].name) }
  spot = board.place_caption(label, marker.at, center => @is_clear(marker, label, is_named, center))
  spot is not none
}
