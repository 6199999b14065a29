// Writes beside each marker what its variant could carry, and what stops the route. A caption
// mustn't be taken for another route's or variant's, so most of this is about whose it seems to be.
import ./draw { Font, Xy }
import ./labels { Board, Label }
import ./markers { Marker }
import ./service { Service }
import ./stems { Stem }
import ./study { Study }

// A name stands 10 pixels from its stem, so it could be taken for that of another within this many.
const stem_room = 20.0

// A caption with no line has to be this many pixels nearer to its own marker than to a rival.
const clear_lead = 3.0

const caption_font = Font { size: 11.5 }
const caption_width = 240.0  // A list of legs is wrapped at this many pixels.

pub fn caption(service: Service) -> List<Text> {
  verdict = service.figures()
  count = verdict.passengers.with_commas()
  if not service.falls_short() { return [count] }
  var lines: List<Text> = if service.has_named_legs() {
    caption_font.wrap(service.stopped_by(), caption_width)
  } else {
    [service.stopped_by()]
  }

  heading: Text = if verdict.allowance.payload is none {
    "no flight"
  } else if verdict.falls_short() {
    "{count} of {verdict.wanted.with_commas()}"
  } else {
    "{count}, short on another leg"
  }

  lines.insert(0, heading)
  lines
}

// All that a caption could be taken for. `captions` has each route's, variant by variant.
type Scene {
  study: read Study,
  clusters: [List<Marker>],
  stems: [Stem],
  captions: List<List<List<Text>>>,
}

// Routes with the same captions needn't be told apart.
fn Scene.differ(self, route: Size, other: Size) -> Bool { @captions[route] != @captions[other] }

// Routes with the same captions are named too if they share a place, but not for the same variants,
// since a black caption would seem to speak for the rings of both.
fn Scene.needs_name(self, cluster: [Marker]) -> Bool {
  Marker { route, at, .. } = cluster[0]
  @clusters.any(other => {
    (other[0].at.x - at.x).abs() < stem_room
      and (@differ(route, other[0].route)
        or (other[0].at == at and not have_same_variants(cluster, other)))
  })
}

fn have_same_variants(one: [Marker], other: [Marker]) -> Bool {
  one.size == other.size and one.all(marker => other.any(each => each.variant == marker.variant))
}

// Whether a caption at `center`, with no line, can't be taken for another route's or variant's.
fn Scene.is_clear(self, marker: Marker, label: Label, is_named: Bool, center: Xy) -> Bool {
  reach = center.distance(marker.at) + clear_lead
  for other in @clusters {
    Marker { route, at, .. } = other[0]
    if at == marker.at or center.distance(at) >= reach { continue }
    if is_named and route != marker.route { continue }
    if @differ(route, marker.route) or other.any(each => is_misrepresented(each, label, marker)) {
      return false
    }
  }

  is_named
    or not @stems.any(stem => meets(stem, label, center) and @differ(stem.route, marker.route))
}

// Whether `owner`'s label is wrong for this marker, and its color doesn't say so.
fn is_misrepresented(marker: Marker, label: Label, owner: Marker) -> Bool {
  marker.caption != owner.caption
    and (label.font.color == draw.ink or label.font.color == marker.color)
}

// Whether a label lies across the stem, or sits just over its top.
fn meets(stem: Stem, label: Label, center: Xy) -> Bool {
  (stem.top.x - center.x).abs() <= label.width() / 2.0
    and stem.top.y - stem_room <= center.y + label.height() / 2.0
}

// The routes that fall short get the first choice of room.
pub fn label_clusters(study: Study, clusters: [List<Marker>], stems: [Stem], edit board: Board) {
  captions = List.filled_by(study.routes.size, route => {
    study.performances.map(performance => caption(performance.services[route]))
  })

  scene = Scene { study, clusters, stems, captions }
  for falls_short in [true, false] {
    for cluster in clusters {
      if cluster.any(marker => marker.falls_short) == falls_short {
        scene.label_cluster(cluster, edit board)
      }
    }
  }
}

// The caption that most of the markers share is written once, in black. That speaks for every ring
// with none in its own color, so it comes last, and only if all the others found room.
fn Scene.label_cluster(self, cluster: [Marker], edit board: Board) {
  is_named = @needs_name(cluster)
  markers = cluster.sorted_by(marker => not marker.falls_short)
  groups = markers.group_by(marker => marker.caption).values().filter(group => group.size > 1)
  sharing = groups.min_by(group => -group.size) else []
  var others_have_theirs = true
  for marker in markers.filter(each => not sharing.has(each)) {
    if not @label(marker, marker.color, is_named, edit board) { others_have_theirs = false }
  }

  if others_have_theirs and sharing.first() is some(marker) {
    _ = @label(marker, draw.ink, is_named, edit board)
  } else {
    for marker in sharing { _ = @label(marker, marker.color, is_named, edit board) }
  }
}

// Returns whether there was room.
fn Scene.label(self, marker: Marker, color: Str, is_named: Bool, edit board: Board) -> Bool {
  var label = Label { lines: marker.caption, font: Font { ..caption_font, color } }
  if is_named { label.lines.insert(0, @study.routes[marker.route].name) }
  spot = board.place_caption(label, marker.at, center => @is_clear(marker, label, is_named, center))
  spot is not none
}
