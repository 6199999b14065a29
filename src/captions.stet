// Writes beside each marker what its variant could carry, and what stops the route. A caption
// mustn't be taken for another route's or variant's, so most of this is about whose it seems to be.
import ./curves
import ./draw { Font, Xy }
import ./labels { Board, Label }
import ./markers { Cluster, Marker }
import ./service { Service }
import ./stems { Stem }
import ./study { Study }

// A name stands 10 pixels from its stem, so it could be taken for that of another within this many.
const stem_room = 20.0

// A caption with no line has to be this many pixels nearer to its own marker than to a rival.
const clear_lead = 3.0

const caption_font = Font { size: 11.5 }
const caption_width = 240.0  // A list of legs is wrapped at this many pixels.

// The lines of a caption, apart from its route's name, which depends on the route's neighbors.
pub type Wording = List<Text>

// The count of passengers, and below it whatever stops the route.
fn service_lines(service: Service) -> List<Text> {
  figures = service.figures()
  count = figures.passengers.with_commas()
  if not service.falls_short() { return [count] }
  var lines: List<Text> = if service.is_plain() {
    [service.causes_in_words()]
  } else {
    caption_font.wrap(service.causes_in_words(), caption_width)
  }

  heading: Text = if not figures.has_flight() {
    "no flight"
  } else if service.tightest().verdict.falls_short() {
    "{count} of {figures.wanted.with_commas()}"
  } else {
    "{count}, short on another leg"
  }

  lines.insert(0, heading)
  lines
}

pub fn wording_for(study: Study, route: Size, variant: Size) -> Wording {
  performance = study.performances[variant]
  var lines = service_lines(performance.services[route])
  if curves.repeats_a_color(variant) { lines.insert(0, performance.variant.name) }
  lines
}

// All that a caption could be taken for.
type Scene {
  study: read Study,
  clusters: [Cluster],
  stems: [Stem],
  wordings: List<List<Wording>>,  // Each route's, variant by variant.
  first_alike: List<Size>,        // For each route, the first one that has just the same wordings.
}

// A caption that's looking for room. `is_named` says whether its label begins with its route's
// name.
type Caption { cluster: read Cluster, wording: [Text], label: Label, is_named: Bool }

// The routes that fall short get the first choice of room.
pub fn label_clusters(study: Study, clusters: [Cluster], stems: [Stem], edit board: Board) {
  wordings = List.filled_by(study.routes.size, route => {
    List.filled_by(study.performances.size, variant => wording_for(study, route, variant))
  })

  var firsts = Map<List<Wording>, Size>()
  first_alike = List.filled_by(wordings.size, route => firsts.get_or_insert(wordings[route], route))
  scene = Scene { study, clusters, stems, wordings, first_alike }
  for falls_short in [true, false] {
    for cluster in clusters {
      if cluster.markers.any(marker => marker.falls_short) == falls_short {
        scene.label_cluster(cluster, edit board)
      }
    }
  }
}

// The caption that most of the markers share is written once, in black. That speaks for every ring
// with none in its own color, so it comes last, and only if all the others found room.
fn Scene.label_cluster(self, cluster: Cluster, edit board: Board) {
  is_named = @needs_name(cluster)
  markers = cluster.markers.sorted_by(marker => not marker.falls_short)
  groups = markers.group_by(marker => @wording(cluster, marker)).values()
  sharing = groups.filter(group => group.size > 1).min_by(group => -group.size) else []
  var others_have_theirs = true
  for marker in markers.filter(each => not sharing.has(each)) {
    if not @write(cluster, marker, marker.color, is_named, edit board) {
      others_have_theirs = false
    }
  }

  if others_have_theirs and sharing.first() is some(marker) {
    _ = @write(cluster, marker, draw.ink, is_named, edit board)
  } else {
    for marker in sharing {
      _ = @write(cluster, marker, marker.color, is_named, edit board)
    }
  }
}

// Returns whether there was room.
fn Scene.write(
  self,
  cluster: Cluster,
  marker: Marker,
  color: Str,
  is_named: Bool,
  edit board: Board,
) -> Bool {
  wording = @wording(cluster, marker)
  var label = Label { lines: wording, font: Font { ..caption_font, color } }
  if is_named { label.lines.insert(0, @study.routes[cluster.route].name) }
  caption = Caption { cluster, wording, label, is_named }
  board.place_caption(caption.label, cluster.at, center => @is_clear(caption, center)) is not none
}

fn Scene.wording(self, cluster: Cluster, marker: Marker) -> [Text] {
  @wordings[cluster.route][marker.variant]
}

// Routes with the same captions needn't be told apart.
fn Scene.differ(self, route: Size, other: Size) -> Bool {
  @first_alike[route] != @first_alike[other]
}

// Routes with the same captions are named too if they share a place, but not for the same variants,
// since a black caption would seem to speak for the rings of both.
fn Scene.needs_name(self, cluster: Cluster) -> Bool {
  @clusters.any(other => {
    (other.at.x - cluster.at.x).abs() < stem_room
      and (@differ(cluster.route, other.route)
        or (other.at == cluster.at and not have_same_variants(cluster, other)))
  })
}

fn have_same_variants(one: Cluster, other: Cluster) -> Bool {
  one.markers.size == other.markers.size
    and one.markers.all(marker => other.markers.any(each => each.variant == marker.variant))
}

// Whether a caption at `center`, with no line, can't be taken for another route's or variant's.
fn Scene.is_clear(self, caption: Caption, center: Xy) -> Bool {
  not @misleads_by_a_marker(caption, center) and not @misleads_by_a_stem(caption, center)
}

// A reader takes a caption for the nearest marker's, so it has to be true of any that's about as
// near as its own.
fn Scene.misleads_by_a_marker(self, caption: Caption, center: Xy) -> Bool {
  reach = center.distance(caption.cluster.at) + clear_lead
  @clusters.any(other => {
    center.distance(other.at) < reach
      and caption.could_be_meant_for(other)
      and (@differ(other.route, caption.cluster.route) or @misstates_a_ring(caption, other))
  })
}

// A route's name rules out the other routes. For those in its own place, see `needs_name`.
fn Caption.could_be_meant_for(self, other: Cluster) -> Bool {
  other.at != @cluster.at and (not @is_named or other.route == @cluster.route)
}

// Whether the caption is wrong for one of those markers, and its color doesn't say so.
fn Scene.misstates_a_ring(self, caption: Caption, other: Cluster) -> Bool {
  color = caption.label.font.color
  other.markers.any(marker => {
    (color == draw.ink or color == marker.color) and @wording(other, marker) != caption.wording
  })
}

// A caption with no name is taken for the route whose stem it's on.
fn Scene.misleads_by_a_stem(self, caption: Caption, center: Xy) -> Bool {
  not caption.is_named and @stems.any(stem => {
    meets(stem, caption.label, center) and @differ(stem.route, caption.cluster.route)
  })
}

// Whether a label lies across the stem, or sits just over its top.
fn meets(stem: Stem, label: Label, center: Xy) -> Bool {
  (stem.top.x - center.x).abs() <= label.width() / 2.0
    and stem.top.y - stem_room <= center.y + label.height() / 2.0
}
