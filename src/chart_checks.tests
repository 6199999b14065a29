// Checks a finished chart against its study. The captions' checks are in caption_checks.tests.
import ./caption_checks { expect_captions, expect_no_caption_misleads }
import ./chart { chart }
import ./draw { Xy }
import ./envelope { Envelope }
import ./leg { Figures }
import ./picture { Circle, Picture, Scales, Shape, rounding }
import ./service { Service }
import ./study { Performance, Study }

pub fn picture_of(study: Study) -> Picture { Picture.read(chart(study)) }

pub fn is_at(found: Xy, wanted: Xy) -> Bool {
  (found.x - wanted.x).abs() <= rounding and (found.y - wanted.y).abs() <= rounding
}

pub fn expect_corners(picture: Picture, variant: Str, corners: [(Int, Int)]) {
  scales = picture.scales()
  color = picture.color_of(variant)
  diamonds = picture.solids.filter(solid => solid.color == color)
  expect diamonds.size == corners.size
  for at, (miles, payload) in corners {
    expect miles <= scales.miles.end and payload <= scales.payload.end
    expect is_at(diamonds[at].center(), scales.at(miles, payload))
  }
}

// The line passes within a pixel of the allowed payload at every mile, and only bends on it.
fn expect_boundary(picture: Picture, variant: Str, envelope: Envelope) {
  scales = picture.scales()
  exact = envelope.allowances.filter_map(each => each.payload)
  var points = List.filled_by(exact.size, miles => scales.at(miles, exact[miles]))
  points.push(scales.at(exact.size - 1, 0))

  line = picture.boundary_of(variant)
  expect is_at(line.points[0], points[0])
  expect is_at(line.points[line.points.size - 1], points[points.size - 1])
  for bend in line.points { expect points.any(point => is_at(bend, point)) }
  for point in points { expect line.distance(point) <= 1.0 }
}

fn expect_edge_labels(picture: Picture, variant: Str, envelope: Envelope) {
  scales = picture.scales()
  color = picture.color_of(variant)
  for edge in envelope.edges {
    var stretch = Shape { points: [], color, width: 0.0 }
    for miles in max(edge.start - 1, 0)..edge.end {
      point = envelope.point(miles)
      stretch.points.push(scales.at(point.miles, point.payload))
    }

    name = edge.limits.map(limit => limit.words).join(" + ")
    expect picture.labels_saying([name]).filter(label => label.color() == color).any(label => {
      stretch.distance(label.middle()) <= 20.0
        or (label.led_from is some(start) and stretch.distance(start) <= 1.0)
    })

    corner = envelope.corner(edge)
    var numbers: List<Text> = ["{corner.miles.with_commas()} nm"]
    if corner.payload > 0 { numbers.push("{corner.payload.with_commas()} kg") }
    expect picture.says(numbers, scales.at(corner.miles, corner.payload), color)
  }
}

// A variant's markers, from left to right.
pub fn markers_of(picture: Picture, variant: Str) -> List<Circle> {
  color = picture.color_of(variant)
  picture.circles.filter(circle => circle.color == color).sorted_by(circle => circle.at.x)
}

fn Performance.route_figures(self) -> List<Figures> { @services.map(service => service.figures()) }

pub fn true_place(scales: Scales, study: Study, figures: Figures) -> Xy {
  scales.at(min(figures.still_air_miles, scales.miles.end), figures.passengers * study.passenger_kg)
}

pub fn is_met(figures: Figures) -> Bool {
  figures.has_flight() and figures.passengers >= figures.wanted
}

// The circles that could stand for a route. A marker that nearly meets another is drawn with it.
pub fn markers_for(picture: Picture, variant: Str, service: Service, place: Xy) -> List<Circle> {
  is_short = not service.legs.all(each => is_met(each.verdict.figures))
  markers_of(picture, variant)
    .filter(marker => marker.is_hollow == is_short and marker.at.distance(place) <= 5.0 + rounding)
}

// Each verdict has a ring that can be told from the others there, at some verdict's very place.
pub fn expect_markers(picture: Picture, study: Study) {
  scales = picture.scales()
  var places = List<Xy>(), accounted_for = List<Circle>()
  for performance in study.performances {
    for service in performance.services {
      figures = service.figures()
      place = true_place(scales, study, figures)
      expect (place.y - scales.passengers.pixel(figures.passengers)).abs() <= 2.0 * rounding

      found = markers_for(picture, performance.variant.name, service, place)
      expect found.any(marker => picture.shows(marker))
      places.push(place)
      accounted_for.append(found)
    }
  }

  for marker in picture.circles.filter(circle => circle.color != draw.muted) {
    expect accounted_for.has(marker) and places.any(place => is_at(marker.at, place))
    if not marker.is_hollow { continue }

    // Neighbors may overlap, but a place where a route falls short never looks filled.
    expect picture.circles.any(center => {
      center.at == marker.at and center.is_hollow and picture.painted_after(center).all(other => {
        other.is_hollow or other.at.distance(center.at) >= other.radius + center.radius
      })
    })
  }
}

// A name runs along its stem, or has a line to it. A stem may serve markers that are a little off.
fn expect_route_names(picture: Picture, study: Study, performance: Performance) {
  miles = picture.scales().miles
  for at, figures in performance.route_figures() {
    x = miles.pixel(min(figures.still_air_miles, miles.end))
    name = study.routes[at].name
    names = picture.labels_saying([name]) + picture.labels_saying(["{name} (off the scale)"])
    expect names.any(label => {
      (label.middle().x - x).abs() <= 20.0 + rounding
        or (label.led_from is some(start) and (start.x - x).abs() <= 10.0 + rounding)
    })
  }
}

// Each arrow leads from some route's distance over the ground to one of its markers' distances. A
// route that the axis has room for has an arrow, unless the wind hardly moves it.
fn expect_arrows(picture: Picture, study: Study) {
  if study.routes.is_empty() { return }
  miles = picture.scales().miles
  arrows = picture.arrows()
  var true_arrows = List<(Xy, Xy)>()
  for performance in study.performances {
    for at, figures in performance.route_figures() {
      ground = miles.pixel(study.routes[at].distance_nm)
      air = miles.pixel(min(figures.still_air_miles, miles.end))
      found = arrows.filter(((tail, tip)) => {
        (tail.x - ground).abs() <= rounding and (tip.x - air).abs() <= 10.0 + rounding
      })

      if ground <= miles.far and (air - ground).abs() > 18.0 { expect not found.is_empty() }
      true_arrows.append(found)
    }
  }

  for arrow in arrows { expect true_arrows.has(arrow) }
}

pub fn expect_route_table(picture: Picture, study: Study) {
  for performance in study.performances {
    for at, figures in performance.route_figures() {
      service = performance.services[at]
      var lines = picture.cell(study.routes[at].name, performance.variant.name)
      expect lines.remove(0).starts_with("{figures.passengers} passenger")
      if study.routes[at].round_trip or study.routes[at].seasons is not none {
        expect lines.pop() == "tightest leg: {service.tightest().leg.marked_name()}"
        expect lines.join(" ") == service.outcome()
      } else {
        expect lines == [service.outcome()]
      }
    }

    if study.routes.is_empty() { continue }
    served = performance.services.count(service => service.outcome() == "served")
    expect picture.total(performance.variant.name)
      == "Routes served: {served} of {study.routes.size}"
  }
}

// This is for studies of a few variants and routes, which leave room for every label.
pub fn expect_true_to_its_axes(study: Study) {
  picture = picture_of(study)
  for Performance { variant, envelope, .. } in study.performances {
    corners = envelope.edges.map(edge => envelope.corner(edge))
    expect_corners(picture, variant.name, corners.map(each => (each.miles, Int(each.payload))))
    expect_boundary(picture, variant.name, envelope)
  }

  expect_markers(picture, study)
  expect_captions(picture, study)
  expect_no_caption_misleads(picture, study)
  expect_arrows(picture, study)
  expect_route_table(picture, study)
  expect picture.collisions() == []
  expect not picture.words.any(each => each.text.starts_with("Not every label fits"))
  for performance in study.performances {
    expect_edge_labels(picture, performance.variant.name, performance.envelope)
    expect_route_names(picture, study, performance)
  }
}
