// Checks a finished chart's captions in two ways: that each marker has one, and that each one is
// true of whatever a reader would take it for.
import ./chart_checks { is_met, markers_for, true_place }
import ./draw { Font, Xy }
import ./picture { Circle, Picture, PlotLabel, rounding }
import ./service { Service }
import ./study { Performance, Study }

// What a caption should say, apart from any names. This is worded here, and not by the chart.
pub fn caption_lines(service: Service) -> List<Text> {
  figures = service.figures()
  if service.legs.all(each => is_met(each.verdict.figures)) { return ["{figures.passengers}"] }
  var count: List<Text> = [
    if figures.has_flight() { "{figures.passengers} of {figures.wanted}" } else { "no flight" },
  ]
  if is_met(figures) { count = ["{figures.passengers}, short on another leg"] }
  width = if service.is_plain() { F64.infinity() } else { 240.0 }
  count + Font { size: 11.5 }.wrap(service.causes_in_words(), width)
}

// The captions that would do. One has to name its variant if an earlier one has that color, and its
// route if it's right beside the stem of another, for which the variant's caption differs.
fn clear_captions(picture: Picture, study: Study, index: Size, route: Size) -> List<List<Text>> {
  Performance { variant, services, .. } = study.performances[index]
  var lines = caption_lines(services[route])
  color = picture.color_of(variant.name)
  if study.performances[..index].any(earlier => picture.color_of(earlier.variant.name) == color) {
    lines.insert(0, variant.name)
  }

  var named = copy lines
  named.insert(0, study.routes[route].name)
  scales = picture.scales()
  x = true_place(scales, study, services[route].figures()).x
  for other in study.performances {
    for at, each in other.services {
      is_beside = (true_place(scales, study, each.figures()).x - x).abs() < 9.0
      if is_beside and caption_lines(services[at]) != caption_lines(services[route]) {
        return [named]
      }
    }
  }

  [named, lines]
}

// Each marker has its caption. One in black is for the rings that have none in their own color, so
// those have to agree.
pub fn expect_captions(picture: Picture, study: Study) {
  scales = picture.scales()
  for route in 0..study.routes.size {
    var in_black = List<(Circle, List<Text>)>()
    for index, Performance { variant, services, .. } in study.performances {
      place = true_place(scales, study, services[route].figures())
      captions = clear_captions(picture, study, index, route)
      found = markers_for(picture, variant.name, services[route], place)
      if found.any(marker => captions.any(each => picture.says(each, marker.at, marker.color))) {
        continue
      }

      expect found.any(marker => captions.any(each => picture.says(each, marker.at, draw.ink)))

      [marker] = found else continue
      for (other, words) in in_black {
        if other.at == marker.at and other.is_hollow == marker.is_hollow {
          expect words == caption_lines(services[route])
        }
      }

      in_black.push((marker, caption_lines(services[route])))
    }
  }
}

// What's true of one variant on one route, as the lines of a caption.
data Fact { route: Size, variant: Text, color: Text, place: Xy, lines: List<Text> }

fn facts_of(picture: Picture, study: Study) -> List<Fact> {
  scales = picture.scales()
  var facts = List<Fact>()
  for Performance { variant, services, .. } in study.performances {
    color = picture.color_of(variant.name)
    for route, service in services {
      place = true_place(scales, study, service.figures())
      facts.push(Fact { route, variant: variant.name, color, place, lines: caption_lines(service) })
    }
  }

  facts
}

// The places of the markers that could be this one.
fn Fact.drawn_at(self, picture: Picture) -> List<Xy> {
  picture.circles
    .filter(circle => circle.color == @color and circle.at.distance(@place) <= 5.0 + rounding)
    .map(circle => circle.at)
}

fn are_alike(study: Study, one: Size, other: Size) -> Bool {
  study.performances.all(
    each => caption_lines(each.services[one]) == caption_lines(each.services[other])
  )
}

// What a reader takes a caption to say. `variant` is none for one in black.
data Reading { caption: PlotLabel, route: Size, variant: Text?, lines: List<Text> }

// A caption is for the route that it names, or else for the marker that's at the end of its line
// or nearest to its middle. It's for the variant that it names, or else the first of its color.
fn read_caption(caption: PlotLabel, picture: Picture, study: Study, facts: [Fact]) -> Reading {
  var lines = caption.text()
  named = study.routes.find_where(each => each.name == lines[0])
  if named is not none { _ = lines.remove(0) }
  var variant = facts.first_where(fact => fact.color == caption.color()).map(fact => fact.variant)
  if facts.any(fact => fact.variant == lines[0]) { variant = lines.remove(0) }
  if named is some(route) { return Reading { caption, route, variant, lines } }

  point = caption.led_from else caption.middle()
  markers = picture.circles.filter(circle => circle.color != draw.muted)
  nearest = markers.min_by(marker => marker.at.distance(point)) else panic("no markers")
  there = facts.filter(fact => fact.place.distance(nearest.at) <= 5.0 + rounding)
  expect there.all(fact => are_alike(study, fact.route, there[0].route))
  Reading { caption, route: there[0].route, variant, lines }
}

// A caption in black speaks for its route's rings, in the place that its line leads to or that it's
// nearest to, unless they have their own. A marker that could be in two places isn't judged.
fn spoken_for(black: Reading, others: [Reading], picture: Picture, facts: [Fact]) -> List<Fact> {
  own = facts.filter(fact => fact.route == black.route)
  point = black.caption.led_from else black.caption.middle()
  place = own.flat_map(fact => fact.drawn_at(picture)).min_by(at => at.distance(point))
    else panic("no markers")
  own.filter(fact => {
    fact.drawn_at(picture).all(at => at == place)
      and not others.any(each => each.variant == fact.variant)
  })
}

// This starts from the captions, so it holds however many of them are left out.
pub fn expect_no_caption_misleads(picture: Picture, study: Study) {
  facts = facts_of(picture, study)
  readings = picture.captions().map(each => read_caption(each, picture, study, facts))
  for black in readings.filter(each => each.variant is none) {
    same_route = readings.filter(each => are_alike(study, each.route, black.route))
    for fact in spoken_for(black, same_route, picture, facts) { expect fact.lines == black.lines }
  }

  for Reading { caption, route, variant, lines } in readings {
    own = facts.filter(fact => are_alike(study, fact.route, route))
    expect own.any(fact => fact.lines == lines and fact.variant == (variant else fact.variant))

    if caption.led_from is not none or caption.text().has(study.routes[route].name) { continue }
    for stem in picture.stems().filter(each => caption.crosses(each)) {
      expect own.any(fact => (fact.place.x - stem.points[0].x).abs() <= 10.0 + rounding)
    }
  }
}
