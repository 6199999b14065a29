// Tests of the chart as a whole. Its parts are tested beside their own modules, with the checks in
// chart_checks.tests and caption_checks.tests, and the studies in chart_samples.tests.
import ./caption_checks { expect_no_caption_misleads }
import ./chart_checks { expect_corners, expect_true_to_its_axes, is_at, markers_of, picture_of }
import ./chart_samples {
  Build, Models, Network, Side, Spelling, Tours, Trips, crowd, kestrels, route_to, sketched_study,
  tour_routes, trip_routes,
}
import ./picture { Picture, rounding }
import ./route { Route, Season }
import ./samples { Sketch, example, steady, study_of }
import ./variant { Passengers, Variant }

test "the example is true to its axes" { expect_true_to_its_axes(Study.read(example)) }

test "any study is true to its axes" (
  sketches: (Sketch, Sketch),
  trips: Trips,
  passenger_kg: Build,
) {
  expect_true_to_its_axes(sketched_study(sketches, trip_routes(trips), passenger_kg) else return)
}

test "any study of round trips and seasons is true to its axes" (
  sketches: (Sketch, Sketch),
  tours: Tours,
  passenger_kg: Build,
) {
  expect_true_to_its_axes(sketched_study(sketches, tour_routes(tours), passenger_kg) else return)
}

test "corners and markers can be read off the axes" {
  routes: List<Route> = [
    Route { name: "Near", distance_nm: 500, passengers: 150 },
    Route { name: "Windy", distance_nm: 2_400, headwind_kt: 80 },
    Route { name: "Far", distance_nm: 4_200 },
  ]
  picture = picture_of(study_of([steady()], routes, 90))
  expect_corners(picture, "Steady", [(2_000, 20_000), (3_600, 12_000), (3_600, 0)])
  expect picture.words.any(each => each.text == "Passengers at 90 kg each")

  scales = picture.scales()
  found = markers_of(picture, "Steady")
  expect found.map(marker => marker.is_hollow) == [false, true, true]
  for at, (miles, passengers) in [(500, 180), (3_000, 166), (4_200, 0)] {
    expect is_at(found[at].at, scales.at(miles, passengers * 90))
    expect (found[at].at.y - scales.passengers.pixel(passengers)).abs() <= rounding
  }
}

test "the distance axis stretches a third past the longest ferry range for a route, and no more" {
  for (miles, end) in [(3_600, 4_000), (4_800, 5_000), (4_801, 4_000)] {
    picture = picture_of(study_of([steady()], [route_to(miles)]))
    expect picture.scales().miles.end == end
  }
}

test "the key has a filled marker for a route that's served, and a hollow one for one that isn't" {
  picture = picture_of(Study.read(example))
  for (start, is_hollow) in [("route served", false), ("route falls short", true)] {
    key = picture.words.first_where(each => each.text.starts_with(start)) else panic("no key")
    beside = picture.circles.filter(circle => circle.at.distance(key.at) < 20.0)
    expect beside.map(circle => circle.is_hollow) == [is_hollow]
  }
}

test "a crowded plot says so, and the table still has every route that falls short" {
  var study = Study.read(example)
  expect not chart(study).contains("Not every label fits")

  study.routes = List.filled(60, study.routes[6])
  for edit performance in study.performances {
    performance.services = List.filled(60, performance.services[6])
  }

  svg = chart(study)
  expect svg.contains("Not every label fits")
  expect svg.count(">no flight: tank size<") == 120 and svg.count(">short: tank size<") == 60
}

// A few routes are enough to crowd a plot that's this small.
fn small_chart(study: Study, size: Xy) -> Picture {
  var svg: Html = ""
  whole = frame_for(study, add_legend(edit svg, study, min_width), min_width)
  frame = Frame { ..whole, right: whole.left + size.x, bottom: whole.top + size.y }
  svg.add(frame.axes(study.passenger_kg))
  svg.add(plot(study, frame))
  Picture.read(draw.document(study.title, min_width, frame.bottom + 70.0, svg))
}

test "however crowded the plot, a caption is true of every ring that it speaks for" (
  models: Models,
  network: Network,
  size: (Side, Side),
) {
  study = crowd(models, network)
  expect_no_caption_misleads(small_chart(study, xy(F64(size.0), F64(size.1))), study)
}

test "a name in Cyrillic capitals covers no passenger count, and no corner's label" {
  var variants = kestrels()
  variants.push(Variant { ..variants[2], name: "K-300XR" })
  route = Route { name: "МОСКВА (ШЕРЕМЕТЬЕВО) – ЮЖНО-САХАЛИНСК (ХОМУТОВО)", distance_nm: 3_600 }
  picture = picture_of(study_of(variants, [route]))
  expect picture.has_label([route.name])
  expect picture.collisions() == []
}

test "no words collide, whatever the names are" (
  title: Spelling,
  variant_names: (Spelling, Spelling),
  route_names: (Spelling, Spelling),
  season: Spelling,
) {
  variants: List<Variant> = [
    Variant { ..steady(), name: variant_names.0.name("1") },
    Variant { ..steady(), name: variant_names.1.name("2"), seats: 100 },
  ]
  seasons: List<Season> = [Season { name: season.name("1"), headwind_kt: 20 }, Season { name: "2" }]
  routes: List<Route> = [
    Route { name: route_names.0.name("1"), distance_nm: 2_900, seasons },
    Route { name: route_names.1.name("2"), distance_nm: 3_000 },
  ]
  study = Study { ..study_of(variants, routes), title: title.name("") }
  expect picture_of(study).collisions() == []
}

test "the page is wide enough for any title, and any variant's name in the legend" {
  long = each("W", "Щ", "Ώ").repeat(1_000)
  for study in [
    Study { ..study_of([steady()], []), title: long },
    study_of([Variant { ..steady(), name: long }], []),
  ] {
    expect picture_of(study).collisions() == []
  }
}
