import unicode
import ./burn { Row }
import ./caption_checks { caption_lines, expect_captions, expect_no_caption_misleads }
import ./chart_checks {
  expect_corners, expect_markers, expect_route_table, expect_true_to_its_axes, is_at, markers_of,
  picture_of, true_place,
}
import ./chart_samples {
  Build, Fleet, Models, Neighbors, Network, Rivals, Side, Spelling, Tours, Trips, crowd, heap,
  kestrels, neighboring_routes, route_to, seated, sketched_study, tour_routes, trip_routes,
}
import ./picture { Picture, rounding }
import ./route { Route, Season }
import ./ruler
import ./runway
import ./samples { Sketch, monthly_route, steady, study_of, tied_route, with_runways }
import ./units { Miles }
import ./variant { Passengers, Variant }

const example: [u8] = embed "../examples/kestrel.json"

test "the plot names every edge and corner of the example" {
  picture = picture_of(Study.read(example))
  for limit in ["zero-fuel weight", "takeoff weight", "tank size"] {
    expect picture.labels_saying([limit]).size >= 3
  }

  expect picture.has_label(["landing weight"]) and picture.has_label(["3,120 nm", "12,903 kg"])
  expect picture.labels.count(label => label.text()[0].ends_with(" nm")) == 10
}

test "the plot names each route of the example, and what stops it" {
  study = Study.read(example)
  picture = picture_of(study)
  for route in study.routes { expect picture.has_label([route.name]) }
  for performance in study.performances {
    for service in performance.services.filter(service => service.falls_short()) {
      verdict = service.figures()
      count = if verdict.allowance.payload is none {
        "no flight"
      } else {
        "{verdict.passengers} of {verdict.wanted}"
      }

      expect picture.has_label([count, service.stopped_by()])
    }
  }
}

test "a crowded plot says so, and the table still has every route that falls short" {
  var study = Study.read(example)
  expect not chart(study).contains("Not every label fits")

  study.routes = List.filled(60, study.routes[6])
  for edit performance in study.performances {
    performance.services = List.filled(60, performance.services[6])
  }

  svg = chart(study)
  expect svg.contains("Not every label fits")
  expect svg.count(">no flight: tank size<") == 120 and svg.count(">short: tank size<") == 60
}

test "corners and markers can be read off the axes" {
  routes: List<Route> = [
    Route { name: "Near", distance_nm: 500, passengers: 150 },
    Route { name: "Windy", distance_nm: 2_400, headwind_kt: 80 },
    Route { name: "Far", distance_nm: 4_200 },
  ]
  picture = picture_of(study_of([steady()], routes, 90))
  expect_corners(picture, "Steady", [(2_000, 20_000), (3_600, 12_000), (3_600, 0)])
  expect picture.words.any(each => each.text == "Passengers at 90 kg each")

  scales = picture.scales()
  found = markers_of(picture, "Steady")
  expect found.map(marker => marker.is_hollow) == [false, true, true]
  for at, (miles, passengers) in [(500, 180), (3_000, 166), (4_200, 0)] {
    expect is_at(found[at].at, scales.at(miles, passengers * 90))
    expect (found[at].at.y - scales.passengers.pixel(passengers)).abs() <= rounding
  }
}

test "a route's name is on its stem, and its wind arrow leads there from the distance over the ground" {
  routes: List<Route> = [
    Route { name: "Calm", distance_nm: 500 },
    Route { name: "Tailwind", distance_nm: 1_800, headwind_kt: -80 },
    Route { name: "Headwind", distance_nm: 2_400, headwind_kt: 80 },
  ]
  picture = picture_of(study_of([steady()], routes))
  scales = picture.scales()
  for at, marker in markers_of(picture, "Steady") {
    foot = scales.at([500, 1_500, 3_000][at], 0)
    expect picture.lines.any(line => is_at(line.points[0], foot) and line.points[1] == marker.at)
    expect picture.labels_saying([routes[at].name])
      .any(label => (label.middle().x - foot.x).abs() <= 12.0)
  }

  // The first arrow is the key's.
  heads = picture.solids.filter(solid => solid.color == draw.muted)
  expect heads.size == 3
  for at, (ground, air) in [(1_800, 1_500), (2_400, 3_000)] {
    tip = heads[at + 1].points[0]
    tail = xy(scales.miles.pixel(ground), tip.y)
    expect is_at(tip, xy(scales.miles.pixel(air), tip.y))
    expect heads[at + 1].center().distance(tail) < tip.distance(tail)
    expect picture.lines.any(line => {
      line.points.last_items(2) is [from, to] and is_at(from, tail) and to == tip
    })
  }
}

test "a tailwind's arrow starts at the distance over the ground, though that's past the ferry range" {
  home = Route { name: "Home", distance_nm: 4_200, headwind_kt: -80 }  // 3,500 nm in still air.
  picture = picture_of(study_of([steady()], [home]))
  [(tail, _)] = picture.arrows() else panic("no one arrow")
  expect (tail.x - picture.scales().miles.pixel(4_200)).abs() <= rounding
}

test "the key has a filled marker for a route that's served, and a hollow one for one that isn't" {
  picture = picture_of(Study.read(example))
  for (start, is_hollow) in [("route served", false), ("route falls short", true)] {
    key = picture.words.first_where(each => each.text.starts_with(start)) else panic("no key")
    beside = picture.circles.filter(circle => circle.at.distance(key.at) < 20.0)
    expect beside.map(circle => circle.is_hollow) == [is_hollow]
  }
}

test "the example is true to its axes" { expect_true_to_its_axes(Study.read(example)) }

test "any study is true to its axes" (
  sketches: (Sketch, Sketch),
  trips: Trips,
  passenger_kg: Build,
) {
  expect_true_to_its_axes(sketched_study(sketches, trip_routes(trips), passenger_kg) else return)
}

test "any study of round trips and seasons is true to its axes" (
  sketches: (Sketch, Sketch),
  tours: Tours,
  passenger_kg: Build,
) {
  expect_true_to_its_axes(sketched_study(sketches, tour_routes(tours), passenger_kg) else return)
}

test "the example's captions need no names, and few are on a line or across a boundary" {
  study = Study.read(example)
  picture = picture_of(study)
  captions = picture.captions()
  expect captions.all(caption => study.routes.all(route => not caption.text().has(route.name)))
  expect captions.size == 28 and captions.count(caption => caption.led_from is not none) <= 9

  boundaries = study.performances.map(each => picture.boundary_of(each.variant.name))
  crossed = captions.filter(caption => {
    caption.lines.any(words => boundaries.any(line => words.is_crossed_by(line)))
  })

  expect crossed.size <= 1
}

test "the line follows a sheer drop in the middle of an edge" {
  // Where the burn doesn't change with weight, leaving payload behind gains no range on full tanks.
  burn: List<Row> = [
    Row { weight_kg: 40_000, kg_per_hour: 1_500 },
    Row { weight_kg: 47_000, kg_per_hour: 2_000 },
    Row { weight_kg: 72_000, kg_per_hour: 2_000 },
  ]
  expect_true_to_its_axes(study_of([Variant { ..steady(), burn }], []))
}

test "a variant with no room for payload is a line along the axis" {
  flat = Variant { ..steady(), name: "Flat", max_zero_fuel_kg: 40_000 }
  here = Route { name: "Here", distance_nm: 0 }
  expect_true_to_its_axes(study_of([steady(), flat], [here, here]))
}

test "the line follows a light aircraft's rounded payloads" {
  sketch = Sketch {
    payload: 1,
    landing: 0,
    takeoff: 0,
    tank: 1,
    first_row: 19,
    burn_rises: (15, 0),
    reserves: (0, 0, 0, 0),
    allowances: (0, 0),
  }

  expect_true_to_its_axes(study_of([sketch.variant()], []))
}

test "an edge's name doesn't cut across its bends" {
  stepped = Sketch {
    payload: 2,
    landing: 0,
    takeoff: 1,
    tank: 9,
    first_row: 0,
    burn_rises: (10, 0),
    reserves: (35, 20, 38, 12),
    allowances: (0, 0),
  }

  farther = Variant {
    ..stepped.variant(),
    name: "Farther",
    max_zero_fuel_kg: 1_000,
    cruise_kt: 150,
  }

  expect_true_to_its_axes(study_of([stepped.variant(), farther], []))
}

test "the distance axis stretches a third past the longest ferry range for a route, and no more" {
  for (miles, end) in [(3_600, 4_000), (4_800, 5_000), (4_801, 4_000)] {
    picture = picture_of(study_of([steady()], [route_to(miles)]))
    expect picture.scales().miles.end == end
  }
}

test "a route is marked as off the scale just when it's past the last tick" {
  for miles in [5_000, 5_001] {
    picture = picture_of(study_of([steady()], [route_to(4_800), route_to(miles)]))
    expect picture.has_label(["To 4800"])
    expect picture.has_label([
      if miles > 5_000 { "To {miles} (off the scale)" } else { "To {miles}" },
    ])
  }
}

test "a stem that variants share is marked if it's off the scale for any of them" {
  slow = Variant { ..steady(), name: "Slow", cruise_kt: 200 }
  windy = Route { name: "Windy", distance_nm: 3_745, headwind_kt: 100 }  // 4,994 or 7,490 nm.
  picture = picture_of(study_of([steady(), slow], [route_to(4_800), windy]))
  expect picture.has_label(["Windy (off the scale)"])
}

test "a lone route is named, though its marker is where the name would go" {
  route = Route { name: "Southampton – Tenerife", distance_nm: 1_500 }
  expect picture_of(study_of([Variant { ..steady(), seats: 40 }], [route])).has_label([route.name])
}

test "a lone route in the plot's corner is labeled with what stops it" {
  route = Route { name: "Dublin – Sydney", distance_nm: 9_300 }
  picture = picture_of(study_of([Variant { ..steady(), tank_kg: 29_000 }], [route]))
  expect picture.has_label(["no flight", "takeoff weight + tank size"])
}

test "four routes that are off the scale all have room for their long captions" {
  first = Sketch {
    payload: 1,
    landing: 0,
    takeoff: 2,
    tank: 13,
    first_row: 0,
    burn_rises: (5, 0),
    reserves: (13, 0, 2, 15),
    allowances: (4, 0),
  }

  second = Sketch { ..first, payload: 8, burn_rises: (1, 15), allowances: (0, 0) }
  variants: List<Variant> = [
    first.variant(),
    Variant { ..second.variant(), name: "Second", cruise_kt: 150 },
  ]
  routes = [(713, 2), (725, 0), (652, 13), (629, 40)].map(((miles, headwind_kt)) => Route {
    ..route_to(miles),
    headwind_kt,
  })

  expect_true_to_its_axes(study_of(variants, routes, 1))
}

test "a route that's served doesn't hide one that falls short in the same place" {
  routes: List<Route> = [
    Route { name: "Charter", distance_nm: 1_000, passengers: 200 },
    Route { name: "Scheduled", distance_nm: 1_000, passengers: 150 },
  ]
  picture = picture_of(study_of([steady()], routes))
  expect markers_of(picture, "Steady").any(marker => marker.is_hollow and picture.shows(marker))
}

test "five variants that fall short in one place still look hollow" {
  picture = picture_of(study_of(seated([180; 5]), [route_to(3_000)]))
  expect picture.circles.all(circle => picture.shows(circle))
}

test "two routes on one stem say which caption is whose" {
  routes: List<Route> = [
    Route { name: "Charter", distance_nm: 1_000, passengers: 200 },
    Route { name: "Scheduled", distance_nm: 1_000, passengers: 190 },
  ]
  picture = picture_of(study_of([steady()], routes))
  expect picture.has_label(["Charter", "180 of 200", "seats"])
  expect picture.has_label(["Scheduled", "180 of 190", "seats"])
}

test "a caption isn't written where it reads as its neighbor's" {
  (alpha, bravo) = each(
    (
      Route { name: "Alpha", distance_nm: 3_056, passengers: 190, arrival_runway_m: 1_512 },
      Route { name: "Bravo", distance_nm: 2_874, passengers: 140 },
    ),
    (
      Route { name: "Alpha", distance_nm: 3_560, passengers: 190 },
      Route { name: "Bravo", distance_nm: 3_720 },
    ),
  )
  study = study_of([kestrels()[2]], [alpha, bravo])
  picture = picture_of(study)
  for at, service in study.performances[0].services {
    caption = picture.captions().first_where(each => each.text().has(caption_lines(service)[0]))
      else panic("no caption")
    if caption.text().has(study.routes[at].name) { continue }
    point = caption.led_from else caption.middle()
    nearest = picture.circles.min_by(circle => circle.at.distance(point)) else panic("no markers")
    expect is_at(nearest.at, true_place(picture.scales(), study, service.figures()))
  }
}

test "a seventh variant's caption can't be taken for the first's, whose color it has" {
  study = study_of(seated([180, 160, 140, 120, 100, 80, 60]), [route_to(1_000)])
  expect picture_of(study).has_label(["Model 7", "60"])
}

test "two pairs of variants in one place don't both get a black caption" {
  picture = picture_of(study_of(seated([180, 180, 179, 179]), [route_to(1_000)]))
  expect picture.captions().count(caption => caption.color() == draw.ink) <= 1
}

test "on a crowded plot, a black caption doesn't blame the K-300LR's tanks" {
  routes = List.filled_by(30, at => Route {
    name: "Dublin – {at + 1}",
    distance_nm: Miles(3_000 + 30 * at),
    departure_runway_m: 1_250,
  })

  study = study_of(kestrels(), routes)
  picture = picture_of(study)
  expect picture.words.any(each => each.text.starts_with("Not every label fits"))
  for route in routes {
    captions = picture.captions().filter(each => each.text()[0] == route.name)
    in_black = captions.filter(each => each.color() == draw.ink).flat_map(each => each.text())
    expect not in_black.has("tank size + departure runway")
      or captions.any(each => each.color() == picture.color_of("K-300LR"))
  }

  expect_no_caption_misleads(picture, study)
}

test "markers in a heap can all be read" (fleet: Fleet, rivals: Rivals) {
  study = heap(fleet, rivals)
  picture = picture_of(study)
  expect_markers(picture, study)
  expect_captions(picture, study)
  expect_no_caption_misleads(picture, study)
}

test "routes with the same captions are named if different variants' rings share their place" {
  // The second route's third marker is just too far off to be drawn with the rest.
  study = study_of(seated([180, 180, 179]), [route_to(1_000), route_to(1_015)])
  picture = picture_of(study)
  expect markers_of(picture, "Model 1").size == 1 and markers_of(picture, "Model 3").size == 2
  in_black = picture.captions().filter(each => each.color() == draw.ink)
  expect in_black.map(each => each.text()) == [["To 1000", "180"], ["To 1015", "180"]]
}

test "no caption reads as a neighboring route's" (neighbors: Neighbors, has_rival: Bool) {
  var variants: List<Variant> = [with_runways()]
  if has_rival {
    variants.push(Variant { ..with_runways(), name: "Small", seats: 150 })
  }

  study = study_of(variants, neighboring_routes(neighbors))
  picture = picture_of(study)
  expect_captions(picture, study)
  expect_no_caption_misleads(picture, study)
}

// A few routes are enough to crowd a plot that's this small.
fn small_chart(study: Study, size: Xy) -> Picture {
  var svg: Html = ""
  whole = frame_for(study, add_legend(edit svg, study, min_width), min_width)
  frame = Frame { ..whole, right: whole.left + size.x, bottom: whole.top + size.y }
  svg.add(frame.axes(study.passenger_kg))
  svg.add(plot(study, frame))
  Picture.read(draw.document(study.title, min_width, frame.bottom + 70.0, svg))
}

test "however crowded the plot, a caption is true of every ring that it speaks for" (
  models: Models,
  network: Network,
  size: (Side, Side),
) {
  study = crowd(models, network)
  expect_no_caption_misleads(small_chart(study, xy(F64(size.0), F64(size.1))), study)
}

test "a round trip has one marker for each variant, with its tightest leg's stem and wind" {
  // A lacks the runway to come back in the tailwind. B has it, and is held down by the headwind
  // out.
  first = Variant { ..with_runways(), name: "A" }
  second = Variant {
    ..first,
    name: "B",
    takeoff_runway: [runway.Row { length_m: 1_500, weight_kg: 72_000 }],
  }

  island = Route {
    name: "Island",
    distance_nm: 2_400,
    headwind_kt: 80,
    arrival_runway_m: 1_700,
    round_trip: true,
  }

  picture = picture_of(study_of([first, second], [island]))
  scales = picture.scales()
  expect picture.arrows().size == 2
  for (variant, miles, caption) in [
    ("A", 2_000, ["120 of 180", "departure runway (back)"]),
    ("B", 3_000, ["150 of 180", "takeoff weight (out)"]),
  ] {
    [marker] = markers_of(picture, variant) else panic("no one marker")
    expect marker.is_hollow
      and is_at(marker.at, scales.at(miles, if variant == "A" { 12_000 } else { 15_000 }))
    expect picture.says(caption.map(line => copy line), marker.at, marker.color)
    expect picture.arrows().any(((tail, tip)) => {
      (tail.x - scales.miles.pixel(2_400)).abs() <= rounding and tip.x == marker.at.x
    })
  }
}

test "a caption names the limits and legs as the result does, on as many lines as that takes" {
  expect picture_of(study_of([with_runways()], [tied_route()])).has_label([
    "150 of 180",
    "takeoff weight (winter out, winter back)",
    "+ departure runway (summer out)",
  ])

  months = List.filled_by(11, at => "Month {at + 1} out").join(", ")
  captions = picture_of(study_of([steady()], [monthly_route()])).captions()
  expect captions.map(caption => caption.text().join(" ")) == ["no flight tank size ({months})"]
}

test "a marker goes by its tightest leg's number, but is hollow if any leg falls short" {
  // Winter carries 140, and summer 160.
  for (winter, summer, is_hollow, caption) in [
    (130, 160, false, "140"),
    (141, 160, true, "140 of 141|takeoff weight (winter)"),
    (141, 170, true, "140 of 141|takeoff weight (winter)"),
    (130, 170, true, "140, short on another leg|takeoff weight (summer)"),
  ] {
    seasons: List<Season> = [
      Season { name: "winter", headwind_kt: 50, passengers: Passengers(winter) },
      Season { name: "summer", passengers: Passengers(summer) },
    ]
    picture = picture_of(study_of([steady()], [Route { ..route_to(2_800), seasons }]))
    [marker] = markers_of(picture, "Steady") else panic("no one marker")
    expect marker.is_hollow == is_hollow and is_at(marker.at, picture.scales().at(3_200, 14_000))
    expect picture.says(caption.split('|').map(line => copy line), marker.at, marker.color)
  }
}

test "a plain route's caption stays on one line, however long it is" {
  nowhere = Route {
    name: "Nowhere",
    distance_nm: 7_000,
    departure_runway_m: 1,
    arrival_runway_m: 1,
  }

  expect picture_of(study_of([with_runways()], [nowhere]))
    .has_label(["no flight", "takeoff weight + tank size + departure runway + arrival runway"])
}

test "nothing in the table of routes runs into the next column or row, or off the page" {
  wordy = Season { name: "The long, wet season ".repeat(each(1, 12)).trim(), headwind_kt: 80 }
  routes: List<Route> = [
    tied_route(),
    monthly_route(),
    Route { ..route_to(3_000), round_trip: true, seasons: [wordy, Season { name: "dry" }] },
    route_to(500),
  ]
  study =
    study_of([with_runways(), Variant { ..with_runways(), name: "Small", seats: 100 }], routes)
  picture = picture_of(study)
  expect_route_table(picture, study)
  expect picture.cell("Monthly", "Route").size == 14

  heading = picture.words.last_where(each => each.text == "Route") else panic("no table")
  in_table = picture.words.filter(each => each.at.y >= heading.at.y)
  for words in in_table {
    next_column =
      in_table.map(other => other.at.x).filter(x => x > words.at.x).min() else picture.page.x
    next_line =
      in_table.map(other => other.at.y).filter(y => y > words.at.y).min() else picture.page.y
    expect words.at.x + words.font.width(words.text) + 20.0 <= next_column
    expect words.at.y + words.font.size <= next_line
  }
}

test "a name in Cyrillic capitals covers no passenger count, and no corner's label" {
  var variants = kestrels()
  variants.push(Variant { ..variants[2], name: "K-300XR" })
  route = Route { name: "МОСКВА (ШЕРЕМЕТЬЕВО) – ЮЖНО-САХАЛИНСК (ХОМУТОВО)", distance_nm: 3_600 }
  picture = picture_of(study_of(variants, [route]))
  expect picture.has_label([route.name])
  expect picture.collisions() == []
}

test "the chart leaves room for each letter, with its accent joined to it or typed after it" {
  for font in [Font {}, Font { is_bold: true }] {
    for letter in ruler.letters() {
      for words in ["{letter}", unicode.nfd("{letter}")] {
        expect font.width(words) >= ruler.width(words, font)
      }
    }
  }
}

test "no words collide, whatever the names are" (
  title: Spelling,
  variant_names: (Spelling, Spelling),
  route_names: (Spelling, Spelling),
  season: Spelling,
) {
  variants: List<Variant> = [
    Variant { ..steady(), name: variant_names.0.name("1") },
    Variant { ..steady(), name: variant_names.1.name("2"), seats: 100 },
  ]
  seasons: List<Season> = [Season { name: season.name("1"), headwind_kt: 20 }, Season { name: "2" }]
  routes: List<Route> = [
    Route { name: route_names.0.name("1"), distance_nm: 2_900, seasons },
    Route { name: route_names.1.name("2"), distance_nm: 3_000 },
  ]
  study = Study { ..study_of(variants, routes), title: title.name("") }
  expect picture_of(study).collisions() == []
}

test "the page is wide enough for any title, and any variant's name in the legend" {
  long = each("W", "Щ", "Ώ").repeat(1_000)
  for study in [
    Study { ..study_of([steady()], []), title: long },
    study_of([Variant { ..steady(), name: long }], []),
  ] {
    expect picture_of(study).collisions() == []
  }
}
