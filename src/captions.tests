// These read the captions of finished charts.
import ./caption_checks { caption_lines, expect_captions, expect_no_caption_misleads }
import ./chart_checks { expect_true_to_its_axes, is_at, markers_of, picture_of, true_place }
import ./chart_samples { Neighbors, kestrels, neighboring_routes, route_to, seated }
import ./route { Route }
import ./samples { Sketch, example, monthly_route, steady, study_of, tied_route, with_runways }
import ./units { Miles }
import ./variant { Variant }

test "the plot names each route of the example, and what stops it" {
  study = Study.read(example)
  picture = picture_of(study)
  for route in study.routes { expect picture.has_label([route.name]) }
  for performance in study.performances {
    for service in performance.services.filter(service => service.falls_short()) {
      figures = service.figures()
      count = if not figures.has_flight() {
        "no flight"
      } else {
        "{figures.passengers} of {figures.wanted}"
      }

      expect picture.has_label([count, service.causes_in_words()])
    }
  }
}

test "the example's captions need no names, and few are on a line or across a boundary" {
  study = Study.read(example)
  picture = picture_of(study)
  captions = picture.captions()
  expect captions.all(caption => study.routes.all(route => not caption.text().has(route.name)))
  expect captions.size == 28 and captions.count(caption => caption.led_from is not none) <= 9

  boundaries = study.performances.map(each => picture.boundary_of(each.variant.name))
  crossed = captions.filter(caption => {
    caption.lines.any(words => boundaries.any(line => words.is_crossed_by(line)))
  })

  expect crossed.size <= 1
}

test "a caption names the limits and legs as the result does, on as many lines as that takes" {
  expect picture_of(study_of([with_runways()], [tied_route()])).has_label([
    "150 of 180",
    "takeoff weight (winter out, winter back)",
    "+ departure runway (summer out)",
  ])

  months = List.filled_by(11, at => "Month {at + 1} out").join(", ")
  captions = picture_of(study_of([steady()], [monthly_route()])).captions()
  expect captions.map(caption => caption.text().join(" ")) == ["no flight tank size ({months})"]
}

test "a plain route's caption stays on one line, however long it is" {
  nowhere = Route {
    name: "Nowhere",
    distance_nm: 7_000,
    departure_runway_m: 1,
    arrival_runway_m: 1,
  }

  expect picture_of(study_of([with_runways()], [nowhere]))
    .has_label(["no flight", "takeoff weight + tank size + departure runway + arrival runway"])
}

test "a lone route in the plot's corner is labeled with what stops it" {
  route = Route { name: "Dublin – Sydney", distance_nm: 9_300 }
  picture = picture_of(study_of([Variant { ..steady(), tank_kg: 29_000 }], [route]))
  expect picture.has_label(["no flight", "takeoff weight + tank size"])
}

test "four routes that are off the scale all have room for their long captions" {
  first = Sketch {
    payload: 1,
    landing: 0,
    takeoff: 2,
    tank: 13,
    first_row: 0,
    burn_rises: (5, 0),
    reserves: (13, 0, 2, 15),
    allowances: (4, 0),
  }

  second = Sketch { ..first, payload: 8, burn_rises: (1, 15), allowances: (0, 0) }
  variants: List<Variant> = [
    first.variant(),
    Variant { ..second.variant(), name: "Second", cruise_kt: 150 },
  ]
  routes = [(713, 2), (725, 0), (652, 13), (629, 40)].map(((miles, headwind_kt)) => Route {
    ..route_to(miles),
    headwind_kt,
  })

  expect_true_to_its_axes(study_of(variants, routes, 1))
}

test "two routes on one stem say which caption is whose" {
  routes: List<Route> = [
    Route { name: "Charter", distance_nm: 1_000, passengers: 200 },
    Route { name: "Scheduled", distance_nm: 1_000, passengers: 190 },
  ]
  picture = picture_of(study_of([steady()], routes))
  expect picture.has_label(["Charter", "180 of 200", "seats"])
  expect picture.has_label(["Scheduled", "180 of 190", "seats"])
}

test "routes with the same captions are named if different variants' rings share their place" {
  // The second route's third marker is just too far off to be drawn with the rest.
  study = study_of(seated([180, 180, 179]), [route_to(1_000), route_to(1_015)])
  picture = picture_of(study)
  expect markers_of(picture, "Model 1").size == 1 and markers_of(picture, "Model 3").size == 2
  in_black = picture.captions().filter(each => each.color() == draw.ink)
  expect in_black.map(each => each.text()) == [["To 1000", "180"], ["To 1015", "180"]]
}

test "a caption isn't written where it reads as its neighbor's" {
  (alpha, bravo) = each(
    (
      Route { name: "Alpha", distance_nm: 3_056, passengers: 190, arrival_runway_m: 1_512 },
      Route { name: "Bravo", distance_nm: 2_874, passengers: 140 },
    ),
    (
      Route { name: "Alpha", distance_nm: 3_560, passengers: 190 },
      Route { name: "Bravo", distance_nm: 3_720 },
    ),
  )
  study = study_of([kestrels()[2]], [alpha, bravo])
  picture = picture_of(study)
  for at, service in study.performances[0].services {
    caption = picture.captions().first_where(each => each.text().has(caption_lines(service)[0]))
      else panic("no caption")
    if caption.text().has(study.routes[at].name) { continue }
    point = caption.led_from else caption.middle()
    nearest = picture.circles.min_by(circle => circle.at.distance(point)) else panic("no markers")
    expect is_at(nearest.at, true_place(picture.scales(), study, service.figures()))
  }
}

test "no caption reads as a neighboring route's" (neighbors: Neighbors, has_rival: Bool) {
  var variants: List<Variant> = [with_runways()]
  if has_rival {
    variants.push(Variant { ..with_runways(), name: "Small", seats: 150 })
  }

  study = study_of(variants, neighboring_routes(neighbors))
  picture = picture_of(study)
  expect_captions(picture, study)
  expect_no_caption_misleads(picture, study)
}

test "a seventh variant's caption can't be taken for the first's, whose color it has" {
  study = study_of(seated([180, 160, 140, 120, 100, 80, 60]), [route_to(1_000)])
  expect picture_of(study).has_label(["Model 7", "60"])
}

test "two pairs of variants in one place don't both get a black caption" {
  picture = picture_of(study_of(seated([180, 180, 179, 179]), [route_to(1_000)]))
  expect picture.captions().count(caption => caption.color() == draw.ink) <= 1
}

test "on a crowded plot, a black caption doesn't blame the K-300LR's tanks" {
  routes = List.filled_by(30, at => Route {
    name: "Dublin – {at + 1}",
    distance_nm: Miles(3_000 + 30 * at),
    departure_runway_m: 1_250,
  })

  study = study_of(kestrels(), routes)
  picture = picture_of(study)
  expect picture.words.any(each => each.text.starts_with("Not every label fits"))
  for route in routes {
    captions = picture.captions().filter(each => each.text()[0] == route.name)
    in_black = captions.filter(each => each.color() == draw.ink).flat_map(each => each.text())
    expect not in_black.has("tank size + departure runway")
      or captions.any(each => each.color() == picture.color_of("K-300LR"))
  }

  expect_no_caption_misleads(picture, study)
}
