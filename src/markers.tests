import ./caption_checks { expect_captions, expect_no_caption_misleads }
import ./captions { wording_for }
import ./chart_checks { expect_markers, is_at, markers_of, picture_of }
import ./chart_samples { Fleet, Rivals, heap, route_to, seated }
import ./draw { xy }
import ./frame { Axis }
import ./picture { rounding }
import ./route { Route, Season }
import ./runway
import ./samples { example, steady, study_of, with_runways }
import ./stems { stems }
import ./variant { Passengers, Variant }

// One pixel is one mile or one kilogram.
const plain_frame = Frame {
  left: 0.0,
  top: -32_768.0,
  right: 4_096.0,
  bottom: 0.0,
  miles: Axis { step: 1, end: 4_096 },
  payload: Axis { step: 1, end: 32_768 },
}

fn captioned_places(route: Size) -> List<(Xy, List<Text>)> {
  study = Study.read(example)
  clusters(study, plain_frame).filter(cluster => cluster.route == route).flat_map(cluster => {
    cluster.markers.map(marker => (cluster.at, wording_for(study, route, marker.variant)))
  })
}

test "a marker stands at the still-air distance, and at the weight of its passengers" {
  expect captioned_places(4) == [
    (xy(3_004.0, -13_300.0), ["133 of 144", "takeoff weight"]),
    (xy(3_000.0, -14_700.0), ["147 of 192", "tank size"]),
    (xy(3_000.0, -17_200.0), ["172"]),
  ]
}

test "a route that can't be flown sits on the axis, and one past its end says so" {
  expect captioned_places(6)[0] == (xy(4_096.0, 0.0), ["no flight", "tank size"])
  study = Study.read(example)
  names = stems(study, clusters(study, plain_frame), plain_frame).map(stem => stem.name)
  expect names.size == 10 and names[6] == "Dublin – Seattle (off the scale)"
}

test "a route that's served doesn't hide one that falls short in the same place" {
  routes: List<Route> = [
    Route { name: "Charter", distance_nm: 1_000, passengers: 200 },
    Route { name: "Scheduled", distance_nm: 1_000, passengers: 150 },
  ]
  picture = picture_of(study_of([steady()], routes))
  expect markers_of(picture, "Steady").any(marker => marker.is_hollow and picture.shows(marker))
}

test "five variants that fall short in one place still look hollow" {
  picture = picture_of(study_of(seated([180; 5]), [route_to(3_000)]))
  expect picture.circles.all(circle => picture.shows(circle))
}

test "markers in a heap can all be read" (fleet: Fleet, rivals: Rivals) {
  study = heap(fleet, rivals)
  picture = picture_of(study)
  expect_markers(picture, study)
  expect_captions(picture, study)
  expect_no_caption_misleads(picture, study)
}

test "a round trip has one marker for each variant, with its tightest leg's stem and wind" {
  // A lacks the runway to come back in the tailwind. B has it, and is held down by the headwind
  // out.
  first = Variant { ..with_runways(), name: "A" }
  second = Variant {
    ..first,
    name: "B",
    takeoff_runway: [runway.Row { length_m: 1_500, weight_kg: 72_000 }],
  }

  island = Route {
    name: "Island",
    distance_nm: 2_400,
    headwind_kt: 80,
    arrival_runway_m: 1_700,
    round_trip: true,
  }

  picture = picture_of(study_of([first, second], [island]))
  scales = picture.scales()
  expect picture.arrows().size == 2
  for (variant, miles, caption) in [
    ("A", 2_000, ["120 of 180", "departure runway (back)"]),
    ("B", 3_000, ["150 of 180", "takeoff weight (out)"]),
  ] {
    [marker] = markers_of(picture, variant) else panic("no one marker")
    expect marker.is_hollow
      and is_at(marker.at, scales.at(miles, if variant == "A" { 12_000 } else { 15_000 }))
    expect picture.says(caption.map(line => copy line), marker.at, marker.color)
    expect picture.arrows().any(((tail, tip)) => {
      (tail.x - scales.miles.pixel(2_400)).abs() <= rounding and tip.x == marker.at.x
    })
  }
}

test "a marker goes by its tightest leg's number, but is hollow if any leg falls short" {
  // Winter carries 140, and summer 160.
  for (winter, summer, is_hollow, caption) in [
    (130, 160, false, "140"),
    (141, 160, true, "140 of 141|takeoff weight (winter)"),
    (141, 170, true, "140 of 141|takeoff weight (winter)"),
    (130, 170, true, "140, short on another leg|takeoff weight (summer)"),
  ] {
    seasons: List<Season> = [
      Season { name: "winter", headwind_kt: 50, passengers: Passengers(winter) },
      Season { name: "summer", passengers: Passengers(summer) },
    ]
    picture = picture_of(study_of([steady()], [Route { ..route_to(2_800), seasons }]))
    [marker] = markers_of(picture, "Steady") else panic("no one marker")
    expect marker.is_hollow == is_hollow and is_at(marker.at, picture.scales().at(3_200, 14_000))
    expect picture.says(caption.split('|').map(line => copy line), marker.at, marker.color)
  }
}
