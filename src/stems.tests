// These read the stems, routes' names and wind arrows of finished charts.
import ./chart_checks { is_at, markers_of, picture_of }
import ./chart_samples { route_to }
import ./picture { rounding }
import ./route { Route }
import ./samples { steady, study_of }
import ./variant { Variant }

test "a route's name is on its stem, and its wind arrow leads there from the distance over the ground" {
  routes: List<Route> = [
    Route { name: "Calm", distance_nm: 500 },
    Route { name: "Tailwind", distance_nm: 1_800, headwind_kt: -80 },
    Route { name: "Headwind", distance_nm: 2_400, headwind_kt: 80 },
  ]
  picture = picture_of(study_of([steady()], routes))
  scales = picture.scales()
  for at, marker in markers_of(picture, "Steady") {
    foot = scales.at([500, 1_500, 3_000][at], 0)
    expect picture.lines.any(line => is_at(line.points[0], foot) and line.points[1] == marker.at)
    expect picture.labels_saying([routes[at].name])
      .any(label => (label.middle().x - foot.x).abs() <= 12.0)
  }

  // The first arrow is the key's.
  heads = picture.solids.filter(solid => solid.color == draw.muted)
  expect heads.size == 3
  for at, (ground, air) in [(1_800, 1_500), (2_400, 3_000)] {
    tip = heads[at + 1].points[0]
    tail = xy(scales.miles.pixel(ground), tip.y)
    expect is_at(tip, xy(scales.miles.pixel(air), tip.y))
    expect heads[at + 1].center().distance(tail) < tip.distance(tail)
    expect picture.lines.any(line => {
      line.points.last_items(2) is [from, to] and is_at(from, tail) and to == tip
    })
  }
}

test "a lone route is named, though its marker is where the name would go" {
  route = Route { name: "Southampton – Tenerife", distance_nm: 1_500 }
  expect picture_of(study_of([Variant { ..steady(), seats: 40 }], [route])).has_label([route.name])
}

test "a tailwind's arrow starts at the distance over the ground, though that's past the ferry range" {
  home = Route { name: "Home", distance_nm: 4_200, headwind_kt: -80 }  // 3,500 nm in still air.
  picture = picture_of(study_of([steady()], [home]))
  [(tail, _)] = picture.arrows() else panic("no one arrow")
  expect (tail.x - picture.scales().miles.pixel(4_200)).abs() <= rounding
}

test "a route is marked as off the scale just when it's past the last tick" {
  for miles in [5_000, 5_001] {
    picture = picture_of(study_of([steady()], [route_to(4_800), route_to(miles)]))
    expect picture.has_label(["To 4800"])
    expect picture.has_label([
      if miles > 5_000 { "To {miles} (off the scale)" } else { "To {miles}" },
    ])
  }
}

test "a stem that variants share is marked if it's off the scale for any of them" {
  slow = Variant { ..steady(), name: "Slow", cruise_kt: 200 }
  windy = Route { name: "Windy", distance_nm: 3_745, headwind_kt: 100 }  // 4,994 or 7,490 nm.
  picture = picture_of(study_of([steady(), slow], [route_to(4_800), windy]))
  expect picture.has_label(["Windy (off the scale)"])
}
