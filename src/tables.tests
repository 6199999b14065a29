import ./chart_checks { expect_route_table, picture_of }
import ./chart_samples { route_to }
import ./route { Season }
import ./samples { example, monthly_route, study_of, tied_route, with_runways }
import ./variant { Variant }

fn words(row: [Cell]) -> List<Text> {
  row.map(cell => "{cell.main.words} | {cell.notes.map(line => line.words[..]).join(" | ")}")
}

test "a variant's row names each edge, and the corner where it ends" {
  expect words(edges(Study.read(example)).rows[0]) == [
    "K-200 | 144 seats, 447 kt",
    "zero-fuel weight | to 2,161 nm with 17,000 kg",
    "takeoff weight | to 3,120 nm with 12,903 kg",
    "tank size | to 3,719 nm with 0 kg",
  ]
}

test "a route's row has each variant's passengers, and what stops it" {
  rows = routes(Study.read(example)).rows
  expect words(rows[5]) == [
    "Dublin – Minneapolis | 3,240 nm, 50 kt headwind, wants 140",
    "14 passengers, 3,649 nm in still air | short: tank size",
    "0 passengers, 3,645 nm in still air | no flight: tank size",
    "168 passengers, 3,645 nm in still air | served",
  ]
  expect rows[0][0].notes[0].words == "300 nm, lands in 1,350 m"
  expect rows[2][0].notes[0].words == "1,530 nm, 30 kt headwind, takes off in 1,750 m"
  expect rows[3][0].notes[0].words == "2,600 nm, 45 kt tailwind"
}

test "a row says whether its route is a round trip, and gives its seasons and tightest leg" {
  island = Route {
    name: "Island",
    distance_nm: 1_500,
    headwind_kt: -20,
    arrival_runway_m: 1_500,
    round_trip: true,
  }

  ski = Route {
    name: "Ski",
    distance_nm: 500,
    headwind_kt: 30,
    passengers: 150,
    seasons: [
      Season { name: "winter", arrival_runway_m: 1_300 },
      Season { name: "spring", headwind_kt: 0 },
    ],
  }

  given = Route {
    name: "Given",
    distance_nm: 2_100,
    headwind_kt: 50,
    return_headwind_kt: 0,
    round_trip: true,
  }

  rows = routes(study_of([with_runways()], [tied_route(), island, ski, given])).rows
  expect rows.flat_map(row => words(row)) == [
    "Tie | 2,625 nm, round trip | winter: 50 kt headwind, 50 kt headwind back | summer: takes off in 2,318 m",
    "150 passengers, 3,000 nm in still air | short: takeoff weight (winter out, winter back) + departure runway (summer out) | tightest leg: winter out",
    "Island | 1,500 nm, round trip, 20 kt tailwind, lands in 1,500 m, 20 kt headwind back",
    "121 passengers, 1,579 nm in still air | short: departure runway (back) | tightest leg: back",
    "Ski | 500 nm, one way, wants 150 | winter: 30 kt headwind, lands in 1,300 m | spring: no wind",
    "140 passengers, 541 nm in still air | short: arrival runway (winter) | tightest leg: winter",
    "Given | 2,100 nm, round trip, 50 kt headwind, no wind back",
    "180 passengers, 2,400 nm in still air | served | tightest leg: out",
  ]
}

test "a season's line says what it wants only if it gives a number" {
  coast = Route {
    name: "Coast",
    distance_nm: 2_800,
    passengers: 170,
    seasons: [
      Season { name: "winter", headwind_kt: 50, passengers: 130 },
      Season { name: "summer" },
      Season { name: "closed", passengers: 0 },
    ],
  }

  fair = Route {
    name: "Fair",
    distance_nm: 500,
    headwind_kt: 20,
    round_trip: true,
    seasons: [Season { name: "peak", passengers: 1_200 }],
  }

  expect routes(study_of([with_runways()], [coast, fair])).rows.flat_map(row => words(row)) == [
    "Coast | 2,800 nm, one way, wants 170 | winter: 50 kt headwind, wants 130 | summer: no wind | closed: no wind, wants 0",
    "140 passengers, 3,200 nm in still air | short: takeoff weight (summer) | tightest leg: winter",
    "Fair | 500 nm, round trip | peak: 20 kt headwind, 20 kt tailwind back, wants 1,200",
    "180 passengers, 527 nm in still air | short: seats | tightest leg: peak out",
  ]
}

test "the example's K-300LR takes every seat to Florence, but can't bring them all home" {
  study = Study.read(example)
  expect study.performances[2].services[7].legs.map(each => each.verdict.figures.passengers)
    == [172, 130]
  expect words(routes(study).rows[7])[3]
    == "130 passengers, 900 nm in still air | short: departure runway (back) | tightest leg: back"
}

test "the example's K-300LR serves Calgary, since winter wants fewer than summer" {
  rows = routes(Study.read(example)).rows
  expect words(rows[9])[0]
    == "Dublin – Calgary | 3,560 nm, one way, wants 170 | winter: 45 kt headwind, wants 130 | summer: 5 kt headwind"
  expect words(rows[9])[3]
    == "145 passengers, 3,956 nm in still air | served | tightest leg: winter"
}

test "a column has room for a season's name if each letter turns out a whole em wide" {
  // The Armenian letter's width is only a guess. The Cyrillic one was measured, but is padded too.
  seasons: List<Season> = [Season { name: each("Ա", "Щ").repeat(40) }]
  study = study_of([with_runways()], [Route { name: "Hop", distance_nm: 500, seasons }])
  expect routes(study).column_widths().all(width => width > 40.0 * note_font.size + gap)
}

test "only the lines that name seasons are padded" {
  seasons: List<Season> = [Season { name: "Щ", headwind_kt: 50 }, Season { name: "dry" }]
  study =
    study_of([with_runways()], [Route { name: "Щ", distance_nm: 3_500, passengers: 1, seasons }])
  lines = routes(study).rows[0].flat_map(cell => [cell.main] + cell.notes)
  expect lines.filter(line => line.padding > 0.0).map(line => line.words)
    == ["Щ: 50 kt headwind", "no flight: tank size (Щ)", "tightest leg: Щ"]
}

test "nothing in the table of routes runs into the next column or row, or off the page" {
  wordy = Season { name: "The long, wet season ".repeat(each(1, 12)).trim(), headwind_kt: 80 }
  routes: List<Route> = [
    tied_route(),
    monthly_route(),
    Route { ..route_to(3_000), round_trip: true, seasons: [wordy, Season { name: "dry" }] },
    route_to(500),
  ]
  study =
    study_of([with_runways(), Variant { ..with_runways(), name: "Small", seats: 100 }], routes)
  picture = picture_of(study)
  expect_route_table(picture, study)
  expect picture.cell("Monthly", "Route").size == 14

  heading = picture.words.last_where(each => each.text == "Route") else panic("no table")
  in_table = picture.words.filter(each => each.at.y >= heading.at.y)
  for words in in_table {
    next_column =
      in_table.map(other => other.at.x).filter(x => x > words.at.x).min() else picture.page.x
    next_line =
      in_table.map(other => other.at.y).filter(y => y > words.at.y).min() else picture.page.y
    expect words.at.x + words.font.width(words.text) + 20.0 <= next_column
    expect words.at.y + words.font.size <= next_line
  }
}
