// These tests run the real main on a simulated machine.
import server/scenarios { CommandResult, read_file, run_command, write_file }
import ./route { Route, Season }
import ./samples {
  low_tables, runway_table, steady, steady_edges, study_text, tied_route, typed, with_runways,
}
import ./variant { Reserves, Variant }

pub const small_study = """
  \{"passenger_kg": 100,
   "variants": [\{
     "name": "Steady", "empty_kg": 40000, "max_zero_fuel_kg": 60000, "max_landing_kg": 64000,
     "max_takeoff_kg": 72000, "tank_kg": 20000, "seats": 180, "cruise_kt": 400,
     "reserves": \{"fixed_kg": 2000}, "burn": [\{"weight_kg": 72000, "kg_per_hour": 2000}],
     "takeoff_runway": [\{"length_m": 1500, "weight_kg": 65000}]}],
   "routes": [
     \{"name": "Near", "distance_nm": 500, "passengers": 150},
     \{"name": "Windy", "distance_nm": 2400, "headwind_kt": 80},
     \{"name": "Strip", "distance_nm": 2001, "departure_runway_m": 1500},
     \{"name": "Far", "distance_nm": 4000}]}
  """

pub const small_report = """
  Payload and range

  Steady, 180 seats
  {steady_edges}

  Route  Still-air nm  Payload kg  Passengers  Wanted  Result
  Near            500      20,000         180     150  served
  Windy         3,000      15,000         150     180  short: takeoff weight
  Strip         2,001      12,995         129     180  short: departure runway
  Far           4,000           -           0     180  no flight: tank size
  Routes served: 1 of 4

  """

pub fn with_tool(scene: fn()) {
  scenarios.run(main, autostart: false, files: [("study.json", small_study)], scene)
}

pub fn refusal(exit_code: u8, message: Str) -> CommandResult {
  CommandResult { exit_code, stderr: "payload-range: {message}\n" }
}

test "the report is printed or saved" with scenarios {
  with_tool(() => {
    expect run_command("report study.json") == CommandResult { stdout: small_report }
    expect run_command("report - -o out.txt", input: small_study) == CommandResult {}
    expect read_file("out.txt") == small_report
  })
}

test "the chart is printed or saved" with scenarios {
  with_tool(() => {
    svg = run_command("chart study.json").stdout
    expect svg.starts_with("<svg ") and svg.contains(">Steady</text>") and svg.ends_with("</svg>\n")
    expect run_command("chart study.json --out out.svg") == CommandResult {}
    expect read_file("out.svg") == svg
  })
}

test "a file that can't be used is reported" with scenarios {
  with_tool(() => {
    expect run_command("report x") == refusal(2, `"x": no such file or folder`)
    expect run_command("report study.json -o ./study.json")
      == refusal(2, "--out would overwrite the study")
    expect run_command("report study.json -o no/out.txt")
      == refusal(3, `"no/out.txt": no such file or folder`)
    expect read_file("study.json") == small_study
  })
}

pub const past_takeoff_table =
  "departure_runway_m is past the end of takeoff_runway, which stops below max_takeoff_kg"

pub const past_landing_table =
  "arrival_runway_m is past the end of landing_runway, which stops below max_landing_kg"

pub fn expect_both_refuse(source: Str, message: Str) {
  write_file("out", "as it was")
  for command in ["report -", "chart -", "report - -o out", "chart - -o out"] {
    expect run_command(command, input: source) == refusal(1, message)
    expect read_file("out") == "as it was"
  }
}

// `source` comes through a pipe.
pub fn expect_report(source: Str, stdout: Str, command: Str = "report -") {
  expect run_command(command, input: source) == CommandResult { stdout }
}

// For a variant with the steady one's edges. `rows` are the whole route table, and the count.
pub fn expect_routes(variant: Variant, routes: Str, rows: Str) {
  stdout = """
    Payload and range

    {variant.name}, {variant.seats} seats
    {steady_edges}

    {rows}

    """
  expect_report(study_text([variant], routes), stdout)
}

test "a round trip comes back in the reversed wind, or the one that's given" with scenarios {
  routes = """
    \{"name": "East", "distance_nm": 2700, "headwind_kt": -50, "round_trip": true},
    \{"name": "One way", "distance_nm": 2700, "headwind_kt": -50, "round_trip": false},
    \{"name": "Given", "distance_nm": 2100, "headwind_kt": -100, "return_headwind_kt": 50, "round_trip": true},
    \{"name": "Calm", "distance_nm": 3000, "round_trip": true},
    \{"name": "Busy", "distance_nm": 700, "headwind_kt": -50, "passengers": 190, "round_trip": true}
    """
  rows = """
    Route    Still-air nm  Payload kg  Passengers  Wanted  Result
    East            3,086      14,570         145     180  short: takeoff weight (back)
      out           2,400      18,000         180     180  served
      back          3,086      14,570         145     180  short: takeoff weight
    One way         2,400      18,000         180     180  served
    Given           2,400      18,000         180     180  served
      out           1,680      20,000         180     180  served
      back          2,400      18,000         180     180  served
    Calm            3,000      15,000         150     180  short: takeoff weight
      out           3,000      15,000         150     180  short: takeoff weight
      back          3,000      15,000         150     180  short: takeoff weight
    Busy              800      20,000         180     190  short: seats
      out             623      20,000         180     190  short: seats
      back            800      20,000         180     190  short: seats
    Routes served: 2 of 5
    """
  with_tool(() => expect_routes(with_runways(), routes, rows))
}

test "a round trip swaps its runways, and each variant has its own tightest leg" with scenarios {
  nimble = Variant {
    ..with_runways(),
    name: "B",
    seats: 150,
    takeoff_runway: runway_table([(1_000, 62_000), (1_500, 72_000)]),
  }

  routes = """
    \{"name": "Island", "distance_nm": 1500, "departure_runway_m": 2500, "arrival_runway_m": 1500, "round_trip": true},
    \{"name": "Strip", "distance_nm": 500, "arrival_runway_m": 1300, "round_trip": true}
    """
  stdout = """
    Payload and range

    Steady, 180 seats
    {steady_edges}

    Route   Still-air nm  Payload kg  Passengers  Wanted  Result
    Island         1,500      12,500         125     180  short: departure runway (back)
      out          1,500      18,000         180     180  served
      back         1,500      12,500         125     180  short: departure runway
    Strip            500           -           0     180  no flight: departure runway (back)
      out            500      14,000         140     180  short: arrival runway
      back           500           -           0     180  no flight: departure runway
    Routes served: 0 of 2

    B, 150 seats
    {steady_edges}

    Route   Still-air nm  Payload kg  Passengers  Wanted  Result
    Island         1,500      18,000         150     150  served
      out          1,500      18,000         150     150  served
      back         1,500      20,000         150     150  served
    Strip            500      14,000         140     150  short: arrival runway (out)
      out            500      14,000         140     150  short: arrival runway
      back           500      20,000         150     150  served
    Routes served: 1 of 2

    """
  source = study_text([with_runways(), nimble], routes)
  with_tool(() => expect_report(source, stdout))
}

test "a route's result names each limit with the legs where it stops the next passenger"
    with scenarios {
  routes = """
    \{"name": "Tie", "distance_nm": 2625, "round_trip": true, "seasons": [\{"name": "winter", "headwind_kt": 50, "return_headwind_kt": 50}, \{"name": "summer", "departure_runway_m": 2318}]},
    \{"name": "Kept", "distance_nm": 2100, "headwind_kt": 50, "return_headwind_kt": -20, "arrival_runway_m": 2500, "round_trip": true, "seasons": [\{"name": "winter", "headwind_kt": 100}, \{"name": "summer", "arrival_runway_m": 2200}]},
    \{"name": "Ferry", "distance_nm": 3300, "passengers": 0, "seasons": [\{"name": "wet", "headwind_kt": 70}, \{"name": "dry"}]}
    """
  rows = """
    Route          Still-air nm  Payload kg  Passengers  Wanted  Result
    Tie                   3,000      15,000         150     180  short: takeoff weight (winter out, winter back) + departure runway (summer out)
      winter out          3,000      15,000         150     180  short: takeoff weight
      winter back         3,000      15,000         150     180  short: takeoff weight
      summer out          2,625      15,055         150     180  short: departure runway
      summer back         2,625      16,875         168     180  short: takeoff weight
    Kept                  2,800      16,000         160     180  short: takeoff weight (winter out)
      winter out          2,800      16,000         160     180  short: takeoff weight
      winter back         2,000      20,000         180     180  served
      summer out          2,400      18,000         180     180  served
      summer back         2,000      17,000         170     180  short: departure runway
    Ferry                 4,000           -           0       0  no flight: tank size (wet)
      wet                 4,000           -           0       0  no flight: tank size
      dry                 3,300      13,500         135       0  served
    Routes served: 0 of 3
    """
  with_tool(() => expect_routes(with_runways(), routes, rows))
}

fn seasonal_study() -> Text {
  routes = """
    \{"name": "Ocean", "distance_nm": 2100, "round_trip": true, "seasons": [\{"name": "winter", "headwind_kt": 100}, \{"name": "Summer", "headwind_kt": 50}]},
    \{"name": "Ski", "distance_nm": 500, "seasons": [\{"name": "winter", "arrival_runway_m": 1300}]},
    \{"name": "Plain", "distance_nm": 3000}
    """
  study_text([with_runways()], routes)
}

test "one season keeps its own legs and the routes without seasons, and titles them as typed"
    with scenarios {
  stdout = """
    Payload and range (summer)

    Steady, 180 seats
    {steady_edges}

    Route          Still-air nm  Payload kg  Passengers  Wanted  Result
    Ocean                 2,400      18,000         180     180  served
      Summer out          2,400      18,000         180     180  served
      Summer back         1,867      20,000         180     180  served
    Plain                 3,000      15,000         150     180  short: takeoff weight
    Routes served: 1 of 2

    """
  with_tool(() => {
    expect_report(seasonal_study(), stdout, "report - --season summer")
    svg = run_command("chart - --season SUMMER", input: seasonal_study()).stdout
    expect svg.count(">Payload and range (SUMMER)<") == 2
      and svg.contains(">Routes served: 1 of 2<")
    expect svg.contains(">tightest leg: Summer out<") and svg.contains(">Plain<")
    expect not svg.contains("winter") and not svg.contains("Ski")
  })
}

test "a limit that stops all of one season's legs needs no brackets" with scenarios {
  source = study_text([with_runways()], typed([tied_route()]))
  with_tool(() => {
    for (season, result) in [
      ("winter", "takeoff weight"),
      ("summer", "departure runway (summer out)"),
    ] {
      row = run_command("report - --season {season}", input: source).stdout.lines()[9]
      expect row.starts_with("Tie ") and row.ends_with("150     180  short: {result}")
    }
  })
}

test "a season that no route has is refused, and nothing is written" with scenarios {
  with_tool(() => {
    write_file("out", "as it was")
    for command in ["report -", "chart -", "report - -o out", "chart - -o out"] {
      for source in [seasonal_study(), small_study, study_text([with_runways()], "")] {
        expect run_command("{command} --season spring", input: source)
          == refusal(2, "no route has a season named spring")
        expect read_file("out") == "as it was"
      }
    }
  })
}

test "the whole study is checked before a season is picked" with scenarios {
  variant = Variant { ..low_tables(), landing_runway: with_runways().landing_runway }
  routes = """
    \{"name": "Hop", "distance_nm": 500, "round_trip": true, "seasons": [\{"name": "summer", "arrival_runway_m": 2200}, \{"name": "winter", "arrival_runway_m": 2201}]}
    """
  with_tool(() => {
    for season in ["summer", "spring"] {
      expect run_command("report - --season {season}", input: study_text([variant], routes))
        == refusal(
          1,
          "A on Hop (winter back): {past_takeoff_table.replace("departure", "arrival")}",
        )
    }
  })
}

test "no flight never names seats, on a plain route or a leg's row" with scenarios {
  routes = """
    \{"name": "Within", "distance_nm": 3000, "passengers": 10},
    \{"name": "Beyond", "distance_nm": 3700, "passengers": 10},
    \{"name": "Return", "distance_nm": 3000, "headwind_kt": -100, "passengers": 10, "round_trip": true}
    """
  stdout = """
    Payload and range

    Steady, 0 seats
    {steady_edges}

    Route   Still-air nm  Payload kg  Passengers  Wanted  Result
    Within         3,000      15,000           0      10  short: seats
    Beyond         3,700           -           0      10  no flight: tank size
    Return         4,000           -           0      10  no flight: tank size (back)
      out          2,400      18,000           0      10  short: seats
      back         4,000           -           0      10  no flight: tank size
    Routes served: 0 of 3

    """
  source = study_text([Variant { ..with_runways(), seats: 0 }], routes)
  with_tool(() => {
    expect_report(source, stdout)
    svg = run_command("chart -", input: source).stdout
    expect svg.contains(">no flight: tank size<") and not svg.contains("+ seats")
  })
}

test "a season asks for its own passengers, or else its route's" with scenarios {
  routes = """
    \{"name": "Coast", "distance_nm": 2400, "passengers": 170, "seasons": [\{"name": "winter", "headwind_kt": 100, "passengers": 130}, \{"name": "summer"}]},
    \{"name": "All year", "distance_nm": 2400, "passengers": 170, "seasons": [\{"name": "winter", "headwind_kt": 100}, \{"name": "summer"}]}
    """
  rows = """
    Route     Still-air nm  Payload kg  Passengers  Wanted  Result
    Coast            3,200      14,000         140     130  served
      winter         3,200      14,000         140     130  served
      summer         2,400      18,000         180     170  served
    All year         3,200      14,000         140     170  short: takeoff weight (winter)
      winter         3,200      14,000         140     170  short: takeoff weight
      summer         2,400      18,000         180     170  served
    Routes served: 1 of 2
    """
  with_tool(() => expect_routes(with_runways(), routes, rows))
}

test "a season's number goes for both ways, and for --season" with scenarios {
  island = """
    \{"name": "Island", "distance_nm": 1500, "departure_runway_m": 2500, "round_trip": true, "seasons": [\{"name": "winter", "arrival_runway_m": 2000, "passengers": 175}, \{"name": "summer", "arrival_runway_m": 1500, "passengers": 160}]}
    """
  rows = """
    Route          Still-air nm  Payload kg  Passengers  Wanted  Result
    Island                1,500      12,500         125     160  short: departure runway (summer back)
      winter out          1,500      20,000         180     175  served
      winter back         1,500      17,500         175     175  served
      summer out          1,500      18,000         180     160  served
      summer back         1,500      12,500         125     160  short: departure runway
    Routes served: 0 of 1
    """
  stdout = """
    Payload and range (winter)

    Steady, 180 seats
    {steady_edges}

    Route          Still-air nm  Payload kg  Passengers  Wanted  Result
    Island                1,500      17,500         175     175  served
      winter out          1,500      20,000         180     175  served
      winter back         1,500      17,500         175     175  served
    Routes served: 1 of 1

    """
  with_tool(() => {
    expect_routes(with_runways(), island, rows)
    expect_report(study_text([with_runways()], island), stdout, "report - --season winter")
  })
}

test "a leg that's served isn't named, though it carries no more than one that's short"
    with scenarios {
  routes = """
    \{"name": "Far", "distance_nm": 3000, "seasons": [\{"name": "summer", "passengers": 151}, \{"name": "winter", "passengers": 150}]},
    \{"name": "Near", "distance_nm": 500, "seasons": [\{"name": "peak", "passengers": 190}, \{"name": "spring", "passengers": null}, \{"name": "closed", "passengers": 0}]}
    """
  rows = """
    Route     Still-air nm  Payload kg  Passengers  Wanted  Result
    Far              3,000      15,000         150     151  short: takeoff weight (summer)
      summer         3,000      15,000         150     151  short: takeoff weight
      winter         3,000      15,000         150     150  served
    Near               500      20,000         180     190  short: seats (peak)
      peak             500      20,000         180     190  short: seats
      spring           500      20,000         180     180  served
      closed           500      20,000         180       0  served
    Routes served: 0 of 2
    """
  with_tool(() => expect_routes(with_runways(), routes, rows))
}

test "a season that asks for nobody still has to be flown" with scenarios {
  routes = """
    \{"name": "Ocean", "distance_nm": 3000, "passengers": 150, "seasons": [\{"name": "summer", "passengers": null}, \{"name": "winter", "headwind_kt": 100, "passengers": 0}]}
    """
  rows = """
    Route     Still-air nm  Payload kg  Passengers  Wanted  Result
    Ocean            4,000           -           0       0  no flight: tank size (winter)
      summer         3,000      15,000         150     150  served
      winter         4,000           -           0       0  no flight: tank size
    Routes served: 0 of 1
    """
  with_tool(() => expect_routes(with_runways(), routes, rows))
}

test "a route isn't served while a leg falls short, even if its tightest leg is served"
    with scenarios {
  routes = """
    \{"name": "Busy", "distance_nm": 2800, "passengers": 170, "seasons": [\{"name": "winter", "headwind_kt": 50, "passengers": 130}, \{"name": "summer"}]},
    \{"name": "Tie", "distance_nm": 3000, "seasons": [\{"name": "winter", "passengers": 150}, \{"name": "summer", "passengers": 151}]},
    \{"name": "Three", "distance_nm": 500, "seasons": [\{"name": "peak", "passengers": 190}, \{"name": "wet", "arrival_runway_m": 1400}, \{"name": "closed", "arrival_runway_m": 1300, "passengers": 0}]}
    """
  rows = """
    Route     Still-air nm  Payload kg  Passengers  Wanted  Result
    Busy             3,200      14,000         140     130  short: takeoff weight (summer)
      winter         3,200      14,000         140     130  served
      summer         2,800      16,000         160     170  short: takeoff weight
    Tie              3,000      15,000         150     150  short: takeoff weight (summer)
      winter         3,000      15,000         150     150  served
      summer         3,000      15,000         150     151  short: takeoff weight
    Three              500      14,000         140       0  short: arrival runway (wet)
      peak             500      20,000         180     190  short: seats
      wet              500      16,000         160     180  short: arrival runway
      closed           500      14,000         140       0  served
    Routes served: 0 of 3
    """
  with_tool(() => expect_routes(with_runways(), routes, rows))
}

// Right-to-left names are kept out of the expected text, where an editor would reorder it.
const winter = "חורף"
const summer = "קיץ"
const dubai = "دبي – لندن"

fn between_marks(name: Str) -> Text { "\u{200e}{name}\u{200e}" }

test "a right-to-left name has a mark at each end, which takes up no column" with scenarios {
  routes = """
    \{"name": "Tel Aviv", "distance_nm": 2400, "passengers": 170, "round_trip": true, "seasons": [\{"name": "{winter}", "headwind_kt": 100}, \{"name": "{summer}"}]},
    \{"name": "{dubai}", "distance_nm": 3000},
    \{"name": "МОСКВА", "distance_nm": 1000}
    """
  rows = """
    Route        Still-air nm  Payload kg  Passengers  Wanted  Result
    Tel Aviv            3,200      14,000         140     170  short: takeoff weight (WWWW out)
      WWWW out          3,200      14,000         140     170  short: takeoff weight
      WWWW back         1,920      20,000         180     170  served
      SSS out           2,400      18,000         180     170  served
      SSS back          2,400      18,000         180     170  served
    DDDDDDDDDD          3,000      15,000         150     180  short: takeoff weight
    МОСКВА              1,000      20,000         180     180  served
    Routes served: 1 of 3
    """
  marked = rows
    .replace("WWWW", between_marks(winter))
    .replace("SSS", between_marks(summer))
    .replace("DDDDDDDDDD", between_marks(dubai))
  with_tool(() => {
    expect_routes(with_runways(), routes, marked)
    svg = run_command("chart -", input: study_text([with_runways()], routes)).stdout
    expect svg.contains(">{between_marks(winter)}: 100 kt headwind, ")
  })
}

test "a title, the season after it, a variant and a route each have their own marks"
    with scenarios {
  title = "רשת"
  model = "דגם 7"
  eilat = "TLV – אילת 2"
  routes = """
    \{"name": "{eilat}", "distance_nm": 2400, "seasons": [\{"name": "{winter}", "headwind_kt": 100}, \{"name": "{summer}"}]}
    """
  source = study_text([Variant { ..with_runways(), name: Name(model) }], routes, title: title)
  stdout = """
    {between_marks(title)} ({between_marks(summer)})

    {between_marks(model)}, 180 seats
    {steady_edges}

    Route         Still-air nm  Payload kg  Passengers  Wanted  Result
    {between_marks(eilat)}         2,400      18,000         180     180  served
      {between_marks(summer)}                2,400      18,000         180     180  served
    Routes served: 1 of 1

    """
  with_tool(() => expect_report(source, stdout, "report - --season {summer}"))
}

test "a refusal has no marks, and a study can't have them" with scenarios {
  gale = Season { name: winter, headwind_kt: 400 }
  route = Route { name: dubai, distance_nm: 500, round_trip: true, seasons: [gale] }
  source = study_text([with_runways()], typed([route]))
  with_tool(() => {
    expect_both_refuse(
      source,
      "Steady on {dubai} ({winter} out): the headwind is too strong for its cruise speed",
    )
    expect_both_refuse(
      source.replace(dubai, between_marks(dubai)),
      `"routes[0].name": can't have control characters`,
    )
    expect run_command("report study.json --season {summer}")
      == refusal(2, "no route has a season named {summer}")
  })
}

test "limits that tie share an edge, and a variant's last edge needn't be its tanks"
    with scenarios {
  tied = Variant { ..steady(), name: "A", max_landing_kg: 62_000, seats: 1 }
  roomy = Variant { ..steady(), name: "B", tank_kg: 50_000 }
  source = study_text([tied, roomy], "", title: "Two tanks")
  stdout = """
    Two tanks

    A, 1 seat
    Limit                              Up to nm  Payload kg
    zero-fuel weight + landing weight     2,000      20,000
    takeoff weight                        3,600      12,000
    tank size                             3,600           0

    B, 180 seats
    Limit             Up to nm  Payload kg
    zero-fuel weight     2,000      20,000
    takeoff weight       6,000           0

    """
  with_tool(() => expect_report(source, stdout))
}

test "every reserve, the taxi and the climb count, up to the last mile that can be flown"
    with scenarios {
  variant = Variant {
    ..steady(),
    name: "A",
    max_landing_kg: 62_800,
    seats: 210,
    reserves: Reserves { fixed_kg: 300, minutes: 30, alternate_nm: 200, trip_percent: 10 },
    taxi_kg: 200,
    climb_kg: 700,
  }

  routes: List<Route> = [
    Route { name: "Near", distance_nm: 1_000 },
    Route { name: "Middle", distance_nm: 1_401 },
    Route { name: "Last", distance_nm: 3_054, passengers: 128 },
    Route { name: "Past", distance_nm: 3_055, passengers: 128 },
  ]
  source = study_text([variant], typed(routes), passenger_kg: 95)
  stdout = """
    Payload and range

    A, 210 seats
    Limit             Up to nm  Payload kg
    zero-fuel weight     1,000      20,000
    landing weight       1,700      19,650
    takeoff weight       3,054      12,203
    tank size            3,054           0

    Route   Still-air nm  Payload kg  Passengers  Wanted  Result
    Near           1,000      20,000         210     210  served
    Middle         1,401      19,799         208     210  short: landing weight
    Last           3,054      12,203         128     128  served
    Past           3,055           -           0     128  no flight: tank size
    Routes served: 2 of 4

    """
  with_tool(() => expect_report(source, stdout))
}

test "a result names its limits in order, with seats last" with scenarios {
  routes = """
    \{"name": "Full", "distance_nm": 2400, "passengers": 181},
    \{"name": "Close", "distance_nm": 3001, "departure_runway_m": 2499},
    \{"name": "Nowhere", "distance_nm": 7000, "departure_runway_m": 1499, "arrival_runway_m": 1199},
    \{"name": "Mixed", "distance_nm": 2000, "headwind_kt": -100, "return_headwind_kt": 0, "arrival_runway_m": 2050, "passengers": 200, "round_trip": true}
    """
  rows = """
    Route    Still-air nm  Payload kg  Passengers  Wanted  Result
    Full            2,400      18,000         180     181  short: takeoff weight + seats
    Close           3,001      14,985         149     180  short: takeoff weight + departure runway
    Nowhere         7,000           -           0     180  no flight: takeoff weight + tank size + departure runway + arrival runway
    Mixed           2,000      15,500         155     200  short: departure runway (back)
      out           1,600      20,000         180     200  short: seats
      back          2,000      15,500         155     200  short: departure runway
    Routes served: 0 of 4
    """
  with_tool(() => expect_routes(with_runways(), routes, rows))
}

test "names are lined up by their width on the screen, and two routes may share one"
    with scenarios {
  routes = """
    \{"name": "東京 – 札幌", "distance_nm": 500},
    \{"name": "Ma\u{301}laga", "distance_nm": 1000},
    \{"name": "Gate \u{667}", "distance_nm": 2000},
    \{"name": "Twin", "distance_nm": 3000},
    \{"name": "Twin", "distance_nm": 3000, "passengers": 150}
    """
  rows = """
    Route        Still-air nm  Payload kg  Passengers  Wanted  Result
    東京 – 札幌           500      20,000         180     180  served
    Ma\u{301}laga              1,000      20,000         180     180  served
    Gate \u{667}              2,000      20,000         180     180  served
    Twin                3,000      15,000         150     180  short: takeoff weight
    Twin                3,000      15,000         150     150  served
    Routes served: 4 of 5
    """
  with_tool(() => expect_routes(with_runways(), routes, rows))
}

test "a leg is named by its season and its way, even if a season is called back" with scenarios {
  routes = """
    \{"name": "Odd", "distance_nm": 2400, "seasons": [\{"name": "back", "departure_runway_m": 2000}, \{"name": "out"}]},
    \{"name": "Lone", "distance_nm": 3000, "seasons": [\{"name": "hot, high"}]},
    \{"name": "Busy", "distance_nm": 2100, "headwind_kt": 50, "passengers": 190, "round_trip": true}
    """
  rows = """
    Route        Still-air nm  Payload kg  Passengers  Wanted  Result
    Odd                 2,400      13,000         130     180  short: departure runway (back)
      back              2,400      13,000         130     180  short: departure runway
      out               2,400      18,000         180     180  served
    Lone                3,000      15,000         150     180  short: takeoff weight
      hot, high         3,000      15,000         150     180  short: takeoff weight
    Busy                2,400      18,000         180     190  short: takeoff weight (out) + seats
      out               2,400      18,000         180     190  short: takeoff weight + seats
      back              1,867      20,000         180     190  short: seats
    Routes served: 0 of 3
    """
  with_tool(() => expect_routes(with_runways(), routes, rows))
}

test "a refusal names a right-to-left season on the way back without marks" with scenarios {
  gale = Season { name: winter, headwind_kt: -400 }
  hop = Route { name: "Hop", distance_nm: 500, round_trip: true, seasons: [gale] }
  with_tool(() => {
    expect_both_refuse(
      study_text([with_runways()], typed([hop])),
      "Steady on Hop ({winter} back): the headwind is too strong for its cruise speed",
    )
  })
}
