// What a season asks for, and picking one with --season.
import server/scenarios { read_file, run_command, write_file }
import ./main { expect_report, expect_routes, past_takeoff_table, refusal, small_study, with_tool }
import ./samples { low_tables, steady_edges, study_text, tied_route, typed, with_runways }
import ./variant { Variant }

test "a season asks for its own passengers, or else its route's" with scenarios {
  routes = """
    \{"name": "Coast", "distance_nm": 2400, "passengers": 170, "seasons": [\{"name": "winter", "headwind_kt": 100, "passengers": 130}, \{"name": "summer"}]},
    \{"name": "All year", "distance_nm": 2400, "passengers": 170, "seasons": [\{"name": "winter", "headwind_kt": 100}, \{"name": "summer"}]}
    """
  rows = """
    Route     Still-air nm  Payload kg  Passengers  Wanted  Result
    Coast            3,200      14,000         140     130  served
      winter         3,200      14,000         140     130  served
      summer         2,400      18,000         180     170  served
    All year         3,200      14,000         140     170  short: takeoff weight (winter)
      winter         3,200      14,000         140     170  short: takeoff weight
      summer         2,400      18,000         180     170  served
    Routes served: 1 of 2
    """
  with_tool(() => expect_routes(with_runways(), routes, rows))
}

test "a season that asks for nobody still has to be flown" with scenarios {
  routes = """
    \{"name": "Ocean", "distance_nm": 3000, "passengers": 150, "seasons": [\{"name": "summer", "passengers": null}, \{"name": "winter", "headwind_kt": 100, "passengers": 0}]}
    """
  rows = """
    Route     Still-air nm  Payload kg  Passengers  Wanted  Result
    Ocean            4,000           -           0       0  no flight: tank size (winter)
      summer         3,000      15,000         150     150  served
      winter         4,000           -           0       0  no flight: tank size
    Routes served: 0 of 1
    """
  with_tool(() => expect_routes(with_runways(), routes, rows))
}

test "a season's number goes for both ways, and for --season" with scenarios {
  island = """
    \{"name": "Island", "distance_nm": 1500, "departure_runway_m": 2500, "round_trip": true, "seasons": [\{"name": "winter", "arrival_runway_m": 2000, "passengers": 175}, \{"name": "summer", "arrival_runway_m": 1500, "passengers": 160}]}
    """
  rows = """
    Route          Still-air nm  Payload kg  Passengers  Wanted  Result
    Island                1,500      12,500         125     160  short: departure runway (summer back)
      winter out          1,500      20,000         180     175  served
      winter back         1,500      17,500         175     175  served
      summer out          1,500      18,000         180     160  served
      summer back         1,500      12,500         125     160  short: departure runway
    Routes served: 0 of 1
    """
  stdout = """
    Payload and range (winter)

    Steady, 180 seats
    {steady_edges}

    Route          Still-air nm  Payload kg  Passengers  Wanted  Result
    Island                1,500      17,500         175     175  served
      winter out          1,500      20,000         180     175  served
      winter back         1,500      17,500         175     175  served
    Routes served: 1 of 1

    """
  with_tool(() => {
    expect_routes(with_runways(), island, rows)
    expect_report(study_text([with_runways()], island), stdout, "report - --season winter")
  })
}

fn seasonal_study() -> Text {
  routes = """
    \{"name": "Ocean", "distance_nm": 2100, "round_trip": true, "seasons": [\{"name": "winter", "headwind_kt": 100}, \{"name": "Summer", "headwind_kt": 50}]},
    \{"name": "Ski", "distance_nm": 500, "seasons": [\{"name": "winter", "arrival_runway_m": 1300}]},
    \{"name": "Plain", "distance_nm": 3000}
    """
  study_text([with_runways()], routes)
}

test "one season keeps its own legs and the routes without seasons, and titles them as typed"
    with scenarios {
  stdout = """
    Payload and range (summer)

    Steady, 180 seats
    {steady_edges}

    Route          Still-air nm  Payload kg  Passengers  Wanted  Result
    Ocean                 2,400      18,000         180     180  served
      Summer out          2,400      18,000         180     180  served
      Summer back         1,867      20,000         180     180  served
    Plain                 3,000      15,000         150     180  short: takeoff weight
    Routes served: 1 of 2

    """
  with_tool(() => {
    expect_report(seasonal_study(), stdout, "report - --season summer")
    svg = run_command("chart - --season SUMMER", input: seasonal_study()).stdout
    expect svg.count(">Payload and range (SUMMER)<") == 2
      and svg.contains(">Routes served: 1 of 2<")
    expect svg.contains(">tightest leg: Summer out<") and svg.contains(">Plain<")
    expect not svg.contains("winter") and not svg.contains("Ski")
  })
}

test "a limit that stops all of one season's legs needs no brackets" with scenarios {
  source = study_text([with_runways()], typed([tied_route()]))
  with_tool(() => {
    for (season, result) in [
      ("winter", "takeoff weight"),
      ("summer", "departure runway (summer out)"),
    ] {
      row = run_command("report - --season {season}", input: source).stdout.lines()[9]
      expect row.starts_with("Tie ") and row.ends_with("150     180  short: {result}")
    }
  })
}

test "a season that no route has is refused, and nothing is written" with scenarios {
  with_tool(() => {
    write_file("out", "as it was")
    for command in ["report -", "chart -", "report - -o out", "chart - -o out"] {
      for source in [seasonal_study(), small_study, study_text([with_runways()], "")] {
        expect run_command("{command} --season spring", input: source)
          == refusal(2, "no route has a season named spring")
        expect read_file("out") == "as it was"
      }
    }
  })
}

test "the whole study is checked before a season is picked" with scenarios {
  variant = Variant { ..low_tables(), landing_runway: with_runways().landing_runway }
  routes = """
    \{"name": "Hop", "distance_nm": 500, "round_trip": true, "seasons": [\{"name": "summer", "arrival_runway_m": 2200}, \{"name": "winter", "arrival_runway_m": 2201}]}
    """
  with_tool(() => {
    for season in ["summer", "spring"] {
      expect run_command("report - --season {season}", input: study_text([variant], routes))
        == refusal(
          1,
          "A on Hop (winter back): {past_takeoff_table.replace("departure", "arrival")}",
        )
    }
  })
}
