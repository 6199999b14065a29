// How names are written, above all those that run from right to left.
import server/scenarios { run_command }
import ./main { expect_both_refuse, expect_report, expect_routes, refusal, with_tool }
import ./route { Route, Season }
import ./samples { steady_edges, study_text, typed, with_runways }
import ./units { Name }
import ./variant { Variant }

test "names are lined up by their width on the screen, and two routes may share one"
    with scenarios {
  routes = """
    \{"name": "東京 – 札幌", "distance_nm": 500},
    \{"name": "Ma\u{301}laga", "distance_nm": 1000},
    \{"name": "Gate \u{667}", "distance_nm": 2000},
    \{"name": "Twin", "distance_nm": 3000},
    \{"name": "Twin", "distance_nm": 3000, "passengers": 150}
    """
  rows = """
    Route        Still-air nm  Payload kg  Passengers  Wanted  Result
    東京 – 札幌           500      20,000         180     180  served
    Ma\u{301}laga              1,000      20,000         180     180  served
    Gate \u{667}              2,000      20,000         180     180  served
    Twin                3,000      15,000         150     180  short: takeoff weight
    Twin                3,000      15,000         150     150  served
    Routes served: 4 of 5
    """
  with_tool(() => expect_routes(with_runways(), routes, rows))
}

test "a leg is named by its season and its way, even if a season is called back" with scenarios {
  routes = """
    \{"name": "Odd", "distance_nm": 2400, "seasons": [\{"name": "back", "departure_runway_m": 2000}, \{"name": "out"}]},
    \{"name": "Lone", "distance_nm": 3000, "seasons": [\{"name": "hot, high"}]},
    \{"name": "Busy", "distance_nm": 2100, "headwind_kt": 50, "passengers": 190, "round_trip": true}
    """
  rows = """
    Route        Still-air nm  Payload kg  Passengers  Wanted  Result
    Odd                 2,400      13,000         130     180  short: departure runway (back)
      back              2,400      13,000         130     180  short: departure runway
      out               2,400      18,000         180     180  served
    Lone                3,000      15,000         150     180  short: takeoff weight
      hot, high         3,000      15,000         150     180  short: takeoff weight
    Busy                2,400      18,000         180     190  short: takeoff weight (out) + seats
      out               2,400      18,000         180     190  short: takeoff weight + seats
      back              1,867      20,000         180     190  short: seats
    Routes served: 0 of 3
    """
  with_tool(() => expect_routes(with_runways(), routes, rows))
}

// Right-to-left names are kept out of the expected text, where an editor would reorder it.
const winter = "חורף"
const summer = "קיץ"
const dubai = "دبي – لندن"

fn between_marks(name: Str) -> Text { "\u{200e}{name}\u{200e}" }

test "a right-to-left name has a mark at each end, which takes up no column" with scenarios {
  routes = """
    \{"name": "Tel Aviv", "distance_nm": 2400, "passengers": 170, "round_trip": true, "seasons": [\{"name": "{winter}", "headwind_kt": 100}, \{"name": "{summer}"}]},
    \{"name": "{dubai}", "distance_nm": 3000},
    \{"name": "МОСКВА", "distance_nm": 1000}
    """
  rows = """
    Route        Still-air nm  Payload kg  Passengers  Wanted  Result
    Tel Aviv            3,200      14,000         140     170  short: takeoff weight (WWWW out)
      WWWW out          3,200      14,000         140     170  short: takeoff weight
      WWWW back         1,920      20,000         180     170  served
      SSS out           2,400      18,000         180     170  served
      SSS back          2,400      18,000         180     170  served
    DDDDDDDDDD          3,000      15,000         150     180  short: takeoff weight
    МОСКВА              1,000      20,000         180     180  served
    Routes served: 1 of 3
    """
  marked = rows
    .replace("WWWW", between_marks(winter))
    .replace("SSS", between_marks(summer))
    .replace("DDDDDDDDDD", between_marks(dubai))
  with_tool(() => {
    expect_routes(with_runways(), routes, marked)
    svg = run_command("chart -", input: study_text([with_runways()], routes)).stdout
    expect svg.contains(">{between_marks(winter)}: 100 kt headwind, ")
  })
}

test "a title, the season after it, a variant and a route each have their own marks"
    with scenarios {
  title = "רשת"
  model = "דגם 7"
  eilat = "TLV – אילת 2"
  routes = """
    \{"name": "{eilat}", "distance_nm": 2400, "seasons": [\{"name": "{winter}", "headwind_kt": 100}, \{"name": "{summer}"}]}
    """
  source = study_text([Variant { ..with_runways(), name: Name(model) }], routes, title: title)
  stdout = """
    {between_marks(title)} ({between_marks(summer)})

    {between_marks(model)}, 180 seats
    {steady_edges}

    Route         Still-air nm  Payload kg  Passengers  Wanted  Result
    {between_marks(eilat)}         2,400      18,000         180     180  served
      {between_marks(summer)}                2,400      18,000         180     180  served
    Routes served: 1 of 1

    """
  with_tool(() => expect_report(source, stdout, "report - --season {summer}"))
}

test "a refusal has no marks, and a study can't have them" with scenarios {
  gale = Season { name: winter, headwind_kt: 400 }
  route = Route { name: dubai, distance_nm: 500, round_trip: true, seasons: [gale] }
  source = study_text([with_runways()], typed([route]))
  with_tool(() => {
    expect_both_refuse(
      source,
      "Steady on {dubai} ({winter} out): the headwind is too strong for its cruise speed",
    )
    expect_both_refuse(
      source.replace(dubai, between_marks(dubai)),
      `"routes[0].name": can't have control characters`,
    )
    expect run_command("report study.json --season {summer}")
      == refusal(2, "no route has a season named {summer}")
  })
}

test "a refusal names a right-to-left season on the way back without marks" with scenarios {
  gale = Season { name: winter, headwind_kt: -400 }
  hop = Route { name: "Hop", distance_nm: 500, round_trip: true, seasons: [gale] }
  with_tool(() => {
    expect_both_refuse(
      study_text([with_runways()], typed([hop])),
      "Steady on Hop ({winter} back): the headwind is too strong for its cruise speed",
    )
  })
}
