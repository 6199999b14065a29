// The edges, figures and results in a report, for plain routes and then for those of several legs.
import server/scenarios { run_command }
import ./main { expect_report, expect_routes, with_tool }
import ./route { Route }
import ./samples { runway_table, steady, steady_edges, study_text, typed, with_runways }
import ./variant { Reserves, Variant }

test "limits that tie share an edge, and a variant's last edge needn't be its tanks"
    with scenarios {
  tied = Variant { ..steady(), name: "A", max_landing_kg: 62_000, seats: 1 }
  roomy = Variant { ..steady(), name: "B", tank_kg: 50_000 }
  source = study_text([tied, roomy], "", title: "Two tanks")
  stdout = """
    Two tanks

    A, 1 seat
    Limit                              Up to nm  Payload kg
    zero-fuel weight + landing weight     2,000      20,000
    takeoff weight                        3,600      12,000
    tank size                             3,600           0

    B, 180 seats
    Limit             Up to nm  Payload kg
    zero-fuel weight     2,000      20,000
    takeoff weight       6,000           0

    """
  with_tool(() => expect_report(source, stdout))
}

test "every reserve, the taxi and the climb count, up to the last mile that can be flown"
    with scenarios {
  variant = Variant {
    ..steady(),
    name: "A",
    max_landing_kg: 62_800,
    seats: 210,
    reserves: Reserves { fixed_kg: 300, minutes: 30, alternate_nm: 200, trip_percent: 10 },
    taxi_kg: 200,
    climb_kg: 700,
  }

  routes: List<Route> = [
    Route { name: "Near", distance_nm: 1_000 },
    Route { name: "Middle", distance_nm: 1_401 },
    Route { name: "Last", distance_nm: 3_054, passengers: 128 },
    Route { name: "Past", distance_nm: 3_055, passengers: 128 },
  ]
  source = study_text([variant], typed(routes), passenger_kg: 95)
  stdout = """
    Payload and range

    A, 210 seats
    Limit             Up to nm  Payload kg
    zero-fuel weight     1,000      20,000
    landing weight       1,700      19,650
    takeoff weight       3,054      12,203
    tank size            3,054           0

    Route   Still-air nm  Payload kg  Passengers  Wanted  Result
    Near           1,000      20,000         210     210  served
    Middle         1,401      19,799         208     210  short: landing weight
    Last           3,054      12,203         128     128  served
    Past           3,055           -           0     128  no flight: tank size
    Routes served: 2 of 4

    """
  with_tool(() => expect_report(source, stdout))
}

test "a result names its limits in order, with seats last" with scenarios {
  routes = """
    \{"name": "Full", "distance_nm": 2400, "passengers": 181},
    \{"name": "Close", "distance_nm": 3001, "departure_runway_m": 2499},
    \{"name": "Nowhere", "distance_nm": 7000, "departure_runway_m": 1499, "arrival_runway_m": 1199},
    \{"name": "Mixed", "distance_nm": 2000, "headwind_kt": -100, "return_headwind_kt": 0, "arrival_runway_m": 2050, "passengers": 200, "round_trip": true}
    """
  rows = """
    Route    Still-air nm  Payload kg  Passengers  Wanted  Result
    Full            2,400      18,000         180     181  short: takeoff weight + seats
    Close           3,001      14,985         149     180  short: takeoff weight + departure runway
    Nowhere         7,000           -           0     180  no flight: takeoff weight + tank size + departure runway + arrival runway
    Mixed           2,000      15,500         155     200  short: departure runway (back)
      out           1,600      20,000         180     200  short: seats
      back          2,000      15,500         155     200  short: departure runway
    Routes served: 0 of 4
    """
  with_tool(() => expect_routes(with_runways(), routes, rows))
}

test "no flight never names seats, on a plain route or a leg's row" with scenarios {
  routes = """
    \{"name": "Within", "distance_nm": 3000, "passengers": 10},
    \{"name": "Beyond", "distance_nm": 3700, "passengers": 10},
    \{"name": "Return", "distance_nm": 3000, "headwind_kt": -100, "passengers": 10, "round_trip": true}
    """
  stdout = """
    Payload and range

    Steady, 0 seats
    {steady_edges}

    Route   Still-air nm  Payload kg  Passengers  Wanted  Result
    Within         3,000      15,000           0      10  short: seats
    Beyond         3,700           -           0      10  no flight: tank size
    Return         4,000           -           0      10  no flight: tank size (back)
      out          2,400      18,000           0      10  short: seats
      back         4,000           -           0      10  no flight: tank size
    Routes served: 0 of 3

    """
  source = study_text([Variant { ..with_runways(), seats: 0 }], routes)
  with_tool(() => {
    expect_report(source, stdout)
    svg = run_command("chart -", input: source).stdout
    expect svg.contains(">no flight: tank size<") and not svg.contains("+ seats")
  })
}

test "a round trip comes back in the reversed wind, or the one that's given" with scenarios {
  routes = """
    \{"name": "East", "distance_nm": 2700, "headwind_kt": -50, "round_trip": true},
    \{"name": "One way", "distance_nm": 2700, "headwind_kt": -50, "round_trip": false},
    \{"name": "Given", "distance_nm": 2100, "headwind_kt": -100, "return_headwind_kt": 50, "round_trip": true},
    \{"name": "Calm", "distance_nm": 3000, "round_trip": true},
    \{"name": "Busy", "distance_nm": 700, "headwind_kt": -50, "passengers": 190, "round_trip": true}
    """
  rows = """
    Route    Still-air nm  Payload kg  Passengers  Wanted  Result
    East            3,086      14,570         145     180  short: takeoff weight (back)
      out           2,400      18,000         180     180  served
      back          3,086      14,570         145     180  short: takeoff weight
    One way         2,400      18,000         180     180  served
    Given           2,400      18,000         180     180  served
      out           1,680      20,000         180     180  served
      back          2,400      18,000         180     180  served
    Calm            3,000      15,000         150     180  short: takeoff weight
      out           3,000      15,000         150     180  short: takeoff weight
      back          3,000      15,000         150     180  short: takeoff weight
    Busy              800      20,000         180     190  short: seats
      out             623      20,000         180     190  short: seats
      back            800      20,000         180     190  short: seats
    Routes served: 2 of 5
    """
  with_tool(() => expect_routes(with_runways(), routes, rows))
}

test "a round trip swaps its runways, and each variant has its own tightest leg" with scenarios {
  nimble = Variant {
    ..with_runways(),
    name: "B",
    seats: 150,
    takeoff_runway: runway_table([(1_000, 62_000), (1_500, 72_000)]),
  }

  routes = """
    \{"name": "Island", "distance_nm": 1500, "departure_runway_m": 2500, "arrival_runway_m": 1500, "round_trip": true},
    \{"name": "Strip", "distance_nm": 500, "arrival_runway_m": 1300, "round_trip": true}
    """
  stdout = """
    Payload and range

    Steady, 180 seats
    {steady_edges}

    Route   Still-air nm  Payload kg  Passengers  Wanted  Result
    Island         1,500      12,500         125     180  short: departure runway (back)
      out          1,500      18,000         180     180  served
      back         1,500      12,500         125     180  short: departure runway
    Strip            500           -           0     180  no flight: departure runway (back)
      out            500      14,000         140     180  short: arrival runway
      back           500           -           0     180  no flight: departure runway
    Routes served: 0 of 2

    B, 150 seats
    {steady_edges}

    Route   Still-air nm  Payload kg  Passengers  Wanted  Result
    Island         1,500      18,000         150     150  served
      out          1,500      18,000         150     150  served
      back         1,500      20,000         150     150  served
    Strip            500      14,000         140     150  short: arrival runway (out)
      out            500      14,000         140     150  short: arrival runway
      back           500      20,000         150     150  served
    Routes served: 1 of 2

    """
  source = study_text([with_runways(), nimble], routes)
  with_tool(() => expect_report(source, stdout))
}

test "a route's result names each limit with the legs where it stops the next passenger"
    with scenarios {
  routes = """
    \{"name": "Tie", "distance_nm": 2625, "round_trip": true, "seasons": [\{"name": "winter", "headwind_kt": 50, "return_headwind_kt": 50}, \{"name": "summer", "departure_runway_m": 2318}]},
    \{"name": "Kept", "distance_nm": 2100, "headwind_kt": 50, "return_headwind_kt": -20, "arrival_runway_m": 2500, "round_trip": true, "seasons": [\{"name": "winter", "headwind_kt": 100}, \{"name": "summer", "arrival_runway_m": 2200}]},
    \{"name": "Ferry", "distance_nm": 3300, "passengers": 0, "seasons": [\{"name": "wet", "headwind_kt": 70}, \{"name": "dry"}]}
    """
  rows = """
    Route          Still-air nm  Payload kg  Passengers  Wanted  Result
    Tie                   3,000      15,000         150     180  short: takeoff weight (winter out, winter back) + departure runway (summer out)
      winter out          3,000      15,000         150     180  short: takeoff weight
      winter back         3,000      15,000         150     180  short: takeoff weight
      summer out          2,625      15,055         150     180  short: departure runway
      summer back         2,625      16,875         168     180  short: takeoff weight
    Kept                  2,800      16,000         160     180  short: takeoff weight (winter out)
      winter out          2,800      16,000         160     180  short: takeoff weight
      winter back         2,000      20,000         180     180  served
      summer out          2,400      18,000         180     180  served
      summer back         2,000      17,000         170     180  short: departure runway
    Ferry                 4,000           -           0       0  no flight: tank size (wet)
      wet                 4,000           -           0       0  no flight: tank size
      dry                 3,300      13,500         135       0  served
    Routes served: 0 of 3
    """
  with_tool(() => expect_routes(with_runways(), routes, rows))
}

test "a leg that's served isn't named, though it carries no more than one that's short"
    with scenarios {
  routes = """
    \{"name": "Far", "distance_nm": 3000, "seasons": [\{"name": "summer", "passengers": 151}, \{"name": "winter", "passengers": 150}]},
    \{"name": "Near", "distance_nm": 500, "seasons": [\{"name": "peak", "passengers": 190}, \{"name": "spring", "passengers": null}, \{"name": "closed", "passengers": 0}]}
    """
  rows = """
    Route     Still-air nm  Payload kg  Passengers  Wanted  Result
    Far              3,000      15,000         150     151  short: takeoff weight (summer)
      summer         3,000      15,000         150     151  short: takeoff weight
      winter         3,000      15,000         150     150  served
    Near               500      20,000         180     190  short: seats (peak)
      peak             500      20,000         180     190  short: seats
      spring           500      20,000         180     180  served
      closed           500      20,000         180       0  served
    Routes served: 0 of 2
    """
  with_tool(() => expect_routes(with_runways(), routes, rows))
}

test "a route isn't served while a leg falls short, even if its tightest leg is served"
    with scenarios {
  routes = """
    \{"name": "Busy", "distance_nm": 2800, "passengers": 170, "seasons": [\{"name": "winter", "headwind_kt": 50, "passengers": 130}, \{"name": "summer"}]},
    \{"name": "Tie", "distance_nm": 3000, "seasons": [\{"name": "winter", "passengers": 150}, \{"name": "summer", "passengers": 151}]},
    \{"name": "Three", "distance_nm": 500, "seasons": [\{"name": "peak", "passengers": 190}, \{"name": "wet", "arrival_runway_m": 1400}, \{"name": "closed", "arrival_runway_m": 1300, "passengers": 0}]}
    """
  rows = """
    Route     Still-air nm  Payload kg  Passengers  Wanted  Result
    Busy             3,200      14,000         140     130  short: takeoff weight (summer)
      winter         3,200      14,000         140     130  served
      summer         2,800      16,000         160     170  short: takeoff weight
    Tie              3,000      15,000         150     150  short: takeoff weight (summer)
      winter         3,000      15,000         150     150  served
      summer         3,000      15,000         150     151  short: takeoff weight
    Three              500      14,000         140       0  short: arrival runway (wet)
      peak             500      20,000         180     190  short: seats
      wet              500      16,000         160     180  short: arrival runway
      closed           500      14,000         140       0  served
    Routes served: 0 of 3
    """
  with_tool(() => expect_routes(with_runways(), routes, rows))
}
