// Runways at and past the end of their tables.
import server/scenarios
import ./burn
import ./main {
  expect_both_refuse, expect_report, expect_routes, past_landing_table, past_takeoff_table,
  with_tool,
}
import ./route { Route }
import ./samples { example, low_tables, runway_table, steady, study_text, typed }
import ./variant { Variant }

test "a heavier variant whose takeoff table was forgotten doesn't blame the airport"
    with scenarios {
  heavier = example
    .replace(`"max_takeoff_kg": 79000`, `"max_takeoff_kg": 82000`)
    .replace(`2560 }`, `2560 }, { "weight_kg": 82000, "kg_per_hour": 2650 }`)
    .replace(`2600, "headwind_kt": 60`, `2700, "departure_runway_m": 3070`)
  with_tool(() => expect_both_refuse(heavier, "K-300 on Dublin – Boston: {past_takeoff_table}"))
}

test "a runway past the end of a low table is refused, even if the route would be served"
    with scenarios {
  departs = Variant { ..low_tables(), landing_runway: none }
  long = Route { name: "Long", distance_nm: 2_400, departure_runway_m: 3_000 }
  arrives = Variant {
    ..low_tables(),
    takeoff_runway: none,
    landing_runway: runway_table([(1_200, 54_000), (1_700, 63_999)]),
  }

  hop = Route { name: "Hop", distance_nm: 500, arrival_runway_m: 1_701, passengers: 10 }
  with_tool(() => {
    expect_both_refuse(study_text([departs], typed([long])), "A on Long: {past_takeoff_table}")
    expect_both_refuse(study_text([arrives], typed([hop])), "A on Hop: {past_landing_table}")
  })
}

test "each variant's table is held to its own certified weight" with scenarios {
  light = Variant {
    ..steady(),
    name: "A",
    takeoff_runway: runway_table([(1_500, 62_000), (2_500, 72_000)]),
  }

  heavy = Variant {
    ..light,
    name: "Heavy",
    max_takeoff_kg: 75_000,
    burn: [burn.Row { weight_kg: 75_000, kg_per_hour: 2_000 }],
  }

  long = Route { name: "Long", distance_nm: 2_400, departure_runway_m: 2_501 }
  with_tool(() => {
    expect_both_refuse(
      study_text([light, heavy], typed([long])),
      "Heavy on Long: {past_takeoff_table}",
    )
  })
}

test "a table may stop low if no route goes past its last row" with scenarios {
  routes: List<Route> = [
    Route { name: "Out", distance_nm: 2_400, departure_runway_m: 2_200 },
    Route { name: "In", distance_nm: 500, arrival_runway_m: 1_500 },
    Route { name: "Open", distance_nm: 2_400 },
  ]
  rows = """
    Route  Still-air nm  Payload kg  Passengers  Wanted  Result
    Out           2,400      15,000         150     180  short: departure runway
    In              500      18,000         180     180  served
    Open          2,400      18,000         180     180  served
    Routes served: 2 of 3
    """
  with_tool(() => expect_routes(low_tables(), typed(routes), rows))
}

test "a longer row of the same weight says that more length gains nothing" with scenarios {
  variant = Variant {
    ..low_tables(),
    takeoff_runway: runway_table([(1_500, 62_000), (2_200, 69_000), (5_000, 69_000)]),
    landing_runway: none,
  }

  flat = Route { name: "Flat", distance_nm: 2_400, departure_runway_m: 3_000 }
  rows = """
    Route  Still-air nm  Payload kg  Passengers  Wanted  Result
    Flat          2,400      15,000         150     180  short: departure runway
    Routes served: 0 of 1
    """
  with_tool(() => expect_routes(variant, typed([flat]), rows))
}

test "a table that reaches the certified weight, or more, serves any longer runway" with scenarios {
  variant = Variant {
    ..low_tables(),
    takeoff_runway: runway_table([(1_500, 62_000), (2_500, 72_000)]),
    landing_runway: runway_table([(1_200, 54_000), (1_700, 65_000)]),
  }

  near = Route {
    name: "Near",
    distance_nm: 2_400,
    departure_runway_m: 5_000,
    arrival_runway_m: 5_000,
  }

  far = Route { ..near, name: "Far", distance_nm: 3_000 }
  rows = """
    Route  Still-air nm  Payload kg  Passengers  Wanted  Result
    Near          2,400      18,000         180     180  served
    Far           3,000      15,000         150     180  short: takeoff weight
    Routes served: 1 of 2
    """
  with_tool(() => expect_routes(variant, typed([near, far]), rows))
}

test "an arrival runway that allows just the landing weight isn't blamed" with scenarios {
  variant = Variant {
    ..steady(),
    name: "A",
    max_landing_kg: 61_000,
    seats: 200,
    landing_runway: runway_table([(1_200, 54_000), (1_700, 61_000)]),
  }

  hop = Route { name: "Hop", distance_nm: 500, arrival_runway_m: 1_700 }
  stdout = """
    Payload and range

    A, 200 seats
    Limit           Up to nm  Payload kg
    landing weight     2,200      19,000
    takeoff weight     3,600      12,000
    tank size          3,600           0

    Route  Still-air nm  Payload kg  Passengers  Wanted  Result
    Hop             500      19,000         190     200  short: landing weight
    Routes served: 0 of 1

    """
  with_tool(() => expect_report(study_text([variant], typed([hop])), stdout))
}
