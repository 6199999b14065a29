// Mistakes in a study, and which is reported first. For low runway tables, see main_runways.tests.
import tasks
import server/scenarios { run_command }
import ./main {
  expect_both_refuse, past_landing_table, past_takeoff_table, refusal, small_study, with_tool,
}
import ./report
import ./route { Route, Season }
import ./samples { low_tables, steady, study_text, typed, with_runways }
import ./study { BadStudy, Study }
import ./variant { Variant }

fn expect_refused(before: Str, after: Str, message: Str) {
  expect run_command("report -", input: small_study.replace(before, after)) == refusal(1, message)
}

test "a mistake in the study is refused, with its place" with scenarios {
  with_tool(() => {
    expect_refused(
      "headwind_kt",
      "headwind",
      `"routes[1]": line 9: headwind isn't allowed here. Did you mean headwind_kt?`,
    )
    expect_refused(
      `"tank_kg": 20000`,
      `"tank_kg": -1`,
      `"variants[0].tank_kg": must be 1 to 1000000`,
    )
    expect_refused(
      `"weight_kg": 72000`,
      `"weight_kg": 71999`,
      `"variants[0]": needs a burn table that reaches max_takeoff_kg`,
    )
    expect_refused("Near", `N\u0007`, `"routes[0].name": can't have control characters`)
    expect_refused(
      `"fixed_kg": 2000`,
      `"fixed_kg": 21000`,
      `Steady can't fly at all, even with no payload: tank size`,
    )
    expect_refused(
      `"kg_per_hour": 2000`,
      `"kg_per_hour": 2`,
      `Steady would fly 100,000 nm or more, so check its burn table`,
    )
    expect_refused(
      "departure_",
      "arrival_",
      `Steady on Strip: arrival_runway_m needs a landing_runway table`,
    )
    expect_refused(
      `"headwind_kt": 80`,
      `"headwind_kt": 400`,
      `Steady on Windy: the headwind is too strong for its cruise speed`,
    )
  })
}

test "two variants can't share a name" with scenarios {
  variant =
    small_study.cut_text(`"variants": [`).1?.cut_text("],\n \"routes").0 else panic("no variant")
  with_tool(() => {
    expect_refused(
      variant,
      "{variant}, {variant.replace("Steady", "STEADY")}",
      `"variants": can't have two variants with the same name`,
    )
  })
}

test "a later variant that can't fly gets the whole study refused" with scenarios {
  grounded = Variant { ..steady(), name: "B", tank_kg: 1_999 }
  with_tool(() => {
    expect_both_refuse(
      study_text([steady(), grounded], ""),
      "B can't fly at all, even with no payload: tank size",
    )
  })
}

test "a damaged study is read or refused, and never hangs" (position: u16, new_byte: u8?) {
  var input = copy small_study.bytes
  index = Int(position) % input.size
  if new_byte is some(byte) { input[index] = byte } else { input.truncate(index) }
  _ = tasks.isolated(limits: tasks.Limits { cpu: :total(10s), memory: 1 << 28 }, () => {
    report.report(Study.read(input)).size catch BadStudy(_) { 0 }
  })
}

fn expect_hop_refused(fields: Str, message: Str) {
  route = "\{\"name\": \"Hop\", \"distance_nm\": 500, {fields}}"
  expect_both_refuse(study_text([with_runways()], route), message)
}

const no_way_back = `"routes[0]": can't have return_headwind_kt without round_trip`

test "a return wind needs a round trip, even if it's calm" with scenarios {
  with_tool(() => {
    expect_hop_refused(`"return_headwind_kt": 0`, no_way_back)
    expect_hop_refused(`"return_headwind_kt": 20, "round_trip": false`, no_way_back)
    expect_hop_refused(`"seasons": [{"name": "winter", "return_headwind_kt": 20}]`, no_way_back)
    expect_hop_refused(
      `"seasons": [{"name": "wet"}, {"name": "dry", "return_headwind_kt": 0}]`,
      no_way_back,
    )
  })
}

test "a route's seasons can't be empty, or share a name" with scenarios {
  with_tool(() => {
    expect_hop_refused(`"seasons": []`, `"routes[0].seasons": needs at least one season`)
    for (first, second) in [("Winter", "winter"), ("été", "ÉTÉ")] {
      expect_hop_refused(
        `"seasons": [{"name": "A"}, {"name": "dry"}, {"name": "B"}]`
          .replace("A", first)
          .replace("B", second),
        `"routes[0].seasons": can't have two seasons with the same name`,
      )
    }
  })
}

test "a season's number is refused just as a route's is" with scenarios {
  with_tool(() => {
    for count in ["-1", "100001"] {
      field = "\"passengers\": {count}"
      expect_hop_refused(field, `"routes[0].passengers": must be 0 to 100000`)
      expect_hop_refused(
        "\"seasons\": [\{\"name\": \"winter\", {field}}]",
        `"routes[0].seasons[0].passengers": must be 0 to 100000`,
      )
    }
  })
}

test "a leg's mistake names the leg, and the field as it was typed" with scenarios {
  no_takeoff = Variant { ..low_tables(), takeoff_runway: none }
  no_landing = Variant { ..low_tables(), landing_runway: none }
  hop = Route { name: "Hop", distance_nm: 500, round_trip: true }
  both = Route { ..hop, departure_runway_m: 1_600, arrival_runway_m: 1_500 }
  cases: List<(Variant, Route, Text)> = [
    (no_takeoff, both, "(out): departure_runway_m needs a takeoff_runway table"),
    (no_landing, both, "(out): arrival_runway_m needs a landing_runway table"),
    (
      no_takeoff,
      Route { ..hop, arrival_runway_m: 1_500 },
      "(back): arrival_runway_m needs a takeoff_runway table",
    ),
    (
      no_landing,
      Route { ..hop, departure_runway_m: 1_500 },
      "(back): departure_runway_m needs a landing_runway table",
    ),
    (
      low_tables(),
      both,
      "(back): departure_runway_m is past the end of landing_runway, which stops below max_landing_kg",
    ),
    (
      Variant { ..low_tables(), landing_runway: with_runways().landing_runway },
      Route { ..hop, arrival_runway_m: 2_201 },
      "(back): arrival_runway_m is past the end of takeoff_runway, which stops below max_takeoff_kg",
    ),
    (
      low_tables(),
      Route { ..both, headwind_kt: -400 },
      "(back): the headwind is too strong for its cruise speed",
    ),
  ]
  with_tool(() => {
    for (variant, route, message) in cases {
      expect_both_refuse(study_text([variant], typed([route])), "A on Hop {message}")
    }
  })
}

test "the first mistake is reported: by variant, by route, then wind, departure and arrival"
    with scenarios {
  both = Route {
    name: "Both",
    distance_nm: 500,
    departure_runway_m: 3_000,
    arrival_runway_m: 3_000,
  }

  windy = Route { ..both, name: "Windy", headwind_kt: 400 }
  inbound = Route { name: "In", distance_nm: 500, arrival_runway_m: 3_000 }
  outbound = Route { name: "Out", distance_nm: 2_400, departure_runway_m: 2_200 }
  no_takeoff = Variant { ..low_tables(), name: "B", takeoff_runway: none }
  no_landing = Variant { ..low_tables(), name: "C", landing_runway: none }
  cases: List<(List<Variant>, List<Route>, Text)> = [
    ([low_tables(), no_takeoff], [outbound, inbound], "A on In: {past_landing_table}"),
    ([low_tables()], [inbound, windy], "A on In: {past_landing_table}"),
    ([low_tables()], [windy], "A on Windy: the headwind is too strong for its cruise speed"),
    ([low_tables()], [both], "A on Both: {past_takeoff_table}"),
    ([no_takeoff], [both], "B on Both: departure_runway_m needs a takeoff_runway table"),
    ([no_landing], [both], "C on Both: {past_takeoff_table}"),
  ]
  with_tool(() => {
    for (variants, routes, message) in cases {
      expect_both_refuse(study_text(variants, typed(routes)), message)
    }
  })
}

test "the first leg's mistake is reported, season by season and out before back" with scenarios {
  calm = Season { name: "calm" }
  gale = Season { name: "gale", headwind_kt: 400 }
  long = Season { name: "long", departure_runway_m: 1_501 }
  hop = Route { name: "Hop", distance_nm: 500, seasons: [calm, long, gale] }
  with_tool(() => {
    expect_both_refuse(
      study_text([low_tables()], typed([hop])),
      "A on Hop (gale): the headwind is too strong for its cruise speed",
    )
    expect_both_refuse(
      study_text([low_tables()], typed([Route { ..hop, round_trip: true }])),
      "A on Hop (long back): {past_landing_table.replace("arrival", "departure")}",
    )
  })
}
