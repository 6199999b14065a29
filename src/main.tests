// These tests run the real main on a simulated machine.
import tasks
import server/scenarios { CommandResult, read_file, read_file_bytes, run_command, write_file }
import ./burn
import ./route { Route, Season }
import ./runway
import ./samples { example, steady, steady_edges, study_text, tied_route, typed, with_runways }
import ./units { Name, PositiveKg }
import ./variant { Reserves, Variant }

const small_study = """
  \{"passenger_kg": 100,
   "variants": [\{
     "name": "Steady", "empty_kg": 40000, "max_zero_fuel_kg": 60000, "max_landing_kg": 64000,
     "max_takeoff_kg": 72000, "tank_kg": 20000, "seats": 180, "cruise_kt": 400,
     "reserves": \{"fixed_kg": 2000}, "burn": [\{"weight_kg": 72000, "kg_per_hour": 2000}],
     "takeoff_runway": [\{"length_m": 1500, "weight_kg": 65000}]}],
   "routes": [
     \{"name": "Near", "distance_nm": 500, "passengers": 150},
     \{"name": "Windy", "distance_nm": 2400, "headwind_kt": 80},
     \{"name": "Strip", "distance_nm": 2001, "departure_runway_m": 1500},
     \{"name": "Far", "distance_nm": 4000}]}
  """

const small_report = """
  Payload and range

  Steady, 180 seats
  {steady_edges}

  Route  Still-air nm  Payload kg  Passengers  Wanted  Result
  Near            500      20,000         180     150  served
  Windy         3,000      15,000         150     180  short: takeoff weight
  Strip         2,001      12,995         129     180  short: departure runway
  Far           4,000           -           0     180  no flight: tank size
  Routes served: 1 of 4

  """

fn with_tool(scene: fn()) {
  scenarios.run(main, autostart: false, files: [("study.json", small_study)], scene)
}

fn refusal(exit_code: u8, message: Str) -> CommandResult {
  CommandResult { exit_code, stderr: "payload-range: {message}\n" }
}

test "the report is printed or saved" with scenarios {
  with_tool(() => {
    expect run_command("report study.json") == CommandResult { stdout: small_report }
    expect run_command("report - -o out.txt", input: small_study) == CommandResult {}
    expect read_file("out.txt") == small_report
  })
}

test "the chart is printed or saved" with scenarios {
  with_tool(() => {
    svg = run_command("chart study.json").stdout
    expect svg.starts_with("<svg ") and svg.contains(">Steady</text>") and svg.ends_with("</svg>\n")
    expect run_command("chart study.json --out out.svg") == CommandResult {}
    expect read_file("out.svg") == svg
  })
}

test "a file that can't be used is reported" with scenarios {
  with_tool(() => {
    expect run_command("report x") == refusal(2, `"x": no such file or folder`)
    expect run_command("report study.json -o ./study.json")
      == refusal(2, "--out would overwrite the study")
    expect run_command("report study.json -o no/out.txt")
      == refusal(3, `"no/out.txt": no such file or folder`)
    expect read_file("study.json") == small_study
  })
}

test "a study that comes through a pipe isn't replaced" with scenarios {
  with_tool(() => {
    expect run_command("report - -o study.json", input: small_study)
      == refusal(2, "--out would overwrite the study")
    expect read_file("study.json") == small_study
  })
}

test "a study that's changed on its way through a pipe isn't replaced" with scenarios {
  changed = small_study.replace(`"passenger_kg": 100`, `"passenger_kg": 95`)
  with_tool(() => {
    expect run_command("report - -o study.json", input: changed)
      == refusal(2, "--out would overwrite the study")
    expect read_file("study.json") == small_study
  })
}

test "an unfinished study isn't replaced, but a report that begins with a brace is" with scenarios {
  draft = "\u{feff}\n\{\r\n\t \"passenger_kg\": WEIGHT,\n"
  with_tool(() => {
    write_file("draft.json", draft)
    expect run_command("chart study.json -o draft.json")
      == refusal(2, "--out would overwrite the study")
    expect read_file("draft.json") == draft

    write_file("old.txt", small_report.replace("Payload and range", `{draft} "Coast"`))
    expect run_command("report study.json -o old.txt") == CommandResult {}
    expect read_file("old.txt") == small_report
  })
}

table Blank | text: Text {
  space     | " "
  tab       | "\t"
  line_feed | "\n"
  crlf      | "\r\n"
  no_break  | "\u{a0}"
  page      | "\u{3000}".repeat(5_000)  // This takes more than one read.
}

type Gap = List<Blank> where it.size <= 3
type Encoding = utf8 | utf8_with_mark | utf16_little | utf16_big

fn encode(text: Str, encoding: Encoding) -> List<u8> {
  if encoding is :utf8 { return copy text.bytes }
  if encoding is :utf8_with_mark { return concat(["\u{feff}", text]) }
  var units = List<u16>(), bytes = List<u8>()
  units.extend_utf16("\u{feff}{text}")
  for unit in units {
    if encoding is :utf16_big { bytes.put_be16(unit) } else { bytes.put_le16(unit) }
  }

  bytes
}

// What a file begins with, apart from white space.
table Opening | first: Text | second: Text     | is_study: Bool {
  study       | `{`         | small_study[1..] | true
  unfinished  | `{`         | `"`              | true
  brace       | `{`         | ""               | false
  object      | `{`         | `} "a"`          | false
  nested      | `{`         | `{"a": 1}}`      | false
  list        | `[`         | `{"a": 1}]`      | false
  quoted      | `"`         | `{"`             | false
  report      | "é"         | `{"a": 1}`       | false
  blank       | ""          | ""               | false
}

test "-o replaces just the files that don't begin as a study does, wherever the study comes from" (
  gaps: (Gap, Gap),
  encoding: Encoding,
  is_piped: Bool,
) with scenarios {
  (before, between) = (gaps.0.map(blank => blank.text), gaps.1.map(blank => blank.text))
  command = if is_piped { "report - -o out" } else { "report study.json -o out" }
  with_tool(() => {
    for opening in Opening.all {
      text = "{before.join("")}{opening.first}{between.join("")}{opening.second}"
      contents = encode(text, encoding)
      write_file("out", contents)
      result = run_command(command, input: "{small_study}\n")
      if opening.is_study {
        expect result == refusal(2, "--out would overwrite the study")
        expect read_file_bytes("out") == contents
      } else {
        expect result == CommandResult {} and read_file("out") == small_report
      }
    }
  })
}

fn expect_refused(before: Str, after: Str, message: Str) {
  expect run_command("report -", input: small_study.replace(before, after)) == refusal(1, message)
}

test "a mistake in the study is refused, with its place" with scenarios {
  with_tool(() => {
    expect_refused(
      "headwind_kt",
      "headwind",
      `"routes[1]": line 9: headwind isn't allowed here. Did you mean headwind_kt?`,
    )
    expect_refused(
      `"tank_kg": 20000`,
      `"tank_kg": -1`,
      `"variants[0].tank_kg": must be 1 to 1000000`,
    )
    expect_refused(
      `"weight_kg": 72000`,
      `"weight_kg": 71999`,
      `"variants[0]": needs a burn table that reaches max_takeoff_kg`,
    )
    expect_refused("Near", `N\u0007`, `"routes[0].name": can't have control characters`)
    expect_refused(
      `"fixed_kg": 2000`,
      `"fixed_kg": 21000`,
      `Steady can't fly at all, even with no payload: tank size`,
    )
    expect_refused(
      `"kg_per_hour": 2000`,
      `"kg_per_hour": 2`,
      `Steady would fly 100,000 nm or more, so check its burn table`,
    )
    expect_refused(
      "departure_",
      "arrival_",
      `Steady on Strip: arrival_runway_m needs a landing_runway table`,
    )
    expect_refused(
      `"headwind_kt": 80`,
      `"headwind_kt": 400`,
      `Steady on Windy: the headwind is too strong for its cruise speed`,
    )
  })
}

test "two variants can't share a name" with scenarios {
  variant =
    small_study.cut_text(`"variants": [`).1?.cut_text("],\n \"routes").0 else panic("no variant")
  with_tool(() => {
    expect_refused(
      variant,
      "{variant}, {variant.replace("Steady", "STEADY")}",
      `"variants": can't have two variants with the same name`,
    )
  })
}

test "a damaged study is read or refused, and never hangs" (position: u16, new_byte: u8?) {
  var input = copy small_study.bytes
  index = Int(position) % input.size
  if new_byte is some(byte) { input[index] = byte } else { input.truncate(index) }
  _ = tasks.isolated(limits: tasks.Limits { cpu: :total(10s), memory: 1 << 28 }, () => {
    report.report(Study.read(input)).size catch BadStudy(_) { 0 }
  })
}

fn runway_table(rows: [(runway.Meters, PositiveKg)]) -> runway.Rows {
  runway.Rows.of(rows.map(((length_m, weight_kg)) => runway.Row { length_m, weight_kg }))
    else panic("not a table")
}

// Its tables stop below its certified weights, which are 72,000 and 64,000 kg.
fn low_tables() -> Variant {
  Variant {
    ..steady(),
    name: "A",
    takeoff_runway: runway_table([(1_500, 62_000), (2_200, 69_000)]),
    landing_runway: runway_table([(1_200, 54_000), (1_500, 60_000)]),
  }
}

const past_takeoff_table =
  "departure_runway_m is past the end of takeoff_runway, which stops below max_takeoff_kg"

const past_landing_table =
  "arrival_runway_m is past the end of landing_runway, which stops below max_landing_kg"

fn expect_both_refuse(source: Str, message: Str) {
  write_file("out", "as it was")
  for command in ["report -", "chart -", "report - -o out", "chart - -o out"] {
    expect run_command(command, input: source) == refusal(1, message)
    expect read_file("out") == "as it was"
  }
}

test "a heavier variant whose takeoff table was forgotten doesn't blame the airport"
    with scenarios {
  heavier = example
    .replace(`"max_takeoff_kg": 79000`, `"max_takeoff_kg": 82000`)
    .replace(`2560 }`, `2560 }, { "weight_kg": 82000, "kg_per_hour": 2650 }`)
    .replace(`2600, "headwind_kt": 60`, `2700, "departure_runway_m": 3070`)
  with_tool(() => expect_both_refuse(heavier, "K-300 on Dublin – Boston: {past_takeoff_table}"))
}

test "a runway past the end of a low table is refused, even if the route would be served"
    with scenarios {
  departs = Variant { ..low_tables(), landing_runway: none }
  long = Route { name: "Long", distance_nm: 2_400, departure_runway_m: 3_000 }
  arrives = Variant {
    ..low_tables(),
    takeoff_runway: none,
    landing_runway: runway_table([(1_200, 54_000), (1_700, 63_999)]),
  }

  hop = Route { name: "Hop", distance_nm: 500, arrival_runway_m: 1_701, passengers: 10 }
  with_tool(() => {
    expect_both_refuse(study_text([departs], typed([long])), "A on Long: {past_takeoff_table}")
    expect_both_refuse(study_text([arrives], typed([hop])), "A on Hop: {past_landing_table}")
  })
}

test "each variant's table is held to its own certified weight" with scenarios {
  light = Variant {
    ..steady(),
    name: "A",
    takeoff_runway: runway_table([(1_500, 62_000), (2_500, 72_000)]),
  }

  heavy = Variant {
    ..light,
    name: "Heavy",
    max_takeoff_kg: 75_000,
    burn: [burn.Row { weight_kg: 75_000, kg_per_hour: 2_000 }],
  }

  long = Route { name: "Long", distance_nm: 2_400, departure_runway_m: 2_501 }
  with_tool(() => {
    expect_both_refuse(
      study_text([light, heavy], typed([long])),
      "Heavy on Long: {past_takeoff_table}",
    )
  })
}

test "the first mistake is reported: by variant, by route, then wind, departure and arrival"
    with scenarios {
  both = Route {
    name: "Both",
    distance_nm: 500,
    departure_runway_m: 3_000,
    arrival_runway_m: 3_000,
  }

  windy = Route { ..both, name: "Windy", headwind_kt: 400 }
  inbound = Route { name: "In", distance_nm: 500, arrival_runway_m: 3_000 }
  outbound = Route { name: "Out", distance_nm: 2_400, departure_runway_m: 2_200 }
  no_takeoff = Variant { ..low_tables(), name: "B", takeoff_runway: none }
  no_landing = Variant { ..low_tables(), name: "C", landing_runway: none }
  cases: List<(List<Variant>, List<Route>, Text)> = [
    ([low_tables(), no_takeoff], [outbound, inbound], "A on In: {past_landing_table}"),
    ([low_tables()], [inbound, windy], "A on In: {past_landing_table}"),
    ([low_tables()], [windy], "A on Windy: the headwind is too strong for its cruise speed"),
    ([low_tables()], [both], "A on Both: {past_takeoff_table}"),
    ([no_takeoff], [both], "B on Both: departure_runway_m needs a takeoff_runway table"),
    ([no_landing], [both], "C on Both: {past_takeoff_table}"),
  ]
  with_tool(() => {
    for (variants, routes, message) in cases {
      expect_both_refuse(study_text(variants, typed(routes)), message)
    }
  })
}

// `source` comes through a pipe.
fn expect_report(source: Str, stdout: Str, command: Str = "report -") {
  expect run_command(command, input: source) == CommandResult { stdout }
}

// For a variant with the steady one's edges. `rows` are the whole route table, and the count.
fn expect_routes(variant: Variant, routes: Str, rows: Str) {
  stdout = """
    Payload and range

    {variant.name}, {variant.seats} seats
    {steady_edges}

    {rows}

    """
  expect_report(study_text([variant], routes), stdout)
}

test "a table may stop low if no route goes past its last row" with scenarios {
  routes: List<Route> = [
    Route { name: "Out", distance_nm: 2_400, departure_runway_m: 2_200 },
    Route { name: "In", distance_nm: 500, arrival_runway_m: 1_500 },
    Route { name: "Open", distance_nm: 2_400 },
  ]
  rows = """
    Route  Still-air nm  Payload kg  Passengers  Wanted  Result
    Out           2,400      15,000         150     180  short: departure runway
    In              500      18,000         180     180  served
    Open          2,400      18,000         180     180  served
    Routes served: 2 of 3
    """
  with_tool(() => expect_routes(low_tables(), typed(routes), rows))
}

test "a longer row of the same weight says that more length gains nothing" with scenarios {
  variant = Variant {
    ..low_tables(),
    takeoff_runway: runway_table([(1_500, 62_000), (2_200, 69_000), (5_000, 69_000)]),
    landing_runway: none,
  }

  flat = Route { name: "Flat", distance_nm: 2_400, departure_runway_m: 3_000 }
  rows = """
    Route  Still-air nm  Payload kg  Passengers  Wanted  Result
    Flat          2,400      15,000         150     180  short: departure runway
    Routes served: 0 of 1
    """
  with_tool(() => expect_routes(variant, typed([flat]), rows))
}

test "a table that reaches the certified weight, or more, serves any longer runway" with scenarios {
  variant = Variant {
    ..low_tables(),
    takeoff_runway: runway_table([(1_500, 62_000), (2_500, 72_000)]),
    landing_runway: runway_table([(1_200, 54_000), (1_700, 65_000)]),
  }

  near = Route {
    name: "Near",
    distance_nm: 2_400,
    departure_runway_m: 5_000,
    arrival_runway_m: 5_000,
  }

  far = Route { ..near, name: "Far", distance_nm: 3_000 }
  rows = """
    Route  Still-air nm  Payload kg  Passengers  Wanted  Result
    Near          2,400      18,000         180     180  served
    Far           3,000      15,000         150     180  short: takeoff weight
    Routes served: 1 of 2
    """
  with_tool(() => expect_routes(variant, typed([near, far]), rows))
}

test "an arrival runway that allows just the landing weight isn't blamed" with scenarios {
  variant = Variant {
    ..steady(),
    name: "A",
    max_landing_kg: 61_000,
    seats: 200,
    landing_runway: runway_table([(1_200, 54_000), (1_700, 61_000)]),
  }

  hop = Route { name: "Hop", distance_nm: 500, arrival_runway_m: 1_700 }
  stdout = """
    Payload and range

    A, 200 seats
    Limit           Up to nm  Payload kg
    landing weight     2,200      19,000
    takeoff weight     3,600      12,000
    tank size          3,600           0

    Route  Still-air nm  Payload kg  Passengers  Wanted  Result
    Hop             500      19,000         190     200  short: landing weight
    Routes served: 0 of 1

    """
  with_tool(() => expect_report(study_text([variant], typed([hop])), stdout))
}

test "a round trip comes back in the reversed wind, or the one that's given" with scenarios {
  routes = """
    \{"name": "East", "distance_nm": 2700, "headwind_kt": -50, "round_trip": true},
    \{"name": "One way", "distance_nm": 2700, "headwind_kt": -50, "round_trip": false},
    \{"name": "Given", "distance_nm": 2100, "headwind_kt": -100, "return_headwind_kt": 50, "round_trip": true},
    \{"name": "Calm", "distance_nm": 3000, "round_trip": true},
    \{"name": "Busy", "distance_nm": 700, "headwind_kt": -50, "passengers": 190, "round_trip": true}
    """
  rows = """
    Route    Still-air nm  Payload kg  Passengers  Wanted  Result
    East            3,086      14,570         145     180  short: takeoff weight (back)
      out           2,400      18,000         180     180  served
      back          3,086      14,570         145     180  short: takeoff weight
    One way         2,400      18,000         180     180  served
    Given           2,400      18,000         180     180  served
      out           1,680      20,000         180     180  served
      back          2,400      18,000         180     180  served
    Calm            3,000      15,000         150     180  short: takeoff weight
      out           3,000      15,000         150     180  short: takeoff weight
      back          3,000      15,000         150     180  short: takeoff weight
    Busy              800      20,000         180     190  short: seats
      out             623      20,000         180     190  short: seats
      back            800      20,000         180     190  short: seats
    Routes served: 2 of 5
    """
  with_tool(() => expect_routes(with_runways(), routes, rows))
}

test "a round trip swaps its runways, and each variant has its own tightest leg" with scenarios {
  nimble = Variant {
    ..with_runways(),
    name: "B",
    seats: 150,
    takeoff_runway: runway_table([(1_000, 62_000), (1_500, 72_000)]),
  }

  routes = """
    \{"name": "Island", "distance_nm": 1500, "departure_runway_m": 2500, "arrival_runway_m": 1500, "round_trip": true},
    \{"name": "Strip", "distance_nm": 500, "arrival_runway_m": 1300, "round_trip": true}
    """
  stdout = """
    Payload and range

    Steady, 180 seats
    {steady_edges}

    Route   Still-air nm  Payload kg  Passengers  Wanted  Result
    Island         1,500      12,500         125     180  short: departure runway (back)
      out          1,500      18,000         180     180  served
      back         1,500      12,500         125     180  short: departure runway
    Strip            500           -           0     180  no flight: departure runway (back)
      out            500      14,000         140     180  short: arrival runway
      back           500           -           0     180  no flight: departure runway
    Routes served: 0 of 2

    B, 150 seats
    {steady_edges}

    Route   Still-air nm  Payload kg  Passengers  Wanted  Result
    Island         1,500      18,000         150     150  served
      out          1,500      18,000         150     150  served
      back         1,500      20,000         150     150  served
    Strip            500      14,000         140     150  short: arrival runway (out)
      out            500      14,000         140     150  short: arrival runway
      back           500      20,000         150     150  served
    Routes served: 1 of 2

    """
  source = study_text([with_runways(), nimble], routes)
  with_tool(() => expect_report(source, stdout))
}

test "a leg's mistake names the leg, and the field as it was typed" with scenarios {
  no_takeoff = Variant { ..low_tables(), takeoff_runway: none }
  no_landing = Variant { ..low_tables(), landing_runway: none }
  hop = Route { name: "Hop", distance_nm: 500, round_trip: true }
  both = Route { ..hop, departure_runway_m: 1_600, arrival_runway_m: 1_500 }
  cases: List<(Variant, Route, Text)> = [
    (no_takeoff, both, "(out): departure_runway_m needs a takeoff_runway table"),
    (no_landing, both, "(out): arrival_runway_m needs a landing_runway table"),
    (
      no_takeoff,
      Route { ..hop, arrival_runway_m: 1_500 },
      "(back): arrival_runway_m needs a takeoff_runway table",
    ),
    (
      no_landing,
      Route { ..hop, departure_runway_m: 1_500 },
      "(back): departure_runway_m needs a landing_runway table",
    ),
    (
      low_tables(),
      both,
      "(back): departure_runway_m is past the end of landing_runway, which stops below max_landing_kg",
    ),
    (
      Variant { ..low_tables(), landing_runway: with_runways().landing_runway },
      Route { ..hop, arrival_runway_m: 2_201 },
      "(back): arrival_runway_m is past the end of takeoff_runway, which stops below max_takeoff_kg",
    ),
    (
      low_tables(),
      Route { ..both, headwind_kt: -400 },
      "(back): the headwind is too strong for its cruise speed",
    ),
  ]
  with_tool(() => {
    for (variant, route, message) in cases {
      expect_both_refuse(study_text([variant], typed([route])), "A on Hop {message}")
    }
  })
}

fn expect_hop_refused(fields: Str, message: Str) {
  route = "\{\"name\": \"Hop\", \"distance_nm\": 500, {fields}}"
  expect_both_refuse(study_text([with_runways()], route), message)
}

const no_way_back = `"routes[0]": can't have return_headwind_kt without round_trip`

test "a return wind needs a round trip, even if it's calm" with scenarios {
  with_tool(() => {
    expect_hop_refused(`"return_headwind_kt": 0`, no_way_back)
    expect_hop_refused(`"return_headwind_kt": 20, "round_trip": false`, no_way_back)
    expect_hop_refused(`"seasons": [{"name": "winter", "return_headwind_kt": 20}]`, no_way_back)
    expect_hop_refused(
      `"seasons": [{"name": "wet"}, {"name": "dry", "return_headwind_kt": 0}]`,
      no_way_back,
    )
  })
}

test "a route's result names each limit with the legs where it stops the next passenger"
    with scenarios {
  routes = """
    \{"name": "Tie", "distance_nm": 2625, "round_trip": true, "seasons": [\{"name": "winter", "headwind_kt": 50, "return_headwind_kt": 50}, \{"name": "summer", "departure_runway_m": 2318}]},
    \{"name": "Kept", "distance_nm": 2100, "headwind_kt": 50, "return_headwind_kt": -20, "arrival_runway_m": 2500, "round_trip": true, "seasons": [\{"name": "winter", "headwind_kt": 100}, \{"name": "summer", "arrival_runway_m": 2200}]},
    \{"name": "Ferry", "distance_nm": 3300, "passengers": 0, "seasons": [\{"name": "wet", "headwind_kt": 70}, \{"name": "dry"}]}
    """
  rows = """
    Route          Still-air nm  Payload kg  Passengers  Wanted  Result
    Tie                   3,000      15,000         150     180  short: takeoff weight (winter out, winter back) + departure runway (summer out)
      winter out          3,000      15,000         150     180  short: takeoff weight
      winter back         3,000      15,000         150     180  short: takeoff weight
      summer out          2,625      15,055         150     180  short: departure runway
      summer back         2,625      16,875         168     180  short: takeoff weight
    Kept                  2,800      16,000         160     180  short: takeoff weight (winter out)
      winter out          2,800      16,000         160     180  short: takeoff weight
      winter back         2,000      20,000         180     180  served
      summer out          2,400      18,000         180     180  served
      summer back         2,000      17,000         170     180  short: departure runway
    Ferry                 4,000           -           0       0  no flight: tank size (wet)
      wet                 4,000           -           0       0  no flight: tank size
      dry                 3,300      13,500         135       0  served
    Routes served: 0 of 3
    """
  with_tool(() => expect_routes(with_runways(), routes, rows))
}

test "a route's seasons can't be empty, or share a name" with scenarios {
  with_tool(() => {
    expect_hop_refused(`"seasons": []`, `"routes[0].seasons": needs at least one season`)
    for (first, second) in [("Winter", "winter"), ("été", "ÉTÉ")] {
      expect_hop_refused(
        `"seasons": [{"name": "A"}, {"name": "dry"}, {"name": "B"}]`
          .replace("A", first)
          .replace("B", second),
        `"routes[0].seasons": can't have two seasons with the same name`,
      )
    }
  })
}

test "the first leg's mistake is reported, season by season and out before back" with scenarios {
  calm = Season { name: "calm" }
  gale = Season { name: "gale", headwind_kt: 400 }
  long = Season { name: "long", departure_runway_m: 1_501 }
  hop = Route { name: "Hop", distance_nm: 500, seasons: [calm, long, gale] }
  with_tool(() => {
    expect_both_refuse(
      study_text([low_tables()], typed([hop])),
      "A on Hop (gale): the headwind is too strong for its cruise speed",
    )
    expect_both_refuse(
      study_text([low_tables()], typed([Route { ..hop, round_trip: true }])),
      "A on Hop (long back): {past_landing_table.replace("arrival", "departure")}",
    )
  })
}

fn seasonal_study() -> Text {
  routes = """
    \{"name": "Ocean", "distance_nm": 2100, "round_trip": true, "seasons": [\{"name": "winter", "headwind_kt": 100}, \{"name": "Summer", "headwind_kt": 50}]},
    \{"name": "Ski", "distance_nm": 500, "seasons": [\{"name": "winter", "arrival_runway_m": 1300}]},
    \{"name": "Plain", "distance_nm": 3000}
    """
  study_text([with_runways()], routes)
}

test "one season keeps its own legs and the routes without seasons, and titles them as typed"
    with scenarios {
  stdout = """
    Payload and range (summer)

    Steady, 180 seats
    {steady_edges}

    Route          Still-air nm  Payload kg  Passengers  Wanted  Result
    Ocean                 2,400      18,000         180     180  served
      Summer out          2,400      18,000         180     180  served
      Summer back         1,867      20,000         180     180  served
    Plain                 3,000      15,000         150     180  short: takeoff weight
    Routes served: 1 of 2

    """
  with_tool(() => {
    expect_report(seasonal_study(), stdout, "report - --season summer")
    svg = run_command("chart - --season SUMMER", input: seasonal_study()).stdout
    expect svg.count(">Payload and range (SUMMER)<") == 2
      and svg.contains(">Routes served: 1 of 2<")
    expect svg.contains(">tightest leg: Summer out<") and svg.contains(">Plain<")
    expect not svg.contains("winter") and not svg.contains("Ski")
  })
}

test "a limit that stops all of one season's legs needs no brackets" with scenarios {
  source = study_text([with_runways()], typed([tied_route()]))
  with_tool(() => {
    for (season, result) in [
      ("winter", "takeoff weight"),
      ("summer", "departure runway (summer out)"),
    ] {
      row = run_command("report - --season {season}", input: source).stdout.lines()[9]
      expect row.starts_with("Tie ") and row.ends_with("150     180  short: {result}")
    }
  })
}

test "a season that no route has is refused, and nothing is written" with scenarios {
  with_tool(() => {
    write_file("out", "as it was")
    for command in ["report -", "chart -", "report - -o out", "chart - -o out"] {
      for source in [seasonal_study(), small_study, study_text([with_runways()], "")] {
        expect run_command("{command} --season spring", input: source)
          == refusal(2, "no route has a season named spring")
        expect read_file("out") == "as it was"
      }
    }
  })
}

test "the whole study is checked before a season is picked" with scenarios {
  variant = Variant { ..low_tables(), landing_runway: with_runways().landing_runway }
  routes = """
    \{"name": "Hop", "distance_nm": 500, "round_trip": true, "seasons": [\{"name": "summer", "arrival_runway_m": 2200}, \{"name": "winter", "arrival_runway_m": 2201}]}
    """
  with_tool(() => {
    for season in ["summer", "spring"] {
      expect run_command("report - --season {season}", input: study_text([variant], routes))
        == refusal(
          1,
          "A on Hop (winter back): {past_takeoff_table.replace("departure", "arrival")}",
        )
    }
  })
}

test "no flight never names seats, on a plain route or a leg's row" with scenarios {
  routes = """
    \{"name": "Within", "distance_nm": 3000, "passengers": 10},
    \{"name": "Beyond", "distance_nm": 3700, "passengers": 10},
    \{"name": "Return", "distance_nm": 3000, "headwind_kt": -100, "passengers": 10, "round_trip": true}
    """
  stdout = """
    Payload and range

    Steady, 0 seats
    {steady_edges}

    Route   Still-air nm  Payload kg  Passengers  Wanted  Result
    Within         3,000      15,000           0      10  short: seats
    Beyond         3,700           -           0      10  no flight: tank size
    Return         4,000           -           0      10  no flight: tank size (back)
      out          2,400      18,000           0      10  short: seats
      back         4,000           -           0      10  no flight: tank size
    Routes served: 0 of 3

    """
  source = study_text([Variant { ..with_runways(), seats: 0 }], routes)
  with_tool(() => {
    expect_report(source, stdout)
    svg = run_command("chart -", input: source).stdout
    expect svg.contains(">no flight: tank size<") and not svg.contains("+ seats")
  })
}

test "a season asks for its own passengers, or else its route's" with scenarios {
  routes = """
    \{"name": "Coast", "distance_nm": 2400, "passengers": 170, "seasons": [\{"name": "winter", "headwind_kt": 100, "passengers": 130}, \{"name": "summer"}]},
    \{"name": "All year", "distance_nm": 2400, "passengers": 170, "seasons": [\{"name": "winter", "headwind_kt": 100}, \{"name": "summer"}]}
    """
  rows = """
    Route     Still-air nm  Payload kg  Passengers  Wanted  Result
    Coast            3,200      14,000         140     130  served
      winter         3,200      14,000         140     130  served
      summer         2,400      18,000         180     170  served
    All year         3,200      14,000         140     170  short: takeoff weight (winter)
      winter         3,200      14,000         140     170  short: takeoff weight
      summer         2,400      18,000         180     170  served
    Routes served: 1 of 2
    """
  with_tool(() => expect_routes(with_runways(), routes, rows))
}

test "a season's number goes for both ways, and for --season" with scenarios {
  island = """
    \{"name": "Island", "distance_nm": 1500, "departure_runway_m": 2500, "round_trip": true, "seasons": [\{"name": "winter", "arrival_runway_m": 2000, "passengers": 175}, \{"name": "summer", "arrival_runway_m": 1500, "passengers": 160}]}
    """
  rows = """
    Route          Still-air nm  Payload kg  Passengers  Wanted  Result
    Island                1,500      12,500         125     160  short: departure runway (summer back)
      winter out          1,500      20,000         180     175  served
      winter back         1,500      17,500         175     175  served
      summer out          1,500      18,000         180     160  served
      summer back         1,500      12,500         125     160  short: departure runway
    Routes served: 0 of 1
    """
  stdout = """
    Payload and range (winter)

    Steady, 180 seats
    {steady_edges}

    Route          Still-air nm  Payload kg  Passengers  Wanted  Result
    Island                1,500      17,500         175     175  served
      winter out          1,500      20,000         180     175  served
      winter back         1,500      17,500         175     175  served
    Routes served: 1 of 1

    """
  with_tool(() => {
    expect_routes(with_runways(), island, rows)
    expect_report(study_text([with_runways()], island), stdout, "report - --season winter")
  })
}

test "a leg that's served isn't named, though it carries no more than one that's short"
    with scenarios {
  routes = """
    \{"name": "Far", "distance_nm": 3000, "seasons": [\{"name": "summer", "passengers": 151}, \{"name": "winter", "passengers": 150}]},
    \{"name": "Near", "distance_nm": 500, "seasons": [\{"name": "peak", "passengers": 190}, \{"name": "spring", "passengers": null}, \{"name": "closed", "passengers": 0}]}
    """
  rows = """
    Route     Still-air nm  Payload kg  Passengers  Wanted  Result
    Far              3,000      15,000         150     151  short: takeoff weight (summer)
      summer         3,000      15,000         150     151  short: takeoff weight
      winter         3,000      15,000         150     150  served
    Near               500      20,000         180     190  short: seats (peak)
      peak             500      20,000         180     190  short: seats
      spring           500      20,000         180     180  served
      closed           500      20,000         180       0  served
    Routes served: 0 of 2
    """
  with_tool(() => expect_routes(with_runways(), routes, rows))
}

test "a season that asks for nobody still has to be flown" with scenarios {
  routes = """
    \{"name": "Ocean", "distance_nm": 3000, "passengers": 150, "seasons": [\{"name": "summer", "passengers": null}, \{"name": "winter", "headwind_kt": 100, "passengers": 0}]}
    """
  rows = """
    Route     Still-air nm  Payload kg  Passengers  Wanted  Result
    Ocean            4,000           -           0       0  no flight: tank size (winter)
      summer         3,000      15,000         150     150  served
      winter         4,000           -           0       0  no flight: tank size
    Routes served: 0 of 1
    """
  with_tool(() => expect_routes(with_runways(), routes, rows))
}

test "a route isn't served while a leg falls short, even if its tightest leg is served"
    with scenarios {
  routes = """
    \{"name": "Busy", "distance_nm": 2800, "passengers": 170, "seasons": [\{"name": "winter", "headwind_kt": 50, "passengers": 130}, \{"name": "summer"}]},
    \{"name": "Tie", "distance_nm": 3000, "seasons": [\{"name": "winter", "passengers": 150}, \{"name": "summer", "passengers": 151}]},
    \{"name": "Three", "distance_nm": 500, "seasons": [\{"name": "peak", "passengers": 190}, \{"name": "wet", "arrival_runway_m": 1400}, \{"name": "closed", "arrival_runway_m": 1300, "passengers": 0}]}
    """
  rows = """
    Route     Still-air nm  Payload kg  Passengers  Wanted  Result
    Busy             3,200      14,000         140     130  short: takeoff weight (summer)
      winter         3,200      14,000         140     130  served
      summer         2,800      16,000         160     170  short: takeoff weight
    Tie              3,000      15,000         150     150  short: takeoff weight (summer)
      winter         3,000      15,000         150     150  served
      summer         3,000      15,000         150     151  short: takeoff weight
    Three              500      14,000         140       0  short: arrival runway (wet)
      peak             500      20,000         180     190  short: seats
      wet              500      16,000         160     180  short: arrival runway
      closed           500      14,000         140       0  served
    Routes served: 0 of 3
    """
  with_tool(() => expect_routes(with_runways(), routes, rows))
}

test "a season's number is refused just as a route's is" with scenarios {
  with_tool(() => {
    for count in ["-1", "100001"] {
      field = "\"passengers\": {count}"
      expect_hop_refused(field, `"routes[0].passengers": must be 0 to 100000`)
      expect_hop_refused(
        "\"seasons\": [\{\"name\": \"winter\", {field}}]",
        `"routes[0].seasons[0].passengers": must be 0 to 100000`,
      )
    }
  })
}

// Right-to-left names are kept out of the expected text, where an editor would reorder it.
const winter = "חורף"
const summer = "קיץ"
const dubai = "دبي – لندن"

fn between_marks(name: Str) -> Text { "\u{200e}{name}\u{200e}" }

test "a right-to-left name has a mark at each end, which takes up no column" with scenarios {
  routes = """
    \{"name": "Tel Aviv", "distance_nm": 2400, "passengers": 170, "round_trip": true, "seasons": [\{"name": "{winter}", "headwind_kt": 100}, \{"name": "{summer}"}]},
    \{"name": "{dubai}", "distance_nm": 3000},
    \{"name": "МОСКВА", "distance_nm": 1000}
    """
  rows = """
    Route        Still-air nm  Payload kg  Passengers  Wanted  Result
    Tel Aviv            3,200      14,000         140     170  short: takeoff weight (WWWW out)
      WWWW out          3,200      14,000         140     170  short: takeoff weight
      WWWW back         1,920      20,000         180     170  served
      SSS out           2,400      18,000         180     170  served
      SSS back          2,400      18,000         180     170  served
    DDDDDDDDDD          3,000      15,000         150     180  short: takeoff weight
    МОСКВА              1,000      20,000         180     180  served
    Routes served: 1 of 3
    """
  marked = rows
    .replace("WWWW", between_marks(winter))
    .replace("SSS", between_marks(summer))
    .replace("DDDDDDDDDD", between_marks(dubai))
  with_tool(() => {
    expect_routes(with_runways(), routes, marked)
    svg = run_command("chart -", input: study_text([with_runways()], routes)).stdout
    expect svg.contains(">{between_marks(winter)}: 100 kt headwind, ")
  })
}

test "a title, the season after it, a variant and a route each have their own marks"
    with scenarios {
  title = "רשת"
  model = "דגם 7"
  eilat = "TLV – אילת 2"
  routes = """
    \{"name": "{eilat}", "distance_nm": 2400, "seasons": [\{"name": "{winter}", "headwind_kt": 100}, \{"name": "{summer}"}]}
    """
  source = study_text([Variant { ..with_runways(), name: Name(model) }], routes, title: title)
  stdout = """
    {between_marks(title)} ({between_marks(summer)})

    {between_marks(model)}, 180 seats
    {steady_edges}

    Route         Still-air nm  Payload kg  Passengers  Wanted  Result
    {between_marks(eilat)}         2,400      18,000         180     180  served
      {between_marks(summer)}                2,400      18,000         180     180  served
    Routes served: 1 of 1

    """
  with_tool(() => expect_report(source, stdout, "report - --season {summer}"))
}

test "a refusal has no marks, and a study can't have them" with scenarios {
  gale = Season { name: winter, headwind_kt: 400 }
  route = Route { name: dubai, distance_nm: 500, round_trip: true, seasons: [gale] }
  source = study_text([with_runways()], typed([route]))
  with_tool(() => {
    expect_both_refuse(
      source,
      "Steady on {dubai} ({winter} out): the headwind is too strong for its cruise speed",
    )
    expect_both_refuse(
      source.replace(dubai, between_marks(dubai)),
      `"routes[0].name": can't have control characters`,
    )
    expect run_command("report study.json --season {summer}")
      == refusal(2, "no route has a season named {summer}")
  })
}

test "limits that tie share an edge, and a variant's last edge needn't be its tanks"
    with scenarios {
  tied = Variant { ..steady(), name: "A", max_landing_kg: 62_000, seats: 1 }
  roomy = Variant { ..steady(), name: "B", tank_kg: 50_000 }
  source = study_text([tied, roomy], "", title: "Two tanks")
  stdout = """
    Two tanks

    A, 1 seat
    Limit                              Up to nm  Payload kg
    zero-fuel weight + landing weight     2,000      20,000
    takeoff weight                        3,600      12,000
    tank size                             3,600           0

    B, 180 seats
    Limit             Up to nm  Payload kg
    zero-fuel weight     2,000      20,000
    takeoff weight       6,000           0

    """
  with_tool(() => expect_report(source, stdout))
}

test "every reserve, the taxi and the climb count, up to the last mile that can be flown"
    with scenarios {
  variant = Variant {
    ..steady(),
    name: "A",
    max_landing_kg: 62_800,
    seats: 210,
    reserves: Reserves { fixed_kg: 300, minutes: 30, alternate_nm: 200, trip_percent: 10 },
    taxi_kg: 200,
    climb_kg: 700,
  }

  routes: List<Route> = [
    Route { name: "Near", distance_nm: 1_000 },
    Route { name: "Middle", distance_nm: 1_401 },
    Route { name: "Last", distance_nm: 3_054, passengers: 128 },
    Route { name: "Past", distance_nm: 3_055, passengers: 128 },
  ]
  source = study_text([variant], typed(routes), passenger_kg: 95)
  stdout = """
    Payload and range

    A, 210 seats
    Limit             Up to nm  Payload kg
    zero-fuel weight     1,000      20,000
    landing weight       1,700      19,650
    takeoff weight       3,054      12,203
    tank size            3,054           0

    Route   Still-air nm  Payload kg  Passengers  Wanted  Result
    Near           1,000      20,000         210     210  served
    Middle         1,401      19,799         208     210  short: landing weight
    Last           3,054      12,203         128     128  served
    Past           3,055           -           0     128  no flight: tank size
    Routes served: 2 of 4

    """
  with_tool(() => expect_report(source, stdout))
}

test "a result names its limits in order, with seats last" with scenarios {
  routes = """
    \{"name": "Full", "distance_nm": 2400, "passengers": 181},
    \{"name": "Close", "distance_nm": 3001, "departure_runway_m": 2499},
    \{"name": "Nowhere", "distance_nm": 7000, "departure_runway_m": 1499, "arrival_runway_m": 1199},
    \{"name": "Mixed", "distance_nm": 2000, "headwind_kt": -100, "return_headwind_kt": 0, "arrival_runway_m": 2050, "passengers": 200, "round_trip": true}
    """
  rows = """
    Route    Still-air nm  Payload kg  Passengers  Wanted  Result
    Full            2,400      18,000         180     181  short: takeoff weight + seats
    Close           3,001      14,985         149     180  short: takeoff weight + departure runway
    Nowhere         7,000           -           0     180  no flight: takeoff weight + tank size + departure runway + arrival runway
    Mixed           2,000      15,500         155     200  short: departure runway (back)
      out           1,600      20,000         180     200  short: seats
      back          2,000      15,500         155     200  short: departure runway
    Routes served: 0 of 4
    """
  with_tool(() => expect_routes(with_runways(), routes, rows))
}

test "names are lined up by their width on the screen, and two routes may share one"
    with scenarios {
  routes = """
    \{"name": "東京 – 札幌", "distance_nm": 500},
    \{"name": "Ma\u{301}laga", "distance_nm": 1000},
    \{"name": "Gate \u{667}", "distance_nm": 2000},
    \{"name": "Twin", "distance_nm": 3000},
    \{"name": "Twin", "distance_nm": 3000, "passengers": 150}
    """
  rows = """
    Route        Still-air nm  Payload kg  Passengers  Wanted  Result
    東京 – 札幌           500      20,000         180     180  served
    Ma\u{301}laga              1,000      20,000         180     180  served
    Gate \u{667}              2,000      20,000         180     180  served
    Twin                3,000      15,000         150     180  short: takeoff weight
    Twin                3,000      15,000         150     150  served
    Routes served: 4 of 5
    """
  with_tool(() => expect_routes(with_runways(), routes, rows))
}

test "a leg is named by its season and its way, even if a season is called back" with scenarios {
  routes = """
    \{"name": "Odd", "distance_nm": 2400, "seasons": [\{"name": "back", "departure_runway_m": 2000}, \{"name": "out"}]},
    \{"name": "Lone", "distance_nm": 3000, "seasons": [\{"name": "hot, high"}]},
    \{"name": "Busy", "distance_nm": 2100, "headwind_kt": 50, "passengers": 190, "round_trip": true}
    """
  rows = """
    Route        Still-air nm  Payload kg  Passengers  Wanted  Result
    Odd                 2,400      13,000         130     180  short: departure runway (back)
      back              2,400      13,000         130     180  short: departure runway
      out               2,400      18,000         180     180  served
    Lone                3,000      15,000         150     180  short: takeoff weight
      hot, high         3,000      15,000         150     180  short: takeoff weight
    Busy                2,400      18,000         180     190  short: takeoff weight (out) + seats
      out               2,400      18,000         180     190  short: takeoff weight + seats
      back              1,867      20,000         180     190  short: seats
    Routes served: 0 of 3
    """
  with_tool(() => expect_routes(with_runways(), routes, rows))
}

test "a refusal names a right-to-left season on the way back without marks" with scenarios {
  gale = Season { name: winter, headwind_kt: -400 }
  hop = Route { name: "Hop", distance_nm: 500, round_trip: true, seasons: [gale] }
  with_tool(() => {
    expect_both_refuse(
      study_text([with_runways()], typed([hop])),
      "Steady on Hop ({winter} back): the headwind is too strong for its cruise speed",
    )
  })
}

test "a later variant that can't fly gets the whole study refused" with scenarios {
  grounded = Variant { ..steady(), name: "B", tank_kg: 1_999 }
  with_tool(() => {
    expect_both_refuse(
      study_text([steady(), grounded], ""),
      "B can't fly at all, even with no payload: tank size",
    )
  })
}

test "the file that's read isn't replaced, even if it doesn't begin as a study does"
    with scenarios {
  with_tool(() => {
    write_file("s.json", "passenger_kg: 100\n")
    expect run_command("report s.json -o s.json") == refusal(2, "--out would overwrite the study")
    expect read_file("s.json") == "passenger_kg: 100\n"
  })
}
