// These tests run the real main on a simulated machine.
import tasks
import server/scenarios { CommandResult, read_file, run_command }

const steady = """
  \{"passenger_kg": 100,
   "variants": [\{
     "name": "Steady", "empty_kg": 40000, "max_zero_fuel_kg": 60000, "max_landing_kg": 64000,
     "max_takeoff_kg": 72000, "tank_kg": 20000, "seats": 180, "cruise_kt": 400,
     "reserves": \{"fixed_kg": 2000}, "burn": [\{"weight_kg": 72000, "kg_per_hour": 2000}],
     "takeoff_runway": [\{"length_m": 1500, "weight_kg": 65000}]}],
   "routes": [
     \{"name": "Near", "distance_nm": 500, "passengers": 150},
     \{"name": "Windy", "distance_nm": 2400, "headwind_kt": 80},
     \{"name": "Strip", "distance_nm": 2001, "departure_runway_m": 1500},
     \{"name": "Far", "distance_nm": 4000}]}
  """

const steady_report = """
  Payload and range

  Steady, 180 seats
  Limit             Up to nm  Payload kg
  zero-fuel weight     2,000      20,000
  takeoff weight       3,600      12,000
  tank size            3,600           0

  Route  Still-air nm  Payload kg  Passengers  Wanted  Result
  Near            500      20,000         180     150  served
  Windy         3,000      15,000         150     180  short: takeoff weight
  Strip         2,001      12,995         129     180  short: departure runway
  Far           4,000           -           0     180  no flight: tank size

  """

fn with_tool(scene: fn()) {
  scenarios.run(main, autostart: false, files: [("study.json", steady)], scene)
}

fn refusal(exit_code: u8, message: Str) -> CommandResult {
  CommandResult { exit_code, stderr: "payload-range: {message}\n" }
}

test "the report is printed or saved" with scenarios {
  with_tool(() => {
    expect run_command("report study.json") == CommandResult { stdout: steady_report }
    expect run_command("report - -o out.txt", input: steady) == CommandResult {}
    expect read_file("out.txt") == steady_report
  })
}

test "the chart is printed or saved" with scenarios {
  with_tool(() => {
    svg = run_command("chart study.json").stdout
    expect svg.starts_with("<svg ") and svg.contains(">Steady</text>") and svg.ends_with("</svg>\n")
    expect run_command("chart study.json --out out.svg") == CommandResult {}
    expect read_file("out.svg") == svg
  })
}

test "a file that can't be used is reported" with scenarios {
  with_tool(() => {
    expect run_command("report x") == refusal(2, `"x": no such file or folder`)
    expect run_command("report study.json -o ./study.json")
      == refusal(2, "--out would overwrite the study")
    expect run_command("report study.json -o no/out.txt")
      == refusal(3, `"no/out.txt": no such file or folder`)
    expect read_file("study.json") == steady
  })
}

test "a study that comes through a pipe isn't replaced" with scenarios {
  with_tool(() => {
    expect run_command("report - -o study.json", input: steady)
      == refusal(2, "--out would overwrite the study")
    expect read_file("study.json") == steady
  })
}

fn expect_refused(before: Str, after: Str, message: Str) {
  expect run_command("report -", input: steady.replace(before, after)) == refusal(1, message)
}

test "a mistake in the study is refused, with its place" with scenarios {
  with_tool(() => {
    expect_refused(
      "headwind_kt",
      "headwind",
      `"routes[1]": line 9: headwind isn't allowed here. Did you mean headwind_kt?`,
    )
    expect_refused(
      `"tank_kg": 20000`,
      `"tank_kg": -1`,
      `"variants[0].tank_kg": must be 1 to 1000000`,
    )
    expect_refused(
      `"weight_kg": 72000`,
      `"weight_kg": 71999`,
      `"variants[0]": needs a burn table that reaches max_takeoff_kg`,
    )
    expect_refused("Near", `N\u0007`, `"routes[0].name": can't have control characters`)
    expect_refused(
      `"fixed_kg": 2000`,
      `"fixed_kg": 21000`,
      `Steady can't fly at all, even with no payload: tank size`,
    )
    expect_refused(
      `"kg_per_hour": 2000`,
      `"kg_per_hour": 2`,
      `Steady would fly 100,000 nm or more, so check its burn table`,
    )
    expect_refused(
      "departure_",
      "arrival_",
      `Steady on Strip: arrival_runway_m needs a landing_runway table`,
    )
    expect_refused(
      `"headwind_kt": 80`,
      `"headwind_kt": 400`,
      `Steady on Windy: the headwind is too strong for its cruise speed`,
    )
  })
}

test "two variants can't share a name" with scenarios {
  variant = steady.cut_text(`"variants": [`).1?.cut_text("],\n \"routes").0 else panic("no variant")
  with_tool(() => {
    expect_refused(
      variant,
      "{variant}, {variant.replace("Steady", "STEADY")}",
      `"variants": can't have two variants with the same name`,
    )
  })
}

test "a damaged study is read or refused, and never hangs" (position: u16, new_byte: u8?) {
  var input = copy steady.bytes
  index = Int(position) % input.size
  if new_byte is some(byte) { input[index] = byte } else { input.truncate(index) }
  _ = tasks.isolated(limits: tasks.Limits { cpu: :total(10s), memory: 1 << 28 }, () => {
    report.report(Study.read(input)).size catch study.BadStudy(_) { 0 }
  })
}
