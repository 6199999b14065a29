// Runs the real main on a simulated machine. The helpers here are shared by the main_*.tests files,
// which have a topic each.
import server/scenarios { CommandResult, read_file, run_command, write_file }
import ./samples { steady_edges, study_text }
import ./variant { Variant }

pub const small_study = """
  \{"passenger_kg": 100,
   "variants": [\{
     "name": "Steady", "empty_kg": 40000, "max_zero_fuel_kg": 60000, "max_landing_kg": 64000,
     "max_takeoff_kg": 72000, "tank_kg": 20000, "seats": 180, "cruise_kt": 400,
     "reserves": \{"fixed_kg": 2000}, "burn": [\{"weight_kg": 72000, "kg_per_hour": 2000}],
     "takeoff_runway": [\{"length_m": 1500, "weight_kg": 65000}]}],
   "routes": [
     \{"name": "Near", "distance_nm": 500, "passengers": 150},
     \{"name": "Windy", "distance_nm": 2400, "headwind_kt": 80},
     \{"name": "Strip", "distance_nm": 2001, "departure_runway_m": 1500},
     \{"name": "Far", "distance_nm": 4000}]}
  """

pub const small_report = """
  Payload and range

  Steady, 180 seats
  {steady_edges}

  Route  Still-air nm  Payload kg  Passengers  Wanted  Result
  Near            500      20,000         180     150  served
  Windy         3,000      15,000         150     180  short: takeoff weight
  Strip         2,001      12,995         129     180  short: departure runway
  Far           4,000           -           0     180  no flight: tank size
  Routes served: 1 of 4

  """

pub const past_takeoff_table =
  "departure_runway_m is past the end of takeoff_runway, which stops below max_takeoff_kg"

pub const past_landing_table =
  "arrival_runway_m is past the end of landing_runway, which stops below max_landing_kg"

pub fn with_tool(scene: fn()) {
  scenarios.run(main, autostart: false, files: [("study.json", small_study)], scene)
}

pub fn refusal(exit_code: u8, message: Str) -> CommandResult {
  CommandResult { exit_code, stderr: "payload-range: {message}\n" }
}

// Both commands refuse the study, and neither touches its output file.
pub fn expect_both_refuse(source: Str, message: Str) {
  write_file("out", "as it was")
  for command in ["report -", "chart -", "report - -o out", "chart - -o out"] {
    expect run_command(command, input: source) == refusal(1, message)
    expect read_file("out") == "as it was"
  }
}

// `source` comes through a pipe.
pub fn expect_report(source: Str, stdout: Str, command: Str = "report -") {
  expect run_command(command, input: source) == CommandResult { stdout }
}

// For a variant with the steady one's edges. `rows` are the whole route table, and the count.
pub fn expect_routes(variant: Variant, routes: Str, rows: Str) {
  stdout = """
    Payload and range

    {variant.name}, {variant.seats} seats
    {steady_edges}

    {rows}

    """
  expect_report(study_text([variant], routes), stdout)
}

test "the report is printed or saved" with scenarios {
  with_tool(() => {
    expect run_command("report study.json") == CommandResult { stdout: small_report }
    expect run_command("report - -o out.txt", input: small_study) == CommandResult {}
    expect read_file("out.txt") == small_report
  })
}

test "the chart is printed or saved" with scenarios {
  with_tool(() => {
    svg = run_command("chart study.json").stdout
    expect svg.starts_with("<svg ") and svg.contains(">Steady</text>") and svg.ends_with("</svg>\n")
    expect run_command("chart study.json --out out.svg") == CommandResult {}
    expect read_file("out.svg") == svg
  })
}

test "a file that can't be used is reported" with scenarios {
  with_tool(() => {
    expect run_command("report x") == refusal(2, `"x": no such file or folder`)
    expect run_command("report study.json -o ./study.json")
      == refusal(2, "--out would overwrite the study")
    expect run_command("report study.json -o no/out.txt")
      == refusal(3, `"no/out.txt": no such file or folder`)
    expect read_file("study.json") == small_study
  })
}

const readme: Str = embed "../README.md"
const first_study: Str = embed "../examples/small.json"

test "README.md shows its first study, and just what that prints" with scenarios {
  expect readme.contains("```json\n{first_study}```")
  with_tool(() => {
    printed = run_command("report -", input: first_study).stdout
    expect readme.contains("```text\n{printed}```")
  })
}
