import ./samples { steady, steady_edges, study_of }
import ./units { Name }
import ./variant { Variant }

// Thirsty burns 8 kg a mile, and is slower, so the wind costs it more.
const two_variants = """
  Sample

  Steady, 180 seats
  {steady_edges}

  Route  Still-air nm  Payload kg  Passengers  Wanted  Result
  Calm          2,000      20,000         166     140  served
  Windy         2,400      18,000         150     180  short: takeoff weight
  Routes served: 1 of 2

  Thirsty, 150 seats
  Limit             Up to nm  Payload kg
  zero-fuel weight     1,250      20,000
  takeoff weight       2,250      12,000
  tank size            2,250           0

  Route  Still-air nm  Payload kg  Passengers  Wanted  Result
  Calm          2,000      14,000         116     140  short: takeoff weight
  Windy         3,000           -           0     150  no flight: tank size
  Routes served: 0 of 2

  """

test "each variant is reported with its own figures, at the study's passenger weight" {
  thirsty = Variant { ..steady(), name: "Thirsty", seats: 150, cruise_kt: 250 }

  routes: List<Route> = [
    Route { name: "Calm", distance_nm: 2_000, passengers: 140 },
    Route { name: "Windy", distance_nm: 1_800, headwind_kt: 100 },
  ]
  expect report(study_of([steady(), thirsty], routes, 120)) == two_variants
}

test "names without marks are lined up just as the library would" (names: List<Name>) {
  rows: List<List<Text>> = names.map(name => ["  {name}", "{name.size}", "short: ({name})"])
  expect columns(rows, [:left, :right, :left]) == unicode.format_table(rows, [:left, :right, :left])
}
