import ./samples { steady }
import ./variant { Reserves }

test "each kind of reserve is still aboard on landing" {
  reserves = Reserves { fixed_kg: 300, minutes: 30, alternate_nm: 200, trip_percent: 10 }
  flight = Aircraft(Variant { ..steady(), reserves }).plan(10_000, 1_000)
  expect flight.landing_weight == 50_000 + 300 + 1_000 + 1_000 + 500
  expect flight.takeoff_weight == flight.landing_weight + 5_000
}

test "climb fuel is lifted, and taxi fuel only fills the tanks" {
  expect Aircraft(Variant { ..steady(), taxi_kg: 200, climb_kg: 700 }).plan(10_000, 1_000)
    == Flight {
      zero_fuel_weight: 50_000,
      landing_weight: 52_000,
      takeoff_weight: 57_700,
      fuel: 7_900,
    }
}

fn broken(payload: Load, miles: Miles, runways: RunwayWeights = RunwayWeights {}) -> List<Limit> {
  Aircraft(steady()).plan(payload, miles).broken_limits(steady(), runways)
}

test "a limit may be met but not passed" {
  expect broken(20_000, 2_000) == []
  expect broken(20_001, 1_000) == [:zero_fuel_weight]
  expect broken(22_001, 1_000) == [:zero_fuel_weight, :landing_weight]
  expect broken(20_000, 2_001) == [:takeoff_weight]
  expect broken(0, 3_600) == []
  expect broken(0, 3_601) == [:tank_size]
}

test "a runway is blamed only if it allows less than the certified weight" {
  expect broken(20_000, 2_000, RunwayWeights { takeoff: 71_999 }) == [:departure_runway]
  expect broken(20_000, 2_000, RunwayWeights { landing: 61_999 }) == [:arrival_runway]
  expect broken(20_000, 2_001, RunwayWeights { takeoff: 72_000 }) == [:takeoff_weight]
  expect broken(22_001, 1_000, RunwayWeights { landing: 63_999 })
    == [:zero_fuel_weight, :landing_weight, :arrival_runway]
  expect broken(22_001, 1_000, RunwayWeights { landing: 64_000 })
    == [:zero_fuel_weight, :landing_weight]
}
