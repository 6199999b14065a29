import ./samples { Sketch, steady }
import ./variant { Variant }

fn steady_allowance(miles: Miles, runways: RunwayWeights = RunwayWeights {}) -> Allowance {
  allowance(Aircraft(steady()), runways, miles)
}

test "each limit takes its turn as the distance grows" {
  expect steady_allowance(0) == Allowance { payload: 20_000, limits: [:zero_fuel_weight] }
  expect steady_allowance(3_000) == Allowance { payload: 15_000, limits: [:takeoff_weight] }
  expect steady_allowance(3_601) == Allowance { payload: none, limits: [:tank_size] }
}

test "limits that tie are both named" {
  expect steady_allowance(2_000).limits == [:zero_fuel_weight, :takeoff_weight]
}

test "a short runway takes over from the limit that would apply" {
  expect steady_allowance(3_000, RunwayWeights { takeoff: 65_000 })
    == Allowance { payload: 8_000, limits: [:departure_runway] }
  expect steady_allowance(3_000, RunwayWeights { takeoff: 71_000, landing: 50_000 })
    == Allowance { payload: 8_000, limits: [:arrival_runway] }
}

// The model flies forward from takeoff in floating point, where the code plans backward.
fn model_flow(variant: Variant, weight: F64) -> F64 {
  rows = variant.burn.map(row => (F64(row.weight_kg), F64(row.kg_per_hour)))
  above = rows.find_where(row => row.0 >= weight) else return rows[rows.size - 1].1
  if above == 0 { return rows[0].1 }
  (low, high) = (rows[above - 1], rows[above])
  low.1 + (high.1 - low.1) * (weight - low.0) / (high.0 - low.0)
}

fn model_weight_after(variant: Variant, start: F64, hours: F64) -> F64 {
  step = hours / 100.0
  var weight = start
  for _ in 0..100 {
    weight -= step * model_flow(variant, weight - step * model_flow(variant, weight) / 2.0)
  }

  weight
}

type Hop = Int where 0 <= it <= 500

test "the allowed load, flown forward, uses up just its trip fuel and then its reserves" (
  sketch: Sketch,
  miles: Hop,
) {
  variant = sketch.variant()
  aircraft = Aircraft(variant)
  payload = allowance(aircraft, RunwayWeights {}, miles).payload else return
  flight = aircraft.plan(payload, miles)
  takeoff = variant.empty_kg + payload + flight.fuel - variant.taxi_kg
  expect flight.fuel <= variant.tank_kg and takeoff <= variant.max_takeoff_kg

  // Fuel is rounded up to a kilogram, and each kilogram burns at the rate of its heavier end.
  hours = F64(miles) / 130.0
  landing = model_weight_after(variant, F64(takeoff - variant.climb_kg), hours)
  expect -0.01 <= landing - F64(flight.landing_weight) <= 2.0

  reserves = variant.reserves
  reserve_hours = F64(reserves.minutes) / 60.0
    + F64(reserves.alternate_nm) / 130.0
    + hours * F64(reserves.trip_percent) / 100.0
  left = model_weight_after(variant, F64(flight.landing_weight), reserve_hours)
  expect -0.01 <= left - F64(variant.empty_kg + payload + reserves.fixed_kg) <= 2.0
}
