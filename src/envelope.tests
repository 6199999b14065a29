import ./burn { Row }
import ./samples { Sketch, steady }
import ./variant { Reserves, Variant }

fn corners(variant: Variant) -> List<(List<Limit>, Int, Int)> {
  envelope = Envelope(Aircraft(variant))
  envelope.edges.map(
    edge => (copy edge.limits, envelope.corner(edge).miles, Int(envelope.corner(edge).payload))
  )
}

test "the usual three edges" {
  expect corners(steady()) == [
    ([:zero_fuel_weight], 2_000, 20_000),
    ([:takeoff_weight], 3_600, 12_000),
    ([:tank_size], 3_600, 0),
  ]
}

test "with very large tanks, takeoff weight ends the range" {
  expect corners(Variant { ..steady(), tank_kg: 50_000 })
    == [([:zero_fuel_weight], 2_000, 20_000), ([:takeoff_weight], 6_000, 0)]
}

test "with small tanks, takeoff weight never matters" {
  expect corners(Variant { ..steady(), tank_kg: 7_000 })
    == [([:zero_fuel_weight], 1_000, 20_000), ([:tank_size], 1_000, 0)]
}

test "reserves that grow with the trip bring in the landing weight" {
  reserves = Reserves { fixed_kg: 2_000, trip_percent: 20 }
  found = corners(Variant { ..steady(), max_landing_kg: 63_000, reserves })
  expect found == [
    ([:zero_fuel_weight], 1_000, 20_000),
    ([:landing_weight], 1_800, 19_200),
    ([:takeoff_weight], 3_000, 12_000),
    ([:tank_size], 3_000, 0),
  ]
}

test "limits that tie all along an edge share it" {
  expect corners(Variant { ..steady(), max_landing_kg: 62_000 })[0].0
    == [:zero_fuel_weight, :landing_weight]
}

test "an aircraft that can't fly, or that hardly burns fuel, has no envelope" {
  expect corners(Variant { ..steady(), tank_kg: 1_999 }) fails NoEnvelope.grounded([:tank_size])
  expect corners(Variant {
    ..steady(),
    burn: [Row { weight_kg: 72_000, kg_per_hour: 1 }],
  }) fails NoEnvelope.endless
}

test "each corner can be flown, and the corners step down to the ferry range" (sketch: Sketch) {
  variant = sketch.variant()
  aircraft = Aircraft(variant)
  envelope = Envelope(aircraft) catch :grounded(_) { return }
  var last = envelope.point(0)
  for edge in envelope.edges {
    corner = envelope.corner(edge)
    expect corner.miles >= last.miles and corner.payload <= last.payload
    expect aircraft.plan(corner.payload, corner.miles).broken_limits(variant, RunwayWeights {})
      == []
    last = corner
  }

  expect last == Point { miles: envelope.ferry_miles(), payload: 0 }
  expect aircraft.plan(0, last.miles + 1).broken_limits(variant, RunwayWeights {}) != []

  // Rounding mustn't make two limits take turns.
  for limit in Limit.all {
    expect envelope.edges.count(edge => edge.limits.has(limit)) <= 1
  }
}
