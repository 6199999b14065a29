// Aircraft for the tests.
import ./burn { Row }
import ./variant { Reserves, Variant }

// This burns 5 kg a mile at any weight, so its figures can be checked by hand.
pub fn steady() -> Variant {
  Variant {
    name: "Steady",
    empty_kg: 40_000,
    max_zero_fuel_kg: 60_000,
    max_landing_kg: 64_000,
    max_takeoff_kg: 72_000,
    tank_kg: 20_000,
    seats: 180,
    cruise_kt: 400,
    reserves: Reserves { fixed_kg: 2_000 },
    burn: [Row { weight_kg: 72_000, kg_per_hour: 2_000 }],
  }
}
