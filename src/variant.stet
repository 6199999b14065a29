// What a sales engineer says about one variant of an aircraft.
import json { Json }
import ./burn
import ./runway
import ./units { Kg, Knots, Miles, Name, PositiveKg }

type Minutes = Int where 0 <= it <= 100_000
type Percent = Int where 0 <= it <= 100
pub type Passengers = Int where 0 <= it <= 100_000

// The fuel that has to be aboard on landing is the sum of these.
pub data Reserves is Json {
  fixed_kg: Kg = 0,
  minutes: Minutes = 0,
  alternate_nm: Miles = 0,
  trip_percent: Percent = 0,  // Of the trip's time.
}

pub data Variant is Json {
  name: Name,
  empty_kg: PositiveKg,
  max_zero_fuel_kg: PositiveKg,
  max_landing_kg: PositiveKg,
  max_takeoff_kg: PositiveKg,
  tank_kg: PositiveKg,
  seats: Passengers,
  cruise_kt: Knots,
  taxi_kg: Kg = 0,   // Burned before takeoff, so it needs room in the tanks but isn't lifted.
  climb_kg: Kg = 0,  // What the climb burns beyond cruising the same distance.
  reserves: Reserves,
  burn: burn.Rows,
  takeoff_runway: runway.Rows? = none,
  landing_runway: runway.Rows? = none,
}
  where burn[burn.size - 1].weight_kg >= max_takeoff_kg,
    "needs a burn table that reaches max_takeoff_kg"
