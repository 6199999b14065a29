// The fuel for one flight, and the limits that it breaks.
import ./burn { Burn, Time }
import ./units { Load, Miles, hour }
import ./variant { Variant }

pub table Limit    | words: Str {
  zero_fuel_weight | "zero-fuel weight"
  landing_weight   | "landing weight"
  takeoff_weight   | "takeoff weight"
  tank_size        | "tank size"
  departure_runway | "departure runway"
  arrival_runway   | "arrival runway"
}

pub fn describe(limits: [Limit]) -> Text { limits.map(limit => limit.words).join(" + ") }

// The most that an aircraft may weigh on a route's runways. None is a runway that's long enough.
pub data RunwayWeights { takeoff: Int? = none, landing: Int? = none }

pub type Aircraft { pub readonly variant: Variant, pub readonly burn: Burn }
  claim @burn.follows(@variant.burn)

pub fn Aircraft.new(variant: Variant) -> Aircraft {
  claim result.variant == variant

  Aircraft { variant, burn: Burn(variant.burn) }
}

// `fuel` is all that's in the tanks at the gate.
pub data Flight { zero_fuel_weight: Int, landing_weight: Int, takeoff_weight: Int, fuel: Int }

fn flying_time(variant: Variant, miles: Miles) -> Time {
  (miles * hour).ceil_div(variant.cruise_kt)
}

fn reserve_time(variant: Variant, miles: Miles) -> Time {
  reserves = variant.reserves
  reserves.minutes * (hour / 60)
    + flying_time(variant, reserves.alternate_nm)
    + (flying_time(variant, miles) * reserves.trip_percent).ceil_div(100)
}

// Works backward from the end of the flight, so the reserves are aboard before any fuel is added
// for the trip, and the trip pays for carrying them. `miles` is in still air.
pub fn Aircraft.plan(self, payload: Load, miles: Miles) -> Flight {
  claim never panics
  claim terminates
  claim result.zero_fuel_weight == @variant.empty_kg + payload
  claim result.takeoff_weight == @variant.empty_kg + payload + result.fuel - @variant.taxi_kg

  zero_fuel_weight = @variant.empty_kg + payload
  last_weight = zero_fuel_weight + @variant.reserves.fixed_kg
  landing_weight = last_weight + @burn.fuel_for(last_weight, reserve_time(@variant, miles))
  cruise_fuel = @burn.fuel_for(landing_weight, flying_time(@variant, miles))
  takeoff_weight = landing_weight + cruise_fuel + @variant.climb_kg
  fuel = takeoff_weight - zero_fuel_weight + @variant.taxi_kg
  Flight { zero_fuel_weight, landing_weight, takeoff_weight, fuel }
}

// A runway that allows the certified weight is never to blame, since a longer one wouldn't help.
fn is_over_runway(weight: Int, allowed: Int?, certified: Int) -> Bool {
  allowed is some(most) and most < certified and weight > most
}

pub fn Flight.breaks(self, limit: Limit, variant: Variant, runways: RunwayWeights) -> Bool {
  match limit {
    :zero_fuel_weight => @zero_fuel_weight > variant.max_zero_fuel_kg
    :landing_weight => @landing_weight > variant.max_landing_kg
    :takeoff_weight => @takeoff_weight > variant.max_takeoff_kg
    :tank_size => @fuel > variant.tank_kg
    :departure_runway => is_over_runway(@takeoff_weight, runways.takeoff, variant.max_takeoff_kg)
    :arrival_runway => is_over_runway(@landing_weight, runways.landing, variant.max_landing_kg)
  }
}

pub fn Flight.broken_limits(self, variant: Variant, runways: RunwayWeights) -> List<Limit> {
  claim every limit: Limit { result.has(limit) == @breaks(limit, variant, runways) }
  claim result.is_empty() == @is_within(variant, runways)

  Limit.all.filter(limit => @breaks(limit, variant, runways))
}

pub spec fn Flight.is_within(self, variant: Variant, runways: RunwayWeights) -> Bool {
  @zero_fuel_weight <= variant.max_zero_fuel_kg
    and @landing_weight <= min(variant.max_landing_kg, runways.landing else variant.max_landing_kg)
    and @takeoff_weight <= min(variant.max_takeoff_kg, runways.takeoff else variant.max_takeoff_kg)
    and @fuel <= variant.tank_kg
}

// The fuel that's burned before landing covers the distance, and what's left covers the reserves.
pub proof fn reserves_are_never_spent(aircraft: Aircraft, payload: Load, miles: Miles) {
  spec variant = aircraft.variant
  spec reserves = variant.reserves
  spec flight = aircraft.plan(payload, miles)
  spec last_weight = variant.empty_kg + payload + reserves.fixed_kg
  spec burned = flight.fuel
    - variant.taxi_kg
    - variant.climb_kg
    - (flight.landing_weight - variant.empty_kg - payload)
  claim flight.landing_weight >= last_weight and burned >= 0
  claim aircraft.burn.endurance(flight.landing_weight, burned) * variant.cruise_kt >= miles * hour

  claim aircraft.burn.endurance(last_weight, flight.landing_weight - last_weight)
    >= reserves.minutes * hour / 60
      + reserves.alternate_nm * hour / variant.cruise_kt
      + miles * hour / variant.cruise_kt * reserves.trip_percent / 100
}

// However else a flight were fueled, to land with its reserves it would have to be at least as
// heavy as the plan. So a load that the plan refuses can't be flown some other way.
pub proof fn no_fuel_is_spare(
  aircraft: Aircraft,
  payload: Load,
  miles: Miles,
  held_back: Size,
  burned: Size,
) {
  spec variant = aircraft.variant
  spec reserves = variant.reserves
  spec last_weight = variant.empty_kg + payload + reserves.fixed_kg
  spec landing_weight = last_weight + held_back
  spec trip_time = (miles * hour).ceil_div(variant.cruise_kt)

  require aircraft.burn.endurance(landing_weight, burned) >= trip_time
  require aircraft.burn.endurance(last_weight, held_back)
    >= reserves.minutes * hour / 60
      + (reserves.alternate_nm * hour).ceil_div(variant.cruise_kt)
      + (trip_time * reserves.trip_percent).ceil_div(100)

  spec flight = aircraft.plan(payload, miles)
  claim flight.landing_weight <= landing_weight
  claim flight.takeoff_weight <= landing_weight + burned + variant.climb_kg
  claim flight.fuel <= reserves.fixed_kg + held_back + burned + variant.climb_kg + variant.taxi_kg

  burn.least_is_least(
    aircraft.burn,
    last_weight,
    reserve_time(variant, miles),
    flight.landing_weight - last_weight,
    last_weight,
    held_back,
  )
  burn.least_is_least(
    aircraft.burn,
    flight.landing_weight,
    trip_time,
    flight.takeoff_weight - flight.landing_weight - variant.climb_kg,
    landing_weight,
    burned,
  )
}

pub proof fn lighter_and_shorter_is_easier(
  aircraft: Aircraft,
  light: Load,
  near: Miles,
  heavy: Load,
  far: Miles,
) {
  require light <= heavy, near <= far

  spec easy = aircraft.plan(light, near)
  spec hard = aircraft.plan(heavy, far)
  claim easy.zero_fuel_weight <= hard.zero_fuel_weight
    and easy.landing_weight <= hard.landing_weight
    and easy.takeoff_weight <= hard.takeoff_weight
    and easy.fuel <= hard.fuel

  spec variant = aircraft.variant
  spec easy_last = easy.zero_fuel_weight + variant.reserves.fixed_kg
  spec hard_last = hard.zero_fuel_weight + variant.reserves.fixed_kg
  burn.least_is_least(
    aircraft.burn,
    easy_last,
    reserve_time(variant, near),
    easy.landing_weight - easy_last,
    hard_last,
    hard.landing_weight - hard_last,
  )
  burn.least_is_least(
    aircraft.burn,
    easy.landing_weight,
    flying_time(variant, near),
    easy.takeoff_weight - easy.landing_weight - variant.climb_kg,
    hard.landing_weight,
    hard.takeoff_weight - hard.landing_weight - variant.climb_kg,
  )
}
