// The most payload that an aircraft can take over one distance, and what keeps it from more.
import ./flight { Aircraft, Limit, RunwayWeights }
import ./units { Kg, Load, Miles }

// `payload` is none if even the empty aircraft can't make the flight. `limits` are those that the
// lightest refused load would break.
pub data Allowance { payload: Load?, limits: List<Limit> }

// Stands for no flight among payloads. It's worse than a flight with a payload of 0.
const no_flight = -1

// Whether the flight can be made at all, if only with no payload.
pub fn Allowance.has_flight(self) -> Bool {
  claim result == (@lightest_refused() > 0)

  @payload is not none
}

// Orders allowances by their payloads, with no flight least of all.
pub fn Allowance.rank(self) -> Int { @payload else no_flight }

pub fn allowance(aircraft: Aircraft, runways: RunwayWeights, miles: Miles) -> Allowance {
  claim if result.payload is some(payload) {
    aircraft.plan(payload, miles).is_within(aircraft.variant, runways)
  }

  claim not aircraft.plan(result.lightest_refused(), miles).is_within(aircraft.variant, runways)
  claim not result.limits.is_empty()
  claim every limit: Limit {
    result.limits.has(limit)
      == aircraft.plan(result.lightest_refused(), miles).breaks(limit, aircraft.variant, runways)
  }

  variant = aircraft.variant
  var allowed = no_flight, refused = max(variant.max_zero_fuel_kg - variant.empty_kg + 1, 0)
  while refused - allowed > 1 {
    // The answer stays between a load that can fly,
    invariant allowed == no_flight or aircraft.plan(allowed, miles).is_within(variant, runways)

    // and one that can't.
    invariant not aircraft.plan(refused, miles).is_within(variant, runways)

    payload = allowed + (refused - allowed) / 2
    if aircraft.plan(payload, miles).broken_limits(variant, runways).is_empty() {
      allowed = payload
    } else {
      refused = payload
    }
  }

  Allowance {
    payload: if allowed == no_flight { none } else { allowed },
    limits: aircraft.plan(refused, miles).broken_limits(variant, runways),
  }
}

pub spec fn Allowance.lightest_refused(self) -> Int {
  if @payload is some(payload) { payload + 1 } else { 0 }
}

// A load can be flown exactly when it's no more than the allowed payload.
pub proof fn allows_just_what_can_fly(
  aircraft: Aircraft,
  runways: RunwayWeights,
  miles: Miles,
  load: Load,
) {
  spec refused = allowance(aircraft, runways, miles).lightest_refused()
  claim aircraft.plan(load, miles).is_within(aircraft.variant, runways) == (load < refused)

  if load < refused {
    flight.lighter_and_shorter_is_easier(aircraft, load, miles, refused - 1, miles)
  } else {
    flight.lighter_and_shorter_is_easier(aircraft, refused, miles, load, miles)
  }
}

pub proof fn payload_never_rises(
  aircraft: Aircraft,
  runways: RunwayWeights,
  near: Miles,
  far: Miles,
) {
  require near <= far

  spec refused_near = allowance(aircraft, runways, near).lightest_refused()
  spec refused_far = allowance(aircraft, runways, far).lightest_refused()
  claim refused_far <= refused_near

  if refused_far > refused_near {
    flight.lighter_and_shorter_is_easier(aircraft, refused_near, near, refused_far - 1, far)
  }
}
