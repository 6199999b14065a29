// One flight of a route, and how many passengers a variant can carry on it.
import ./allowance { Allowance, allowance }
import ./bidi
import ./cause { Cause, Standing }
import ./flight { Aircraft, Limit, RunwayWeights }
import ./runway { Meters }
import ./units { Knots, Load, Miles, PositiveKg, max_miles }
import ./variant { Passengers, Variant }

pub type Wind = Int where -5_000 <= it <= 5_000  // A tailwind is negative.

// A round trip is flown `out` and `back`, and any other route `one_way`.
pub type Direction = one_way | out | back

pub data Leg {
  season: Text? = none,  // Its name, as it was typed. None if the route has no seasons.
  direction: Direction = :one_way,
  distance_nm: Miles,
  headwind_kt: Wind = 0,
  departure_runway_m: Meters? = none,
  arrival_runway_m: Meters? = none,
  passengers: Passengers? = none,  // None asks for every seat.
}

// Whether this is all of its route, which is then neither a round trip nor flown in seasons.
pub fn Leg.is_whole_route(self) -> Bool { @season is none and @direction is :one_way }

// What tells the leg from its route's others, such as "winter back". This is for a refusal.
pub fn Leg.name(self) -> Text { name_of(@season, @direction) }

// The same for the report and the chart, where a right-to-left season has to be between marks.
pub fn Leg.marked_name(self) -> Text { name_of(@season.map(name => bidi.marked(name)), @direction) }

fn name_of(season: Str?, direction: Direction) -> Text {
  if direction is :one_way { return season else "" }
  if season is some(name) { "{name} {direction.name}" } else { direction.name }
}

pub type LegError =
  | headwind_too_strong
  | no_takeoff_table
  | no_landing_table
  | past_takeoff_table
  | past_landing_table

// A runway goes by the field that it was typed in, which is the other one on the way back.
pub fn LegError.message(self, leg: Leg) -> Text {
  (from, to) = if leg.direction is :back {
    ("arrival", "departure")
  } else {
    ("departure", "arrival")
  }

  match self {
    :headwind_too_strong => "the headwind is too strong for its cruise speed"
    :no_takeoff_table => "{from}_runway_m needs a takeoff_runway table"
    :no_landing_table => "{to}_runway_m needs a landing_runway table"
    :past_takeoff_table =>
      "{from}_runway_m is past the end of takeoff_runway, which stops below max_takeoff_kg"
    :past_landing_table =>
      "{to}_runway_m is past the end of landing_runway, which stops below max_landing_kg"
  }
}

// The numbers that are shown for a leg or a route. They don't say how it comes out.
pub data Figures {
  still_air_miles: Miles,
  allowance: Allowance,
  passengers: Int,  // All that it could carry, which may be more than are wanted.
  wanted: Int,
}

pub fn Figures.has_flight(self) -> Bool { @allowance.has_flight() }

// How one leg comes out. `causes` are all that stop the next passenger who's wanted, or else the
// empty flight.
pub type Verdict { pub readonly figures: Figures, pub readonly causes: List<Cause> }
  claim @causes.is_empty() == (@figures.has_flight() and @figures.passengers >= @figures.wanted)
  claim if not @figures.has_flight() { not @causes.has(:seats) }

// The distance in calm air that takes as long as the leg does in its wind, rounded up.
fn still_air_miles(leg: Leg, speed: Knots) -> Miles {
  claim succeeds == covers_leg(max_miles, leg, speed)
  claim if succeeds {
    covers_leg(result, leg, speed) and not covers_leg(result - 1, leg, speed)
  }

  ground_speed = speed - leg.headwind_kt
  if ground_speed <= 0 { fail LegError.headwind_too_strong }
  Miles.of((leg.distance_nm * speed).ceil_div(ground_speed)) else fail LegError.headwind_too_strong
}

// A runway with no table to read it by is refused, since ignoring it could oversell the leg.
// So is one that its table doesn't cover, since the last row could undersell it.
pub fn runway_weights(leg: Leg, variant: Variant) -> RunwayWeights {
  claim succeeds == has_tables(variant, leg)
  claim if succeeds {
    is_runway_weight(result.takeoff, variant.takeoff_runway, leg.departure_runway_m)
      and is_runway_weight(result.landing, variant.landing_runway, leg.arrival_runway_m)
  }

  var weights = RunwayWeights {}
  if leg.departure_runway_m is some(length) {
    rows = variant.takeoff_runway else fail LegError.no_takeoff_table
    if not runway.covers(rows, length, variant.max_takeoff_kg) { fail LegError.past_takeoff_table }

    weights.takeoff = runway.allowed_weight(rows, length)
  }

  if leg.arrival_runway_m is some(length) {
    rows = variant.landing_runway else fail LegError.no_landing_table
    if not runway.covers(rows, length, variant.max_landing_kg) { fail LegError.past_landing_table }

    weights.landing = runway.allowed_weight(rows, length)
  }

  weights
}

pub fn assess(leg: Leg, aircraft: Aircraft, passenger_kg: PositiveKg) -> Verdict {
  claim succeeds
    == (covers_leg(max_miles, leg, aircraft.variant.cruise_kt)
      and has_tables(aircraft.variant, leg))

  claim if succeeds {
    covers_leg(result.figures.still_air_miles, leg, aircraft.variant.cruise_kt)
      and not covers_leg(result.figures.still_air_miles - 1, leg, aircraft.variant.cruise_kt)
  }

  claim if succeeds {
    runway_weights(leg, aircraft.variant) returns runways
      and is_fair(result, aircraft, runways, passenger_kg)
  }

  claim if succeeds {
    result.figures.wanted == (leg.passengers else aircraft.variant.seats)
  }

  variant = aircraft.variant
  miles = still_air_miles(leg, variant.cruise_kt)
  runways = runway_weights(leg, variant)
  allowed = allowance(aircraft, runways, miles)
  passengers = min((allowed.payload else 0) / passenger_kg, variant.seats)
  wanted = leg.passengers else variant.seats
  var causes = List<Cause>()
  if not allowed.has_flight() {
    causes = allowed.limits.map(limit => Cause.limit(limit))
  } else if passengers < wanted {
    one_more = (passengers + 1) * passenger_kg
    proof allowance.allows_just_what_can_fly(aircraft, runways, miles, one_more)
    broken = aircraft.plan(one_more, miles).broken_limits(variant, runways)
    causes = broken.map(limit => Cause.limit(limit))
    if passengers == variant.seats { causes.push(:seats) }
  }

  figures = Figures { still_air_miles: miles, allowance: allowed, passengers, wanted }
  Verdict { figures, causes }
}

pub fn Verdict.falls_short(self) -> Bool {
  claim result == (not @figures.has_flight() or @figures.passengers < @figures.wanted)

  not @causes.is_empty()
}

pub fn Verdict.standing(self) -> Standing {
  if not @falls_short() { :served } else if @figures.has_flight() { :short } else { :no_flight }
}

// Such as "takeoff weight + seats". It's empty if the leg is served.
pub fn Verdict.causes_in_words(self) -> Text {
  claim result == @causes.map(cause => cause.words()).join(" + ")
  claim result.is_empty() == not @falls_short()

  @causes.map(cause => cause.words()).join(" + ")
}

// The leg's result, as the report gives it.
pub fn Verdict.outcome(self) -> Text {
  claim (result == "served") == not @falls_short()
  claim if not @figures.has_flight() { result == "no flight: " + @causes_in_words() }
  claim if @figures.has_flight() and @figures.passengers < @figures.wanted {
    result == "short: " + @causes_in_words()
  }

  @standing().with_causes(@causes_in_words())
}

// Some number of passengers can be flown exactly when it's no more than the verdict's.
pub proof fn passengers_are_just_those_that_can_fly(
  leg: Leg,
  aircraft: Aircraft,
  passenger_kg: PositiveKg,
  count: Passengers,
  load: Load,
) {
  require load == count * passenger_kg
  require assess(leg, aircraft, passenger_kg) returns _

  spec verdict = assess(leg, aircraft, passenger_kg)
  spec runways = runway_weights(leg, aircraft.variant)
  spec can_fly = count <= aircraft.variant.seats
    and aircraft.plan(load, verdict.figures.still_air_miles).is_within(aircraft.variant, runways)
  claim can_fly == (verdict.figures.has_flight() and count <= verdict.figures.passengers)
  claim if count == verdict.figures.wanted { verdict.falls_short() == not can_fly }

  allowance.allows_just_what_can_fly(aircraft, runways, verdict.figures.still_air_miles, load)
}

// What a leg asks for never changes what it could carry, or whether it's refused.
pub proof fn asking_changes_no_figure(
  leg: Leg,
  aircraft: Aircraft,
  passenger_kg: PositiveKg,
  passengers: Passengers?,
) {
  claim if assess(leg, aircraft, passenger_kg) returns one {
    assess(Leg { ..leg, passengers }, aircraft, passenger_kg) returns other
      and one.figures.allowance == other.figures.allowance
      and one.figures.passengers == other.figures.passengers
      and one.figures.still_air_miles == other.figures.still_air_miles
  }
}

// Nothing is blamed that the customer's own load wouldn't run into.
pub proof fn what_is_named_stops_the_leg(
  leg: Leg,
  aircraft: Aircraft,
  passenger_kg: PositiveKg,
  load: Load,
  limit: Limit,
) {
  spec wanted = leg.passengers else aircraft.variant.seats

  require load == wanted * passenger_kg
  require assess(leg, aircraft, passenger_kg) returns _

  spec verdict = assess(leg, aircraft, passenger_kg)
  spec runways = runway_weights(leg, aircraft.variant)
  spec miles = verdict.figures.still_air_miles
  claim if verdict.causes.has(:seats) {
    wanted > aircraft.variant.seats and verdict.figures.has_flight()
  }

  claim if verdict.causes.has(:limit(limit)) {
    aircraft.plan(load, miles).breaks(limit, aircraft.variant, runways)
  }

  if verdict.causes.has(:limit(limit)) {
    refused = if not verdict.figures.has_flight() {
      0
    } else {
      (verdict.figures.passengers + 1) * passenger_kg
    }

    flight.lighter_and_shorter_is_easier(aircraft, refused, miles, load, miles)
  }
}

// Nothing but what's named is in the way of the next passenger.
pub proof fn what_is_named_is_all_that_stops_one_more(
  leg: Leg,
  aircraft: Aircraft,
  passenger_kg: PositiveKg,
  load: Load,
  limit: Limit,
) {
  require assess(leg, aircraft, passenger_kg) returns _

  spec verdict = assess(leg, aircraft, passenger_kg)

  require verdict.figures.has_flight() and verdict.figures.passengers < verdict.figures.wanted
  require load == (verdict.figures.passengers + 1) * passenger_kg

  spec runways = runway_weights(leg, aircraft.variant)
  spec miles = verdict.figures.still_air_miles
  claim verdict.causes.has(:seats) == (verdict.figures.passengers + 1 > aircraft.variant.seats)
  claim verdict.causes.has(:limit(limit))
    == aircraft.plan(load, miles).breaks(limit, aircraft.variant, runways)
}

// With no flight, just the limits that the empty aircraft breaks are named.
pub proof fn what_is_named_is_all_that_grounds_it(
  leg: Leg,
  aircraft: Aircraft,
  passenger_kg: PositiveKg,
  limit: Limit,
) {
  require assess(leg, aircraft, passenger_kg) returns _

  spec verdict = assess(leg, aircraft, passenger_kg)

  require not verdict.figures.has_flight()

  spec runways = runway_weights(leg, aircraft.variant)
  claim verdict.causes.has(:limit(limit))
    == aircraft.plan(0, verdict.figures.still_air_miles).breaks(limit, aircraft.variant, runways)
}

// No verdict rests on a runway that its table can't speak for.
pub proof fn no_runway_is_guessed_at(leg: Leg, aircraft: Aircraft, passenger_kg: PositiveKg) {
  require assess(leg, aircraft, passenger_kg) returns _

  spec variant = aircraft.variant
  claim if leg.departure_runway_m is some(length) {
    variant.takeoff_runway is some(rows)
      and rows.any(row => row.length_m >= length or row.weight_kg >= variant.max_takeoff_kg)
  }

  claim if leg.arrival_runway_m is some(length) {
    variant.landing_runway is some(rows)
      and rows.any(row => row.length_m >= length or row.weight_kg >= variant.max_landing_kg)
  }
}

// An airport is never blamed if its runway allows all that the aircraft is certified to weigh.
pub proof fn no_ample_runway_is_blamed(leg: Leg, aircraft: Aircraft, passenger_kg: PositiveKg) {
  require assess(leg, aircraft, passenger_kg) returns _

  spec variant = aircraft.variant
  spec named = assess(leg, aircraft, passenger_kg).causes
  claim if named.has(:limit(:departure_runway)) {
    leg.departure_runway_m is some(length)
      and variant.takeoff_runway is some(rows)
      and runway.allowed_weight(rows, length) < variant.max_takeoff_kg
  }

  claim if named.has(:limit(:arrival_runway)) {
    leg.arrival_runway_m is some(length)
      and variant.landing_runway is some(rows)
      and runway.allowed_weight(rows, length) < variant.max_landing_kg
  }
}

// Flying `miles` through the air takes at least as long as the leg does over the ground.
spec fn covers_leg(miles: Int, leg: Leg, speed: Int) -> Bool {
  speed > leg.headwind_kt and miles * (speed - leg.headwind_kt) >= leg.distance_nm * speed
}

spec fn has_tables(variant: Variant, leg: Leg) -> Bool {
  has_table(variant.takeoff_runway, leg.departure_runway_m, variant.max_takeoff_kg)
    and has_table(variant.landing_runway, leg.arrival_runway_m, variant.max_landing_kg)
}

spec fn has_table(rows: runway.Rows?, length: Meters?, certified: PositiveKg) -> Bool {
  meters = length else return true
  rows is some(known) and runway.covers(known, meters, certified)
}

spec fn is_runway_weight(weight: Int?, rows: runway.Rows?, length: Meters?) -> Bool {
  meters = length else return weight is none
  weight is some(kg) and rows is some(known) and runway.is_allowed_weight(kg, known, meters)
}

spec fn is_fair(
  verdict: Verdict,
  aircraft: Aircraft,
  runways: RunwayWeights,
  passenger_kg: PositiveKg,
) -> Bool {
  seats = aircraft.variant.seats
  count = verdict.figures.passengers
  if verdict.figures.allowance != allowance(aircraft, runways, verdict.figures.still_air_miles) {
    return false
  }

  payload = verdict.figures.allowance.payload
    else return count == 0
      and verdict.causes == verdict.figures.allowance.limits.map(limit => Cause.limit(limit))

  if verdict.causes.has(:seats) != (count < verdict.figures.wanted and count == seats) {
    return false
  }

  one_more = (count + 1) * passenger_kg
  0 <= count <= seats
    and count * passenger_kg <= payload
    and (count == seats or one_more > payload)
    and every limit: Limit {
      verdict.causes.has(:limit(limit))
        == (count < verdict.figures.wanted
          and aircraft.plan(one_more, verdict.figures.still_air_miles)
            .breaks(limit, aircraft.variant, runways))
    }
}
