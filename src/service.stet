// How well a variant serves a route, which is only as well as it flies each of the route's legs.
import ./allowance
import ./cause { Cause }
import ./flight { Aircraft, Limit }
import ./leg { Figures, Leg, Verdict }
import ./route { Route }
import ./units { Load, PositiveKg }
import ./variant { Passengers }

pub data Flown { leg: Leg, verdict: Verdict }

pub type Service { pub readonly legs: List<Flown>, tightest_at: Size, deciding_at: Size }
  claim is_tightest(@tightest_at, @legs)
  claim is_deciding(@deciding_at, @legs)

pub data BadLeg { message: Text }

pub fn assess(route: Route, aircraft: Aircraft, passenger_kg: PositiveKg) -> Service {
  claim succeeds
    == every each in route.legs() { leg.assess(each, aircraft, passenger_kg) returns _ }
  claim if succeeds { result.is_for(route, aircraft, passenger_kg) }

  legs = route.legs().map(each => {
    verdict = leg.assess(each, aircraft, passenger_kg) catch e {
      place = if each.is_whole_route() { "{route.name}" } else { "{route.name} ({each.name()})" }
      fail BadLeg { message: "{place}: {e.message(each)}" }
    }

    Flown { leg: each, verdict }
  })

  Service { tightest_at: find_tightest(legs), deciding_at: find_deciding(legs), legs }
}

// The least payload, then the longest still-air distance, then the earliest.
fn find_tightest(legs: [Flown]) -> Size {
  claim is_tightest(result, legs)

  legs.find_min_by(
    each => (each.verdict.figures.allowance.rank(), -each.verdict.figures.still_air_miles)
  ) else panic("a route has a leg")
}

// The leg with the least payload of those that fall short, if any do. That needn't be the tightest
// of all, whose season may ask for fewer passengers than another's.
fn find_deciding(legs: [Flown]) -> Size {
  claim is_deciding(result, legs)

  legs.find_min_by(each => (not each.verdict.falls_short(), each.verdict.figures.allowance.rank()))
    else panic("a route has a leg")
}

pub fn Service.tightest(self) -> read Flown { @legs[@tightest_at] }

// The route's figures are its tightest leg's. Its result isn't, since other legs may fall short
// too, or instead.
pub fn Service.figures(self) -> read Figures { @legs[@tightest_at].verdict.figures }

// A plain route isn't a round trip, and has no seasons. So it has one leg, which needs no name.
pub fn Service.is_plain(self) -> Bool { @tightest().leg.is_whole_route() }

// The verdict that says whether the route is served, and which passenger is first turned away.
fn Service.deciding(self) -> read Verdict { @legs[@deciding_at].verdict }

pub fn Service.falls_short(self) -> Bool { @deciding().falls_short() }

// Whether the route's result names `cause` for a leg. It has to stop the first passenger who's
// turned away, or else the empty flight. A leg with more room can take that load, whatever it meets
// later.
fn Service.blames(self, cause: Cause, verdict: Verdict) -> Bool {
  claim if result { verdict.falls_short() }

  verdict.figures.passengers == @deciding().figures.passengers
    and verdict.figures.has_flight() == @deciding().figures.has_flight()
    and verdict.causes.has(cause)
}

// One cause, and in brackets the legs that it's blamed for, unless that's all of them. This is none
// if it's blamed for none.
fn Service.cause_with_legs(self, cause: Cause) -> Text? {
  claim (result is not none) == @legs.any(each => @blames(cause, each.verdict))
  claim if result is some(words) {
    words.starts_with(cause.words())
      and (words == cause.words()) == @legs.all(each => @blames(cause, each.verdict))
  }

  blamed = @legs.filter(each => @blames(cause, each.verdict))
  if blamed.is_empty() { return none }
  if blamed.size == @legs.size { return cause.words() }
  "{cause.words()} ({blamed.map(each => each.leg.marked_name()).join(", ")})"
}

// Such as "takeoff weight (out) + seats". It's empty if the route is served.
pub fn Service.causes_in_words(self) -> Text {
  claim result == cause.all().filter_map(each => @cause_with_legs(each)).join(" + ")
  claim if @falls_short() { not result.is_empty() }

  named = cause.all().filter_map(each => @cause_with_legs(each))
  spec first = @deciding().causes.first() else Cause.seats
  prove if @falls_short() {
    cause.all().has(first) and @blames(first, @legs[@deciding_at].verdict)
  }

  named.join(" + ")
}

// The route's result, as the report and the chart's table give it.
pub fn Service.outcome(self) -> Text {
  claim (result == "served") == not @falls_short()
  claim if not @figures().has_flight() { result == "no flight: " + @causes_in_words() }
  claim if @figures().has_flight() and @falls_short() { result == "short: " + @causes_in_words() }

  @deciding().standing().with_causes(@causes_in_words())
}

// A route promises no more than any leg can carry, and is served exactly when all of them are.
pub proof fn is_as_good_as_its_worst_leg(
  route: Route,
  aircraft: Aircraft,
  passenger_kg: PositiveKg,
) {
  require assess(route, aircraft, passenger_kg) returns _

  spec service = assess(route, aircraft, passenger_kg)
  claim every each in service.legs {
    service.figures().passengers <= each.verdict.figures.passengers
  }

  claim service.falls_short() == service.legs.any(each => each.verdict.falls_short())
  claim service.figures().has_flight()
    == service.legs.all(each => each.verdict.figures.has_flight())
}

// Some number of passengers can be flown on every leg exactly when it's no more than the route's.
pub proof fn passengers_are_just_those_that_can_fly_every_leg(
  route: Route,
  aircraft: Aircraft,
  passenger_kg: PositiveKg,
  count: Passengers,
  load: Load,
) {
  require load == count * passenger_kg
  require assess(route, aircraft, passenger_kg) returns _

  spec service = assess(route, aircraft, passenger_kg)
  spec fits = count <= aircraft.variant.seats
    and every each in service.legs { each.can_lift(load, aircraft) }
  claim fits == (service.figures().has_flight() and count <= service.figures().passengers)

  prove every each in service.legs {
    (count <= aircraft.variant.seats and each.can_lift(load, aircraft))
      == (each.verdict.figures.has_flight() and count <= each.verdict.figures.passengers)
  } by {
    leg.passengers_are_just_those_that_can_fly(each.leg, aircraft, passenger_kg, count, load)
  }
}

// A customer who's told "served" can fly every leg with all the passengers that it asks for.
pub proof fn a_served_route_leaves_nobody_behind(
  route: Route,
  aircraft: Aircraft,
  passenger_kg: PositiveKg,
  load: Load,
  at: Size,
) {
  require assess(route, aircraft, passenger_kg) returns _

  spec service = assess(route, aircraft, passenger_kg)

  require service.outcome() == "served", at < route.legs().size

  spec wanted = route.legs()[at].passengers else aircraft.variant.seats

  require load == wanted * passenger_kg

  claim wanted <= aircraft.variant.seats and service.legs[at].can_lift(load, aircraft)

  leg.passengers_are_just_those_that_can_fly(route.legs()[at], aircraft, passenger_kg, wanted, load)
}

// A limit is named for a leg exactly when that leg wants the route's first passenger who's turned
// away, and they would break it there. If some leg has no flight, it's the empty aircraft that has
// to break it.
pub proof fn what_is_named_stops_the_next_passenger(
  route: Route,
  aircraft: Aircraft,
  passenger_kg: PositiveKg,
  count: Int,
  load: Load,
  at: Size,
  limit: Limit,
) {
  require assess(route, aircraft, passenger_kg) returns _

  spec service = assess(route, aircraft, passenger_kg)

  require at < service.legs.size
  require service.legs.any(each => each.first_turned_away() == count)
  require every each in service.legs { count <= (each.first_turned_away() else count) }
  require load == count * passenger_kg

  spec flown = service.legs[at]
  spec is_wanted = count <= flown.verdict.figures.wanted
  claim if service.tightest().verdict.falls_short() {
    service.tightest().first_turned_away() == count
  }

  claim service.blames(:seats, flown.verdict) == (is_wanted and count > aircraft.variant.seats)
  claim service.blames(:limit(limit), flown.verdict)
    == (is_wanted
      and aircraft.plan(load, flown.verdict.figures.still_air_miles)
        .breaks(limit, aircraft.variant, leg.runway_weights(flown.leg, aircraft.variant)))

  is_as_good_as_its_worst_leg(route, aircraft, passenger_kg)
  allowance.allows_just_what_can_fly(
    aircraft,
    leg.runway_weights(flown.leg, aircraft.variant),
    flown.verdict.figures.still_air_miles,
    load,
  )

  // The legs that are blamed are those that turn this very passenger away,
  spec is_first = flown.first_turned_away() == count
  prove service.blames(:limit(limit), flown.verdict)
    == (is_first and flown.verdict.causes.has(:limit(limit)))

  // and their causes are what that load breaks.
  prove if is_first {
    flown.verdict.causes.has(:limit(limit))
      == aircraft.plan(load, flown.verdict.figures.still_air_miles)
        .breaks(limit, aircraft.variant, leg.runway_weights(flown.leg, aircraft.variant))
  } by {
    if flown.verdict.figures.has_flight() {
      leg.what_is_named_is_all_that_stops_one_more(flown.leg, aircraft, passenger_kg, load, limit)
    } else {
      leg.what_is_named_is_all_that_grounds_it(flown.leg, aircraft, passenger_kg, limit)
    }
  }
}

// The fewest passengers that are wanted and can't be flown, which is 0 if there's no flight.
spec fn Flown.first_turned_away(self) -> Int? {
  if @verdict.figures.allowance.payload is none { return 0 }
  if @verdict.figures.passengers < @verdict.figures.wanted {
    @verdict.figures.passengers + 1
  } else {
    none
  }
}

spec fn Flown.can_lift(self, load: Load, aircraft: Aircraft) -> Bool {
  leg.runway_weights(@leg, aircraft.variant) returns runways
    and aircraft.plan(load, @verdict.figures.still_air_miles).is_within(aircraft.variant, runways)
}

// Each leg is there, in order, with the verdict that it gets by itself.
spec fn Service.is_for(self, route: Route, aircraft: Aircraft, passenger_kg: PositiveKg) -> Bool {
  @legs.size == route.legs().size and every at, each in @legs {
    each.leg == route.legs()[at]
      and leg.assess(each.leg, aircraft, passenger_kg) returns verdict
      and each.verdict == verdict
  }
}

spec fn is_tightest(chosen: Size, legs: [Flown]) -> Bool {
  chosen < legs.size and every at, each in legs {
    not is_tighter(each.verdict.figures, legs[chosen].verdict.figures)
      and (at >= chosen or is_tighter(legs[chosen].verdict.figures, each.verdict.figures))
  }
}

spec fn is_deciding(chosen: Size, legs: [Flown]) -> Bool {
  chosen < legs.size and every each in legs {
    if each.verdict.falls_short() {
      legs[chosen].verdict.falls_short()
        and legs[chosen].verdict.figures.allowance.lightest_refused()
          <= each.verdict.figures.allowance.lightest_refused()
    }
  }
}

spec fn is_tighter(one: Figures, other: Figures) -> Bool {
  if one.allowance.payload == other.allowance.payload {
    return one.still_air_miles > other.still_air_miles
  }

  one.allowance.lightest_refused() < other.allowance.lightest_refused()
}
