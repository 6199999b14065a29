import ./burn
import ./samples { Sketch, steady, with_runways }

fn leg(distance_nm: Miles) -> Leg { Leg { distance_nm } }

fn outcome(leg: Leg) -> (Int, Text) {
  verdict = assess(leg, Aircraft(with_runways()), 100)
  expect verdict.falls_short() == not verdict.causes_in_words().is_empty()
  (verdict.figures.passengers, verdict.causes_in_words())
}

test "passengers are rounded down, and never outnumber the seats" {
  expect outcome(leg(500)) == (180, "")
  expect outcome(leg(2_400)) == (180, "")
  expect outcome(leg(2_401)) == (179, "takeoff weight")  // There's payload for 179.95.
}

test "a route is measured against the passengers that it asks for" {
  expect outcome(Leg { ..leg(3_000), passengers: 150 }) == (150, "")
  expect outcome(Leg { ..leg(3_000), passengers: 151 }) == (150, "takeoff weight")
  expect outcome(Leg { ..leg(500), passengers: 181 }) == (180, "seats")
  expect outcome(Leg { ..leg(2_400), passengers: 181 }) == (180, "takeoff weight + seats")
}

test "wind changes the distance through the air, which is rounded up" {
  expect still_air_miles(Leg { ..leg(2_100), headwind_kt: 50 }, 400) == 2_400
  expect still_air_miles(Leg { ..leg(2_101), headwind_kt: 50 }, 400) == 2_402
  expect still_air_miles(Leg { ..leg(2_700), headwind_kt: -50 }, 400) == 2_400
  expect outcome(Leg { ..leg(2_400), headwind_kt: 80 }) == (150, "takeoff weight")
  expect outcome(Leg { ..leg(10), headwind_kt: 400 }) fails LegError.headwind_too_strong
  expect outcome(Leg { ..leg(1_000), headwind_kt: 399 }) fails LegError.headwind_too_strong
}

test "a runway is named only where it's what stops the route" {
  expect outcome(Leg { ..leg(3_000), departure_runway_m: 2_000 }) == (100, "departure runway")
  expect outcome(Leg { ..leg(3_000), departure_runway_m: 2_500 }) == (150, "takeoff weight")
  expect outcome(Leg { ..leg(500), departure_runway_m: 2_000 }) == (180, "")
  expect outcome(Leg { ..leg(500), arrival_runway_m: 1_300 }) == (140, "arrival runway")
  expect outcome(Leg { ..leg(3_500), arrival_runway_m: 1_300 }) == (125, "takeoff weight")
  expect outcome(Leg { ..leg(500), departure_runway_m: 1_499 }) == (0, "departure runway")
}

test "a route that can't be flown falls short, even if it asks for nobody" {
  expect outcome(Leg { ..leg(3_601), passengers: 0 }) == (0, "tank size")
  expect outcome(leg(7_000)) == (0, "takeoff weight + tank size")
}

fn in_words(leg: Leg) -> Text { assess(leg, Aircraft(with_runways()), 100).outcome() }

test "an outcome tells a route that's served from one that's short or can't be flown" {
  expect in_words(leg(2_400)) == "served"
  expect in_words(Leg { ..leg(3_600), passengers: 0 }) == "served"
  expect in_words(Leg { ..leg(2_000), passengers: 181 }) == "short: seats"
  expect in_words(Leg { ..leg(2_400), passengers: 181 }) == "short: takeoff weight + seats"
  expect in_words(Leg { ..leg(3_601), passengers: 0 }) == "no flight: tank size"
  expect in_words(Leg { ..leg(500), departure_runway_m: 1, arrival_runway_m: 1 })
    == "no flight: departure runway + arrival runway"
}

test "only the tightest limit is named, though the wanted load breaks others too" {
  trip = Leg { ..leg(3_000), departure_runway_m: 2_000 }
  flight = Aircraft(steady()).plan(18_000, 3_000)
  expect flight.broken_limits(steady(), runway_weights(trip, with_runways()))
    == [:takeoff_weight, :departure_runway]
  expect in_words(trip) == "short: departure runway"
}

test "limits that stop the same passenger are both named, though one is tighter by some kilograms" {
  // The takeoff weight allows 14,995 kg and the runway 14,985, so each has room for 149 passengers.
  trip = Leg { ..leg(3_001), passengers: 150 }
  expect outcome(trip) == (149, "takeoff weight")
  expect outcome(Leg { ..trip, departure_runway_m: 2_499 })
    == (149, "takeoff weight + departure runway")
}

test "a runway needs a table" {
  expect runway_weights(
    Leg { ..leg(1), departure_runway_m: 900 },
    steady(),
  ) fails LegError.no_takeoff_table
  expect runway_weights(
    Leg { ..leg(1), arrival_runway_m: 900 },
    steady(),
  ) fails LegError.no_landing_table
}

type Hop = Int where 0 <= it <= 400
type Cap = Int where 1_100 <= it <= 1_600

test "lifting the named limits helps, and lifting all the others doesn't" (
  sketch: Sketch,
  miles: Hop,
  takeoff: Cap,
  landing: Cap,
) {
  variant = Variant {
    ..sketch.variant(),
    takeoff_runway: [runway.Row { length_m: 500, weight_kg: takeoff }],
    landing_runway: [runway.Row { length_m: 500, weight_kg: landing }],
  }

  trip = Leg { ..leg(miles), departure_runway_m: 500, arrival_runway_m: 500 }
  before = assess(trip, Aircraft(variant), 90).figures.allowance
  var helped = copy variant, unhelped = copy variant
  for limit in flight.Limit.all {
    if before.limits.has(limit) { lift(edit helped, limit) } else { lift(edit unhelped, limit) }
  }

  expect assess(trip, Aircraft(unhelped), 90).figures.allowance.payload == before.payload

  // Once a certified weight is raised, a runway that allowed it may become the limit.
  after = assess(trip, Aircraft(helped), 90).figures.allowance
  expect after.rank() > before.rank()
    or (takeoff >= variant.max_takeoff_kg and after.limits.has(:departure_runway))
    or (landing >= variant.max_landing_kg and after.limits.has(:arrival_runway))
}

fn lift(edit variant: Variant, limit: flight.Limit) {
  ample = 5_000
  match limit {
    :zero_fuel_weight => variant.max_zero_fuel_kg = ample
    :landing_weight => variant.max_landing_kg = ample
    :takeoff_weight => {
      variant.burn.push(burn.Row { ..variant.burn[variant.burn.size - 1], weight_kg: ample })
      variant.max_takeoff_kg = ample
    }
    :tank_size => variant.tank_kg = ample
    :departure_runway => variant.takeoff_runway = [runway.Row { length_m: 500, weight_kg: ample }]
    :arrival_runway => variant.landing_runway = [runway.Row { length_m: 500, weight_kg: ample }]
  }
}

// Rows 100 m apart, whose weights rise through the certified one.
fn rising_table(certified: PositiveKg, row_count: Size) -> runway.Rows {
  List.filled_by(row_count, at => runway.Row {
    length_m: 1_000 + 100 * at,
    weight_kg: certified + [-9_000, -9_000, -1, 0, 1_000][at],
  })
}

fn with_rows(takeoff: Size, landing: Size) -> Aircraft {
  // The landing weight comes before the zero-fuel weight here, so that it can be the limit.
  variant = Variant { ..steady(), max_landing_kg: 61_000, seats: 200 }
  Aircraft(Variant {
    ..variant,
    takeoff_runway: rising_table(variant.max_takeoff_kg, takeoff),
    landing_runway: rising_table(variant.max_landing_kg, landing),
  })
}

test "leaving off a table's last rows gets a route refused, or changes nothing" {
  whole = with_rows(5, 5)
  cut = with_rows(each(1..5), each(1..5))
  var lengths: List<Meters?> = [none]
  for row in rising_table(60_000, 5) { lengths.extend([row.length_m, row.length_m + 1]) }
  for departure_runway_m in lengths {
    for arrival_runway_m in lengths {
      for miles in [500, 2_400] {
        trip = Leg { ..leg(miles), departure_runway_m, arrival_runway_m }
        verdict = assess(trip, cut, 100) catch _ { continue }
        expect verdict == assess(trip, whole, 100)
      }
    }
  }
}
