// Aircraft and studies for the tests.
import json
import ./burn { Row }
import ./route { Route, Season }
import ./runway
import ./study { Study }
import ./units { PositiveKg }
import ./variant { Reserves, Variant }

pub const example: Str = embed "../examples/kestrel.json"

// This burns 5 kg a mile at any weight, so its figures can be checked by hand.
pub fn steady() -> Variant {
  Variant {
    name: "Steady",
    empty_kg: 40_000,
    max_zero_fuel_kg: 60_000,
    max_landing_kg: 64_000,
    max_takeoff_kg: 72_000,
    tank_kg: 20_000,
    seats: 180,
    cruise_kt: 400,
    reserves: Reserves { fixed_kg: 2_000 },
    burn: [Row { weight_kg: 72_000, kg_per_hour: 2_000 }],
  }
}

// Its edges as the report lists them, which neither seats nor runways change.
pub const steady_edges = """
  Limit             Up to nm  Payload kg
  zero-fuel weight     2,000      20,000
  takeoff weight       3,600      12,000
  tank size            3,600           0
  """

// Its tables reach its certified weights.
pub fn with_runways() -> Variant {
  Variant {
    ..steady(),
    takeoff_runway: [
      runway.Row { length_m: 1_500, weight_kg: 62_000 },
      runway.Row { length_m: 2_500, weight_kg: 72_000 },
    ],
    landing_runway: [
      runway.Row { length_m: 1_200, weight_kg: 54_000 },
      runway.Row { length_m: 1_700, weight_kg: 64_000 },
    ],
  }
}

pub fn runway_table(rows: [(runway.Meters, PositiveKg)]) -> runway.Rows {
  runway.Rows.of(rows.map(((length_m, weight_kg)) => runway.Row { length_m, weight_kg }))
    else panic("not a table")
}

// Its tables stop below its certified weights, which are 72,000 and 64,000 kg.
pub fn low_tables() -> Variant {
  Variant {
    ..steady(),
    name: "A",
    takeoff_runway: runway_table([(1_500, 62_000), (2_200, 69_000)]),
    landing_runway: runway_table([(1_200, 54_000), (1_500, 60_000)]),
  }
}

// The wind stops the 151st passenger both ways in winter, and a runway does on the way out in
// summer.
pub fn tied_route() -> Route {
  seasons: List<Season> = [
    Season { name: "winter", headwind_kt: 50, return_headwind_kt: 50 },
    Season { name: "summer", departure_runway_m: 2_318 },
  ]
  Route { name: "Tie", distance_nm: 2_625, round_trip: true, seasons }
}

// A round trip that's too far for the tanks in every month but the last.
pub fn monthly_route() -> Route {
  seasons = List.filled_by(12, at => Season {
    name: "Month {at + 1}",
    headwind_kt: if at < 11 { 80 } else { 0 },
  })

  Route { name: "Monthly", distance_nm: 3_000, round_trip: true, seasons }
}

type Share = Int where 0 <= it <= 40

// The proportions of a small aircraft. Any of its limits may be the one that matters, or may tie.
pub data Sketch {
  payload: Share,
  landing: Share,
  takeoff: Share,
  tank: Share,
  first_row: Share,
  burn_rises: (Share, Share),
  reserves: (Share, Share, Share, Share),
  allowances: (Share, Share),
}

pub fn Sketch.variant(self) -> Variant {
  max_landing_kg = 1_100 + 10 * @landing
  max_takeoff_kg = 1_200 + 15 * @takeoff
  Variant {
    name: "Sketch",
    empty_kg: 1_000,
    max_zero_fuel_kg: 1_000 + 10 * @payload,
    max_landing_kg,
    max_takeoff_kg,
    tank_kg: 100 + 10 * @tank,
    seats: 4,
    cruise_kt: 130,
    taxi_kg: @allowances.0 / 4,
    climb_kg: @allowances.1 / 4,
    reserves: Reserves {
      fixed_kg: @reserves.0,
      minutes: @reserves.1 / 2,
      alternate_nm: @reserves.2 / 2,
      trip_percent: @reserves.3,
    },
    burn: [
      Row { weight_kg: 900 + 5 * @first_row, kg_per_hour: 100 },
      Row { weight_kg: 1_150, kg_per_hour: 100 + @burn_rises.0 },
      Row { weight_kg: max_takeoff_kg, kg_per_hour: 100 + @burn_rises.0 + 3 * @burn_rises.1 },
    ],
  }
}

// `routes` are the items of a JSON list, as a user would type them.
pub fn study_text(
  variants: List<Variant>,
  routes: Str,
  passenger_kg: Int = 100,
  title: Str? = none,
) -> Text {
  title_field = title.map(words => "\"title\": \"{words}\", ") else ""
  """
    \{{title_field}"passenger_kg": {passenger_kg},
     "variants": {json.encode(variants)}, "routes": [{routes}]}
    """
}

pub fn typed(routes: [Route]) -> Text { routes.map(route => json.encode(route)).join(", ") }

// This goes through JSON, as a user's study does.
pub fn study_of(variants: List<Variant>, routes: List<Route>, passenger_kg: Int = 100) -> Study {
  Study.read(study_text(variants, typed(routes), passenger_kg, title: "Sample"))
}
