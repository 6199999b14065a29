// A customer's route, and the legs that it's flown in.
import json { Json }
import unicode
import ./leg { Leg, Wind }
import ./runway { Meters }
import ./units { Miles, Name }
import ./variant { Passengers }

// What a season omits is taken from its route.
pub data Season is Json {
  name: Name,
  headwind_kt: Wind? = none,
  return_headwind_kt: Wind? = none,
  departure_runway_m: Meters? = none,
  arrival_runway_m: Meters? = none,
  passengers: Passengers? = none,
}

type Seasons = List<Season>
  where it.size > 0, "needs at least one season",
    Set.of(it.map(each => unicode.name_key(each.name))).size == it.size,
    "can't have two seasons with the same name"

pub data Route is Json {
  name: Name,
  distance_nm: Miles,
  headwind_kt: Wind = 0,
  departure_runway_m: Meters? = none,
  arrival_runway_m: Meters? = none,
  passengers: Passengers? = none,  // None asks for every seat.
  round_trip: Bool = false,
  return_headwind_kt: Wind? = none,  // None reverses each season's outbound wind.
  seasons: Seasons? = none,
}
  where round_trip or not has_return_wind(return_headwind_kt, seasons),
    "can't have return_headwind_kt without round_trip"

fn has_return_wind(wind: Wind?, seasons: Seasons?) -> Bool {
  wind is not none
    or (seasons is some(all) and all.any(each => each.return_headwind_kt is not none))
}

pub fn Route.season(self, name: Str) -> Season? {
  (try @seasons).first_where(each => unicode.name_key(each.name) == unicode.name_key(name))
}

// The route with just that season, or none if it lacks it. One without seasons is flown all year.
pub fn Route.in_season(self, name: Str) -> Route? {
  if @seasons is none { return self }
  Route { ..self, seasons: [try @season(name)] }
}

// Season by season, out before back.
pub fn Route.legs(self) -> List<Leg> {
  claim @is_flown_in(result, @season_count())

  seasons = @seasons else return @legs_in(none)
  var legs = List<Leg>()
  for at, season in seasons {
    invariant @is_flown_in(legs, at)

    legs.append(@legs_in(season))
  }

  legs
}

pub fn Route.legs_in(self, season: Season?) -> List<Leg> {
  out = Leg {
    season: season?.name,
    direction: if @round_trip { :out } else { :one_way },
    distance_nm: @distance_nm,
    headwind_kt: season?.headwind_kt else @headwind_kt,
    departure_runway_m: season?.departure_runway_m else @departure_runway_m,
    arrival_runway_m: season?.arrival_runway_m else @arrival_runway_m,
    passengers: season?.passengers else @passengers,
  }

  if not @round_trip { return [out] }
  back = Leg {
    ..out,
    direction: :back,
    headwind_kt: season?.return_headwind_kt else @return_headwind_kt else -out.headwind_kt,
    departure_runway_m: out.arrival_runway_m,
    arrival_runway_m: out.departure_runway_m,
  }

  [out, back]
}

// A route without seasons is flown as if it had one, which gives nothing of its own.
spec fn Route.season_count(self) -> Int {
  if @seasons is some(all) { all.size } else { 1 }
}

spec fn Route.season_at(self, at: Int) -> Season {
  if @seasons is some(all) and 0 <= at < all.size { all[at] } else { Season { name: "all year" } }
}

// `legs` are those of the first `count` seasons.
spec fn Route.is_flown_in(self, legs: [Leg], count: Int) -> Bool {
  if legs.size != (if @round_trip { 2 * count } else { count }) { return false }
  every at, each in legs {
    each.distance_nm == @distance_nm
      and if not @round_trip {
        @is_way_out(each, at)
      } else if at % 2 == 0 {
        @is_way_out(each, at / 2)
      } else {
        @is_way_back(each, legs[at - 1], at / 2)
      }
  }
}

spec fn Route.is_way_out(self, leg: Leg, at: Int) -> Bool {
  season = @season_at(at)
  leg.headwind_kt == (season.headwind_kt else @headwind_kt)
    and leg.departure_runway_m == (season.departure_runway_m else @departure_runway_m)
    and leg.arrival_runway_m == (season.arrival_runway_m else @arrival_runway_m)
    and leg.passengers == (season.passengers else @passengers)
}

spec fn Route.is_way_back(self, leg: Leg, out: Leg, at: Int) -> Bool {
  given = @season_at(at).return_headwind_kt else @return_headwind_kt
  (if given is some(wind) {
    leg.headwind_kt == wind
  } else {
    leg.headwind_kt + out.headwind_kt == 0
  })
    and leg.departure_runway_m == out.arrival_runway_m
    and leg.arrival_runway_m == out.departure_runway_m
    and leg.passengers == out.passengers
}
