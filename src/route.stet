// A customer's route, and the legs that it's flown in.
import json { Json }
import ./leg { Leg, Wind }
import ./runway { Meters }
import ./units { Miles, Name }
import ./variant { Passengers }

pub data Route is Json {
  name: Name,
  distance_nm: Miles,
  headwind_kt: Wind = 0,
  departure_runway_m: Meters? = none,
  arrival_runway_m: Meters? = none,
  passengers: Passengers? = none,  // None asks for every seat.
  round_trip: Bool = false,
  return_headwind_kt: Wind? = none,  // None reverses the outbound wind.
} where round_trip or return_headwind_kt is none, "can't have return_headwind_kt without round_trip"

pub fn Route.legs(self) -> List<Leg> {
  out = Leg {
    distance_nm: @distance_nm,
    headwind_kt: @headwind_kt,
    departure_runway_m: @departure_runway_m,
    arrival_runway_m: @arrival_runway_m,
    passengers: @passengers,
  }

  if not @round_trip { return [out] }
  back = Leg {
    ..out,
    name: "back",
    is_return: true,
    headwind_kt: @return_headwind_kt else -out.headwind_kt,
    departure_runway_m: out.arrival_runway_m,
    arrival_runway_m: out.departure_runway_m,
  }

  [Leg { ..out, name: "out" }, back]
}
