// Studies for the chart's tests, and the types that they're generated from.
import unicode
import ./burn { Row }
import ./route { Route, Season }
import ./ruler
import ./samples { Sketch, example, steady, study_of }
import ./study { Study }
import ./units { Miles }
import ./variant { Passengers, Reserves, Variant }

// The example's variants: the K-200, the K-300 and the K-300LR.
pub fn kestrels() -> List<Variant> { Study.read(example).performances.map(each => each.variant) }

pub fn seated(seats: [Passengers]) -> List<Variant> {
  List.filled_by(seats.size, n => Variant { ..steady(), name: "Model {n + 1}", seats: seats[n] })
}

pub fn route_to(distance_nm: Miles) -> Route { Route { name: "To {distance_nm}", distance_nm } }

type Hop = Int where 0 <= it <= 900
type Breeze = Int where -60 <= it <= 60
type Party = Int where 0 <= it <= 5
pub type Build = Int where 1 <= it <= 500
pub type Trips = List<(Hop, Breeze, Party?)> where it.size <= 4
pub type Tours = List<(Hop, Bool, (Breeze, Breeze)?, (Party?, Party?))> where it.size <= 2

pub fn trip_routes(trips: Trips) -> List<Route> {
  var routes = List<Route>()
  for at, (distance_nm, headwind_kt, passengers) in trips {
    routes.push(Route { name: "Trip {at}", distance_nm, headwind_kt, passengers })
  }

  routes
}

pub fn tour_routes(tours: Tours) -> List<Route> {
  var routes = List<Route>()
  for at, (distance_nm, round_trip, winds, parties) in tours {
    var route = Route { name: "Tour {at}", distance_nm, headwind_kt: -20, round_trip }
    if winds is some((wet, dry)) {
      route.seasons = [
        Season { name: "wet", headwind_kt: wet, passengers: parties.0 },
        Season { name: "dry", headwind_kt: dry, passengers: parties.1 },
      ]
    }

    routes.push(route)
  }

  routes
}

// Two small aircraft of different speeds. This is none if either can't fly at all.
pub fn sketched_study(
  sketches: (Sketch, Sketch),
  routes: List<Route>,
  passenger_kg: Build,
) -> Study? {
  variants: List<Variant> = [
    Variant { ..sketches.0.variant(), name: "First" },
    Variant { ..sketches.1.variant(), name: "Second", cruise_kt: 150 },
  ]
  study_of(variants, routes, passenger_kg) catch e {
    if e.message.contains("can't fly at all") { return none }
    fail e
  }
}

type Seats = Int where 20 <= it <= 26
pub type Fleet = List<Seats> where 1 <= it.size <= 8
type NearHop = Int where 100 <= it <= 112
pub type Rivals = List<(NearHop, Seats)> where it.size <= 3

// A passenger is about 4 pixels high and a mile about 3 wide, so the markers are all in a heap.
pub fn heap(fleet: Fleet, rivals: Rivals) -> Study {
  small = Variant {
    ..steady(),
    empty_kg: 1_000,
    max_zero_fuel_kg: 1_400,
    tank_kg: 400,
    reserves: Reserves {},
    burn: [Row { weight_kg: 1_800, kg_per_hour: 450 }],
    max_takeoff_kg: 1_800,
  }

  variants =
    List.filled_by(fleet.size, n => Variant { ..small, name: "Model {n}", seats: fleet[n] })
  routes = List.filled_by(rivals.size, n => {
    Route { name: "Trip {n}", distance_nm: rivals[n].0, passengers: rivals[n].1 }
  })

  study_of(variants, routes, 3)
}

type Gap = Int where 0 <= it <= 400
type Crowd = Int where 130 <= it <= 200
type Strip = Int where 1_200 <= it <= 1_700
pub type Neighbors = List<(Gap, Crowd, Strip?)> where 2 <= it.size <= 4

// Their stems are up to 110 pixels apart, which is about the width of a caption.
pub fn neighboring_routes(neighbors: [(Gap, Crowd, Strip?)]) -> List<Route> {
  var routes = List<Route>(), miles = 2_000
  for at, (gap, passengers, arrival_runway_m) in neighbors {
    miles += gap
    routes.push(Route { name: "Trip {at}", distance_nm: miles, passengers, arrival_runway_m })
  }

  routes
}

pub type Side = Int where 120 <= it <= 320
type Cabin = Int where 144 <= it <= 156
pub type Models = List<(Cabin, Bool)> where 3 <= it.size <= 8
type Reach = Int where 0 <= it <= 12
pub type Network = List<(Reach, Cabin)> where 1 <= it.size <= 5

// Many variants that often share a place, for the same reason or not.
pub fn crowd(models: Models, network: Network) -> Study {
  variants = List.filled_by(models.size, at => Variant {
    ..steady(),
    name: "Model {at}",
    seats: models[at].0 / 6 * 6,
    max_takeoff_kg: if models[at].1 { 62_000 } else { 72_000 },
  })

  routes = List.filled_by(network.size, at => Route {
    name: "Trip {at}",
    distance_nm: 400 * network[at].0,
    passengers: network[at].1,
  })

  study_of(variants, routes)
}

type Repeats = Int where 1 <= it <= 30

// Two letters over and over, so that an error in the width of either adds up.
pub data Spelling { letters: (u16, u16), repeats: Repeats }

pub fn Spelling.name(self, prefix: Str) -> Text {
  all = ruler.letters().filter(letter => unicode.is_letter(letter))
  (first, second) = (all[Int(@letters.0) % all.size], all[Int(@letters.1) % all.size])
  prefix + "{first}{second}".repeat(@repeats)
}
