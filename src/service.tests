// Compares routes with a plain model, which types each leg as a one-way route and tries every load.
import ./flight { RunwayWeights }
import ./route { Season }
import ./runway
import ./samples { with_runways }
import ./variant { Variant }

fn aircraft() -> Aircraft { Aircraft(with_runways()) }

// There are few choices, so that legs often tie.
table Gust | kt: Int {
  tail     | -50
  calm     | 0
  breath   | 1
  head     | 50
}

table Strip | m: Int {
  tiny      | 1_100
  short     | 1_300
  fair      | 1_500
  good      | 2_318
  long      | 2_500
}

table Reach | nm: Int {
  hop       | 500
  middle    | 2_400
  far       | 2_625
  edge      | 3_150
  beyond    | 7_000
}

table Party  | count: Int {
  nobody     | 0
  few_seats  | 130
  some_seats | 150
  one_more   | 151
  most_seats | 170
  too_many   | 181
}

data Weather { out: Gust?, back: Gust?, departure: Strip?, arrival: Strip?, party: Party? }
type Year = List<Weather> where it.size <= 3
data Plan { reach: Reach, round_trip: Bool, usual: Weather, year: Year }

fn Weather.season(self, name: Str, round_trip: Bool) -> Season {
  Season {
    name,
    headwind_kt: @out?.kt,
    return_headwind_kt: if round_trip { @back?.kt } else { none },
    departure_runway_m: @departure?.m,
    arrival_runway_m: @arrival?.m,
    passengers: @party?.count,
  }
}

fn Plan.route(self) -> Route {
  usual = @usual.season("usual", @round_trip)
  seasons = List.filled_by(@year.size, at => @year[at].season("S{at}", @round_trip))
  Route {
    name: "Trip",
    distance_nm: @reach.nm,
    passengers: usual.passengers,
    round_trip: @round_trip,
    headwind_kt: usual.headwind_kt else 0,
    return_headwind_kt: usual.return_headwind_kt,
    departure_runway_m: usual.departure_runway_m,
    arrival_runway_m: usual.arrival_runway_m,
    seasons: if seasons.is_empty() { none } else { seasons },
  }
}

// Each leg's name, and the route that would have been typed for it.
fn Plan.one_way_routes(self) -> List<(Text, Route)> {
  var routes = List<(Text, Route)>()
  for at in 0..max(@year.size, 1) {
    (name, weather) = if @year.is_empty() { ("", @usual) } else { ("S{at}", @year[at]) }
    wind = (weather.out else @usual.out)?.kt else 0
    wind_back = (weather.back else @usual.back)?.kt else -wind
    home = (weather.departure else @usual.departure)?.m
    away = (weather.arrival else @usual.arrival)?.m
    passengers = (weather.party else @usual.party)?.count
    trip = Route { name: "Trip", distance_nm: @reach.nm, passengers }
    out = Route { ..trip, headwind_kt: wind, departure_runway_m: home, arrival_runway_m: away }
    back = Route {
      ..trip,
      headwind_kt: wind_back,
      departure_runway_m: away,
      arrival_runway_m: home,
    }

    if @round_trip {
      routes.push(("{name} out".trim(), out))
      routes.push(("{name} back".trim(), back))
    } else {
      routes.push((name, out))
    }
  }

  routes
}

// What keeps `count` passengers off a one-way route.
fn modeled_causes(route: Route, count: Int) -> List<Text> {
  plane = aircraft()
  variant = plane.variant
  takeoff = variant.takeoff_runway else panic("no table")
  landing = variant.landing_runway else panic("no table")
  runways = RunwayWeights {
    takeoff: route.departure_runway_m.map(length => Int(runway.allowed_weight(takeoff, length))),
    landing: route.arrival_runway_m.map(length => Int(runway.allowed_weight(landing, length))),
  }

  miles = (route.distance_nm * 400).ceil_div(400 - route.headwind_kt)
  broken = plane.plan(count * 100, miles).broken_limits(variant, runways)
  var causes: List<Text> = broken.map(limit => copy limit.words)
  if count > variant.seats { causes.push("seats") }
  causes
}

const in_order: List<Text> = [
  "zero-fuel weight",
  "landing weight",
  "takeoff weight",
  "tank size",
  "departure runway",
  "arrival runway",
  "seats",
]

// No flight counts as less than any payload.
fn modeled_payload(figures: Figures) -> Int { figures.allowance.payload else -1 }

fn wanted(route: Route) -> Int { route.passengers else 180 }

// Boards one passenger at a time, on each leg that wants more, until some leg can't take them.
fn modeled_result(legs: [(Text, Route)]) -> Text {
  for count in 0..=(legs.map(each => wanted(each.1)).max() else 0) {
    stops = legs
      .filter(each => count <= wanted(each.1))
      .map(((name, route)) => (copy name, modeled_causes(route, count)))
    var parts = List<Text>()
    for cause in in_order {
      names = stops.filter(each => each.1.has(cause)).map(each => copy each.0)
      if names.size == legs.size {
        parts.push(cause)
      } else if names.size > 0 {
        parts.push("{cause} ({names.join(", ")})")
      }
    }

    if parts.size > 0 {
      return (if count == 0 { "no flight: " } else { "short: " }) + parts.join(" + ")
    }
  }

  "served"
}

test "a route is judged as if each leg had been typed as a one-way route" (plan: Plan) {
  service = assess(plan.route(), aircraft(), 100)
  legs = plan.one_way_routes()
  expect service.legs.map(each => each.leg.name()) == legs.map(each => copy each.0)

  var tightest = 0
  for at, (_, route) in legs {
    alone = assess(route, aircraft(), 100)
    verdict = service.legs[at].verdict
    expect verdict == alone.tightest().verdict and verdict.outcome() == alone.outcome()
    expect service.figures().passengers <= verdict.figures.passengers

    (figures, best) = (verdict.figures, service.legs[tightest].verdict.figures)
    (payload, least) = (modeled_payload(figures), modeled_payload(best))
    if payload < least or (payload == least and figures.still_air_miles > best.still_air_miles) {
      tightest = at
    }
  }

  expect service.tightest() == service.legs[tightest]
  expect service.figures() == service.legs[tightest].verdict.figures
  expect service.outcome() == modeled_result(legs)
  expect service.falls_short() == service.legs.any(each => each.verdict.falls_short())
}

test "a leg with no flight is tighter than one that flies empty, and alone is named" {
  // The dry runway allows a kilogram less than one passenger, so neither leg carries anybody.
  seasons: List<Season> = [
    Season { name: "dry", arrival_runway_m: 1_200, headwind_kt: 50 },
    Season { name: "wet", arrival_runway_m: 1_199 },
  ]
  service = assess(Route { name: "Strip", distance_nm: 500, seasons }, aircraft(), 12_001)
  expect service.legs.map(each => each.verdict.outcome())
    == ["short: arrival runway", "no flight: arrival runway"]
  expect service.tightest().leg.name() == "wet"
  expect service.outcome() == "no flight: arrival runway (wet)"
}

test "seats don't stop an empty aircraft, even if there are none" {
  freighter = Aircraft(Variant { ..with_runways(), seats: 0 })
  far = Route { name: "Far", distance_nm: 3_300, headwind_kt: 70, passengers: 1 }
  expect assess(far, freighter, 100).outcome() == "no flight: tank size"

  service = assess(Route { ..far, round_trip: true }, freighter, 100)
  expect service.outcome() == "no flight: tank size (out)"
  expect service.legs.map(each => each.verdict.outcome())
    == ["no flight: tank size", "short: seats"]
}
