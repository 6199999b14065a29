// How well a variant serves a route, which is only as well as it flies the route's tightest leg.
import ./flight { Aircraft, Limit }
import ./leg { Leg, Verdict }
import ./route { Route }
import ./units { PositiveKg }

pub data Flown { leg: Leg, verdict: Verdict }

pub type Service { pub readonly legs: List<Flown>, tightest_at: Size }
  claim @tightest_at < @legs.size

pub data BadLeg { message: Text }

pub fn assess(route: Route, aircraft: Aircraft, passenger_kg: PositiveKg) -> Service {
  legs = route.legs().map(each => {
    verdict = leg.assess(each, aircraft, passenger_kg) catch e {
      place = if each.name.is_empty() { "{route.name}" } else { "{route.name} ({each.name})" }
      fail BadLeg { message: "{place}: {e.message(each)}" }
    }

    Flown { leg: each, verdict }
  })

  Service { tightest_at: find_tightest(legs), legs }
}

// The least payload, then the longest still-air distance, then the earliest.
fn find_tightest(legs: [Flown]) -> Size {
  legs.find_min_by(each => (each.verdict.allowance.payload else -1, -each.verdict.still_air_miles))
    else panic("a route has a leg")
}

pub fn Service.tightest(self) -> read Flown { @legs[@tightest_at] }

// The route's figures are its tightest leg's. That leg's words aren't, since others may stop it
// too.
pub fn Service.figures(self) -> read Verdict { @legs[@tightest_at].verdict }

pub fn Service.falls_short(self) -> Bool { @figures().falls_short() }

// Whether `label` names something that stops the route's next passenger, or else its empty flight,
// on a leg. One with more room than the tightest can take that load, whatever it would meet later.
fn Service.stops(self, label: Str, verdict: Verdict) -> Bool {
  verdict.passengers == @figures().passengers
    and (verdict.allowance.payload is none) == (@figures().allowance.payload is none)
    and verdict.obstacles().has(label)
}

// The label, with the legs that it stops unless that's all of them.
fn Service.obstacle(self, label: Str) -> Text? {
  stopped = @legs.filter(each => @stops(label, each.verdict))
  if stopped.is_empty() { return none }
  if stopped.size == @legs.size { return label }
  "{label} ({stopped.map(each => each.leg.name).join(", ")})"
}

// What stops the route, in words. It's empty if the route is served.
pub fn Service.stopped_by(self) -> Text {
  var labels: List<Str> = Limit.all.map(limit => limit.label)
  labels.push("seats")
  labels.filter_map(label => @obstacle(label)).join(" + ")
}

// Whether the route is a round trip or has seasons.
pub fn Service.has_named_legs(self) -> Bool { not @tightest().leg.name.is_empty() }

pub fn Service.outcome(self) -> Text { @figures().outcome_naming(@stopped_by()) }
