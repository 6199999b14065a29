// A study's figures as plain text.
import unicode
import ./flight
import ./leg { Verdict }
import ./route { Route }
import ./service { Flown, Service }
import ./study { Performance, Study }

pub fn report(study: Study) -> Text {
  var sections: List<Text> = ["{study.title}\n"]
  for performance in study.performances {
    sections.push(
      "{performance.variant.name}, {performance.variant.seats.with_noun("seat", "seats")}\n{edge_table(performance)}"
    )
    if not study.routes.is_empty() {
      sections.push("{route_table(study.routes, performance.services)}{performance.tally()}\n")
    }
  }

  sections.join("\n")
}

fn edge_table(performance: Performance) -> Text {
  var rows: List<List<Text>> = [["Limit", "Up to nm", "Payload kg"]]
  for edge in performance.envelope.edges {
    corner = performance.envelope.corner(edge)
    rows.push([
      flight.describe(edge.limits),
      corner.miles.with_commas(),
      corner.payload.with_commas(),
    ])
  }

  unicode.format_table(rows, [:left, :right, :right])
}

fn route_table(routes: [Route], services: [Service]) -> Text {
  var rows: List<List<Text>> = [
    ["Route", "Still-air nm", "Payload kg", "Passengers", "Wanted", "Result"],
  ]
  for at, service in services {
    rows.push(row(routes[at].name, service.figures(), service.outcome()))
    for Flown { leg, verdict } in service.legs {
      if not leg.name.is_empty() { rows.push(row("  {leg.name}", verdict, verdict.outcome())) }
    }
  }

  unicode.format_table(rows, [:left, :right, :right, :right, :right, :left])
}

fn row(name: Str, verdict: Verdict, outcome: Str) -> List<Text> {
  [
    name,
    verdict.still_air_miles.with_commas(),
    verdict.allowance.payload.map(payload => payload.with_commas()) else "-",
    verdict.passengers.with_commas(),
    verdict.wanted.with_commas(),
    outcome,
  ]
}
