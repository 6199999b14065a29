// A study's figures as plain text.
import unicode
import ./bidi
import ./flight
import ./leg { Figures }
import ./route { Route }
import ./service { Flown, Service }
import ./study { Performance, Study }

pub fn report(study: Study) -> Text {
  var sections: List<Text> = ["{study.heading()}\n"]
  for performance in study.performances {
    seats = performance.variant.seats.with_noun("seat", "seats")
    sections.push("{bidi.marked(performance.variant.name)}, {seats}\n{edge_table(performance)}")
    if not study.routes.is_empty() {
      sections.push("{route_table(study.routes, performance.services)}{performance.tally()}\n")
    }
  }

  sections.join("\n")
}

fn edge_table(performance: Performance) -> Text {
  var rows: List<List<Text>> = [["Limit", "Up to nm", "Payload kg"]]
  for edge in performance.envelope.edges {
    corner = performance.envelope.corner(edge)
    rows.push([
      flight.describe(edge.limits),
      corner.miles.with_commas(),
      corner.payload.with_commas(),
    ])
  }

  columns(rows, [:left, :right, :right])
}

fn route_table(routes: [Route], services: [Service]) -> Text {
  var rows: List<List<Text>> = [
    ["Route", "Still-air nm", "Payload kg", "Passengers", "Wanted", "Result"],
  ]
  for at, service in services {
    rows.push(row(bidi.marked(routes[at].name), service.figures(), service.outcome()))
    if service.is_plain() { continue }
    for Flown { leg, verdict } in service.legs {
      rows.push(row("  {leg.marked_name()}", verdict.figures, verdict.outcome()))
    }
  }

  columns(rows, [:left, :right, :right, :right, :right, :left])
}

fn row(name: Str, figures: Figures, outcome: Str) -> List<Text> {
  [
    name,
    figures.still_air_miles.with_commas(),
    figures.allowance.payload.map(payload => payload.with_commas()) else "-",
    figures.passengers.with_commas(),
    figures.wanted.with_commas(),
    outcome,
  ]
}

// Lines the cells up, two spaces apart. `unicode.format_table` would drop the names' marks.
fn columns(rows: [List<Text>], alignments: [unicode.Align]) -> Text {
  var widths = List.filled(alignments.size, 0), text = ""
  for cells in rows {
    for at, cell in cells { widths[at] = max(widths[at], unicode.display_width(cell)) }
  }

  for cells in rows {
    for at, cell in cells {
      is_last = at == cells.size - 1
      match alignments[at] {
        :left if is_last => text.add(cell)
        :left => text.add(unicode.pad_end(cell, widths[at]))
        :right => text.add(unicode.pad_start(cell, widths[at]))
      }

      text.add(if is_last { "\n" } else { "  " })
    }
  }

  text
}
