// The tables below the plot. They have every edge and every route, however crowded the plot is.
import markup
import ./arial
import ./bidi
import ./curves
import ./draw { Font, Pen, Xy, xy }
import ./flight
import ./leg { Leg, Wind }
import ./route { Route }
import ./service { Service }
import ./study { Study }

const main_height = 26.0
const note_height = 16.0
const heading_height = 32.0
const gap = 36.0
const result_width = 480.0  // A list of legs is wrapped at this many pixels.
const note_font = Font { color: draw.muted }
const alert_font = Font { color: "#b3261e", is_bold: true }

data Line { words: Text, font: Font, padding: F64 = 0.0 }
data Cell { main: Line, notes: List<Line> }

// `totals` go under the columns after the first. They're short, so they never widen one.
pub type Table { headings: List<Line>, rows: List<List<Cell>>, totals: List<Line> = [] }

fn bold(words: Str, color: Str = draw.ink) -> Line {
  Line { words, font: Font { size: 13.0, color, is_bold: true } }
}

fn plain(words: Str) -> Line { Line { words, font: Font { size: 13.0 } } }
fn note(words: Str) -> Line { Line { words, font: note_font } }

// For a line that names seasons. It may be nothing but their names, so that a small error in each
// letter's width could use up the gap before the next column.
fn padded_note(words: Str, font: Font = note_font) -> Line {
  Line { words, font, padding: arial.padding(words, font.size) }
}

fn Line.width(self) -> F64 { @font.width(@words) + @padding }

pub fn edges(study: Study) -> Table {
  var rows = List<List<Cell>>()
  for index, performance in study.performances {
    variant = performance.variant
    var row: List<Cell> = [
      Cell {
        main: bold(variant.name, curves.pen_for(index).color),
        notes: [note("{variant.seats.with_noun("seat", "seats")}, {variant.cruise_kt} kt")],
      },
    ]
    for edge in performance.envelope.edges {
      corner = performance.envelope.corner(edge)
      row.push(Cell {
        main: plain(flight.describe(edge.limits)),
        notes: [note("to {corner.miles.with_commas()} nm with {corner.payload.with_commas()} kg")],
      })
    }

    rows.push(row)
  }

  Table { headings: [bold("Variant"), bold("Limits, in order")], rows }
}

pub fn routes(study: Study) -> Table {
  var headings: List<Line> = [bold("Route")]
  var rows: List<List<Cell>> = study.routes.map(each => [route_cell(each)])
  for index, performance in study.performances {
    headings.push(bold(performance.variant.name, curves.pen_for(index).color))
    for at, service in performance.services { rows[at].push(service_cell(service)) }
  }

  Table { headings, rows, totals: study.performances.map(each => bold(each.tally())) }
}

// Each season has a line of its own, with the winds and runways that it takes from the route filled
// in.
fn route_cell(route: Route) -> Cell {
  var facts: List<Text> = ["{route.distance_nm.with_commas()} nm"]
  if route.round_trip {
    facts.push("round trip")
  } else if route.seasons is not none {
    facts.push("one way")
  }

  if route.seasons is none { facts.append(conditions(route.legs())) }
  if route.passengers is some(wanted) { facts.push(wants(wanted)) }
  var notes: List<Line> = [note(facts.join(", "))]
  if route.seasons is some(seasons) {
    for season in seasons {
      var words = conditions(route.legs_in(season))
      if words.is_empty() { words.push(wind(0)) }
      if season.passengers is some(wanted) { words.push(wants(wanted)) }
      notes.push(padded_note("{bidi.marked(season.name)}: {words.join(", ")}"))
    }
  }

  Cell { main: plain(route.name), notes }
}

fn wants(passengers: Int) -> Text { "wants {passengers.with_commas()}" }

// `legs` are the way out and any way back, in one season.
fn conditions(legs: [Leg]) -> List<Text> {
  out = legs[0]
  var facts = List<Text>()
  if out.headwind_kt != 0 { facts.push(wind(out.headwind_kt)) }
  if out.departure_runway_m is some(length) { facts.push("takes off in {length.with_commas()} m") }
  if out.arrival_runway_m is some(length) { facts.push("lands in {length.with_commas()} m") }
  if legs is [_, back] and legs.any(each => each.headwind_kt != 0) {
    facts.push("{wind(back.headwind_kt)} back")
  }

  facts
}

fn wind(headwind_kt: Wind) -> Text {
  if headwind_kt == 0 { return "no wind" }
  if headwind_kt > 0 { "{headwind_kt} kt headwind" } else { "{-headwind_kt} kt tailwind" }
}

fn service_cell(service: Service) -> Cell {
  figures = service.figures()
  main = plain(
    "{figures.passengers.with_noun("passenger", "passengers")}, {figures.still_air_miles.with_commas()} nm in still air"
  )
  font = if service.falls_short() { alert_font } else { note_font }
  if service.is_plain() {
    return Cell { main, notes: [Line { words: service.outcome(), font }] }
  }

  var notes = font.wrap(service.outcome(), result_width).map(words => padded_note(words, font))
  notes.push(padded_note("tightest leg: {service.tightest().leg.marked_name()}"))
  Cell { main, notes }
}

fn Cell.width(self) -> F64 {
  max(@main.width(), @notes.map(line => line.width()).max() else 0.0)
}

fn row_height(row: [Cell]) -> F64 {
  main_height + note_height * F64(row.map(cell => cell.notes.size).max() else 0)
}

fn Table.column_widths(self) -> List<F64> {
  var widths = @headings.map(heading => heading.width() + gap)
  for row in @rows {
    widths.grow_to(row.size, 0.0)
    for at, cell in row { widths[at] = max(widths[at], cell.width() + gap) }
  }

  widths
}

pub fn Table.width(self) -> F64 { @column_widths().sum() }

pub fn Table.height(self) -> F64 {
  heading_height
    + @rows.sum(row => row_height(row))
    + if @totals.is_empty() { 0.0 } else { heading_height }
}

// The columns are stretched to fill `width`.
pub fn Table.svg(self, origin: Xy, width: F64) -> Html {
  stretch = width / @width()
  var starts: List<F64> = [origin.x]
  for at, each in @column_widths() { starts.push(starts[at] + each * stretch) }

  var svg: Html = ""
  for at, heading in @headings {
    svg.add(draw.text(xy(starts[at], origin.y + 16.0), heading.words, heading.font))
  }

  var y = origin.y + heading_height
  for index, row in @rows {
    rule = Pen { color: if index == 0 { draw.muted } else { draw.faint } }
    svg.add(draw.line([xy(origin.x, y), xy(origin.x + width, y)], rule))
    for at, cell in row {
      svg.add(draw.text(xy(starts[at], y + 13.0), cell.main.words, cell.main.font))
      for below, line in cell.notes {
        svg.add(
          draw.text(xy(starts[at], y + 29.0 + note_height * F64(below)), line.words, line.font)
        )
      }
    }

    y += row_height(row)
  }

  if @totals.is_empty() { return svg }
  svg.add(draw.line([xy(origin.x, y), xy(origin.x + width, y)], Pen { color: draw.faint }))
  for at, total in @totals {
    svg.add(draw.text(xy(starts[at + 1], y + 16.0), total.words, total.font))
  }

  svg
}
