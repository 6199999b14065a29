// The tables below the plot. They have every edge and every route, however crowded the plot is.
import markup
import ./curves
import ./draw { Font, Pen, Xy, xy }
import ./flight
import ./route { Route }
import ./service { Service }
import ./study { Study }

const row_height = 42.0
const heading_height = 32.0
const gap = 36.0
const note_font = Font { color: draw.muted }
const alert_font = Font { color: "#b3261e", is_bold: true }

data Line { words: Text, font: Font }
data Cell { main: Line, note: Line }

// `totals` go under the columns after the first. They're short, so they never widen one.
pub type Table { headings: List<Line>, rows: List<List<Cell>>, totals: List<Line> = [] }

fn bold(words: Str, color: Str = draw.ink) -> Line {
  Line { words, font: Font { size: 13.0, color, is_bold: true } }
}

fn plain(words: Str) -> Line { Line { words, font: Font { size: 13.0 } } }
fn note(words: Str) -> Line { Line { words, font: note_font } }

fn Line.width(self) -> F64 { @font.width(@words) }

pub fn edges(study: Study) -> Table {
  var rows = List<List<Cell>>()
  for index, performance in study.performances {
    variant = performance.variant
    var row: List<Cell> = [
      Cell {
        main: bold(variant.name, curves.pen_for(index).color),
        note: note("{variant.seats.with_noun("seat", "seats")}, {variant.cruise_kt} kt"),
      },
    ]
    for edge in performance.envelope.edges {
      corner = performance.envelope.corner(edge)
      row.push(Cell {
        main: plain(flight.describe(edge.limits)),
        note: note("to {corner.miles.with_commas()} nm with {corner.payload.with_commas()} kg"),
      })
    }

    rows.push(row)
  }

  Table { headings: [bold("Variant"), bold("Limits, in order")], rows }
}

pub fn routes(study: Study) -> Table {
  var headings: List<Line> = [bold("Route")]
  var rows: List<List<Cell>> =
    study.routes.map(each => [Cell { main: plain(each.name), note: note(conditions(each)) }])
  for index, performance in study.performances {
    headings.push(bold(performance.variant.name, curves.pen_for(index).color))
    for at, service in performance.services { rows[at].push(service_cell(service)) }
  }

  Table { headings, rows, totals: study.performances.map(each => bold(each.tally())) }
}

fn conditions(route: Route) -> Text {
  var words = "{route.distance_nm.with_commas()} nm"
  if route.headwind_kt > 0 { words += ", {route.headwind_kt} kt headwind" }
  if route.headwind_kt < 0 { words += ", {-route.headwind_kt} kt tailwind" }
  if route.departure_runway_m is some(length) { words += ", takes off in {length.with_commas()} m" }
  if route.arrival_runway_m is some(length) { words += ", lands in {length.with_commas()} m" }
  if route.passengers is some(wanted) { words += ", wants {wanted.with_commas()}" }
  words
}

fn service_cell(service: Service) -> Cell {
  verdict = service.figures()
  Cell {
    main: plain(
      "{verdict.passengers.with_noun("passenger", "passengers")}, {verdict.still_air_miles.with_commas()} nm in still air"
    ),
    note: Line {
      words: service.outcome(),
      font: if verdict.falls_short() { alert_font } else { note_font },
    },
  }
}

fn Table.column_widths(self) -> List<F64> {
  var widths = @headings.map(heading => heading.width() + gap)
  for row in @rows {
    widths.grow_to(row.size, 0.0)
    for at, cell in row {
      widths[at] = max(widths[at], max(cell.main.width(), cell.note.width()) + gap)
    }
  }

  widths
}

pub fn Table.width(self) -> F64 { @column_widths().sum() }

pub fn Table.height(self) -> F64 {
  heading_height
    + row_height * F64(@rows.size)
    + if @totals.is_empty() { 0.0 } else { heading_height }
}

// The columns are stretched to fill `width`.
pub fn Table.svg(self, origin: Xy, width: F64) -> Html {
  stretch = width / @width()
  var starts: List<F64> = [origin.x]
  for at, each in @column_widths() { starts.push(starts[at] + each * stretch) }

  var svg: Html = ""
  for at, heading in @headings {
    svg.add(draw.text(xy(starts[at], origin.y + 16.0), heading.words, heading.font))
  }

  for index, row in @rows {
    y = origin.y + heading_height + row_height * F64(index)
    rule = Pen { color: if index == 0 { draw.muted } else { draw.faint } }
    svg.add(draw.line([xy(origin.x, y), xy(origin.x + width, y)], rule))
    for at, cell in row {
      svg.add(draw.text(xy(starts[at], y + 13.0), cell.main.words, cell.main.font))
      svg.add(draw.text(xy(starts[at], y + 29.0), cell.note.words, cell.note.font))
    }
  }

  if @totals.is_empty() { return svg }
  y = origin.y + @height() - heading_height
  svg.add(draw.line([xy(origin.x, y), xy(origin.x + width, y)], Pen { color: draw.faint }))
  for at, total in @totals {
    svg.add(draw.text(xy(starts[at + 1], y + 16.0), total.words, total.font))
  }

  svg
}
