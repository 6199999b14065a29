const label = Label { lines: ["tank size"], font: Font {} }

fn board() -> Board { Board(xy(0.0, 0.0), xy(300.0, 300.0)) }

test "a label moves off a curve when it can" {
  var plot = board()
  plot.mark_line([xy(0.0, 100.0), xy(300.0, 100.0)], :curve)
  clear = Spot { center: xy(100.0, 120.0), cost: 20.0 }
  expect plot.place(label, [Spot { center: xy(100.0, 100.0) }, clear]) == clear
}

test "a label that would cover a marker is left out" {
  var plot = board()
  plot.mark_dot(xy(100.0, 100.0), 4.0)
  expect plot.place(label, [Spot { center: xy(110.0, 100.0) }]) is none
  expect not plot.svg("").text().contains("tank size")
}

test "labels stay on the plot and off each other" (subjects: List<(u8, u8)>) {
  var plot = board(), centers = List<Xy>()
  for (x, y) in subjects.first_items(12) {
    at = (plot.place(label, label.spots_around(xy(F64(x), F64(y)))) else continue).center
    expect at.x >= label.width() / 2.0 and at.y >= label.height() / 2.0
    for other in centers {
      expect (at.x - other.x).abs() >= label.width() or (at.y - other.y).abs() >= label.height()
    }

    centers.push(at)
  }

  expect centers.is_empty() == subjects.is_empty()
}

test "a label's line goes around a marker when it can" {
  var plot = board()
  subject = xy(100.0, 100.0)
  plot.mark_dot(xy(130.0, 100.0), 8.0)
  below = Spot { center: xy(100.0, 180.0), cost: 20.0, subject }
  expect plot.place(label, [Spot { center: xy(200.0, 100.0), subject }, below]) == below
}
