import ./draw { xy }
import ./flight { Aircraft }
import ./frame { Axis }
import ./samples { Sketch, steady }

// One pixel is one mile or one kilogram.
fn plain_frame(miles: Int, payload: Int) -> Frame {
  Frame {
    left: 0.0,
    top: -F64(payload),
    right: F64(miles),
    bottom: 0.0,
    miles: Axis { step: 1, end: miles },
    payload: Axis { step: 1, end: payload },
  }
}

test "the outline goes through each corner, and drops straight down where the tanks run out" {
  points = outline(Envelope(Aircraft(steady())), plain_frame(4_096, 32_768))
  expect points[0] == xy(0.0, -20_000.0) and points.has(xy(2_000.0, -20_000.0))
  expect points.last_items(2) == [xy(3_600.0, -12_000.0), xy(3_600.0, 0.0)]
}

test "the outline never rises or turns back" (sketch: Sketch) {
  traced = Envelope(Aircraft(sketch.variant())) catch :grounded(_) { return }
  points = outline(traced, plain_frame(1_024, 512))
  for i in 1..points.size {
    expect points[i].x >= points[i - 1].x and points[i].y >= points[i - 1].y
  }
}
