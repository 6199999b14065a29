import ./burn { Row }
import ./chart_checks { expect_true_to_its_axes, picture_of }
import ./draw { xy }
import ./flight { Aircraft }
import ./frame { Axis }
import ./route { Route }
import ./samples { Sketch, example, steady, study_of }
import ./study { Study }
import ./variant { Variant }

// One pixel is one mile or one kilogram.
fn plain_frame(miles: Int, payload: Int) -> Frame {
  Frame {
    left: 0.0,
    top: -F64(payload),
    right: F64(miles),
    bottom: 0.0,
    miles: Axis { step: 1, end: miles },
    payload: Axis { step: 1, end: payload },
  }
}

test "the outline goes through each corner, and drops straight down where the tanks run out" {
  points = outline(Envelope(Aircraft(steady())), plain_frame(4_096, 32_768))
  expect points[0] == xy(0.0, -20_000.0) and points.has(xy(2_000.0, -20_000.0))
  expect points.last_items(2) == [xy(3_600.0, -12_000.0), xy(3_600.0, 0.0)]
}

test "the outline never rises or turns back" (sketch: Sketch) {
  traced = Envelope(Aircraft(sketch.variant())) catch :grounded(_) { return }
  points = outline(traced, plain_frame(1_024, 512))
  for i in 1..points.size {
    expect points[i].x >= points[i - 1].x and points[i].y >= points[i - 1].y
  }
}

test "the plot names every edge and corner of the example" {
  picture = picture_of(Study.read(example))
  for limit in ["zero-fuel weight", "takeoff weight", "tank size"] {
    expect picture.labels_saying([limit]).size >= 3
  }

  expect picture.has_label(["landing weight"]) and picture.has_label(["3,120 nm", "12,903 kg"])
  expect picture.labels.count(label => label.text()[0].ends_with(" nm")) == 10
}

test "the line follows a sheer drop in the middle of an edge" {
  // Where the burn doesn't change with weight, leaving payload behind gains no range on full tanks.
  burn: List<Row> = [
    Row { weight_kg: 40_000, kg_per_hour: 1_500 },
    Row { weight_kg: 47_000, kg_per_hour: 2_000 },
    Row { weight_kg: 72_000, kg_per_hour: 2_000 },
  ]
  expect_true_to_its_axes(study_of([Variant { ..steady(), burn }], []))
}

test "a variant with no room for payload is a line along the axis" {
  flat = Variant { ..steady(), name: "Flat", max_zero_fuel_kg: 40_000 }
  here = Route { name: "Here", distance_nm: 0 }
  expect_true_to_its_axes(study_of([steady(), flat], [here, here]))
}

test "the line follows a light aircraft's rounded payloads" {
  sketch = Sketch {
    payload: 1,
    landing: 0,
    takeoff: 0,
    tank: 1,
    first_row: 19,
    burn_rises: (15, 0),
    reserves: (0, 0, 0, 0),
    allowances: (0, 0),
  }

  expect_true_to_its_axes(study_of([sketch.variant()], []))
}

test "an edge's name doesn't cut across its bends" {
  stepped = Sketch {
    payload: 2,
    landing: 0,
    takeoff: 1,
    tank: 9,
    first_row: 0,
    burn_rises: (10, 0),
    reserves: (35, 20, 38, 12),
    allowances: (0, 0),
  }

  farther = Variant {
    ..stepped.variant(),
    name: "Farther",
    max_zero_fuel_kg: 1_000,
    cruise_kt: 150,
  }

  expect_true_to_its_axes(study_of([stepped.variant(), farther], []))
}
