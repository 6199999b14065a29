test "weights are read between the rows, rounded down, and never beyond them" {
  rows: Rows = [
    Row { length_m: 1_500, weight_kg: 60_000 },
    Row { length_m: 1_800, weight_kg: 70_000 },
  ]
  expect allowed_weight(rows, 1_499) == 0
  expect allowed_weight(rows, 1_500) == 60_000
  expect allowed_weight(rows, 1_502) == 60_066
  expect allowed_weight(rows, 1_800) == 70_000
  expect allowed_weight(rows, 4_000) == 70_000
}

fn row(length_m: Meters, weight_kg: PositiveKg) -> Row { Row { length_m, weight_kg } }

test "each length is read between its own two rows" {
  rows: Rows = [row(1_200, 54_000), row(1_600, 63_000), row(1_900, 63_000), row(2_000, 68_500)]
  lengths: List<Meters> = [1_599, 1_600, 1_750, 1_900, 1_901, 1_999]
  expect lengths.map(length => Int(allowed_weight(rows, length)))
    == [62_977, 63_000, 63_000, 63_000, 63_055, 68_445]
}

test "a table of one row allows all of its weight or nothing" {
  expect allowed_weight([row(1_500, 60_000)], 1_499) == 0
  expect allowed_weight([row(1_500, 60_000)], each(1_500, 100_000)) == 60_000
}

test "a table that's empty, out of order or falling is refused" {
  expect Rows.of([]) is none
  expect Rows.of([row(2, 5), row(1, 5)]) is none
  expect Rows.of([row(1, 5), row(1, 6)]) is none
  expect Rows.of([row(1, 5), row(2, 4)]) is none
  expect Rows.of([row(1, 5), row(2, 5)]) is not none
}
