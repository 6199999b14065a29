// The weight that a runway's length allows, from a variant's table.
import json { Json }
import ./units { Kg, PositiveKg }

pub type Meters = Int where 1 <= it <= 100_000

pub data Row is Json { length_m: Meters, weight_kg: PositiveKg }

pub type Rows = List<Row>
  where it.size > 0, "needs at least one row",
    every i in 1..it.size { it[i - 1].length_m < it[i].length_m },
    "must be in order of rising length",
    every i in 1..it.size { it[i - 1].weight_kg <= it[i].weight_kg },
    "can't allow less on a longer runway"

// The table is never extended: a shorter runway allows nothing, and a longer one allows no more.
pub fn allowed_weight(rows: Rows, length: Meters) -> Kg {
  above = rows.find_where(row => row.length_m > length) else return rows[rows.size - 1].weight_kg
  if above == 0 { return 0 }
  short = rows[above - 1]
  long = rows[above]
  gain = (long.weight_kg - short.weight_kg) * (length - short.length_m)
  short.weight_kg + gain / (long.length_m - short.length_m)
}

test "weights are read between the rows, rounded down, and never beyond them" {
  rows: Rows = [
    Row { length_m: 1_500, weight_kg: 60_000 },
    Row { length_m: 1_800, weight_kg: 70_000 },
  ]
  expect allowed_weight(rows, 1_499) == 0
  expect allowed_weight(rows, 1_500) == 60_000
  expect allowed_weight(rows, 1_502) == 60_066
  expect allowed_weight(rows, 1_800) == 70_000
  expect allowed_weight(rows, 4_000) == 70_000
}
