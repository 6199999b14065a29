// The weight that a runway's length allows, from a variant's table.
import json { Json }
import ./units { Kg, PositiveKg }

pub type Meters = Int where 1 <= it <= 100_000

pub data Row is Json { length_m: Meters, weight_kg: PositiveKg }

pub type Rows = List<Row>
  where it.size > 0, "needs at least one row",
    every i in 1..it.size { it[i - 1].length_m < it[i].length_m },
    "must be in order of rising length",
    every i in 1..it.size { it[i - 1].weight_kg <= it[i].weight_kg },
    "can't allow less on a longer runway"

// Past its last row, a table can only speak for a runway if it has reached the certified weight.
pub fn covers(rows: Rows, length: Meters, certified: PositiveKg) -> Bool {
  claim result == rows.any(row => row.length_m >= length or row.weight_kg >= certified)

  last = rows[rows.size - 1]
  length <= last.length_m or last.weight_kg >= certified
}

// The table is never extended: a shorter runway allows nothing, and a longer one allows no more.
pub fn allowed_weight(rows: Rows, length: Meters) -> Kg {
  claim never panics
  claim is_allowed_weight(result, rows, length)

  above = rows.find_where(row => row.length_m > length) else return rows[rows.size - 1].weight_kg
  if above == 0 { return 0 }
  between(rows[above - 1], rows[above], length)
}

fn between(short: Row, long: Row, length: Meters) -> Kg {
  proved require short.length_m <= length < long.length_m, short.weight_kg <= long.weight_kg
  claim is_between(result, short, long, length) and short.weight_kg <= result <= long.weight_kg

  gain = (long.weight_kg - short.weight_kg) * (length - short.length_m)
  short.weight_kg + gain / (long.length_m - short.length_m)
}

pub spec fn is_allowed_weight(weight: Int, rows: Rows, length: Int) -> Bool {
  last = rows[rows.size - 1]
  if length < rows[0].length_m { return weight == 0 }
  if length >= last.length_m { return weight == last.weight_kg }
  every i in 1..rows.size {
    if rows[i - 1].length_m <= length < rows[i].length_m {
      is_between(weight, rows[i - 1], rows[i], length)
    }
  }
}

// `weight` is the mean of the two rows' weights, weighted by how near each row is, and rounded
// down.
spec fn is_between(weight: Int, short: Row, long: Row, length: Int) -> Bool {
  opaque
  span = long.length_m - short.length_m
  weighted_sum =
    short.weight_kg * (long.length_m - length) + long.weight_kg * (length - short.length_m)
  weight * span <= weighted_sum < (weight + 1) * span
}

// No runway is said to allow more than a longer one in the table, or less than a shorter one.
pub proof fn never_passes_a_row(rows: Rows, length: Meters, at: Size) {
  require at < rows.size
  claim if length <= rows[at].length_m { allowed_weight(rows, length) <= rows[at].weight_kg }
  claim if length >= rows[at].length_m { allowed_weight(rows, length) >= rows[at].weight_kg }

  above = rows.find_where(row => row.length_m > length) else rows.size
  if at < above { rows_rise(rows, at, above - 1) } else { rows_rise(rows, above, at) }
}

proof fn rows_rise(rows: Rows, first: Size, second: Size) {
  require first <= second < rows.size
  claim rows[first].length_m + (second - first) <= rows[second].length_m
  claim rows[first].weight_kg <= rows[second].weight_kg

  if first < second { rows_rise(rows, first, second - 1) }
}

pub proof fn longer_never_allows_less(rows: Rows, short: Meters, long: Meters) {
  require short <= long
  claim allowed_weight(rows, short) <= allowed_weight(rows, long)

  if rows.find_where(row => row.length_m > short) is some(above) {
    never_passes_a_row(rows, short, above)
    never_passes_a_row(rows, long, above)
    if above > 0 and long < rows[above].length_m {
      rises_between(rows[above - 1], rows[above], short, long)
    }
  }
}

proof fn rises_between(low: Row, high: Row, short: Meters, long: Meters) {
  require low.length_m <= short <= long < high.length_m, low.weight_kg <= high.weight_kg
  claim between(low, high, short) <= between(low, high, long)
}
