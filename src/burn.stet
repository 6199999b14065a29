// How much fuel a stretch of flying takes, given that an aircraft burns less as it gets lighter.
import json { Json }
import ./units { PositiveKg, hour }

pub data Row is Json { weight_kg: PositiveKg, kg_per_hour: PositiveKg }

// If burn could fall with weight, a lighter load could run dry where a heavier one arrives.
pub type Rows = List<Row>
  where it.size > 0, "needs at least one row",
    every i in 1..it.size { it[i - 1].weight_kg < it[i].weight_kg },
    "must be in order of rising weight",
    every i in 1..it.size { it[i - 1].kg_per_hour <= it[i].kg_per_hour },
    "can't burn less at a higher weight"

// These follow from the ranges in units.stet, and leave room for the longest flight's fuel.
type KilogramTime = Int where hour / 1_000_000 <= it <= hour
pub type Time = Int where 0 <= it <= 250_000 * hour
type Weight = Int where 0 <= it <= 1_000_000_000_000

// The table, worked out for each kilogram. `lasts[w]` is the time that it takes to burn down from
// w + 1 kg to w kg, and `totals[w]` is the sum of the times below w.
pub type Burn { lasts: List<KilogramTime>, totals: List<Int> }
  claim @lasts.size > 0 and @totals.size == @lasts.size + 1
  claim every w in 0..@lasts.size { @lasts[w] > 0 and @totals[w + 1] == @totals[w] + @lasts[w] }
  claim every w in 0..@lasts.size {
    every heavier in w..@lasts.size { @lasts[heavier] <= @lasts[w] }
  }

// How long a kilogram lasts at a weight between two rows, rounded down.
fn time_between(light: Row, heavy: Row, weight: Int) -> Int {
  require light.weight_kg < heavy.weight_kg, light.weight_kg <= weight <= heavy.weight_kg
  require light.kg_per_hour <= heavy.kg_per_hour
  claim result == exact_time_between(light, heavy, weight)
  claim is_time_between(result, light, heavy, weight)

  span = heavy.weight_kg - light.weight_kg
  rise = heavy.kg_per_hour - light.kg_per_hour
  hour * span / (light.kg_per_hour * span + rise * (weight - light.weight_kg))
}

// Weights below the first row burn at its rate, which can only overstate the fuel.
pub fn Burn.new(rows: Rows) -> Burn {
  claim result.follows(rows)

  var lasts: List<KilogramTime> = List.filled(rows[0].weight_kg, hour / rows[0].kg_per_hour)
  for i in 1..rows.size {
    invariant lasts.size > 0 and lasts[lasts.size - 1] >= hour / rows[i - 1].kg_per_hour
    invariant is_falling(lasts)
    invariant lasts.size == rows[i - 1].weight_kg  // One item for each kilogram so far.

    proof heavier_burns_faster(rows[i - 1], rows[i], rows[i - 1].weight_kg)
    for weight in rows[i - 1].weight_kg..rows[i].weight_kg {
      invariant lasts.size > 0
        and lasts[lasts.size - 1] >= exact_time_between(rows[i - 1], rows[i], weight)
      invariant lasts.size == weight
      invariant every w in rows[i - 1].weight_kg..weight {
        is_time_between(lasts[w], rows[i - 1], rows[i], w + 1)
      }

      proof heavier_burns_faster(rows[i - 1], rows[i], weight)
      lasts.push(time_between(rows[i - 1], rows[i], weight + 1))
    }
  }

  var totals: List<Int> = [0]
  for w, time in lasts {
    invariant totals.size == w + 1
      and every below in 0..w { totals[below + 1] == totals[below] + lasts[below] }

    totals.push(totals[w] + time)
  }

  Burn { lasts, totals }
}

// Above the table, the last row's rate stands in. That understates the fuel, but a flight up there
// is over its takeoff weight anyway, and this only decides which other limits it surely breaks.
fn Burn.total(self, weight: Size) -> i128 {
  claim result == @exact_total(weight)

  top = @lasts.size
  if weight <= top { @totals[weight] } else { @totals[top] + i128(weight - top) * @lasts[top - 1] }
}

// The least fuel that lasts for `time`, for an aircraft that weighs `end_weight` once it's burned.
pub fn Burn.fuel_for(self, end_weight: Weight, time: Time) -> Int {
  claim never panics
  claim terminates
  claim result <= time / 3_600 + 1
  claim @is_least_fuel(result, end_weight, time)

  var too_little = -1, enough = time / @lasts[@lasts.size - 1] + 1
  proof at_least_the_top_rate(self, end_weight, enough)
  while enough - too_little > 1 {
    // The answer stays above `too_little`, and at or below `enough`.
    invariant -1 <= too_little < enough and @endurance(end_weight, enough) >= time
    invariant too_little == -1 or @endurance(end_weight, too_little) < time

    fuel = too_little + (enough - too_little) / 2
    if @total(end_weight + fuel) - @total(end_weight) >= time {
      enough = fuel
    } else {
      too_little = fuel
    }
  }

  enough
}

// Each kilogram up to the last row burns at the rate that the rows give for its heavier end.
pub spec fn Burn.follows(self, rows: [Row]) -> Bool {
  opaque
  rows.size > 0
    and @lasts.size == rows[rows.size - 1].weight_kg
    and rows[0].weight_kg <= @lasts.size
    and (every w in 0..rows[0].weight_kg { @lasts[w] == hour / rows[0].kg_per_hour })
    and every i in 1..rows.size { fits_rows(@lasts, rows[i - 1], rows[i]) }
}

spec fn fits_rows(lasts: [Int], light: Row, heavy: Row) -> Bool {
  heavy.weight_kg <= lasts.size and every w in light.weight_kg..heavy.weight_kg {
    is_time_between(lasts[w], light, heavy, w + 1)
  }
}

// The rate at `weight` is the mean of the two rows' rates, weighted by how near each row is. At
// that rate, `time` burns at most a kilogram, and a microsecond more would burn over one.
spec fn is_time_between(time: Int, light: Row, heavy: Row, weight: Int) -> Bool {
  opaque
  span = heavy.weight_kg - light.weight_kg
  weighted_rates =
    light.kg_per_hour * (heavy.weight_kg - weight) + heavy.kg_per_hour * (weight - light.weight_kg)
  time * weighted_rates <= hour * span < (time + 1) * weighted_rates
}

spec fn Burn.exact_total(self, weight: Int) -> Int {
  top = @lasts.size
  if weight <= top {
    @totals[max(weight, 0)]
  } else {
    @totals[top] + (weight - top) * @lasts[top - 1]
  }
}

// How long `fuel` keeps an aircraft flying, if it weighs `end_weight` once that's burned.
pub spec fn Burn.endurance(self, end_weight: Int, fuel: Int) -> Int {
  @exact_total(end_weight + fuel) - @exact_total(end_weight)
}

pub spec fn Burn.is_least_fuel(self, fuel: Int, end_weight: Int, time: Int) -> Bool {
  fuel >= 0
    and @endurance(end_weight, fuel) >= time
    and (fuel == 0 or @endurance(end_weight, fuel - 1) < time)
}

proof fn at_least_the_top_rate(burn: Burn, weight: Int, fuel: Int) {
  require weight >= 0, fuel >= 0
  claim burn.endurance(weight, fuel) >= fuel * burn.lasts[burn.lasts.size - 1]

  if fuel > 0 { at_least_the_top_rate(burn, weight, fuel - 1) }
}

proof fn lighter_lasts_longer(burn: Burn, light: Int, heavy: Int, fuel: Int) {
  require 0 <= light <= heavy, fuel >= 0
  claim burn.endurance(light, fuel) >= burn.endurance(heavy, fuel)

  if fuel > 0 { lighter_lasts_longer(burn, light, heavy, fuel - 1) }
}

// No less fuel than `least` lasts for `time`, at this weight or at a heavier one.
pub proof fn least_is_least(burn: Burn, light: Int, time: Int, least: Int, heavy: Int, fuel: Int) {
  require 0 <= light <= heavy, fuel >= 0
  require burn.is_least_fuel(least, light, time), burn.endurance(heavy, fuel) >= time
  claim least <= fuel

  lighter_lasts_longer(burn, light, heavy, fuel)
  if least > fuel { at_least_the_top_rate(burn, light + fuel, least - 1 - fuel) }
}

spec fn is_falling(times: [Int]) -> Bool {
  every i in 0..times.size {
    every j in i..times.size { 0 < times[j] <= times[i] }
  }
}

spec fn exact_time_between(light: Row, heavy: Row, weight: Int) -> Int {
  span = heavy.weight_kg - light.weight_kg
  flow =
    light.kg_per_hour * span + (heavy.kg_per_hour - light.kg_per_hour) * (weight - light.weight_kg)
  if flow > 0 { hour * span / flow } else { 0 }
}

proof fn heavier_burns_faster(light: Row, heavy: Row, weight: Int) {
  require light.weight_kg <= weight < heavy.weight_kg, light.kg_per_hour <= heavy.kg_per_hour
  claim 0 < exact_time_between(light, heavy, weight + 1) <= exact_time_between(light, heavy, weight)
  claim exact_time_between(light, heavy, light.weight_kg) == hour / light.kg_per_hour
  claim exact_time_between(light, heavy, heavy.weight_kg) == hour / heavy.kg_per_hour

  span = heavy.weight_kg - light.weight_kg
  common_factor_cancels(hour, light.kg_per_hour, span)
  common_factor_cancels(hour, heavy.kg_per_hour, span)
}

proof fn common_factor_cancels(a: Int, b: Int, factor: Int) {
  require a >= 0, b > 0, factor > 0
  claim a * factor / (b * factor) == a / b
}
