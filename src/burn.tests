fn row(weight_kg: PositiveKg, kg_per_hour: PositiveKg) -> Row { Row { weight_kg, kg_per_hour } }

test "a steady burn takes its rate times the time, rounded up" {
  burn = Burn([row(50_000, 2_000)])
  expect burn.fuel_for(30_000, 0) == 0
  expect burn.fuel_for(30_000, 1) == 1
  expect burn.fuel_for(30_000, 3 * hour) == 6_000
  expect burn.fuel_for(30_000, 3 * hour + 1) == 6_001
}

test "a burn in proportion to weight follows Breguet's equation" (hours: u8) {
  burn = Burn([row(40_000, 1_600), row(60_000, 2_400), row(90_000, 3_600)])
  time = Int(hours) * hour / 16
  exact = 45_000.0 * ((0.04 * F64(hours) / 16.0).exp() - 1.0)
  expect exact <= F64(burn.fuel_for(45_000, time)) <= exact + 1.5
}

test "outside the table, the nearest row's rate holds" {
  burn = Burn([row(40_000, 1_000), row(60_000, 2_000)])
  expect burn.fuel_for(10_000, hour) == 1_000
  expect burn.fuel_for(70_000, hour) == 2_000
}

test "a table that's empty, out of order or falling is refused" {
  expect Rows.of([]) is none
  expect Rows.of([row(2, 5), row(1, 5)]) is none
  expect Rows.of([row(1, 5), row(1, 6)]) is none
  expect Rows.of([row(1, 5), row(2, 4)]) is none
}
