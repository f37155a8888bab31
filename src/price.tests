test "a million cells of ten centimetres are a hectare" {
  expect area_of(1_000_000, Grid { cell_size: 100 }) == 1
}

test charge_for {
  0, 45.00            => 0
  2.5, 45.00          => 112.50
  2.5, 0              => 0
  0.005, 1.00         => 0.01
  0.0049999999, 1.00  => 0
  900_000_000, 999.99 => 899_991_000_000
}

test "a figure that doesn't fit is refused" {
  expect area_of(10_000_000, Grid { cell_size: 1_000_000 }) fails TooLarge {}
  expect charge_for(2, Money.units(Int.max_value())) fails TooLarge {}
}
