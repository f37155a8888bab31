// Turns worked cells into an area and a charge.

import ./grid { Grid }

pub type Money = Decimal(2)
pub type Price = Money where it >= 0

// An exact area. Its last decimal place is one square millimetre.
pub type Hectares = Decimal(10)

const square_millimetres_per_hectare = 10_000_000_000

// An area or a sum of money doesn't fit in 64 bits.
pub data TooLarge {}

TooLarge is Shown {
  fn text(self) -> Text { "an area or a charge is too large to hold" }
}

pub fn area_of(cells: Int, grid: Grid) -> Hectares fails TooLarge {
  claim if succeeds { result.units == cells * grid.cell_size * grid.cell_size }
  claim succeeds == (Int.min_value() <= cells * grid.cell_size * grid.cell_size <= Int.max_value())

  Hectares.units(cells.checked_mul(grid.cell_size * grid.cell_size) else fail TooLarge {})
}

// Whether a charge is an area's exact price, to the nearest cent, with half a cent rounded up.
pub spec fn is_price_of(charge: Money, area: Hectares, per_hectare: Price) -> Bool {
  -5_000_000_000 < charge.units * 10_000_000_000 - area.units * per_hectare.units <= 5_000_000_000
}

pub fn charge_for(area: Hectares, per_hectare: Price) -> Money fails TooLarge {
  require area >= 0
  claim if succeeds { is_price_of(result, area, per_hectare) }
  claim fails
    == (area.units * per_hectare.units >= Int.max_value() * 10_000_000_000 + 5_000_000_000)

  cents = per_hectare.units.mul_div(area.units, square_millimetres_per_hectare, :half_up)
  Money.units(cents else fail TooLarge {})
}
