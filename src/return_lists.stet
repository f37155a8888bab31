// Makes each field's return list from its strips, and prices it.

import /fieldbill { FieldBill }
import ./coverage { Cells }
import ./grid { Grid }
import ./patches { Patch }
import ./price { Money, Price }
import ./spans { Span, are_separate }
import ./strips { ReturnRules, Strip }

// The missed ground in one field that's worth going back for.
pub data ReturnList {
  // The largest comes first, and ties go by their first cells.
  strips: List<Strip>,
  // How many of the missed cells are in no strip.
  scraps: Int,
  // What the field's charge would be with its strips worked too, less its charge now. It's a quote,
  // and nobody owes it.
  cost_to_finish: Money,
}

// Whether the strips are just the missed ground that's worth listing, and the scraps are the rest.
pub spec fn ReturnList.is_right_for(
  self,
  cells: Cells,
  missed: [Patch],
  grid: Grid,
  rules: ReturnRules,
) -> Bool {
  opaque
  strips.are_taken_from(@strips, missed)
    and strips.are_worth_listing(@strips, missed, grid, rules)
    and strips.leave_nothing_off(@strips, missed, grid, rules)
    and @strips.sum(strip => strip.ground.cells) + @scraps == cells.missed
}

// Whether a charge and the cost to finish add up to the price of the worked cells and the strips,
// to the nearest cent, with half a cent rounded up.
pub spec fn ReturnList.is_priced(
  self,
  cells: Cells,
  charge: Money,
  grid: Grid,
  per_hectare: Price,
) -> Bool {
  opaque
  finished = cells.worked + @strips.sum(strip => strip.ground.cells)
  exact = finished * grid.cell_size * grid.cell_size * per_hectare.units
  -5_000_000_000 < (charge.units + @cost_to_finish.units) * 10_000_000_000 - exact <= 5_000_000_000
}

pub fn add_return_lists(
  edit field_bills: [FieldBill],
  along_gaps: [Span],
  grid: Grid,
  per_hectare: Price,
  rules: ReturnRules,
) {
  proved require are_separate(along_gaps)
  proved require every billed in field_bills {
    patches.are_whole(billed.missed_patches)
      and every patch in billed.missed_patches { are_separate(patch.spans) }
  }

  claim if succeeds {
    every index, billed in field_bills {
      billed == FieldBill { ..(old field_bills)[index], return_list: billed.return_list }
        and billed.return_list is some(list)
        and list.is_right_for(billed.cells, billed.missed_patches, grid, rules)
        and list.is_priced(billed.cells, billed.charge, grid, per_hectare)
    }
  }

  for edit billed in field_bills {
    billed.return_list = return_list_for(billed, along_gaps, grid, per_hectare, rules)
  }
}

fn return_list_for(
  billed: FieldBill,
  along_gaps: [Span],
  grid: Grid,
  per_hectare: Price,
  rules: ReturnRules,
) -> ReturnList {
  proved require every patch in billed.missed_patches { are_separate(patch.spans) }
  proved require patches.are_whole(billed.missed_patches), are_separate(along_gaps)
  claim if succeeds {
    result.is_right_for(billed.cells, billed.missed_patches, grid, rules)
      and result.is_priced(billed.cells, billed.charge, grid, per_hectare)
  }

  found = strips.find(grid, billed.missed_patches, along_gaps, rules)
  in_strips = found.sum(strip => strip.ground.cells)
  finished_area = price.area_of(billed.cells.worked + in_strips, grid)
  ReturnList {
    strips: found,
    scraps: billed.cells.missed - in_strips,
    cost_to_finish: price.charge_for(finished_area, per_hectare) - billed.charge,
  }
}
