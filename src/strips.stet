// Picks out the missed ground that's wide enough and large enough to go back for.

part proofs/strips

import ./blocks
import ./ends { Ends, furthest_apart }
import ./grid { Grid, Length }
import ./patches { Patch, times_in_patches }
import ./spans { Span, are_separate, has_cell }

pub type SquareMetres = Int where it >= 0

// What's worth going back for.
pub data ReturnRules {
  // The side of a block, in millimetres. It's rounded up to whole cells.
  least_width: Length = 1000,
  least_area: SquareMetres = 10,
}

// Missed cells of one field that each lie in a block, and are joined by their sides.
pub data Strip {
  // Its cells, their counts and its box.
  ground: Patch,
  // The index of the field's missed patch that holds it.
  patch: Size,
  // Its two cells that are furthest apart, to drive between.
  ends: Ends,
  // Their distance, to the nearest millimetre.
  length: Int,
}

pub spec fn times_in_strips(strips: [Strip], row: Int, column: Int) -> Int {
  strips.sum(strip => strip.ground.spans.count(span => span.has(row, column)))
}

spec fn side_of(grid: Grid, rules: ReturnRules) -> Int {
  claim result > 0 and (result - 1) * grid.cell_size < rules.least_width <= result * grid.cell_size

  rules.least_width.ceil_div(grid.cell_size)
}

// Whether a cell lies in a block of missed cells, whichever patches those are in.
spec fn is_wide(missed: [Patch], side: Int, row: Int, column: Int) -> Bool {
  blocks.is_in_block(missed.flat_map(patch => patch.spans), side, row, column)
}

// Whether each of some ground's cells lies in a block, and no other cell beside it does.
spec fn is_group(ground: Patch, missed: [Patch], grid: Grid, rules: ReturnRules) -> Bool {
  opaque
  ground.is_true_to_its_spans(grid) and every row: Int {
    every column: Int {
      if has_cell(ground.spans, row, column) or ground.is_beside(row, column) {
        has_cell(ground.spans, row, column) == is_wide(missed, side_of(grid, rules), row, column)
      }
    }
  }
}

spec fn is_too_small(ground: Patch, grid: Grid, rules: ReturnRules) -> Bool {
  ground.cells * grid.cell_size * grid.cell_size < rules.least_area * 1000 * 1000
}

spec fn Strip.is_in_its_patch(self, missed: [Patch]) -> Bool {
  @patch < missed.size and every row: Int {
    every column: Int {
      if has_cell(@ground.spans, row, column) { has_cell(missed[@patch].spans, row, column) }
    }
  }
}

// Whether each strip is wide enough and large enough, and names the patch that holds it.
pub spec fn are_worth_listing(
  strips: [Strip],
  missed: [Patch],
  grid: Grid,
  rules: ReturnRules,
) -> Bool {
  opaque
  every strip in strips {
    is_group(strip.ground, missed, grid, rules)
      and not is_too_small(strip.ground, grid, rules)
      and strip.is_in_its_patch(missed)
  }
}

spec fn is_in_small_group(
  missed: [Patch],
  grid: Grid,
  rules: ReturnRules,
  row: Int,
  column: Int,
) -> Bool {
  opaque
  any ground: Patch {
    has_cell(ground.spans, row, column)
      and is_group(ground, missed, grid, rules)
      and is_too_small(ground, grid, rules)
  }
}

// Whether each cell that lies in a block is in a strip, unless its whole group is too small.
pub spec fn leave_nothing_off(
  strips: [Strip],
  missed: [Patch],
  grid: Grid,
  rules: ReturnRules,
) -> Bool {
  opaque
  every row: Int {
    every column: Int {
      if is_wide(missed, side_of(grid, rules), row, column) {
        times_in_strips(strips, row, column) > 0
          or is_in_small_group(missed, grid, rules, row, column)
      }
    }
  }
}

// Whether no cell is in the strips more often than it's in the patches.
pub spec fn are_taken_from(strips: [Strip], missed: [Patch]) -> Bool {
  every row: Int {
    every column: Int {
      times_in_strips(strips, row, column) <= times_in_patches(missed, row, column)
    }
  }
}

// Returns the strips in a field's missed patches, largest first, and then by their first cells.
pub fn find(grid: Grid, missed: [Patch], along_gaps: [Span], rules: ReturnRules) -> List<Strip> {
  proved require every patch in missed { are_separate(patch.spans) }
  proved require patches.are_whole(missed), are_separate(along_gaps)
  claim are_taken_from(result, missed)
  claim are_worth_listing(result, missed, grid, rules)
  claim leave_nothing_off(result, missed, grid, rules)

  var strips = List<Strip>()
  for index, patch in missed {
    // The strips so far are those of the patches so far.
    invariant account_for(strips, missed, index, grid, rules)

    groups = groups_in(grid, patch, along_gaps, rules)
    proof groups_are_the_fields(groups, missed, index, grid, rules)
    spec (before, offered) = (strips, groups)
    add_large_ones(edit strips, grid, groups, index, rules)
    proof one_more_patch(before, strips, offered, missed, index, grid, rules)
  }

  strips.sort_by(strip => {
    first = strip.ground.spans[0]
    (-strip.ground.cells, first.row, first.from)
  })

  proof all_patches_are_done(strips, missed, grid, rules)
  strips
}

// A block's cells are joined by their sides, so each patch can be searched by itself.
fn groups_in(grid: Grid, patch: Patch, along_gaps: [Span], rules: ReturnRules) -> List<Patch> {
  proved require are_separate(patch.spans), are_separate(along_gaps)
  claim are_groups_of(result, patch, grid, side_of(grid, rules))

  wide = blocks.cells_in_blocks(patch.spans, rules.least_width.ceil_div(grid.cell_size))
  patches.find(grid, wide, along_gaps)
}

fn add_large_ones(
  edit strips: List<Strip>,
  grid: Grid,
  take groups: List<Patch>,
  patch: Size,
  rules: ReturnRules,
) {
  claim gain_large_ones(old strips, strips, old groups, patch, grid, rules)

  for index, ground in take groups {
    invariant gain_large_ones(old strips, strips, (old groups)[..index], patch, grid, rules)

    if not rules.is_large_enough(ground.cells, grid) { continue }
    ends = furthest_apart(grid, ground.spans)
    strips.push(Strip { ground, patch, ends, length: ends.length() })
  }
}

fn ReturnRules.is_large_enough(self, cells: Int, grid: Grid) -> Bool {
  i128(cells) * grid.cell_size * grid.cell_size >= i128(@least_area) * 1_000_000
}
