// Picks out the missed ground that's wide enough and large enough to go back for.

import ./blocks
import ./coverage { MissedRun }
import ./ends { Ends, furthest_apart }
import ./grid { Grid, Length, Span, are_separate }
import ./patches { Patch }

pub type SquareMetres = Int where it >= 0

// What's worth going back for.
pub data ReturnRules {
  // The side of a block, in millimetres. It's rounded up to whole cells.
  least_width: Length = 1000,
  least_area: SquareMetres = 10,
}

// Missed cells of one field that each lie in a block, and are joined by their sides.
pub data Strip {
  // Its cells, their counts and its box.
  ground: Patch,
  // The index of the field's missed patch that holds it.
  patch: Size,
  // Its two cells that are furthest apart, to drive between.
  ends: Ends,
  // Their distance, to the nearest millimetre.
  length: Int,
}

// Returns the strips in a field's missed patches, largest first, and then by their first cells.
pub fn find(grid: Grid, missed: [Patch], along_gaps: [Span], rules: ReturnRules) -> List<Strip> {
  proved require every patch in missed { are_separate(patch.spans) }

  var strips = List<Strip>()
  for index, patch in missed {
    for ground in worth_returning_to(grid, patch, along_gaps, rules) {
      ends = furthest_apart(grid, ground.spans)
      strips.push(Strip { ground, patch: index, ends, length: ends.length() })
    }
  }

  strips.sort_by(strip => {
    first = strip.ground.spans[0]
    (-strip.ground.cells, first.row, first.from)
  })

  strips
}

// A block's cells are joined by their sides, so each patch can be searched by itself.
fn worth_returning_to(
  grid: Grid,
  patch: Patch,
  along_gaps: [Span],
  rules: ReturnRules,
) -> List<Patch> {
  proved require are_separate(patch.spans)

  wide = blocks.cells_in_blocks(patch.spans, rules.least_width.ceil_div(grid.cell_size))
  runs = wide.map(span => MissedRun { span, unknown: span.cells_among(along_gaps) })
  var groups = patches.find(grid, runs)
  groups.retain(group => rules.is_large_enough(group.cells, grid))
  groups
}

fn ReturnRules.is_large_enough(self, cells: Int, grid: Grid) -> Bool {
  i128(cells) * grid.cell_size * grid.cell_size >= i128(@least_area) * 1_000_000
}
