// Finds the ground that's wide enough to hold a block, which is a square of cells. It works on
// whole spans, and doubles a height with each pass over them, so neither a large field nor a large
// block costs much.

part proofs/blocks

import ./spans { Span, add_span, are_separate, has_cell, start_by }

// Whether the spans have all of the block whose south-west cell this is.
pub spec fn has_block(spans: [Span], side: Int, south: Int, west: Int) -> Bool {
  every row in south..south + side {
    every column in west..west + side { has_cell(spans, row, column) }
  }
}

pub spec fn is_in_block(spans: [Span], side: Int, row: Int, column: Int) -> Bool {
  opaque
  any south in row - side + 1..=row {
    any west in column - side + 1..=column { has_block(spans, side, south, west) }
  }
}

// Returns those of the spans' cells that lie in a square of them, `side` cells each way.
pub fn cells_in_blocks(spans: [Span], side: Int) -> List<Span> {
  proved require are_separate(spans), side > 0
  claim are_separate(result)
  claim every row: Int {
    every column: Int {
      has_cell(result, row, column) == is_in_block(spans, side, row, column)
    }
  }

  var cells = bases(spans, side), height = 1
  spec lowest = cells
  while height < side {
    // These are the southern `height` rows of every block.
    invariant 1 <= height <= side and reach_north(cells, lowest, height)

    step = min(height, side - height)
    taller = spread_north(cells, step)
    proof reach_further(cells, taller, lowest, height, step)
    (cells, height) = (taller, height + step)
  }

  prove every row: Int {
    every column: Int {
      has_cell(cells, row, column) == is_in_block(spans, side, row, column)
    }
  } by {
    blocks_rise_from_bases(spans, lowest, side, row, column)
  }

  cells
}

// Returns the cells that are in the southern row of some block.
fn bases(spans: [Span], side: Int) -> List<Span> {
  proved require are_separate(spans), side > 0
  claim are_wide(result, side) and are_bases(result, spans, side, side)

  var found = spans.filter(span => span.size() >= side), height = 1
  while height < side {
    // These are the southern rows of the rectangles that are `side` wide and `height` high.
    invariant 1 <= height <= side and are_bases(found, spans, side, height)

    step = min(height, side - height)
    taller = repeated_north(found, step, side)
    proof bases_get_taller(found, taller, spans, side, height, step)
    (found, height) = (taller, height + step)
  }

  found
}

// Returns the parts of the spans that are there again `step` rows north, and are `side` wide.
fn repeated_north(spans: [Span], step: Int, side: Int) -> List<Span> {
  proved require are_separate(spans), side > 0, step > 0
  claim are_wide(result, side) and are_repeats(result, spans, side, step)

  var found = List<Span>(), south = 0, north = 0
  while south < spans.size and north < spans.size {
    invariant south == spans.size or north == spans.size or every span in found {
      span.stops_short_of(spans[south])
        or span.row + step < spans[north].row
        or (span.row + step == spans[north].row and span.to < spans[north].from)
    }

    invariant every row: Int {
      every column: Int {
        (has_run(spans, side, row, column) and has_run(spans, side, row + step, column))
          == (has_run(found, side, row, column)
            or (has_run(spans[south..], side, row, column)
              and has_run(spans[north..], side, row + step, column)))
      }
    }

    (low, high) = (spans[south], spans[north])
    both = Span { row: low.row, from: max(low.from, high.from), to: min(low.to, high.to) }
    if low.row + step == high.row and both.size() >= side { found.push(both) }
    if (low.row + step, low.to) < (high.row, high.to) { south += 1 } else { north += 1 }
  }

  found
}

// Returns the spans' cells, together with those that are `step` rows north of them.
fn spread_north(spans: [Span], step: Int) -> List<Span> {
  proved require are_separate(spans), step > 0
  claim are_separate(result) and are_merged(result, spans, spans, step)

  var cells = List<Span>(), next = 0
  for index, span in spans {
    // Neither the next span that stays nor the next that's moved starts before those so far.
    invariant next == spans.size or start_by(cells, spans[next].row, spans[next].from)
    invariant index == spans.size or start_by(cells, spans[index].row + step, spans[index].from)

    moved = Span { ..span, row: span.row + step }
    while next < spans.size and (spans[next].row, spans[next].from) <= (moved.row, moved.from) {
      invariant index <= next <= spans.size and are_separate(cells)
      invariant are_merged(cells, spans[..next], spans[..index], step)
      invariant next == spans.size or start_by(cells, spans[next].row, spans[next].from)

      add_span(edit cells, spans[next])
      next += 1
    }

    add_span(edit cells, moved)
  }

  cells
}
