// Finds the ground that's wide enough to hold a block, which is a square of cells. It works on
// whole spans, and doubles a height with each pass over them, so neither a large field nor a large
// block costs much.

import ./grid { Span, add_span }

// Returns those of the spans' cells that lie in a square of them, `side` cells each way. The spans
// have to be in order, and not touch within a row, and the same goes for those that it returns.
pub fn cells_in_blocks(spans: [Span], side: Int) -> List<Span> {
  var cells = bases(spans, side), height = 1
  while height < side {
    step = min(height, side - height)
    cells = spread_north(cells, step)
    height += step
  }

  cells
}

// Returns the cells that are in the southern row of some block.
fn bases(spans: [Span], side: Int) -> List<Span> {
  // These are the southern rows of the rectangles that are `side` wide and `height` high.
  var found = spans.filter(span => span.size() >= side), height = 1
  while height < side {
    step = min(height, side - height)
    found = repeated_north(found, step, side)
    height += step
  }

  found
}

// Returns the parts of the spans that are there again `step` rows north, and are `side` wide.
fn repeated_north(spans: [Span], step: Int, side: Int) -> List<Span> {
  var found = List<Span>(), south = 0, north = 0
  while south < spans.size and north < spans.size {
    (low, high) = (spans[south], spans[north])
    both = Span { row: low.row, from: max(low.from, high.from), to: min(low.to, high.to) }
    if low.row + step == high.row and both.size() >= side { found.push(both) }
    if (low.row + step, low.to) < (high.row, high.to) { south += 1 } else { north += 1 }
  }

  found
}

// Returns the spans' cells, together with those that are `step` rows north of them.
fn spread_north(spans: [Span], step: Int) -> List<Span> {
  var cells = List<Span>(), next = 0
  for span in spans {
    moved = Span { ..span, row: span.row + step }
    while next < spans.size and (spans[next].row, spans[next].from) <= (moved.row, moved.from) {
      add_span(edit cells, spans[next])
      next += 1
    }

    add_span(edit cells, moved)
  }

  cells
}
