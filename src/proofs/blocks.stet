// What each pass over the spans leaves, and why the passes add up to whole blocks.

part of blocks

spec fn are_wide(spans: [Span], side: Int) -> Bool {
  are_separate(spans) and every span in spans { span.to - span.from >= side }
}

// Whether one span has this cell, and enough to the east of it to make `side` in all.
spec fn has_run(spans: [Span], side: Int, row: Int, column: Int) -> Bool {
  any span in spans {
    span.row == row and span.from <= column and column + side <= span.to
  }
}

spec fn has_rectangle(spans: [Span], side: Int, height: Int, south: Int, west: Int) -> Bool {
  every row in south..south + height { has_run(spans, side, row, west) }
}

spec fn are_bases(found: [Span], spans: [Span], side: Int, height: Int) -> Bool {
  opaque
  every row: Int {
    every column: Int {
      has_run(found, side, row, column) == has_rectangle(spans, side, height, row, column)
    }
  }
}

spec fn are_repeats(found: [Span], spans: [Span], side: Int, step: Int) -> Bool {
  every row: Int {
    every column: Int {
      has_run(found, side, row, column)
        == (has_run(spans, side, row, column) and has_run(spans, side, row + step, column))
    }
  }
}

proof fn bases_get_taller(
  found: [Span],
  taller: [Span],
  spans: [Span],
  side: Int,
  height: Int,
  step: Int,
) {
  require 0 < step <= height,
    are_bases(found, spans, side, height),
    are_repeats(taller, found, side, step)
  claim are_bases(taller, spans, side, height + step)
}

spec fn are_merged(cells: [Span], unmoved: [Span], moved: [Span], step: Int) -> Bool {
  every row: Int {
    every column: Int {
      has_cell(cells, row, column)
        == (has_cell(unmoved, row, column) or has_cell(moved, row - step, column))
    }
  }
}

// Whether a cell is less than `height` rows north of one of the spans' cells.
spec fn is_above(spans: [Span], height: Int, row: Int, column: Int) -> Bool {
  any span in spans {
    span.row <= row < span.row + height and span.from <= column < span.to
  }
}

spec fn reach_north(cells: [Span], lowest: [Span], height: Int) -> Bool {
  opaque
  every row: Int {
    every column: Int {
      has_cell(cells, row, column) == is_above(lowest, height, row, column)
    }
  }
}

proof fn reach_further(cells: [Span], taller: [Span], lowest: [Span], height: Int, step: Int) {
  require 0 < step <= height,
    reach_north(cells, lowest, height),
    are_merged(taller, cells, cells, step)
  claim reach_north(taller, lowest, height + step)
}

// Cells that are side by side are in one span.
proof fn cells_make_a_run(spans: [Span], side: Int, row: Int, west: Int) {
  require are_separate(spans), side > 0
  require every column in west..west + side { has_cell(spans, row, column) }
  claim has_run(spans, side, row, west)

  if spans.first_where(span => span.has(row, west)) is some(span) {
    prove not has_cell(spans, row, span.to)
  }
}

proof fn blocks_rise_from_bases(spans: [Span], lowest: [Span], side: Int, row: Int, column: Int) {
  require side > 0,
    are_separate(spans),
    are_wide(lowest, side),
    are_bases(lowest, spans, side, side)
  claim is_above(lowest, side, row, column) == is_in_block(spans, side, row, column)

  if lowest.first_where(span => span.row <= row < span.row + side and span.from <= column < span.to)
      is some(base) {
    spec west = min(column, base.to - side)
    prove has_run(lowest, side, base.row, west)
    prove has_block(spans, side, base.row, west)
  } else {
    prove every south in row - side + 1..=row {
      every west in column - side + 1..=column {
        if has_block(spans, side, south, west) { has_run(lowest, side, south, west) }
      }
    } by {
      prove every at in south..south + side { has_run(spans, side, at, west) } by {
        cells_make_a_run(spans, side, at, west)
      }
    }
  }
}
