// What holds partway through each pass over the sorted plots.

part of overlaps

spec fn ends_by(span: Span, row: Int, column: Int) -> Bool {
  span.row < row or (span.row == row and span.to <= column)
}

spec fn only_the_last_runs_on(kept: [Plot], span: Span) -> Bool {
  every index in 0..kept.size - 1 { kept[index].span.is_before(span) }
}

// Whether, from a span's start on, the plots cover just the columns of its row before `reach`.
spec fn reaches(plots: [Plot], span: Span, reach: Int) -> Bool {
  every column: Int {
    if column >= span.from {
      (column < reach) == any plot in plots { plot.span.has(span.row, column) }
    }
  }
}

spec fn loses(before: [Plot], after: [Plot], span: Span) -> Bool {
  every field: Int {
    every row: Int {
      every column: Int {
        is_in_plots(after, field, row, column)
          == (is_in_plots(before, field, row, column) and not span.has(row, column))
      }
    }
  }
}

spec fn holds_pairs(found: Map<(Size, Size), SharedGround>, claimed: [Plot], grid: Grid) -> Bool {
  every key, pair in found {
    key == (pair.field, pair.other) and pair.is_in(claimed, grid)
  }
}

// Whether there's a pair for each plot after the one at `index`, and before `end`, that it
// overlaps.
spec fn has_met(
  found: Map<(Size, Size), SharedGround>,
  claimed: [Plot],
  index: Int,
  end: Int,
) -> Bool {
  0 <= index and end <= claimed.size and every later in index + 1..end {
    (a, b) = (claimed[index], claimed[later])
    a.span.is_before(b.span) or found.has((min(a.field, b.field), max(a.field, b.field)))
  }
}
