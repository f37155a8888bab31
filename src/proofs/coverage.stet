// Ties one plot's painted cells to the counts and the missed spans of its field.

part of coverage

// What a run of missed cells in `from..to`, and then one of worked cells up to `end`, add to a
// count.
proof fn counts_two_runs(
  grid: Grid,
  shapes: [Shape],
  along_gaps: [Span],
  span: Span,
  from: Int,
  to: Int,
  end: Int,
) {
  require span.from <= from <= to <= end <= span.to, shows_gaps(along_gaps, grid, shapes, span)
  require every column in from..end { is_worked(grid, shapes, span.row, column) == (column >= to) }

  spec (before, after) = (Span { ..span, to: from }, Span { ..span, to: end })
  claim worked_in_span(grid, shapes, after) == worked_in_span(grid, shapes, before) + end - to
  claim unknown_in_span(grid, shapes, after)
    == unknown_in_span(grid, shapes, before) + count_among(along_gaps, span.row, from, to)

  range_list_join(span.from, from, to)
  range_list_join(span.from, to, end)
  count_same(
    range_list(from, to),
    column => is_unknown(grid, shapes, span.row, column),
    column => has_cell(along_gaps, span.row, column),
  )
}

// Whether a list has gained each of a span's cells that isn't worked, and nothing else.
spec fn gains_missed(
  before: [Span],
  after: [Span],
  grid: Grid,
  shapes: [Shape],
  span: Span,
) -> Bool {
  every row: Int {
    every column: Int {
      has_cell(after, row, column)
        == (has_cell(before, row, column)
          or (span.has(row, column) and not is_worked(grid, shapes, row, column)))
    }
  }
}

proof fn lists_one_more_plot(
  before: [Span],
  after: [Span],
  layout: Layout,
  shapes: [Shape],
  index: Int,
  field: Int,
) {
  require 0 <= index < layout.plots.size

  spec (plots, span) = (layout.plots, layout.plots[index].span)

  require lists_missed(before, layout.grid, shapes, plots[..index], field)
  require if plots[index].field == field {
    gains_missed(before, after, layout.grid, shapes, span)
  } else {
    after == before
  }

  claim lists_missed(after, layout.grid, shapes, plots[..index + 1], field)
}
