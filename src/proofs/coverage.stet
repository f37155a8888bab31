// Ties one plot's painted cells to the counts and the runs of its field.

part of coverage

proof fn counts_work(cells: [Cell], grid: Grid, shapes: [Shape], span: Span) {
  require cells.size == span.to - span.from
  require every offset, cell in cells {
    (cell is :worked(_, _)) == is_worked(grid, shapes, span.row, span.from + offset)
  }

  claim cells.count(cell => cell is :worked(_, _)) == worked_in_span(grid, shapes, span)

  if cells.size > 0 {
    counts_work(cells[..cells.size - 1], grid, shapes, Span { ..span, to: span.to - 1 })
  }
}

proof fn counts_unknown(cells: [Cell], grid: Grid, shapes: [Shape], span: Span) {
  require cells.size == span.to - span.from
  require every offset, cell in cells {
    (cell is :unknown) == is_unknown(grid, shapes, span.row, span.from + offset)
  }

  claim cells.count(cell => cell is :unknown) == unknown_in_span(grid, shapes, span)

  if cells.size > 0 {
    counts_unknown(cells[..cells.size - 1], grid, shapes, Span { ..span, to: span.to - 1 })
  }
}

proof fn the_rest_counts_nothing(grid: Grid, shapes: [Shape], span: Span, reached: Span) {
  require reached.is_part_of(span)
  require every column in span.from..span.to {
    if is_worked(grid, shapes, span.row, column) or is_along_a_gap(grid, shapes, span.row, column) {
      reached.from <= column < reached.to
    }
  }

  claim worked_in_span(grid, shapes, span) == worked_in_span(grid, shapes, reached)
  claim unknown_in_span(grid, shapes, span) == unknown_in_span(grid, shapes, reached)

  range_list_join(span.from, reached.from, span.to)
  range_list_join(reached.from, reached.to, span.to)
}

// Whether the runs have gained each of a span's cells that isn't worked, once, and nothing else.
spec fn gains_missed(
  before: [MissedRun],
  after: [MissedRun],
  span: Span,
  reached: Span,
  cells: [Cell],
) -> Bool {
  every row: Int {
    every column: Int {
      times_in_runs(after, row, column)
        == times_in_runs(before, row, column) + Int(
          span.has(row, column)
            and not (0 <= column - reached.from < cells.size
              and cells[column - reached.from] is :worked(_, _))
        )
    }
  }
}

proof fn lists_one_more_plot(
  before: [MissedRun],
  after: [MissedRun],
  layout: Layout,
  shapes: [Shape],
  index: Int,
  field: Int,
  reached: Span,
  cells: [Cell],
) {
  require 0 <= index < layout.plots.size

  spec (plots, span) = (layout.plots, layout.plots[index].span)

  require lists_missed(before, layout.grid, shapes, plots[..index], field)
  require if plots[index].field == field {
    gains_missed(before, after, span, reached, cells)
  } else {
    after == before
  }

  require reached.is_part_of(span), cells.size == reached.to - reached.from
  require every column in span.from..span.to {
    is_worked(layout.grid, shapes, span.row, column)
      == (reached.from <= column < reached.to and cells[column - reached.from] is :worked(_, _))
  }

  claim lists_missed(after, layout.grid, shapes, plots[..index + 1], field)
}
