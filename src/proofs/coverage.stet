// Ties a field's tally to its plots, and its unknown cells to the spans along the gaps.

part of coverage

spec fn Tally.adds_up(self) -> Bool {
  @worked + cells_in(@missed) == @total and 0 <= @repeated <= @worked
}

spec fn unknown_in(grid: Grid, shapes: [Shape], missed: [Span]) -> Int {
  missed.sum(span => unknown_in_span(grid, shapes, span))
}

// Whether the tally is that of a field's cells in some plots.
spec fn Tally.is_true_of(self, grid: Grid, shapes: [Shape], plots: [Plot], field: Int) -> Bool {
  opaque
  @adds_up()
    and @total == cells_in_field(plots, field)
    and @worked == worked_in_field(grid, shapes, plots, field)
    and unknown_in(grid, shapes, @missed) == unknown_in_field(grid, shapes, plots, field)
    and every row: Int {
      every column: Int {
        has_cell(@missed, row, column)
          == (is_in_plots(plots, field, row, column) and not is_worked(grid, shapes, row, column))
      }
    }
}

// Whether the tally is an earlier one, with just a span's cells added.
spec fn Tally.gains(self, before: Tally, grid: Grid, shapes: [Shape], span: Span) -> Bool {
  @total == before.total + span.to - span.from
    and @worked == before.worked + worked_in_span(grid, shapes, span)
    and unknown_in(grid, shapes, @missed)
      == unknown_in(grid, shapes, before.missed) + unknown_in_span(grid, shapes, span)
    and every row: Int {
      every column: Int {
        has_cell(@missed, row, column)
          == (has_cell(before.missed, row, column)
            or (span.has(row, column) and not is_worked(grid, shapes, row, column)))
      }
    }
}

// What a run of missed cells in `from..to`, and then one of worked cells up to `end`, add to a
// count.
proof fn counts_two_runs(grid: Grid, shapes: [Shape], span: Span, from: Int, to: Int, end: Int) {
  require span.from <= from <= to <= end <= span.to
  require every column in from..end { is_worked(grid, shapes, span.row, column) == (column >= to) }

  spec (before, after) = (Span { ..span, to: from }, Span { ..span, to: end })
  claim worked_in_span(grid, shapes, after) == worked_in_span(grid, shapes, before) + end - to
  claim unknown_in_span(grid, shapes, after)
    == unknown_in_span(grid, shapes, before)
      + unknown_in_span(grid, shapes, Span { ..span, from, to })

  range_list_join(span.from, from, to)
  range_list_join(span.from, to, end)
}

proof fn one_more_run(grid: Grid, shapes: [Shape], before: [Span], after: [Span], run: Span) {
  require are_separate(before), run.from <= run.to, is_appended(before, after, run)
  claim unknown_in(grid, shapes, after)
    == unknown_in(grid, shapes, before) + unknown_in_span(grid, shapes, run)

  if before.last() is some(last) and last.to == run.from {
    range_list_join(last.from, run.from, run.to)
  }
}

proof fn one_more_plot(
  before: Tally,
  after: Tally,
  layout: Layout,
  shapes: [Shape],
  index: Int,
  field: Int,
) {
  require 0 <= index < layout.plots.size

  spec (plots, span) = (layout.plots, layout.plots[index].span)

  require before.is_true_of(layout.grid, shapes, plots[..index], field)
  require if plots[index].field == field {
    after.adds_up() and after.gains(before, layout.grid, shapes, span)
  } else {
    after == before
  }

  claim after.is_true_of(layout.grid, shapes, plots[..index + 1], field)
}

proof fn missed_along_gaps_is_unknown(
  tally: Tally,
  layout: Layout,
  shapes: [Shape],
  along_gaps: [Span],
  field: Int,
) {
  require tally.is_true_of(layout.grid, shapes, layout.plots, field), are_separate(tally.missed)
  require every plot in layout.plots { shows_gaps(along_gaps, layout.grid, shapes, plot.span) }
  claim cells_in_both(tally.missed, along_gaps) == unknown_in(layout.grid, shapes, tally.missed)
  claim 0 <= cells_in_both(tally.missed, along_gaps) <= cells_in(tally.missed)

  prove every span in tally.missed {
    count_among(along_gaps, span.row, span.from, span.to)
      == unknown_in_span(layout.grid, shapes, span)
  } by {
    prove every column in span.from..span.to { has_cell(tally.missed, span.row, column) }
    count_same(
      range_list(span.from, span.to),
      column => is_unknown(layout.grid, shapes, span.row, column),
      column => has_cell(along_gaps, span.row, column),
    )
  }
}
