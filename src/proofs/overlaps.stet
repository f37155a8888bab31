// Why one pass over the sorted plots leaves just the cells that aren't shared.

part of overlaps

spec fn ends_by(span: Span, row: Int, column: Int) -> Bool {
  span.row < row or (span.row == row and span.to <= column)
}

spec fn only_the_last_runs_on(kept: [Plot], span: Span) -> Bool {
  every index in 0..kept.size - 1 { kept[index].span.is_before(span) }
}

// Whether, from a span's start on, the plots cover just the columns of its row before `reach`.
spec fn reaches(plots: [Plot], span: Span, reach: Int) -> Bool {
  every column: Int {
    if column >= span.from {
      (column < reach) == any plot in plots { plot.span.has(span.row, column) }
    }
  }
}

spec fn loses(before: [Plot], after: [Plot], span: Span) -> Bool {
  every field: Int {
    every row: Int {
      every column: Int {
        is_in_plots(after, field, row, column)
          == (is_in_plots(before, field, row, column) and not span.has(row, column))
      }
    }
  }
}

proof fn one_more_plot(
  before: [Plot],
  cut: [Plot],
  after: [Plot],
  claimed: [Plot],
  index: Int,
  reach: Int,
) {
  require 0 <= index < claimed.size, fields.no_field_overlaps_itself(claimed)

  spec plot = claimed[index]

  require keeps_unshared(before, claimed[..index]), reaches(claimed[..index], plot.span, reach)
  require loses(before, cut, plot.span)
  require every field: Int {
    every row: Int {
      every column: Int {
        is_in_plots(after, field, row, column)
          == (is_in_plots(cut, field, row, column)
            or (field == plot.field and plot.span.has(row, column) and column >= reach))
      }
    }
  }

  claim keeps_unshared(after, claimed[..index + 1])
}
