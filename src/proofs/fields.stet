// Ties the plots that are kept to the fields' own boundaries.

part of fields

proof fn order_is_ignored(a: [Plot], b: [Plot], index: Int, grid: Grid, field: Field) {
  require is_permutation(a, b), lays_out_alone(a, index, grid, field)
  claim lays_out_alone(b, index, grid, field)
}

proof fn unshared_is_own(kept: [Plot], claimed: [Plot], grid: Grid, fields: [Field]) {
  require overlaps.keeps_unshared(kept, claimed), overlaps.are_in_order(kept)
  require every plot in claimed { plot.field < fields.size }
  require every index, field in fields { lays_out_alone(claimed, index, grid, field) }
  claim every plot in kept {
    plot.field < fields.size and not plot.is_disputed(grid, fields)
  }

  claim every index in 0..fields.size { lays_out(kept, index, grid, fields) }

  prove every plot in kept { is_in_plots(kept, plot.field, plot.span.row, plot.span.from) }
  prove every index in 0..fields.size {
    every row: Int {
      every column: Int {
        is_in_plots(kept, index, row, column) == is_only_in(fields, index, grid, row, column)
      }
    }
  } by {
    one_cell_is_own(kept, claimed, grid, fields, index, row, column)
  }
}

proof fn one_cell_is_own(
  kept: [Plot],
  claimed: [Plot],
  grid: Grid,
  fields: [Field],
  index: Int,
  row: Int,
  column: Int,
) {
  require overlaps.keeps_unshared(kept, claimed), 0 <= index < fields.size
  require every plot in claimed { plot.field < fields.size }
  require every other, field in fields {
    is_in_plots(claimed, other, row, column) == field.has(grid, row, column)
  }

  claim is_in_plots(kept, index, row, column) == is_only_in(fields, index, grid, row, column)

  prove every plot in claimed {
    if plot.span.has(row, column) { fields[plot.field].has(grid, row, column) }
  }
}

proof fn pairs_are_the_fields(pairs: [SharedGround], claimed: [Plot], grid: Grid, fields: [Field]) {
  require every plot in claimed { plot.field < fields.size }
  require every index, field in fields { lays_out_alone(claimed, index, grid, field) }
  require every pair in pairs { pair.is_in(claimed, grid) }
  require every j in 0..claimed.size {
    every i in 0..j {
      claimed[i].span.is_before(claimed[j].span)
        or overlaps.lists_both(pairs, claimed[i].field, claimed[j].field)
    }
  }

  claim lists_pairs(pairs, grid, fields)
}

// How many cells of the spans are in a field's plots.
spec fn cells_kept(spans: [Span], plots: [Plot], field: Int) -> Int {
  spans.sum(span => kept_in_span(span, plots, field))
}

spec fn kept_in_span(span: Span, plots: [Plot], field: Int) -> Int {
  range_list(span.from, span.to).count(column => is_in_plots(plots, field, span.row, column))
}

spec fn cells_in_both(a: Span, b: Span) -> Int {
  if a.row == b.row { max(min(a.to, b.to) - max(a.from, b.from), 0) } else { 0 }
}

proof fn the_rest_is_shared(plots: [Plot], grid: Grid, fields: [Field]) {
  require overlaps.are_in_order(plots)
  require every index in 0..fields.size { lays_out(plots, index, grid, fields) }
  claim every index, field in fields {
    shared_in(field.spans(grid), fields, index, grid)
      == cells_in(field.spans(grid)) - cells_in_field(plots, index)
  } by {
    // Each of a field's cells is either in one of its plots, or shared.
    kept_or_shared(field.spans(grid), plots, grid, fields, index)
  }
}

proof fn kept_or_shared(spans: [Span], plots: [Plot], grid: Grid, fields: [Field], index: Int) {
  require 0 <= index < fields.size, are_in_order(spans), fields[index].is_held_by(spans, grid)
  require overlaps.are_in_order(plots), lays_out(plots, index, grid, fields)
  claim shared_in(spans, fields, index, grid) == cells_in(spans) - cells_in_field(plots, index)

  plots_count_their_cells(spans, plots, index)
}

// Counting a field's plots by their sizes comes to the same as counting them cell by cell.
proof fn plots_count_their_cells(spans: [Span], plots: [Plot], field: Int) {
  require are_in_order(spans), overlaps.are_in_order(plots)
  require every plot in plots {
    every column in plot.span.from..plot.span.to {
      plot.field != field or has_cell(spans, plot.span.row, column)
    }
  }

  claim cells_kept(spans, plots, field) == cells_in_field(plots, field)

  if plots.last() is some(last) {
    spec earlier = plots[..plots.size - 1]
    plots_count_their_cells(spans, earlier, field)
    prove every span in spans {
      kept_in_span(span, plots, field)
        == kept_in_span(span, earlier, field)
          + if last.field == field { cells_in_both(span, last.span) } else { 0 }
    } by {
      last_plot_adds_its_cells(span, plots, field)
    }

    if last.field == field { spans_hold_each_cell_once(spans, last.span) }
  }
}

proof fn last_plot_adds_its_cells(span: Span, plots: [Plot], field: Int) {
  require span.from <= span.to, plots.size > 0, overlaps.are_in_order(plots)

  spec (earlier, last) = (plots[..plots.size - 1], plots[plots.size - 1])
  claim kept_in_span(span, plots, field)
    == kept_in_span(span, earlier, field)
      + if last.field == field { cells_in_both(span, last.span) } else { 0 }

  decreases span.to - span.from

  if span.from < span.to {
    last_plot_adds_its_cells(Span { ..span, to: span.to - 1 }, plots, field)
  }
}

proof fn spans_hold_each_cell_once(spans: [Span], part: Span) {
  require are_in_order(spans), part.from <= part.to
  require every column in part.from..part.to { has_cell(spans, part.row, column) }
  claim spans.sum(span => cells_in_both(span, part)) == part.to - part.from

  decreases part.to - part.from

  if part.from < part.to {
    spec shorter = Span { ..part, to: part.to - 1 }
    spans_hold_each_cell_once(spans, shorter)
  }
}
