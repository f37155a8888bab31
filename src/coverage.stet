// Counts each field's cells by what happened to them, a plot at a time from south to north.

part proofs/coverage

import ./fields { Layout, Plot, cells_in_field, is_in_plots }
import ./gap_search { cells_along_gaps, shows_gaps }
import ./grid { Grid, Length }
import ./painting { Painter, Painting, count_repeats }
import ./scan { work_and_gaps }
import ./spans { Span, add_span, are_separate, cells_in, count_among, end_by, has_cell }
import ./swath { Shape, is_along_a_gap, is_worked }

// A field's cells, by what happened to them.
pub data Cells {
  total: Int = 0,
  // Covered at least once with the machine lowered. These are the ones that are billed.
  worked: Int = 0,
  // The worked cells that were covered again on another pass.
  repeated: Int = 0,
  // Not known to have been worked.
  missed: Int = 0,
  // The missed cells that a straight drive across a gap in the track would have covered.
  unknown: Int = 0,
}

// What happened in one field. Its missed cells go from south to north, and then from west to east.
pub data Coverage { cells: Cells = Cells {}, missed: List<Span> = [] }

pub data Survey {
  // One for each of the layout's fields.
  fields: List<Coverage>,
  // These hold the fields' cells that lie along a gap. Those of them that are missed are unknown.
  along_gaps: List<Span>,
}

// What all the plots are measured against.
type Sweep { grid: Grid, shapes: [Shape], width: Length, along_gaps: [Span] }

pub spec fn Cells.add_up(self) -> Bool {
  @worked + @missed == @total and 0 <= @repeated <= @worked and 0 <= @unknown <= @missed
}

spec fn is_unknown(grid: Grid, shapes: [Shape], row: Int, column: Int) -> Bool {
  is_along_a_gap(grid, shapes, row, column) and not is_worked(grid, shapes, row, column)
}

spec fn unknown_in_span(grid: Grid, shapes: [Shape], span: Span) -> Int {
  range_list(span.from, span.to).count(column => is_unknown(grid, shapes, span.row, column))
}

pub spec fn unknown_in_field(grid: Grid, shapes: [Shape], plots: [Plot], field: Int) -> Int {
  plots.sum(plot => if plot.field == field { unknown_in_span(grid, shapes, plot.span) } else { 0 })
}

spec fn worked_in_span(grid: Grid, shapes: [Shape], span: Span) -> Int {
  range_list(span.from, span.to).count(column => is_worked(grid, shapes, span.row, column))
}

pub spec fn worked_in_field(grid: Grid, shapes: [Shape], plots: [Plot], field: Int) -> Int {
  plots.sum(plot => if plot.field == field { worked_in_span(grid, shapes, plot.span) } else { 0 })
}

// Whether some spans have each of a field's cells that isn't worked, and no other.
pub spec fn lists_missed(
  missed: [Span],
  grid: Grid,
  shapes: [Shape],
  plots: [Plot],
  field: Int,
) -> Bool {
  opaque
  every row: Int {
    every column: Int {
      has_cell(missed, row, column)
        == (is_in_plots(plots, field, row, column) and not is_worked(grid, shapes, row, column))
    }
  }
}

// Whether the spans are separate, and all come before a cell.
spec fn lead_up_to(missed: [Span], row: Int, column: Int) -> Bool {
  are_separate(missed) and end_by(missed, row, column)
}

pub proof fn no_work_covers_nothing(grid: Grid, shapes: [Shape], plots: [Plot], field: Int) {
  require every shape in shapes { shape.mark is :gap }
  claim worked_in_field(grid, shapes, plots, field) == 0
}

pub fn measure(layout: Layout, shapes: [Shape], width: Length) -> Survey {
  claim result.fields.size == layout.field_count and are_separate(result.along_gaps)
  claim every field, covered in result.fields {
    covered.cells.add_up()
      and covered.cells.missed == cells_in(covered.missed)
      and covered.cells.total == cells_in_field(layout.plots, field)
      and covered.cells.worked == worked_in_field(layout.grid, shapes, layout.plots, field)
      and covered.cells.unknown == unknown_in_field(layout.grid, shapes, layout.plots, field)
  }

  claim every field, covered in result.fields {
    lists_missed(covered.missed, layout.grid, shapes, layout.plots, field)
      and are_separate(covered.missed)
  }

  (work, gaps) = work_and_gaps(shapes)
  along_gaps = cells_along_gaps(layout, shapes, gaps)
  sweep = Sweep { grid: layout.grid, shapes, width, along_gaps }
  var coverages = List.filled(layout.field_count, Coverage {}), painter = Painter(shapes, work)
  for index, plot in layout.plots {
    invariant index == layout.plots.size
      or painter.is_ready_for(layout.plots[index].span, layout.grid, shapes)

    invariant every field, covered in coverages {
      covered.cells.add_up()
        and covered.cells.missed == cells_in(covered.missed)
        and covered.cells.total == cells_in_field(layout.plots[..index], field)
        and covered.cells.worked
          == worked_in_field(layout.grid, shapes, layout.plots[..index], field)
        and covered.cells.unknown
          == unknown_in_field(layout.grid, shapes, layout.plots[..index], field)
    }

    invariant every field, covered in coverages {
      lists_missed(covered.missed, layout.grid, shapes, layout.plots[..index], field)
    }

    invariant every covered in coverages {
      if layout.plots.get(index) is some(next) {
        lead_up_to(covered.missed, next.span.row, next.span.from)
      } else {
        are_separate(covered.missed)
      }
    }

    spec before = coverages
    painted = painter.paint(plot.span, layout.grid, shapes)
    coverages[plot.field].add(painted, sweep)
    prove every field, covered in coverages {
      lists_missed(covered.missed, layout.grid, shapes, layout.plots[..index + 1], field)
    } by {
      lists_one_more_plot(before[field].missed, covered.missed, layout, shapes, index, field)
    }
  }

  Survey { fields: coverages, along_gaps }
}

fn Coverage.add(edit self, painted: Painting, sweep: Sweep) {
  spec span = painted.span
  spec grid = sweep.grid
  spec shapes = sweep.shapes

  proved require @cells.add_up(), lead_up_to(@missed, span.row, span.from)
  proved require painted.shows_work(grid, shapes)
  proved require are_separate(sweep.along_gaps), shows_gaps(sweep.along_gaps, grid, shapes, span)
  claim lead_up_to(@missed, span.row, span.to)
  claim gains_missed(old @missed, @missed, grid, shapes, span)
  claim @cells.add_up() and @cells.total == old @cells.total + span.to - span.from
  claim @cells.missed - cells_in(@missed) == old @cells.missed - cells_in(old @missed)
  claim @cells.worked == old @cells.worked + worked_in_span(grid, shapes, span)
  claim @cells.unknown == old @cells.unknown + unknown_in_span(grid, shapes, span)

  @cells.total += painted.span.size()

  // Each time round adds a run of missed cells, and then one of worked cells, which are
  // `painted.cells[start..at]`. Either may be empty.
  var from = painted.span.from, at = 0
  while from < painted.span.to {
    invariant at == (from - painted.reached.from).clamp(0, painted.cells.size)
    invariant @cells.worked
      == old @cells.worked + worked_in_span(grid, shapes, Span { ..span, to: from })
    invariant @cells.unknown
      == old @cells.unknown + unknown_in_span(grid, shapes, Span { ..span, to: from })
    invariant gains_missed(old @missed, @missed, grid, shapes, Span { ..span, to: from })

    start = painted.end_of_run(at, is_worked: false)
    at = painted.end_of_run(start, is_worked: true)
    to = if start < at { painted.reached.from + start } else { painted.span.to }
    worked = Span { ..painted.span, from: to, to: to + at - start }
    proof counts_two_runs(grid, shapes, sweep.along_gaps, span, from, to, worked.to)
    if from < to {
      @add_missed(Span { ..painted.span, from, to }, sweep.along_gaps)
    }

    @cells.worked += worked.size()
    @cells.repeated += count_repeats(
      worked,
      painted.cells[start..at],
      sweep.grid,
      sweep.shapes,
      sweep.width,
    )
    from = worked.to
  }
}

fn Coverage.add_missed(edit self, span: Span, along_gaps: [Span]) {
  proved require span.from < span.to,
    lead_up_to(@missed, span.row, span.from),
    are_separate(along_gaps)
  claim lead_up_to(@missed, span.row, span.to)
  claim @cells.unknown == old @cells.unknown + count_among(along_gaps, span.row, span.from, span.to)
  claim every row: Int {
    every column: Int {
      has_cell(@missed, row, column)
        == (has_cell(old @missed, row, column) or span.has(row, column))
    }
  }

  @cells.missed += span.size()
  @cells.unknown += span.cells_among(along_gaps)
  add_span(edit @missed, span)
}
