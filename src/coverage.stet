// Counts each field's cells by what happened to them, a plot at a time from south to north.

part proofs/coverage

import ./fields { Layout, Plot, cells_in_field, is_in_plots }
import ./gap_search { cells_along_gaps, shows_gaps }
import ./grid { Grid, Length }
import ./painting { Painter, Painting, count_repeats }
import ./patches { Patch }
import ./scan { are_all_the_work, work_and_gaps }
import ./spans {
  Span, add_span, are_separate, cells_in, cells_in_both, count_among, end_by, has_cell, is_appended,
}
import ./swath { Shape, is_along_a_gap, is_worked }

// A field's cells, by what happened to them.
pub data Cells {
  total: Int = 0,
  // Covered at least once with the machine lowered. These are the ones that are billed.
  worked: Int = 0,
  // The worked cells that were covered again on another pass.
  repeated: Int = 0,
  // Not known to have been worked.
  missed: Int = 0,
  // The missed cells that a straight drive across a gap in the track would have covered.
  unknown: Int = 0,
}

// What happened in one field. The largest patch comes first.
pub data Coverage { cells: Cells, missed_patches: List<Patch> }

pub data Survey {
  // One for each of the layout's fields.
  fields: List<Coverage>,
  // These hold the fields' cells that lie along a gap. Those of them that are missed are unknown.
  along_gaps: List<Span>,
}

pub spec fn Cells.add_up(self) -> Bool {
  @worked + @missed == @total and 0 <= @repeated <= @worked and 0 <= @unknown <= @missed
}

spec fn is_unknown(grid: Grid, shapes: [Shape], row: Int, column: Int) -> Bool {
  is_along_a_gap(grid, shapes, row, column) and not is_worked(grid, shapes, row, column)
}

spec fn unknown_in_span(grid: Grid, shapes: [Shape], span: Span) -> Int {
  range_list(span.from, span.to).count(column => is_unknown(grid, shapes, span.row, column))
}

pub spec fn unknown_in_field(grid: Grid, shapes: [Shape], plots: [Plot], field: Int) -> Int {
  plots.sum(plot => if plot.field == field { unknown_in_span(grid, shapes, plot.span) } else { 0 })
}

spec fn worked_in_span(grid: Grid, shapes: [Shape], span: Span) -> Int {
  range_list(span.from, span.to).count(column => is_worked(grid, shapes, span.row, column))
}

pub spec fn worked_in_field(grid: Grid, shapes: [Shape], plots: [Plot], field: Int) -> Int {
  plots.sum(plot => if plot.field == field { worked_in_span(grid, shapes, plot.span) } else { 0 })
}

spec fn is_missed(layout: Layout, shapes: [Shape], field: Int, row: Int, column: Int) -> Bool {
  is_in_plots(layout.plots, field, row, column) and not is_worked(layout.grid, shapes, row, column)
}

// Whether the counts are those of a field's cells, and the patches have each missed one once.
pub spec fn Coverage.is_true_of(self, layout: Layout, shapes: [Shape], field: Int) -> Bool {
  @cells.add_up()
    and @cells.total == cells_in_field(layout.plots, field)
    and @cells.worked == worked_in_field(layout.grid, shapes, layout.plots, field)
    and @cells.unknown == unknown_in_field(layout.grid, shapes, layout.plots, field)
    and @cells.missed == @missed_patches.sum(patch => patch.cells)
    and patches.are_whole(@missed_patches)
    and (every patch in @missed_patches {
      patch.is_true_to_its_spans(layout.grid) and are_separate(patch.spans)
    })
    and every row: Int {
      every column: Int {
        patches.times_in_patches(@missed_patches, row, column)
          == Int(is_missed(layout, shapes, field, row, column))
      }
    }
}

pub proof fn no_work_covers_nothing(grid: Grid, shapes: [Shape], plots: [Plot], field: Int) {
  require every shape in shapes { shape.mark is :gap }
  claim worked_in_field(grid, shapes, plots, field) == 0
}

pub fn measure(layout: Layout, shapes: [Shape], width: Length) -> Survey {
  claim result.fields.size == layout.field_count and are_separate(result.along_gaps)
  claim every field, covered in result.fields { covered.is_true_of(layout, shapes, field) }

  (work, gaps) = work_and_gaps(shapes)
  along_gaps = cells_along_gaps(layout, shapes, gaps)
  tallies = tally_work(layout, shapes, work, width)
  var coverages = List<Coverage>()
  for field, tally in take tallies {
    proof missed_along_gaps_is_unknown(tally, layout, shapes, along_gaps, field)
    coverages.push(tally.coverage(layout.grid, along_gaps))
  }

  Survey { fields: coverages, along_gaps }
}

// The work in those of a field's plots that have been painted so far.
type Tally { total: Int = 0, worked: Int = 0, repeated: Int = 0, missed: List<Span> = [] }

// Returns a tally for each field.
fn tally_work(
  layout: Layout,
  shapes: [Shape],
  take work: List<Size>,
  width: Length,
) -> List<Tally> {
  proved require are_all_the_work(work, shapes)
  claim result.size == layout.field_count
  claim every field, tally in result {
    tally.is_true_of(layout.grid, shapes, layout.plots, field) and are_separate(tally.missed)
  }

  var tallies = List.filled(layout.field_count, Tally {}), painter = Painter(shapes, work)
  for index, plot in layout.plots {
    invariant index == layout.plots.size
      or painter.is_ready_for(layout.plots[index].span, layout.grid, shapes)
    invariant every field, tally in tallies {
      tally.is_true_of(layout.grid, shapes, layout.plots[..index], field)
    }

    invariant every tally in tallies {
      tally.adds_up()
        and are_separate(tally.missed)
        and (index == layout.plots.size
          or end_by(tally.missed, layout.plots[index].span.row, layout.plots[index].span.from))
    }

    spec before = tallies
    painted = painter.paint(plot.span, layout.grid, shapes)
    tallies[plot.field].add(painted, layout.grid, shapes, width)
    prove every field, tally in tallies {
      tally.is_true_of(layout.grid, shapes, layout.plots[..index + 1], field)
    } by {
      one_more_plot(before[field], tally, layout, shapes, index, field)
    }
  }

  tallies
}

fn Tally.add(edit self, painted: Painting, grid: Grid, shapes: [Shape], width: Length) {
  proved require @adds_up(),
    are_separate(@missed),
    end_by(@missed, painted.span.row, painted.span.from)
  proved require painted.shows_work(grid, shapes)
  claim @adds_up() and are_separate(@missed) and end_by(@missed, painted.span.row, painted.span.to)
  claim @gains(old self, grid, shapes, painted.span)

  // Each time round adds a run of missed cells, and then one of worked cells, which are
  // `painted.cells[start..at]`. Either may be empty.
  span = painted.span
  var from = span.from, at = 0
  while from < span.to {
    invariant at == (from - painted.reached.from).clamp(0, painted.cells.size)
    invariant @adds_up() and are_separate(@missed) and end_by(@missed, span.row, from)
    invariant @gains(old self, grid, shapes, Span { ..span, to: from })

    start = painted.end_of_run(at, is_worked: false)
    at = painted.end_of_run(start, is_worked: true)
    to = if start < at { painted.reached.from + start } else { span.to }
    worked = Span { ..span, from: to, to: to + at - start }
    proof counts_two_runs(grid, shapes, span, from, to, worked.to)
    if from < to {
      spec before = @missed
      add_span(edit @missed, Span { ..span, from, to })
      proof one_more_run(grid, shapes, before, @missed, Span { ..span, from, to })
    }

    @total += worked.to - from
    @worked += worked.size()
    @repeated += count_repeats(worked, painted.cells[start..at], grid, shapes, width)
    from = worked.to
  }
}

// The patches count the unknown cells, so that each missed span is only looked up once.
fn Tally.coverage(self, grid: Grid, along_gaps: [Span]) -> Coverage {
  proved require are_separate(@missed), are_separate(along_gaps)

  missed_patches = patches.find(grid, @missed, along_gaps)
  cells = Cells {
    total: @total,
    worked: @worked,
    repeated: @repeated,
    missed: @total - @worked,
    unknown: missed_patches.sum(patch => patch.unknown),
  }

  Coverage { cells, missed_patches }
}
