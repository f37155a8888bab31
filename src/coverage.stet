// Counts each field's cells by what happened to them. It goes from south to north, and only paints
// the part of each plot that the machine reached, so its cost doesn't grow with the fields' area.

part proofs/coverage

import ./fields { Layout, Plot, cells_in_field, is_in_plots }
import ./gap_search { cells_along_gaps, shows_gaps }
import ./grid { Grid, Length }
import ./scan { Band, Scan, are_all_the_work, has_column, work_and_gaps }
import ./spans { Span, add_span, are_separate, cells_in, count_among, end_by, has_cell }
import ./swath { Shape, is_along_a_gap, is_worked }

// A field's cells, by what happened to them.
pub data Cells {
  total: Int = 0,
  // Covered at least once with the machine lowered. These are the ones that are billed.
  worked: Int = 0,
  // The worked cells that were covered again on another pass.
  repeated: Int = 0,
  // Not known to have been worked.
  missed: Int = 0,
  // The missed cells that a straight drive across a gap in the track would have covered.
  unknown: Int = 0,
}

// What happened in one field. Its missed cells go from south to north, and then from west to east.
pub data Coverage { cells: Cells = Cells {}, missed: List<Span> = [] }

pub data Survey {
  // One for each of the layout's fields.
  fields: List<Coverage>,
  // These hold the fields' cells that lie along a gap. Those of them that are missed are unknown.
  along_gaps: List<Span>,
}

pub spec fn Cells.add_up(self) -> Bool {
  @worked + @missed == @total and 0 <= @repeated <= @worked and 0 <= @unknown <= @missed
}

spec fn is_unknown(grid: Grid, shapes: [Shape], row: Int, column: Int) -> Bool {
  is_along_a_gap(grid, shapes, row, column) and not is_worked(grid, shapes, row, column)
}

spec fn unknown_in_span(grid: Grid, shapes: [Shape], span: Span) -> Int {
  range_list(span.from, span.to).count(column => is_unknown(grid, shapes, span.row, column))
}

pub spec fn unknown_in_field(grid: Grid, shapes: [Shape], plots: [Plot], field: Int) -> Int {
  plots.sum(plot => if plot.field == field { unknown_in_span(grid, shapes, plot.span) } else { 0 })
}

spec fn worked_in_span(grid: Grid, shapes: [Shape], span: Span) -> Int {
  range_list(span.from, span.to).count(column => is_worked(grid, shapes, span.row, column))
}

pub spec fn worked_in_field(grid: Grid, shapes: [Shape], plots: [Plot], field: Int) -> Int {
  plots.sum(plot => if plot.field == field { worked_in_span(grid, shapes, plot.span) } else { 0 })
}

// Whether some spans have each of a field's cells that isn't worked, and no other.
pub spec fn lists_missed(
  missed: [Span],
  grid: Grid,
  shapes: [Shape],
  plots: [Plot],
  field: Int,
) -> Bool {
  opaque
  every row: Int {
    every column: Int {
      has_cell(missed, row, column)
        == (is_in_plots(plots, field, row, column) and not is_worked(grid, shapes, row, column))
    }
  }
}

// Whether the spans are separate, and all come before a cell.
spec fn lead_up_to(missed: [Span], row: Int, column: Int) -> Bool {
  are_separate(missed) and end_by(missed, row, column)
}

pub proof fn no_work_covers_nothing(grid: Grid, shapes: [Shape], plots: [Plot], field: Int) {
  require every shape in shapes { shape.mark is :gap }
  claim worked_in_field(grid, shapes, plots, field) == 0
}

pub fn measure(layout: Layout, shapes: [Shape], width: Length) -> Survey {
  claim result.fields.size == layout.field_count and are_separate(result.along_gaps)
  claim every field, covered in result.fields {
    covered.cells.add_up()
      and covered.cells.missed == cells_in(covered.missed)
      and covered.cells.total == cells_in_field(layout.plots, field)
      and covered.cells.worked == worked_in_field(layout.grid, shapes, layout.plots, field)
      and covered.cells.unknown == unknown_in_field(layout.grid, shapes, layout.plots, field)
  }

  claim every field, covered in result.fields {
    lists_missed(covered.missed, layout.grid, shapes, layout.plots, field)
      and are_separate(covered.missed)
  }

  (work, gaps) = work_and_gaps(shapes)
  along_gaps = cells_along_gaps(layout, shapes, gaps)
  var coverages = List.filled(layout.field_count, Coverage {})
  var scan = Scan(shapes, work), bands = List<Band>()

  // No band has a cell between the last plot and this column, so the plots there needn't look.
  var clear_to = Int.min_value()
  for index, plot in layout.plots {
    invariant scan.row
      == if index == 0 { Int.min_value() } else { layout.plots[index - 1].span.row }
    invariant scan.is_in_step(shapes) and are_all_the_work(scan.chosen, shapes)
    invariant index == 0 or every column: Int {
      has_column(bands, column) == is_worked(layout.grid, shapes, scan.row, column)
    }

    invariant index == 0
      or every column in layout.plots[index - 1].span.to..clear_to { not has_column(bands, column) }

    invariant every field, covered in coverages {
      covered.cells.add_up()
        and covered.cells.missed == cells_in(covered.missed)
        and covered.cells.total == cells_in_field(layout.plots[..index], field)
        and covered.cells.worked
          == worked_in_field(layout.grid, shapes, layout.plots[..index], field)
        and covered.cells.unknown
          == unknown_in_field(layout.grid, shapes, layout.plots[..index], field)
    }

    invariant every field, covered in coverages {
      lists_missed(covered.missed, layout.grid, shapes, layout.plots[..index], field)
    }

    invariant every covered in coverages {
      if layout.plots.get(index) is some(next) {
        lead_up_to(covered.missed, next.span.row, next.span.from)
      } else {
        are_separate(covered.missed)
      }
    }

    if index == 0 or plot.span.row != layout.plots[index - 1].span.row {
      bands = scan.bands_in(layout.grid, shapes, plot.span.row)
      clear_to = Int.min_value()
    }

    is_clear = plot.span.to <= clear_to
    near = if is_clear { bands[..0] } else { bands[..] }
    reached = part_reached(plot.span, near)
    cells = paint(reached, near)
    if cells.is_empty() and not is_clear { clear_to = next_column(bands, plot.span.to) }

    spec before = coverages
    coverages[plot.field].add(plot.span, reached, cells, layout.grid, shapes, along_gaps, width)
    prove every field, covered in coverages {
      lists_missed(covered.missed, layout.grid, shapes, layout.plots[..index + 1], field)
    } by {
      lists_one_more_plot(before[field].missed, covered.missed, layout, shapes, index, field)
    }
  }

  Survey { fields: coverages, along_gaps }
}

// The indexes of the first and the last shape of work that cover a cell. Until one does, they're
// the wrong way round, so that painting needs no branch.
type Cell { first: Int = Int.max_value(), last: Int = -1 }

fn Cell.is_worked(self) -> Bool { @last >= 0 }

fn Cell.covered_by(self, shape: Size) -> Cell {
  Cell { first: min(@first, shape), last: max(@last, shape) }
}

// Returns how many of a span's cells, which are all worked, were covered again on another pass.
fn count_repeats(span: Span, cells: [Cell], grid: Grid, shapes: [Shape], width: Length) -> Int {
  claim 0 <= result <= cells.size

  var count = 0, start = 0
  while start < cells.size {
    cell = cells[start]
    var end = start + 1
    if cell.first < cell.last {
      while end < cells.size and cells[end] == cell { end += 1 }
      alike = Span { ..span, from: span.from + start, to: span.from + end }
      count += shapes[cell.first].repeated_by(shapes[cell.last], grid, alike, width)
    }

    start = end
  }

  count
}

// Returns the first column at or after `from` that's in a band, or else the largest Int.
fn next_column(bands: [Band], from: Int) -> Int {
  claim every column in from..result { not has_column(bands, column) }

  var next = Int.max_value()
  for band in bands {
    if max(from, band.span.from) < band.span.to { next = min(next, max(from, band.span.from)) }
  }

  next
}

// Returns a part of a span that holds all of its cells that are in a band. It may be empty.
fn part_reached(span: Span, bands: [Band]) -> Span {
  proved require span.from <= span.to
  claim result.is_part_of(span)
  claim every column in span.from..span.to {
    if has_column(bands, column) { result.from <= column < result.to }
  }

  var from = span.to, to = span.from
  for band in bands {
    if band.span.from < span.to and span.from < band.span.to {
      from = min(from, max(band.span.from, span.from))
      to = max(to, min(band.span.to, span.to))
    }
  }

  Span { ..span, from, to: max(from, to) }
}

fn paint(span: Span, bands: [Band]) -> List<Cell> {
  claim result.size == span.to - span.from
  claim every offset, cell in result { cell.is_worked() == has_column(bands, span.from + offset) }

  var cells = List.filled(span.size(), Cell {})
  for band in bands {
    if band.span.to <= span.from or span.to <= band.span.from { continue }
    for column in max(span.from, band.span.from)..min(span.to, band.span.to) {
      cells[column - span.from] = cells[column - span.from].covered_by(band.shape)
    }
  }

  cells
}

// Adds a span, given the cells of the part of it that was reached.
fn Coverage.add(
  edit self,
  span: Span,
  reached: Span,
  cells: [Cell],
  grid: Grid,
  shapes: [Shape],
  along_gaps: [Span],
  width: Length,
) {
  proved require @cells.add_up(), lead_up_to(@missed, span.row, span.from)
  proved require shows_work(cells, reached, grid, shapes, span)
  proved require are_separate(along_gaps), shows_gaps(along_gaps, grid, shapes, span)
  claim lead_up_to(@missed, span.row, span.to)
  claim gains_missed(old @missed, @missed, grid, shapes, span)
  claim @cells.add_up() and @cells.total == old @cells.total + span.to - span.from
  claim @cells.missed - cells_in(@missed) == old @cells.missed - cells_in(old @missed)
  claim @cells.worked == old @cells.worked + worked_in_span(grid, shapes, span)
  claim @cells.unknown == old @cells.unknown + unknown_in_span(grid, shapes, span)

  @cells.total += span.size()

  // Each time round adds a run of missed cells, and then one of worked cells, which are
  // `cells[start..at]`. Either may be empty.
  var from = span.from, at = 0
  while from < span.to {
    invariant at == (from - reached.from).clamp(0, cells.size)
    invariant @cells.worked
      == old @cells.worked + worked_in_span(grid, shapes, Span { ..span, to: from })
    invariant @cells.unknown
      == old @cells.unknown + unknown_in_span(grid, shapes, Span { ..span, to: from })
    invariant gains_missed(old @missed, @missed, grid, shapes, Span { ..span, to: from })

    start = end_of_run(cells, at, is_worked: false)
    at = end_of_run(cells, start, is_worked: true)
    to = if start < at { reached.from + start } else { span.to }
    worked = Span { ..span, from: to, to: to + at - start }
    proof counts_two_runs(grid, shapes, along_gaps, span, from, to, worked.to)
    if from < to { @add_missed(Span { ..span, from, to }, along_gaps) }
    @cells.worked += worked.size()
    @cells.repeated += count_repeats(worked, cells[start..at], grid, shapes, width)
    from = worked.to
  }
}

// Returns where the cells that are all worked, or all not, end.
fn end_of_run(cells: [Cell], start: Int, is_worked: Bool) -> Int {
  proved require 0 <= start <= cells.size
  claim start <= result <= cells.size
  claim every at in start..result { cells[at].is_worked() == is_worked }
  claim result == cells.size or cells[result].is_worked() != is_worked

  var end = start
  while end < cells.size and cells[end].is_worked() == is_worked { end += 1 }
  end
}

fn Coverage.add_missed(edit self, span: Span, along_gaps: [Span]) {
  proved require span.from < span.to,
    lead_up_to(@missed, span.row, span.from),
    are_separate(along_gaps)
  claim lead_up_to(@missed, span.row, span.to)
  claim @cells.unknown == old @cells.unknown + count_among(along_gaps, span.row, span.from, span.to)
  claim every row: Int {
    every column: Int {
      has_cell(@missed, row, column)
        == (has_cell(old @missed, row, column) or span.has(row, column))
    }
  }

  @cells.missed += span.size()
  @cells.unknown += span.cells_among(along_gaps)
  add_span(edit @missed, span)
}
