// Counts each field's cells by what happened to them. It goes from south to north, and only paints
// the part of each plot that the machine reached, so its cost doesn't grow with the fields' area.

part proofs/coverage

import ./fields { Layout, Plot, cells_in_field, is_in_plots }
import ./grid { Grid, Length, Span, add_span, are_separate, start_by }
import ./swath { Mark, Shape }

// A field's cells, by what happened to them.
pub data Cells {
  total: Int = 0,
  // Covered at least once with the machine lowered. These are the ones that are billed.
  worked: Int = 0,
  // The worked cells that were covered again on another pass.
  repeated: Int = 0,
  // Not known to have been worked.
  missed: Int = 0,
  // The missed cells that a straight drive across a gap in the track would have covered.
  unknown: Int = 0,
}

// Missed cells that are side by side, and how many of them are unknown.
pub data MissedRun { span: Span, unknown: Int }

// What happened in one field. The runs go from south to north and then from west to east.
pub data Coverage { cells: Cells = Cells {}, missed: List<MissedRun> = [] }

pub spec fn Cells.add_up(self) -> Bool {
  @worked + @missed == @total and 0 <= @repeated <= @worked and 0 <= @unknown <= @missed
}

// Whether some shape of work covers a cell. It doesn't matter how many do, or what else does.
pub spec fn is_worked(grid: Grid, shapes: [Shape], row: Int, column: Int) -> Bool {
  any shape in shapes { shape.mark is :work(_) and shape.covers(grid, row, column) }
}

// Whether the shape of some gap covers a cell.
pub spec fn is_along_a_gap(grid: Grid, shapes: [Shape], row: Int, column: Int) -> Bool {
  any shape in shapes { shape.mark is :gap and shape.covers(grid, row, column) }
}

spec fn is_unknown(grid: Grid, shapes: [Shape], row: Int, column: Int) -> Bool {
  is_along_a_gap(grid, shapes, row, column) and not is_worked(grid, shapes, row, column)
}

spec fn unknown_in_span(grid: Grid, shapes: [Shape], span: Span) -> Int {
  range_list(span.from, span.to).count(column => is_unknown(grid, shapes, span.row, column))
}

pub spec fn unknown_in_field(grid: Grid, shapes: [Shape], plots: [Plot], field: Int) -> Int {
  plots.sum(plot => if plot.field == field { unknown_in_span(grid, shapes, plot.span) } else { 0 })
}

spec fn worked_in_span(grid: Grid, shapes: [Shape], span: Span) -> Int {
  range_list(span.from, span.to).count(column => is_worked(grid, shapes, span.row, column))
}

pub spec fn worked_in_field(grid: Grid, shapes: [Shape], plots: [Plot], field: Int) -> Int {
  plots.sum(plot => if plot.field == field { worked_in_span(grid, shapes, plot.span) } else { 0 })
}

pub spec fn cells_in_runs(runs: [MissedRun]) -> Int { runs.sum(run => run.span.to - run.span.from) }

pub spec fn times_in_runs(runs: [MissedRun], row: Int, column: Int) -> Int {
  runs.count(run => run.span.has(row, column))
}

// Whether the runs hold each of a field's cells that isn't worked, once, and nothing else.
pub spec fn lists_missed(
  runs: [MissedRun],
  grid: Grid,
  shapes: [Shape],
  plots: [Plot],
  field: Int,
) -> Bool {
  opaque
  every row: Int {
    every column: Int {
      times_in_runs(runs, row, column)
        == Int(is_in_plots(plots, field, row, column) and not is_worked(grid, shapes, row, column))
    }
  }
}

// Whether each run has some cells, they're in order, and no two could be joined into one.
pub spec fn runs_are_separate(runs: [MissedRun]) -> Bool {
  (every run in runs { run.span.from < run.span.to }) and every j in 0..runs.size {
    every i in 0..j { runs[i].span.stops_short_of(runs[j].span) }
  }
}

// Whether they're separate, and all come before a cell.
spec fn lead_up_to(runs: [MissedRun], row: Int, column: Int) -> Bool {
  runs_are_separate(runs) and every run in runs {
    run.span.row < row or (run.span.row == row and run.span.to <= column)
  }
}

pub proof fn no_work_covers_nothing(grid: Grid, shapes: [Shape], plots: [Plot], field: Int) {
  require every shape in shapes { shape.mark is :gap }
  claim worked_in_field(grid, shapes, plots, field) == 0
}

// Returns the coverage of each of the layout's fields.
pub fn measure(layout: Layout, shapes: [Shape], width: Length) -> List<Coverage> {
  claim result.size == layout.field_count
  claim every field, covered in result {
    covered.cells.add_up()
      and covered.cells.missed == cells_in_runs(covered.missed)
      and covered.cells.total == cells_in_field(layout.plots, field)
      and covered.cells.worked == worked_in_field(layout.grid, shapes, layout.plots, field)
      and covered.cells.unknown == unknown_in_field(layout.grid, shapes, layout.plots, field)
  }

  claim every field, covered in result {
    lists_missed(covered.missed, layout.grid, shapes, layout.plots, field)
      and runs_are_separate(covered.missed)
  }

  var coverages = List.filled(layout.field_count, Coverage {})
  var scan = Scan(shapes), bands = List<Band>()
  for index, plot in layout.plots {
    invariant scan.row
      == if index == 0 { Int.min_value() } else { layout.plots[index - 1].span.row }
    invariant index == 0 or shows_row(bands, layout.grid, shapes, scan.row)
    invariant every field, covered in coverages {
      covered.cells.add_up()
        and covered.cells.missed == cells_in_runs(covered.missed)
        and covered.cells.total == cells_in_field(layout.plots[..index], field)
        and covered.cells.worked
          == worked_in_field(layout.grid, shapes, layout.plots[..index], field)
        and covered.cells.unknown
          == unknown_in_field(layout.grid, shapes, layout.plots[..index], field)
    }

    invariant every field, covered in coverages {
      lists_missed(covered.missed, layout.grid, shapes, layout.plots[..index], field)
    }

    invariant every covered in coverages {
      if layout.plots.get(index) is some(next) {
        lead_up_to(covered.missed, next.span.row, next.span.from)
      } else {
        runs_are_separate(covered.missed)
      }
    }

    if index == 0 or plot.span.row != layout.plots[index - 1].span.row {
      bands = scan.bands_in(layout.grid, shapes, plot.span.row)
    }

    reached = part_reached(plot.span, bands)
    cells = paint(reached, bands)
    proof counts_work(cells, layout.grid, shapes, reached)
    proof counts_unknown(cells, layout.grid, shapes, reached)
    proof the_rest_counts_nothing(layout.grid, shapes, plot.span, reached)
    spec before = coverages
    coverages[plot.field].add(plot.span, reached, cells, width)
    prove every field, covered in coverages {
      lists_missed(covered.missed, layout.grid, shapes, layout.plots[..index + 1], field)
    } by {
      lists_one_more_plot(
        before[field].missed,
        covered.missed,
        layout,
        shapes,
        index,
        field,
        reached,
        cells,
      )
    }
  }

  coverages
}

// Returns the cells that lie along a gap, in order, in the rows that have fields. Those of them
// that are missed are unknown.
pub fn along_gaps(layout: Layout, shapes: [Shape]) -> List<Span> {
  gaps = shapes.filter(shape => shape.mark is :gap)
  var scan = Scan(gaps), spans = List<Span>()
  for plot in layout.plots {
    invariant every span in spans { span.row <= scan.row }

    if plot.span.row <= scan.row { continue }
    var bands = scan.bands_in(layout.grid, gaps, plot.span.row)
    bands.sort_by(band => band.span.from)
    for at, band in bands {
      invariant at == bands.size or start_by(spans, scan.row, bands[at].span.from)

      if band.span.from < band.span.to { add_span(edit spans, band.span) }
    }
  }

  spans
}

// One shape's cells in one row.
type Band { span: Span, mark: Mark }

spec fn has_work(bands: [Band], column: Int) -> Bool {
  any band in bands {
    band.mark is :work(_) and band.span.from <= column < band.span.to
  }
}

spec fn has_gap(bands: [Band], column: Int) -> Bool {
  any band in bands {
    band.mark is :gap and band.span.from <= column < band.span.to
  }
}

spec fn shows_row(bands: [Band], grid: Grid, shapes: [Shape], row: Int) -> Bool {
  every column: Int {
    has_work(bands, column) == is_worked(grid, shapes, row, column)
      and has_gap(bands, column) == is_along_a_gap(grid, shapes, row, column)
  }
}

// Keeps track of the shapes that reach the current row, so that the others cost nothing there. It
// holds their indexes, since a long track's shapes are most of a job's memory.
type Scan {
  by_first_row: List<Size>,
  next: Size = 0,
  active: List<Size> = [],
  row: Int = Int.min_value(),
}

spec fn is_by_first_row(order: [Size], shapes: [Shape]) -> Bool {
  (every index in order { index < shapes.size })
    and (every index in 0..shapes.size { order.has(index) })
    and every j in 0..order.size {
      every i in 0..j { shapes[order[i]].first_row <= shapes[order[j]].first_row }
    }
}

// The active shapes have all begun, and include each one that's been reached and hasn't ended.
spec fn Scan.is_in_step(self, shapes: [Shape]) -> Bool {
  is_by_first_row(@by_first_row, shapes)
    and @next <= @by_first_row.size
    and (every index in @active { index < shapes.size and shapes[index].first_row <= @row })
    and every at in 0..@next {
      shapes[@by_first_row[at]].end_row <= @row or @active.has(@by_first_row[at])
    }
}

fn Scan.new(shapes: [Shape]) -> Scan {
  claim result.is_in_step(shapes) and result.row == Int.min_value()

  var by_first_row = List<Size>.filled_by(shapes.size, index => index)
  by_first_row.sort_by_int(index => shapes[index].first_row)
  Scan { by_first_row }
}

fn Scan.bands_in(edit self, grid: Grid, shapes: [Shape], row: Int) -> List<Band> {
  proved require @is_in_step(shapes), row >= @row
  claim @is_in_step(shapes) and @row == row
  claim shows_row(result, grid, shapes, row) and every band in result { band.span.row == row }

  @row = row
  while @next < @by_first_row.size and shapes[@by_first_row[@next]].first_row <= row {
    invariant @is_in_step(shapes) and @row == row

    @active.push(@by_first_row[@next])
    @next += 1
  }

  @active.retain(index => row < shapes[index].end_row)

  prove every index, shape in shapes {
    if shape.first_row <= row < shape.end_row { @active.has(index) }
  }

  bands =
    @active.map(index => Band { span: shapes[index].span(grid, row), mark: shapes[index].mark })
  prove every at, band in bands {
    every column: Int {
      (band.span.from <= column < band.span.to) == shapes[@active[at]].covers(grid, row, column)
    }
  }

  prove every column: Int {
    if is_worked(grid, shapes, row, column) { has_work(bands, column) }
  }

  prove every column: Int {
    if is_along_a_gap(grid, shapes, row, column) { has_gap(bands, column) }
  }

  bands
}

// A worked cell keeps the odometer's reading when the machine first left it, and when it last
// came to it. Neither depends on the order in which the shapes are painted.
type Cell = untouched | unknown | worked(first_left: Int, last_reached: Int)

fn Cell.marked(self, mark: Mark) -> Cell {
  match (self, mark) {
    (:worked(first_left, last_reached), :work(reading)) =>
      :worked(min(first_left, reading.end), max(last_reached, reading.start))
    (_, :work(reading)) => :worked(reading.end, reading.start)
    (:worked(_, _), :gap) => self
    (_, :gap) => :unknown
  }
}

// Neighbouring moves overlap on the inside of a bend. That's one pass, unless the machine drove
// further than its own width in between.
fn Cell.is_repeated(self, width: Length) -> Bool {
  self is :worked(first_left, last_reached) and last_reached - first_left > width
}

// Returns a part of a span that holds all of its cells that are in a band. It may be empty.
fn part_reached(span: Span, bands: [Band]) -> Span {
  proved require span.from <= span.to
  claim result.is_part_of(span)
  claim every column in span.from..span.to {
    if has_work(bands, column) or has_gap(bands, column) { result.from <= column < result.to }
  }

  var from = span.to, to = span.from
  for band in bands {
    if band.span.from < span.to and span.from < band.span.to {
      from = min(from, max(band.span.from, span.from))
      to = max(to, min(band.span.to, span.to))
    }
  }

  Span { ..span, from, to: max(from, to) }
}

fn paint(span: Span, bands: [Band]) -> List<Cell> {
  claim result.size == span.to - span.from
  claim every offset, cell in result {
    (cell is :worked(_, _)) == has_work(bands, span.from + offset)
      and (cell is :untouched)
        == not (has_work(bands, span.from + offset) or has_gap(bands, span.from + offset))
  }

  var cells = List.filled(span.size(), Cell.untouched)
  for band in bands {
    for column in max(span.from, band.span.from)..min(span.to, band.span.to) {
      cells[column - span.from] = cells[column - span.from].marked(band.mark)
    }
  }

  cells
}

// Adds a span, given the cells of the part of it that was reached.
fn Coverage.add(edit self, span: Span, reached: Span, cells: [Cell], width: Length) {
  proved require reached.is_part_of(span), cells.size == reached.to - reached.from, @cells.add_up()
  proved require lead_up_to(@missed, span.row, span.from)
  claim lead_up_to(@missed, span.row, span.to)
  claim gains_missed(old @missed, @missed, span, reached, cells)
  claim @cells.add_up() and @cells.total == old @cells.total + span.to - span.from
  claim @cells.missed - cells_in_runs(@missed) == old @cells.missed - cells_in_runs(old @missed)
  claim @cells.worked == old @cells.worked + cells.count(cell => cell is :worked(_, _))
  claim @cells.unknown == old @cells.unknown + cells.count(cell => cell is :unknown)

  @cells.total += span.size()
  if span.from < reached.from { @add_missed(Span { ..span, to: reached.from }, 0) }
  for offset, cell in cells {
    invariant @cells.worked + @cells.missed == old @cells.total + reached.from + offset - span.from
    invariant lead_up_to(@missed, span.row, reached.from + offset)
    invariant gains_missed(
      old @missed,
      @missed,
      Span { ..span, to: reached.from + offset },
      reached,
      cells,
    )

    if cell is :worked(_, _) {
      @cells.worked += 1
      @cells.repeated += Int(cell.is_repeated(width))
    } else {
      column = reached.from + offset
      @add_missed(Span { ..span, from: column, to: column + 1 }, Int(cell is :unknown))
    }
  }

  if reached.to < span.to { @add_missed(Span { ..span, from: reached.to }, 0) }
}

fn Coverage.add_missed(edit self, span: Span, unknown: Int) {
  proved require span.from < span.to, lead_up_to(@missed, span.row, span.from)
  claim lead_up_to(@missed, span.row, span.to)
  claim every row: Int {
    every column: Int {
      times_in_runs(@missed, row, column)
        == times_in_runs(old @missed, row, column) + Int(span.has(row, column))
    }
  }

  @cells.missed += span.size()
  @cells.unknown += unknown
  if edit @missed.last() is some(run) and run.span.row == span.row and run.span.to == span.from {
    run.span.to = span.to
    run.unknown += unknown
  } else {
    @missed.push(MissedRun { span, unknown })
  }
}
