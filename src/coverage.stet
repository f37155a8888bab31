// Counts each field's cells by what happened to them. It goes from south to north, and holds the
// cells of just one plot at a time, so its memory doesn't grow with the fields' area.

import ./fields { Layout }
import ./grid { Grid, Length, Span }
import ./swath { Mark, Shape }

// A field's cells, by what happened to them.
pub data Cells {
  total: Int = 0,
  // Covered at least once with the machine lowered. These are the ones that are billed.
  worked: Int = 0,
  // The worked cells that were covered again on another pass.
  repeated: Int = 0,
  // Not known to have been worked.
  missed: Int = 0,
  // The missed cells that a straight drive across a gap in the track would have covered.
  unknown: Int = 0,
}

// Missed cells that are side by side, and how many of them are unknown.
pub data MissedRun { span: Span, unknown: Int }

// What happened in one field. The runs go from south to north and then from west to east.
pub data Coverage { cells: Cells = Cells {}, missed: List<MissedRun> = [] }

// Returns the coverage of each of the layout's fields.
pub fn measure(layout: Layout, shapes: [Shape], width: Length) -> List<Coverage> {
  var coverages = List.filled(layout.field_count, Coverage {})
  var scan = Scan(shapes), strips = List<Strip>()
  for index, plot in layout.plots {
    if index == 0 or plot.span.row != layout.plots[index - 1].span.row {
      strips = scan.strips_in(layout.grid, shapes, plot.span.row)
    }

    coverages[plot.field].add(plot.span, paint(plot.span, strips), width)
  }

  coverages
}

// One shape's cells in one row.
type Strip { span: Span, mark: Mark }

// Keeps track of the shapes that reach the current row, so that the others cost nothing there. It
// holds their indexes, since a long track's shapes are most of a job's memory.
type Scan { by_first_row: List<Size>, next: Size = 0, active: List<Size> = [] }

fn Scan.new(shapes: [Shape]) -> Scan {
  var by_first_row = List<Size>.filled_by(shapes.size, index => index)
  by_first_row.sort_by_int(index => shapes[index].first_row)
  Scan { by_first_row }
}

// The rows have to be asked for from south to north.
fn Scan.strips_in(edit self, grid: Grid, shapes: [Shape], row: Int) -> List<Strip> {
  while @next < @by_first_row.size and shapes[@by_first_row[@next]].first_row <= row {
    @active.push(@by_first_row[@next])
    @next += 1
  }

  @active.retain(index => row < shapes[index].end_row)
  @active.map(index => Strip { span: shapes[index].span(grid, row), mark: shapes[index].mark })
}

// A worked cell keeps the odometer's reading when the machine first left it, and when it last
// came to it. Neither depends on the order in which the shapes are painted.
type Cell = untouched | unknown | worked(first_left: Int, last_reached: Int)

fn Cell.marked(self, mark: Mark) -> Cell {
  match (self, mark) {
    (:worked(first_left, last_reached), :work(reading)) =>
      :worked(min(first_left, reading.end), max(last_reached, reading.start))
    (_, :work(reading)) => :worked(reading.end, reading.start)
    (:worked(_, _), :gap) => self
    (_, :gap) => :unknown
  }
}

// Neighbouring moves overlap on the inside of a bend. That's one pass, unless the machine drove
// further than its own width in between.
fn Cell.is_repeated(self, width: Length) -> Bool {
  self is :worked(first_left, last_reached) and last_reached - first_left > width
}

fn paint(span: Span, strips: [Strip]) -> List<Cell> {
  var cells = List.filled(span.size(), Cell.untouched)
  for strip in strips {
    for column in max(span.from, strip.span.from)..min(span.to, strip.span.to) {
      cells[column - span.from] = cells[column - span.from].marked(strip.mark)
    }
  }

  cells
}

fn Coverage.add(edit self, span: Span, cells: [Cell], width: Length) {
  @cells.total += span.size()
  for offset, cell in cells {
    if cell is :worked(_, _) {
      @cells.worked += 1
      @cells.repeated += Int(cell.is_repeated(width))
    } else {
      @add_missed(span.row, span.from + offset, Int(cell is :unknown))
    }
  }
}

fn Coverage.add_missed(edit self, row: Int, column: Int, unknown: Int) {
  @cells.missed += 1
  @cells.unknown += unknown
  if edit @missed.last() is some(run) and run.span.row == row and run.span.to == column {
    run.span.to += 1
    run.unknown += unknown
  } else {
    @missed.push(MissedRun { span: Span { row, from: column, to: column + 1 }, unknown })
  }
}
