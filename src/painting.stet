// Paints the shapes of work onto spans of cells, from south to north. It only paints the part of a
// span that the machine reached, so its cost doesn't grow with the fields' area.

import ./grid { Grid, Length }
import ./scan { Band, Scan, are_all_the_work, has_column }
import ./spans { Span }
import ./swath { Shape, is_worked }

// The indexes of the first and the last shape of work that pass over a cell. Until one does,
// they're the wrong way round, so that painting needs no branch.
pub type Passings { first: Int = Int.max_value(), last: Int = -1 }

pub fn Passings.is_worked(self) -> Bool { @last >= 0 }

fn Passings.with_shape(self, shape: Size) -> Passings {
  Passings { first: min(@first, shape), last: max(@last, shape) }
}

// What was done in a span. `cells` are those of the part of it that was reached, which may be
// empty.
pub data Painting { span: Span, reached: Span, cells: List<Passings> }

// Whether the span's worked cells are just those that are painted so.
pub spec fn Painting.shows_work(self, grid: Grid, shapes: [Shape]) -> Bool {
  @reached.is_part_of(@span)
    and @cells.size == @reached.to - @reached.from
    and every column in @span.from..@span.to {
      is_worked(grid, shapes, @span.row, column)
        == (@reached.from <= column < @reached.to and @cells[column - @reached.from].is_worked())
    }
}

// Returns where the cells that are all worked, or all not, end.
pub fn Painting.end_of_run(self, start: Int, is_worked: Bool) -> Int {
  proved require 0 <= start <= @cells.size
  claim start <= result <= @cells.size
  claim every at in start..result { @cells[at].is_worked() == is_worked }
  claim result == @cells.size or @cells[result].is_worked() != is_worked

  var end = start
  while end < @cells.size and @cells[end].is_worked() == is_worked { end += 1 }
  end
}

// Returns how many of a span's cells, which are all worked, were covered again on another pass.
pub fn count_repeats(
  span: Span,
  cells: [Passings],
  grid: Grid,
  shapes: [Shape],
  width: Length,
) -> Int {
  claim 0 <= result <= cells.size

  var count = 0, start = 0
  while start < cells.size {
    cell = cells[start]
    var end = start + 1
    if cell.first < cell.last {
      while end < cells.size and cells[end] == cell { end += 1 }
      alike = Span { ..span, from: span.from + start, to: span.from + end }
      count += shapes[cell.first].repeated_by(shapes[cell.last], grid, alike, width)
    }

    start = end
  }

  count
}

// Remembers what it has found out about a row, since a row may have a great many spans.
pub type Painter {
  scan: Scan,
  // The row of the last span that was painted, and the work in that row.
  row: Int? = none,
  bands: List<Band> = [],
  // The row has no work from the last span up to this column, so the spans there needn't look.
  next_work: Int = Int.min_value(),
}

// Whether a span comes after those that have been painted, and what's remembered is true of it.
pub spec fn Painter.is_ready_for(self, span: Span, grid: Grid, shapes: [Shape]) -> Bool {
  @scan.is_in_step(shapes)
    and are_all_the_work(@scan.chosen, shapes)
    and @scan.row == (@row else Int.min_value())
    and (@row is none or @scan.row <= span.row)
    and (@row != span.row
      or ((every column: Int {
        has_column(@bands, column) == is_worked(grid, shapes, span.row, column)
      }) and every column in span.from..@next_work { not has_column(@bands, column) }))
}

pub fn Painter.new(shapes: [Shape], take work: List<Size>) -> Painter {
  proved require are_all_the_work(work, shapes)
  claim every span: Span {
    every grid: Grid { result.is_ready_for(span, grid, shapes) }
  }

  Painter { scan: Scan(shapes, work) }
}

pub fn Painter.paint(edit self, span: Span, grid: Grid, shapes: [Shape]) -> Painting {
  proved require span.from <= span.to, @is_ready_for(span, grid, shapes)
  claim result.span == span and result.shows_work(grid, shapes)
  claim every next: Span {
    if span.is_before(next) { @is_ready_for(next, grid, shapes) }
  }

  if @row != span.row {
    @row = span.row
    @bands = @scan.bands_in(grid, shapes, span.row)
    @next_work = Int.min_value()
  }

  if span.to <= @next_work { return Painting.blank(span) }

  reached = part_reached(span, @bands)
  if reached.size() == 0 {
    @next_work = next_column(@bands, span.to)
    return Painting.blank(span)
  }

  Painting { span, reached, cells: passings_over(reached, @bands) }
}

fn Painting.blank(span: Span) -> Painting {
  Painting { span, reached: Span { ..span, from: span.to }, cells: [] }
}

// Returns the first column at or after `from` that's in a band, or else the largest Int.
fn next_column(bands: [Band], from: Int) -> Int {
  claim every column in from..result { not has_column(bands, column) }

  var next = Int.max_value()
  for band in bands {
    if max(from, band.span.from) < band.span.to { next = min(next, max(from, band.span.from)) }
  }

  next
}

// Returns a part of a span that holds all of its cells that are in a band. It may be empty.
fn part_reached(span: Span, bands: [Band]) -> Span {
  proved require span.from <= span.to
  claim result.is_part_of(span)
  claim every column in span.from..span.to {
    if has_column(bands, column) { result.from <= column < result.to }
  }

  var from = span.to, to = span.from
  for band in bands {
    if band.span.from < span.to and span.from < band.span.to {
      from = min(from, max(band.span.from, span.from))
      to = max(to, min(band.span.to, span.to))
    }
  }

  Span { ..span, from, to: max(from, to) }
}

fn passings_over(span: Span, bands: [Band]) -> List<Passings> {
  claim result.size == span.to - span.from
  claim every offset, cell in result { cell.is_worked() == has_column(bands, span.from + offset) }

  var cells = List.filled(span.size(), Passings {})
  for band in bands {
    if band.span.to <= span.from or span.to <= band.span.from { continue }
    for column in max(span.from, band.span.from)..min(span.to, band.span.to) {
      cells[column - span.from] = cells[column - span.from].with_shape(band.shape)
    }
  }

  cells
}
