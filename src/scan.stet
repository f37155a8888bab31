// Goes through some of a job's shapes from south to north, a row at a time. They're chosen by their
// indexes, since a long track's shapes are most of a job's memory.

import ./grid { Grid }
import ./spans { Span, add_span, are_separate, has_cell, start_by }
import ./swath { Shape }

// Whether one of the chosen shapes covers a cell.
pub spec fn is_covered(grid: Grid, shapes: [Shape], chosen: [Size], row: Int, column: Int) -> Bool {
  any index in chosen {
    index < shapes.size and shapes[index].covers(grid, row, column)
  }
}

// The cells in one row of the shape with this index.
pub data Band { span: Span, shape: Size }

pub spec fn has_column(bands: [Band], column: Int) -> Bool {
  any band in bands { band.span.from <= column < band.span.to }
}

// Keeps track of the shapes that reach the current row, so that the others cost nothing there.
pub type Scan {
  // In order of their first rows.
  pub readonly chosen: List<Size>,
  next: Size = 0,
  active: List<Size> = [],
  pub readonly row: Int = Int.min_value(),
}

spec fn is_by_first_row(order: [Size], shapes: [Shape]) -> Bool {
  (every index in order { index < shapes.size }) and every j in 0..order.size {
    every i in 0..j { shapes[order[i]].first_row <= shapes[order[j]].first_row }
  }
}

// The active shapes have all begun, and include each one that's been reached and hasn't ended.
pub spec fn Scan.is_in_step(self, shapes: [Shape]) -> Bool {
  is_by_first_row(@chosen, shapes)
    and @next <= @chosen.size
    and (every index in @active {
      index < shapes.size and @chosen.has(index) and shapes[index].first_row <= @row
    })
    and every at in 0..@next {
      shapes[@chosen[at]].end_row <= @row or @active.has(@chosen[at])
    }
}

pub fn Scan.new(shapes: [Shape], take chosen: List<Size>) -> Scan {
  proved require every index in chosen { index < shapes.size }
  claim result.is_in_step(shapes) and result.row == Int.min_value()
  claim every index: Size { result.chosen.has(index) == (old chosen).has(index) }

  chosen.sort_by_int(index => shapes[index].first_row)
  Scan { chosen }
}

pub fn Scan.bands_in(edit self, grid: Grid, shapes: [Shape], row: Int) -> List<Band> {
  proved require @is_in_step(shapes), row >= @row
  claim @is_in_step(shapes) and @row == row and @chosen == old @chosen
  claim every band in result { band.span.row == row }
  claim every column: Int {
    has_column(result, column) == is_covered(grid, shapes, @chosen, row, column)
  }

  @row = row
  while @next < @chosen.size and shapes[@chosen[@next]].first_row <= row {
    @active.push(@chosen[@next])
    @next += 1
  }

  @active.retain(index => row < shapes[index].end_row)

  prove every index in @chosen {
    if shapes[index].first_row <= row < shapes[index].end_row { @active.has(index) }
  }

  bands = @active.map(index => Band { span: shapes[index].span(grid, row), shape: index })

  prove every column: Int {
    if is_covered(grid, shapes, @chosen, row, column) { has_column(bands, column) }
  }

  bands
}

// Returns those of the spans' cells that the chosen shapes cover, and some cells beside them.
pub fn covered_beside(grid: Grid, spans: [Span], shapes: [Shape], chosen: [Size]) -> List<Span> {
  proved require are_separate(spans), every index in chosen { index < shapes.size }
  claim are_separate(result)
  claim every row: Int {
    every column: Int {
      if has_cell(spans, row, column) {
        has_cell(result, row, column) == is_covered(grid, shapes, chosen, row, column)
      }
    }
  }

  var scan = Scan(shapes, chosen), covered = List<Span>(), start = 0
  while start < spans.size {
    invariant 0 <= start <= spans.size and scan.is_in_step(shapes) and are_separate(covered)
    invariant every index: Size { scan.chosen.has(index) == chosen.has(index) }
    invariant start == spans.size
      or (scan.row <= spans[start].row and every one in covered { one.row < spans[start].row })
    invariant start == 0 or start == spans.size or spans[start - 1].row < spans[start].row
    invariant every row: Int {
      every column: Int {
        if has_cell(spans[..start], row, column) {
          has_cell(covered, row, column) == is_covered(grid, shapes, chosen, row, column)
        }
      }
    }

    row = spans[start].row
    var end = start + 1
    while end < spans.size and spans[end].row == row { end += 1 }

    bands = scan.bands_in(grid, shapes, row)
    add_bands(edit covered, row, bands_meeting(spans[start..end], row, bands))
    start = end
  }

  covered
}

// Leaves out the bands that have none of the spans' cells, since a track may stray far from them.
fn bands_meeting(spans: [Span], row: Int, bands: [Band]) -> List<Band> {
  proved require are_separate(spans), every band in bands { band.span.row == row }
  claim every band in result { band.span.row == row and band.span.from < band.span.to }
  claim every column: Int {
    if has_cell(spans, row, column) { has_column(result, column) == has_column(bands, column) }
  }

  var kept = List<Band>()
  for band in bands {
    if band.span.meets(spans) { kept.push(band) }
  }

  kept
}

// Adds the cells of a row's bands, which may overlap and come in any order.
fn add_bands(edit spans: List<Span>, row: Int, take bands: List<Band>) {
  proved require are_separate(spans), every span in spans { span.row < row }
  proved require every band in bands { band.span.row == row and band.span.from < band.span.to }
  claim are_separate(spans) and every span in spans { span.row <= row }
  claim every other: Int {
    every column: Int {
      has_cell(spans, other, column)
        == (has_cell(old spans, other, column) or (other == row and has_column(old bands, column)))
    }
  }

  bands.sort_by_int(band => band.span.from)
  for at, band in bands {
    invariant every other: Int {
      every column: Int {
        has_cell(spans, other, column)
          == (has_cell(old spans, other, column)
            or (other == row and has_column(bands[..at], column)))
      }
    }

    add_span(edit spans, band.span)
  }
}
