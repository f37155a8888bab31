// Goes through some of a job's shapes from south to north, a row at a time. They're chosen by their
// indexes, since a long track's shapes are most of a job's memory.

import ./grid { Grid }
import ./spans { Span }
import ./swath { Shape }

// Whether one of the chosen shapes covers a cell.
pub spec fn is_covered(grid: Grid, shapes: [Shape], chosen: [Size], row: Int, column: Int) -> Bool {
  any index in chosen {
    index < shapes.size and shapes[index].covers(grid, row, column)
  }
}

pub spec fn are_all_the_work(chosen: [Size], shapes: [Shape]) -> Bool {
  every index: Size {
    chosen.has(index) == (index < shapes.size and shapes[index].mark is :work(_))
  }
}

pub spec fn are_all_the_gaps(chosen: [Size], shapes: [Shape]) -> Bool {
  every index: Size {
    chosen.has(index) == (index < shapes.size and shapes[index].mark is :gap)
  }
}

// Returns the indexes of the shapes of work, and those of the gaps' shapes.
pub fn work_and_gaps(shapes: [Shape]) -> (List<Size>, List<Size>) {
  claim are_all_the_work(result.0, shapes) and are_all_the_gaps(result.1, shapes)

  var work = List<Size>(), gaps = List<Size>()
  for index, shape in shapes {
    if shape.mark is :gap { gaps.push(index) } else { work.push(index) }
  }

  (work, gaps)
}

// The cells in one row of the shape with this index.
pub data Band { span: Span, shape: Size }

pub spec fn has_column(bands: [Band], column: Int) -> Bool {
  any band in bands { band.span.from <= column < band.span.to }
}

// Keeps track of the shapes that reach the current row, so that the others cost nothing there.
pub type Scan {
  // In order of their first rows.
  pub readonly chosen: List<Size>,
  next: Size = 0,
  active: List<Size> = [],
  pub readonly row: Int = Int.min_value(),
}

spec fn is_by_first_row(order: [Size], shapes: [Shape]) -> Bool {
  (every index in order { index < shapes.size }) and every j in 0..order.size {
    every i in 0..j { shapes[order[i]].first_row <= shapes[order[j]].first_row }
  }
}

// The active shapes have all begun, and include each one that's been reached and hasn't ended.
pub spec fn Scan.is_in_step(self, shapes: [Shape]) -> Bool {
  is_by_first_row(@chosen, shapes)
    and @next <= @chosen.size
    and (every index in @active {
      index < shapes.size and @chosen.has(index) and shapes[index].first_row <= @row
    })
    and every at in 0..@next {
      shapes[@chosen[at]].end_row <= @row or @active.has(@chosen[at])
    }
}

pub fn Scan.new(shapes: [Shape], take chosen: List<Size>) -> Scan {
  proved require every index in chosen { index < shapes.size }
  claim result.is_in_step(shapes) and result.row == Int.min_value()
  claim every index: Size { result.chosen.has(index) == (old chosen).has(index) }

  chosen.sort_by_int(index => shapes[index].first_row)
  Scan { chosen }
}

pub fn Scan.bands_in(edit self, grid: Grid, shapes: [Shape], row: Int) -> List<Band> {
  proved require @is_in_step(shapes), row >= @row
  claim @is_in_step(shapes) and @row == row and @chosen == old @chosen
  claim every band in result { band.span.row == row }
  claim every column: Int {
    has_column(result, column) == is_covered(grid, shapes, @chosen, row, column)
  }

  @row = row
  while @next < @chosen.size and shapes[@chosen[@next]].first_row <= row {
    @active.push(@chosen[@next])
    @next += 1
  }

  @active.retain(index => row < shapes[index].end_row)

  prove every index in @chosen {
    if shapes[index].first_row <= row < shapes[index].end_row { @active.has(index) }
  }

  bands = @active.map(index => Band { span: shapes[index].span(grid, row), shape: index })

  prove every column: Int {
    if is_covered(grid, shapes, @chosen, row, column) { has_column(bands, column) }
  }

  bands
}
