// Finds the ground that some shapes cover. The gaps to and from a wild fix may each cross every row
// of a job, and thousands of them may lie over each other. So this doesn't ask each shape about
// each of its rows, but drops it wherever the shapes before it have left nothing bare.

part proofs/sieve

import ./grid { Grid }
import ./scan { covered_beside, is_covered }
import ./spans { Span, add_span, are_separate, has_cell, start_by, without }
import ./swath { Shape }

// Returns those of the spans' cells that the chosen shapes cover. It may have cells outside the
// spans too.
pub fn covered(grid: Grid, spans: [Span], shapes: [Shape], chosen: [Size]) -> List<Span> {
  proved require are_separate(spans), every index in chosen { index < shapes.size }
  claim are_separate(result)
  claim every row: Int {
    every column: Int {
      if has_cell(spans, row, column) {
        has_cell(result, row, column) == is_covered(grid, shapes, chosen, row, column)
      }
    }
  }

  if spans.is_empty() or is_quick_to_scan(spans, shapes, chosen) {
    return covered_beside(grid, spans, shapes, chosen)
  }

  without(spans, left_bare(grid, spans, shapes, chosen))
}

// Whether `bare` has just those of the spans' cells that none of the chosen shapes covers.
spec fn is_left_bare(
  bare: [Span],
  grid: Grid,
  spans: [Span],
  shapes: [Shape],
  chosen: [Size],
) -> Bool {
  are_separate(bare) and every row: Int {
    every column: Int {
      has_cell(bare, row, column)
        == (has_cell(spans, row, column) and not is_covered(grid, shapes, chosen, row, column))
    }
  }
}

// Each level halves both the spans and the shapes, and the second half of the shapes is only asked
// about what the first has left.
fn left_bare(grid: Grid, spans: [Span], shapes: [Shape], chosen: [Size]) -> List<Span> {
  proved require are_separate(spans), every index in chosen { index < shapes.size }
  claim is_left_bare(result, grid, spans, shapes, chosen)

  if spans.is_empty() { return [] }
  if is_quick_to_scan(spans, shapes, chosen) {
    return without(spans, covered_beside(grid, spans, shapes, chosen))
  }

  (early, late) = dealt_out(those_near(grid, spans, shapes, chosen))
  (south, north) = (spans[..spans.size / 2], spans[spans.size / 2..])
  bare_south = left_bare(grid, left_bare(grid, south, shapes, early), shapes, late)
  bare_north = left_bare(grid, left_bare(grid, north, shapes, early), shapes, late)
  proof halves_join(spans, spans.size / 2, bare_south, bare_north)
  bare_south + bare_north
}

// Deals the indexes into two halves in turn. Neighbours on the track cover much the same ground, so
// this lets one half cover nearly all that both do.
fn dealt_out(chosen: [Size]) -> (List<Size>, List<Size>) {
  claim every index: Size {
    chosen.has(index) == (result.0.has(index) or result.1.has(index))
  }

  var even = List<Size>(), odd = List<Size>()
  for at, index in chosen {
    if at % 2 == 0 { even.push(index) } else { odd.push(index) }
  }

  (even, odd)
}

// Sifting only pays if a scan would ask the shapes about more rows than this, for each shape and
// for each span. These were measured on a hundred hectares, and only change the time.
const rows_per_shape = 64
const rows_per_span = 4

fn is_quick_to_scan(spans: [Span], shapes: [Shape], chosen: [Size]) -> Bool {
  (first_row, end_row) = rows_of(spans)
  var spare = i128(spans.size) * rows_per_span
  for index in chosen {
    rows = min(shapes[index].end_row, end_row) - max(shapes[index].first_row, first_row)
    if rows > 0 { spare += rows_per_shape - rows }
  }

  spare >= 0
}

fn rows_of(spans: [Span]) -> (Int, Int) { (spans[0].row, spans[spans.size - 1].row + 1) }

// Keeps the shapes that, within the spans' rows, reach one of the spans' columns.
fn those_near(grid: Grid, spans: [Span], shapes: [Shape], chosen: [Size]) -> List<Size> {
  proved require not spans.is_empty(),
    are_separate(spans),
    every index in chosen { index < shapes.size }
  claim every index in result { index < shapes.size }
  claim every row: Int {
    every column: Int {
      if has_cell(spans, row, column) {
        is_covered(grid, shapes, result, row, column)
          == is_covered(grid, shapes, chosen, row, column)
      }
    }
  }

  (first_row, end_row) = rows_of(spans)
  columns = columns_of(spans)
  var near = List<Size>()
  for index in chosen {
    if shapes[index].columns_in(grid, first_row, end_row).meets(columns) { near.push(index) }
  }

  near
}

// Returns the columns that the spans are in, as spans of row 0.
fn columns_of(spans: [Span]) -> List<Span> {
  proved require are_separate(spans)
  claim are_separate(result)
  claim every row: Int {
    every column: Int {
      if has_cell(spans, row, column) { has_cell(result, 0, column) }
    }
  }

  var flat = spans.map(span => Span { ..span, row: 0 })
  flat.sort_by_int(span => span.from)
  var columns = List<Span>()
  for at, span in flat {
    invariant every column: Int {
      if has_cell(flat[..at], 0, column) { has_cell(columns, 0, column) }
    }

    add_span(edit columns, span)
  }

  columns
}
