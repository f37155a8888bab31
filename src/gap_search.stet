// Finds the fields' cells that lie along a gap, in one of two ways. Scanning asks each gap's shape
// about each of its rows, which suits gaps that are short or few. But the gaps to and from a wild
// fix may each cross every row of a job, and thousands of them may lie over each other. So sifting
// drops a shape wherever the shapes before it have left nothing bare.

part proofs/gap_search

import ./fields { Layout }
import ./grid { Grid }
import ./scan { Band, Scan, are_all_the_gaps, has_column, is_covered }
import ./spans { Span, add_span, are_separate, has_cell, slid_into, without }
import ./swath { Shape, is_along_a_gap }

// Whether `along_gaps` has each of a span's cells that lies along a gap, and none of its others.
pub spec fn shows_gaps(along_gaps: [Span], grid: Grid, shapes: [Shape], span: Span) -> Bool {
  every column in span.from..span.to {
    has_cell(along_gaps, span.row, column) == is_along_a_gap(grid, shapes, span.row, column)
  }
}

// Returns the fields' cells that lie along a gap. It may have cells outside the fields too.
pub fn cells_along_gaps(layout: Layout, shapes: [Shape], gaps: [Size]) -> List<Span> {
  proved require are_all_the_gaps(gaps, shapes)
  claim are_separate(result)
  claim every plot in layout.plots { shows_gaps(result, layout.grid, shapes, plot.span) }

  if gaps.is_empty() or layout.plots.is_empty() { return [] }

  ground = ground_to_search(layout)
  if is_quick_to_scan(ground, shapes, gaps) {
    covered_by_scanning(layout.grid, ground, shapes, gaps)
  } else {
    without(ground, left_bare_by_sifting(layout.grid, ground, shapes, gaps))
  }
}

// Plots with no more cells than this between them are searched as one. It only changes the time.
const widest_hedge = 256

// Returns spans that hold all the plots' cells, and are few even where the fields are many.
fn ground_to_search(layout: Layout) -> List<Span> {
  claim are_separate(result)
  claim every plot in layout.plots {
    every column in plot.span.from..plot.span.to { has_cell(result, plot.span.row, column) }
  }

  var spans = List<Span>()
  for index, plot in layout.plots {
    invariant index == layout.plots.size
      or every span in spans { span.is_before(layout.plots[index].span) }

    if edit spans.last() is some(last)
        and last.row == plot.span.row
        and plot.span.from - last.to <= widest_hedge {
      last.to = plot.span.to
    } else {
      spans.push(plot.span)
    }
  }

  spans
}

// Sifting only pays if a scan would ask the shapes about more rows than this, for each shape and
// for each span. These were measured on a hundred hectares, and only change the time.
const rows_per_shape = 64
const rows_per_span = 4

fn is_quick_to_scan(spans: [Span], shapes: [Shape], chosen: [Size]) -> Bool {
  (first_row, end_row) = rows_of(spans)
  var spare = i128(spans.size) * rows_per_span
  for index in chosen {
    rows = min(shapes[index].end_row, end_row) - max(shapes[index].first_row, first_row)
    if rows > 0 { spare += rows_per_shape - rows }
  }

  spare >= 0
}

fn rows_of(spans: [Span]) -> (Int, Int) { (spans[0].row, spans[spans.size - 1].row + 1) }

// Returns those of the spans' cells that the chosen shapes cover, and some cells beside them.
fn covered_by_scanning(grid: Grid, spans: [Span], shapes: [Shape], chosen: [Size]) -> List<Span> {
  proved require are_separate(spans), every index in chosen { index < shapes.size }
  claim are_separate(result)
  claim every row: Int {
    every column: Int {
      if has_cell(spans, row, column) {
        has_cell(result, row, column) == is_covered(grid, shapes, chosen, row, column)
      }
    }
  }

  var scan = Scan(shapes, chosen), covered = List<Span>(), start = 0
  while start < spans.size {
    invariant 0 <= start <= spans.size and scan.is_in_step(shapes) and are_separate(covered)
    invariant every index: Size { scan.chosen.has(index) == chosen.has(index) }
    invariant start == spans.size
      or (scan.row <= spans[start].row and every one in covered { one.row < spans[start].row })
    invariant start == 0 or start == spans.size or spans[start - 1].row < spans[start].row
    invariant every row: Int {
      every column: Int {
        if has_cell(spans[..start], row, column) {
          has_cell(covered, row, column) == is_covered(grid, shapes, chosen, row, column)
        }
      }
    }

    row = spans[start].row
    var end = start + 1
    while end < spans.size and spans[end].row == row { end += 1 }

    bands = scan.bands_in(grid, shapes, row)
    add_bands(edit covered, row, bands_meeting(spans[start..end], row, bands))
    start = end
  }

  covered
}

// Leaves out the bands that have none of the spans' cells, since a track may stray far from them.
fn bands_meeting(spans: [Span], row: Int, bands: [Band]) -> List<Band> {
  proved require are_separate(spans), every band in bands { band.span.row == row }
  claim every band in result { band.span.row == row and band.span.from < band.span.to }
  claim every column: Int {
    if has_cell(spans, row, column) { has_column(result, column) == has_column(bands, column) }
  }

  var kept = List<Band>()
  for band in bands {
    if band.span.meets(spans) { kept.push(band) }
  }

  kept
}

// Adds the cells of a row's bands, which may overlap and come in any order.
fn add_bands(edit spans: List<Span>, row: Int, take bands: List<Band>) {
  proved require are_separate(spans), every span in spans { span.row < row }
  proved require every band in bands { band.span.row == row and band.span.from < band.span.to }
  claim are_separate(spans) and every span in spans { span.row <= row }
  claim every other: Int {
    every column: Int {
      has_cell(spans, other, column)
        == (has_cell(old spans, other, column) or (other == row and has_column(old bands, column)))
    }
  }

  bands.sort_by_int(band => band.span.from)
  for at, band in bands {
    invariant every other: Int {
      every column: Int {
        has_cell(spans, other, column)
          == (has_cell(old spans, other, column)
            or (other == row and has_column(bands[..at], column)))
      }
    }

    add_span(edit spans, band.span)
  }
}

// Whether `bare` has just those of the spans' cells that none of the chosen shapes covers.
spec fn is_left_bare(
  bare: [Span],
  grid: Grid,
  spans: [Span],
  shapes: [Shape],
  chosen: [Size],
) -> Bool {
  are_separate(bare) and every row: Int {
    every column: Int {
      has_cell(bare, row, column)
        == (has_cell(spans, row, column) and not is_covered(grid, shapes, chosen, row, column))
    }
  }
}

// Returns those of the spans' cells that none of the chosen shapes covers. Each level halves both
// the spans and the shapes, and the second half of the shapes is only asked about what the first
// has left.
fn left_bare_by_sifting(grid: Grid, spans: [Span], shapes: [Shape], chosen: [Size]) -> List<Span> {
  proved require are_separate(spans), every index in chosen { index < shapes.size }
  claim is_left_bare(result, grid, spans, shapes, chosen)

  if spans.is_empty() { return [] }
  if is_quick_to_scan(spans, shapes, chosen) {
    return without(spans, covered_by_scanning(grid, spans, shapes, chosen))
  }

  (early, late) = dealt_out(those_near(grid, spans, shapes, chosen))
  (south, north) = (spans[..spans.size / 2], spans[spans.size / 2..])
  bare_south =
    left_bare_by_sifting(grid, left_bare_by_sifting(grid, south, shapes, early), shapes, late)
  bare_north =
    left_bare_by_sifting(grid, left_bare_by_sifting(grid, north, shapes, early), shapes, late)
  proof halves_join(spans, spans.size / 2, bare_south, bare_north)
  bare_south + bare_north
}

// Deals the indexes into two halves in turn. Neighbours on the track cover much the same ground, so
// this lets one half cover nearly all that both do.
fn dealt_out(chosen: [Size]) -> (List<Size>, List<Size>) {
  claim every index: Size {
    chosen.has(index) == (result.0.has(index) or result.1.has(index))
  }

  var even = List<Size>(), odd = List<Size>()
  for at, index in chosen {
    if at % 2 == 0 { even.push(index) } else { odd.push(index) }
  }

  (even, odd)
}

// Keeps the shapes that, within the spans' rows, reach one of the spans' columns.
fn those_near(grid: Grid, spans: [Span], shapes: [Shape], chosen: [Size]) -> List<Size> {
  proved require not spans.is_empty(),
    are_separate(spans),
    every index in chosen { index < shapes.size }
  claim every index in result { index < shapes.size }
  claim every row: Int {
    every column: Int {
      if has_cell(spans, row, column) {
        is_covered(grid, shapes, result, row, column)
          == is_covered(grid, shapes, chosen, row, column)
      }
    }
  }

  (first_row, end_row) = rows_of(spans)
  shadow = slid_into(first_row, spans)
  var near = List<Size>()
  for index in chosen {
    columns = shapes[index].columns_in(grid, first_row, end_row)
    if columns.in_row(first_row).meets(shadow) { near.push(index) }
  }

  near
}
