// Finds the cells that fields share. It works from the plots that the fields would have alone,
// sorted by their first cells.

import ./fields { Plot }
import ./grid { Grid, Point, Span }

// The cells that two fields share. Each is given by its index in the job, with the earlier first.
pub data SharedGround {
  field: Size,
  other: Size,
  cells: Int,
  // The south-west corner of the southernmost of them, and of those the westernmost.
  place: Point,
}

// Whether no two of the plots share a cell.
pub fn are_apart(claimed: [Plot]) -> Bool {
  for index in 1..claimed.size {
    if not claimed[index - 1].span.is_before(claimed[index].span) { return false }
  }

  true
}

// Returns the parts of the plots that no other plot has, in order.
pub fn unshared(claimed: [Plot]) -> List<Plot> {
  // No plot so far has a cell in this row at or beyond the column `reach`.
  var kept = List<Plot>(), reach = 0
  for index, plot in claimed {
    span = plot.span
    if index == 0 or span.row != claimed[index - 1].span.row { reach = span.from }

    // Only the last part that was kept can run on into this plot.
    if kept.last() is some(last) and not last.span.is_before(span) {
      _ = kept.pop()
      keep(edit kept, last, last.span.from, span.from)
      keep(edit kept, last, max(last.span.from, span.to), last.span.to)
    }

    keep(edit kept, plot, max(span.from, reach), span.to)
    reach = max(reach, span.to)
  }

  kept
}

fn keep(edit kept: List<Plot>, plot: Plot, from: Int, to: Int) {
  if from < to {
    kept.push(Plot { ..plot, span: Span { ..plot.span, from, to } })
  }
}

// Returns the ground that each pair of fields shares, in order of the first field and then the
// other.
pub fn pairs(grid: Grid, claimed: [Plot]) -> List<SharedGround> {
  var found = Map<(Size, Size), SharedGround>()
  for index, plot in claimed {
    for later in index + 1..claimed.size {
      if plot.span.is_before(claimed[later].span) { break }
      add(edit found, grid, plot, claimed[later])
    }
  }

  found.values().sorted_by(pair => (pair.field, pair.other))
}

// Returns the most ground that a field shares with any one other, and the earliest if there's a
// tie. It compares no other pairs, since a job that's refused may have any number of them.
pub fn largest_of(field: Size, grid: Grid, claimed: [Plot]) -> SharedGround? {
  its_plots = claimed.filter(plot => plot.field == field)
  var found = Map<(Size, Size), SharedGround>()
  for plot in claimed {
    if plot.field == field { continue }
    for at in its_plots.partition_point(one => one.span.is_before(plot.span))..its_plots.size {
      if plot.span.is_before(its_plots[at].span) { break }
      add(edit found, grid, plot, its_plots[at])
    }
  }

  found.values().min_by(pair => (-pair.cells, pair.field, pair.other))
}

// Adds the cells that two plots share. A pair's first cells have to be added first.
fn add(edit found: Map<(Size, Size), SharedGround>, grid: Grid, a: Plot, b: Plot) {
  (field, other) = (min(a.field, b.field), max(a.field, b.field))
  (from, to) = (max(a.span.from, b.span.from), min(a.span.to, b.span.to))
  first = SharedGround { field, other, cells: 0, place: grid.corner(a.span.row, from) }
  found.get_or_insert((field, other), first).cells += to - from
}
