// Finds the cells that fields share. It works from the plots that the fields would have alone,
// sorted by their first cells.

part proofs/overlaps

import ./fields { Plot, is_in_plots }
import ./grid { Grid, Point }
import ./spans { Span }

// The cells that two fields share. Each is given by its index in the job, with the earlier first.
pub data SharedGround {
  field: Size,
  other: Size,
  cells: Int,
  // The south-west corner of the southernmost of them, and of those the westernmost.
  place: Point,
}

// Whether the cell at its place is in a plot of each of its fields.
pub spec fn SharedGround.is_in(self, plots: [Plot], grid: Grid) -> Bool {
  (row, column) = (@place.y.floor_div(grid.cell_size), @place.x.floor_div(grid.cell_size))
  @field < @other
    and is_in_plots(plots, @field, row, column)
    and is_in_plots(plots, @other, row, column)
}

pub spec fn lists_both(all: [SharedGround], a: Int, b: Int) -> Bool {
  any pair in all { pair.field == min(a, b) and pair.other == max(a, b) }
}

// Whether each plot has some cells, they're sorted by their first, and a field's own don't overlap.
pub spec fn are_sorted(claimed: [Plot]) -> Bool {
  (every plot in claimed { plot.span.from < plot.span.to })
    and fields.no_field_overlaps_itself(claimed)
    and every j in 0..claimed.size {
      every i in 0..j {
        (claimed[i].span.row, claimed[i].span.from) <= (claimed[j].span.row, claimed[j].span.from)
      }
    }
}

// Whether each plot has some cells, and all of them come before those of the plots after it.
pub spec fn are_in_order(plots: [Plot]) -> Bool {
  (every plot in plots { plot.span.from < plot.span.to }) and every j in 0..plots.size {
    every i in 0..j { plots[i].span.is_before(plots[j].span) }
  }
}

// Whether each field keeps just those of its cells that are in no other field's plots.
pub spec fn keeps_unshared(kept: [Plot], claimed: [Plot]) -> Bool {
  opaque
  every field: Int {
    every row: Int {
      every column: Int {
        is_in_plots(kept, field, row, column)
          == (is_in_plots(claimed, field, row, column)
            and every plot in claimed { plot.field == field or not plot.span.has(row, column) })
      }
    }
  }
}

// Whether no two of the plots share a cell.
pub fn are_apart(claimed: [Plot]) -> Bool {
  proved require are_sorted(claimed)
  claim result == are_in_order(claimed)
  claim if result { keeps_unshared(claimed, claimed) }

  for index in 1..claimed.size {
    if not claimed[index - 1].span.is_before(claimed[index].span) { return false }
  }

  true
}

// Returns the parts of the plots that no other plot has.
pub fn unshared(claimed: [Plot]) -> List<Plot> {
  proved require are_sorted(claimed)
  claim are_in_order(result) and keeps_unshared(result, claimed)

  // The plots so far cover this row from the latest one's start up to the column `reach`.
  var kept = List<Plot>(), reach = 0
  for index, plot in claimed {
    invariant keeps_unshared(kept, claimed[..index])
    invariant index > 0 or kept.size == 0
    invariant index == 0 or only_the_last_runs_on(kept, claimed[index - 1].span)
    invariant index == 0
      or every part in kept { ends_by(part.span, claimed[index - 1].span.row, reach) }
    invariant index == 0 or reaches(claimed[..index], claimed[index - 1].span, reach)

    span = plot.span
    if index == 0 or span.row != claimed[index - 1].span.row { reach = span.from }
    cut_out(edit kept, span)
    keep(edit kept, plot, max(span.from, reach), span.to)
    reach = max(reach, span.to)
  }

  kept
}

fn cut_out(edit kept: List<Plot>, span: Span) {
  proved require span.from < span.to, are_in_order(kept), only_the_last_runs_on(kept, span)
  proved require every part in kept { part.span.row <= span.row }
  claim are_in_order(kept) and only_the_last_runs_on(kept, span)
  claim every part in kept {
    (part.span.is_before(span) or span.is_before(part.span))
      and any whole in old kept { part.span.is_part_of(whole.span) }
  }

  claim loses(old kept, kept, span)

  if kept.last() is some(last) and not last.span.is_before(span) {
    _ = kept.pop()
    keep(edit kept, last, last.span.from, span.from)
    keep(edit kept, last, max(last.span.from, span.to), last.span.to)
  }
}

// Keeps the part of a plot between two columns, if there is any.
fn keep(edit kept: List<Plot>, plot: Plot, from: Int, to: Int) {
  if from < to {
    kept.push(Plot { ..plot, span: Span { ..plot.span, from, to } })
  }
}

// Returns the ground that each pair of fields shares, in order of the first field and then the
// other.
pub fn pairs(grid: Grid, claimed: [Plot]) -> List<SharedGround> {
  proved require are_sorted(claimed)
  claim every pair in result { pair.is_in(claimed, grid) }
  claim every j in 0..claimed.size {
    every i in 0..j {
      claimed[i].span.is_before(claimed[j].span)
        or lists_both(result, claimed[i].field, claimed[j].field)
    }
  }

  var found = Map<(Size, Size), SharedGround>()
  for index, plot in claimed {
    invariant holds_pairs(found, claimed, grid)
    invariant every i in 0..index { has_met(found, claimed, i, claimed.size) }

    for later in index + 1..claimed.size {
      invariant holds_pairs(found, claimed, grid)
      invariant every i in 0..index { has_met(found, claimed, i, claimed.size) }
      invariant has_met(found, claimed, index, later)

      if plot.span.is_before(claimed[later].span) { break }
      add(edit found, grid, plot, claimed[later])
    }
  }

  found.values().sorted_by(pair => (pair.field, pair.other))
}

// Returns the most ground that a field shares with any one other, and the earliest if there's a
// tie. It compares no other pairs, since a job that's refused may have any number of them.
pub fn largest_of(field: Size, grid: Grid, claimed: [Plot]) -> SharedGround? {
  proved require are_sorted(claimed)
  claim if result is some(pair) {
    pair.is_in(claimed, grid) and (pair.field == field or pair.other == field)
  }

  its_plots = claimed.filter(plot => plot.field == field)
  prove are_in_order(its_plots)
  var found = Map<(Size, Size), SharedGround>()
  for plot in claimed {
    invariant every _, pair in found {
      pair.is_in(claimed, grid) and (pair.field == field or pair.other == field)
    }

    if plot.field == field { continue }
    for at in its_plots.partition_point(one => one.span.is_before(plot.span))..its_plots.size {
      invariant every _, pair in found {
        pair.is_in(claimed, grid) and (pair.field == field or pair.other == field)
      }

      if plot.span.is_before(its_plots[at].span) { break }
      add(edit found, grid, plot, its_plots[at])
    }
  }

  found.values().min_by(pair => (-pair.cells, pair.field, pair.other))
}

// Adds the cells that two plots share. A pair's first cells have to be added first.
fn add(edit found: Map<(Size, Size), SharedGround>, grid: Grid, a: Plot, b: Plot) {
  (field, other) = (min(a.field, b.field), max(a.field, b.field))
  (from, to) = (max(a.span.from, b.span.from), min(a.span.to, b.span.to))
  first = SharedGround { field, other, cells: 0, place: grid.corner(a.span.row, from) }
  found.get_or_insert((field, other), first).cells += to - from
}
