// Joins a field's missed cells into patches that someone could go back and drill.

part proofs/patches

import ./grid { Grid, Point }
import ./spans { Span, are_separate, cells_in, cells_in_both, has_cell }

// Missed cells of one field that are joined by their sides.
pub data Patch {
  cells: Int,
  // How many of those cells lie along a gap in the track, and so may have been worked after all.
  unknown: Int,
  // The corners of the smallest box that holds the patch.
  south_west: Point,
  north_east: Point,
  // Its cells, from south to north and then from west to east.
  spans: List<Span>,
}

// Whether a patch has some cells, its count is of those, and its box holds them.
pub spec fn Patch.is_true_to_its_spans(self, grid: Grid) -> Bool {
  @cells > 0 and @cells == @spans.sum(span => span.to - span.from) and every span in @spans {
    span.from < span.to
      and @south_west.x <= span.from * grid.cell_size
      and @south_west.y <= span.row * grid.cell_size
      and span.to * grid.cell_size <= @north_east.x
      and (span.row + 1) * grid.cell_size <= @north_east.y
  }
}

pub spec fn times_in_patches(patches: [Patch], row: Int, column: Int) -> Int {
  patches.sum(patch => patch.spans.count(span => span.has(row, column)))
}

// Whether a cell shares a side with one of the patch's.
pub spec fn Patch.is_beside(self, row: Int, column: Int) -> Bool {
  has_cell(@spans, row - 1, column)
    or has_cell(@spans, row + 1, column)
    or has_cell(@spans, row, column - 1)
    or has_cell(@spans, row, column + 1)
}

// Whether any two of the patches' cells that share a side are in the same patch.
pub spec fn are_whole(patches: [Patch]) -> Bool {
  opaque
  every patch in patches {
    every row: Int {
      every column: Int {
        if patch.is_beside(row, column) and times_in_patches(patches, row, column) > 0 {
          has_cell(patch.spans, row, column)
        }
      }
    }
  }
}

spec fn have_same_cells(patches: [Patch], missed: [Span]) -> Bool {
  every row: Int {
    every column: Int {
      times_in_patches(patches, row, column) == Int(has_cell(missed, row, column))
    }
  }
}

// Joins some missed cells into patches, largest first. Those that are in `along_gaps` are unknown.
pub fn find(grid: Grid, missed: [Span], along_gaps: [Span]) -> List<Patch> {
  proved require are_separate(missed), are_separate(along_gaps)
  claim result.sum(patch => patch.cells) == cells_in(missed)
  claim result.sum(patch => patch.unknown) == cells_in_both(missed, along_gaps)
  claim have_same_cells(result, missed) and are_whole(result)
  claim every patch in result {
    patch.is_true_to_its_spans(grid) and are_separate(patch.spans)
  }

  var groups = group_touching(missed)
  spec joined = groups
  var patches = List<Patch>(), patch_of_group = Map<Size, Size>()
  for index, span in missed {
    invariant patches.sum(patch => patch.cells) == cells_in(missed[..index])
    invariant patches.sum(patch => patch.unknown) == cells_in_both(missed[..index], along_gaps)
    invariant have_same_cells(patches, missed[..index])
    invariant every patch in patches { patch.is_true_to_its_spans(grid) }
    invariant every patch in patches {
      index > 0
        and patch.south_west.y <= missed[index - 1].row * grid.cell_size
        and every one in patch.spans { one.row <= missed[index - 1].row }
    }

    invariant every patch in patches {
      are_separate(patch.spans)
        and (index == missed.size or every one in patch.spans { one.stops_short_of(missed[index]) })
    }

    invariant groups.is_ordered() and groups.is_grouped_as(joined)
    invariant are_filed(patches, patch_of_group, joined, missed, index)

    at = patch_of_group.get_or_insert(groups.leader(index), patches.size)
    if at == patches.size {
      corner = grid.corner(span.row, span.from)
      patches.push(Patch {
        cells: 0,
        unknown: 0,
        south_west: corner,
        north_east: corner,
        spans: [],
      })
    }

    patches[at].add(grid, span, span.cells_among(along_gaps))
  }

  proof filed_patches_are_closed(patches, patch_of_group, joined, missed)
  patches.sort_by(patch => -patch.cells)
  proof closed_patches_are_whole(patches, missed)
  patches
}

fn Patch.add(edit self, grid: Grid, span: Span, unknown: Int) {
  @cells += span.size()
  @unknown += unknown
  @spans.push(span)

  // The spans come from south to north, so the first gave the south side and this gives the north.
  (start, end) = (grid.corner(span.row, span.from), grid.corner(span.row + 1, span.to))
  @south_west.x = min(@south_west.x, start.x)
  @north_east = Point { x: max(@north_east.x, end.x), y: end.y }
}

fn group_touching(missed: [Span]) -> Groups {
  proved require are_separate(missed)
  claim result.is_ordered() and result.joins(missed, missed.size)

  var groups = Groups { parents: List.filled_by(missed.size, index => index) }

  // The first span that may lie just south of the current one, or of a later one.
  var first_below = 0
  for index, span in missed {
    invariant groups.is_ordered() and groups.joins(missed, index) and 0 <= first_below <= index
    invariant are_passed(missed, first_below, index)

    below = Span { ..span, row: span.row - 1 }
    while missed[first_below].is_before(below) {
      invariant 0 <= first_below <= index and are_passed(missed, first_below, index)

      first_below += 1
    }

    for other in first_below..index {
      invariant groups.is_ordered() and groups.joins(missed, index)
      invariant groups.joins_below(missed, index, other)

      if below.is_before(missed[other]) { break }
      groups.join(index, other)
    }
  }

  groups
}

// A union-find forest. A group's leader is its own parent.
type Groups { parents: List<Size> }

fn Groups.leader(edit self, member: Size) -> Size {
  proved require @is_ordered()
  claim @is_ordered() and @is_grouped_as(old self) and result == @root(member)
  claim result < @parents.size and @parents[result] == result

  var at = member
  while @parents[at] != at {
    invariant @is_ordered() and @is_grouped_as(old self) and @root(at) == @root(member)

    spec before = self
    @parents[at] = @parents[@parents[at]]
    prove every one: Size { @root(one) == before.root(one) } by {
      shortcut_keeps_root(before, self, at, one)
    }

    at = @parents[at]
  }

  at
}

fn Groups.join(edit self, a: Size, b: Size) {
  proved require @is_ordered()
  claim @is_ordered()
  claim every one: Size {
    @root(one) == merged((old self).root(one), (old self).root(a), (old self).root(b))
  }

  first = @leader(a)
  second = @leader(b)
  spec before = self
  @parents[max(first, second)] = min(first, second)
  prove every one: Size { @root(one) == merged(before.root(one), first, second) } by {
    link_moves_root(before, self, first, second, one)
  }
}
