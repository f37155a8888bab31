// Finds the cells inside a boundary.

part proofs/outline

import ./grid { Grid, Position }
import ./spans { Span, add_span, are_separate, has_cell }

// How many of a ring's first few sides lie due west of a cell's centre.
spec fn sides_west(grid: Grid, ring: [Position], sides: Int, row: Int, column: Int) -> Int {
  claim result >= 0

  if sides <= 0 or sides > ring.size { return 0 }
  next = if sides == ring.size { ring[0] } else { ring[sides] }
  sides_west(grid, ring, sides - 1, row, column)
    + Int(grid.meets_going_west(ring[sides - 1], next, row, column))
}

spec fn encloses(grid: Grid, ring: [Position], row: Int, column: Int) -> Bool {
  sides_west(grid, ring, ring.size, row, column) % 2 == 1
}

// Whether a cell's centre is inside the boundary and in none of the holes.
pub spec fn is_inside(
  grid: Grid,
  boundary: [Position],
  holes: [List<Position>],
  row: Int,
  column: Int,
) -> Bool {
  opaque
  encloses(grid, boundary, row, column)
    and every hole in holes { not encloses(grid, hole, row, column) }
}

// A check on that definition: a rectangle holds the centres between its sides.
pub proof fn inside_a_rectangle(grid: Grid, corners: [Position], row: Int, column: Int) {
  require corners.size == 4

  spec (west, south, east, north) = (corners[0].x, corners[0].y, corners[2].x, corners[2].y)

  require west < east, corners[1].x == east, corners[3].x == west
  require south < north, corners[1].y == south, corners[3].y == north

  spec (x, y) = ((2 * column + 1) * grid.cell_size, (2 * row + 1) * grid.cell_size)
  claim is_inside(grid, corners, [], row, column)
    == (2 * west <= x < 2 * east and 2 * south <= y < 2 * north)

  prove grid.meets_going_west(corners[1], corners[2], row, column)
    == (2 * south <= y < 2 * north and x >= 2 * east)
  prove grid.meets_going_west(corners[3], corners[0], row, column)
    == (2 * south <= y < 2 * north and x >= 2 * west)
}

// Going east along a row, a ring's outline is crossed just before this column.
type Crossing { row: Int, column: Int, ring: Size }

// Returns the cells that are inside the boundary and in none of the holes, from south to north and
// then from west to east. No two of the spans touch within a row.
pub fn spans_inside(grid: Grid, boundary: [Position], holes: [List<Position>]) -> List<Span> {
  claim are_separate(result)

  // **My own field.** No cell is left out, and none is added.
  claim every row: Int {
    every column: Int {
      has_cell(result, row, column) == is_inside(grid, boundary, holes, row, column)
    }
  }

  crossings = crossings_of(grid, boundary, holes)

  // Crossing a ring an odd number of times is the same as being inside it.
  proof rings_decide(crossings, grid, boundary, holes)
  spans_between(crossings, holes.size)
}

fn crossings_of(grid: Grid, boundary: [Position], holes: [List<Position>]) -> List<Crossing> {
  claim is_sorted(result) and every crossing in result { crossing.ring <= holes.size }
  claim traces(result, 0, grid, boundary)
  claim every index, hole in holes { traces(result, index + 1, grid, hole) }

  var crossings = List<Crossing>()
  add_crossings(edit crossings, grid, boundary, 0)
  for index, hole in holes { add_crossings(edit crossings, grid, hole, index + 1) }

  spec unsorted = crossings
  crossings.sort_by(crossing => (crossing.row, crossing.column))
  proof sorting_still_traces(unsorted, crossings, 0, grid, boundary)

  crossings
}

fn add_crossings(edit crossings: List<Crossing>, grid: Grid, corners: [Position], ring: Size) {
  proved require every crossing in crossings { crossing.ring < ring }
  claim every crossing in crossings { crossing.ring <= ring }
  claim traces(crossings, ring, grid, corners)
  claim every other in 0..ring { agree_on(old crossings, crossings, other) }

  for index, corner in corners {
    // The rows that the sides so far leave open are closed by the last one.
    invariant traces_part(crossings, ring, grid, corners, index)

    spec before = crossings
    add_side(edit crossings, grid, corner, corners[(index + 1) % corners.size], ring)
    proof one_more_side(before, crossings, ring, grid, corners, index)
  }
}

fn add_side(edit crossings: List<Crossing>, grid: Grid, a: Position, b: Position, ring: Size) {
  claim adds_side(old crossings, crossings, ring, grid, a, b)
  claim every other in 0..ring { agree_on(old crossings, crossings, other) }
  claim every crossing in crossings { crossing.ring == ring or (old crossings).has(crossing) }

  edge = grid.edge(a, b)
  for row in edge.first_row..edge.end_row {
    invariant every other in 0..ring { agree_on(old crossings, crossings, other) }
    invariant every last: Int {
      up_to_row(crossings, ring, last) - up_to_row(old crossings, ring, last)
        == min(row, last + 1) - min(edge.first_row, last + 1)
    }

    invariant every last: Int {
      every column: Int {
        up_to_cell(crossings, ring, last, column) - up_to_cell(old crossings, ring, last, column)
          == min(row, last)
            - min(edge.first_row, last)
            + Int(last < row and grid.meets_going_west(a, b, last, column))
      }
    }

    crossings.push(Crossing { row, column: grid.crossing(edge, row), ring })
  }
}

fn spans_between(crossings: [Crossing], hole_count: Size) -> List<Span> {
  proved require is_sorted(crossings), closes_each_row(crossings, 0)
  claim are_separate(result)

  claim every row: Int {
    every column: Int {
      has_cell(result, row, column) == is_between(crossings, hole_count, row, column)
    }
  }

  // A ring crosses each row an even number of times, so every row starts outside all of them.
  var is_in_ring = List.filled(hole_count + 1, false), holes_entered = 0
  var spans = List<Span>(), previous_column = 0
  for index, crossing in crossings {
    // The walk is inside each ring that it has crossed an odd number of times.
    invariant every ring, is_in in is_in_ring { is_in == is_odd_in(crossings[..index], ring) }
    invariant holes_entered + Int(is_in_ring[0]) == is_in_ring.count(is_in => is_in)
    invariant index == 0 or previous_column == crossings[index - 1].column
    invariant every span in spans {
      index > 0 and not crossings[index - 1].is_passed_at(span.row, span.to - 1)
    }

    invariant every row: Int {
      every column: Int {
        has_cell(spans, row, column)
          == (index > 0
            and not crossings[index - 1].is_passed_at(row, column)
            and is_between(crossings, hole_count, row, column))
      }
    }

    proof after_crossings(crossings, hole_count, index, is_in_ring)
    if is_in_ring[0] and holes_entered == 0 and previous_column < crossing.column {
      add_span(edit spans, Span { row: crossing.row, from: previous_column, to: crossing.column })
    }

    is_in_ring[crossing.ring] = not is_in_ring[crossing.ring]
    if crossing.ring > 0 {
      holes_entered += if is_in_ring[crossing.ring] { 1 } else { -1 }
    }

    previous_column = crossing.column
  }

  proof after_crossings(crossings, hole_count, crossings.size, is_in_ring)
  spans
}
