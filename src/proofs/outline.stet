// Why counting crossings in order finds the cells inside a boundary. A ring's crossings in whole
// rows come in pairs, so those before a cell are odd just when those due west of it are.

part of outline

spec fn Crossing.is_passed_at(self, row: Int, column: Int) -> Bool {
  @row < row or (@row == row and @column <= column)
}

spec fn is_sorted(crossings: [Crossing]) -> Bool {
  every j in 0..crossings.size {
    every i in 0..j {
      crossings[i].is_passed_at(crossings[j].row, crossings[j].column)
    }
  }
}

spec fn up_to_row(crossings: [Crossing], ring: Int, row: Int) -> Int {
  crossings.count(crossing => crossing.ring == ring and crossing.row <= row)
}

spec fn up_to_cell(crossings: [Crossing], ring: Int, row: Int, column: Int) -> Int {
  crossings.count(crossing => crossing.ring == ring and crossing.is_passed_at(row, column))
}

spec fn is_odd_in(crossings: [Crossing], ring: Int) -> Bool {
  crossings.count(crossing => crossing.ring == ring) % 2 == 1
}

spec fn closes_each_row(crossings: [Crossing], ring: Int) -> Bool {
  every row: Int { up_to_row(crossings, ring, row) % 2 == 0 }
}

// Whether the crossings that have this ring's number are those of these corners.
spec fn traces(crossings: [Crossing], ring: Int, grid: Grid, corners: [Position]) -> Bool {
  opaque
  closes_each_row(crossings, ring) and every row: Int {
    every column: Int {
      (up_to_cell(crossings, ring, row, column) % 2 == 1) == encloses(grid, corners, row, column)
    }
  }
}

// How many rows south of this one have their centre line between two points.
spec fn rows_between(grid: Grid, a: Position, b: Position, row: Int) -> Int {
  (min(grid.first_index_from(a.y), row) - min(grid.first_index_from(b.y), row)).abs()
}

// The same for a ring's first few sides, which leave open the rows between their two ends.
spec fn traces_part(
  crossings: [Crossing],
  ring: Int,
  grid: Grid,
  corners: [Position],
  sides: Int,
) -> Bool {
  opaque
  (every row: Int {
    up_to_row(crossings, ring, row) % 2 == rows_left_open(grid, corners, sides, row + 1) % 2
  })
    and every row: Int {
      every column: Int {
        up_to_cell(crossings, ring, row, column) % 2
          == (
            rows_left_open(grid, corners, sides, row)
              + sides_west(grid, corners, sides, row, column)
          ) % 2
      }
    }
}

spec fn rows_left_open(grid: Grid, corners: [Position], sides: Int, row: Int) -> Int {
  if 0 < sides < corners.size { rows_between(grid, corners[0], corners[sides], row) } else { 0 }
}

spec fn adds_side(
  before: [Crossing],
  after: [Crossing],
  ring: Int,
  grid: Grid,
  a: Position,
  b: Position,
) -> Bool {
  opaque
  (every row: Int {
    up_to_row(after, ring, row) == up_to_row(before, ring, row) + rows_between(grid, a, b, row + 1)
  })
    and every row: Int {
      every column: Int {
        up_to_cell(after, ring, row, column)
          == up_to_cell(before, ring, row, column)
            + rows_between(grid, a, b, row)
            + Int(grid.meets_going_west(a, b, row, column))
      }
    }
}

proof fn one_more_side(
  before: [Crossing],
  after: [Crossing],
  ring: Int,
  grid: Grid,
  corners: [Position],
  index: Int,
) {
  require 0 <= index < corners.size, traces_part(before, ring, grid, corners, index)
  require adds_side(before, after, ring, grid, corners[index], corners[(index + 1) % corners.size])
  claim traces_part(after, ring, grid, corners, index + 1)

  spec (a, b) = (corners[index], corners[(index + 1) % corners.size])
  prove b == if index + 1 == corners.size { corners[0] } else { corners[index + 1] }
  prove every row: Int {
    up_to_row(after, ring, row) % 2 == rows_left_open(grid, corners, index + 1, row + 1) % 2
  } by {
    side_moves_the_open_end(grid, corners, index, row + 1)
  }

  prove every row: Int {
    every column: Int {
      up_to_cell(after, ring, row, column) % 2
        == (
          rows_left_open(grid, corners, index + 1, row)
            + sides_west(grid, corners, index + 1, row, column)
        ) % 2
    }
  } by {
    parity_adds(
      up_to_cell(before, ring, row, column),
      rows_left_open(grid, corners, index, row),
      rows_between(grid, a, b, row),
      rows_left_open(grid, corners, index + 1, row),
      sides_west(grid, corners, index, row, column),
      Int(grid.meets_going_west(a, b, row, column)),
    )
  }
}

proof fn parity_adds(count: Int, open: Int, side: Int, now_open: Int, west: Int, met: Int) {
  require count >= 0, open >= 0, side >= 0, now_open >= 0, west >= 0, met >= 0
  require count % 2 == (open + west) % 2, now_open % 2 == (open + side) % 2
  claim (count + side + met) % 2 == (now_open + west + met) % 2
}

proof fn side_moves_the_open_end(grid: Grid, corners: [Position], index: Int, row: Int) {
  require 0 <= index < corners.size

  spec side = rows_between(grid, corners[index], corners[(index + 1) % corners.size], row)
  claim rows_left_open(grid, corners, index + 1, row) % 2
    == (rows_left_open(grid, corners, index, row) + side) % 2
}

spec fn agree_on(a: [Crossing], b: [Crossing], ring: Int) -> Bool {
  (every row: Int { up_to_row(a, ring, row) == up_to_row(b, ring, row) }) and every row: Int {
    every column: Int {
      up_to_cell(a, ring, row, column) == up_to_cell(b, ring, row, column)
    }
  }
}

proof fn sorting_still_traces(
  a: [Crossing],
  b: [Crossing],
  ring: Int,
  grid: Grid,
  corners: [Position],
) {
  require traces(a, ring, grid, corners), is_permutation(a, b)
  claim traces(b, ring, grid, corners)
}

// Whether a cell comes after an odd number of the boundary's crossings, and of no hole's.
spec fn is_between(crossings: [Crossing], hole_count: Int, row: Int, column: Int) -> Bool {
  opaque
  up_to_cell(crossings, 0, row, column) % 2 == 1
    and every ring in 1..=hole_count { up_to_cell(crossings, ring, row, column) % 2 == 0 }
}

proof fn rings_decide(
  crossings: [Crossing],
  grid: Grid,
  boundary: [Position],
  holes: [List<Position>],
) {
  require traces(crossings, 0, grid, boundary)
  require every index, hole in holes { traces(crossings, index + 1, grid, hole) }
  claim closes_each_row(crossings, 0)
  claim every row: Int {
    every column: Int {
      is_between(crossings, holes.size, row, column)
        == is_inside(grid, boundary, holes, row, column)
    }
  }
}

// The cells from one crossing to the next are all inside or all outside, and any that are inside
// are in one row.
proof fn after_crossings(crossings: [Crossing], hole_count: Int, done: Int, is_in_ring: [Bool]) {
  require is_sorted(crossings), closes_each_row(crossings, 0), 0 <= done <= crossings.size
  require hole_count >= 0, is_in_ring.size == hole_count + 1
  require every ring, is_in in is_in_ring { is_in == is_odd_in(crossings[..done], ring) }
  claim if is_in_ring[0] {
    0 < done < crossings.size and crossings[done - 1].row == crossings[done].row
  }

  claim every row: Int {
    every column: Int {
      if (done == 0 or crossings[done - 1].is_passed_at(row, column))
          and (done == crossings.size or not crossings[done].is_passed_at(row, column)) {
        is_between(crossings, hole_count, row, column)
          == (is_in_ring[0] and is_in_ring.count(is_in => is_in) == 1)
      }
    }
  }

  if done > 0 and (done == crossings.size or crossings[done - 1].row != crossings[done].row) {
    spec row = crossings[done - 1].row
    count_of_first(
      crossings,
      done,
      crossing => crossing.ring == 0 and crossing.row <= row,
      crossing => crossing.ring == 0,
    )
    prove up_to_row(crossings, 0, row) % 2 == 0
  }

  prove every row: Int {
    every column: Int {
      if (done == 0 or crossings[done - 1].is_passed_at(row, column))
          and (done == crossings.size or not crossings[done].is_passed_at(row, column)) {
        every ring, is_in in is_in_ring {
          is_in == (up_to_cell(crossings, ring, row, column) % 2 == 1)
        }
      }
    }
  } by {
    prove every ring, is_in in is_in_ring {
      is_in == (up_to_cell(crossings, ring, row, column) % 2 == 1)
    } by {
      count_of_first(
        crossings,
        done,
        crossing => crossing.ring == ring and crossing.is_passed_at(row, column),
        crossing => crossing.ring == ring,
      )
    }
  }
}

proof fn count_of_first(
  crossings: [Crossing],
  done: Int,
  f: fn(Crossing) -> Bool,
  g: fn(Crossing) -> Bool,
) {
  require 0 <= done <= crossings.size
  require every index, crossing in crossings { f(crossing) == (index < done and g(crossing)) }
  claim crossings.count(f) == crossings[..done].count(g)
}
