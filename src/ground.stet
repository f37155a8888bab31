// Says where a cell's centre is beside a straight drive, for the claims about what's swept. None of
// it runs. Lengths from a centre are doubled, since a centre may lie on half a millimetre.

part proofs/inside, proofs/reach

import ./grid { Edge, Grid, Point }

// Whether a cell's centre is at most half of `width` from some point on the line between two
// others.
pub spec fn is_within_reach(
  grid: Grid,
  row: Int,
  column: Int,
  from: Point,
  to: Point,
  width: Int,
) -> Bool {
  opaque
  x = (2 * column + 1) * grid.cell_size - 2 * from.x
  y = (2 * row + 1) * grid.cell_size - 2 * from.y
  is_beside(x, y, to.x - from.x, to.y - from.y, width)
}

spec fn is_beside(x: Int, y: Int, east: Int, north: Int, width: Int) -> Bool {
  opaque
  (along, across) = (x * east + y * north, y * east - x * north)
  if along <= 0 {
    squared(x, y) <= width * width
  } else if along >= 2 * squared(east, north) {
    squared(x - 2 * east, y - 2 * north) <= width * width
  } else {
    across * across <= width * width * squared(east, north)
  }
}

// Whether a machine that drives from one point to another passes over a cell's centre, with 2 mm to
// spare at its tips and 1 mm at each end. That's more than rounding can take away.
pub spec fn is_well_under(
  grid: Grid,
  row: Int,
  column: Int,
  from: Point,
  to: Point,
  width: Int,
) -> Bool {
  opaque
  x = (2 * column + 1) * grid.cell_size - 2 * from.x
  y = (2 * row + 1) * grid.cell_size - 2 * from.y
  has_room_to_spare(x, y, to.x - from.x, to.y - from.y, width)
}

spec fn has_room_to_spare(x: Int, y: Int, east: Int, north: Int, width: Int) -> Bool {
  opaque
  (along, across) = (x * east + y * north, y * east - x * north)
  length = squared(east, north)
  to_go = 2 * length - along
  (width > 4 and across * across <= (width - 4) * (width - 4) * length)
    and (along > 0 and along * along >= 4 * length)
    and (to_go > 0 and to_go * to_go >= 4 * length)
}

// Whether `left` is half of a width, and square to the way between two points, but for its rounding
// to whole millimetres.
pub spec fn is_half_of(left: Point, from: Point, to: Point, width: Int) -> Bool {
  (east, north) = (to.x - from.x, to.y - from.y)
  (4 * squared(left.x, left.y) - width * width).abs() <= 3 * width + 3
    and 5 * (left.x * east + left.y * north).abs() <= 3 * (east.abs() + north.abs())
}

spec fn squared(x: Int, y: Int) -> Int { x * x + y * y }

// Whether a point is at most half of `width` from another.
pub spec fn is_near(point: Point, middle: Point, width: Int) -> Bool {
  opaque
  4 * squared(point.x - middle.x, point.y - middle.y) <= width * width
}

// Whether an edge is on this grid, and each of its ends is near one of two points.
pub spec fn ends_are_near(grid: Grid, edge: Edge, from: Point, to: Point, width: Int) -> Bool {
  grid.has_edge(edge)
    and (is_near(edge.south, from, width) or is_near(edge.south, to, width))
    and (is_near(edge.north, from, width) or is_near(edge.north, to, width))
}

// A check on those two definitions: on a drive due east, they're the plain boxes that you'd expect.
pub proof fn going_east(grid: Grid, row: Int, column: Int, from: Point, to: Point, width: Int) {
  require from.y == to.y, from.x < to.x, width > 4

  spec (x, y) = ((2 * column + 1) * grid.cell_size, (2 * row + 1) * grid.cell_size)
  spec aside = (y - 2 * from.y).abs()
  claim is_well_under(grid, row, column, from, to, width)
    == (2 * (from.x + 1) <= x <= 2 * (to.x - 1) and aside <= width - 4)
  claim if 2 * from.x < x < 2 * to.x {
    is_within_reach(grid, row, column, from, to, width) == (aside <= width)
  }

  room_going_east(x - 2 * from.x, y - 2 * from.y, to.x - from.x, width)
  reach_going_east(x - 2 * from.x, y - 2 * from.y, to.x - from.x, width)
}
