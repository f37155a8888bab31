// Says where a cell's centre is beside a straight drive, for the claims about what's swept. None of
// it runs. Lengths from a centre are doubled, since a centre may lie on half a millimetre.

part proofs/reach

import ./grid { Edge, Grid, Point }

// Whether a cell's centre is at most half of `width` from some point on the line between two
// others.
pub spec fn is_within_reach(
  grid: Grid,
  row: Int,
  column: Int,
  from: Point,
  to: Point,
  width: Int,
) -> Bool {
  opaque
  x = (2 * column + 1) * grid.cell_size - 2 * from.x
  y = (2 * row + 1) * grid.cell_size - 2 * from.y
  (east, north) = (to.x - from.x, to.y - from.y)
  (along, across) = (x * east + y * north, y * east - x * north)
  if along <= 0 {
    squared(x, y) <= width * width
  } else if along >= 2 * squared(east, north) {
    squared(x - 2 * east, y - 2 * north) <= width * width
  } else {
    across * across <= width * width * squared(east, north)
  }
}

spec fn squared(x: Int, y: Int) -> Int { x * x + y * y }

// Whether a point is at most half of `width` from another.
pub spec fn is_near(point: Point, middle: Point, width: Int) -> Bool {
  opaque
  4 * squared(point.x - middle.x, point.y - middle.y) <= width * width
}

// Whether an edge is on this grid, and each of its ends is near one of two points.
pub spec fn ends_are_near(grid: Grid, edge: Edge, from: Point, to: Point, width: Int) -> Bool {
  grid.has_edge(edge)
    and (is_near(edge.south, from, width) or is_near(edge.south, to, width))
    and (is_near(edge.north, from, width) or is_near(edge.north, to, width))
}
