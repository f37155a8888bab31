// Why a cell that's between two edges is within reach of the drive that their ends are near. In any
// direction, its centre is no further out than one of those ends.

part of ground

pub proof fn between_edges_is_within_reach(
  grid: Grid,
  row: Int,
  column: Int,
  west: Edge,
  east: Edge,
  from: Point,
  to: Point,
  width: Int,
) {
  require ends_are_near(grid, west, from, to, width), ends_are_near(grid, east, from, to, width)
  require west.crosses(row), grid.is_east_of(west, row, column)
  require east.crosses(row), not grid.is_east_of(east, row, column)
  claim is_within_reach(grid, row, column, from, to, width)

  spec x = (2 * column + 1) * grid.cell_size - 2 * from.x
  spec y = (2 * row + 1) * grid.cell_size - 2 * from.y
  spec (dx, dy) = (to.x - from.x, to.y - from.y)
  spec along = x * dx + y * dy

  // The direction to look in is from the drive's nearest point to the centre.
  if along <= 0 {
    edge_holds_it_back(grid, row, column, if x <= 0 { west } else { east }, from, to, width, x, y)
    beside_the_start(x, y, dx, dy, width)
  } else if along >= 2 * squared(dx, dy) {
    spec (u, v) = (x - 2 * dx, y - 2 * dy)
    edge_holds_it_back(grid, row, column, if u <= 0 { west } else { east }, from, to, width, u, v)
    beside_the_end(x, y, dx, dy, width)
  } else {
    edge_holds_it_back(
      grid,
      row,
      column,
      if -dy <= 0 { west } else { east },
      from,
      to,
      width,
      -dy,
      dx,
    )
    edge_holds_it_back(
      grid,
      row,
      column,
      if dy <= 0 { west } else { east },
      from,
      to,
      width,
      dy,
      -dx,
    )
    beside_the_middle(x, y, dx, dy, width)
  }
}

// Whether the centre (x, y) is within a width of the drive's furthest end in the direction (u, v).
spec fn is_held_back(x: Int, y: Int, east: Int, north: Int, width: Int, u: Int, v: Int) -> Bool {
  opaque
  is_no_further(u * x + v * y - 2 * max(0, u * east + v * north), u, v, width)
}

proof fn beside_the_start(x: Int, y: Int, east: Int, north: Int, width: Int) {
  require x * east + y * north <= 0, is_held_back(x, y, east, north, width, x, y)
  claim is_beside(x, y, east, north, width)
}

proof fn beside_the_end(x: Int, y: Int, east: Int, north: Int, width: Int) {
  spec (along, u, v) = (x * east + y * north, x - 2 * east, y - 2 * north)

  require along > 0, along >= 2 * squared(east, north), is_held_back(x, y, east, north, width, u, v)

  claim is_beside(x, y, east, north, width)

  no_further_than_itself(u, v, width)
}

proof fn beside_the_middle(x: Int, y: Int, east: Int, north: Int, width: Int) {
  require 0 < x * east + y * north < 2 * squared(east, north)
  require is_held_back(x, y, east, north, width, -north, east)
  require is_held_back(x, y, east, north, width, north, -east)
  claim is_beside(x, y, east, north, width)
}

// Whether a distance in the direction (u, v), times that direction's length, is within a width.
spec fn is_no_further(distance: Int, u: Int, v: Int, width: Int) -> Bool {
  distance <= 0 or distance * distance <= squared(u, v) * (width * width)
}

proof fn no_further_than_itself(u: Int, v: Int, width: Int) {
  require is_no_further(squared(u, v), u, v, width)
  claim squared(u, v) <= width * width
}

proof fn edge_holds_it_back(
  grid: Grid,
  row: Int,
  column: Int,
  edge: Edge,
  from: Point,
  to: Point,
  width: Int,
  u: Int,
  v: Int,
) {
  require ends_are_near(grid, edge, from, to, width), edge.crosses(row)
  require grid.is_east_of(edge, row, column) == (u <= 0)

  spec (x, y) = ((2 * column + 1) * grid.cell_size, (2 * row + 1) * grid.cell_size)
  spec distance = u * (x - 2 * from.x)
    + v * (y - 2 * from.y)
    - 2 * max(0, u * (to.x - from.x) + v * (to.y - from.y))
  claim is_held_back(x - 2 * from.x, y - 2 * from.y, to.x - from.x, to.y - from.y, width, u, v)

  spec (south, north) = (edge.south, edge.north)
  spec (run, rise) = (north.x - south.x, north.y - south.y)
  is_behind_an_end(x - 2 * south.x, y - 2 * south.y, run, rise, u, v)

  spec end = if u * run + v * rise <= 0 { south } else { north }
  spec middle = if is_near(end, from, width) { from } else { to }
  no_further_than_its_length(distance, u, v, 2 * (end.x - middle.x), 2 * (end.y - middle.y), width)
}

proof fn is_behind_an_end(x: Int, y: Int, run: Int, rise: Int, u: Int, v: Int) {
  require 0 <= y < 2 * rise, (x * rise >= y * run) == (u <= 0)
  claim u * x + v * y <= max(0, 2 * (u * run + v * rise))

  spec out = u * run + v * rise
  prove y * out <= max(0, 2 * out) * rise
}

// The Cauchy-Schwarz inequality.
proof fn no_further_than_its_length(distance: Int, u: Int, v: Int, x: Int, y: Int, width: Int) {
  require distance <= u * x + v * y, squared(x, y) <= width * width
  claim is_no_further(distance, u, v, width)

  spec (dot, cross) = (u * x + v * y, u * y - v * x)
  prove dot * dot + cross * cross == squared(u, v) * squared(x, y)
  prove cross * cross >= 0
  product_grows(distance, distance, dot, dot)
}

// The triangle inequality.
pub proof fn near_a_near_point(
  point: Point,
  middle: Point,
  other: Point,
  width: Int,
  distance: Int,
) {
  require width >= 0,
    distance >= 0,
    is_near(point, middle, width),
    is_near(middle, other, 2 * distance)
  claim is_near(point, other, width + 2 * distance)

  spec (u, v) = (2 * (point.x - middle.x), 2 * (point.y - middle.y))
  spec (x, y) = (middle.x - other.x, middle.y - other.y)
  spec dot = u * x + v * y
  no_further_than_its_length(dot, u, v, x, y, distance)
  mul_monotonic(squared(u, v), width * width, distance * distance)
  prove dot <= width * distance by {
    product_grows(width * distance + 1, width * distance + 1, dot, dot)
  }
}
