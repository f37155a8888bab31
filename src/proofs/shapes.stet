// Ties the cells that a shape covers to its corners.

part of swath

proof fn tip_is_near(stroke: Stroke, width: Length, tip: Point, middle: Point) {
  spec (east, north) = (tip.x - middle.x, tip.y - middle.y)

  require stroke.has_width(width)
  require (east == stroke.left.x and north == stroke.left.y)
    or (east == -stroke.left.x and north == -stroke.left.y)

  claim ground.is_near(tip, middle, width + 2)
}

pub proof fn is_near_points_nearby(
  shape: Shape,
  grid: Grid,
  from: Point,
  to: Point,
  width: Int,
  start: Point,
  end: Point,
  distance: Int,
) {
  require shape.is_near(grid, from, to, width), width >= 0, distance >= 0
  require ground.is_near(from, start, 2 * distance), ground.is_near(to, end, 2 * distance)
  claim shape.is_near(grid, start, end, width + 2 * distance)

  prove every edge in shape.edges {
    ground.ends_are_near(grid, edge, start, end, width + 2 * distance)
  } by {
    if ground.is_near(edge.south, from, width) {
      ground.near_a_near_point(edge.south, from, start, width, distance)
    } else {
      ground.near_a_near_point(edge.south, to, end, width, distance)
    }

    if ground.is_near(edge.north, from, width) {
      ground.near_a_near_point(edge.north, from, start, width, distance)
    } else {
      ground.near_a_near_point(edge.north, to, end, width, distance)
    }
  }
}

pub proof fn covers_only_what_it_reaches(
  shape: Shape,
  grid: Grid,
  row: Int,
  column: Int,
  from: Point,
  to: Point,
  width: Int,
) {
  require shape.is_near(grid, from, to, width), shape.covers(grid, row, column)
  claim ground.is_within_reach(grid, row, column, from, to, width)

  if shape.edges.first_where(edge => edge.crosses(row) and grid.is_east_of(edge, row, column))
        is some(west)
      and shape.edges.first_where(
        edge => edge.crosses(row) and not grid.is_east_of(edge, row, column)
      ) is some(east) {
    ground.between_edges_is_within_reach(grid, row, column, west, east, from, to, width)
  }
}

// Whether an edge is the side from a to b, as far as one cell can tell.
spec fn is_side(edge: Edge, grid: Grid, row: Int, column: Int, a: Point, b: Point) -> Bool {
  edge.crosses(row) == (2 * min(a.y, b.y) <= (2 * row + 1) * grid.cell_size < 2 * max(a.y, b.y))
    and grid.meets_going_west(a, b, row, column)
      == (edge.crosses(row) and grid.is_east_of(edge, row, column))
}

// One side goes north past the cell and another goes south, so it's east of just one of those two.
proof fn covers_what_is_inside(
  shape: Shape,
  grid: Grid,
  row: Int,
  column: Int,
  corners: [Point; 4],
) {
  spec (a, b, c, d) = (corners[0], corners[1], corners[2], corners[3])

  require ground.is_inside(grid, row, column, corners)
  require is_side(shape.edges[0], grid, row, column, a, b),
    is_side(shape.edges[1], grid, row, column, b, c)
  require is_side(shape.edges[2], grid, row, column, c, d),
    is_side(shape.edges[3], grid, row, column, d, a)
  require every edge in shape.edges {
    shape.first_row <= edge.first_row and edge.end_row <= shape.end_row
  }

  claim shape.covers(grid, row, column)

  ground.side_decides(grid, row, column, a, b)
  ground.side_decides(grid, row, column, b, c)  // Two of the sides cross the cell's row.
  ground.side_decides(grid, row, column, c, d)  // Any of the four may be one of the two.
  ground.side_decides(grid, row, column, d, a)
}
