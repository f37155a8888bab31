// Why a cell that's well under the machine is inside the four corners of its stroke, though those
// are rounded.

part of ground

// This is positive if a cell's centre is to the left of the line from a to b, and 0 if it's on it.
pub spec fn side_of(grid: Grid, row: Int, column: Int, a: Point, b: Point) -> Int {
  opaque
  (b.x - a.x) * ((2 * row + 1) * grid.cell_size - 2 * a.y)
    - (b.y - a.y) * ((2 * column + 1) * grid.cell_size - 2 * a.x)
}

// Whether a cell's centre is on the same hand of all four sides, and in one of the rows they span.
pub spec fn is_inside(grid: Grid, row: Int, column: Int, corners: [Point; 4]) -> Bool {
  opaque
  [a, b, c, d] = corners
  (ab, bc) = (side_of(grid, row, column, a, b), side_of(grid, row, column, b, c))
  (cd, da) = (side_of(grid, row, column, c, d), side_of(grid, row, column, d, a))
  y = (2 * row + 1) * grid.cell_size
  ((ab > 0 and bc > 0 and cd > 0 and da > 0) or (ab < 0 and bc < 0 and cd < 0 and da < 0))
    and 2 * min(min(a.y, b.y), min(c.y, d.y)) <= y < 2 * max(max(a.y, b.y), max(c.y, d.y))
}

pub proof fn side_decides(grid: Grid, row: Int, column: Int, a: Point, b: Point) {
  spec y = (2 * row + 1) * grid.cell_size
  spec side = side_of(grid, row, column, a, b)
  claim if 2 * a.y <= y < 2 * b.y { grid.meets_going_west(a, b, row, column) == (side <= 0) }
  claim if 2 * b.y <= y < 2 * a.y { grid.meets_going_west(a, b, row, column) == (side >= 0) }
}

pub proof fn well_under_is_inside(
  grid: Grid,
  row: Int,
  column: Int,
  from: Point,
  to: Point,
  left: Point,
  width: Int,
  corners: [Point; 4],
) {
  require is_well_under(grid, row, column, from, to, width), is_half_of(left, from, to, width)
  require corners[0].x == from.x - left.x, corners[0].y == from.y - left.y
  require corners[1].x == from.x + left.x, corners[1].y == from.y + left.y
  require corners[2].x == to.x + left.x, corners[2].y == to.y + left.y
  require corners[3].x == to.x - left.x, corners[3].y == to.y - left.y
  claim is_inside(grid, row, column, corners)

  spec x = (2 * column + 1) * grid.cell_size - 2 * from.x
  spec y = (2 * row + 1) * grid.cell_size - 2 * from.y
  spec (east, north) = (to.x - from.x, to.y - from.y)
  spec (area, ahead, across) =
    (east * left.y - north * left.x, x * left.y - y * left.x, y * east - x * north)
  is_between_sides(x, y, east, north, left.x, left.y, width)

  // The four sides, in terms of how far ahead and how far across the centre is.
  prove side_of(grid, row, column, corners[0], corners[1]) == -2 * ahead
  prove side_of(grid, row, column, corners[1], corners[2]) == across - 2 * area

  // The far end mirrors the near one.
  prove side_of(grid, row, column, corners[2], corners[3]) == 2 * ahead - 4 * area
  prove side_of(grid, row, column, corners[3], corners[0]) == -across - 2 * area

  if area > 0 {
    is_between_rows(y, north, left.y, area, ahead, across)
  } else {
    is_between_rows(y, north, left.y, -area, -ahead, -across)
  }
}

// The centre is (x, y), the way ahead is (east, north), and the way to the tip is (p, q).
proof fn is_between_sides(x: Int, y: Int, east: Int, north: Int, p: Int, q: Int, width: Int) {
  spec (length, along, across) = (squared(east, north), x * east + y * north, y * east - x * north)
  spec (area, ahead, skew) = (east * q - north * p, x * q - y * p, p * east + q * north)

  require has_room_to_spare(x, y, east, north, width)
  require 4 * squared(p, q) >= width * width - 3 * width - 3,
    5 * skew.abs() <= 3 * (east.abs() + north.abs())

  claim across.abs() < 2 * area.abs()
  claim if area > 0 { 0 < ahead < 2 * area } else { 2 * area < ahead < 0 }

  skew_is_small(skew, east, north)
  is_narrower(across, area, skew, squared(p, q), length, width)
  order_of_squares(2 * skew, along)
  order_of_squares(2 * skew, 2 * length - along)

  // Rounding skews the ends, but by less than the room that's left there.
  prove ahead * length == along * area - across * skew
  has_sign_of_area(ahead, length, along, area, across, skew)
  has_sign_of_area(2 * area - ahead, length, 2 * length - along, area, across, -skew)
}

proof fn skew_is_small(skew: Int, east: Int, north: Int) {
  require 5 * skew.abs() <= 3 * (east.abs() + north.abs())
  claim skew * skew <= squared(east, north)

  spec (a, b, c) = (east.abs(), north.abs(), skew.abs())
  product_grows(5 * c, 5 * c, 3 * (a + b), 3 * (a + b))
}

proof fn is_narrower(across: Int, area: Int, skew: Int, tip: Int, length: Int, width: Int) {
  require width > 4, length > 0, across * across <= (width - 4) * (width - 4) * length
  require area * area + skew * skew == tip * length, skew * skew <= length
  require 4 * tip >= width * width - 3 * width - 3
  claim across.abs() < 2 * area.abs()
}

proof fn order_of_squares(a: Int, b: Int) {
  claim (a * a <= b * b) == (a.abs() <= b.abs()) and (a * a < b * b) == (a.abs() < b.abs())
}

proof fn has_sign_of_area(ahead: Int, length: Int, along: Int, area: Int, across: Int, skew: Int) {
  require ahead * length == along * area - across * skew
  require length > 0, along > 0, across.abs() < 2 * area.abs(), 2 * skew.abs() <= along
  claim if area > 0 { ahead > 0 } else { ahead < 0 }
}

proof fn is_between_rows(y: Int, north: Int, q: Int, area: Int, ahead: Int, across: Int) {
  require y * area == ahead * north + across * q, north != 0 or q != 0
  require 0 < ahead < 2 * area, across.abs() < 2 * area
  claim 2 * (min(0, north) - q.abs()) <= y < 2 * (max(0, north) + q.abs())
}

proof fn room_going_east(x: Int, y: Int, east: Int, width: Int) {
  require east > 0, width > 4
  claim has_room_to_spare(x, y, east, 0, width) == (2 <= x <= 2 * east - 2 and y.abs() <= width - 4)

  scaled_squares(y, width - 4, east)
  scaled_squares(2, x, east)
}

proof fn reach_going_east(x: Int, y: Int, east: Int, width: Int) {
  require east > 0, width > 0
  claim if 0 < x < 2 * east { is_beside(x, y, east, 0, width) == (y.abs() <= width) }
}

proof fn scaled_squares(a: Int, b: Int, scale: Int) {
  require scale > 0
  claim (a * a * scale * scale <= b * b * scale * scale) == (a.abs() <= b.abs())
  claim (b * scale > 0) == (b > 0)

  order_of_squares(a, b)
}
