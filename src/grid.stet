// The map's grid of square cells. A cell belongs to a shape if its centre does. A centre that's
// exactly on an outline goes to the shape on its east, or on its north if the outline runs due
// east, so shapes that share an edge neither share a cell nor lose one.

// A place on a flat map, in millimetres east (x) and north (y) of the map's origin.
pub data Point { x: Int, y: Int }

pub fn Point.squared_distance(self, other: Point) -> i128 {
  (east, north) = (i128(other.x) - @x, i128(other.y) - @y)
  east * east + north * north
}

pub fn Point.plus(self, other: Point) -> Point { Point { x: @x + other.x, y: @y + other.y } }
pub fn Point.minus(self, other: Point) -> Point { Point { x: @x - other.x, y: @y - other.y } }
pub fn Point.dot(self, other: Point) -> i128 { i128(@x) * other.x + i128(@y) * other.y }
pub fn Point.cross(self, other: Point) -> i128 { i128(@x) * other.y - i128(@y) * other.x }
pub fn Point.length(self) -> F64 { (F64(@x) * F64(@x) + F64(@y) * F64(@y)).sqrt() }

// Returns the distance to the nearest millimetre.
pub fn Point.distance(self, other: Point) -> Int { nearest(other.minus(self).length()) }

pub fn nearest(millimetres: F64) -> Int {
  claim if millimetres.abs() <= 500_001.0 {
    (F64(result) - millimetres).abs() <= 0.501 and -600_000 <= result <= 600_000
  }

  millimetres.round().to_int() else panic("a length on the map fits in an Int")
}

// 100,000 km is beyond any map of the Earth, and keeps the arithmetic exact.
const max_coordinate = 100_000_000_000

// A point that a caller gives.
pub type Position = Point
  where -max_coordinate <= it.x <= max_coordinate and -max_coordinate <= it.y <= max_coordinate

// A length in millimetres, of up to a kilometre.
pub type Length = Int where 1 <= it <= 1_000_000

pub data Grid { cell_size: Length }

// Returns the first row or column whose centre is at or beyond a coordinate.
pub fn Grid.first_index_from(self, coordinate: Int) -> Int {
  claim (2 * result - 1) * @cell_size < 2 * coordinate <= (2 * result + 1) * @cell_size

  (2 * coordinate - @cell_size).ceil_div(2 * @cell_size)
}

// Returns the row or column that a coordinate lies in.
pub fn Grid.index_at(self, coordinate: Int) -> Int { coordinate.floor_div(@cell_size) }

// Returns a cell's south-west corner.
pub fn Grid.corner(self, row: Int, column: Int) -> Point {
  Point { x: column * @cell_size, y: row * @cell_size }
}

// One side of a shape. It crosses the centre lines of the rows in `first_row..end_row`.
pub type Edge {
  pub readonly south: Point,
  pub readonly north: Point,
  pub readonly first_row: Int,
  pub readonly end_row: Int,
}
  claim if @first_row < @end_row { @south.y < @north.y }

// Whether an edge's rows are those whose centre lines it crosses on this grid.
pub spec fn Grid.has_edge(self, edge: Edge) -> Bool {
  (2 * edge.first_row - 1) * @cell_size < 2 * edge.south.y <= (2 * edge.first_row + 1) * @cell_size
    and (2 * edge.end_row - 1) * @cell_size
      < 2 * edge.north.y
      <= (2 * edge.end_row + 1) * @cell_size
}

pub fn Grid.edge(self, a: Point, b: Point) -> Edge {
  claim every row: Int {
    result.crosses(row) == (2 * min(a.y, b.y) <= (2 * row + 1) * @cell_size < 2 * max(a.y, b.y))
  }

  claim result.first_row == min(@first_index_from(a.y), @first_index_from(b.y))
  claim result.end_row == max(@first_index_from(a.y), @first_index_from(b.y))
  claim every row: Int {
    every column: Int {
      @meets_going_west(a, b, row, column)
        == (result.crosses(row) and @is_east_of(result, row, column))
    }
  }

  (south, north) = if a.y <= b.y { (a, b) } else { (b, a) }
  Edge { south, north, first_row: @first_index_from(south.y), end_row: @first_index_from(north.y) }
}

pub fn Edge.crosses(self, row: Int) -> Bool { @first_row <= row < @end_row }

pub spec fn Edge.is_centred_on(self, point: Point) -> Bool {
  @south.x + @north.x == 2 * point.x and @south.y + @north.y == 2 * point.y
}

pub spec fn Edge.is_a_point(self) -> Bool { @south == @north }

// Whether a cell's centre is on the edge's line, or east of it.
pub spec fn Grid.is_east_of(self, edge: Edge, row: Int, column: Int) -> Bool {
  ((2 * column + 1) * @cell_size - 2 * edge.south.x) * (edge.north.y - edge.south.y)
    >= ((2 * row + 1) * @cell_size - 2 * edge.south.y) * (edge.north.x - edge.south.x)
}

// Whether a line that goes due west from a cell's centre meets the side between two points. The
// side includes its southern end and not its northern one.
pub spec fn Grid.meets_going_west(self, a: Point, b: Point, row: Int, column: Int) -> Bool {
  opaque
  (x, y) = ((2 * column + 1) * @cell_size, (2 * row + 1) * @cell_size)
  (south, north) = if a.y <= b.y { (a, b) } else { (b, a) }
  2 * south.y <= y < 2 * north.y
    and (x - 2 * south.x) * (north.y - south.y) >= (y - 2 * south.y) * (north.x - south.x)
}

// Returns the first column of a row whose centre is on the edge or east of it.
pub fn Grid.crossing(self, edge: Edge, row: Int) -> Int {
  require edge.crosses(row)
  claim every column: Int { @is_east_of(edge, row, column) == (column >= result) }

  run = i128(edge.north.x - edge.south.x)
  rise = i128(edge.north.y - edge.south.y)

  // These lengths are doubled, since a centre may lie on half a millimetre.
  climbed = (2 * row + 1) * @cell_size - 2 * edge.south.y
  past_first_centre = (2 * edge.south.x - @cell_size) * rise + climbed * run
  Int(-(-past_first_centre).floor_div(2 * @cell_size * rise))
}
