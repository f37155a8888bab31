// The map's grid of square cells. A cell belongs to a shape if its centre does. A centre that's
// exactly on an outline goes to the shape on its east, or on its north if the outline runs due
// east, so shapes that share an edge neither share a cell nor lose one.

// A place on a flat map, in millimetres east (x) and north (y) of the map's origin.
pub data Point { x: Int, y: Int }

pub fn Point.squared_distance(self, other: Point) -> i128 {
  (east, north) = (i128(other.x) - @x, i128(other.y) - @y)
  east * east + north * north
}

pub fn Point.plus(self, other: Point) -> Point { Point { x: @x + other.x, y: @y + other.y } }
pub fn Point.minus(self, other: Point) -> Point { Point { x: @x - other.x, y: @y - other.y } }
pub fn Point.dot(self, other: Point) -> i128 { i128(@x) * other.x + i128(@y) * other.y }
pub fn Point.cross(self, other: Point) -> i128 { i128(@x) * other.y - i128(@y) * other.x }
pub fn Point.length(self) -> F64 { (F64(@x) * F64(@x) + F64(@y) * F64(@y)).sqrt() }

// Returns the distance to the nearest millimetre.
pub fn Point.distance(self, other: Point) -> Int { nearest(other.minus(self).length()) }

pub fn nearest(millimetres: F64) -> Int {
  claim if millimetres.abs() <= 500_001.0 {
    (F64(result) - millimetres).abs() <= 0.501 and -600_000 <= result <= 600_000
  }

  millimetres.round().to_int() else panic("a length on the map fits in an Int")
}

// 100,000 km is beyond any map of the Earth, and keeps the arithmetic exact.
const max_coordinate = 100_000_000_000

// A point that a caller gives.
pub type Position = Point
  where -max_coordinate <= it.x <= max_coordinate and -max_coordinate <= it.y <= max_coordinate

// A length in millimetres, of up to a kilometre.
pub type Length = Int where 1 <= it <= 1_000_000

// The cells of one row, from column `from` up to but not including column `to`. The cell in row r
// and column c has its south-west corner at x = c × cell size, y = r × cell size.
pub data Span { row: Int, from: Int, to: Int }

pub fn Span.size(self) -> Int { @to - @from }

pub spec fn Span.has(self, row: Int, column: Int) -> Bool { @row == row and @from <= column < @to }

pub spec fn Span.is_part_of(self, whole: Span) -> Bool {
  @row == whole.row and whole.from <= @from <= @to <= whole.to
}

// Whether all of this span comes before the other, going row by row from the south-west.
pub fn Span.is_before(self, other: Span) -> Bool {
  @row < other.row or (@row == other.row and @to <= other.from)
}

pub spec fn has_cell(spans: [Span], row: Int, column: Int) -> Bool {
  any span in spans { span.has(row, column) }
}

pub spec fn cells_in(spans: [Span]) -> Int { spans.sum(span => span.to - span.from) }

// Whether each span has some cells, and all of them come before those of the spans after it.
pub spec fn are_in_order(spans: [Span]) -> Bool {
  (every span in spans { span.from < span.to }) and every j in 0..spans.size {
    every i in 0..j { spans[i].is_before(spans[j]) }
  }
}

// Whether this span comes before the other, and they aren't side by side.
pub spec fn Span.stops_short_of(self, other: Span) -> Bool {
  @row < other.row or (@row == other.row and @to < other.from)
}

// Whether the spans are in order, and no two of them could be joined into one.
pub spec fn are_separate(spans: [Span]) -> Bool {
  (every span in spans { span.from < span.to }) and every j in 0..spans.size {
    every i in 0..j { spans[i].stops_short_of(spans[j]) }
  }
}

pub spec fn start_by(spans: [Span], row: Int, column: Int) -> Bool {
  every span in spans { span.row < row or (span.row == row and span.from <= column) }
}

// Adds a span that starts no earlier than the others, and joins it to the last if they meet.
pub fn add_span(edit spans: List<Span>, span: Span) {
  proved require span.from < span.to, are_separate(spans), start_by(spans, span.row, span.from)
  claim are_separate(spans) and start_by(spans, span.row, span.from)
  claim every row: Int {
    every column: Int {
      has_cell(spans, row, column) == (has_cell(old spans, row, column) or span.has(row, column))
    }
  }

  if edit spans.last() is some(last) and last.row == span.row and span.from <= last.to {
    last.to = max(last.to, span.to)
  } else {
    spans.push(span)
  }
}

// Returns those of the spans' cells that aren't in some others.
pub fn without(spans: [Span], others: [Span]) -> List<Span> {
  proved require are_separate(spans), are_separate(others)
  claim are_separate(result)
  claim every row: Int {
    every column: Int {
      has_cell(result, row, column)
        == (has_cell(spans, row, column) and not has_cell(others, row, column))
    }
  }

  var left = List<Span>()
  for span in spans { add_uncovered(edit left, span, others) }

  left
}

fn add_uncovered(edit left: List<Span>, span: Span, others: [Span]) {
  proved require span.from < span.to, are_separate(others), are_separate(left)
  proved require every one in left { one.stops_short_of(span) }
  claim are_separate(left)
  claim every one in left {
    one.row < span.row or (one.row == span.row and one.to <= span.to)
  }

  claim every row: Int {
    every column: Int {
      has_cell(left, row, column)
        == (has_cell(old left, row, column)
          or (span.has(row, column) and not has_cell(others, row, column)))
    }
  }

  var from = span.from
  meeting = span.meeting(others)
  for at, other in meeting {
    invariant from == if at == 0 { span.from } else { meeting[at - 1].to }
    invariant are_separate(left) and every one in left {
      one.stops_short_of(Span { ..span, from }) and (one.row < span.row or one.to <= span.to)
    }

    invariant every row: Int {
      every column: Int {
        has_cell(left, row, column)
          == (has_cell(old left, row, column)
            or (span.has(row, column) and column < from and not has_cell(meeting, row, column)))
      }
    }

    if from < other.from { left.push(Span { ..span, from, to: other.from }) }
    from = other.to
  }

  if from < span.to { left.push(Span { ..span, from }) }
}

// Whether this span, which may be empty, shares a cell with one of some others.
pub fn Span.meets(self, spans: [Span]) -> Bool {
  proved require are_separate(spans)
  claim result == any one in spans { one.row == @row and max(one.from, @from) < min(one.to, @to) }

  first = spans.partition_point(one => one.is_before(self))
  @from < @to and first < spans.size and not @is_before(spans[first])
}

// Returns those of some spans that share a cell with this one.
fn Span.meeting(self, spans: [Span]) -> [Span] {
  proved require @from < @to, are_separate(spans)
  claim are_separate(result)
  claim every one in result { one.row == @row and one.from < @to and @from < one.to }
  claim every column in @from..@to {
    has_cell(result, @row, column) == has_cell(spans, @row, column)
  }

  rest = spans[spans.partition_point(one => one.is_before(self))..]
  rest[..rest.find_where(one => @is_before(one)) else rest.size]
}

// How many of a row's cells in `from..to` some spans have.
pub spec fn count_among(spans: [Span], row: Int, from: Int, to: Int) -> Int {
  range_list(from, to).count(column => has_cell(spans, row, column))
}

// Returns how many of a span's cells are in some others.
pub fn Span.cells_among(self, spans: [Span]) -> Int {
  proved require @from < @to, are_separate(spans)
  claim result == count_among(spans, @row, @from, @to)

  var count = 0
  spec var done = @from
  meeting = @meeting(spans)
  for at, other in meeting {
    invariant done == if at == 0 { @from } else { min(@to, meeting[at - 1].to) }
    invariant count == count_among(spans, @row, @from, done)

    (from, to) = (max(@from, other.from), min(@to, other.to))
    proof counts_on(spans, @row, @from, done, from, to)
    count += to - from
    spec done = to
  }

  proof counts_on(spans, @row, @from, done, @to, @to)
  count
}

// Past `done`, the spans have no cell until `from`, and then all of them up to `to`.
proof fn counts_on(spans: [Span], row: Int, first: Int, done: Int, from: Int, to: Int) {
  require first <= done <= from <= to
  require every column in done..to { has_cell(spans, row, column) == (column >= from) }
  claim count_among(spans, row, first, to) == count_among(spans, row, first, done) + to - from

  range_list_join(first, done, from)
  range_list_join(first, from, to)
}

pub data Grid { cell_size: Length }

// Returns the first row or column whose centre is at or beyond a coordinate.
pub fn Grid.first_index_from(self, coordinate: Int) -> Int {
  claim (2 * result - 1) * @cell_size < 2 * coordinate <= (2 * result + 1) * @cell_size

  (2 * coordinate - @cell_size).ceil_div(2 * @cell_size)
}

// Returns the row or column that a coordinate lies in.
pub fn Grid.index_at(self, coordinate: Int) -> Int { coordinate.floor_div(@cell_size) }

// Returns a cell's south-west corner.
pub fn Grid.corner(self, row: Int, column: Int) -> Point {
  Point { x: column * @cell_size, y: row * @cell_size }
}

// One side of a shape. It crosses the centre lines of the rows in `first_row..end_row`.
pub type Edge {
  pub readonly south: Point,
  pub readonly north: Point,
  pub readonly first_row: Int,
  pub readonly end_row: Int,
}
  claim if @first_row < @end_row { @south.y < @north.y }

// Whether an edge's rows are those whose centre lines it crosses on this grid.
pub spec fn Grid.has_edge(self, edge: Edge) -> Bool {
  (2 * edge.first_row - 1) * @cell_size < 2 * edge.south.y <= (2 * edge.first_row + 1) * @cell_size
    and (2 * edge.end_row - 1) * @cell_size
      < 2 * edge.north.y
      <= (2 * edge.end_row + 1) * @cell_size
}

pub fn Grid.edge(self, a: Point, b: Point) -> Edge {
  claim every row: Int {
    result.crosses(row) == (2 * min(a.y, b.y) <= (2 * row + 1) * @cell_size < 2 * max(a.y, b.y))
  }

  claim result.first_row == min(@first_index_from(a.y), @first_index_from(b.y))
  claim result.end_row == max(@first_index_from(a.y), @first_index_from(b.y))
  claim every row: Int {
    every column: Int {
      @meets_going_west(a, b, row, column)
        == (result.crosses(row) and @is_east_of(result, row, column))
    }
  }

  (south, north) = if a.y <= b.y { (a, b) } else { (b, a) }
  Edge { south, north, first_row: @first_index_from(south.y), end_row: @first_index_from(north.y) }
}

pub fn Edge.crosses(self, row: Int) -> Bool { @first_row <= row < @end_row }

pub spec fn Edge.is_centred_on(self, point: Point) -> Bool {
  @south.x + @north.x == 2 * point.x and @south.y + @north.y == 2 * point.y
}

pub spec fn Edge.is_a_point(self) -> Bool { @south == @north }

// Whether a cell's centre is on the edge's line, or east of it.
pub spec fn Grid.is_east_of(self, edge: Edge, row: Int, column: Int) -> Bool {
  ((2 * column + 1) * @cell_size - 2 * edge.south.x) * (edge.north.y - edge.south.y)
    >= ((2 * row + 1) * @cell_size - 2 * edge.south.y) * (edge.north.x - edge.south.x)
}

// Whether a line that goes due west from a cell's centre meets the side between two points. The
// side includes its southern end and not its northern one.
pub spec fn Grid.meets_going_west(self, a: Point, b: Point, row: Int, column: Int) -> Bool {
  opaque
  (x, y) = ((2 * column + 1) * @cell_size, (2 * row + 1) * @cell_size)
  (south, north) = if a.y <= b.y { (a, b) } else { (b, a) }
  2 * south.y <= y < 2 * north.y
    and (x - 2 * south.x) * (north.y - south.y) >= (y - 2 * south.y) * (north.x - south.x)
}

// Returns the first column of a row whose centre is on the edge or east of it.
pub fn Grid.crossing(self, edge: Edge, row: Int) -> Int {
  require edge.crosses(row)
  claim every column: Int { @is_east_of(edge, row, column) == (column >= result) }

  run = i128(edge.north.x - edge.south.x)
  rise = i128(edge.north.y - edge.south.y)

  // These lengths are doubled, since a centre may lie on half a millimetre.
  climbed = (2 * row + 1) * @cell_size - 2 * edge.south.y
  past_first_centre = (2 * edge.south.x - @cell_size) * rise + climbed * run
  Int(-(-past_first_centre).floor_div(2 * @cell_size * rise))
}
