// Turns moves into the shapes that the machine's width swept. The machine is a straight bar,
// centred on the track and square to it.

part proofs/rounding, proofs/shapes

import ./grid { Edge, Grid, Length, Point, Position, nearest }
import ./ground
import ./spans { Columns, Span }
import ./track { Fix, Move }

// The part of the job in which a shape was swept, as two readings of an odometer in millimetres.
// It jumps ahead by more than `longest_bend` whenever a new pass starts.
pub data Reading { start: Int, end: Int }

// On the inside of a bend, the machine drives at most its own width between passing over a cell
// twice. Rounding its tips and the readings can make that seem 2 mm more.
fn longest_bend(width: Length) -> Int { width + 2 }

// What sweeping a shape says about its cells.
pub type Mark = work(Reading) | gap

// A convex shape, which may have cells in the rows `first_row..end_row`.
pub type Shape {
  edges: [Edge; 4],
  pub readonly first_row: Int,
  pub readonly end_row: Int,
  pub readonly mark: Mark,
}

fn Shape.new(grid: Grid, corners: [Point; 4], mark: Mark) -> Shape {
  claim result.mark == mark
  claim every from: Point {
    every to: Point {
      every width: Int {
        if every corner in corners {
          ground.is_near(corner, from, width) or ground.is_near(corner, to, width)
        } {
          result.is_near(grid, from, to, width)
        }
      }
    }
  }

  claim every row: Int {
    every column: Int {
      if ground.is_inside(grid, row, column, corners) { result.covers(grid, row, column) }
    }
  }

  [a, b, c, d] = corners
  shape = Shape {
    edges: [grid.edge(a, b), grid.edge(b, c), grid.edge(c, d), grid.edge(d, a)],
    first_row: grid.first_index_from(min(min(a.y, b.y), min(c.y, d.y))),
    end_row: grid.first_index_from(max(max(a.y, b.y), max(c.y, d.y))),
    mark,
  }

  prove every row: Int {
    every column: Int {
      if ground.is_inside(grid, row, column, corners) { shape.covers(grid, row, column) }
    }
  } by {
    covers_what_is_inside(shape, grid, row, column, corners)
  }

  shape
}

// Whether a cell's centre lies between two of the shape's sides.
pub spec fn Shape.covers(self, grid: Grid, row: Int, column: Int) -> Bool {
  opaque
  @first_row <= row < @end_row
    and (any edge in @edges { edge.crosses(row) and grid.is_east_of(edge, row, column) })
    and (any edge in @edges { edge.crosses(row) and not grid.is_east_of(edge, row, column) })
}

// Whether some shape of work covers a cell. It doesn't matter how many do, or what else does.
pub spec fn is_worked(grid: Grid, shapes: [Shape], row: Int, column: Int) -> Bool {
  any shape in shapes { shape.mark is :work(_) and shape.covers(grid, row, column) }
}

// Whether the shape of some gap covers a cell.
pub spec fn is_along_a_gap(grid: Grid, shapes: [Shape], row: Int, column: Int) -> Bool {
  any shape in shapes { shape.mark is :gap and shape.covers(grid, row, column) }
}

// Whether each of the shape's corners is at most half of `width` from one of two points.
pub spec fn Shape.is_near(self, grid: Grid, from: Point, to: Point, width: Int) -> Bool {
  opaque
  every edge in @edges { ground.ends_are_near(grid, edge, from, to, width) }
}

// Whether the shape covers every cell that a machine passes well over between two points.
pub spec fn Shape.sweeps(self, grid: Grid, from: Point, to: Point, width: Int) -> Bool {
  opaque
  every row: Int {
    every column: Int {
      if ground.is_well_under(grid, row, column, from, to, width) { @covers(grid, row, column) }
    }
  }
}

// Returns the shape's cells in one of its rows.
pub fn Shape.span(self, grid: Grid, row: Int) -> Span {
  claim result.row == row
  require @first_row <= row < @end_row
  claim every column: Int {
    (result.from <= column < result.to) == @covers(grid, row, column)
  }

  var from = Int.max_value(), to = Int.min_value()
  for edge in @edges {
    if edge.crosses(row) {
      column = grid.crossing(edge, row)
      (from, to) = (min(from, column), max(to, column))
    }
  }

  Span { row, from, to }
}

// Returns columns that hold all of the shape's cells in some rows.
pub fn Shape.columns_in(self, grid: Grid, first_row: Int, end_row: Int) -> Columns {
  claim every row in first_row..end_row {
    every column: Int {
      if @covers(grid, row, column) { result.from <= column < result.to }
    }
  }

  var from = Int.max_value(), to = Int.min_value()
  for at, edge in @edges {
    invariant every done in @edges[..at] {
      every row in first_row..end_row {
        every column: Int {
          if done.crosses(row) {
            if grid.is_east_of(done, row, column) { from <= column } else { column < to }
          }
        }
      }
    }

    (south, north) = (max(first_row, edge.first_row), min(end_row, edge.end_row) - 1)
    if south <= north {
      (a, b) = (grid.crossing(edge, south), grid.crossing(edge, north))

      // An edge is straight, so it crosses the rows in between no further out than these two.
      prove every row in south..=north {
        every column: Int {
          if grid.is_east_of(edge, row, column) { min(a, b) <= column } else { column < max(a, b) }
        }
      }

      (from, to) = (min(from, min(a, b)), max(to, max(a, b)))
    }
  }

  Columns { from, to }
}

// Of some cells that both this shape and a later one cover, returns how many the later one covers
// on another pass, and not just on the inside of a bend.
pub fn Shape.repeated_by(self, later: Shape, grid: Grid, cells: Span, width: Length) -> Int {
  proved require cells.from <= cells.to
  claim 0 <= result <= cells.to - cells.from

  (:work(first), :work(second)) = (@mark, later.mark) else return 0

  // Nearly always, it doesn't matter where in the shapes a cell is.
  if second.start - first.end > longest_bend(width) { return cells.size() }
  if second.end - first.start <= longest_bend(width) { return 0 }

  var count = 0
  for column in cells.from..cells.to {
    passed = @reading_at(first, grid, cells.row, column)
    passed_again = later.reading_at(second, grid, cells.row, column)
    count += Int(passed_again - passed > longest_bend(width))
  }

  count
}

// Returns the odometer's reading as the machine passed over the centre of one of the shape's cells.
fn Shape.reading_at(self, reading: Reading, grid: Grid, row: Int, column: Int) -> Int {
  if reading.start == reading.end { return reading.start }

  // A rectangle's ends are centred on its move's. These points are doubled, as a centre has to be.
  (from, to) = (@edges[0].south.plus(@edges[0].north), @edges[2].south.plus(@edges[2].north))
  centre = grid.corner(2 * row + 1, 2 * column + 1)
  way = to.minus(from)
  along = nearest(F64(centre.minus(from).dot(way)) / (2.0 * way.length()))

  // The tips are rounded, so a centre may lie a hair beyond either end.
  (reading.start + along).clamp(reading.start, reading.end)
}

// The machine's way along one move. `left` leads from its middle to its left tip.
type Stroke { from: Point, to: Point, left: Point }

spec fn Stroke.has_width(self, width: Int) -> Bool { ground.is_half_of(@left, @from, @to, width) }

fn Stroke.new(from: Position, to: Position, width: Length) -> Stroke {
  require from != to
  claim result.from == from and result.to == to and result.has_width(width)

  way = to.minus(from)
  scale = F64(width) / (2.0 * way.length())
  (east, north) = (F64(-way.y) * scale, F64(way.x) * scale)
  proof exact_tip(way.x, way.y, width)

  left = Point { x: nearest(east), y: nearest(north) }

  // A machine is at most a kilometre wide.
  prove east.abs() <= 500_001.0 and north.abs() <= 500_001.0
  proof rounding_keeps_the_width(east, north, left.x, left.y, width)
  proof rounding_keeps_it_square(east, north, left.x, left.y, way.x, way.y)
  Stroke { from, to, left }
}

fn Stroke.rectangle(self, grid: Grid, mark: Mark) -> Shape {
  claim result.mark == mark and result.follows(@from, @to)
  claim every width: Length {
    if @has_width(width) {
      result.is_near(grid, @from, @to, width + 2) and result.sweeps(grid, @from, @to, width)
    }
  }

  corners = [@from.minus(@left), @from.plus(@left), @to.plus(@left), @to.minus(@left)]
  prove every width: Length {
    if @has_width(width) {
      every corner in corners {
        ground.is_near(corner, @from, width + 2) or ground.is_near(corner, @to, width + 2)
      }
    }
  } by {
    tip_is_near(self, width, corners[0], @from)
    tip_is_near(self, width, corners[1], @from)
    tip_is_near(self, width, corners[2], @to)
    tip_is_near(self, width, corners[3], @to)
  }

  prove every width: Length {
    every row: Int {
      every column: Int {
        if @has_width(width) and ground.is_well_under(grid, row, column, @from, @to, width) {
          ground.is_inside(grid, row, column, corners)
        }
      }
    }
  } by {
    ground.well_under_is_inside(grid, row, column, @from, @to, @left, width, corners)
  }

  Shape(grid, corners, mark)
}

// A turn of more than a right angle at one fix means that the machine backed up.
fn Stroke.is_reversed_by(self, next: Stroke) -> Bool {
  @to.minus(@from).dot(next.to.minus(next.from)) < 0
}

// Returns the triangle that two strokes leave open on the outside of the bend between them.
fn Stroke.bend_into(self, next: Stroke, grid: Grid, mark: Mark) -> Shape {
  claim result.mark == mark and result.follows(@to, next.to)
  claim every width: Length {
    if @has_width(width) and next.has_width(width) { result.is_near(grid, @to, next.to, width + 2) }
  }

  corners = if @left.cross(next.left) > 0 {
    [@to, @to, @to.minus(@left), @to.minus(next.left)]
  } else {
    [@to, @to, @to.plus(@left), @to.plus(next.left)]
  }

  prove every width: Length {
    if @has_width(width) and next.has_width(width) {
      every corner in corners { ground.is_near(corner, @to, width + 2) }
    }
  } by {
    tip_is_near(self, width, corners[2], @to)  // The tip as the machine enters the bend.
    tip_is_near(next, width, corners[3], @to)  // The same tip as it leaves.
  }

  Shape(grid, corners, mark)
}

// Whether a shape is a rectangle from one point to the other, or a triangle with its tip at the
// first.
spec fn Shape.follows(self, from: Point, to: Point) -> Bool {
  @edges[0].is_centred_on(from) and (@edges[2].is_centred_on(to) or @edges[0].is_a_point())
}

// Rounding may put each of the machine's tips up to a millimetre further out.
pub spec fn is_from_work(
  shape: Shape,
  grid: Grid,
  track: [Fix],
  moves: [Move],
  width: Int,
) -> Bool {
  any move in moves {
    move.activity is :work
      and move.from < move.to < track.size
      and shape.follows(track[move.from].position, track[move.to].position)
      and shape.is_near(grid, track[move.from].position, track[move.to].position, width + 2)
  }
}

// Whether a move of work has a shape of work all along it, or a gap has a gap's shape.
pub spec fn is_swept(move: Move, shapes: [Shape], grid: Grid, track: [Fix], width: Int) -> Bool {
  if not (move.from < move.to < track.size) { return false }
  (from, to) = (track[move.from].position, track[move.to].position)
  move.activity is :travel or from == to or any shape in shapes {
    (shape.mark is :gap) == (move.activity is :gap) and shape.sweeps(grid, from, to, width)
  }
}

// Returns the shapes that were worked, and a rectangle along each gap.
pub fn shapes(grid: Grid, track: [Fix], moves: [Move], width: Length) -> List<Shape> {
  proved require every move in moves { move.from < move.to < track.size }

  // **Gaps.** Only a move of work gives a shape of work, and it's no wider than the machine.
  claim every shape in result {
    if shape.mark is :work(_) { is_from_work(shape, grid, track, moves, width) }
  }

  // No move is left out, and none is narrower than the machine.
  claim every move in moves { is_swept(move, result, grid, track, width) }

  var found = List<Shape>(), odometer = 0

  // The last stroke that was worked, and the index of the fix at which it ended.
  var previous: (Stroke, Size)? = none
  for move in moves {
    invariant if previous is some((last, end)) {
      end < track.size and last.to == track[end].position and last.has_width(width)
    }

    (from, to) = (track[move.from].position, track[move.to].position)
    if move.activity is :travel or from == to { continue }

    stroke = Stroke(from, to, width)
    if move.activity is :gap {
      found.push(stroke.rectangle(grid, :gap))
      continue
    }

    if previous is some((last, end)) and end == move.from and not last.is_reversed_by(stroke) {
      reading = Reading { start: odometer, end: odometer }
      found.push(last.bend_into(stroke, grid, :work(reading)))
    } else {
      odometer += longest_bend(width) + 1
    }

    reading = Reading { start: odometer, end: odometer + from.distance(to) }
    found.push(stroke.rectangle(grid, :work(reading)))
    (odometer, previous) = (reading.end, (stroke, move.to))
  }

  found
}
