// Finds the two ends of some missed ground, for a member to drive between.

import ./grid { Grid, Point }
import ./spans { Span }

// The south-west corners of two cells. The first is the southern, or in one row the western.
pub data Ends { first: Point, second: Point }

// Returns the two cells that are furthest apart, and of the pairs that tie, the one that comes
// first. The spans have to be in order.
pub fn furthest_apart(grid: Grid, spans: [Span]) -> Ends {
  require spans.size > 0

  start = grid.corner(spans[0].row, spans[0].from)
  var best = Ends { first: start, second: start }

  // Such a pair always has one corner of the convex hull's western side, and one of its eastern.
  // A hull has few corners: a circle that's 10,000 cells across has about a thousand.
  var western = List<Point>(), eastern = List<Point>()
  for span in spans {
    add_corner(edit western, grid.corner(span.row, span.from), -1)
    add_corner(edit eastern, grid.corner(span.row, span.to - 1), 1)
  }

  for west in western {
    for east in eastern {
      pair = Ends.between(west, east)
      if pair.rank() < best.rank() { best = pair }
    }
  }

  best
}

// Extends one side of a hull, which goes north and only turns left (1) or only right (-1).
fn add_corner(edit side: List<Point>, corner: Point, turn: Int) {
  while side.size >= 2 {
    (before, last) = (side[side.size - 2], side[side.size - 1])
    if last.minus(before).cross(corner.minus(last)).sign() == turn { break }
    _ = side.pop()
  }

  side.push(corner)
}

fn Ends.between(a: Point, b: Point) -> Ends {
  if (a.y, a.x) <= (b.y, b.x) { Ends { first: a, second: b } } else { Ends { first: b, second: a } }
}

fn Ends.rank(self) -> (i128, Int, Int, Int, Int) {
  (-@first.squared_distance(@second), @first.y, @first.x, @second.y, @second.x)
}

// Whether their distance is within half a millimetre of a length.
pub spec fn Ends.are_apart_by(self, length: Int) -> Bool {
  opaque
  (east, north) = (2 * (@second.x - @first.x), 2 * (@second.y - @first.y))
  (least, most) = (max(2 * length - 1, 0), 2 * length + 1)
  length >= 0 and least * least <= east * east + north * north <= most * most
}

// Returns their distance to the nearest millimetre.
pub fn Ends.length(self) -> Int {
  claim @are_apart_by(result)

  squared = @first.squared_distance(@second)

  // Beyond 30 km or so, a float's square root may round the wrong way.
  var length: Size = @first.distance(@second)
  while length > 0 and i128(length) * (length - 1) >= squared { length -= 1 }
  while i128(length) * (length + 1) < squared {
    invariant length == 0 or length * (length - 1) < squared

    length += 1
  }

  length
}
