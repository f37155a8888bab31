import random
import ./samples { at, metre_grid, spans_in }

fn ends_in(picture: [Text]) -> (Point, Point) {
  found = furthest_apart(metre_grid, spans_in(picture))
  (found.first, found.second)
}

test "a lone cell is both ends" { expect ends_in([" #", ""]) == (at(1, 1), at(1, 1)) }

test "the southern end comes first, or in one row the western" {
  expect ends_in(["##", " ##"]) == (at(2, 0), at(0, 1))
  expect ends_in(["####"]) == (at(0, 0), at(3, 0))
  expect ends_in(["#", "#", "#"]) == (at(0, 0), at(0, 2))
}

test "a tie goes by the first cell, and then by the second" {
  expect ends_in(["###", "###"]) == (at(0, 0), at(2, 1))
  expect ends_in([" #", "###", " #"]) == (at(1, 0), at(1, 2))
  expect ends_in(["###", " #", " #"]) == (at(1, 0), at(0, 2))
}

test "it agrees with trying every pair of cells" (seed: Int) {
  var rng = random.new(seed)
  (size, odds) = (1 + rng.below(12), 2 + rng.below(6))
  var picture = List<Text>.filled(size, ""), cells = List<Point>()
  for row in 0..size {
    for column in 0..size {
      is_missed = rng.below(odds) == 0
      picture[size - 1 - row].add(if is_missed { "#" } else { " " })
      if is_missed { cells.push(at(column, row)) }
    }
  }

  start = cells.first() else return
  var best = (start, start)
  for index, first in cells {
    for second in cells[index..] {
      if first.squared_distance(second) > best.0.squared_distance(best.1) { best = (first, second) }
    }
  }

  expect ends_in(picture) == best
}

fn length_to(x: Int, y: Int) -> Int { Ends { first: at(0, 0), second: Point { x, y } }.length() }

test "a length is to the nearest millimetre, even when it's very nearly half way" {
  expect [length_to(0, 0), length_to(1, 1), length_to(-2, 2), length_to(3, 4)] == [0, 1, 3, 5]

  // These are a hair under x and a half, and a hair over it.
  y = each(10, 10_000, 400_001)
  expect length_to(y * y, y) == y * y
  expect length_to(y * y - 1, y) == y * y
}
