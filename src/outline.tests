import ./grid { Point }
import ./samples { at, metre_grid, rectangle }

// Draws the six metres east and four north of the origin, with north at the top.
fn drawn(boundary: [Position], holes: [List<Position>]) -> List<Text> {
  spans = spans_inside(metre_grid, boundary, holes)
  [3, 2, 1, 0].map(row => {
    var line = ""
    for column in 0..6 {
      is_inside = spans.any(span => span.row == row and span.from <= column < span.to)
      line.add(if is_inside { "#" } else { "." })
    }

    line
  })
}

test "a boundary may run either way round, and may repeat its first corner" {
  corners = [at(0, 0), at(6, 0), at(6, 4), at(4, 4), at(4, 1), at(1, 1), at(1, 3), at(0, 3)]
  boundary = each(copy corners[..], corners.reversed(), corners[..] + [at(0, 0)])
  expect drawn(boundary, []) == ["....##", "#...##", "#...##", "######"]
}

test "two triangles share out the centres on their common edge" {
  expect drawn([at(0, 0), at(4, 0), at(4, 4)], []) == ["...#..", "..##..", ".###..", "####.."]
  expect drawn([at(0, 0), at(4, 4), at(0, 4)], []) == ["###...", "##....", "#.....", "......"]
}

test "holes that overlap each other or the boundary only ever take cells away" {
  holes = [rectangle(1, 1, 3, 3), rectangle(2, 2, 6, 3)]
  expect drawn(rectangle(0, 0, 5, 4), holes) == ["#####.", "#.....", "#..##.", "#####."]
}

test "a hole that's too thin to hold a centre doesn't split a span" {
  ditch: List<Position> = [at(2, 0), Point { x: 2100, y: 0 }, at(2, 1)]
  expect spans_inside(metre_grid, rectangle(-1, 0, 4, 1), [ditch])
    == [Span { row: 0, from: -1, to: 4 }]
}

test "fewer than three corners enclose nothing" {
  corners = [at(0, 0), at(3, 4)]
  expect spans_inside(metre_grid, corners[..each(0..=2)], []).is_empty()
}
