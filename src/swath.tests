import ./samples { at, lowered, metre_grid, raised }
import ./stamps { Timing }
import ./track { TrackRules }

fn swept(fixes: [Fix], width: Length) -> List<Shape> {
  shapes(metre_grid, fixes, track.moves(fixes, Timing {}, TrackRules {}), width)
}

// Draws how many shapes hold each cell, with the origin at the bottom left.
fn drawn(found: [Shape], columns: Int, rows: Int) -> List<Text> {
  List.filled_by(rows, line => {
    row = rows - 1 - line
    spans = found
      .filter(shape => shape.first_row <= row < shape.end_row)
      .map(shape => shape.span(metre_grid, row))
    List
      .filled_by(columns, column => {
        count = spans.count(span => span.from <= column < span.to)
        if count == 0 { "." } else { "{count}" }
      })
      .join("")
  })
}

test "a straight pass has square ends, and its moves share no cell" {
  fixes = [lowered(0, at(1, 2)), lowered(1, at(3, 2)), lowered(2, at(6, 2))]
  expect drawn(swept(fixes, 2000), 7, 4) == [".......", ".11111.", ".11111.", "......."]
}

test "the outside of a bend is filled, whichever way it turns" {
  corners = [at(0, 3), at(4, 3), at(4, 7)]
  way = each(copy corners[..], corners.reversed())
  fixes = List.filled_by(3, second => lowered(second, way[second]))
  expect drawn(swept(fixes, 5800), 8, 7) == [
    ".111111.",
    "1222111.",
    "1222111.",
    "1222111.",
    "111111..",
    "11111...",
    "1111....",
  ]
}

test "a bend is swept at the moment between its two moves" {
  found = swept([lowered(0, at(0, 0)), lowered(1, at(4, 0)), lowered(2, at(4, 3))], 2000)
  expect found.map(shape => shape.mark) == [
    :work(Reading { start: 2003, end: 6003 }),
    :work(Reading { start: 6003, end: 6003 }),
    :work(Reading { start: 6003, end: 9003 }),
  ]
}

test "backing up sweeps nothing beyond the turning point, and starts a new pass" {
  found = swept([lowered(0, at(0, 1)), lowered(1, at(4, 1)), lowered(2, at(2, 1))], 2000)
  expect drawn(found, 6, 2) == ["1122..", "1122.."]
  expect found.map(shape => shape.mark)
    == [:work(Reading { start: 2003, end: 6003 }), :work(Reading { start: 8006, end: 10_006 })]
}

test "travel sweeps nothing, and a gap is marked as one" {
  fixes = [raised(0, at(0, 1)), lowered(1, at(2, 1)), lowered(99, at(4, 1)), lowered(999, at(4, 1))]
  expect drawn(swept(fixes, 2000), 5, 2) == ["..11.", "..11."]
  expect swept(fixes, 2000).map(shape => shape.mark) == [:gap]
}

test "a slanting shape's columns are those of just the rows that are asked about" {
  [shape] = swept([lowered(0, at(0, 0)), lowered(99, at(50, 50))], 2000) else panic("it's one gap")
  expect shape.columns_in(metre_grid, 10, 20) == Columns { from: 9, to: 21 }

  beyond = shape.columns_in(metre_grid, 60, 70)
  expect beyond.from >= beyond.to
}
