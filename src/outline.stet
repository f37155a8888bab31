// Finds the cells inside a boundary.

import ./grid { Grid, Position, Span }

// Going east along a row, a ring's outline is crossed just before this column.
type Crossing { row: Int, column: Int, ring: Size }

// Returns the cells that are inside the boundary and in none of the holes, from south to north and
// then from west to east. No two of the spans touch within a row.
pub fn spans_inside(grid: Grid, boundary: [Position], holes: [List<Position>]) -> List<Span> {
  claim every span in result { span.from < span.to }

  var crossings = List<Crossing>()
  add_crossings(edit crossings, grid, boundary, 0)
  for index, hole in holes { add_crossings(edit crossings, grid, hole, index + 1) }
  crossings.sort_by(crossing => (crossing.row, crossing.column))

  // A ring crosses each row an even number of times, so every row starts outside all of them.
  var is_in_ring = List.filled(holes.size + 1, false), holes_entered = 0
  var spans = List<Span>(), previous_column = 0
  for crossing in crossings {
    if is_in_ring[0] and holes_entered == 0 and previous_column < crossing.column {
      add_span(edit spans, Span { row: crossing.row, from: previous_column, to: crossing.column })
    }

    is_in_ring[crossing.ring] = not is_in_ring[crossing.ring]
    if crossing.ring > 0 {
      holes_entered += if is_in_ring[crossing.ring] { 1 } else { -1 }
    }

    previous_column = crossing.column
  }

  spans
}

fn add_crossings(edit crossings: List<Crossing>, grid: Grid, corners: [Position], ring: Size) {
  for index, corner in corners {
    edge = grid.edge(corner, corners[(index + 1) % corners.size])
    for row in edge.first_row..edge.end_row {
      crossings.push(Crossing { row, column: grid.crossing(edge, row), ring })
    }
  }
}

fn add_span(edit spans: List<Span>, span: Span) {
  if edit spans.last() is some(last) and last.row == span.row and last.to == span.from {
    last.to = span.to
  } else {
    spans.push(span)
  }
}
