type Near = Int where -40 <= it <= 40
type SmallCell = Int where 1 <= it <= 7

test "a centre that's exactly on a coordinate counts as beyond it" {
  grid = Grid { cell_size: 100 }
  expect [-51, -50, -49, 0, 50, 51].map(x => grid.first_index_from(x)) == [-1, -1, 0, 0, 0, 1]
}

test "a cell holds its south-west corner" {
  grid = Grid { cell_size: 100 }
  expect [-101, -100, -1, 0, 99, 100].map(x => grid.index_at(x)) == [-2, -1, -1, 0, 0, 1]
  expect grid.corner(-2, 3) == Point { x: 300, y: -200 }
}

test "an edge that runs due east crosses no row" {
  edge = Grid { cell_size: 100 }.edge(Point { x: 0, y: 50 }, Point { x: 900, y: 50 })
  expect edge.first_row == edge.end_row
}

test "a crossing is the first centre that isn't west of the edge" (
  ends: [Near; 4],
  cell_size: SmallCell,
) {
  grid = Grid { cell_size }
  edge = grid.edge(Point { x: ends[0], y: ends[1] }, Point { x: ends[2], y: ends[3] })
  for row in edge.first_row..edge.end_row {
    column = grid.crossing(edge, row)
    expect is_west(edge, (2 * column - 1) * cell_size, (2 * row + 1) * cell_size)
    expect not is_west(edge, (2 * column + 1) * cell_size, (2 * row + 1) * cell_size)
  }
}

fn is_west(edge: Edge, twice_x: Int, twice_y: Int) -> Bool {
  (twice_x - 2 * edge.south.x) * (edge.north.y - edge.south.y)
    < (twice_y - 2 * edge.south.y) * (edge.north.x - edge.south.x)
}

test "an edge across the whole map is still exact" {
  grid = Grid { cell_size: 1 }
  far = max_coordinate
  edge = grid.edge(Point { x: -far, y: -far }, Point { x: far, y: far })
  row = each(-far, 0, far - 1)
  expect grid.crossing(edge, row) == row
}
