import ./samples { at, field, metre_grid, rectangle }

test "neighbours may share a boundary" {
  layout = Layout(metre_grid, [field(rectangle(2, 0, 5, 2)), field(rectangle(0, 0, 2, 1))])
  expect layout.plots == [
    Plot { field: 1, span: Span { row: 0, from: 0, to: 2 } },
    Plot { field: 0, span: Span { row: 0, from: 2, to: 5 } },
    Plot { field: 0, span: Span { row: 1, from: 2, to: 5 } },
  ]
}

test "a shared cell is in neither field, even if that cuts a plot in two" {
  layout = Layout(metre_grid, [field(rectangle(0, 0, 30, 1)), field(rectangle(4, 0, 5, 20))])
  expect layout.plots[..3] == [
    Plot { field: 0, span: Span { row: 0, from: 0, to: 4 } },
    Plot { field: 0, span: Span { row: 0, from: 5, to: 30 } },
    Plot { field: 1, span: Span { row: 1, from: 4, to: 5 } },
  ]
  expect layout.shared_cells == [1, 1] and not layout.has(at(4, 0))
}

test "one shared cell is too many for a field of sixteen" {
  fields = [rectangle(3, 3, 9, 9), rectangle(20, 0, 22, 9), rectangle(0, 0, 4, 4)]
  expect Layout(metre_grid, fields.map(corners => field(corners))) fails :overlap(0, 2, _)
  expect "{BadFields.overlap(0, 2, at(3, 3))}"
    == "fields[0] and fields[2] overlap near (3000, 3000)"
}

test "a field that's listed twice is refused" {
  meadow = field(rectangle(0, 0, 4, 4))
  expect Layout(metre_grid, [meadow, meadow]) fails :overlap(0, 1, Point { x: 0, y: 0 })
}

test "a field may lie in another's hole" {
  island = field(rectangle(1, 1, 2, 2))
  around = Field { ..field(rectangle(0, 0, 3, 3)), holes: [island.boundary] }
  expect Layout(metre_grid, [around, island]).plots.map(plot => plot.field) == [0, 0, 1, 0, 0]
}

test "a boundary that was given in metres is refused" {
  tiny = field([Point { x: 0, y: 0 }, Point { x: 200, y: 0 }, Point { x: 200, y: 300 }])
  expect Layout(metre_grid, [field(rectangle(5, 5, 9, 9)), tiny]) fails :no_cells(1)
}

test "a point is in a field if its cell is" {
  layout = Layout(metre_grid, [field(rectangle(-2, -2, 0, 1)), field(rectangle(2, 0, 3, 1))])
  (x, y) = (each(-3..4), each(-3..3))
  expect layout.has(at(x, y)) == ((-2 <= x < 0 and -2 <= y < 1) or (x == 2 and y == 0))
}
