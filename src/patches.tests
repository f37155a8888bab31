import ./samples { at, metre_grid, spans_in }

// Finds the patches in a picture, in which a `?` is a cell that lies along a gap.
fn patches_in(picture: [Text]) -> List<Patch> {
  find(metre_grid, spans_in(picture), spans_in(picture.map(line => line.replace("#", " "))))
}

fn sizes_in(picture: [Text]) -> List<Int> { patches_in(picture).map(patch => patch.cells) }

test "nothing missed is no patch" { expect patches_in([]).is_empty() }

test "a patch has its counts, its box and its cells" {
  expect patches_in(["  #", " #??", "  #"]) == [
    Patch {
      cells: 5,
      unknown: 2,
      south_west: at(1, 0),
      north_east: at(4, 3),
      spans: [
        Span { row: 0, from: 2, to: 3 },
        Span { row: 1, from: 1, to: 4 },
        Span { row: 2, from: 2, to: 3 },
      ],
    },
  ]
}

test "cells that only meet at a corner, or have a row between them, are apart" {
  expect sizes_in(["## ###", "  #", "", "  ####"]) == [4, 3, 2, 1]
}

test "arms that join further north or south are one patch" {
  expect sizes_in(["#####", "# # #", "# # #"]) == [11]
  expect sizes_in(["# # #", "# # #", "#####"]) == [11]
}

test "an island is apart from the ring around it" {
  expect sizes_in(["#####", "#   #", "# # #", "#   #", "#####"]) == [16, 1]
}
