import ./samples { at, metre_grid }

// Finds the patches in a picture that has north at the top. Each of its words is one run, and a
// `?` is a cell that's unknown.
fn patches_in(picture: [Str]) -> List<Patch> {
  var runs = List<MissedRun>()
  for row, line in picture.reversed() {
    var from = 0
    for word in line.split(' ') {
      span = Span { row, from, to: from + word.size }
      if word.size > 0 { runs.push(MissedRun { span, unknown: word.count("?") }) }
      from = span.to + 1
    }
  }

  find(metre_grid, runs)
}

fn sizes_in(picture: [Str]) -> List<Int> { patches_in(picture).map(patch => patch.cells) }

test "nothing missed is no patch" { expect patches_in([]).is_empty() }

test "a patch has its counts, its box and its cells" {
  expect patches_in(["  #", " #??", "  #"]) == [
    Patch {
      cells: 5,
      unknown: 2,
      south_west: at(1, 0),
      north_east: at(4, 3),
      spans: [
        Span { row: 0, from: 2, to: 3 },
        Span { row: 1, from: 1, to: 4 },
        Span { row: 2, from: 2, to: 3 },
      ],
    },
  ]
}

test "cells that only meet at a corner, or have a row between them, are apart" {
  expect sizes_in(["## ###", "  #", "", "  ####"]) == [4, 3, 2, 1]
}

test "arms that join further north or south are one patch" {
  expect sizes_in(["#####", "# # #", "# # #"]) == [11]
  expect sizes_in(["# # #", "# # #", "#####"]) == [11]
}

test "an island is apart from the ring around it" {
  expect sizes_in(["#####", "#   #", "# # #", "#   #", "#####"]) == [16, 1]
}
