import ./grid { Position }
import ./samples { at, drill, field, lowered, metre_grid, raised, rectangle, spans_in }
import ./swath
import ./stamps { Timing }
import ./track { Fix, TrackRules }

// Measures what a machine that's two metres wide did.
fn covered(boundaries: [List<Position>], fixes: [Fix]) -> List<Coverage> {
  layout = Layout(metre_grid, boundaries.map(boundary => field(boundary)))
  shapes = swath.shapes(metre_grid, fixes, track.moves(fixes, Timing {}, TrackRules {}), 2000)
  measure(layout, shapes, 2000).fields
}

fn cells_of_meadow(fixes: [Fix]) -> Cells { covered([rectangle(0, 0, 10, 6)], fixes)[0].cells }

test "passes that just meet work every cell once" {
  var fixes = List<Fix>()
  drill(edit fixes, [at(0, 1), at(10, 1)])
  drill(edit fixes, [at(10, 3), at(0, 3)])
  drill(edit fixes, [at(0, 5), at(10, 5)])
  expect cells_of_meadow(fixes) == Cells { total: 60, worked: 60 }
}

test "a cell counts once however often it's crossed" {
  var fixes = List<Fix>()
  for _ in 0..each(2, 3, 300) { drill(edit fixes, [at(0, 1), at(10, 1)]) }
  expect cells_of_meadow(fixes) == Cells { total: 60, worked: 20, repeated: 20, missed: 40 }
}

test "the inside of a bend isn't a repeat" {
  var fixes = List<Fix>()
  drill(edit fixes, [at(0, 1), at(4, 1), at(5, 1), at(5, 2), at(5, 6)])
  expect cells_of_meadow(fixes).repeated == 0
}

test "crossing your own pass is a repeat, even without lifting" {
  var fixes = List<Fix>()
  drill(edit fixes, [at(0, 1), at(9, 1), at(9, 5), at(3, 5), at(3, 0)])
  expect cells_of_meadow(fixes).repeated == 4
}

test "a gap's cells are unknown, and stay missed unless another pass works them" {
  var fixes: List<Fix> = [lowered(0, at(0, 1)), raised(60, at(10, 1))]
  expect cells_of_meadow(fixes) == Cells { total: 60, missed: 60, unknown: 20 }

  drill(edit fixes, [at(5, 0), at(5, 6)])
  expect cells_of_meadow(fixes) == Cells { total: 60, worked: 12, missed: 48, unknown: 16 }
}

test "the cells along gaps that cross are each counted once, in any part of a row" {
  fixes = [raised(0, at(8, 1)), raised(60, at(2, 1)), raised(120, at(2, 100_000_000))]
  shapes = swath.shapes(metre_grid, fixes, track.moves(fixes, Timing {}, TrackRules {}), 2000)
  spans = measure(Layout(metre_grid, [field(rectangle(0, -1, 10, 3))]), shapes, 2000).along_gaps
  picture: List<Text> = [" ??       ", " ???????  ", "  ??????  "]
  expect spans == spans_in(picture)

  (row, from) = (each(0..3), each(0..10))
  to = each(from + 1..=10)
  expect Span { row, from, to }.cells_among(spans) == picture[2 - row][from..to].count("?")
}

test "a pass across a boundary is shared out, and ground outside the fields isn't counted" {
  var fixes = List<Fix>()
  drill(edit fixes, [at(-5, 0), at(7, 0)])
  found = covered([rectangle(4, 0, 9, 1), rectangle(0, 0, 4, 1), rectangle(0, 7, 2, 8)], fixes)
  expect found.map(one => one.cells) == [
    Cells { total: 5, worked: 3, missed: 2 },
    Cells { total: 4, worked: 4 },
    Cells { total: 2, missed: 2 },
  ]

  expect found.map(one => one.missed_patches.flat_map(patch => patch.spans))
    == [[Span { row: 0, from: 7, to: 9 }], [], [Span { row: 7, from: 0, to: 2 }]]
}

test "a wild fix on the far side of the map costs only the rows that have fields" {
  fixes = [lowered(0, at(1, 0)), lowered(1, at(1, 100_000_000))]
  expect cells_of_meadow(fixes) == Cells { total: 60, missed: 60, unknown: 12 }
}
