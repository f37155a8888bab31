import random
import ./grid { Point }
import ./samples { lowered, metre_grid }
import ./stamps { Timing }
import ./swath
import ./track { TrackRules }

// Gaps between random places, in a box that's 200 m wide and 2 km high.
fn long_gaps(edit rng: random.Rng, count: Int) -> List<Shape> {
  var fixes = List<track.Fix>()
  for index in 0..=count {
    x = rng.below(200_000) - 100_000
    y = rng.below(2_000_000) - 1_000_000
    fixes.push(lowered(60 * index, Point { x, y }))
  }

  swath.shapes(metre_grid, fixes, track.moves(fixes, Timing {}, TrackRules {}), 3000)
}

test "sifting leaves the same cells bare as scanning every row" (seed: Int) {
  var rng = random.new(seed)
  shapes = long_gaps(edit rng, 40 + rng.below(200))
  all = List<Size>.filled_by(shapes.size, index => index)
  spans = List
    .filled_by(600, at => at - 300)
    .flat_map(row => [Span { row, from: -90, to: -70 }, Span { row, from: row / 10, to: 40 }])
  expect not is_quick_to_scan(spans, shapes, all)
  expect left_bare_by_sifting(metre_grid, spans, shapes, all)
    == without(spans, covered_by_scanning(metre_grid, spans, shapes, all))
}
