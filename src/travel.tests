import ./samples { at, field, lowered, metre_grid, raised, rectangle }
import ./track { TrackRules }

fn travelled(fixes: [Fix]) -> Travel {
  layout = Layout(metre_grid, [field(rectangle(0, 0, 20, 20))])
  measure(layout, fixes, track.moves(fixes, TrackRules {}))
}

test "raised driving is split between the road and the fields" {
  fixes = [raised(0, at(-30, -35)), raised(5, at(0, 5)), raised(9, at(8, 5)), lowered(10, at(9, 5))]
  expect travelled(fixes) == Travel { road: 50_000, in_fields: 9000 }
}

test "work is only counted here if it's outside the fields" {
  fixes = [lowered(0, at(0, 5)), lowered(5, at(20, 5)), lowered(9, at(27, 5))]
  expect travelled(fixes) == Travel { lowered_outside: 7000 }
}

test "a gap isn't travel" {
  expect travelled([raised(0, at(-900, 0)), raised(600, at(-1, 0))]) == Travel {}
}
