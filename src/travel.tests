import ./samples { at, field, lowered, metre_grid, raised, rectangle }
import ./stamps { Timing }
import ./track { TrackRules }

fn travelled(fixes: [Fix]) -> Travel {
  layout = Layout(metre_grid, [field(rectangle(0, 0, 20, 20))])
  measure(layout, fixes, track.moves(fixes, Timing {}, TrackRules {}))
}

test "raised driving is split between the road and the fields" {
  fixes = [raised(0, at(-30, -35)), raised(5, at(0, 5)), raised(9, at(8, 5)), lowered(10, at(9, 5))]
  expect travelled(fixes) == Travel { road: 50_000, in_fields: 9000 }
}

fn across_the_boundary(outside: Int, inside: Int, is_going_north: Bool) -> Travel {
  travelled([(0, -outside), (1, inside)].map(((second, along)) => {
    raised(
      second,
      if is_going_north { Point { x: 5000, y: along } } else { Point { x: along, y: 5000 } },
    )
  }))
}

test "a move counts wholly where its middle is, to half a millimetre" {
  is_going_north = each(false, true)
  expect across_the_boundary(1000, 1000, is_going_north) == Travel { in_fields: 2000 }
  expect across_the_boundary(1001, 1000, is_going_north) == Travel { road: 2001 }
}

test "work is only counted here if it's outside the fields" {
  fixes = [lowered(0, at(0, 5)), lowered(5, at(20, 5)), lowered(9, at(27, 5))]
  expect travelled(fixes) == Travel { lowered_outside: 7000 }
}

test "a gap isn't travel" {
  expect travelled([raised(0, at(-900, 0)), raised(600, at(-1, 0))]) == Travel {}
}
