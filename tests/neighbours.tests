// Bills neighbours whose boundaries lie over each other. Lengths here are in millimetres.

import /fieldbill { Bill, FieldBill, bill }
import /src/coverage { Cells }
import /src/fields { BadFields, Field }
import /src/grid { Point }
import /src/members { MemberBill }
import /src/samples {
  at, field, lowered, plain_pass, polygon_mm, raised, rectangle_mm, six_metre_job,
}
import /src/track { Fix }
import /src/travel { Travel }

fn totals_and_shared(billed: Bill) -> List<(Int, Int)> {
  billed.fields.map(one => (one.cells.total, one.shared_cells))
}

fn pairs(billed: Bill) -> List<(Int, Int, Int, Point)> {
  billed.shared_ground.map(pair => (Int(pair.field), Int(pair.other), pair.cells, pair.place))
}

test "a gatepost partway along a shared hedge costs each neighbour one cell" {
  ann = field(polygon_mm([(0, 0), (97_000, 21_070), (97_000, 50_000), (0, 50_000)]), "Ann")
  ben = field(
    polygon_mm([(0, 0), (0, -20_000), (97_000, -20_000), (97_000, 21_070), (50_000, 10_861)]),
    "Ben",
  )
  billed = bill(six_metre_job([ann, ben]))
  expect totals_and_shared(billed) == [(382_810, 1), (296_189, 1)]
  expect pairs(billed) == [(0, 1, 1, Point { x: 49_900, y: 10_800 })]
}

// Ann's field ends ten metres north, and Ben's begins a little short of that.
fn ann_and_ben(bens_south: Int) -> List<Field> {
  [
    field(rectangle_mm(0, 0, 100_000, 10_000), "Ann"),
    field(rectangle_mm(0, bens_south, 100_000, 20_000), "Ben"),
  ]
}

fn pass_along_the_hedge() -> List<Fix> { plain_pass(10_000) }

test "nobody pays for ground that's in both fields, even if both are one member's" {
  billed = bill(six_metre_job(ann_and_ben(9800), pass_along_the_hedge()))
  expect billed.fields.map(one => (one.cells, one.shared_cells, one.charge)) == [
    (Cells { total: 98_000, worked: 28_000, missed: 70_000 }, 2000, 1.26),
    (Cells { total: 100_000, worked: 30_000, missed: 70_000 }, 2000, 1.35),
  ]

  expect pairs(billed) == [(0, 1, 2000, Point { x: 0, y: 9800 })]

  both_anns = ann_and_ben(9800).reversed().map(one => Field { ..one, member: "Ann" })
  again = bill(six_metre_job(both_anns, pass_along_the_hedge()))
  expect again.fields.reversed() == billed.fields.map(one => FieldBill { ..one, member: "Ann" })
  expect again.members == [MemberBill { member: "Ann", charge: 2.61 }]
  expect pairs(again) == pairs(billed)
}

test "shared cells along a gap aren't unknown" {
  billed = bill(six_metre_job(ann_and_ben(9800), [lowered(0, at(0, 10)), lowered(50, at(100, 10))]))
  expect billed.gaps.size == 1
  expect billed.fields.map(one => (one.cells, one.charge)) == [
    (Cells { total: 98_000, missed: 98_000, unknown: 28_000 }, 0),
    (Cells { total: 100_000, missed: 100_000, unknown: 30_000 }, 0),
  ]
}

test "for travel, shared ground is like a hole" {
  (west, east) = (Point { x: 0, y: 9900 }, Point { x: 8000, y: 9900 })
  track = [raised(0, east), raised(4, west), lowered(4, west), lowered(8, east)]
  expect bill(six_metre_job(ann_and_ben(9800), track)).travel
    == Travel { road: 8000, lowered_outside: 8000 }
}

test "a field may give up a twentieth of its cells to all its neighbours, and not one more" {
  billed = bill(six_metre_job(ann_and_ben(9500), pass_along_the_hedge()))
  expect totals_and_shared(billed) == [(95_000, 5000), (100_000, 5000)]
  expect billed.fields.map(one => (one.cells.worked, one.charge))
    == [(25_000, 1.13), (30_000, 1.35)]

  // Cat's one cell is further south, but the refusal names the larger overlap.
  cat = field(rectangle_mm(99_900, -10_000, 110_000, 100), "Cat")
  job = six_metre_job(ann_and_ben(9500) + [cat], pass_along_the_hedge())
  expect bill(job) fails BadFields.overlap(0, 1, Point { x: 0, y: 9500 })
}

test "a cell that three fields share counts once in each field, and in each pair" {
  billed = bill(six_metre_job([
    field(rectangle_mm(0, 0, 10_100, 10_100), "Ann"),
    field(rectangle_mm(10_000, 0, 20_000, 10_100), "Ben"),
    field(rectangle_mm(0, 10_000, 20_000, 20_000), "Cat"),
  ]))

  expect totals_and_shared(billed) == [(10_000, 201), (9900, 200), (19_800, 200)]
  expect pairs(billed) == [(0, 1, 101, at(10, 0)), (0, 2, 101, at(0, 10)), (1, 2, 100, at(10, 10))]
}

test "a small field inside a large one is refused, unless it's in a hole" {
  ann = field(rectangle_mm(0, 0, 50_000, 50_000), "Ann")
  ben = field(rectangle_mm(10_000, 10_000, 15_000, 15_000), "Ben")
  job = six_metre_job([ann, ben])
  expect bill(job) fails BadFields.overlap(0, 1, Point { x: 10_000, y: 10_000 })

  billed = bill(six_metre_job([Field { ..ann, holes: [ben.boundary] }, ben]))
  expect totals_and_shared(billed) == [(247_500, 0), (2500, 0)] and pairs(billed).is_empty()
}

test "a field that's listed again and again is refused as an overlap, without delay" {
  fields = List.filled(each(2, 20_000), field(rectangle_mm(0, 0, 50_000, 1000), "Ann"))
  expect bill(six_metre_job(fields)) fails BadFields.overlap(0, 1, Point { x: 0, y: 0 })
}

test "a field with no cells even alone is refused for that, before any overlap" {
  ann = field(rectangle_mm(0, 0, 50_000, 50_000), "Ann")
  speck = field(rectangle_mm(0, 0, 40, 40), "Ben")
  expect bill(six_metre_job([ann, ann, speck])) fails BadFields.no_cells(2)
}
