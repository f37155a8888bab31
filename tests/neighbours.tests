// Bills neighbours whose boundaries lie over each other. Lengths here are in millimetres.

import /fieldbill { Bill, FieldBill, Job, bill }
import /src/coverage { Cells }
import /src/fields { BadFields, Field }
import /src/grid { Point }
import /src/members { MemberBill }
import /src/samples { at, field, lowered, raised }
import /src/track { Fix }
import /src/travel { Travel }

pub fn polygon(member: Str, corners: [(Int, Int)]) -> Field {
  field(corners.map(((x, y)) => Point { x, y }), member)
}

pub fn rectangle(member: Str, west: Int, south: Int, east: Int, north: Int) -> Field {
  polygon(member, [(west, south), (east, south), (east, north), (west, north)])
}

fn job_of(fields: [Field], track: [Fix] = []) -> Job {
  Job { fields, width: 6000, track, price_per_hectare: 45 }
}

fn totals_and_shared(billed: Bill) -> List<(Int, Int)> {
  billed.fields.map(one => (one.cells.total, one.shared_cells))
}

fn pairs(billed: Bill) -> List<(Int, Int, Int, Point)> {
  billed.shared_ground.map(pair => (Int(pair.field), Int(pair.other), pair.cells, pair.place))
}

test "a gatepost partway along a shared hedge costs each neighbour one cell" {
  ann = polygon("Ann", [(0, 0), (97_000, 21_070), (97_000, 50_000), (0, 50_000)])
  ben = polygon("Ben", [
    (0, 0),
    (0, -20_000),
    (97_000, -20_000),
    (97_000, 21_070),
    (50_000, 10_861),
  ])
  billed = bill(job_of([ann, ben]))
  expect totals_and_shared(billed) == [(382_810, 1), (296_189, 1)]
  expect pairs(billed) == [(0, 1, 1, Point { x: 49_900, y: 10_800 })]
}

// Ann's field ends ten metres north, and Ben's begins a little short of that.
fn ann_and_ben(bens_south: Int) -> List<Field> {
  [rectangle("Ann", 0, 0, 100_000, 10_000), rectangle("Ben", 0, bens_south, 100_000, 20_000)]
}

fn pass_along_the_hedge() -> List<Fix> {
  List.filled_by(51, second => lowered(second, at(2 * second, 10)))
}

test "nobody pays for ground that's in both fields, even if both are one member's" {
  billed = bill(job_of(ann_and_ben(9800), pass_along_the_hedge()))
  expect billed.fields.map(one => (one.cells, one.shared_cells, one.charge)) == [
    (Cells { total: 98_000, worked: 28_000, missed: 70_000 }, 2000, 1.26),
    (Cells { total: 100_000, worked: 30_000, missed: 70_000 }, 2000, 1.35),
  ]

  expect pairs(billed) == [(0, 1, 2000, Point { x: 0, y: 9800 })]

  both_anns = ann_and_ben(9800).reversed().map(one => Field { ..one, member: "Ann" })
  again = bill(job_of(both_anns, pass_along_the_hedge()))
  expect again.fields.reversed() == billed.fields.map(one => FieldBill { ..one, member: "Ann" })
  expect again.members == [MemberBill { member: "Ann", charge: 2.61 }]
  expect pairs(again) == pairs(billed)
}

test "shared cells along a gap aren't unknown" {
  billed = bill(job_of(ann_and_ben(9800), [lowered(0, at(0, 10)), lowered(50, at(100, 10))]))
  expect billed.gaps.size == 1
  expect billed.fields.map(one => (one.cells, one.charge)) == [
    (Cells { total: 98_000, missed: 98_000, unknown: 28_000 }, 0),
    (Cells { total: 100_000, missed: 100_000, unknown: 30_000 }, 0),
  ]
}

test "for travel, shared ground is like a hole" {
  (west, east) = (Point { x: 0, y: 9900 }, Point { x: 8000, y: 9900 })
  track = [raised(0, east), raised(4, west), lowered(4, west), lowered(8, east)]
  expect bill(job_of(ann_and_ben(9800), track)).travel
    == Travel { road: 8000, lowered_outside: 8000 }
}

test "a field may give up a twentieth of its cells to all its neighbours, and not one more" {
  billed = bill(job_of(ann_and_ben(9500), pass_along_the_hedge()))
  expect totals_and_shared(billed) == [(95_000, 5000), (100_000, 5000)]
  expect billed.fields.map(one => (one.cells.worked, one.charge))
    == [(25_000, 1.13), (30_000, 1.35)]

  // Cat's one cell is further south, but the refusal names the larger overlap.
  cat = rectangle("Cat", 99_900, -10_000, 110_000, 100)
  expect bill(job_of(ann_and_ben(9500) + [cat], pass_along_the_hedge())) fails BadFields.overlap(
    0,
    1,
    Point { x: 0, y: 9500 },
  )
}

test "a cell that three fields share counts once in each field, and in each pair" {
  billed = bill(job_of([
    rectangle("Ann", 0, 0, 10_100, 10_100),
    rectangle("Ben", 10_000, 0, 20_000, 10_100),
    rectangle("Cat", 0, 10_000, 20_000, 20_000),
  ]))

  expect totals_and_shared(billed) == [(10_000, 201), (9900, 200), (19_800, 200)]
  expect pairs(billed) == [(0, 1, 101, at(10, 0)), (0, 2, 101, at(0, 10)), (1, 2, 100, at(10, 10))]
}

test "a small field inside a large one is refused, unless it's in a hole" {
  ann = rectangle("Ann", 0, 0, 50_000, 50_000)
  ben = rectangle("Ben", 10_000, 10_000, 15_000, 15_000)
  expect bill(job_of([ann, ben])) fails BadFields.overlap(0, 1, Point { x: 10_000, y: 10_000 })

  billed = bill(job_of([Field { ..ann, holes: [ben.boundary] }, ben]))
  expect totals_and_shared(billed) == [(247_500, 0), (2500, 0)] and pairs(billed).is_empty()
}

test "a field that's listed again and again is refused as an overlap, without delay" {
  fields = List.filled(each(2, 20_000), rectangle("Ann", 0, 0, 50_000, 1000))
  expect bill(job_of(fields)) fails BadFields.overlap(0, 1, Point { x: 0, y: 0 })
}

test "a field with no cells even alone is refused for that, before any overlap" {
  ann = rectangle("Ann", 0, 0, 50_000, 50_000)
  expect bill(job_of([ann, ann, rectangle("Ben", 0, 0, 40, 40)])) fails BadFields.no_cells(2)
}
