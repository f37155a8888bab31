import random
import ./src/grid { Point, Position }
import ./src/samples { at, drill, field, lowered, rectangle, six_metre_job }

// A machine that's four metres wide, in a field of 40 by 10. Each square metre costs a cent.
fn meadow_job(fixes: [Fix]) -> Job {
  Job {
    fields: [field(rectangle(0, 0, 40, 10))],
    width: 4000,
    track: fixes,
    price_per_hectare: 100,
  }
}

fn two_passes_that_overlap() -> List<Fix> {
  var fixes = List<Fix>()
  drill(edit fixes, [at(0, 2), at(20, 2), at(40, 2)])
  drill(edit fixes, [at(40, 5), at(20, 5), at(0, 5)])
  fixes
}

test "only new ground is charged for" {
  meadow = bill(meadow_job(two_passes_that_overlap())).fields[0]
  expect meadow.cells == Cells { total: 40_000, worked: 28_000, repeated: 4000, missed: 12_000 }
  expect meadow.worked_area == 0.028 and meadow.charge == 2.80
}

// The machine drills east for 20 m, and comes back so many millimetres further north. It passes
// over the cells k columns from the turn after 100 + 200 × k millimetres, and that distance north.
fn repeated_by_turn(north: Int) -> Int {
  var fixes = List<Fix>()
  y = 2000 + north
  drill(edit fixes, [at(0, 2), at(20, 2), Point { x: 20_000, y }, Point { x: 0, y }])
  bill(meadow_job(fixes)).fields[0].cells.repeated
}

test "ground is only repeated once the machine has driven further than its own width, and 2 mm" {
  expect repeated_by_turn(2902) == 11 * 194
  expect repeated_by_turn(2903) == 11 * 195
}

test "a gap in the middle of a pass is reported, and isn't charged for" {
  fixes = [
    lowered(0, at(0, 2)),
    lowered(5, at(10, 2)),
    lowered(15, at(30, 2)),
    lowered(20, at(40, 2)),
  ]
  billed = bill(meadow_job(fixes))
  expect billed.gaps == [Gap { index: 1, from: fixes[1], to: fixes[2], reason: :silence }]
  expect billed.fields[0].cells
    == Cells { total: 40_000, worked: 8000, missed: 32_000, unknown: 8000 }
  expect billed.fields[0].charge == 0.80
}

test "the ground that's left between two passes is a missed patch" {
  var fixes = List<Fix>()
  drill(edit fixes, [at(0, 2), at(20, 2), at(40, 2)])
  drill(edit fixes, [at(40, 7), at(20, 7), at(10, 7)])
  drill(edit fixes, [at(2, 0), at(2, 10)])
  drill(edit fixes, [at(0, 11), at(20, 11), at(40, 11)])
  found = bill(meadow_job(fixes)).fields[0].missed_patches
  expect found.map(patch => (patch.cells, patch.south_west, patch.north_east))
    == [(3600 + 2400, at(4, 4), at(40, 9))]
}

fn three_fields_in_a_row() -> Job {
  Job {
    ..meadow_job(two_passes_that_overlap()),
    fields: [
      field(rectangle(0, 0, 10, 10), "Ben"),
      field(rectangle(10, 0, 15, 10), "Ann"),
      field(rectangle(15, 0, 40, 10), "Ben"),
    ],
  }
}

test "a member owes the sum of their fields' charges" {
  billed = bill(three_fields_in_a_row())
  expect billed.fields.map(one => one.charge) == [0.70, 0.35, 1.75]
  expect billed.members
    == [MemberBill { member: "Ben", charge: 2.45 }, MemberBill { member: "Ann", charge: 0.35 }]
}

test "a member's total that doesn't fit is refused" {
  dear = FieldBill {
    ..bill(three_fields_in_a_row()).fields[0],
    charge: Money.units(Int.max_value()),
  }

  expect bill_members([dear, dear]) fails TooLarge {}
}

test "a track with no leg costs nothing" {
  meadow = bill(meadow_job([lowered(0, at(5, 5))][..each(0, 1)])).fields[0]
  expect meadow.cells == Cells { total: 40_000, missed: 40_000 } and meadow.charge == 0
}

// Twelve uniform numbers add up to about a normal one.
fn fix_error(edit rng: random.Rng, deviation: F64) -> Int {
  var sum = -6.0
  for _ in 0..12 { sum += rng.float() }
  grid.nearest(sum * deviation)
}

// A drill that's six metres wide stands lowered for twenty minutes, with a fix each second.
fn worked_while_parked(deviation: F64, min_move: Length) -> Int {
  var rng = random.new(1), fixes = List<Fix>()
  for second in 0..1200 {
    east = fix_error(edit rng, deviation)
    north = fix_error(edit rng, deviation)
    fixes.push(lowered(second, Point { x: 20_000 + east, y: 5000 + north }))
  }

  job = Job { ..meadow_job(fixes), width: 6000, rules: TrackRules { min_move } }
  bill(job).fields[0].cells.worked
}

test "standing still is only free while the fixes wander by less than min_move" {
  expect worked_while_parked(50.0, 500) == 0
  expect worked_while_parked(150.0, 500) / 100 == 30  // Square metres, as README.md warns.
  expect worked_while_parked(150.0, 1500) == 0
}

// The machine drives east through Ann's field, stops at Ben's boundary, and logs one more fix.
fn worked_by_stopping(width: Length, last: Position) -> List<Int> {
  way = List<Position>.filled_by(41, step => Point { x: 500 * step, y: 0 }) + [last]
  billed = bill(Job {
    ..meadow_job(List.filled_by(way.size, second => lowered(second, way[second]))),
    fields: [field(rectangle(0, -15, 20, 15), "Ann"), field(rectangle(20, -15, 40, 15), "Ben")],
    width,
  })

  billed.fields.map(one => one.cells.worked)
}

test "rolling back before the lift neither swings the machine nor takes its work away" {
  expect worked_by_stopping(24_000, Point { x: 19_520, y: 20 }) == [48_000, 0]
}

test "a fix that's off to one side at the end of a pass swings the machine" {
  // Square metres, as README.md warns.
  expect worked_by_stopping(6000, Point { x: 20_010, y: 400 })[1] / 100 == 3
}

test "work between two jumps is billed to whoever owns that ground" {
  fixes = List.filled_by(61, second => {
    lowered(second, Point { x: 2500 * second, y: if 20 <= second <= 29 { 103_000 } else { 3000 } })
  })

  fields = [field(rectangle(0, 0, 200, 50), "Ann"), field(rectangle(0, 50, 200, 150), "Ben")]
  billed = bill(six_metre_job(fields, fixes))

  // This is README.md's example.
  expect billed.gaps.map(gap => gap.index) == [19, 29]
  expect billed.fields.map(one => (one.cells.worked, one.charge))
    == [(73_500, 3.31), (13_500, 0.61)]
}

test "a corner with a digit too many in its easting doesn't hold up the job" {
  boundary = [at(500_000, 0), at(5_003_000, 0), at(500_300, 300), at(500_000, 300)]
  cells = bill(Job { ..meadow_job([]), fields: [field(boundary)] }).fields[0].cells

  // The long side goes through a centre in each of 3,000 rows, which takes half a cell from each.
  total = 67_549_500_000 - 1500
  expect cells == Cells { total, missed: total }
}

test "a job needn't have any fields" {
  expect bill(Job { ..meadow_job(two_passes_that_overlap()), fields: [] }).fields.is_empty()
}

test "a job that can't be billed fairly is refused" {
  job = meadow_job(two_passes_that_overlap())
  expect bill(Job { ..job, cell_size: 4000 }).fields[0].cells.total == 20
  expect bill(Job { ..job, cell_size: 4001 }) fails GridTooCoarse {}
  expect bill(Job { ..job, track: job.track.reversed() }) fails OutOfOrder { index: 2 }
  expect bill(Job { ..job, fields: job.fields + job.fields }) fails BadFields.overlap(0, 1, _)
}

test "each refusal says what's wrong" {
  expect "{GridTooCoarse {}}" == "cell_size is more than the machine's width"
  expect "{OutOfOrder { index: 2 }}" == "track[2] is earlier than the fix before it"
  expect "{BadFields.no_cells(1)}" == "fields[1] has no cells: is its boundary in millimetres?"
  expect "{TooLarge {}}" == "an area or a charge is too large to hold"
}
