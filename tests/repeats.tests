// Counts the ground that's covered twice without a lift.

import /fieldbill { FieldBill, Job, bill }
import /src/grid { Position }
import /src/samples { at, field, lowered, rectangle }

// A machine that's six metres wide drives through some points, with a fix every five seconds.
fn driven(way: [Position]) -> FieldBill {
  track = List.filled_by(way.size, index => lowered(5 * index, way[index]))
  fields = [field(rectangle(-10, -10, 50, 10))]
  bill(Job { fields, width: 6000, track, price_per_hectare: 45 }).fields[0]
}

test "two passes overlap right up to their turn, though the fixes are far apart" {
  billed = driven([at(0, 0), at(15, 0), at(30, 0), at(30, 4), at(15, 4), at(0, 4)])
  expect (billed.cells.worked, billed.cells.repeated) == (32_070, 5800) and billed.charge == 1.44
}

test "so do two passes of one leg each, but the first bend alone is no repeat" {
  way = [at(0, 0), at(40, 0), at(40, 4), at(0, 4)]
  billed = driven(way)
  expect (billed.cells.worked, billed.cells.repeated) == (42_070, 7800) and billed.charge == 1.89

  bend = driven(way[..3])
  expect (bend.cells.worked, bend.cells.repeated) == (25_935, 0)
}
