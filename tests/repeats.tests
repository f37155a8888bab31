// Counts the ground that's covered twice without a lift.

import random
import /fieldbill { FieldBill, Job, bill }
import /src/grid { Point, Position }
import /src/samples { at, field, lowered, rectangle, rectangle_mm, six_metre_job }

// A machine that's six metres wide drives through some points, with a fix every five seconds.
fn driven(way: [Position]) -> FieldBill {
  track = List.filled_by(way.size, index => lowered(5 * index, way[index]))
  bill(six_metre_job([field(rectangle(-10, -10, 50, 10))], track)).fields[0]
}

test "two passes overlap right up to their turn, though the fixes are far apart" {
  billed = driven([at(0, 0), at(15, 0), at(30, 0), at(30, 4), at(15, 4), at(0, 4)])
  expect (billed.cells.worked, billed.cells.repeated) == (32_070, 5800) and billed.charge == 1.44
}

test "two passes of one leg each overlap up to their turn, but the first bend alone is no repeat" {
  way = [at(0, 0), at(40, 0), at(40, 4), at(0, 4)]
  billed = driven(way)
  expect (billed.cells.worked, billed.cells.repeated) == (42_070, 7800) and billed.charge == 1.89

  bend = driven(way[..3])
  expect (bend.cells.worked, bend.cells.repeated) == (25_935, 0)
}

// Steps of exactly half a metre, in twelve directions.
const steps: List<(Int, Int)> = [
  (500, 0),
  (400, 300),
  (300, 400),
  (0, 500),
  (-300, 400),
  (-400, 300),
].flat_map(((x, y)) => [(x, y), (-x, -y)])

test "how often the logger takes a fix on the straight changes no cell" (seed: Int) {
  var rng = random.new(seed), here = at(20, 0)
  var corners: List<Position> = [here], all_the_way: List<Position> = [here]
  for _ in 0..2 + rng.below(8) {
    (x, y) = steps[rng.below(steps.size)]
    for _ in 0..1 + rng.below(24) {
      here = here.plus(Point { x, y })
      all_the_way.push(here)
    }

    corners.push(here)
  }

  expect driven(corners).cells == driven(all_the_way).cells
}

// The cells are a millimetre wide, so that they show the rounding of the machine's tips.
test "the inside of a bend is never a repeat, at any heading and width" (seed: Int) {
  var rng = random.new(seed)
  (east, north) = (rng.below(2001) - 1000, 500 + rng.below(500))

  // The second leg is square to the first, or else leads further ahead too.
  (side, ahead) = (each(1, -1), each(0, 1 + rng.below(3)))
  end = Point { x: side * north + ahead * east, y: ahead * north - side * east }
  way: List<Position> = [Point { x: -east, y: -north }, at(0, 0), end]
  track = List.filled_by(3, index => lowered(5 * index, way[index]))
  job = Job {
    fields: [field(rectangle_mm(-99, -99, 99, 99))],
    width: 20 + rng.below(100),
    cell_size: 1,
    track,
    price_per_hectare: 45,
  }

  cells = bill(job).fields[0].cells
  expect cells.worked > 0 and cells.repeated == 0
}
