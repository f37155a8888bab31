// What mustn't hold up a bill. Each test's time limit checks the time, since these jobs would take
// far longer if their cost were a product of two of their sizes.

import math { tau }
import random
import /fieldbill { Job, bill }
import /src/grid { Point, Position, nearest }
import /src/samples { at, field, lowered, rectangle }
import /src/strips { ReturnRules }
import /src/track { Fix }

// Drills east and west, over and over, in a square of twenty metres.
fn shuttling(count: Int) -> List<Fix> {
  List.filled_by(count, second => {
    (pass, step) = (second / 10, second % 10)
    lowered(second, at(2 * if pass % 2 == 0 { step } else { 9 - step }, 2 + 3 * (pass % 6)))
  })
}

fn away_from(point: Position, distance: F64, turns: F64) -> Position {
  angle = turns * tau
  point.plus(Point { x: nearest(distance * angle.cos()), y: nearest(distance * angle.sin()) })
}

type Wildness = one_place | one_offset | scattered

test "wild fixes take no time, however far off and in whichever direction" (
  seed: Int,
  wildness: Wildness,
) {
  var rng = random.new(seed), track = shuttling(6000)
  (distance, turns) = (100_000.0 * 500_000.0.pow(rng.float()), F64(rng.below(24)) / 24.0)
  for index in 0..track.size by 3 {
    track[index].position = match wildness {
      :one_place => away_from(at(0, 0), distance, turns)
      :one_offset => away_from(track[index].position, distance, turns)
      :scattered => away_from(track[index].position, distance, rng.float())
    }
  }

  // The fields run a kilometre north and south of the work, and ten east and west.
  fields = [
    rectangle(0, 0, 20, 20),
    rectangle(0, 20, 20, 1000),
    rectangle(0, -1000, 20, 0),
    rectangle(20, 0, 10_000, 20),
    rectangle(-10_000, 0, 0, 20),
  ].map(boundary => field(boundary))
  job = Job { fields, width: 3000, track, price_per_hectare: 45, return_list: ReturnRules {} }
  expect bill(job).fields[0].cells == bill(Job { ..job, fields: fields[..1] }).fields[0].cells
}

// Shunts to and fro along one line, four metres each way.
fn shunting(east: Int, first_second: Int) -> List<Fix> {
  List.filled_by(60_000, step => lowered(first_second + step, at(east + 4 * (step % 2), 0)))
}

// The fields are in one row, and two are visited. The rest are east, west or between, or all three.
test "unvisited fields take no time, wherever they lie among the work" {
  fields = List.filled_by(80_000, index => field(rectangle(5 * index, -1, 5 * index + 4, 1)))
  last = fields.size - 1
  (first, second) = each((0, 1), (last - 1, last), (0, last), (last / 3, 2 * last / 3))
  track = shunting(5 * first, 0) + shunting(5 * second, 100_000)

  job = Job { fields, width: 2000, cell_size: 500, track, price_per_hectare: 45 }
  visited = bill(job).fields.filter(one => one.cells.worked > 0)
  expect visited == bill(Job { ..job, fields: [fields[first], fields[second]] }).fields
}
