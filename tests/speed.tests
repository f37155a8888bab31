// What mustn't hold up a bill. Each test's time limit checks the time, since these jobs would take
// far longer if their cost were a product of two of their sizes.

import math { tau }
import random
import /fieldbill { Job, bill }
import /src/grid { Point, Position, nearest }
import /src/samples { at, field, lowered, rectangle }
import /src/strips { ReturnRules }
import /src/track { Fix }

// Drills east and west, over and over, in a square of twenty metres.
fn shuttling(count: Int) -> List<Fix> {
  List.filled_by(count, second => {
    (pass, step) = (second / 10, second % 10)
    lowered(second, at(2 * if pass % 2 == 0 { step } else { 9 - step }, 2 + 3 * (pass % 6)))
  })
}

fn away_from(point: Position, distance: F64, turns: F64) -> Position {
  angle = turns * tau
  point.plus(Point { x: nearest(distance * angle.cos()), y: nearest(distance * angle.sin()) })
}

type Wildness = one_place | one_offset | scattered

test "wild fixes take no time, however far off and in whichever direction" (
  seed: Int,
  wildness: Wildness,
) {
  var rng = random.new(seed), track = shuttling(6000)
  (distance, turns) = (100_000.0 * 500_000.0.pow(rng.float()), F64(rng.below(24)) / 24.0)
  for index in 0..track.size by 3 {
    track[index].position = match wildness {
      :one_place => away_from(at(0, 0), distance, turns)
      :one_offset => away_from(track[index].position, distance, turns)
      :scattered => away_from(track[index].position, distance, rng.float())
    }
  }

  // The fields run a kilometre north and south of the work, and ten east and west.
  fields = [
    rectangle(0, 0, 20, 20),
    rectangle(0, 20, 20, 1000),
    rectangle(0, -1000, 20, 0),
    rectangle(20, 0, 10_000, 20),
    rectangle(-10_000, 0, 0, 20),
  ].map(boundary => field(boundary))
  job = Job { fields, width: 3000, track, price_per_hectare: 45, return_list: ReturnRules {} }
  expect bill(job).fields[0].cells == bill(Job { ..job, fields: fields[..1] }).fields[0].cells
}
