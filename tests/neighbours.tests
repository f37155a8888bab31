// Bills neighbours whose boundaries lie over each other. Lengths here are in millimetres.

import /fieldbill { Job, bill }
import /src/fields { Field }
import /src/grid { Point }
import /src/samples { field }
import /src/track { Fix }

fn polygon(member: Str, corners: [(Int, Int)]) -> Field {
  field(corners.map(((x, y)) => Point { x, y }), member)
}

fn job_of(fields: [Field], track: [Fix] = []) -> Job {
  Job { fields, width: 6000, track, price_per_hectare: 45 }
}

test "a gatepost partway along a shared hedge costs each neighbour one cell" {
  ann = polygon("Ann", [(0, 0), (97_000, 21_070), (97_000, 50_000), (0, 50_000)])
  ben = polygon("Ben", [
    (0, 0),
    (0, -20_000),
    (97_000, -20_000),
    (97_000, 21_070),
    (50_000, 10_861),
  ])
  billed = bill(job_of([ann, ben]))
  expect billed.fields.map(one => one.cells.total) == [382_810, 296_189]
}
