// Adds up the driving that isn't billed.

import ./fields { Layout }
import ./grid { Point }
import ./track { Fix, Move }

// Distances in millimetres. A move counts wholly where its middle is, and a gap counts nowhere.
pub data Travel {
  // Raised, outside all of the job's fields.
  road: Int = 0,
  // Raised, inside one of them, as when turning.
  in_fields: Int = 0,
  // Lowered, outside all of them. If there's much of this, a field may be missing from the job.
  lowered_outside: Int = 0,
}

pub fn measure(layout: Layout, track: [Fix], moves: [Move]) -> Travel {
  var travel = Travel {}
  for move in moves {
    (from, to) = (track[move.from].position, track[move.to].position)
    middle = Point { x: (from.x + to.x).floor_div(2), y: (from.y + to.y).floor_div(2) }
    match (move.activity, layout.has(middle)) {
      (:travel, false) => travel.road += from.distance(to)
      (:travel, true) => travel.in_fields += from.distance(to)
      (:work, false) => travel.lowered_outside += from.distance(to)
      (:work, true) | (:gap, _) => {}
    }
  }

  travel
}
