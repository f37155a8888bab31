// Makes small, untidy jobs, all within eight metres of the origin.

import random
import /fieldbill { Job }
import /src/fields { Field }
import /src/grid { Point, Position }
import /src/strips { ReturnRules }
import /src/track { Fix, TrackRules }

// Each coordinate of a job is a multiple of `step`. A large one puts many centres right on an edge.
type Dice { rng: random.Rng, step: Int }

fn Dice.one_of(edit self, choices: [Int]) -> Int { choices[@rng.below(choices.size)] }

fn Dice.near(edit self, centre: Int, reach: Int) -> Int {
  centre + (@rng.below(2 * reach + 1) - reach) / @step * @step
}

// The ring may well cross itself, or enclose nothing.
fn Dice.ring(edit self, x: Int, reach: Int) -> List<Position> {
  var corners = List<Position>()
  for _ in 0..2 + @rng.below(5) {
    corners.push(Point { x: @near(x, reach), y: @near(0, reach) })
  }

  corners
}

fn Dice.field(edit self, name: Str, x: Int) -> Field {
  var holes = List<List<Position>>()
  for _ in 0..@rng.below(3) { holes.push(@ring(x, 1500)) }

  // Most boundaries go round four corners, since a random ring encloses little.
  var boundary = List<Position>()
  for (east, north) in [(-2500, -2500), (2500, -2500), (2500, 2500), (-2500, 2500)] {
    boundary.push(Point { x: @near(x + east, 1500), y: @near(north, 1500) })
  }

  if @rng.below(4) == 0 { boundary = @ring(x, 4000) }
  Field { name, member: ["Ann", "ann", "Ben"][@rng.below(3)], boundary, holes }
}

fn Dice.track(edit self) -> List<Fix> {
  var fixes = List<Fix>(), time = Moment.epoch(), position = Point { x: 0, y: 0 }
  for _ in 0..@rng.below(30) {
    time += Duration.from_ms(@one_of([0, 100, 1000, 2000, 3000, 4000, 5000, 5000, 5001]))
    reach = @one_of([0, 400, 400, 2000, 4000, 6000])
    position = Point {
      x: @near(position.x, reach).clamp(-5000, 5000),
      y: @near(position.y, reach).clamp(-5000, 5000),
    }

    fixes.push(Fix { time, position, is_lowered: @rng.below(6) > 0 })
  }

  fixes
}

// A field of six metres square, whose corners are drawn a little short of its neighbours or over
// them. One of its sides may have a narrow spike, which can reach across two of them.
fn Dice.quarter(edit self, east: Int, north: Int) -> Field {
  (x, y) = (@near(-100 * east, 300), @near(-100 * north, 300))
  var boundary: List<Position> = [
    Point { x, y },
    Point { x: 6000 * east, y: @near(0, 300) },
    Point { x: 6000 * east, y: 6000 * north },
    Point { x: @near(0, 300), y: 6000 * north },
  ]

  if @rng.below(2) == 0 {
    boundary.push(Point { x, y: y + 600 * north })
    boundary.push(Point { x: @near(0, 2500), y: @near(0, 2500) })
  }

  var holes = List<List<Position>>()
  if @rng.below(4) == 0 { holes.push(@ring(0, 1500)) }
  Field { name: "Plot {east} {north}", member: ["Ann", "Ben"][@rng.below(2)], boundary, holes }
}

// Four fields meet near the origin, and sometimes a small one has been drawn on top of them.
pub fn crowded_job_from(seed: Int) -> Job {
  var dice = Dice { rng: random.new(seed), step: [1, 250][seed.floor_mod(2)] }
  var fields = List<Field>()
  for (east, north) in [(-1, -1), (1, -1), (1, 1), (-1, 1)] {
    fields.push(dice.quarter(east, north))
  }

  if dice.rng.below(8) == 0 {
    fields.push(Field { name: "Paddock", member: "Cat", boundary: dice.ring(0, 1500) })
  }

  dice.rng.shuffle(edit fields)
  Job { ..job_from(seed), fields, cell_size: dice.one_of([333, 500]) }
}

pub fn job_from(seed: Int) -> Job {
  var dice = Dice { rng: random.new(seed), step: [1, 250][seed.floor_mod(2)] }

  // When the second field is nearer, the two usually overlap.
  east = dice.one_of([3500, 3500, 3500, 3500, 3500, 1500])
  Job {
    fields: [dice.field("Mill Meadow", -3500), dice.field("Long Acre", east)],
    width: dice.one_of([1000, 1500, 3001]),
    track: dice.track(),
    price_per_hectare: 4567.89,
    cell_size: dice.one_of([333, 500, 500, 1000]),
    rules: TrackRules { max_work_speed: 8, max_travel_speed: 15, min_move: dice.one_of([1, 500]) },
  }
}

// Returns the same job, but asking for a return list.
pub fn with_return_list(job: Job, seed: Int) -> Job {
  var dice = Dice { rng: random.new(seed +% 1), step: 1 }
  rules = ReturnRules {
    least_width: dice.one_of([1, 501, 1000, 1000, 1001, 1500, 2200]),
    least_area: dice.one_of([0, 0, 1, 2, 4, 10]),
  }

  Job { ..job, return_list: rules }
}

// Returns the same job, but with most fixes sharing a stamp, and asking to spread them.
pub fn with_coarse_stamps(job: Job, seed: Int) -> Job {
  var dice = Dice { rng: random.new(seed +% 2), step: 1 }
  var track = copy job.track, time = Moment.from_seconds(-20)

  // In some logs every wait is a silence, so that even the step is one.
  waits = [1, 1000, 2000, 3000, 4000, 5000, 5000, 5001, 12_000, 60_000]
  shortest = dice.one_of([0, 0, 3, 8])
  for edit fix in track {
    if dice.rng.below(5) < 2 { time += dice.one_of(waits[shortest..]) * 1ms }
    fix.time = time
  }

  Job { ..job, track, spread_shared_stamps: true }
}
