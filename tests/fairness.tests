// What must never happen to a member, however the shapes are drawn.

import random
import /fieldbill { Bill, FieldBill, Job, bill }
import /src/fields { BadFields, Field }
import /src/grid { Point, Position }
import /src/members { MemberBill }
import /src/samples { field, rectangle_mm, six_metre_job }
import /src/track { Fix }
import ./jobs { crowded_job_from, job_from, with_coarse_stamps, with_return_list }
import ./model { own_places, places_by_patch, places_in }

// The model's test checks which fields are refused.
fn bill_if_laid_out(job: Job) -> Bill? {
  bill(job) catch BadFields(_) { return none }
}

fn distance_to_leg(x: F64, y: F64, a: Point, b: Point) -> F64 {
  (east, north) = (F64(b.x - a.x), F64(b.y - a.y))
  along = ((x - F64(a.x)) * east + (y - F64(a.y)) * north) / (east * east + north * north)
  part = if a == b { 0.0 } else { along.clamp(0.0, 1.0) }
  (x - F64(a.x) - part * east).hypot(y - F64(a.y) - part * north)
}

test "nobody pays for ground that the lowered machine wasn't seen to reach" (seed: Int) {
  job = each(job_from(seed), crowded_job_from(seed))
  billed = bill_if_laid_out(job) else return
  seen = List.filled_by(max(job.track.size - 1, 0), index => index).filter(index => {
    job.track[index].is_lowered
      and job.track[index + 1].is_lowered
      and not billed.gaps.any(gap => gap.index == index)
  })

  // A move may stray from the fixes that it passes over, and a tip is rounded to a millimetre.
  reach = F64(job.width) / 2.0 + F64(job.rules.min_move) + 1.0
  for index, places in own_places(job.fields.map(one => places_in(job, one))) {
    missed = Set.of(places_by_patch(billed.fields[index]).join([]))
    for (row, column) in places.filter(place => not missed.has(place)) {
      (x, y) = ((F64(column) + 0.5) * F64(job.cell_size), (F64(row) + 0.5) * F64(job.cell_size))
      expect seen.any(leg => {
        distance_to_leg(x, y, job.track[leg].position, job.track[leg + 1].position) <= reach
      })
    }
  }
}

// A machine that's six metres wide goes east and west along a straight line, and is sometimes
// lifted. Each of its fixes is up to two centimetres to one side.
fn wobbling_to_and_fro(seed: Int) -> List<Fix> {
  var rng = random.new(seed), fixes = List<Fix>(), x = 0
  for second in 0..2 + rng.below(20) {
    x += rng.below(1201) - 600
    position = Point { x, y: rng.below(41) - 20 }
    fixes.push(Fix { time: Moment.from_seconds(second), position, is_lowered: rng.below(8) > 0 })
  }

  fixes
}

fn field_between(west: Int, east: Int, north: Int = 4000) -> Field {
  field(rectangle_mm(west, -4000, east, north), "Ben")
}

test "a machine that stays square to a boundary isn't billed beyond it" (seed: Int) {
  // Four centimetres sideways in half a metre puts a tip 24 cm out.
  margin = 250
  for offset in 0..20 {
    track = wobbling_to_and_fro(seed +% offset)
    eastings = track.map(fix => fix.position.x).sorted()
    (west, east) = (eastings[0] - margin, eastings[eastings.size - 1] + margin)
    fields = [field_between(west - 4000, west), field_between(east, east + 4000)]
    billed = bill(six_metre_job(fields, track))
    expect billed.fields.map(one => one.cells.worked) == [0, 0]
  }
}

// Two neighbours drew one sloping hedge. The southern one has corners along it, each rounded to a
// millimetre, and up to three centimetres over the line.
fn either_side_of_a_hedge(seed: Int) -> List<Field> {
  var rng = random.new(seed)
  (length, rise, over) = (20_000 + rng.below(80_000), rng.below(30_000), [0, 30][rng.below(2)])
  hedge: List<Position> = [Point { x: 0, y: 0 }, Point { x: length, y: rise }]
  var posts = List<Position>()
  for _ in 0..1 + rng.below(4) {
    x = rng.below(length)
    posts.push(Point { x, y: (x * rise + length / 2) / length + rng.below(over + 1) })
  }

  north = hedge + [Point { x: length, y: 50_000 }, Point { x: 0, y: 50_000 }]
  var south = hedge[..1] + posts.sorted_by(post => post.x) + hedge[1..]
  south.extend([Point { x: length, y: -20_000 }, Point { x: 0, y: -20_000 }])
  [field(north, "Ann"), field(south, "Ben")]
}

test "neighbours who drew the same hedge get their bills, and no cell is in both" (seed: Int) {
  fields = either_side_of_a_hedge(seed)
  billed = bill(six_metre_job(fields))

  // With no track, each field's missed patches are all of its cells.
  spans = billed.fields
    .flat_map(one => one.missed_patches.flat_map(patch => patch.spans))
    .sorted_by(span => (span.row, span.from))
  for index in 1..spans.size { expect spans[index - 1].is_before(spans[index]) }
}

test "doing the whole job again the next day costs nothing more" (seed: Int) {
  job = job_from(seed)
  once = bill_if_laid_out(job) else return
  next_day = job.track.map(fix => Fix { ..fix, time: fix.time + 24h })
  twice = bill(Job { ..job, track: job.track + next_day })
  expect twice.members == once.members
  expect twice.fields.map(one => one.cells.repeated) == once.fields.map(one => one.cells.worked)
}

test "the order of the fields changes no field's bill, nor whether the job is refused" (seed: Int) {
  job = each(job_from(seed), crowded_job_from(seed))
  var rng = random.new(seed), order = List.filled_by(job.fields.size, index => index).reversed()
  if order.size > 2 { rng.shuffle(edit order) }
  reordered = bill_if_laid_out(Job { ..job, fields: order.map(index => job.fields[index]) })
  expect reordered.map(billed => billed.fields)
    == bill_if_laid_out(job).map(billed => order.map(index => billed.fields[index]))
}

test "other fields only change a field's bill by the cells that it shares" (seed: Int) {
  job = each(job_from(seed), crowded_job_from(seed))
  billed = bill_if_laid_out(job) else return
  for index, together in billed.fields {
    alone = bill(Job { ..job, fields: [job.fields[index]] }).fields[0]
    expect together.cells.total + together.shared_cells == alone.cells.total
    expect 0 <= alone.cells.worked - together.cells.worked <= together.shared_cells
    if together.shared_cells == 0 { expect together == alone }
  }
}

test "asking for a return list changes nothing else in the bill" (seed: Int) {
  job = each(job_from(seed), crowded_job_from(seed))
  without_lists = bill_if_laid_out(with_return_list(job, seed)).map(billed => Bill {
    ..billed,
    fields: billed.fields.map(one => FieldBill { ..one, return_list: none }),
    members: billed.members.map(one => MemberBill { ..one, cost_to_finish: none }),
  })

  expect without_lists == bill_if_laid_out(job)
}

test "if no two fixes share a stamp, asking to spread them changes nothing" (seed: Int) {
  var job = with_return_list(each(job_from(seed), crowded_job_from(seed)), seed)
  job.track.dedup_by(fix => fix.time)
  expect bill_if_laid_out(Job { ..job, spread_shared_stamps: true }) == bill_if_laid_out(job)
}

test "spreading shared stamps hides none of the log's silences" (seed: Int) {
  job = with_coarse_stamps(job_from(seed), seed)
  spread = bill_if_laid_out(job) else return
  for gap in bill(Job { ..job, spread_shared_stamps: false }).gaps {
    if gap.reason is :silence { expect spread.gaps.has(gap) }
  }
}

// The first two stamps are a second apart, so the log's step is never one of its silences.
test "how long the signal was lost for changes nobody's bill" (seed: Int) {
  var job = with_coarse_stamps(job_from(seed), seed)
  first = job.track.first() else return
  job.track.insert(0, Fix { ..first, time: first.time - 1s })
  billed = bill_if_laid_out(job) else return

  var longer = copy job.track
  for leg in 0..job.track.size - 1 {
    if job.track[leg + 1].time - job.track[leg].time <= job.rules.max_interval { continue }
    for edit fix in longer[leg + 1..] { fix.time += 1h }
  }

  after = bill(Job { ..job, track: longer })
  expect after.fields == billed.fields and after.travel == billed.travel
}

fn shifted(point: Position, distance: Int) -> Position {
  Point { x: point.x + distance, y: point.y - distance }
}

test "the same job costs the same at the edge of the map" (seed: Int, is_east: Bool) {
  job = job_from(seed)
  here = bill_if_laid_out(job) else return
  far = 99_999_990_000 / job.cell_size * job.cell_size * if is_east { 1 } else { -1 }
  there = bill(Job {
    ..job,
    fields: job.fields.map(one => Field {
      ..one,
      boundary: one.boundary.map(corner => shifted(corner, far)),
      holes: one.holes.map(hole => hole.map(corner => shifted(corner, far))),
    }),
    track: job.track.map(fix => Fix { ..fix, position: shifted(fix.position, far) }),
  })

  expect there.fields.map(one => one.cells) == here.fields.map(one => one.cells)
  expect there.members == here.members and there.travel == here.travel
}

// The test's time limit checks the time, since the long field has billions of cells.
test "ground that the machine never came near adds no work, and takes no time" (seed: Int) {
  job = job_from(seed)
  (far, north) = (30_000_000 * job.cell_size, 500 * job.cell_size)
  (west, east) = each((-far, 8000), (-8000, far), (-far, far))
  short = bill(Job { ..job, fields: [field_between(-8000, 8000, north)] }).fields[0].cells
  long = bill(Job { ..job, fields: [field_between(west, east, north)] }).fields[0].cells
  expect (long.worked, long.repeated, long.unknown) == (short.worked, short.repeated, short.unknown)
}

test "enough of the random jobs have work, repeats, gaps and travel to test anything" {
  bills = List.filled_by(200, seed => job_from(seed)).filter_map(job => bill_if_laid_out(job))
  expect bills.count(one => one.travel.road > 0 and one.travel.in_fields > 0) > 20
  expect bills.count(one => one.travel.lowered_outside > 0) > 40
  expect bills.count(one => one.members.size == 1) > 20

  cells = bills.flat_map(billed => billed.fields.map(one => one.cells))
  expect cells.count(one => one.worked > 0) > 100
  expect cells.count(one => one.repeated > 0) > 40
  expect cells.count(one => one.unknown > 0) > 60
}

test "enough of the crowded jobs are billed with shared cells, and enough are refused" {
  jobs = List.filled_by(200, seed => crowded_job_from(seed))
  bills = jobs.filter_map(job => bill_if_laid_out(job))
  expect bills.count(billed => billed.fields.count(one => one.shared_cells > 0) > 2) > 50
  expect jobs.size - bills.size > 30
}

test "enough of the random return lists have split patches, scraps and partly unknown strips" {
  lists = List
    .filled_by(200, seed => with_return_list(job_from(seed), seed))
    .filter_map(job => bill_if_laid_out(job))
    .flat_map(billed => billed.fields.filter_map(one => one.return_list))
  expect lists.count(list => list.strips.size > 0 and list.scraps > 0) > 100
  expect lists.count(list => Set.of(list.strips.map(one => one.patch)).size < list.strips.size) > 5
  expect lists.count(list => list.strips.any(one => 0 < one.ground.unknown < one.ground.cells)) > 40
}

test "enough of the coarse logs have jumps that spreading clears, and gaps that it doesn't" {
  var cleared = 0, jumps = 0, silences = 0
  for seed in 0..200 {
    job = with_coarse_stamps(job_from(seed), seed)
    spread = bill_if_laid_out(job) else continue
    plain = bill(Job { ..job, spread_shared_stamps: false })
    if plain.gaps.any(gap => spread.gaps.all(left => left.index != gap.index)) { cleared += 1 }

    within_a_stamp = spread.gaps.filter(gap => gap.from.time == gap.to.time)
    if within_a_stamp.any(gap => gap.reason is :jump) { jumps += 1 }
    if within_a_stamp.any(gap => gap.reason is :silence) { silences += 1 }
  }

  expect cleared > 60 and jumps > 60 and silences > 20
}
