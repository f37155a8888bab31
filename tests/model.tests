// A slow, plain version of the rules, which asks each cell about each shape. It shares only the
// types with the library.

import /fieldbill { FieldBill, Job, bill }
import /src/coverage { Cells }
import /src/ends { Ends }
import /src/fields { BadFields, Field }
import /src/grid { Point }
import /src/members { MemberBill }
import /src/overlaps { SharedGround }
import /src/patches { Patch }
import /src/price { Money }
import /src/return_lists { ReturnList }
import /src/strips { ReturnRules }
import /src/track { Gap, GapReason }
import /src/travel { Travel }
import ./jobs { crowded_job_from, job_from, with_coarse_stamps, with_return_list }

type Kind = work | travel | gap
type Place = (Int, Int)  // A row and a column.

fn length(a: Point, b: Point) -> F64 { F64(b.x - a.x).hypot(F64(b.y - a.y)) }
fn rounded(number: F64) -> Int { number.round().to_int() else panic("it's a small number") }

fn step_of(stamps: [Int]) -> Int {
  different = Set.of(stamps).keys()
  different.flat_map(a => different.filter(b => b > a).map(b => b - a)).min() else 1_000_000
}

// Returns when a fix is taken, in microseconds. The track is in order, so those that share its
// stamp are all in a row.
fn time_of(job: Job, index: Int) -> Int {
  t = job.track[index].time.micros()
  if not job.spread_shared_stamps { return t }

  stamps = job.track.map(fix => fix.time.micros())
  u = match stamps.first_where(stamp => stamp > t) {
    some(next) if next - t <= job.rules.max_interval.micros() => next
    else => t + step_of(stamps)
  }

  (k, n) = (stamps[..index].count(stamp => stamp == t), stamps.count(stamp => stamp == t))
  t + k * (u - t) / n
}

fn is_late(job: Job, leg: Int) -> Bool {
  time_of(job, leg + 1) - time_of(job, leg) > job.rules.max_interval.micros()
    or job.track[leg + 1].time - job.track[leg].time > job.rules.max_interval
}

fn kind_of(job: Job, leg: Int) -> Kind {
  (a, b) = (job.track[leg], job.track[leg + 1])
  is_down = a.is_lowered and b.is_lowered
  speed = if is_down { job.rules.max_work_speed } else { job.rules.max_travel_speed }
  reach = speed * 1_000_000 * (time_of(job, leg + 1) - time_of(job, leg)) / 3_600_000_000
  if is_late(job, leg) or length(a.position, b.position) > F64(reach) { return :gap }

  if is_down { :work } else { :travel }
}

// Returns the points of each unbroken stretch of one kind, without those that are too near the
// last. A line that has got anywhere ends at its stretch's last point, if that's further ahead.
fn lines_of(job: Job, kind: Kind) -> List<List<Point>> {
  var stretches = List<List<Point>>()
  for index, fix in job.track {
    if index == 0 or kind_of(job, index - 1) != kind { stretches.push([]) }
    stretches[stretches.size - 1].push(fix.position)
  }

  stretches.map(stretch => {
    var line: List<Point> = [stretch[0]]
    for point in stretch {
      if length(line[line.size - 1], point) >= F64(job.rules.min_move) { line.push(point) }
    }

    (a, b, end) = (line[max(line.size - 2, 0)], line[line.size - 1], stretch[stretch.size - 1])
    if (b.x - a.x) * (end.x - b.x) + (b.y - a.y) * (end.y - b.y) > 0 { line[line.size - 1] = end }
    line
  })
}

// Returns where the machine's left (1) or right (-1) tip is at `middle`, going from a to b.
fn tip(job: Job, middle: Point, side: Int, a: Point, b: Point) -> Point {
  scale = F64(side * job.width) / (2.0 * length(a, b))
  Point {
    x: middle.x - rounded(F64(b.y - a.y) * scale),
    y: middle.y + rounded(F64(b.x - a.x) * scale),
  }
}

fn rectangle_along(job: Job, a: Point, b: Point) -> List<Point> {
  [tip(job, a, 1, a, b), tip(job, b, 1, a, b), tip(job, b, -1, a, b), tip(job, a, -1, a, b)]
}

// Worked ground, with the number of its pass, the ends of its move, and how far along its line it
// starts. A bend's move has no length.
type Piece { corners: List<Point>, pass: Int, a: Point, b: Point, start: Int }

// Returns how far along its line the machine is when it passes over a cell's centre.
fn passing(job: Job, piece: Piece, place: Place) -> Int {
  (a, b) = (piece.a, piece.b)
  if a == b { return piece.start }
  (x, y) = ((F64(place.1) + 0.5) * F64(job.cell_size), (F64(place.0) + 0.5) * F64(job.cell_size))
  along = ((x - F64(a.x)) * F64(b.x - a.x) + (y - F64(a.y)) * F64(b.y - a.y)) / length(a, b)
  piece.start + rounded(along.clamp(0.0, length(a, b)))
}

fn pieces_of_work(job: Job) -> List<Piece> {
  var pieces = List<Piece>(), pass = 0
  for line in lines_of(job, :work) {
    var start = 0
    for index in 1..line.size {
      (before, a, b) = (line[max(index - 2, 0)], line[index - 1], line[index])
      ahead = (a.x - before.x) * (b.x - a.x) + (a.y - before.y) * (b.y - a.y)
      leftward = (a.x - before.x) * (b.y - a.y) - (a.y - before.y) * (b.x - a.x)
      if index == 1 or ahead < 0 {
        pass += 1
      } else {
        outside = -leftward.sign()
        corners: List<Point> = [a, tip(job, a, outside, before, a), tip(job, a, outside, a, b)]
        pieces.push(Piece { corners, pass, a, b: a, start })
      }

      pieces.push(Piece { corners: rectangle_along(job, a, b), pass, a, b, start })
      start += rounded(length(a, b))
    }
  }

  pieces
}

fn gaps_of(job: Job) -> List<Gap> {
  var gaps = List<Gap>()
  for index in 1..job.track.size {
    (from, to) = (job.track[index - 1], job.track[index])
    if kind_of(job, index - 1) != :gap { continue }
    reason: GapReason = if is_late(job, index - 1) { :silence } else { :jump }
    gaps.push(Gap { index: index - 1, from, to, reason })
  }

  gaps
}

fn gap_rectangles(job: Job) -> List<List<Point>> {
  gaps_of(job)
    .filter(gap => gap.from.position != gap.to.position)
    .map(gap => rectangle_along(job, gap.from.position, gap.to.position))
}

// Returns how far the machine drove with its middles inside the fields, and how far outside them.
fn distances_of(job: Job, kind: Kind, in_fields: [Place]) -> (Int, Int) {
  var inside = 0, outside = 0
  for line in lines_of(job, kind) {
    for index in 1..line.size {
      (a, b) = (line[index - 1], line[index])
      middle = ((a.y + b.y).floor_div(2 * job.cell_size), (a.x + b.x).floor_div(2 * job.cell_size))
      edit sum = if in_fields.has(middle) { inside } else { outside }
      sum += rounded(length(a, b))
    }
  }

  (inside, outside)
}

fn travel_of(job: Job, places: [Place]) -> Travel {
  (in_fields, road) = distances_of(job, :travel, places)
  Travel { road, in_fields, lowered_outside: distances_of(job, :work, places).1 }
}

// Counts the sides that a ray meets as it goes west from the cell's centre.
fn encloses(job: Job, corners: [Point], place: Place) -> Bool {
  (x, y) = ((2 * place.1 + 1) * job.cell_size, (2 * place.0 + 1) * job.cell_size)
  var is_inside = false
  for index, a in corners {
    b = corners[(index + 1) % corners.size]
    if (2 * a.y <= y) == (2 * b.y <= y) { continue }
    east_of_side = (x - 2 * a.x) * (b.y - a.y) - (y - 2 * a.y) * (b.x - a.x)
    if east_of_side * (b.y - a.y).sign() >= 0 { is_inside = not is_inside }
  }

  is_inside
}

pub fn places_in(job: Job, field: Field) -> List<Place> {
  reach = 8000 / job.cell_size
  var places = List<Place>()
  for row in -reach..reach {
    for column in -reach..reach {
      if encloses(job, field.boundary.map(corner => Point { ..corner }), (row, column))
          and not field.holes.any(
            hole => encloses(job, hole.map(corner => Point { ..corner }), (row, column))
          ) {
        places.push((row, column))
      }
    }
  }

  places
}

// Floods each patch from its first cell.
fn patches_of(missed: [Place]) -> List<List<Place>> {
  var left = Set.of(missed), patches = List<List<Place>>()
  for first in missed {
    var patch = List<Place>(), waiting: List<Place> = [first]
    while waiting.pop() is some((row, column)) {
      if not left.has((row, column)) { continue }
      _ = left.swap_remove((row, column))
      patch.push((row, column))
      waiting.extend([(row - 1, column), (row + 1, column), (row, column - 1), (row, column + 1)])
    }

    if not patch.is_empty() { patches.push(patch.sorted()) }
  }

  patches.sorted_by(patch => -patch.size)
}

fn south_west_of(job: Job, place: Place) -> Point {
  Point { x: place.1 * job.cell_size, y: place.0 * job.cell_size }
}

fn box_of(job: Job, patch: [Place]) -> (Point, Point) {
  (rows, columns) = (patch.map(place => place.0).sorted(), patch.map(place => place.1).sorted())
  beyond = (rows[patch.size - 1] + 1, columns[patch.size - 1] + 1)
  (south_west_of(job, (rows[0], columns[0])), south_west_of(job, beyond))
}

fn places_of(patch: Patch) -> List<Place> {
  patch.spans.flat_map(
    span => List.filled_by(span.to - span.from, at => (span.row, span.from + at))
  )
}

pub fn places_by_patch(billed: FieldBill) -> List<List<Place>> {
  billed.missed_patches.map(patch => places_of(patch))
}

fn cents_for(job: Job, cells: Int) -> Int {
  area = cells * job.cell_size * job.cell_size
  (area * job.price_per_hectare.units + 5_000_000_000) / 10_000_000_000
}

// Tries a block with its south-west corner at each missed cell.
fn strips_of(job: Job, rules: ReturnRules, missed: [Place]) -> List<List<Place>> {
  var side = 1
  while side * job.cell_size < rules.least_width { side += 1 }

  all_missed = Set.of(missed)
  var in_blocks = Set<Place>()
  for (row, column) in missed {
    block = List.filled_by(side * side, at => (row + at / side, column + at % side))
    if block.all(place => all_missed.has(place)) { in_blocks.extend(block) }
  }

  patches_of(missed.filter(place => in_blocks.has(place)))
    .filter(group => group.size * job.cell_size * job.cell_size >= rules.least_area * 1_000_000)
}

// Tries every pair in order, and keeps the first of those that are furthest apart.
fn ends_of(job: Job, places: [Place]) -> Ends {
  var best = (places[0], places[0]), most = 0
  for index, a in places {
    for b in places[index..] {
      squared = (b.0 - a.0) * (b.0 - a.0) + (b.1 - a.1) * (b.1 - a.1)
      if squared > most { (best, most) = ((a, b), squared) }
    }
  }

  Ends { first: south_west_of(job, best.0), second: south_west_of(job, best.1) }
}

fn check_return_list(
  job: Job,
  worked: Int,
  missed: [Place],
  unknown: Set<Place>,
  list: ReturnList,
) {
  rules = job.return_list else panic("only a job that asks gets a list")
  (expected, patches) = (strips_of(job, rules, missed), patches_of(missed))
  expect list.strips.map(found => places_of(found.ground)) == expected
  for index, places in expected {
    found = list.strips[index]
    expect found.ground.cells == places.size
    expect found.ground.unknown == places.count(place => unknown.has(place))
    expect (found.ground.south_west, found.ground.north_east) == box_of(job, places)
    expect Set.of(patches[found.patch]).has_all(Set.of(places))
    expect found.ends == ends_of(job, places)
    expect found.length == rounded(length(found.ends.first, found.ends.second))
  }

  in_strips = expected.sum(places => places.size)
  expect list.scraps == missed.size - in_strips
  expect list.cost_to_finish.units == cents_for(job, worked + in_strips) - cents_for(job, worked)
}

fn check_field(job: Job, field: Field, places: [Place], billed: FieldBill) {
  expect billed.name == field.name and billed.member == field.member

  (pieces, gaps) = (pieces_of_work(job), gap_rectangles(job))
  var missed = List<Place>(), unknown = Set<Place>(), repeated = 0
  for place in places {
    over = pieces.filter(piece => encloses(job, piece.corners, place))
    passings = over.map(piece => (piece.pass, passing(job, piece, place)))
    if passings.any(a => passings.any(b => a.0 != b.0 or b.1 - a.1 > job.width + 2)) {
      repeated += 1
    }

    if not over.is_empty() { continue }
    missed.push(place)
    if gaps.any(corners => encloses(job, corners, place)) { unknown.add(place) }
  }

  worked = places.size - missed.size
  expect billed.cells
    == Cells { total: places.size, worked, repeated, missed: missed.size, unknown: unknown.size }

  patches = patches_of(missed)
  expect places_by_patch(billed) == patches
  expect billed.missed_patches.map(patch => (patch.cells, patch.unknown))
    == patches.map(patch => (patch.size, patch.count(place => unknown.has(place))))
  expect billed.missed_patches.map(patch => (patch.south_west, patch.north_east))
    == patches.map(patch => box_of(job, patch))

  expect billed.worked_area.units == worked * job.cell_size * job.cell_size
  expect billed.charge.units == cents_for(job, worked)

  expect (billed.return_list is none) == (job.return_list is none)
  if billed.return_list is some(list) { check_return_list(job, worked, missed, unknown, list) }
}

fn members_of(field_bills: [FieldBill]) -> List<MemberBill> {
  var members = List<Text>()
  for billed in field_bills { members.push_unique(billed.member) }
  members.map(member => {
    theirs = field_bills.filter(billed => billed.member == member)
    quotes = theirs.filter_map(billed => billed.return_list.map(list => list.cost_to_finish.units))
    MemberBill {
      member,
      charge: Money.units(theirs.sum(billed => billed.charge.units)),
      cost_to_finish: if quotes.is_empty() { none } else { Money.units(quotes.sum()) },
    }
  })
}

// Returns the places that each field has, and that no other has.
pub fn own_places(alone: [List<Place>]) -> List<List<Place>> {
  var claims = Map<Place, Int>()
  for place in alone.join([]) { claims.increment(place) }
  alone.map(places => places.filter(place => claims.get(place) == 1))
}

fn in_both(a: [Place], b: [Place]) -> List<Place> {
  others = Set.of(b)
  a.filter(place => others.has(place))
}

fn pairs_of(job: Job, alone: [List<Place>]) -> List<SharedGround> {
  var pairs = List<SharedGround>()
  for field in 0..alone.size {
    for other in field + 1..alone.size {
      places = in_both(alone[field], alone[other])
      first = places.min() else continue
      pairs.push(SharedGround {
        field,
        other,
        cells: places.size,
        place: south_west_of(job, first),
      })
    }
  }

  pairs
}

fn check_job(job: Job) {
  alone = job.fields.map(field => places_in(job, field))
  own = own_places(alone)
  indexes = List.filled_by(job.fields.size, index => index)
  if alone.find_where(places => places.is_empty()) is some(empty) {
    expect bill(job) fails BadFields.no_cells(index) and index == empty
  } else if indexes.first_where(at => 20 * (alone[at].size - own[at].size) > alone[at].size)
      is some(first) {
    // The refusal also names the neighbour that it shares most cells with, or the earliest of them.
    most = indexes.filter(at => at != first).min_by(at => -in_both(alone[first], alone[at]).size)
    neighbour = most else panic("there are two fields")
    expect bill(job) fails BadFields.overlap(field, other, near)
      and (field, other) == (min(first, neighbour), max(first, neighbour))
      and near == south_west_of(job, in_both(alone[field], alone[other])[0])
  } else {
    billed = bill(job)
    expect billed.fields.size == job.fields.size
    for index, field in job.fields { check_field(job, field, own[index], billed.fields[index]) }
    expect billed.fields.map(one => one.shared_cells)
      == indexes.map(at => alone[at].size - own[at].size)
    expect billed.shared_ground == pairs_of(job, alone)
    expect billed.members == members_of(billed.fields)
    expect billed.travel == travel_of(job, own.join([]))
    expect billed.gaps == gaps_of(job)
  }
}

test "a bill agrees with asking each cell about each shape" (seed: Int) {
  check_job(job_from(seed))
}

test "a bill agrees with the model when neighbours' boundaries lie over each other" (seed: Int) {
  check_job(crowded_job_from(seed))
}

test "a bill with a return list agrees with the model" (seed: Int) {
  check_job(with_return_list(each(job_from(seed), crowded_job_from(seed)), seed))
}

test "a bill for shared stamps agrees with the model, whether or not they're spread" (seed: Int) {
  job = with_coarse_stamps(with_return_list(job_from(seed), seed), seed)
  check_job(Job { ..job, spread_shared_stamps: each(true, false) })
}
