// Bills logs whose fixes share their time stamps. Lengths here are in millimetres.

import /fieldbill { Bill, Job, bill }
import /src/grid { Point }
import /src/samples { field, lowered, raised, rectangle_mm, six_metre_job }
import /src/track { Fix, Gap, GapReason, OutOfOrder, TrackRules }

fn as_logged(track: [Fix]) -> Job {
  six_metre_job([field(rectangle_mm(0, 0, 100_000, 6000))], track)
}

fn spreading(track: [Fix]) -> Job { Job { ..as_logged(track), spread_shared_stamps: true } }

// Drills east along the middle of the field.
fn pass(eastings: [Int], stamps: [Int]) -> List<Fix> {
  List.filled_by(eastings.size, at => lowered(stamps[at], Point { x: eastings[at], y: 3000 }))
}

// Drills the whole field, with a fix each half metre. `stamp` is given each fix's index.
fn whole_pass(stamp: fn(Int) -> Int) -> List<Fix> {
  pass(List.filled_by(201, index => 500 * index), List.filled_by(201, stamp))
}

fn gaps_in(billed: Bill) -> List<(Int, GapReason)> {
  billed.gaps.map(gap => (Int(gap.index), gap.reason))
}

fn worked_and_unknown(billed: Bill) -> (Int, Int) {
  (billed.fields[0].cells.worked, billed.fields[0].cells.unknown)
}

test "five fixes to a stamp are billed in full if the job asks, and as jumps if it doesn't" {
  track = whole_pass(index => index / 5)
  spread = bill(spreading(track))
  expect spread.gaps.is_empty() and worked_and_unknown(spread) == (60_000, 0)
  expect spread.members[0].charge == 2.70

  plain = bill(as_logged(track))
  expect plain.gaps.size == 160 and worked_and_unknown(plain) == (12_000, 48_000)
  expect plain.members[0].charge == 0.54
}

test "a spread leg may be as fast as its limit, and no faster" {
  stamps = [0, 0, 0, 0, 1]
  within = bill(spreading(pass([0, 2083, 4166, 6249, 8332], stamps)))
  expect within.gaps.is_empty() and worked_and_unknown(within) == (4980, 0)
  expect within.members[0].charge == 0.22

  over = bill(spreading(pass([0, 2083, 4167, 6249, 8332], stamps)))
  expect gaps_in(over) == [(1, :jump)] and worked_and_unknown(over) == (3720, 1260)
  expect over.members[0].charge == 0.17
}

test "stamps may be coarser than a second" {
  billed = bill(spreading(pass([0, 8000, 16_000, 24_000, 32_000], [0, 0, 2, 2, 4])))
  expect billed.gaps.is_empty() and worked_and_unknown(billed) == (19_200, 0)
  expect billed.members[0].charge == 0.86
}

test "the fixes with the last stamp are spread over the log's step, here a second" {
  within = bill(spreading(pass([0, 4000, 8000], [0, 1, 1])))
  expect within.gaps.is_empty() and within.fields[0].cells.worked == 4800

  over = bill(spreading(pass([0, 4000, 8200], [0, 1, 1])))
  expect gaps_in(over) == [(1, :jump)] and over.fields[0].cells.worked == 2400

  one_stamp = bill(spreading(pass([0, 4000], [0, 0])))
  expect one_stamp.gaps.is_empty() and one_stamp.fields[0].cells.worked == 2400
}

test "a wild fix is still two jumps, which give their fixes as they were logged" {
  var track = whole_pass(index => index / 5)
  track[102].position = Point { x: 51_000, y: 53_000 }
  billed = bill(spreading(track))
  expect billed.gaps == [
    Gap { index: 101, from: track[101], to: track[102], reason: :jump },
    Gap { index: 102, from: track[102], to: track[103], reason: :jump },
  ]
  expect billed.gaps.all(gap => gap.from.time == Moment.from_seconds(20) == gap.to.time)
  expect billed.fields[0].cells.worked == 59_400 and billed.members[0].charge == 2.67
}

test "travel is spread too" {
  track = List.filled_by(51, index => raised(index / 5, Point { x: 2000 * index, y: -10_000 }))
  spread = bill(spreading(track))
  expect spread.gaps.is_empty() and spread.travel.road == 100_000 and spread.members[0].charge == 0

  plain = bill(as_logged(track))
  expect plain.gaps.size == 40 and plain.travel.road == 20_000
}

test "stamps that run backwards are refused, and the same fix is named" {
  track = pass([0, 1000, 2000, 3000], [0, 0, 2, 1])
  expect bill(each(spreading(track), as_logged(track))) fails OutOfOrder { index: 3 }
}

test "a lost signal isn't hidden by spreading the fixes before it" {
  // At a metre a second, the last leg would pass as 19.2 m in 4 s.
  billed = bill(spreading(pass([0, 200, 400, 600, 800, 20_000], [0, 0, 0, 0, 0, 20])))
  expect gaps_in(billed) == [(4, :silence)] and worked_and_unknown(billed) == (480, 11_520)
}

test "stamps that step by more than max_interval need a longer one" {
  job = spreading(whole_pass(index => index / 50 * 10))
  expect gaps_in(bill(job)) == [(49, :silence), (99, :silence), (149, :silence), (199, :silence)]

  patient = bill(Job { ..job, rules: TrackRules { max_interval: 10s } })
  expect patient.gaps.is_empty() and worked_and_unknown(patient) == (60_000, 0)
}

test "if the shortest time between two stamps is a lost signal, it's still taken as the step" {
  // README.md warns of this: the second fix is 30 m off, and has ten seconds to get there.
  job = spreading(pass([0, 30_000, 1000, 20_000], [0, 0, 0, 30]))
  expect gaps_in(bill(job)) == [(0, :silence), (1, :silence), (2, :silence)]
  expect gaps_in(bill(Job { ..job, rules: TrackRules { max_interval: 10s } })) == [(2, :silence)]
}

test "two fixes that mark a lowering are spread too, which halves the next leg's time" {
  var track = pass([0, 8000, 8000, 16_000], [0, 1, 1, 2])
  track[1].is_lowered = false
  expect bill(as_logged(track)).gaps.is_empty()
  expect gaps_in(bill(spreading(track))) == [(2, :jump)]
}

// The whole field at five fixes to a stamp, with a pause that adds so many seconds after fix 99.
fn paused_for(seconds: Int) -> List<Fix> {
  whole_pass(index => index / 5 + if index < 100 { 0 } else { seconds })
}

fn beside_ben(track: [Fix]) -> Job {
  job = spreading(track)
  Job { ..job, fields: job.fields + [field(rectangle_mm(0, 6000, 100_000, 60_000), "Ben")] }
}

test "a wild fix just before a lost signal isn't billed to a neighbour" {
  var track = paused_for(19)
  track[97].position = Point { x: 48_500, y: 33_000 }
  billed = bill(beside_ben(track))
  expect billed.members.map(owed => owed.charge) == [2.66, 0.00]
  expect gaps_in(billed) == [(96, :jump), (97, :jump), (99, :silence)]
  expect billed.fields.map(one => (one.cells.worked, one.cells.unknown))
    == [(59_100, 600), (0, 17_405)]
}

test "a long pause is one silence, and a short one is no gap" {
  long = bill(beside_ben(paused_for(59)))
  expect gaps_in(long) == [(99, :silence)] and worked_and_unknown(long) == (59_700, 300)
  expect long.members[0].charge == 2.69

  short = bill(beside_ben(paused_for(4)))
  expect short.gaps.is_empty() and short.members[0].charge == 2.70
}

test "the fixes with the last stamp get a whole step, however coarse that is" {
  job = spreading(
    pass(List.filled_by(50, index => 2000 * index), List.filled_by(50, index => index / 10 * 10))
  )

  patient = bill(Job { ..job, rules: TrackRules { max_interval: 10s } })
  expect patient.gaps.is_empty() and worked_and_unknown(patient) == (58_800, 0)
  expect patient.members[0].charge == 2.65

  usual = bill(job)
  expect gaps_in(usual) == [(9, :silence), (19, :silence), (29, :silence), (39, :silence)]
  expect worked_and_unknown(usual) == (54_000, 4800) and usual.members[0].charge == 2.43
}
