// Pins what a bill says at the limits that README.md and NOTES.md warn of.

import /fieldbill { Bill, Job, bill }
import /src/coverage { Cells }
import /src/grid { Point }
import /src/members { MemberBill }
import /src/samples { at, field, lowered, plain_pass, raised, rectangle, six_metre_job }
import /src/strips { ReturnRules }
import /src/track { Fix, TrackRules }
import /src/travel { Travel }

// The field is as large as one plain pass, and the job asks for a return list.
fn in_narrow_field(track: [Fix]) -> Job {
  Job { ..six_metre_job([field(rectangle(0, 0, 100, 6))], track), return_list: ReturnRules {} }
}

fn worked_and_charge(job: Job) -> (Int, Text) {
  billed = bill(job).fields[0]
  (billed.cells.worked, "{billed.charge}")
}

// Returns each strip's count of cells, and of those that are unknown.
fn strips_in(billed: Bill) -> List<(Int, Int)> {
  billed.fields
    .filter_map(one => one.return_list)
    .flat_map(list => list.strips.map(strip => (strip.ground.cells, strip.ground.unknown)))
}

test "an odd width may be swept a millimetre too wide" {
  job = six_metre_job([field(rectangle(0, 0, 100, 10))], plain_pass(3051))
  expect worked_and_charge(job) == (60_000, "2.70")
  expect worked_and_charge(Job { ..job, width: 6001 }) == (61_000, "2.75")
}

test "a leg that's lowered at just one end is missed, and is neither unknown nor a gap" {
  var track = plain_pass(3000)
  for index in 5..50 by 10 { track[index].is_lowered = false }

  billed = bill(in_narrow_field(track))
  expect billed.gaps.is_empty() and billed.travel.in_fields == 20_000
  expect billed.fields[0].cells == Cells { total: 60_000, worked: 48_000, missed: 12_000 }
  expect strips_in(billed) == List.filled(5, (2400, 0))
  expect billed.members[0].charge == 2.16 and billed.members[0].cost_to_finish == 0.54
}

test "a larger min_move can wipe out the charge for a fast log with many jumps" {
  track = List.filled_by(501, index => Fix {
    time: Moment.from_ms(100 * index),
    position: Point { x: 200 * index + if index % 10 == 5 { 700 } else { 0 }, y: 3000 },
    is_lowered: true,
  })

  usual = bill(in_narrow_field(track))
  expect usual.gaps.map(gap => gap.reason) == List.filled(50, :jump) and usual.gaps[0].index == 4
  expect usual.fields[0].cells
    == Cells { total: 60_000, worked: 48_000, repeated: 15_000, missed: 12_000, unknown: 12_000 }
  expect strips_in(usual).is_empty() and usual.members[0].charge == 2.16

  larger = bill(Job { ..in_narrow_field(track), rules: TrackRules { min_move: 3000 } })
  expect larger.fields[0].cells == Cells { total: 60_000, missed: 60_000, unknown: 27_000 }
  expect strips_in(larger) == [(60_000, 27_000)] and larger.members[0].charge == 0
}

test "with coarse cells, a pass that's two metres further north may cost half as much" {
  job = Job {
    ..six_metre_job([field(rectangle(0, 0, 100, 20))], plain_pass(4000)),
    cell_size: 4000,
  }

  expect bill(job).fields[0].cells.total == 125
  expect worked_and_charge(job) == (50, "3.60")
  expect worked_and_charge(Job { ..job, track: plain_pass(6000) }) == (25, "1.80")
}

test "two stamps that are unusually close make jumps of the legs before a silence" {
  first = Fix { ..lowered(0, at(0, 3)), time: Moment.from_ms(900) }
  rest = List.filled_by(201, index => {
    lowered(1 + index / 5 + if index < 100 { 0 } else { 59 }, Point { x: 500 * index, y: 3000 })
  })

  job = six_metre_job([field(rectangle(0, 0, 100, 6))], [first] + rest)
  billed = bill(Job { ..job, spread_shared_stamps: true })
  expect billed.gaps.map(gap => (Int(gap.index), gap.reason))
    == [(96, :jump), (97, :jump), (98, :jump), (99, :jump), (100, :silence)]
  expect billed.fields[0].cells
    == Cells { total: 60_000, worked: 58_500, missed: 1500, unknown: 1500 }
  expect billed.members[0].charge == 2.63
}

test "a silence makes cells unknown in each field that it crosses, even between raised fixes" {
  fields = [
    field(rectangle(0, 0, 10, 10), "Ann"),
    field(rectangle(20, 0, 30, 10), "Ben"),
    field(rectangle(130, 0, 140, 10), "Ann"),
  ]

  job = six_metre_job(fields, [raised(0, at(5, 3)), raised(60, at(135, 3))])
  billed = bill(Job { ..job, return_list: ReturnRules {} })
  expect billed.gaps.map(gap => gap.reason) == [:silence] and billed.travel == Travel {}
  expect strips_in(billed) == [(10_000, 3000), (10_000, 6000), (10_000, 3000)]
  expect billed.members == [
    MemberBill { member: "Ann", charge: 0, cost_to_finish: 0.90 },
    MemberBill { member: "Ben", charge: 0, cost_to_finish: 0.45 },
  ]
}
