// Asks for return lists. Lengths here are in millimetres, except that `at` takes metres.

import /fieldbill { Job, bill }
import /src/fields { Field }
import /src/grid { Point }
import /src/members { MemberBill }
import /src/price { Money, TooLarge }
import /src/return_lists { ReturnList }
import /src/samples { at, field, lowered, polygon_mm, raised, rectangle_mm, six_metre_job }
import /src/strips { ReturnRules }
import /src/track { Fix }

// Drills east along each northing, with a fix each second and each two metres, and returns raised.
fn passes(northings: [Int], west: Int = 0, east: Int = 100_000) -> List<Fix> {
  var fixes = List<Fix>()
  for y in northings {
    for x in west..=east by 2000 { fixes.push(lowered(fixes.size, Point { x, y })) }
    for back in 0..=east - west by 2000 {
      fixes.push(raised(fixes.size, Point { x: east - back, y }))
    }
  }

  fixes
}

fn with_list(fields: [Field], track: [Fix]) -> Job {
  Job { ..six_metre_job(fields, track), return_list: ReturnRules {} }
}

fn anns(south: Int, north: Int) -> Field { field(rectangle_mm(0, south, 100_000, north), "Ann") }

fn list_of(job: Job, rules: ReturnRules = ReturnRules {}, index: Int = 0) -> ReturnList {
  bill(Job { ..job, return_list: rules }).fields[index].return_list else panic("it was asked for")
}

fn sizes(list: ReturnList) -> List<Int> { list.strips.map(strip => strip.ground.cells) }

fn boxes(list: ReturnList) -> List<(Point, Point)> {
  list.strips.map(strip => (strip.ground.south_west, strip.ground.north_east))
}

fn ends_and_lengths(list: ReturnList) -> List<((Int, Int), (Int, Int), Int)> {
  list.strips.map(strip => {
    (first, second) = (strip.ends.first, strip.ends.second)
    ((first.x, first.y), (second.x, second.y), strip.length)
  })
}

fn a_metre_between_passes() -> Job { with_list([anns(0, 13_000)], passes([3000, 10_000])) }

test "a miss that's just wide enough and just large enough is a strip" {
  job = a_metre_between_passes()
  expect bill(job).members[0].charge == 5.40 and bill(job).gaps.is_empty()

  list = list_of(job, each(ReturnRules {}, ReturnRules { least_area: 100 }))
  expect sizes(list) == [10_000] and list.strips[0].patch == 0 and list.scraps == 0
  expect boxes(list) == [(at(0, 6), at(100, 7))]
  expect ends_and_lengths(list) == [((0, 6000), (99_900, 6900), 99_904)]
  expect list.cost_to_finish == 0.45
}

test "a miss that's too narrow or too small is scraps" {
  rules = each(
    ReturnRules { least_area: 101 },
    ReturnRules { least_area: Int.max_value() },
    ReturnRules { least_width: 1001 },
    ReturnRules { least_width: 1_000_000 },
  )

  list = list_of(a_metre_between_passes(), rules)
  expect list.strips.is_empty() and list.scraps == 10_000 and list.cost_to_finish == 0
}

test "a list is only made if it's asked for, and then by default for 1 m and 10 m²" {
  job = six_metre_job([anns(0, 13_000)])
  expect bill(job).fields[0].return_list is none and bill(job).members[0].cost_to_finish is none
  expect ReturnRules {} == ReturnRules { least_width: 1000, least_area: 10 }
}

test "two headlands that a sliver joins are one patch, but two strips" {
  job = with_list([anns(0, 12_200)], passes([3000, 9200], 4000, 98_000))
  billed = bill(job).fields[0]
  expect billed.charge == 5.08 and billed.missed_patches.map(patch => patch.cells) == [9200]

  both = list_of(job)
  expect sizes(both) == [4880, 2440] and both.scraps == 1880
  expect both.strips.all(strip => strip.patch == 0)
  expect ends_and_lengths(both)
    == [((0, 0), (3900, 12_100), 12_713), ((98_000, 0), (99_900, 12_100), 12_248)]

  larger = list_of(job, ReturnRules { least_area: 25 })
  expect larger.strips == both.strips[..1] and larger.scraps == 4320

  whole = list_of(job, ReturnRules { least_width: 1, least_area: 0 })
  expect whole.strips.map(strip => strip.ground) == billed.missed_patches and whole.scraps == 0

  expect [both, larger, whole].map(list => list.cost_to_finish) == [0.33, 0.22, 0.41]
}

test "a gap leaves a strip of unknown cells, and a tie goes by the first cell" {
  track = passes([3000], 0, 80_000)
    .filter(fix => not (fix.is_lowered and 22_000 <= fix.position.x <= 38_000))
  job = with_list([anns(0, 6000)], track)
  expect bill(job).members[0].charge == 1.62
  expect bill(job).gaps.map(gap => gap.to.time - gap.from.time) == [10s]

  list = list_of(job)
  expect boxes(list) == [(at(20, 0), at(40, 6)), (at(80, 0), at(100, 6))]
  expect list.strips.map(one => (one.ground.cells, one.length, Int(one.patch), one.ground.unknown))
    == [(12_000, 20_756, 0, 12_000), (12_000, 20_756, 1, 0)]
  expect list.cost_to_finish == 1.08
}

test "a block can't lie across two fields, even if they're one member's" {
  job = with_list([anns(0, 6600), anns(6600, 13_200)], passes([3000, 10_200]))
  list = list_of(job, index: each(0, 1))
  expect list.strips.is_empty() and list.scraps == 6000 and list.cost_to_finish == 0
}

test "a block can't have a shared cell" {
  job = with_list([anns(0, 7000), field(rectangle_mm(0, 6900, 100_000, 17_000), "Ben")], passes([
    3000,
  ]))
  expect list_of(job).strips.is_empty() and list_of(job).scraps == 9000

  bens = list_of(job, index: 1)
  expect bill(job).members[1].charge == 0 and sizes(bens) == [100_000]
  expect ends_and_lengths(bens) == [((0, 7000), (99_900, 16_900), 100_389)]
  expect bens.cost_to_finish == 4.50
  expect bill(job).members.filter_map(owed => owed.cost_to_finish) == [0, 4.50]
}

test "a small hole cuts a strip in two, though not its patch" {
  hole = rectangle_mm(30_000, 6400, 30_200, 6600)
  job = with_list([Field { ..anns(0, 7000), holes: [hole] }], passes([3000]))
  expect bill(job).fields[0].missed_patches.map(patch => patch.cells) == [9996]

  list = list_of(job)
  expect sizes(list) == [6980, 3000] and list.scraps == 16
  expect boxes(list) == [(Point { x: 30_200, y: 6000 }, at(100, 7)), (at(0, 6), at(30, 7))]
}

test "a cost to finish is the difference of two rounded charges, and a member gets their sum" {
  job = with_list([anns(0, 5000), anns(6000, 11_000)], passes([5500]))
  which = each(0, 1)
  (billed, list) = (bill(job).fields[which], list_of(job, index: which))
  expect billed.cells.worked == 25_000 and billed.charge == 1.13
  expect sizes(list) == [25_000] and list.cost_to_finish == 1.12
  expect bill(job).members == [MemberBill { member: "Ann", charge: 2.26, cost_to_finish: 2.24 }]
}

test "a cost to finish that doesn't fit is refused, for a field or for a member" {
  most = Money.units(Int.max_value())
  one_hectare = Job { ..with_list([anns(0, 100_000)], []), price_per_hectare: most }
  expect list_of(one_hectare).cost_to_finish == most

  expect bill(Job { ..one_hectare, fields: [anns(0, 101_000)] }) fails TooLarge {}
  two_fields = Job { ..one_hectare, fields: [anns(0, 100_000), anns(100_000, 101_000)] }
  expect bill(two_fields) fails TooLarge {}
  expect bill(Job { ..two_fields, return_list: none }).members[0].charge == 0
}

fn slanting(across: Int) -> ReturnList {
  corners = [(0, 0), (across, 0), (30_000 + across, 30_000), (30_000, 30_000)]
  list_of(with_list([field(polygon_mm(corners))], []))
}

test "a slanting miss has to be wider to hold a block" {
  list = slanting(1900)
  expect sizes(list) == [5610] and list.scraps == 90
  expect ends_and_lengths(list) == [((900, 0), (30_800, 29_900), 42_285)]
  expect slanting(1800).strips.is_empty() and slanting(1800).scraps == 5400
}
