import ./samples { at, lowered, raised }

fn stamped(seconds: [Int]) -> List<Fix> { seconds.map(second => lowered(second, at(0, 0))) }

fn delays_of(fixes: [Fix]) -> List<Duration> {
  timing = spread(fixes, 5s)
  List.filled_by(fixes.size, index => timing.delay(index))
}

fn legs_of(fixes: [Fix]) -> List<Duration> {
  timing = spread(fixes, 5s)
  List.filled_by(fixes.size - 1, leg => timing.elapsed(fixes, leg))
}

test "fixes that share a stamp are spread up to the next, and the last ones over a step" {
  fixes = stamped([0, 0, 0, 0, 1, 2, 2, 5, 5])
  expect delays_of(fixes) == [0s, 250ms, 500ms, 750ms, 0s, 0s, 1500ms, 0s, 500ms]
  expect legs_of(fixes) == [250ms, 250ms, 250ms, 250ms, 1s, 1500ms, 1500ms, 500ms]
}

test "a log's step is the shortest time between two different stamps, or else a second" {
  expect step_of(stamped([0, 0, 9, 12, 12, 20])) == 3s
  expect step_of(stamped([7, 7][..each(0..=2)])) == 1s
}

test "the fixes before a wait get all of it, unless it's a silence" {
  expect delays_of(stamped([0, 2, 2, 7])) == [0s, 0s, 2500ms, 0s]
  expect delays_of(stamped([0, 2, 2, 8])) == [0s, 0s, 1s, 0s]
}

test "each fix's time is rounded down by itself, even before 1970" {
  start = each(0, -7)
  fixes = stamped([start, start, start, start + 1])
  expect delays_of(fixes) == [0s, 333_333us, 666_666us, 0s]
  expect legs_of(fixes) == [333_333us, 333_333us, 333_334us]
}

test "a fix counts whether it's raised or lowered, and even if it repeats a position" {
  fixes = [raised(3, at(0, 0)), lowered(3, at(0, 0)), lowered(3, at(0, 0)), lowered(3, at(1, 0))]
  expect delays_of(fixes) == [0s, 250ms, 500ms, 750ms]
}

test "fixes with stamps of their own are taken at them" {
  expect spread(stamped([0, 1, 60][..each(0..=3)]), 5s) == Timing {}
}

test "the earliest and the latest stamps are spread exactly" {
  first = Moment.checked_from_micros(-(1 << 59)) else panic("it's the earliest moment")
  last = Moment.checked_from_micros(1 << 59) else panic("it's the latest moment")
  fixes = (List.filled(16, first) + [last, last]).map(time => Fix { ..lowered(0, at(0, 0)), time })
  expect legs_of(fixes) == List.filled(16, (1 << 56) * 1us) + [(1 << 59) * 1us]
}
