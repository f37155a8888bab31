import ./grid { Point }
import ./samples { at, lowered, raised }

const usual = TrackRules {}
const as_logged = Timing {}

fn TrackRules.gap_between(self, from: Fix, to: Fix) -> GapReason? {
  @gap_reason(from, to, to.time - from.time)
}

fn east(x: Int) -> Position { Point { x, y: 0 } }

test "a leg is work only if the machine was lowered at both ends" {
  expect usual.activity(lowered(0, at(0, 0)), lowered(1, at(3, 0)), 1s) == :work
  expect usual.activity(lowered(0, at(0, 0)), raised(1, at(3, 0)), 1s) == :travel
  expect usual.activity(raised(0, at(0, 0)), lowered(1, at(3, 0)), 1s) == :travel
  expect usual.activity(raised(0, at(0, 0)), raised(1, at(3, 0)), 1s) == :travel
}

test "a leg may take as long as the limit, and no longer" {
  (from, to) = (lowered(0, at(0, 0)), lowered(5, at(9, 0)))
  expect usual.gap_between(from, to) is none
  expect usual.gap_between(from, Fix { ..to, time: to.time + 1us }) == :silence
}

test "a leg may be as fast as its limit, and no faster" {
  expect usual.gap_between(lowered(0, east(0)), lowered(3, east(25_000))) is none
  expect usual.gap_between(lowered(0, east(0)), lowered(3, east(25_001))) == :jump
  expect usual.gap_between(lowered(0, east(0)), raised(3, east(83_333))) is none
  expect usual.gap_between(lowered(0, east(0)), raised(3, east(83_334))) == :jump
}

test "two fixes at the same time are a jump, unless they're in the same place" {
  expect usual.gap_between(lowered(7, east(0)), raised(7, east(0))) is none
  expect usual.gap_between(lowered(7, east(0)), lowered(7, east(1))) == :jump
}

test "a leg is judged by the time that it's given, but a silence between its stamps stays one" {
  from = lowered(0, east(0))
  expect usual.gap_reason(from, lowered(0, east(25_000)), 3s) is none
  expect usual.gap_reason(from, lowered(5, east(25_001)), 3s) == :jump
  expect usual.gap_reason(from, from, 5s + 1us) == :silence
  expect usual.gap_reason(from, Fix { ..from, time: from.time + 5s + 1us }, 3s) == :silence
}

test "the longest and fastest leg that can be asked about is judged exactly" {
  rules = TrackRules { max_interval: Duration.from_seconds(Int.max_value()), max_work_speed: 1000 }
  from = lowered(-500_000_000_000, at(-100_000_000, -100_000_000))
  expect rules.gap_between(from, lowered(500_000_000_000, at(100_000_000, 100_000_000))) is none
}

test "time may stand still, but may not run backwards" {
  track = [5, 6, 6, 4].map(second => raised(second, at(0, 0)))
  check_order(track[..each(0..=3)])
  expect check_order(track) fails OutOfOrder { index: 3 }
}

test "each gap is listed, and is a move of its own" {
  track = [lowered(0, at(0, 0)), lowered(1, at(2, 0)), lowered(60, at(2, 0)), raised(61, at(99, 0))]
  expect gaps(track, as_logged, usual) == [
    Gap { index: 1, from: track[1], to: track[2], reason: :silence },
    Gap { index: 2, from: track[2], to: track[3], reason: :jump },
  ]
  expect moves(track, as_logged, usual) == [
    Move { activity: :work, from: 0, to: 1 },
    Move { activity: :gap, from: 1, to: 2 },
    Move { activity: :gap, from: 2, to: 3 },
  ]
}

test "short legs are joined, and the last move reaches the last lowered fix" {
  track = List.filled_by(6, i => lowered(i, east(250 * i))) + [raised(6, east(3000))]
  expect moves(track, as_logged, usual) == [
    Move { activity: :work, from: 0, to: 2 },
    Move { activity: :work, from: 2, to: 5 },
    Move { activity: :travel, from: 5, to: 6 },
  ]
}

test "a last fix that's passed over only ends the move if it's further ahead" {
  (x, end) = each((499, 1), (500, 1), (501, 2))
  track = [lowered(0, east(0)), lowered(1, east(500)), lowered(2, Point { x, y: 400 })]
  expect moves(track, as_logged, usual) == [Move { activity: :work, from: 0, to: end }]
}

test "half a metre is a move, and a millimetre less isn't" {
  expect moves([lowered(0, east(0)), lowered(1, east(500))], as_logged, usual).size == 1
  expect moves([lowered(0, east(0)), lowered(1, east(499))], as_logged, usual).is_empty()
}

test "a machine that's standing still makes no move" {
  track =
    List.filled_by(each(0, 1, 600), i => lowered(i, Point { x: i * 7 % 300, y: i * 11 % 300 }))
  expect moves(track, as_logged, usual).is_empty()
}
