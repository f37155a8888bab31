// Says when each fix is taken, for a logger that gives several fixes in a row the same time stamp.

import ./track { Fix }

// How long after its stamp each of a track's fixes is taken. The list is empty if they're all taken
// at their stamps. These aren't moments, since one past the latest possible stamp wouldn't fit.
pub data Timing { delays: List<Duration> = [] }

pub fn Timing.delay(self, index: Int) -> Duration { @delays.get(index) else 0s }

// Returns how long the leg from the fix with this index to the next is taken to have lasted.
pub fn Timing.elapsed(self, fixes: [Fix], leg: Int) -> Duration {
  stamped = fixes[leg + 1].time - fixes[leg].time
  if @delays.is_empty() { stamped } else { stamped - @delay(leg) + @delay(leg + 1) }
}

// Whether the fixes in `first..end` share a stamp, and the ones on either side have others.
spec fn is_a_run(fixes: [Fix], first: Int, end: Int) -> Bool {
  0 <= first < end <= fixes.size
    and (every index in first..end { fixes[index].time == fixes[first].time })
    and (first == 0 or fixes[first - 1].time != fixes[first].time)
    and (end == fixes.size or fixes[end].time != fixes[first].time)
}

// Whether a run shares out the time up to the next stamp, or just one step if there's no next stamp
// or a silence comes first.
spec fn spreads_run(
  timing: Timing,
  fixes: [Fix],
  first: Int,
  end: Int,
  max_interval: Duration,
  step: Duration,
) -> Bool {
  if not (0 <= first < end <= fixes.size) { return false }
  if end == fixes.size or fixes[end].time - fixes[first].time > max_interval {
    shares_out(timing, first, end, step)
  } else {
    shares_out(timing, first, end, fixes[end].time - fixes[first].time)
  }
}

// Whether the kth of the n fixes in `first..end` is delayed by k × period / n.
spec fn shares_out(timing: Timing, first: Size, end: Size, period: Duration) -> Bool {
  every index in first..end {
    timing.delay(index).micros() == (index - first) * period.micros() / (end - first)
  }
}

pub spec fn Timing.spreads(self, fixes: [Fix], max_interval: Duration, step: Duration) -> Bool {
  opaque
  every first in 0..fixes.size {
    every end in first + 1..=fixes.size {
      if is_a_run(fixes, first, end) { spreads_run(self, fixes, first, end, max_interval, step) }
    }
  }
}

spec fn is_in_order(fixes: [Fix]) -> Bool {
  every index in 1..fixes.size { fixes[index - 1].time <= fixes[index].time }
}

proof fn order_holds_throughout(fixes: [Fix]) {
  claim if is_in_order(fixes) {
    every j in 0..fixes.size {
      every i in 0..j { fixes[i].time <= fixes[j].time }
    }
  }

  if fixes.size > 1 { order_holds_throughout(fixes[..fixes.size - 1]) }
}

// Whether a time is the shortest between two different stamps, or a second if there's only one.
pub spec fn is_the_step(step: Duration, fixes: [Fix]) -> Bool {
  if has_one_stamp(fixes) { return step == 1s }
  step > 0s
    and (any index in 1..fixes.size { fixes[index].time - fixes[index - 1].time == step })
    and every a in fixes {
      every b in fixes { a.time >= b.time or step <= b.time - a.time }
    }
}

spec fn has_one_stamp(fixes: [Fix]) -> Bool {
  every fix in fixes { fix.time == fixes[0].time }
}

// Whether each leg lasts exactly from one delayed stamp to the next, and none runs backwards.
pub spec fn Timing.times_each_leg(self, fixes: [Fix]) -> Bool {
  opaque
  every leg in 0..fixes.size - 1 {
    start = fixes[leg].time.micros() + @delay(leg).micros()
    end = fixes[leg + 1].time.micros() + @delay(leg + 1).micros()
    start <= end and @elapsed(fixes, leg).micros() == end - start
  }
}

// Whether the fixes with the stamp just before a silence are all taken within less time than lies
// between any two different stamps.
pub spec fn Timing.borrows_from_no_silence(self, fixes: [Fix], max_interval: Duration) -> Bool {
  opaque
  every leg in 0..fixes.size - 1 {
    every index in 0..=leg {
      if fixes[leg + 1].time - fixes[leg].time > max_interval
          and fixes[index].time == fixes[leg].time {
        every a in fixes {
          every b in fixes { a.time >= b.time or @delay(index) < b.time - a.time }
        }
      }
    }
  }
}

// Whether a fix is taken no earlier than its stamp or the fix before it, and no later than the next
// stamp. The first fix with each stamp is taken at it.
spec fn keeps_its_place(delays: [Duration], fixes: [Fix], at: Int) -> Bool {
  if not (0 <= at < delays.size <= fixes.size) { return false }
  is_first = at == 0 or fixes[at - 1].time != fixes[at].time
  has_a_next_stamp = at + 1 < fixes.size and fixes[at].time != fixes[at + 1].time
  (if is_first { delays[at] == 0s } else { 0s <= delays[at - 1] <= delays[at] })
    and (not has_a_next_stamp or delays[at] <= fixes[at + 1].time - fixes[at].time)
}

pub fn step_of(fixes: [Fix]) -> Duration {
  claim result > 0s
  claim if is_in_order(fixes) { is_the_step(result, fixes) }

  var shortest: Duration? = none
  for index in 1..fixes.size {
    invariant if is_in_order(fixes) and not fixes.is_empty() {
      if shortest is some(step) {
        not has_one_stamp(fixes[..index]) and is_the_step(step, fixes[..index])
      } else {
        has_one_stamp(fixes[..index])
      }
    }

    wait = fixes[index].time - fixes[index - 1].time
    if wait > 0s { shortest = min(shortest else wait, wait) }
  }

  shortest else 1s
}

// Spreads each run of fixes that share a stamp evenly over the time up to the next stamp. The last
// run, and one that a silence follows, only get the log's step.
pub fn spread(fixes: [Fix], max_interval: Duration) -> Timing {
  claim result.spreads(fixes, max_interval, step_of(fixes))
  claim if is_in_order(fixes) {
    result.times_each_leg(fixes) and result.borrows_from_no_silence(fixes, max_interval)
  }

  claim if every index in 1..fixes.size { fixes[index - 1].time != fixes[index].time } {
    result == Timing {}
  }

  if not shares_a_stamp(fixes) { return Timing {} }

  proof order_holds_throughout(fixes)
  step = step_of(fixes)
  var delays = List<Duration>()
  for index, fix in fixes {
    invariant delays.size <= index
    invariant every at in delays.size..index {
      at + 1 < fixes.size and fixes[at].time == fixes[at + 1].time == fixes[delays.size].time
    }

    invariant not (0 < delays.size < fixes.size)
      or fixes[delays.size - 1].time != fixes[delays.size].time
    invariant every first in 0..delays.size {
      every end in first + 1..=delays.size {
        if is_a_run(fixes, first, end) {
          spreads_run(Timing { delays }, fixes, first, end, max_interval, step)
        }
      }
    }

    invariant if is_in_order(fixes) {
      every at in 0..delays.size { keeps_its_place(delays, fixes, at) }
    }

    invariant if is_in_order(fixes) {
      every leg in 0..min(delays.size, fixes.size - 1) {
        if fixes[leg + 1].time - fixes[leg].time > max_interval {
          every at in 0..=leg { fixes[at].time != fixes[leg].time or delays[at] < step }
        }
      }
    }

    next = fixes.get(index + 1)
    if next?.time == fix.time { continue }

    period = match next {
      some(after) if after.time - fix.time <= max_interval => after.time - fix.time
      else => step
    }

    add_run(edit delays, index + 1, period)
  }

  Timing { delays }
}

// Adds the delays of the fixes up to `end`, which share out a period.
fn add_run(edit delays: List<Duration>, end: Size, period: Duration) {
  spec first = old delays.size

  proved require delays.size < end
  claim delays.size == end and delays[..first] == old delays and delays[first] == 0s
  claim shares_out(Timing { delays }, first, end, period)
  claim if period > 0s {
    every at in first..end {
      0s <= delays[at] < period and (at == first or delays[at - 1] <= delays[at])
    }
  }

  count = end - delays.size
  for place in 0..count { delays.push(share_of(period, place, count)) }
}

fn shares_a_stamp(fixes: [Fix]) -> Bool {
  any index in 1..fixes.size { fixes[index - 1].time == fixes[index].time }
}

// A Duration's own product would be clamped before it was divided.
fn share_of(period: Duration, place: Int, count: Int) -> Duration {
  require 0 <= place < count
  claim result.micros() == place * period.micros() / count
  claim if period > 0s { 0s <= result < period }

  Int(i128(period.micros()) * place / count) * 1us
}
