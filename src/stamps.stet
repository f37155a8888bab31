// Says when each fix is taken, for a logger that gives several fixes in a row the same time stamp.

import ./track { Fix }

// How long after its stamp each of a track's fixes is taken. The list is empty if they're all taken
// at their stamps. These aren't moments, since one past the latest possible stamp wouldn't fit.
pub data Timing { delays: List<Duration> = [] }

pub fn Timing.delay(self, index: Int) -> Duration { @delays.get(index) else 0s }

// Returns how long the leg from the fix with this index to the next is taken to have lasted.
pub fn Timing.elapsed(self, fixes: [Fix], leg: Int) -> Duration {
  stamped = fixes[leg + 1].time - fixes[leg].time
  if @delays.is_empty() { stamped } else { stamped - @delay(leg) + @delay(leg + 1) }
}

// Whether the fixes in `first..end` share a stamp, and the ones on either side have others.
spec fn is_a_run(fixes: [Fix], first: Int, end: Int) -> Bool {
  0 <= first < end <= fixes.size
    and (every index in first..end { fixes[index].time == fixes[first].time })
    and (first == 0 or fixes[first - 1].time != fixes[first].time)
    and (end == fixes.size or fixes[end].time != fixes[first].time)
}

// Whether the kth of n fixes that are stamped t, before one that's stamped u, is delayed by
// k × (u − t) / n.
spec fn spreads_run(timing: Timing, fixes: [Fix], first: Int, end: Int) -> Bool {
  if not (0 <= first < end <= fixes.size) { return false }
  t = fixes[first].time.micros()
  u = if end == fixes.size { t + 1_000_000 } else { fixes[end].time.micros() }
  every index in first..end {
    timing.delay(index).micros() == (index - first) * (u - t) / (end - first)
  }
}

pub spec fn Timing.spreads(self, fixes: [Fix]) -> Bool {
  opaque
  every first in 0..fixes.size {
    every end in first + 1..=fixes.size {
      if is_a_run(fixes, first, end) { spreads_run(self, fixes, first, end) }
    }
  }
}

// Whether each leg lasts exactly from one delayed stamp to the next, and none runs backwards.
pub spec fn Timing.times_each_leg(self, fixes: [Fix]) -> Bool {
  opaque
  every leg in 0..fixes.size - 1 {
    start = fixes[leg].time.micros() + @delay(leg).micros()
    end = fixes[leg + 1].time.micros() + @delay(leg + 1).micros()
    start <= end and @elapsed(fixes, leg).micros() == end - start
  }
}

// Whether the fixes with the stamp just before a silence are all taken within less time than lies
// between any two different stamps.
pub spec fn Timing.borrows_from_no_silence(self, fixes: [Fix], max_interval: Duration) -> Bool {
  opaque
  every leg in 0..fixes.size - 1 {
    every index in 0..=leg {
      if fixes[leg + 1].time - fixes[leg].time > max_interval
          and fixes[index].time == fixes[leg].time {
        every a in fixes {
          every b in fixes { a.time >= b.time or @delay(index) < b.time - a.time }
        }
      }
    }
  }
}

// Whether a fix is taken no earlier than its stamp or the fix before it, and no later than the next
// stamp. The first fix with each stamp is taken at it.
spec fn keeps_its_place(delays: [Duration], fixes: [Fix], at: Int) -> Bool {
  if not (0 <= at < delays.size <= fixes.size) { return false }
  is_first = at == 0 or fixes[at - 1].time != fixes[at].time
  has_a_next_stamp = at + 1 < fixes.size and fixes[at].time != fixes[at + 1].time
  (if is_first { delays[at] == 0s } else { 0s <= delays[at - 1] <= delays[at] })
    and (not has_a_next_stamp or delays[at] <= fixes[at + 1].time - fixes[at].time)
}

// Spreads each run of fixes that share a stamp evenly over the time up to the next stamp, and the
// last run over one second.
pub fn spread(fixes: [Fix]) -> Timing {
  spec is_in_order = every index in 1..fixes.size { fixes[index - 1].time <= fixes[index].time }

  claim result.spreads(fixes)
  claim if is_in_order { result.times_each_leg(fixes) }
  claim if every index in 1..fixes.size { fixes[index - 1].time != fixes[index].time } {
    result == Timing {}
  }

  if not shares_a_stamp(fixes) { return Timing {} }

  var delays = List<Duration>()
  for index, fix in fixes {
    invariant delays.size <= index
    invariant every at in delays.size..index {
      at + 1 < fixes.size and fixes[at].time == fixes[at + 1].time == fixes[delays.size].time
    }

    invariant not (0 < delays.size < fixes.size)
      or fixes[delays.size - 1].time != fixes[delays.size].time
    invariant every first in 0..delays.size {
      every end in first + 1..=delays.size {
        if is_a_run(fixes, first, end) { spreads_run(Timing { delays }, fixes, first, end) }
      }
    }

    invariant if is_in_order {
      every at in 0..delays.size { keeps_its_place(delays, fixes, at) }
    }

    next = fixes.get(index + 1)
    if next?.time == fix.time { continue }

    period = if next is some(after) { after.time - fix.time } else { 1s }
    count = index + 1 - delays.size
    for place in 0..count { delays.push(share_of(period, place, count)) }
  }

  Timing { delays }
}

fn shares_a_stamp(fixes: [Fix]) -> Bool {
  any index in 1..fixes.size { fixes[index - 1].time == fixes[index].time }
}

// A Duration's own product would be clamped before it was divided.
fn share_of(period: Duration, place: Int, count: Int) -> Duration {
  require 0 <= place < count
  claim result.micros() == place * period.micros() / count
  claim if period >= 0s { 0s <= result <= period }

  Int(i128(period.micros()) * place / count) * 1us
}
