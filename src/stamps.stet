// Says when each fix is taken, for a logger that gives several fixes in a row the same time stamp.

import ./track { Fix }

// How long after its stamp each of a track's fixes is taken. The list is empty if they're all taken
// at their stamps. These aren't moments, since one past the latest possible stamp wouldn't fit.
pub data Timing { delays: List<Duration> = [] }

pub fn Timing.delay(self, index: Int) -> Duration { @delays.get(index) else 0s }

// Returns how long the leg from the fix with this index to the next is taken to have lasted.
pub fn Timing.elapsed(self, fixes: [Fix], leg: Int) -> Duration {
  stamped = fixes[leg + 1].time - fixes[leg].time
  if @delays.is_empty() { stamped } else { stamped - @delay(leg) + @delay(leg + 1) }
}

// Spreads each run of fixes that share a stamp evenly over the time up to the next stamp, and the
// last run over one second.
pub fn spread(fixes: [Fix]) -> Timing {
  if not shares_a_stamp(fixes) { return Timing {} }

  var delays = List<Duration>()
  for index, fix in fixes {
    next = fixes.get(index + 1)
    if next?.time == fix.time { continue }

    period = if next is some(after) { after.time - fix.time } else { 1s }
    count = index + 1 - delays.size
    for place in 0..count { delays.push(share_of(period, place, count)) }
  }

  Timing { delays }
}

fn shares_a_stamp(fixes: [Fix]) -> Bool {
  any index in 1..fixes.size { fixes[index - 1].time == fixes[index].time }
}

// A Duration's own product would be clamped before it was divided.
fn share_of(period: Duration, place: Int, count: Int) -> Duration {
  Int(i128(period.micros()) * place / count) * 1us
}
