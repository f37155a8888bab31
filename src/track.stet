// Reads a track as work, travel and gaps. A leg is the way from one fix to the next.

import ./grid { Length, Position }
import ./stamps { Timing }

// Where the middle of the machine was at one moment, and whether it was lowered.
pub data Fix { time: Moment, position: Position, is_lowered: Bool }

// Kilometres an hour.
pub type Speed = Int where 1 <= it <= 1000

// How far a track is trusted.
pub data TrackRules {
  // A leg that takes longer than this is a gap.
  max_interval: Duration = 5s,
  // A leg that's faster than this, with the machine lowered at both ends, is a gap.
  max_work_speed: Speed = 30,
  // Any other leg that's faster than this is a gap.
  max_travel_speed: Speed = 100,
  // A fix that's nearer than this to the last one used is passed over. So a machine that's lowered
  // and lifted in one place sweeps no ground, as long as its fixes wander by less than this.
  min_move: Length = 500,
}

// Why a leg isn't trusted: it took too long, or it went too far for the time that it took.
pub type GapReason = silence | jump

// A leg on which nobody knows what the machine did. It starts at the fix with this index. Its fixes
// are as they were logged, even if the job spreads shared stamps.
pub data Gap { index: Size, from: Fix, to: Fix, reason: GapReason }

// The fix with this index is earlier than the one before it.
pub data OutOfOrder { index: Size }

OutOfOrder is Shown {
  fn text(self) -> Text { "track[{@index}] is earlier than the fix before it" }
}

pub type Activity = work | travel | gap

// A straight line between two fixes, given by their indexes, with one activity all the way.
pub data Move { activity: Activity, from: Size, to: Size }

pub fn check_order(track: [Fix]) fails OutOfOrder {
  claim succeeds == every i in 1..track.size { track[i - 1].time <= track[i].time }
  claim if fails problem {
    0 < problem.index < track.size and track[problem.index].time < track[problem.index - 1].time
  }

  for index in 1..track.size {
    if track[index].time < track[index - 1].time { fail OutOfOrder { index } }
  }
}

// One kilometre an hour is a millimetre in this many microseconds.
const micros_per_millimetre = 3600

// The square of a leg's length, in square millimetres.
pub spec fn squared_length(from: Fix, to: Fix) -> Int {
  (east, north) = (to.position.x - from.position.x, to.position.y - from.position.y)
  east * east + north * north
}

// Whether a leg's speed is over so many kilometres an hour, with nothing rounded.
pub spec fn is_faster_than(speed: Int, from: Fix, to: Fix, elapsed: Duration) -> Bool {
  (micros_per_hour, millimetres) = (3_600_000_000, speed * 1_000_000)
  allowed = millimetres * elapsed.micros()
  squared_length(from, to) * micros_per_hour * micros_per_hour > allowed * allowed
}

// Judges a leg that's taken to have lasted `elapsed`, which may not be the time between its stamps.
pub fn TrackRules.gap_reason(self, from: Fix, to: Fix, elapsed: Duration) -> GapReason? {
  spec limit = if from.is_lowered and to.is_lowered { @max_work_speed } else { @max_travel_speed }
  spec whole_millimetres = limit * 1_000_000 * elapsed.micros() / 3_600_000_000

  claim (result == :silence) == (elapsed > @max_interval or to.time - from.time > @max_interval)
  claim (result == :jump)
    == (result != :silence and squared_length(from, to) > whole_millimetres * whole_millimetres)

  // **Gaps.** The rounding never lets a leg that's too fast be trusted.
  claim if is_faster_than(limit, from, to, elapsed) { result is not none }

  // The stamps count too, or a lost signal could be shared among the legs before it, and billed.
  if elapsed > @max_interval or to.time - from.time > @max_interval { return :silence }

  speed = if from.is_lowered and to.is_lowered { @max_work_speed } else { @max_travel_speed }
  reach = i128(speed) * elapsed.micros() / micros_per_millimetre
  proof rounding_shortens(reach, speed * elapsed.micros())
  if from.position.squared_distance(to.position) > reach * reach { :jump } else { none }
}

proof fn rounding_shortens(whole: Int, exact: Int) {
  require whole == exact / 3600
  claim whole * whole * 3600 * 3600 <= exact * exact
}

// Nobody knows where on a leg the machine was lowered or lifted, so such a leg isn't work.
pub fn TrackRules.activity(self, from: Fix, to: Fix, elapsed: Duration) -> Activity {
  claim (result is :gap) == (@gap_reason(from, to, elapsed) is not none)
  claim (result is :work) == (result is not :gap and from.is_lowered and to.is_lowered)

  if @gap_reason(from, to, elapsed) is not none { return :gap }
  if from.is_lowered and to.is_lowered { :work } else { :travel }
}

pub fn activity_on(leg: Int, track: [Fix], timing: Timing, rules: TrackRules) -> Activity {
  rules.activity(track[leg], track[leg + 1], timing.elapsed(track, leg))
}

pub fn gaps(track: [Fix], timing: Timing, rules: TrackRules) -> List<Gap> {
  // **Gaps.** Every gap is reported, and nothing else is.
  claim every leg in 0..track.size - 1 {
    if rules.gap_reason(track[leg], track[leg + 1], timing.elapsed(track, leg)) is not none {
      any gap in result { gap.index == leg }
    }
  }

  claim every gap in result {
    gap.index < track.size - 1
      and gap.from == track[gap.index]
      and gap.to == track[gap.index + 1]
      and rules.gap_reason(gap.from, gap.to, timing.elapsed(track, gap.index)) == gap.reason
  }

  var found = List<Gap>()
  for index in 0..track.size - 1 {
    (from, to) = (track[index], track[index + 1])
    if rules.gap_reason(from, to, timing.elapsed(track, index)) is some(reason) {
      found.push(Gap { index, from, to, reason })
    }
  }

  found
}

// Whether the fixes in `from..=to` are all nearer than `min_move` to the first of them.
pub spec fn stays_put(track: [Fix], rules: TrackRules, from: Int, to: Int) -> Bool {
  0 <= from <= to < track.size and every at in from..=to {
    squared_length(track[from], track[at]) < rules.min_move * rules.min_move
  }
}

// Whether a move stands for one of its legs: the fixes before that leg stay put, and so do those
// after it.
pub spec fn Move.follows_leg(self, leg: Int, track: [Fix], rules: TrackRules) -> Bool {
  stays_put(track, rules, @from, leg)
    and stays_put(track, rules, leg + 1, @to)
    and (@activity is :gap or not stays_put(track, rules, @from, leg + 1))
}

spec fn is_in_a_move(leg: Int, moves: [Move]) -> Bool {
  any move in moves { move.from <= leg < move.to }
}

// Whether the activity changes at a fix, or the track starts or ends there.
spec fn is_a_break(track: [Fix], timing: Timing, rules: TrackRules, at: Int) -> Bool {
  at <= 0
    or at >= track.size - 1
    or activity_on(at - 1, track, timing, rules) != activity_on(at, track, timing, rules)
}

// Whether a leg is in a whole stretch of work or travel that never gets away from where it began.
spec fn is_idle(leg: Int, track: [Fix], timing: Timing, rules: TrackRules) -> Bool {
  opaque
  any from in 0..=leg {
    any to in leg + 1..track.size {
      is_a_break(track, timing, rules, from)
        and is_a_break(track, timing, rules, to)
        and (every at in from + 1..to { not is_a_break(track, timing, rules, at) })
        and stays_put(track, rules, from, to)
    }
  }
}

// Whether a fix is beyond the line through a move's end that's square to the move.
spec fn Move.falls_short_of(self, fix: Fix, track: [Fix]) -> Bool {
  @from < @to < track.size
    and squared_length(track[@from], fix)
      > squared_length(track[@from], track[@to]) + squared_length(track[@to], fix)
}

// Whether a leg comes after the last move of its stretch, which stays put from there on and ends no
// further ahead.
spec fn is_left_over(
  leg: Int,
  move: Move,
  track: [Fix],
  timing: Timing,
  rules: TrackRules,
) -> Bool {
  opaque
  move.to <= leg and any to in leg + 1..track.size {
    is_a_break(track, timing, rules, to)
      and (every at in move.to..to { not is_a_break(track, timing, rules, at) })
      and stays_put(track, rules, move.to, to)
      and not move.falls_short_of(track[to], track)
  }
}

spec fn is_accounted_for(
  leg: Int,
  moves: [Move],
  track: [Fix],
  timing: Timing,
  rules: TrackRules,
) -> Bool {
  is_in_a_move(leg, moves)
    or is_idle(leg, track, timing, rules)
    or any move in moves { is_left_over(leg, move, track, timing, rules) }
}

// Whether going on to `next` would take the machine further along the way from `from` to `to`.
fn is_ahead(from: Fix, to: Fix, next: Fix) -> Bool {
  claim result == (squared_length(from, next) > squared_length(from, to) + squared_length(to, next))

  to.position.minus(from.position).dot(next.position.minus(to.position)) > 0
}

// Joins short legs into moves that are long enough to have a direction. Each gap is one move.
pub fn moves(track: [Fix], timing: Timing, rules: TrackRules) -> List<Move> {
  // **Gaps.** No move of work takes in a gap, or a leg on which the machine was raised.
  claim every move in result {
    move.from < move.to < track.size and every leg in move.from..move.to {
      activity_on(leg, track, timing, rules) == move.activity
    }
  }

  // Only a gap can be so short that its direction is just the fixes' error.
  claim every move in result {
    move.activity is :gap
      or squared_length(track[move.from], track[move.to]) >= rules.min_move * rules.min_move
  }

  // A move keeps to the track, and the fixes of a machine that stays put make none.
  claim every move in result {
    any leg in move.from..move.to { move.follows_leg(leg, track, rules) }
  }

  // No leg is left out unless it's idle or left over, and none is in two moves.
  claim every leg in 0..track.size - 1 {
    if activity_on(leg, track, timing, rules) is :gap {
      any move in result { move.from == leg and move.to == leg + 1 }
    } else {
      is_accounted_for(leg, result, track, timing, rules)
    }
  }

  claim every i in 1..result.size { result[i - 1].to <= result[i].from }

  var found = List<Move>(), from = 0
  for to in 1..track.size {
    invariant 0 <= from < to
    invariant every leg in from..to - 1 {
      activity_on(leg, track, timing, rules) == activity_on(to - 1, track, timing, rules)
    }

    invariant track.is_empty() or stays_put(track, rules, from, to - 1)
    invariant from == to - 1
      or (to < track.size and activity_on(to - 1, track, timing, rules) is not :gap)
    invariant every move in found {
      move.from < move.to <= from and every leg in move.from..move.to {
        activity_on(leg, track, timing, rules) == move.activity
      }
    }

    invariant every leg in 0..from {
      if activity_on(leg, track, timing, rules) is :gap {
        any move in found { move.from == leg and move.to == leg + 1 }
      } else {
        is_accounted_for(leg, found, track, timing, rules)
      }
    }

    invariant is_a_break(track, timing, rules, from)
      or (found.last() is some(last)
        and last.to == from
        and last.follows_leg(from - 1, track, rules))

    activity = activity_on(to - 1, track, timing, rules)
    has_moved =
      track[from].position.squared_distance(track[to].position) >= rules.min_move * rules.min_move
    if has_moved or activity is :gap {
      prove Move { activity, from, to }.follows_leg(to - 1, track, rules)
      found.push(Move { activity, from, to })
      from = to
    } else if to == track.size - 1 or activity_on(to, track, timing, rules) != activity {
      // The activity ends here. Its last move, if it had one, takes what's left over if that goes
      // on ahead. Going back would undo work, and could leave a move too short to have a direction.
      if edit found.last() is some(last) and last.to == from and last.activity == activity {
        if is_ahead(track[last.from], track[from], track[to]) {
          last.to = to
        } else {
          prove every leg in from..to { is_left_over(leg, last, track, timing, rules) }
        }
      } else {
        prove every leg in from..to { is_idle(leg, track, timing, rules) }
      }

      from = to
    }
  }

  found
}
