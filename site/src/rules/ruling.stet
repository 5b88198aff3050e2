// Applies the policy to one pupil: what she's owed, and what happens next.
import ./clock { Minute }
import ./day { Day, Gap, is_locked_out, is_open, lost_minutes, open_minutes }
import ./policy { LostLimit }

part proofs/ruling

// All that the policy needs to know about a pupil.
pub data Situation {
  day: Day,
  discussed: Bool,
  left_alone: Bool,
  is_absent: Bool = false,
  handed_in: Minute? = none,
}

pub type Reason = discussed | left_alone | no_time | out_too_long | absent

pub type Outcome =
  | finished(at: Minute)
  | handed_in(at: Minute)
  | resume(from: Minute, finish: Minute)
  | wait(back_by: Minute)
  | makeup(Reason)

// An outcome without its details.
pub table Verdict | label: Str {
  resume          | "Resume"
  wait            | "Wait"
  makeup          | "Makeup"
  finished        | "Finished"
}

pub fn Outcome.verdict(self) -> Verdict {
  claim (result == :resume) == (self is :resume(_, _))
  claim (result == :wait) == (self is :wait(_))
  claim (result == :makeup) == (self is :makeup(_))

  match self {
    :resume(_, _) => :resume
    :wait(_) => :wait
    :makeup(_) => :makeup
    :finished(_) | :handed_in(_) => :finished
  }
}

// The order that a proctor deals with outcomes in: by verdict, and then by the clock.
pub fn Outcome.rank(self) -> (Int, Int) {
  match self {
    :resume(_, finish) => (0, finish)
    :wait(back_by) => (1, back_by)
    :makeup(why) => (2, Int(why))
    :finished(end) | :handed_in(end) => (3, end)
  }
}

// When her test ended, if it has.
pub fn Outcome.end(self) -> Minute? {
  match self {
    :finished(end) | :handed_in(end) => end
    :resume(_, _) | :wait(_) | :makeup(_) => none
  }
}

// Only `decide` makes one of these, so its claims hold for every ruling too.
pub type Ruling {
  pub readonly situation: Situation,
  pub readonly now: Minute,
  pub readonly worked: Int,
  // If she has handed in, these minutes are waived.
  pub readonly owed: Int,
  pub readonly outcome: Outcome,
  // The limit on lost minutes, if she finished after losing more than that.
  pub readonly broken_limit: LostLimit?,
}
  // Time worked plus time owed is the full allowance, and no minute is counted twice.
  claim @worked + @owed == @situation.day.allowance and @worked >= 0 and @owed >= 0
  claim @worked == min(
    @situation.day.allowance,
    open_minutes(@situation.day, 0, counted_until(@situation, @now)),
  )

// Her clock stops when she hands in.
pub spec fn counted_until(situation: Situation, now: Minute) -> Minute {
  if situation.handed_in is some(minute) and minute <= now { minute } else { now }
}

// The minutes that these gaps have taken from her, up to now or to when she finished.
pub fn Ruling.lost_to(self, gaps: [Gap]) -> Int {
  Day { ..@situation.day, gaps }.lost(@outcome.end() else @now)
}

// All that counts toward the limit so far.
pub fn Ruling.lost(self) -> Int { @lost_to(@situation.day.gaps) }

spec fn fits(day: Day, now: Int, from: Int, finish: Int, owed: Int) -> Bool {
  now <= from < finish <= day.must_leave
    and is_open(day, from)
    and open_minutes(day, from, finish) == owed
}

// Her allowance runs out at exactly this time.
spec fn ends_at(day: Day, end: Int) -> Bool {
  open_minutes(day, 0, end) == day.allowance and is_open(day, end - 1)
}

// What the claims mean by a test that may be finished today: by some time before she must leave,
// she has had her whole allowance and lost no more than the limit. The code has `can_finish`.
pub spec fn may_finish(day: Day, limit: Int) -> Bool {
  any end in 0..=day.must_leave {
    open_minutes(day, 0, end) >= day.allowance and lost_minutes(day, end) <= limit
  }
}

pub fn Situation.is_compromised(self) -> Bool { @discussed or @left_alone }

// While the questions are being answered, a hand-in may be later than the time that was last given.
fn Situation.handed_in_by(self, now: Minute) -> Minute? {
  if @handed_in is some(minute) and minute <= now { minute } else { none }
}

// Whether the test can be finished today, without her having lost more than the policy allows.
pub fn can_finish(day: Day, limit: LostLimit) -> Bool {
  claim result == may_finish(day, limit)
  claim if result { open_minutes(day, 0, day.must_leave) >= day.allowance }
  claim if not result {
    open_minutes(day, 0, day.must_leave) < day.allowance or day.lost(day.must_leave) > limit
  }

  day.finish() is some(finish) and day.lost(finish) <= limit
}

// Between them, the claims leave just one ruling possible for any situation.
pub fn decide(situation: Situation, now: Minute, limit: LostLimit) -> Ruling {
  spec day = situation.day
  spec at_best = day.back_at(now)
  spec is_trusted = not situation.discussed and not situation.left_alone
  spec has_handed_in = situation.handed_in is some(minute) and minute <= now
  spec may_go_on = is_trusted and not situation.is_absent and not has_handed_in
  spec outcome = result.outcome
  claim result.situation == situation and result.now == now

  // Nobody is said to have had her time while she's owed some, or kept back when she isn't. The
  // time that's given is when her allowance ran out.
  claim (outcome is :finished(_)) == (result.owed == 0)
  claim if outcome is :finished(end) { end <= now and ends_at(day, end) }

  // One who hands in while she's owed time is finished then, and is offered none of it.
  claim (outcome is :handed_in(_))
    == (has_handed_in and result.owed > 0 and not situation.is_absent)
  claim if outcome is :handed_in(end) { situation.handed_in == some(end) }

  // She stays finished whatever she lost on the way, but more than the limit goes on record.
  claim result.broken_limit
    == if outcome is :finished(end) | :handed_in(end) and lost_minutes(day, end) > limit {
      some(limit)
    } else {
      none
    }

  // Nobody is told to resume unless she gets exactly what she's owed before she must leave.
  claim if outcome is :resume(from, finish) { fits(day, now, from, finish, result.owed) }

  // She starts again as soon as she can, and is within the limit on lost minutes when she finishes.
  claim if outcome is :resume(from, finish) {
    open_minutes(day, now, from) == 0
      and ends_at(day, finish)
      and lost_minutes(day, finish) <= limit
  }

  // Everyone who can resume is told to, and nobody is kept waiting for a chance that she hasn't
  // got.
  claim (outcome is :resume(_, _))
    == (result.owed > 0 and may_go_on and not is_locked_out(day) and may_finish(day, limit))
  claim if outcome is :wait(back_by) {
    now <= back_by and may_go_on and is_locked_out(day) and may_finish(day.back_at(back_by), limit)
  }

  // Any return up to a waiting pupil's deadline will do, and none after it will.
  claim if outcome is :wait(back_by) {
    every back: Minute { may_finish(day.back_at(back), limit) == (back <= back_by) }
  }

  // The reason that's given for a makeup is true, and no reason that comes before it is.
  claim if outcome is :makeup(reason) {
    match reason {
      :absent => situation.is_absent
      :discussed => situation.discussed and not situation.is_absent
      :left_alone => situation.left_alone and not situation.discussed and not situation.is_absent
      :no_time => may_go_on and open_minutes(at_best, 0, day.must_leave) < day.allowance
      :out_too_long => may_go_on and any end in 0..=day.must_leave {
        ends_at(at_best, end) and lost_minutes(at_best, end) > limit
      }
    }
  }

  // Nobody is sent to a makeup if she could be allowed to finish today.
  claim if outcome is :makeup(_) { not may_go_on or not may_finish(at_best, limit) }

  prove may_finish(day, limit) == can_finish(day, limit)
  prove may_finish(at_best, limit) == can_finish(as_if_back(day, now), limit)
  worked = situation.day.worked(situation.handed_in_by(now) else now)
  owed = situation.day.allowance - worked
  decided = outcome_of(situation, now, limit)
  is_over = decided.end() is some(end) and situation.day.lost(end) > limit
  Ruling {
    situation,
    now,
    worked,
    owed,
    outcome: decided,
    broken_limit: if is_over { limit } else { none },
  }
}

// Where there are several reasons for a makeup, the first is the one that's given.
fn outcome_of(situation: Situation, now: Minute, limit: LostLimit) -> Outcome {
  spec owed =
    situation.day.allowance - open_minutes(situation.day, 0, counted_until(situation, now))
  claim (result is :finished(_)) == (owed <= 0)
  claim if result is :resume(from, finish) { fits(situation.day, now, from, finish, owed) }

  day = situation.day
  handed_in = situation.handed_in_by(now)
  if day.finish() is some(finish) and finish <= (handed_in else now) { return :finished(finish) }
  if situation.is_absent { return :makeup(:absent) }
  if handed_in is some(minute) { return :handed_in(minute) }
  if situation.discussed { return :makeup(:discussed) }
  if situation.left_alone { return :makeup(:left_alone) }

  at_best = as_if_back(day, now)
  finish = at_best.finish() else return :makeup(:no_time)
  if at_best.lost(finish) > limit { return :makeup(:out_too_long) }
  if day.is_still_out() { return :wait(latest_return(day, now, limit)) }
  :resume(first_open_minute(day, now, finish), finish)
}

// The best that a pupil who is still out can hope for is to get back in right now.
pub fn as_if_back(day: Day, now: Minute) -> Day {
  claim result == day.back_at(now)

  if day.is_still_out() { day.back_at(now) } else { day }
}

fn first_open_minute(day: Day, now: Minute, finish: Minute) -> Minute {
  proved require now < finish and is_open(day, finish - 1)
  claim now <= result < finish and is_open(day, result)
  claim open_minutes(day, now, result) == 0

  for minute in now..finish - 1 {
    if day.can_work(minute) { return minute }
  }

  finish - 1
}

// A later return never helps, so the last one that will do is found by halving.
fn latest_return(day: Day, now: Minute, limit: LostLimit) -> Minute {
  proved require can_finish(day.back_at(now), limit)
  claim now <= result and can_finish(day.back_at(result), limit)
  claim result == clock.last_minute or not can_finish(day.back_at(result + 1), limit)
  claim every back: Minute { may_finish(day.back_at(back), limit) == (back <= result) }

  var in_time: Minute = now, too_late = clock.last_minute + 1
  while too_late - in_time > 1 {
    // A return at `in_time` always works, and one at `too_late` never does.
    invariant can_finish(day.back_at(in_time), limit)
    invariant too_late > clock.last_minute or not can_finish(day.back_at(too_late), limit)

    middle = (in_time + too_late) / 2
    if can_finish(day.back_at(middle), limit) { in_time = middle } else { too_late = middle }
  }

  // An earlier return is no worse than `in_time`, and a later one no better than the minute after.
  prove every back: Minute { may_finish(day.back_at(back), limit) == (back <= in_time) } by {
    if back <= in_time {
      later_never_helps(day, back, in_time, limit)
    } else {
      // This is the return that the search found too late.
      later_never_helps(day, in_time + 1, back, limit)
    }
  }

  in_time
}
