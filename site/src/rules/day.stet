// One pupil's day, and the arithmetic of her test clock.
//
// Everything is counted a minute at a time. A minute is either one that she could work in or not,
// so interruptions that overlap can't be counted twice.
//
// A minute is *lost* to any interruption, a stop included, or to settling after one. She's only
// *kept out* until she's back in, which is before she settles.
import json { Json }
import ./clock { Minute }
import ./range { Range }

pub const settling_times = Range { least: 0, most: 10 }

pub type Allowance = Int where it >= 1
pub type Settling = Int where settling_times.least <= it <= settling_times.most

pub data Lunch { from: Minute, until: Minute }
pub Lunch is Json

// A stretch in which she couldn't work. It has no end while she's still out. `until` is when she
// got back in, and her clock stays stopped for `settling` minutes more.
pub data Gap { from: Minute, until: Minute?, settling: Settling = 0 }

pub data Day {
  start: Minute,
  allowance: Allowance,
  gaps: List<Gap>,
  lunch: Lunch,
  must_leave: Minute,
}

// What the claims mean by a minute that's open for work. The code has its own version, `can_work`.
pub spec fn is_open(day: Day, minute: Int) -> Bool {
  day.start <= minute < day.must_leave
    and (minute < day.lunch.from or minute >= day.lunch.until)
    and every gap in day.gaps {
      minute < gap.from or (gap.until is some(until) and minute >= until + gap.settling)
    }
}

pub spec fn open_minutes(day: Day, from: Int, until: Int) -> Int {
  claim result >= 0

  range_list(from, until).count(minute => is_open(day, minute))
}

// A minute that an interruption took from her. She wouldn't have worked through lunch anyway, so
// that doesn't count.
pub spec fn is_lost(day: Day, minute: Int) -> Bool {
  day.start <= minute < day.must_leave
    and (minute < day.lunch.from or minute >= day.lunch.until)
    and not is_open(day, minute)
}

pub spec fn lost_minutes(day: Day, until: Int) -> Int {
  range_list(0, until).count(minute => is_lost(day, minute))
}

// What the claims mean by a pupil who hasn't got back in. The code has `is_still_out`.
pub spec fn is_locked_out(day: Day) -> Bool {
  not every gap in day.gaps { gap.until is not none }
}

// Whether it stops her clock in this minute.
pub fn Gap.covers(self, minute: Int) -> Bool {
  @from <= minute and (@until is none or minute < (@until else 0) + @settling)
}

// A pupil who is settling is back in, though her clock hasn't started.
pub fn Gap.keeps_out(self, minute: Int) -> Bool { Gap { ..self, settling: 0 }.covers(minute) }

pub fn Day.is_in_a_gap(self, minute: Int) -> Bool { @gaps.any(gap => gap.covers(minute)) }

pub fn Day.is_lunch(self, minute: Int) -> Bool { @lunch.from <= minute < @lunch.until }

pub fn Day.can_work(self, minute: Int) -> Bool {
  claim result == is_open(self, minute)

  @start <= minute < @must_leave and not @is_lunch(minute) and not @is_in_a_gap(minute)
}

// How much of her allowance she has used by `now`.
pub fn Day.worked(self, now: Minute) -> Int {
  claim result == min(@allowance, open_minutes(self, 0, now))

  var total = 0
  for minute in 0..now {
    if @can_work(minute) { total += 1 }
  }

  min(@allowance, total)
}

// When her allowance runs out, or none if she has to leave before it does.
pub fn Day.finish(self) -> Minute? {
  claim match result {
    some(end) =>
      end <= @must_leave and open_minutes(self, 0, end) == @allowance and is_open(self, end - 1)
    none => open_minutes(self, 0, @must_leave) < @allowance
  }

  var total = 0
  for minute in 0..@must_leave {
    if @can_work(minute) { total += 1 }
    if total == @allowance { return minute + 1 }
  }

  none
}

// The minutes before `end` that interruptions took from her.
pub fn Day.lost(self, end: Minute) -> Int {
  claim result == lost_minutes(self, end)

  var total = 0
  for minute in 0..end {
    if @start <= minute < @must_leave and @is_in_a_gap(minute) and not @is_lunch(minute) {
      total += 1
    }
  }

  total
}

pub fn Day.is_still_out(self) -> Bool {
  claim result == is_locked_out(self)

  @gaps.any(gap => gap.until is none)
}

// Her day as it would be if everything that still keeps her out ended at `minute`.
pub fn Day.back_at(self, minute: Minute) -> Day {
  claim result == Day { ..self, gaps: result.gaps } and result.gaps.size == @gaps.size
  claim every index, gap in @gaps {
    settling: Settling = if gap.from < @start and minute <= @start { 0 } else { gap.settling }
    result.gaps[index]
      == if gap.until is none { Gap { from: gap.from, until: minute, settling } } else { gap }
  }

  Day { ..self, gaps: @gaps.map(gap => @ended(gap, minute)) }
}

fn Day.ended(self, gap: Gap, minute: Minute) -> Gap {
  if gap.until is not none { return gap }

  // What's over by the time that a late pupil begins doesn't touch her, so she doesn't settle.
  if gap.from < @start and minute <= @start { return Gap { from: gap.from, until: minute } }
  Gap { ..gap, until: minute }
}
