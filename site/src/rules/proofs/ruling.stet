// Why losing more of a day never lets a pupil finish who couldn't before.
part of ruling

proof fn later_never_helps(day: Day, early: Minute, late: Minute, limit: Int) {
  require early <= late
  claim if may_finish(day.back_at(late), limit) { may_finish(day.back_at(early), limit) }

  less_time_never_helps(day.back_at(early), day.back_at(late), limit)
}

// If she may finish on a day, she may on the same day with more of its minutes open.
pub proof fn less_time_never_helps(better: Day, worse: Day, limit: Int) {
  require better == Day { ..worse, gaps: better.gaps }
  require every minute: Int {
    if is_open(worse, minute) { is_open(better, minute) }
  }

  claim if may_finish(worse, limit) { may_finish(better, limit) }

  // Whatever end will do for the worse day will do for the better.
  prove every end in 0..=worse.must_leave {
    open_minutes(worse, 0, end) <= open_minutes(better, 0, end)
      and lost_minutes(better, end) <= lost_minutes(worse, end)
  }
}

// The same situation, but for one more gap, which begins at `minute` and doesn't end.
pub spec fn is_stopped_at(before: Situation, after: Situation, minute: Minute) -> Bool {
  after == Situation { ..before, day: Day { ..before.day, gaps: after.day.gaps } }
    and after.day.gaps.has(Gap { from: minute, until: none })
    and (every gap in before.day.gaps { after.day.gaps.has(gap) })
    and every gap in after.day.gaps {
      before.day.gaps.has(gap) or gap == Gap { from: minute, until: none }
    }
}

pub proof fn a_stop_holds(
  before: Situation,
  after: Situation,
  minute: Minute,
  later: Minute,
  limit: LostLimit,
) {
  require is_stopped_at(before, after, minute), minute <= later
  claim decide(after, later, limit).owed == decide(before, minute, limit).owed
  claim if decide(before, minute, limit).outcome is :makeup(_) {
    decide(after, later, limit).outcome is :makeup(_) | :handed_in(_)
  }

  until = counted_until(before, minute)
  prove open_minutes(after.day, 0, until) == open_minutes(before.day, 0, until)
  prove open_minutes(after.day, minute, later) == 0

  less_time_never_helps(before.day.back_at(minute), after.day.back_at(later), limit)
}
