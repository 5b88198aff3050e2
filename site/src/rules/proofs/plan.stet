// Why putting a pupil's setbacks in order neither loses one nor makes one up, and what
// settling does to them.
part of plan

pub proof fn gaps_are_met(incident: Incident, pupil: Pupil, now: Minute) {
  spec gaps = story_of(incident, pupil, now).ruling.situation.day.gaps
  claim every met in met_by(incident, pupil) { gaps.has(met.gap) }
  claim every gap in gaps {
    any met in met_by(incident, pupil) { met.gap == gap }
  }
}

proof fn lone_trips_are_met(incident: Incident, pupil: Pupil) {
  require every each in incident.interruptions { each.from is not none }
  claim incident.interruptions.any(each => each.cause == :left_alone and pupil.is_touched_by(each))
    == met_by(incident, pupil).any(met => met.cause == :left_alone)
}

proof fn what_begins_later_is_not_met(
  all: [Interruption],
  pupil: Pupil,
  minute: Minute,
  to_settle: Settling,
) {
  require pupil.hand_in == :at(minute)
  claim all
      .filter(each => each.from is some(from) and from <= minute - 1)
      .filter_map(each => setback_of(each, pupil, to_settle))
    == all.filter_map(each => setback_of(each, pupil, to_settle))

  if all.size > 0 {
    what_begins_later_is_not_met(all[..all.size - 1], pupil, minute, to_settle)
  }
}

proof fn stops_and_trips_are_met_alike(
  all: [Interruption],
  pupil: Pupil,
  a: Settling,
  b: Settling,
) {
  require every each in all { not (is_an_outage(each) and touches(each, pupil)) }
  claim all.filter_map(each => setback_of(each, pupil, a))
    == all.filter_map(each => setback_of(each, pupil, b))

  if all.size > 0 {
    stops_and_trips_are_met_alike(all[..all.size - 1], pupil, a, b)
  }
}

// Whether one of today's gaps stops her clock in this minute, if she's back at `back`.
spec fn would_cover(today: Day, gap: Gap, back: Minute, minute: Int) -> Bool {
  settling = if gap.from < today.start and back <= today.start { 0 } else { gap.settling }
  gap.from <= minute
    and minute < if gap.until is some(until) { until + gap.settling } else { back + settling }
}

proof fn returns_cover_alike(
  before: [Interruption],
  after: [Interruption],
  pupil: Pupil,
  to_settle: Settling,
  today: Day,
  back: Minute,
  minute: Int,
) {
  require are_ended_at(before, after, pupil, back), today.start <= minute
  require if pupil.attendance is :late(start) {
    start == today.start
  } else {
    every each in before { each.from is some(from) and today.start <= from }
  }

  claim before
      .filter_map(each => setback_of(each, pupil, to_settle))
      .any(met => would_cover(today, met.gap, back, minute))
    == after
      .filter_map(each => setback_of(each, pupil, to_settle))
      .any(met => met.gap.covers(minute))

  if before.size > 0 {
    last = before.size - 1
    returns_cover_alike(before[..last], after[..last], pupil, to_settle, today, back, minute)
  }
}

// What began after `now` changes no minute before it, and doesn't end what had begun.
pub proof fn the_future_changes_no_minute(
  incident: Incident,
  pupil: Pupil,
  now: Minute,
  later: Minute,
  minute: Int,
) {
  spec past = incident.as_of(now)
  spec known = story_of(past, pupil, now).ruling.situation.day
  spec today = story_of(incident, pupil, later).ruling.situation.day
  claim if minute < now { is_open(today, minute) == is_open(known, minute) }
  claim if minute >= now and is_locked_out(known) { not is_open(today, minute) }

  if minute < now {
    prove was_kept_out(incident, pupil, minute) == was_kept_out(past, pupil, minute)
    prove was_settling(incident, pupil, minute) == was_settling(past, pupil, minute)
  } else if has_no_return(past, pupil) {
    prove was_kept_out(incident, pupil, minute)
  }
}
