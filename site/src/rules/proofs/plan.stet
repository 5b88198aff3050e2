// Why putting a pupil's setbacks in order neither loses one nor makes one up, what settling does to
// them, and which changes to the answers leave them alone.
part of plan

pub proof fn gaps_are_met(incident: Incident, pupil: Pupil, now: Minute) {
  spec gaps = story_of(incident, pupil, now).ruling.situation.day.gaps
  claim every met in met_by(incident, pupil) { gaps.has(met.gap) }
  claim every gap in gaps {
    any met in met_by(incident, pupil) { met.gap == gap }
  }
}

proof fn lone_trips_are_met(incident: Incident, pupil: Pupil) {
  require every each in incident.interruptions { each.from is not none }
  claim incident.interruptions.any(each => each.cause == :left_alone and pupil.is_touched_by(each))
    == met_by(incident, pupil).any(met => met.cause == :left_alone)
}

proof fn what_begins_later_is_not_met(
  all: [Interruption],
  pupil: Pupil,
  minute: Minute,
  to_settle: Settling,
) {
  require pupil.hand_in == :at(minute)
  claim all
      .filter(each => each.from is some(from) and from <= minute - 1)
      .filter_map(each => setback_of(each, pupil, to_settle))
    == all.filter_map(each => setback_of(each, pupil, to_settle))

  if all.size > 0 {
    what_begins_later_is_not_met(all[..all.size - 1], pupil, minute, to_settle)
  }
}

proof fn stops_and_trips_are_met_alike(
  all: [Interruption],
  pupil: Pupil,
  a: Settling,
  b: Settling,
) {
  require every each in all { not (is_an_outage(each) and touches(each, pupil)) }
  claim all.filter_map(each => setback_of(each, pupil, a))
    == all.filter_map(each => setback_of(each, pupil, b))

  if all.size > 0 {
    stops_and_trips_are_met_alike(all[..all.size - 1], pupil, a, b)
  }
}

// Whether one of today's gaps stops her clock in this minute, if she's back at `back`.
spec fn would_cover(today: Day, gap: Gap, back: Minute, minute: Int) -> Bool {
  settling = if gap.from < today.start and back <= today.start { 0 } else { gap.settling }
  gap.from <= minute
    and minute < if gap.until is some(until) { until + gap.settling } else { back + settling }
}

proof fn returns_cover_alike(
  before: [Interruption],
  after: [Interruption],
  pupil: Pupil,
  to_settle: Settling,
  today: Day,
  back: Minute,
  minute: Int,
) {
  require are_ended_at(before, after, pupil, back), today.start <= minute
  require if pupil.attendance is :late(start) {
    start == today.start
  } else {
    every each in before { each.from is some(from) and today.start <= from }
  }

  claim before
      .filter_map(each => setback_of(each, pupil, to_settle))
      .any(met => would_cover(today, met.gap, back, minute))
    == after
      .filter_map(each => setback_of(each, pupil, to_settle))
      .any(met => met.gap.covers(minute))

  if before.size > 0 {
    last = before.size - 1
    returns_cover_alike(before[..last], after[..last], pupil, to_settle, today, back, minute)
  }
}

// What began after `now` changes no minute before it, and doesn't end what had begun.
pub proof fn the_future_changes_no_minute(
  incident: Incident,
  pupil: Pupil,
  now: Minute,
  later: Minute,
  minute: Int,
) {
  spec past = incident.as_of(now)
  spec known = story_of(past, pupil, now).ruling.situation.day
  spec today = story_of(incident, pupil, later).ruling.situation.day
  claim if minute < now { is_open(today, minute) == is_open(known, minute) }
  claim if minute >= now and is_locked_out(known) { not is_open(today, minute) }

  if minute < now {
    prove was_kept_out(incident, pupil, minute) == was_kept_out(past, pupil, minute)
    prove was_settling(incident, pupil, minute) == was_settling(past, pupil, minute)
  } else if has_no_return(past, pupil) {
    prove was_kept_out(incident, pupil, minute)
  }
}

// All that the plan says about this pupil is the same, whatever time it's made for.
pub spec fn is_unaffected(before: Incident, after: Incident, pupil: Pupil) -> Bool {
  every now: Minute { story_of(after, pupil, now) == story_of(before, pupil, now) }
}

spec fn says_the_same(before: Interruption, after: Interruption, pupil: PupilId) -> Bool {
  is_named(after.who, pupil) == is_named(before.who, pupil)
    and (after.cause, after.from) == (before.cause, before.from)
    and (not is_named(before.who, pupil) or after.return_of(pupil) == before.return_of(pupil))
}

// Each interruption says of this pupil what it did before, and any new ones don't name her.
pub spec fn say_the_same(before: [Interruption], after: [Interruption], pupil: PupilId) -> Bool {
  before.size <= after.size and every index, each in after {
    if index < before.size {
      says_the_same(before[index], each, pupil)
    } else {
      not is_named(each.who, pupil)
    }
  }
}

pub proof fn same_answers_same_story(before: Incident, after: Incident, pupil: Pupil) {
  require after == Incident { ..before, interruptions: after.interruptions, next_id: after.next_id }
  require say_the_same(before.interruptions, after.interruptions, pupil.id)
  claim is_unaffected(before, after, pupil)

  same_setbacks(before.interruptions, after.interruptions, pupil, before.policy.minutes_to_settle)
}

proof fn same_setbacks(
  before: [Interruption],
  after: [Interruption],
  pupil: Pupil,
  to_settle: Settling,
) {
  require say_the_same(before, after, pupil.id)
  claim after.filter_map(each => setback_of(each, pupil, to_settle))
    == before.filter_map(each => setback_of(each, pupil, to_settle))

  if after.size > 0 {
    same_setbacks(
      before[..min(before.size, after.size - 1)],
      after[..after.size - 1],
      pupil,
      to_settle,
    )
  }
}
