// Why putting a pupil's setbacks in order neither loses one nor makes one up.
part of plan

pub proof fn gaps_are_met(incident: Incident, pupil: Pupil, now: Minute) {
  spec gaps = story_of(incident, pupil, now).ruling.situation.day.gaps
  claim every met in met_by(incident, pupil) { gaps.has(met.gap) }
  claim every gap in gaps {
    any met in met_by(incident, pupil) { met.gap == gap }
  }
}

proof fn lone_trips_are_met(incident: Incident, pupil: Pupil) {
  require every each in incident.interruptions { each.from is not none }
  claim incident.interruptions.any(each => each.cause == :left_alone and pupil.is_touched_by(each))
    == met_by(incident, pupil).any(met => met.cause == :left_alone)
}

proof fn what_begins_later_is_not_met(
  all: [Interruption],
  pupil: Pupil,
  minute: Minute,
  to_settle: Settling,
) {
  require pupil.hand_in == :at(minute)
  claim all
      .filter(each => each.from is some(from) and from <= minute - 1)
      .filter_map(each => setback_of(each, pupil, to_settle))
    == all.filter_map(each => setback_of(each, pupil, to_settle))

  if all.size > 0 {
    what_begins_later_is_not_met(all[..all.size - 1], pupil, minute, to_settle)
  }
}
