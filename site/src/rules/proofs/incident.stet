// Why a stop or a return does to the plan just what its claims say.
part of incident

proof fn a_stop_holds(before: Incident, after: Incident, pupil: Pupil, minute: Minute) {
  require after == Incident {
    ..before,
    interruptions: after.interruptions,
    nobody_stopped: false,
    next_id: after.next_id,
  }

  require after.interruptions.last() is some(added)
    and after.interruptions == before.interruptions + [added]
    and (added.cause, added.from) == (Cause.stopped, some(minute))
    and added.who.has(pupil.id)
    and added.return_of(pupil.id) == :still_out
  claim is_held(before, after, pupil, minute)

  then = plan.story_of(before, pupil, minute).ruling
  prove every later: Minute {
    since = plan.story_of(after, pupil, later).ruling
    if minute <= later {
      since.owed == then.owed
        and (then.outcome is not :makeup(_) or since.outcome is :makeup(_) | :handed_in(_))
    }
  } by {
    stopped = plan.story_of(after, pupil, later).ruling.situation

    // She has the gaps that she had, and the stop.
    plan.gaps_are_met(before, pupil, minute)
    plan.gaps_are_met(after, pupil, later)
    if pupil.is_touched_by(after.interruptions[before.interruptions.size]) and minute <= later {
      prove stopped.day.gaps.has(day.Gap { from: minute, until: none })
      ruling.a_stop_holds(then.situation, stopped, minute, later, before.policy.most_minutes_lost)
    }
  }
}

spec fn says_the_same(before: Interruption, after: Interruption, pupil: PupilId) -> Bool {
  is_named(after.who, pupil) == is_named(before.who, pupil)
    and (after.cause, after.from) == (before.cause, before.from)
    and (not is_named(before.who, pupil) or after.return_of(pupil) == before.return_of(pupil))
}

// Each interruption says of this pupil what it did before, and any new ones don't name her.
pub spec fn say_the_same(before: [Interruption], after: [Interruption], pupil: PupilId) -> Bool {
  before.size <= after.size and every index, each in after {
    if index < before.size {
      says_the_same(before[index], each, pupil)
    } else {
      not is_named(each.who, pupil)
    }
  }
}

pub proof fn same_answers_same_story(before: Incident, after: Incident, pupil: Pupil) {
  require after == Incident { ..before, interruptions: after.interruptions, next_id: after.next_id }
  require say_the_same(before.interruptions, after.interruptions, pupil.id)
  claim is_unaffected(before, after, pupil)

  same_setbacks(before.interruptions, after.interruptions, pupil, before.policy.minutes_to_settle)
}

proof fn same_setbacks(
  before: [Interruption],
  after: [Interruption],
  pupil: Pupil,
  to_settle: day.Settling,
) {
  require say_the_same(before, after, pupil.id)
  claim after.filter_map(each => plan.setback_of(each, pupil, to_settle))
    == before.filter_map(each => plan.setback_of(each, pupil, to_settle))

  if after.size > 0 {
    same_setbacks(
      before[..min(before.size, after.size - 1)],
      after[..after.size - 1],
      pupil,
      to_settle,
    )
  }
}
