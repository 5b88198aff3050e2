// Why a stop does to the plan just what its claims say.
part of stops

proof fn a_stop_holds(before: Incident, after: Incident, pupil: Pupil, minute: Minute) {
  require after == Incident {
    ..before,
    interruptions: after.interruptions,
    nobody_stopped: false,
    next_id: after.next_id,
  }

  require after.interruptions.last() is some(added)
    and after.interruptions == before.interruptions + [added]
    and (added.cause, added.from) == (Cause.stopped, some(minute))
    and added.who.has(pupil.id)
    and added.return_of(pupil.id) == :still_out
  claim is_held(before, after, pupil, minute)

  then = plan.story_of(before, pupil, minute).ruling
  prove every later: Minute {
    since = plan.story_of(after, pupil, later).ruling
    if minute <= later {
      since.owed == then.owed
        and (then.outcome is not :makeup(_) or since.outcome is :makeup(_) | :handed_in(_))
    }
  } by {
    stopped = plan.story_of(after, pupil, later).ruling.situation

    // She has the gaps that she had, and the stop.
    plan.gaps_are_met(before, pupil, minute)
    plan.gaps_are_met(after, pupil, later)
    if pupil.is_touched_by(after.interruptions[before.interruptions.size]) and minute <= later {
      prove stopped.day.gaps.has(day.Gap { from: minute, until: none })
      ruling.a_stop_holds(then.situation, stopped, minute, later, before.policy.most_minutes_lost)
    }
  }
}
