// Why a stop or a return does to the plan just what its claims say.
part of incident

proof fn a_stop_holds(before: Incident, after: Incident, pupil: Pupil, minute: Minute) {
  require after == Incident { ..before, interruptions: after.interruptions, next_id: after.next_id }
  require after.interruptions.last() is some(added)
    and after.interruptions == before.interruptions + [added]
    and (added.cause, added.from) == (Cause.stopped, some(minute))
    and added.who.has(pupil.id)
    and added.return_of(pupil.id) == :still_out
  claim is_held(before, after, pupil, minute)

  then = plan.story_of(before, pupil, minute).ruling
  prove every later: Minute {
    since = plan.story_of(after, pupil, later).ruling
    if minute <= later {
      since.owed == then.owed and (then.outcome is not :makeup(_) or since.outcome is :makeup(_))
    }
  } by {
    stopped = plan.story_of(after, pupil, later).ruling.situation
    prove stopped.day.gaps == then.situation.day.gaps + [day.Gap { from: minute, until: none }]
    prove stopped.left_alone == then.situation.left_alone
    if minute <= later {
      ruling.a_stop_holds(then.situation, stopped, minute, later, before.policy.most_minutes_lost)
    }
  }
}
