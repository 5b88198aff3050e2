// Stopping a pupil's test, and whom the proctor has to be asked about before the time moves on.
import ./clock { Minute }
import ./day { is_locked_out, is_open, open_minutes }
import ./edits
import ./incident { Incident, Pupil }
import ./interruption { Cause, Interruption, PupilId, is_named }
import ./plan
import ./ruling

part proofs/stops

// From `minute` on she's owed what she was then, and if she needed a makeup, she still does, unless
// she has handed in.
spec fn is_held(before: Incident, after: Incident, pupil: Pupil, minute: Minute) -> Bool {
  then = plan.story_of(before, pupil, minute).ruling
  every later: Minute {
    since = plan.story_of(after, pupil, later).ruling
    if minute <= later {
      since.owed == then.owed
        and (then.outcome is not :makeup(_) or since.outcome is :makeup(_) | :handed_in(_))
    }
  }
}

// Stops these pupils' clocks, so that what they're owed stays the same however late it gets.
pub fn record(edit answers: Incident, take pupils: List<PupilId>, minute: Minute) {
  claim answers == Incident {
    ..old answers,
    interruptions: answers.interruptions,
    nobody_stopped: false,
    next_id: answers.next_id,
  }

  claim every other in answers.pupils {
    pupils.has(other.id) or plan.is_unaffected(old answers, answers, other)
  }

  claim every pupil in answers.pupils {
    if pupils.has(pupil.id) { is_held(old answers, answers, pupil, minute) }
  } by {
    a_stop_holds(old answers, answers, pupil, minute)
  }

  id = edits.new_id(edit answers)
  answers.interruptions.push(Interruption {
    id,
    cause: :stopped,
    from: minute,
    who: :only(pupils),
    back: :still_out,
  })

  answers.nobody_stopped = false
}

// The proctor has said that this pupil began, was stopped or handed in at some time after `minute`.
spec fn has_later_answer(incident: Incident, pupil: Pupil, minute: Minute) -> Bool {
  (pupil.attendance is :late(start) and start > minute)
    or (pupil.hand_in is :at(handed_in) and handed_in > minute)
    or any each in incident.interruptions {
      each.cause == :stopped
        and is_named(each.who, pupil.id)
        and each.from is some(from)
        and from > minute
    }
}

// Pupils who need a makeup at `now`, but whose clocks would run on if the time were moved later.
// What began after `now` is left out, since the proctor couldn't have stopped anyone for it yet.
pub fn not_yet_stopped(incident: Incident, now: Minute) -> List<Pupil> {
  spec entries = plan.entries_of(incident.as_of(now), now)

  // The proctor is never asked to stop a pupil who could finish today.
  claim every pupil in result {
    any entry in entries {
      entry.pupil == pupil and entry.story.ruling.outcome is :makeup(_)
    }
  }

  // Nor is she offered a stop that would contradict what she has recorded, or one for an absent
  // pupil.
  claim every pupil in result { not has_later_answer(incident, pupil, now) }
  claim every pupil in result { pupil.attendance != :absent }

  // Any other pupil who needs a makeup is out, isn't there, or is known to have worked later.
  claim every entry in entries {
    decided = entry.story.ruling
    if decided.outcome is :makeup(_) and not result.has(entry.pupil) {
      is_locked_out(decided.situation.day)
        or decided.situation.day.must_leave <= decided.now
        or has_later_answer(incident, entry.pupil, now)
    }
  }

  later_stops = incident.stops().filter(stop => stop.from is some(from) and from > now)
  plan.with_verdict(plan.entries_of(incident.as_of(now), now), :makeup)
    .filter(entry => {
      day = entry.story.ruling.situation.day
      not day.is_still_out()
        and now < day.must_leave
        and (entry.pupil.late_start() else 0) <= now
        and (entry.pupil.handed_in_at() else 0) <= now
        and not later_stops.any(stop => stop.who.has(entry.pupil.id))
    })
    .map(entry => entry.pupil)
}

// A pupil who needs a makeup can't lose minutes to the clock without the proctor being asked,
// unless she has already said that that pupil began, was stopped or handed in later.
pub proof fn unlisted_clocks_have_stopped(incident: Incident, now: Minute, later: Minute) {
  require now <= later

  spec entries = plan.entries_of(incident.as_of(now), now)
  claim every entry in entries {
    if entry.story.ruling.outcome is :makeup(_)
        and not not_yet_stopped(incident, now).has(entry.pupil)
        and not has_later_answer(incident, entry.pupil, now) {
      plan.story_of(incident, entry.pupil, later).ruling.owed == entry.story.ruling.owed
    }
  } by {
    prove entry.story == plan.story_of(incident.as_of(now), entry.pupil, now)
    known = entry.story.ruling.situation.day
    if (is_locked_out(known) or known.must_leave <= now)
        and not has_later_answer(incident, entry.pupil, now) {
      a_stopped_clock_stays(incident, entry.pupil, now, later)
    }
  }
}

proof fn a_stopped_clock_stays(incident: Incident, pupil: Pupil, now: Minute, later: Minute) {
  spec then = plan.story_of(incident.as_of(now), pupil, now).ruling
  spec known = then.situation.day

  require now <= later, not (pupil.hand_in is :at(minute) and minute > now)
  require is_locked_out(known) or known.must_leave <= now

  claim plan.story_of(incident, pupil, later).ruling.owed == then.owed

  today = plan.story_of(incident, pupil, later).ruling.situation.day

  // What began later changes no minute before now.
  prove every minute in 0..now { is_open(today, minute) == is_open(known, minute) } by {
    plan.the_future_changes_no_minute(incident, pupil, now, later, minute)
  }

  end = pupil.handed_in_at() else now
  prove open_minutes(today, 0, end) == open_minutes(known, 0, end)

  // She has gone, or is in a gap that has already begun and doesn't end.
  prove every minute in now..later { not is_open(today, minute) } by {
    plan.the_future_changes_no_minute(incident, pupil, now, later, minute)
  }

  prove open_minutes(today, now, later) == 0
}
