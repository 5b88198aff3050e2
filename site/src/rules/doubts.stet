// Reasons not to take the plan at its word. They're only shown, and no ruling depends on them.
import time
import ./clock { Minute }
import ./incident { Incident, Pupil, touches }
import ./interruption { Interruption }
import ./plan { Entry }
import ./steps { Step }

const minutes_until_old = 5

// What the device says that it is. It has no date if its time zone isn't known.
pub data DeviceTime { date: time.Date?, minute: Minute }

// "Resume" and "wait" only fit the bus at the time that they were worked out for.
pub fn is_old(incident: Incident, entries: [Entry], device: DeviceTime) -> Bool {
  claim result
    == ((incident.sitting.date is some(date) and device.date == some(date))
      and (incident.now is some(now) and device.minute >= now + 5)
      and any entry in entries { entry.story.ruling.outcome is :resume(_, _) | :wait(_) })

  now = incident.now else return false
  device.date is not none
    and device.date == incident.sitting.date
    and device.minute - now >= minutes_until_old
    and entries.any(entry => entry.story.ruling.outcome.verdict() is :resume | :wait)
}

// Pupils whose return is still to come, and the question that holds its time.
pub data DueBack { at: Minute, step: Step, pupils: List<Pupil> }

spec fn is_due(each: Interruption, pupil: Pupil, minute: Minute, step: Step) -> Bool {
  touches(each, pupil)
    and each.return_of(pupil.id) == :at(minute)
    and step == if each.cause is :left_with_adult | :left_alone { Step.left } else { Step.back }
}

// A class may be held to restart together, so such a time isn't refused, and none is taken for a
// slip.
pub fn due_back(incident: Incident, now: Minute) -> List<DueBack> {
  // No return that's later than now goes unmentioned.
  claim every each in incident.interruptions {
    every pupil in incident.pupils {
      if touches(each, pupil) and each.return_of(pupil.id) is :at(back) and back > now {
        any due in result {
          is_due(each, pupil, due.at, due.step) and due.pupils.has(pupil)
        }
      }
    }
  }

  // Nobody is said to be due back who isn't.
  claim every due in result {
    due.at > now and every pupil in due.pupils {
      any each in incident.interruptions { is_due(each, pupil, due.at, due.step) }
    }
  }

  later_returns(incident, now)
    .map(((at, step)) => DueBack { at, step, pupils: pupils_due(incident, at, step) })
}

fn pupils_due(incident: Incident, at: Minute, step: Step) -> List<Pupil> {
  claim every pupil: Pupil {
    result.has(pupil)
      == (incident.pupils.has(pupil)
        and any each in incident.interruptions { is_due(each, pupil, at, step) })
  }

  incident.pupils.filter(
    pupil => incident.interruptions.any(each => return_of(each, pupil) == some((at, step)))
  )
}

// Each time and question once, by the clock.
fn later_returns(incident: Incident, now: Minute) -> List<(Minute, Step)> {
  claim every found in result { found.0 > now }
  claim every each in incident.interruptions {
    every pupil in incident.pupils {
      if return_of(each, pupil) is some(back) and back.0 > now { result.has(back) }
    }
  }

  var later = List<(Minute, Step)>()
  for each in incident.interruptions {
    for pupil in incident.pupils {
      if return_of(each, pupil) is some(back) and back.0 > now and not later.has(back) {
        later.push(back)
      }
    }
  }

  later.sorted_by(((at, step)) => (at, Int(step)))
}

fn return_of(each: Interruption, pupil: Pupil) -> (Minute, Step)? {
  if not pupil.is_touched_by(each) { return none }
  (try each.return_of(pupil.id).minute(), steps.for_return(each.cause))
}
