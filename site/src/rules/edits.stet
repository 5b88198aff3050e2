// The plain edits to the answers. Those to returns, stops and hand-ins have files of their own.
import ./clock { Minute }
import ./incident { Incident, Pupil }
import ./interruption { Cause, Interruption, PupilId, Wave }
import ./pending
import ./unread { Field }

pub fn new_id(edit answers: Incident) -> Int {
  answers.next_id += 1
  answers.next_id - 1
}

pub fn move_time(edit answers: Incident, minute: Minute) {
  pending.note_move(edit answers)
  answers.now = minute
  take_back(edit answers, :now)
}

// Drops what couldn't be read in this field.
pub fn take_back(edit answers: Incident, field: Field) {
  answers.unread.retain(entry => entry.field != field)
}

pub fn add_pupils(edit answers: Incident, names: [Text]) {
  // The new pupils come after the others, and each has an id that hadn't been given out.
  spec size = (old answers.pupils).size
  claim answers
    == Incident { ..old answers, pupils: answers.pupils, next_id: old answers.next_id + names.size }
  claim answers.pupils.size == size + names.size and answers.pupils[..size] == old answers.pupils
  claim every index, name in names {
    answers.pupils[size + index] == Pupil { id: old answers.next_id + index, name }
  }

  for name in names {
    id = new_id(edit answers)
    answers.pupils.push(Pupil { id, name })
  }
}

pub fn change_pupil(edit answers: Incident, id: PupilId, make_change: fn(edit Pupil)) {
  for edit pupil in answers.pupils {
    if pupil.id == id { make_change(edit pupil) }
  }
}

pub fn add_interruption(edit answers: Incident, cause: Cause) {
  id = new_id(edit answers)
  answers.interruptions.push(Interruption {
    id,
    cause,
    who: if cause.is_trip() or cause == :stopped { :only([]) } else { :unanswered },
    back: if cause == :stopped { :still_out } else { :unanswered },
  })

  if cause.is_trip() { answers.nobody_left = false }
  if cause == :stopped { answers.nobody_stopped = false }
}

pub fn change_interruption(edit answers: Incident, id: Int, make_change: fn(edit Interruption)) {
  for edit each in answers.interruptions {
    if each.id == id { make_change(edit each) }
  }
}

pub fn add_wave(edit answers: Incident, interruption_id: Int) {
  id = new_id(edit answers)
  change_interruption(edit answers, interruption_id, (edit each) => each.waves.push(Wave { id }))
}

pub fn say_nobody_left(edit answers: Incident) {
  claim answers
    == Incident { ..old answers, interruptions: answers.interruptions, nobody_left: true }
  claim answers.interruptions
    == (old answers.interruptions).filter(each => each.cause is not :left_with_adult | :left_alone)

  answers.interruptions = answers.outages_and_stops()
  answers.nobody_left = true
}

pub fn say_nobody_stopped(edit answers: Incident) {
  claim answers
    == Incident { ..old answers, interruptions: answers.interruptions, nobody_stopped: true }
  claim answers.interruptions
    == (old answers.interruptions).filter(each => each.cause is not :stopped)

  answers.interruptions = answers.interruptions.filter(each => each.cause != :stopped)
  answers.nobody_stopped = true
}

// The same class and policy, ready for another day.
pub fn for_next_test(answers: Incident) -> Incident {
  claim (result.sitting, result.policy) == (answers.sitting, answers.policy)
  claim result.pupils.size == answers.pupils.size and every index, pupil in answers.pupils {
    result.pupils[index] == Pupil { ..pupil, attendance: :on_time, hand_in: :no }
  }

  claim result.next_id >= answers.next_id

  // What's kept still can't be used while an entry for it can't be read.
  claim every entry in answers.unread {
    result.unread.has(entry)
      == (entry.field is :start | :length | :lunch_from | :lunch_until | :bus | :own_bus(_))
  }

  // No answer about the last test is taken for granted in the next.
  claim result.interruptions.is_empty() and result.discussed == :unanswered and result.now is none
  claim not result.is_sitting_checked and not result.nobody_left and result.remarks.is_empty()
  claim not result.nobody_stopped and not result.nobody_handed_in

  pupils = answers.pupils.map(pupil => Pupil { ..pupil, attendance: :on_time, hand_in: :no })
  unread = answers.unread.filter(entry => entry.field.outlasts_the_test())
  Incident {
    sitting: answers.sitting,
    policy: answers.policy,
    pupils,
    unread,
    next_id: answers.next_id,
  }
}
