// The times and numbers that are typed on the questions. One that can't be read is kept among the
// answers, where it holds its question open until it's corrected or taken back.
import ./clock { Minute }
import ./edits
import ./incident { Incident }
import ./interruption { Return }
import ./pending
import ./places
import ./policy { TestLength }
import ./returns
import ./unread { Field, Unread }

// What can't be read leaves the answer as it was, so correcting it is like typing it right at once.
pub fn enter(edit answers: Incident, field: Field, typed: Str) {
  spec is_readable = if field == :length {
    typed.trim().to_int() is some(minutes) and 1 <= minutes <= 600
  } else {
    clock.parse(typed) is not none
  }

  claim if not is_readable and not typed.is_blank() {
    answers.unread.has(Unread { field, typed })
      and answers == Incident { ..old answers, unread: answers.unread }
  }

  edits.take_back(edit answers, field)
  if field == :length and length_in(typed) is some(length) {
    answers.sitting.length = length
  } else if field != :length and clock.parse(typed) is some(minute) {
    give(edit answers, field, minute)
  } else if not typed.is_blank() {
    answers.unread.push(Unread { field, typed })
  } else if not places.shown(answers, field).is_empty() {
    // A field that was blank anyway keeps the tick beside it, "Absent" or "Still out".
    give(edit answers, field, none)
  }
}

fn length_in(typed: Str) -> TestLength? { TestLength.of(try typed.trim().to_int()) }

// The day's times and the time now can be changed, but not cleared.
fn give(edit answers: Incident, field: Field, time: Minute?) {
  match (field, time) {
    (:start, some(minute)) => answers.sitting.start = minute
    (:lunch_from, some(minute)) => answers.sitting.lunch.from = minute
    (:lunch_until, some(minute)) => answers.sitting.lunch.until = minute
    (:bus, some(minute)) => answers.sitting.bus = minute
    (:now, some(minute)) => edits.move_time(edit answers, minute)
    (:start | :length | :lunch_from | :lunch_until | :bus | :now, _) => {}
    (:own_bus(id), _) => edits.change_pupil(edit answers, id, (edit her) => her.own_bus = time)
    (:late_start(id), _) => {
      edits.change_pupil(
        edit answers,
        id,
        (edit her) => her.attendance = if time is some(start) { :late(start) } else { :on_time },
      )
      pending.note_late_start(edit answers, id)
    }
    (:began(id), _) => edits.change_interruption(edit answers, id, (edit each) => each.from = time)
    (:back(id, wave_id), _) => {
      back: Return = if time is some(minute) { :at(minute) } else { :unanswered }
      returns.revise(edit answers, id, returns.timing(wave_id, back))
    }
    (:handed_in(id), _) => {
      edits.change_pupil(
        edit answers,
        id,
        (edit her) => her.hand_in = if time is some(minute) { :at(minute) } else { :untimed },
      )
      answers.nobody_handed_in = false
    }
  }
}

// Removing what a field was about takes back its entry.
pub fn forget_removed(edit answers: Incident) {
  answers.unread = answers.unread.filter(entry => places.exists(answers, entry.field))
}
