// The times and numbers that are typed on the questions. One that can't be read is kept among the
// answers, where it holds its question open until it's corrected or taken back.
import ./clock { Minute }
import ./incident { Incident, Pupil }
import ./interruption { Interruption, PupilId, Return }
import ./pending
import ./policy { TestLength }
import ./questions { Step }
import ./returns

pub type Field =
  | start
  | length
  | lunch_from
  | lunch_until
  | bus
  | own_bus(PupilId)
  | late_start(PupilId)
  | began(interruption_id: Int)
  // With no wave, it's the time for the rest.
  | back(interruption_id: Int, wave_id: Int?)
  | handed_in(PupilId)
  | now

pub fn Field.outlasts_the_test(self) -> Bool {
  self is not :late_start(_) | :began(_) | :back(_, _) | :handed_in(_) | :now
}

pub data Unread { field: Field, typed: Text }

// A field as the page has it: its question, what a message calls it, and the answer that it holds.
data Place { step: Step, name: Text, answer: Text }

fn timed(step: Step, name: Str, minute: Minute?) -> Place {
  Place { step, name, answer: minute.map(clock.text) else "" }
}

// This is none once the pupil, the interruption, the group or the hand-in has been removed.
fn place_of(answers: Incident, field: Field) -> Place? {
  sitting = answers.sitting
  match field {
    :start => timed(:sitting, `"Test began at"`, sitting.start)
    :length => Place { step: :sitting, name: `"Standard minutes"`, answer: "{sitting.length}" }
    :lunch_from => timed(:sitting, `"Lunch begins"`, sitting.lunch.from)
    :lunch_until => timed(:sitting, `"Lunch ends"`, sitting.lunch.until)
    :bus => timed(:sitting, `"Buses leave"`, sitting.bus)
    :own_bus(id) => pupil(answers, id).map(her => timed(:pupils, "{her.name}'s bus", her.own_bus))
    :late_start(id) =>
      pupil(answers, id).map(her => timed(:pupils, "{her.name}'s late start", her.late_start()))
    :began(id) => interruption(answers, id).map(place_of_start)
    :back(id, wave_id) => place_of_return(try interruption(answers, id), wave_id)
    :handed_in(id) => {
      her = try pupil(answers, id)
      if her.hand_in == :no { return none }
      timed(:handed_in, "The time that {her.name} handed in", her.handed_in_at())
    }
    :now => timed(:now, "The time now", answers.now)
  }
}

fn pupil(answers: Incident, id: PupilId) -> Pupil? {
  answers.pupils.first_where(each => each.id == id)
}

fn interruption(answers: Incident, id: Int) -> Interruption? {
  answers.interruptions.first_where(each => each.id == id)
}

fn place_of_start(each: Interruption) -> Place {
  title = questions.title_of(each)
  match each.cause {
    :left_with_adult | :left_alone => timed(:left, "{title}: the time out", each.from)
    :stopped => timed(:stopped, "{title}: the time of the stop", each.from)
    else => timed(:what, "{title}: the time when it began", each.from)
  }
}

fn place_of_return(each: Interruption, wave_id: Int?) -> Place? {
  step: Step = if each.cause.is_trip() { :left } else { :back }
  name: Text = "{questions.title_of(each)}: the time back"
  id = wave_id else return timed(step, name, each.back.minute())
  index = try each.waves.find_where(wave => wave.id == id)
  timed(step, "{name} for group {index + 2}", each.waves[index].back.minute())
}

pub fn is_unread(answers: Incident, field: Field) -> Bool {
  answers.unread.any(entry => entry.field == field)
}

// An answer is shown as it was understood, so "315" becomes "3:15 pm".
pub fn shown(answers: Incident, field: Field) -> Text {
  if answers.unread.first_where(entry => entry.field == field) is some(entry) { return entry.typed }
  place_of(answers, field)?.answer else ""
}

// What can't be read leaves the answer as it was, so correcting it is like typing it right at once.
pub fn enter(edit answers: Incident, field: Field, typed: Str) {
  spec is_readable = if field == :length {
    typed.trim().to_int() is some(minutes) and 1 <= minutes <= 600
  } else {
    clock.parse(typed) is not none
  }

  claim if not is_readable and not typed.is_blank() {
    answers.unread.has(Unread { field, typed })
      and answers == Incident { ..old answers, unread: answers.unread }
  }

  answers.take_back(field)
  if field == :length and length_in(typed) is some(length) {
    answers.sitting.length = length
  } else if field != :length and clock.parse(typed) is some(minute) {
    give(edit answers, field, minute)
  } else if not typed.is_blank() {
    answers.unread.push(Unread { field, typed })
  } else if not shown(answers, field).is_empty() {
    // A field that was blank anyway keeps the tick beside it, "Absent" or "Still out".
    give(edit answers, field, none)
  }
}

fn length_in(typed: Str) -> TestLength? { TestLength.of(try typed.trim().to_int()) }

// The day's times and the time now can be changed, but not cleared.
fn give(edit answers: Incident, field: Field, time: Minute?) {
  match (field, time) {
    (:start, some(minute)) => answers.sitting.start = minute
    (:lunch_from, some(minute)) => answers.sitting.lunch.from = minute
    (:lunch_until, some(minute)) => answers.sitting.lunch.until = minute
    (:bus, some(minute)) => answers.sitting.bus = minute
    (:now, some(minute)) => answers.move_time(minute)
    (:start | :length | :lunch_from | :lunch_until | :bus | :now, _) => {}
    (:own_bus(id), _) => answers.change_pupil(id, (edit her) => her.own_bus = time)
    (:late_start(id), _) => {
      answers.change_pupil(
        id,
        (edit her) => her.attendance = if time is some(start) { :late(start) } else { :on_time },
      )
      pending.note_late_start(edit answers, id)
    }
    (:began(id), _) => answers.change_interruption(id, (edit each) => each.from = time)
    (:back(id, wave_id), _) => {
      back: Return = if time is some(minute) { :at(minute) } else { :unanswered }
      returns.revise(edit answers, id, returns.timing(wave_id, back))
    }
    (:handed_in(id), _) => {
      answers.change_pupil(
        id,
        (edit her) => her.hand_in = if time is some(minute) { :at(minute) } else { :untimed },
      )
      answers.nobody_handed_in = false
    }
  }
}

// Removing what a field was about takes back its entry.
pub fn forget_removed(edit answers: Incident) {
  answers.unread = answers.unread.filter(entry => place_of(answers, entry.field) is not none)
}

// Only saved answers that were changed by hand can have an entry with no field.
pub fn Unread.step(self, answers: Incident) -> Step {
  place_of(answers, @field)?.step else :sitting
}

pub fn Unread.problem(self, answers: Incident) -> Text {
  name = place_of(answers, @field)?.name else "An entry"
  wanted = if @field == :length { "a number from 1 to 600" } else { "a time, such as 10:28" }
  "{name} can't be read. Change \"{@typed}\" to {wanted}, or clear it."
}
