// Where each field is on the page, what it shows, and what's said if it can't be read.
import ./clock { Minute }
import ./incident { Incident, Pupil }
import ./interruption { Interruption, PupilId }
import ./policy
import ./steps { Step }
import ./unread { Field, Unread }

// A field as the page has it: its question, what a message calls it, and the answer that it holds.
data Place { step: Step, name: Text, answer: Text }

fn timed(step: Step, name: Str, minute: Minute?) -> Place {
  Place { step, name, answer: minute.map(clock.text) else "" }
}

// This is none once the pupil, the interruption, the group or the hand-in has been removed.
fn place_of(answers: Incident, field: Field) -> Place? {
  sitting = answers.sitting
  match field {
    :start => timed(:sitting, `"Test began at"`, sitting.start)
    :length => Place { step: :sitting, name: `"Standard minutes"`, answer: "{sitting.length}" }
    :lunch_from => timed(:sitting, `"Lunch begins"`, sitting.lunch.from)
    :lunch_until => timed(:sitting, `"Lunch ends"`, sitting.lunch.until)
    :bus => timed(:sitting, `"Buses leave"`, sitting.bus)
    :own_bus(id) => pupil(answers, id).map(her => timed(:pupils, "{her.name}'s bus", her.own_bus))
    :late_start(id) =>
      pupil(answers, id).map(her => timed(:pupils, "{her.name}'s late start", her.late_start()))
    :began(id) => interruption(answers, id).map(place_of_start)
    :back(id, wave_id) => place_of_return(try interruption(answers, id), wave_id)
    :handed_in(id) => {
      her = try pupil(answers, id)
      if her.hand_in == :no { return none }
      timed(:handed_in, "The time that {her.name} handed in", her.handed_in_at())
    }
    :now => timed(:now, "The time now", answers.now)
  }
}

fn pupil(answers: Incident, id: PupilId) -> Pupil? {
  answers.pupils.first_where(each => each.id == id)
}

fn interruption(answers: Incident, id: Int) -> Interruption? {
  answers.interruptions.first_where(each => each.id == id)
}

fn place_of_start(each: Interruption) -> Place {
  step = steps.for_start(each.cause)
  what = match step {
    :left => "the time out"
    :stopped => "the time of the stop"
    else => "the time when it began"
  }

  timed(step, "{each.title()}: {what}", each.from)
}

fn place_of_return(each: Interruption, wave_id: Int?) -> Place? {
  step = steps.for_return(each.cause)
  name: Text = "{each.title()}: the time back"
  id = wave_id else return timed(step, name, each.back.minute())
  index = try each.waves.find_where(wave => wave.id == id)
  timed(step, "{name} for group {index + 2}", each.waves[index].back.minute())
}

pub fn exists(answers: Incident, field: Field) -> Bool { place_of(answers, field) is not none }

pub fn is_unread(answers: Incident, field: Field) -> Bool {
  answers.unread.any(entry => entry.field == field)
}

// An answer is shown as it was understood, so "315" becomes "3:15 pm".
pub fn shown(answers: Incident, field: Field) -> Text {
  if answers.unread.first_where(entry => entry.field == field) is some(entry) { return entry.typed }
  place_of(answers, field)?.answer else ""
}

// Only saved answers that were changed by hand can have an entry with no field.
pub fn step_of(answers: Incident, entry: Unread) -> Step {
  place_of(answers, entry.field)?.step else :sitting
}

pub fn problem_with(answers: Incident, entry: Unread) -> Text {
  name = place_of(answers, entry.field)?.name else "An entry"
  wanted: Text = if entry.field == :length {
    "a number {policy.test_lengths.text()}"
  } else {
    "a time, such as 10:28"
  }

  "{name} can't be read. Change \"{entry.typed}\" to {wanted}, or clear it."
}
