// The guide's questions, in the order that they're asked.
import ./interruption { Cause }

pub table Step | label: Str      | question: Str {
  sitting      | "The test"      | "Which test is it?"
  pupils       | "The class"     | "Who is taking it?"
  what         | "What happened" | "What happened?"
  who          | "Who"           | "Who was affected?"
  back         | "Back in"       | "When did they get back in?"
  left         | "Left the room" | "Did anyone leave the room?"
  talk         | "Talked"        | "Did anyone discuss the questions?"
  stopped      | "Stopped"       | "Did you stop anyone's test?"
  handed_in    | "Handed in"     | "Did anyone hand in early?"
  now          | "Time now"      | "What time is it now?"
}

pub fn Step.next(self) -> Step? { Step.all.get(Int(self) + 1) }

pub fn Step.previous(self) -> Step? { Step.all.get(Int(self) - 1) }

// The question that holds the time when an interruption began.
pub fn for_start(cause: Cause) -> Step {
  if cause.is_trip() { :left } else if cause == :stopped { :stopped } else { :what }
}

// The question that holds the times when its pupils were back.
pub fn for_return(cause: Cause) -> Step {
  if cause.is_trip() { :left } else { :back }
}
