// Opens the answers that are saved in the browser, and mends those that an earlier release saved.
import json { Json }
import ./incident { Incident }
import ./pending
import ./questions

pub fn from_saved(text: Str) -> Incident? { without_stale_returns(try with_newer_answers(text)) }

// Each of these has no value in answers that were saved before the guide asked its question.
data NewerAnswers { nobody_stopped: Bool? = none, nobody_handed_in: Bool? = none }

NewerAnswers is Json

// Such answers keep the plan that they had. If they had none yet, the questions are asked.
fn with_newer_answers(text: Str) -> Incident? {
  saved = try json.try_decode<Incident>(text)
  given = try json.try_decode<NewerAnswers>(text)
  assumed = Incident {
    ..saved,
    nobody_stopped: given.nobody_stopped else saved.stops().is_empty(),
    nobody_handed_in: given.nobody_handed_in else true,
  }

  if assumed != saved and questions.open_steps(assumed).is_empty() { assumed } else { saved }
}

// An earlier release went on remembering a return after it had come and been dealt with. While a
// time is impossible, one that's remembered may still have to be asked about.
fn without_stale_returns(take saved: Incident) -> Incident {
  var mended = copy saved
  pending.forget_those_back(edit mended)
  if mended == saved or questions.has_impossible_time(saved) { saved } else { mended }
}
