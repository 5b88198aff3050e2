// What has to be asked before a change to the answers is saved. Time that passes counts as worked,
// which would be wrong for a pupil who was stopped.
//
// An impossible time can put the wrong pupils on the makeup list. So nothing is asked while there
// is one. The answers remember what's to be asked, and the change that corrects it brings that up.
import ./briefing
import ./clock { Minute }
import ./incident { Incident, Pupil }
import ./questions

// A change that can be kept while the proctor is asked about it.
pub type Change = time(Minute) | other(before: Incident, after: Incident)

// Another tab may have saved something since the change was proposed. One that can't be made to
// those answers gives none.
pub fn Change.made_to(self, answers: Incident) -> Incident? {
  var changed = copy answers
  match self {
    :time(minute) => changed.move_time(minute)
    :other(before, after) => changed = if before == answers { after } else { return none }
  }

  changed
}

pub type Question = were_stopped(pupils: List<Pupil>, at: Minute)

// The next thing to ask about the changed answers. They can be saved once this gives none.
pub fn review(edit answers: Incident) -> Question? {
  // There's never a plan that has moved on without its question.
  claim if result is none and questions.is_complete(answers) { answers.moved is none }

  if questions.has_impossible_time(answers) { return none }
  if answers.moved?.from is some(from) and answers.now is some(now) and from < now {
    running = briefing.not_yet_stopped(answers, from)
    if not running.is_empty() { return :were_stopped(running, from) }
  }

  answers.moved = none
  none
}

// `are_stopped` says that the pupils who were asked about haven't worked since.
pub fn Question.answer(self, edit answers: Incident, are_stopped: Bool) {
  match self {
    :were_stopped(pupils, at) => {
      // Another tab may have stopped some of them already.
      running = briefing.not_yet_stopped(answers, at).map(pupil => pupil.id)
      stopped = pupils.map(pupil => pupil.id).filter(id => running.has(id))
      if are_stopped and not stopped.is_empty() { answers.stop(stopped, at) }
      answers.moved = none
    }
  }
}
