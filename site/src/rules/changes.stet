// What has to be asked before a change to the answers is saved. Time that passes counts as worked,
// and so does time after a return, which would be wrong for a pupil who was waiting for her makeup.
//
// An impossible time can put the wrong pupils on the makeup list. So nothing is asked while there
// is one. pending.stet keeps what's to be asked, and the change that corrects it brings that up.
import ./clock { Minute }
import ./edits
import ./incident { Incident, Pupil }
import ./latecomers
import ./pending
import ./questions
import ./returns { Comeback, Revision }
import ./stops
import ./typing
import ./unread { Field }

// A change that can be kept while the proctor is asked about it.
pub type Change =
  | entry(field: Field, typed: Text)
  | time(Minute)
  | revision(interruption_id: Int, revision: Revision)
  | other(before: Incident, after: Incident)

pub type Question = went_back(List<Comeback>) | were_stopped(pupils: List<Pupil>, at: Minute)

// Both questions come down to whether the pupils have worked since the time that's asked about.
pub type Reply = worked | stopped

pub data Asking { change: Change, question: Question }

// What the page has to do about a change.
pub type Next = save(Incident) | ask(Asking) | nothing

// Every change comes here, so none can take minutes from a makeup without its question.
pub fn Change.next(self, answers: Incident) -> Next {
  var changed = @made_to(answers) else return :nothing
  if review(edit changed) is some(question) { return :ask(Asking { change: self, question }) }
  if changed == answers { :nothing } else { :save(changed) }
}

// The change and the reply are saved together, unless there's another question first.
pub fn Asking.next(self, answers: Incident, reply: Reply) -> Next {
  var changed = @change.made_to(answers) else return :nothing
  @question.answer(edit changed, reply)
  Change.other(answers, changed).next(answers)
}

// Another tab may have saved something since the change was proposed. One that can't be made to
// those answers gives none.
fn Change.made_to(self, answers: Incident) -> Incident? {
  var changed = copy answers
  match self {
    :entry(field, typed) => typing.enter(edit changed, field, typed)
    :time(minute) => edits.move_time(edit changed, minute)
    :revision(id, revision) => returns.revise(edit changed, id, revision)
    :other(before, after) => changed = if before == answers { after } else { return none }
  }

  typing.forget_removed(edit changed)
  if not questions.has_impossible_time(changed) {
    latecomers.bring_in(edit changed, changed.now else questions.latest_time(changed))
  }

  changed
}

// The next thing to ask about the changed answers. They can be saved once this gives none.
fn review(edit answers: Incident) -> Question? {
  spec given = old answers

  // No question is put off once there's a plan, and none is asked about an earlier plan again.
  claim if result is none and questions.is_complete(given) and given.now is some(now) {
    answers.moved is none and match given.moved {
      none => returns.in_doubt(given, now).is_empty()
      some(move) => if move.from is some(from) and from < now {
        stops.not_yet_stopped(given, from).is_empty() and returns.in_doubt(given, from).is_empty()
      }
    }
  }

  if questions.has_impossible_time(answers) { return none }
  before = if answers.moved is some(move) { move.from } else { answers.now }
  if before is some(from) and answers.now is some(now) {
    // A return that only comes as the time moves on is left to the question about stops.
    in_doubt = returns.in_doubt(answers, min(from, now))
    if not in_doubt.is_empty() { return :went_back(in_doubt) }
    running = if from < now { stops.not_yet_stopped(answers, from) } else { [] }
    if not running.is_empty() { return :were_stopped(running, from) }
  }

  pending.forget_those_back(edit answers)
  pending.forget_move(edit answers)
  none
}

fn Question.answer(self, edit answers: Incident, reply: Reply) {
  match self {
    :went_back(comebacks) => {
      if reply == :stopped { returns.stop_on_return(edit answers, comebacks) }
      pending.forget_those_back(edit answers)
    }
    :were_stopped(pupils, at) => {
      // Another tab may have stopped some of them already.
      running = stops.not_yet_stopped(answers, at).map(pupil => pupil.id)
      stopped = pupils.map(pupil => pupil.id).filter(id => running.has(id))
      if reply == :stopped and not stopped.is_empty() { stops.record(edit answers, stopped, at) }
      pending.forget_those_back(edit answers)
      pending.forget_move(edit answers)
    }
  }
}
