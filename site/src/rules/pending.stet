// What's left to do after a change. It can't be done while a time is impossible, so the answers
// remember it until changes.stet can. Only this file sets or clears the four fields that hold it.
//
// `Incident.moved`: ask "Did you stop them?" about the time that it was before.
//   It's set when the time now is changed, unless "As of" is put back, which passes no minutes.
//   It's cleared once that has been asked, or needn't be.
//
// The three lists are each interruption's own, so they go when it's removed.
//
// `were_still_out`: ask "Did they go back to work?" if her return costs her minutes of a makeup.
//   She's added when her "Still out" is taken back, in any way. She's dropped when it's ticked
//   again, or once her return has come and been dealt with.
//
// `may_have_missed_it`: see whether she's a latecomer, who got back in with the last of the others.
//   She's added when she's given a late start, or when the others' returns change and hers doesn't.
//   She's dropped by the next check for latecomers, whatever it finds.
//
// `with_the_last`: keep her return the same as the last of the others', even if that's corrected.
//   She's added when that check gives her a return while she's absent. She's dropped by the first
//   check that finds her present, or no longer named.
import ./clock
import ./incident { Incident, Move, Pupil }
import ./interruption { Interruption, PupilId }

// This comes before the time is changed. Several moves that she hasn't been asked about count as
// one.
pub fn note_move(edit answers: Incident) {
  if answers.moved is none { answers.moved = Move { from: answers.now } }
}

pub fn forget_move(edit answers: Incident) { answers.moved = none }

// "Back in" is about to give her a time, and leaves the `others` whom it names as they were.
pub fn note_back_in(edit each: Interruption, pupil: PupilId, others: [PupilId]) {
  remember_if_still_out(edit each, pupil)
  check_for_latecomers_among(edit each, others)
}

// A question has changed the returns of an interruption that names these pupils.
pub fn note_revision(edit after: Interruption, before: Interruption, named: [Pupil]) {
  awaited = named.filter(
    pupil => (before.return_of(pupil.id) == :still_out or before.were_still_out.has(pupil.id))
      and after.return_of(pupil.id) != :still_out
  )
  after.were_still_out = awaited.map(pupil => pupil.id)

  // Any change can put a late pupil's start after the others' returns. An absent one only goes with
  // them as their "Still out" ends, since her mark may be a mistake.
  left_out = named.filter(
    pupil => after.return_of(pupil.id) == before.return_of(pupil.id)
      and after.return_of(pupil.id) is not :at(_)
      and (pupil.is_present() or not awaited.is_empty())
  )
  check_for_latecomers_among(edit after, left_out.map(pupil => pupil.id))
}

pub fn note_late_start(edit answers: Incident, pupil: PupilId) {
  for edit each in answers.interruptions { check_for_latecomers_among(edit each, [pupil]) }
}

// An interruption that names these pupils is being checked for latecomers.
pub fn note_latecomer_check(edit each: Interruption, named: [Pupil]) {
  following = named.filter(pupil => not pupil.is_present() and each.with_the_last.has(pupil.id))
  each.with_the_last = following.map(pupil => pupil.id)
  each.may_have_missed_it = []
}

// She's about to be given the last of the others' returns.
pub fn note_latecomer_back(edit outage: Interruption, pupil: Pupil) {
  remember_if_still_out(edit outage, pupil.id)
  if not pupil.is_present() and not outage.with_the_last.has(pupil.id) {
    outage.with_the_last.push(pupil.id)
  }
}

// Once a return has come and been dealt with, changing it only corrects a time.
pub fn forget_those_back(edit answers: Incident) {
  now = answers.now else clock.last_minute
  for edit each in answers.interruptions {
    each.were_still_out = each.were_still_out.filter(id => each.came_back_at(id, now) is none)
  }
}

fn remember_if_still_out(edit each: Interruption, pupil: PupilId) {
  if each.is_still_out(pupil) { each.were_still_out.push(pupil) }
}

fn check_for_latecomers_among(edit each: Interruption, pupils: [PupilId]) {
  each.may_have_missed_it = each.may_have_missed_it.filter(id => not pupils.has(id)) + pupils
}
