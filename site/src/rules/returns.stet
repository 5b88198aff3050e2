// Changing when pupils got back in. One who is back in is taken to be working, which would cost her
// minutes of a makeup if she wasn't.
import ./clock { Minute }
import ./day
import ./edits
import ./incident { Incident, Pupil }
import ./interruption { Interruption, PupilId, Return, is_named }
import ./pending
import ./plan
import ./stops

part proofs/returns

// The changes that the questions can make to an interruption's returns.
pub type Revision =
  | time_the_rest(Return)
  | time_wave(wave_id: Int, back: Return)
  | fill_wave(wave_id: Int, pupils: List<PupilId>)
  | remove_wave(wave_id: Int)

// With no wave, it's the time for the rest.
pub fn timing(wave_id: Int?, back: Return) -> Revision {
  if wave_id is some(id) { :time_wave(id, back) } else { :time_the_rest(back) }
}

// `at` is when she could go back to work, which is never before her start.
pub data Comeback { pupil: Pupil, at: Minute }

// Whoever this takes off "Still out" is remembered, so that `in_doubt` can look at her return.
pub fn revise(edit answers: Incident, id: Int, revision: Revision) {
  claim answers.interruptions.size == (old answers).interruptions.size
  claim every place, was in (old answers).interruptions {
    each = answers.interruptions[place]
    (each.cause, each.from, each.who) == (was.cause, was.from, was.who)
      and every pupil in answers.pupils {
        if is_named(was.who, pupil.id)
            and (was.return_of(pupil.id) == :still_out or was.were_still_out.has(pupil.id)) {
          each.return_of(pupil.id) == :still_out or each.were_still_out.has(pupil.id)
        }
      }
  }

  index = answers.interruptions.find_where(each => each.id == id) else return
  before = copy answers.interruptions[index]
  if revision is :time_the_rest(_) { edits.take_back(edit answers, :back(id, none)) }
  if revision is :time_wave(wave_id, _) { edits.take_back(edit answers, :back(id, wave_id)) }
  named = answers.pupils_in(before.who)
  edit after = answers.interruptions[index]
  match revision {
    :time_the_rest(back) => after.back = back
    :time_wave(wave_id, back) => after.time_wave(wave_id, back)
    :fill_wave(wave_id, pupils) => after.fill_wave(wave_id, pupils)
    :remove_wave(wave_id) => after.waves.retain(wave => wave.id != wave_id)
  }

  pending.note_revision(edit after, before, named)
}

// For this pupil, `after` is the same interruption as `before`, ended at `minute` if it hadn't
// been.
spec fn is_ended(
  before: Interruption,
  after: Interruption,
  pupil: PupilId,
  minute: Minute,
) -> Bool {
  back = before.return_of(pupil)
  is_named(before.who, pupil)
    and is_named(after.who, pupil)
    and (after.cause, after.from) == (before.cause, before.from)
    and after.return_of(pupil) == if back == :still_out { :at(minute) } else { back }
}

// What "Back in" on the plan does: it ends everything that still keeps this pupil from working.
pub fn record_back_in(edit answers: Incident, pupil: PupilId, minute: Minute) {
  claim answers
    == Incident { ..old answers, interruptions: answers.interruptions, next_id: answers.next_id }
  claim every other in answers.pupils {
    other.id == pupil or plan.is_unaffected(old answers, answers, other)
  } by {
    if other.id != pupil { plan.same_answers_same_story(old answers, answers, other) }
  }

  // None of her own interruptions is lost or made up, and none is left open.
  claim every before in old answers.interruptions {
    not is_named(before.who, pupil)
      or any after in answers.interruptions { is_ended(before, after, pupil, minute) }
  }

  claim every after in answers.interruptions {
    not is_named(after.who, pupil)
      or any before in old answers.interruptions { is_ended(before, after, pupil, minute) }
  }

  for index in 0..answers.interruptions.size {
    invariant every later in index..(old answers.interruptions).size {
      answers.interruptions[later] == (old answers.interruptions)[later]
    }

    invariant every other in answers.pupils {
      other.id == pupil
        or plan.say_the_same(old answers.interruptions, answers.interruptions, other.id)
    }

    invariant every before in (old answers.interruptions)[..index] {
      not is_named(before.who, pupil) or any place, after in answers.interruptions {
        (place < index or place >= (old answers.interruptions).size)
          and is_ended(before, after, pupil, minute)
      }
    }

    if not answers.interruptions[index].is_still_out(pupil) { continue }
    others = answers.pupils_in(answers.interruptions[index].who)
      .map(other => other.id)
      .filter(id => id != pupil)
    pending.note_back_in(edit answers.interruptions[index], pupil, others)
    each = answers.interruptions[index]
    id = edits.new_id(edit answers)
    if others.is_empty() {
      answers.interruptions[index] = Interruption {
        ..each,
        who: :only([pupil]),
        back: :at(minute),
        waves: [],
      }
    } else if each.cause.is_trip() {
      // A trip has only one time back, so she gets a trip of her own.
      answers.interruptions[index].who = :only(others)
      answers.interruptions.push(Interruption {
        ..each,
        id,
        who: :only([pupil]),
        back: :at(minute),
        waves: [],
      })
    } else {
      answers.interruptions[index].set_return(pupil, minute, id)
    }
  }
}

// The answers if nobody were back from the interruption at `index`.
fn if_still_out(answers: Incident, index: Int) -> Incident {
  proved require 0 <= index < answers.interruptions.size

  var changed = copy answers
  changed.interruptions[index].back = :still_out
  changed.interruptions[index].waves = []
  changed
}

// Her return from the interruption at `index`, if it would cost her minutes of a makeup.
fn costly_return(answers: Incident, index: Int, pupil: Pupil, now: Minute) -> Comeback? {
  proved require 0 <= index < answers.interruptions.size
  spec given = answers.interruptions[index]
  spec listed = plan.story_of(if_still_out(answers, index), pupil, now).ruling

  // One who was still out is asked about just when that puts her on the makeup list, and a possible
  // time leaves her fewer minutes.
  claim (result is not none)
    == (is_named(given.who, pupil.id)
      and given.were_still_out.has(pupil.id)
      and listed.outcome is :makeup(_)
      and (given.from is some(from) and given.return_of(pupil.id) is :at(back) and from <= back)
      and plan.story_of(answers, pupil, now).ruling.owed < listed.owed)

  // At the time that she's asked about, she still had them all. So a stop there keeps them.
  claim if result is some(asked) {
    asked.pupil == pupil
      and (given.return_of(pupil.id) is :at(back)
        and asked.at == max(back, pupil.late_start() else 0))
      and asked.at <= now
      and plan.story_of(answers, pupil, asked.at).ruling.owed == listed.owed
  }

  each = answers.interruptions[index]
  if not each.were_still_out.has(pupil.id) or not each.who.has(pupil.id) { return none }
  proof nothing_is_worked_before_a_return(answers, index, pupil, now)
  at = max(try each.came_back_at(pupil.id, now), pupil.late_start() else 0)
  kept = plan.story_of(if_still_out(answers, index), pupil, now).ruling
  owed = plan.story_of(answers, pupil, now).ruling.owed
  if kept.outcome is :makeup(_) and owed < kept.owed { Comeback { pupil, at } } else { none }
}

// The pupils on the makeup list whose "Still out" has been replaced by a time that costs them
// minutes. One who is back from several things could only work after the last.
pub fn in_doubt(answers: Incident, now: Minute) -> List<Comeback> {
  answers.pupils.filter_map(pupil => {
    var costly = List<Comeback>()
    for index in 0..answers.interruptions.size {
      if costly_return(answers, index, pupil, now) is some(back) { costly.push(back) }
    }

    costly.max_by(back => back.at)
  })
}

pub fn times_of(comebacks: [Comeback]) -> List<Minute> {
  var times = List<Minute>()
  for comeback in comebacks {
    if not times.has(comeback.at) { times.push(comeback.at) }
  }

  times
}

// These pupils didn't go back to work, so they're stopped at the time that they got back in.
pub fn stop_on_return(edit answers: Incident, idle: [Comeback]) {
  for minute in times_of(idle) {
    stops.record(
      edit answers,
      idle.filter(each => each.at == minute).map(each => each.pupil.id),
      minute,
    )
  }
}
