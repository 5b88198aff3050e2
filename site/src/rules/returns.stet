// Changing when pupils got back in. One who is back in is taken to be working, which would cost her
// minutes of a makeup if she wasn't.
import ./clock { Minute }
import ./day
import ./incident { Incident, Pupil }
import ./interruption { Interruption, PupilId, Return }
import ./plan

part proofs/returns

// The changes that the questions can make to an interruption's returns.
pub type Revision =
  | time_the_rest(Return)
  | time_wave(wave_id: Int, back: Return)
  | fill_wave(wave_id: Int, pupils: List<PupilId>)
  | remove_wave(wave_id: Int)

// `at` is when she could go back to work, which is never before her start.
pub data Comeback { pupil: Pupil, at: Minute }

// When she got back in, if that's a possible time and has come.
fn came_back_at(each: Interruption, pupil: PupilId, now: Minute?) -> Minute? {
  back = try each.return_of(pupil).minute()
  if (try each.from) <= back <= (now else clock.last_minute) { back } else { none }
}

fn is_awaited(each: Interruption, pupil: PupilId, now: Minute?) -> Bool {
  each.return_of(pupil) == :still_out
    or (each.were_still_out.has(pupil) and came_back_at(each, pupil, now) is none)
}

fn revised(answers: Incident, before: Interruption, revision: Revision) -> Interruption {
  claim (result.cause, result.from, result.who) == (before.cause, before.from, before.who)

  var after = copy before
  match revision {
    :time_the_rest(back) => after.back = back
    :time_wave(wave_id, back) => after.time_wave(wave_id, back)
    :fill_wave(wave_id, pupils) => after.fill_wave(wave_id, pupils)
    :remove_wave(wave_id) => after.waves.retain(wave => wave.id != wave_id)
  }

  were_still_out = answers.pupils_in(before.who)
    .map(pupil => pupil.id)
    .filter(
      id => is_awaited(before, id, answers.now)
        and after.return_of(id) != :still_out
        and came_back_at(after, id, answers.now) is none
    )
  Interruption { ..after, were_still_out }
}

fn replaced(answers: Incident, index: Int, each: Interruption) -> Incident {
  proved require 0 <= index < answers.interruptions.size

  var changed = copy answers
  changed.interruptions[index] = each
  changed
}

// Her return, if making `after` the interruption at `index` would cost her minutes of a makeup.
fn costly_return(
  answers: Incident,
  index: Int,
  after: Interruption,
  pupil: Pupil,
  now: Minute,
) -> Comeback? {
  proved require 0 <= index < answers.interruptions.size
  proved require after.from == answers.interruptions[index].from
    and after.who == answers.interruptions[index].who
  proved require after.who.has(pupil.id)
  spec is_out = answers.interruptions[index].return_of(pupil.id) == :still_out
  spec listed = plan.story_of(answers, pupil, now).ruling
  spec changed = replaced(answers, index, after)

  // One who is still out is asked about just when she's on the makeup list, and a possible time
  // would leave her fewer minutes.
  claim if is_out {
    (result is not none)
      == (listed.outcome is :makeup(_)
        and (after.from is some(from) and after.return_of(pupil.id) is :at(back) and from <= back)
        and plan.story_of(changed, pupil, now).ruling.owed < listed.owed)
  }

  // At the time that she's asked about, she still had them all. So a stop there keeps them.
  claim if result is some(asked) {
    asked.pupil == pupil
      and (after.return_of(pupil.id) is :at(back)
        and asked.at == max(back, pupil.late_start() else 0))
      and asked.at <= now
      and (not is_out or plan.story_of(changed, pupil, asked.at).ruling.owed == listed.owed)
  }

  before = answers.interruptions[index]
  proof if is_out {
    nothing_is_worked_before_a_return(answers, index, after, pupil, now)
  }

  if not is_awaited(before, pupil.id, now) { return none }
  at = max(try came_back_at(after, pupil.id, now), pupil.late_start() else 0)
  if_out = replaced(answers, index, Interruption { ..before, back: :still_out, waves: [] })
  proof if is_out { incident.same_answers_same_story(answers, if_out, pupil) }
  kept = plan.story_of(if_out, pupil, now).ruling
  owed = plan.story_of(replaced(answers, index, after), pupil, now).ruling.owed
  if kept.outcome is :makeup(_) and owed < kept.owed { Comeback { pupil, at } } else { none }
}

// The pupils on the makeup list whose "Still out" this would replace with a time that costs them
// minutes.
pub fn in_doubt(answers: Incident, id: Int, revision: Revision) -> List<Comeback> {
  now = answers.now else return []
  index = answers.interruptions.find_where(each => each.id == id) else return []
  after = revised(answers, answers.interruptions[index], revision)
  answers.pupils_in(after.who).filter_map(pupil => costly_return(answers, index, after, pupil, now))
}

pub fn times_of(comebacks: [Comeback]) -> List<Minute> {
  var times = List<Minute>()
  for comeback in comebacks {
    if not times.has(comeback.at) { times.push(comeback.at) }
  }

  times
}

// Those in `idle` didn't go back to work, so they're stopped at the time that they got back in.
pub fn revise(edit answers: Incident, id: Int, revision: Revision, idle: [Comeback] = []) {
  index = answers.interruptions.find_where(each => each.id == id) else return
  answers.interruptions[index] = revised(answers, answers.interruptions[index], revision)
  for minute in times_of(idle) {
    answers.stop(idle.filter(each => each.at == minute).map(each => each.pupil.id), minute)
  }
}
