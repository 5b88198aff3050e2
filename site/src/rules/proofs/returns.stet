// Why a time in place of "Still out" changes none of the minutes before it.
part of returns

proof fn nothing_is_worked_before_a_return(
  answers: Incident,
  index: Int,
  after: Interruption,
  pupil: Pupil,
  now: Minute,
) {
  require 0 <= index < answers.interruptions.size
  require after.from == answers.interruptions[index].from,
    after.who == answers.interruptions[index].who
  require answers.interruptions[index].return_of(pupil.id) == :still_out, after.who.has(pupil.id)

  spec changed = replaced(answers, index, after)
  claim if after.from is some(from) and after.return_of(pupil.id) is :at(back) and from <= back {
    plan.story_of(changed, pupil, min(max(back, pupil.late_start() else 0), now)).ruling.owed
      == plan.story_of(answers, pupil, now).ruling.owed
  }

  if after.from is some(from) and after.return_of(pupil.id) is :at(back) and from <= back {
    until = min(max(back, pupil.late_start() else 0), now)
    end = pupil.handed_in_at() else now
    if_out = plan.story_of(answers, pupil, now).ruling.situation.day
    if_back = plan.story_of(changed, pupil, until).ruling.situation.day
    prove every minute in 0..until { day.is_open(if_out, minute) == day.is_open(if_back, minute) }
    prove day.open_minutes(if_out, 0, min(until, end))
      == day.open_minutes(if_back, 0, min(until, end))
    prove day.open_minutes(if_out, min(until, end), min(now, end)) == 0
  }
}
