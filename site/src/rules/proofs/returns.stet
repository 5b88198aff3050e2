// Why a time in place of "Still out" changes none of the minutes before it.
part of returns

proof fn nothing_is_worked_before_a_return(
  answers: Incident,
  index: Int,
  pupil: Pupil,
  now: Minute,
) {
  require 0 <= index < answers.interruptions.size, answers.interruptions[index].who.has(pupil.id)

  spec each = answers.interruptions[index]
  spec listed = plan.story_of(if_still_out(answers, index), pupil, now).ruling
  claim if each.from is some(from) and each.return_of(pupil.id) is :at(back) and from <= back {
    plan.story_of(answers, pupil, min(max(back, pupil.late_start() else 0), now)).ruling.owed
      == listed.owed
  }

  if each.from is some(from) and each.return_of(pupil.id) is :at(back) and from <= back {
    until = min(max(back, pupil.late_start() else 0), now)
    end = pupil.handed_in_at() else now
    if_out = listed.situation.day
    if_back = plan.story_of(answers, pupil, until).ruling.situation.day
    prove every minute in 0..until { day.is_open(if_out, minute) == day.is_open(if_back, minute) }
    prove day.open_minutes(if_out, 0, min(until, end))
      == day.open_minutes(if_back, 0, min(until, end))
    prove day.open_minutes(if_out, min(until, end), min(now, end)) == 0
  }
}
