// Recording that pupils handed in early, and what that would cost those on the makeup list.
import ./clock { Minute }
import ./incident { Incident, Pupil }
import ./interruption { PupilId }
import ./plan
import ./questions
import ./wording

// Says that just these pupils handed in early. Those who were named already keep their times.
pub fn name_early_finishers(edit answers: Incident, ids: [PupilId]) {
  claim answers == Incident { ..old answers, pupils: answers.pupils, nobody_handed_in: false }
  claim answers.pupils.size == (old answers.pupils).size and every index, pupil in answers.pupils {
    before = (old answers.pupils)[index]
    pupil == Pupil { ..before, hand_in: pupil.hand_in }
      and (pupil.hand_in != :no) == ids.has(pupil.id)
      and (pupil.hand_in == :no or before.hand_in == :no or pupil.hand_in == before.hand_in)
  }

  for edit pupil in answers.pupils {
    if not ids.has(pupil.id) {
      pupil.hand_in = :no
    } else if pupil.hand_in == :no {
      pupil.hand_in = :untimed
    }
  }

  answers.nobody_handed_in = false
}

pub fn say_nobody_did(edit answers: Incident) {
  claim answers == Incident { ..old answers, pupils: answers.pupils, nobody_handed_in: true }
  claim answers.pupils.size == (old answers.pupils).size and every index, pupil in answers.pupils {
    pupil == Pupil { ..(old answers.pupils)[index], hand_in: :no }
  }

  name_early_finishers(edit answers, [])
  answers.nobody_handed_in = true
}

// Records that these pupils handed in. A pupil hands in once, so an earlier record stands.
pub fn record(edit answers: Incident, ids: [PupilId], minute: Minute) {
  claim answers == Incident { ..old answers, pupils: answers.pupils, nobody_handed_in: false }
  claim answers.pupils.size == (old answers.pupils).size and every index, pupil in answers.pupils {
    before = (old answers.pupils)[index]
    pupil
      == if ids.has(before.id) and before.hand_in == :no {
        Pupil { ..before, hand_in: :at(minute) }
      } else {
        before
      }
  }

  for edit pupil in answers.pupils {
    if ids.has(pupil.id) and pupil.hand_in == :no { pupil.hand_in = :at(minute) }
  }

  answers.nobody_handed_in = false
}

// What a pupil on the makeup list would give up by handing in. She waives more than her makeup if
// she has been taken to be working since.
pub data Stake { pupil: Pupil, makeup: Int, waived: Int }

pub fn at_stake(incident: Incident, now: Minute, ids: [PupilId], minute: Minute) -> List<Stake> {
  // It has just those of the pupils who are on the makeup list, with the minutes that it gives
  // them.
  claim every pupil in incident.pupils {
    if ids.has(pupil.id) and plan.story_of(incident, pupil, now).ruling.outcome is :makeup(_) {
      any stake in result { stake.pupil == pupil }
    }
  }

  claim every stake in result {
    listed = plan.story_of(incident, stake.pupil, now).ruling
    ids.has(stake.pupil.id) and listed.outcome is :makeup(_) and stake.makeup == listed.owed
  }

  incident.pupils.filter_map(pupil => {
    if not ids.has(pupil.id) { return none }
    listed = plan.story_of(incident, pupil, now).ruling
    if listed.outcome is not :makeup(_) { return none }
    waived = plan.story_of(incident, Pupil { ..pupil, hand_in: :at(minute) }, now).ruling.owed
    Stake { pupil, makeup: listed.owed, waived }
  })
}

// Such as "Lily would give up a makeup of 29 minutes."
pub fn Stake.text(self) -> Text {
  in_all: Text = if @waived == @makeup { "" } else { ", and waive {@waived} in all" }
  "{@pupil.name} would give up a makeup of {wording.minutes(@makeup)}{in_all}."
}

// In a plan that's shown, a pupil who handed in is finished at that time, and waives at least a
// minute. Nothing that began earlier was still keeping her out, so she can't lose a makeup that
// way.
pub proof fn hand_ins_are_freely_made(
  incident: Incident,
  pupil: Pupil,
  minute: Minute,
  now: Minute,
) {
  require questions.is_complete(incident), incident.now == now
  require incident.pupils.has(pupil), pupil.hand_in == :at(minute)

  spec decided = plan.story_of(incident, pupil, now).ruling
  claim decided.outcome == :handed_in(minute) and decided.owed > 0
  claim every gap in decided.situation.day.gaps { gap.until is some(until) and until <= minute }

  plan.gaps_are_met(incident, pupil, now)
  prove every met in plan.met_by(incident, pupil) {
    met.gap.until is some(until) and until <= minute
  }
}
