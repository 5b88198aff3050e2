// Pupils who weren't there while an outage lasted. Its "Still out" was said of those who were, so
// once they're all back in, a latecomer is taken to have got back in with the last of them.
import ./clock { Minute }
import ./edits
import ./incident { Incident, Pupil }
import ./interruption { Interruption, is_named }
import ./pending
import ./plan

fn began_after(pupil: Pupil, minute: Minute) -> Bool {
  pupil.late_start() is some(start) and minute <= start
}

// When the last pupil got back in, if the outage keeps nobody waiting who was there for it.
fn end_of(outage: Interruption, answers: Incident, now: Minute) -> Minute? {
  claim if result is some(end) {
    (any pupil in answers.pupils { outage.return_of(pupil.id) == :at(end) })
      and every pupil in answers.pupils {
        if is_named(outage.who, pupil.id) and pupil.attendance != :absent {
          match outage.return_of(pupil.id) {
            :at(back) => back <= end
            else => (pupil.attendance is :late(start) and end <= start)
              or plan.story_of(answers, pupil, now).ruling.outcome is :finished(_) | :handed_in(_)
          }
        }
      }
  }

  present = answers.present_in(outage.who)
  last = try present.filter_map(pupil => outage.return_of(pupil.id).minute()).max()
  is_over = present.all(
    pupil => outage.return_of(pupil.id) is :at(_)
      or began_after(pupil, last)
      or plan.story_of(answers, pupil, now).ruling.outcome.end() is not none
  )
  if is_over { last } else { none }
}

// A pupil is only checked after news of the others' returns, or of her own late start. So a
// "Still out" that's ticked for her afterward stands, and no pupil's mark brings another back.
pub fn bring_in(edit answers: Incident, now: Minute) {
  for index in 0..answers.interruptions.size {
    outage = copy answers.interruptions[index]
    named = answers.pupils_in(outage.who)
    pending.note_latecomer_check(edit answers.interruptions[index], named)
    following = copy answers.interruptions[index].with_the_last
    if not outage.cause.is_outage() { continue }
    if following.is_empty() and outage.may_have_missed_it.is_empty() { continue }
    end = end_of(outage, answers, now) else continue
    for pupil in named {
      if following.has(pupil.id) or has_missed(outage, pupil, end) {
        give_last_return(edit answers, index, pupil, end)
      }
    }
  }
}

fn has_missed(outage: Interruption, pupil: Pupil, end: Minute) -> Bool {
  outage.may_have_missed_it.has(pupil.id)
    and if pupil.is_present() {
      outage.is_still_out(pupil.id) and began_after(pupil, end)
    } else {
      outage.return_of(pupil.id) is not :at(_)
    }
}

fn give_last_return(edit answers: Incident, index: Int, pupil: Pupil, end: Minute) {
  if answers.interruptions[index].return_of(pupil.id) == :at(end) { return }
  spare_id = edits.new_id(edit answers)
  edit outage = answers.interruptions[index]
  pending.note_latecomer_back(edit outage, pupil)
  outage.set_return(pupil.id, end, spare_id)
}
