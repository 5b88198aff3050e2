import ./changes { Change }
import ./clock { Minute, at }
import ./incident { Incident }
import ./interruption { Interruption, PupilId }
import ./plan
import ./questions

const network = 50
const di = 4

// The network failed for everyone at 10:20, and it's 10:45.
fn locked_out(names: List<Text>) -> Incident {
  var room = Incident { ..plan.settling_class(), pupils: [], now: at(10, 45), next_id: 1 }
  room.add_pupils(names)
  room.interruptions = [
    Interruption {
      id: network,
      cause: :network,
      from: at(10, 20),
      who: :everyone,
      back: :still_out,
    },
  ]
  room
}

// Saves it as the page does. Nobody here is on the makeup list, so there's nothing to ask.
fn save(edit room: Incident, change: Change) {
  room = change.made_to(room) else panic("no other tab has changed the answers")
  expect changes.review(edit room) is none
}

fn save_change(edit room: Incident, make_change: fn(edit Incident)) {
  var changed = copy room
  make_change(edit changed)
  save(edit room, :other(copy room, changed))
}

// `corrected` is first recorded as 10:44.
type Way = on_the_plan | in_a_group | corrected

fn give_return(edit room: Incident, pupil: PupilId, minute: Minute, way: Way) {
  if way == :in_a_group {
    wave = room.next_id
    save_change(edit room, (edit it) => it.add_wave(network))
    save(edit room, :revision(network, :fill_wave(wave, [pupil])))
    save(edit room, :entry(:back(network, wave), clock.text(minute)))
    return
  }

  first = if way == :corrected { at(10, 44) } else { minute }
  save_change(edit room, (edit it) => it.bring_back(pupil, first))
  wave = room.interruptions[0].wave_of(pupil)?.id
  save(edit room, :entry(:back(network, wave), clock.text(minute)))
}

// What the page knew of Di while the others got back in.
type Known = absent | on_time | late | not_listed

type Back = Int where at(10, 21) <= it <= at(10, 35)
type Start = Int where at(10, 35) <= it <= at(10, 43)

test "a pupil who began after everyone else was back in loses nothing, and nobody else is changed" (
  known: Known,
  returns: [(Back, Way); 3],
  start: Start,
) {
  var room = locked_out(["Ada", "Ben", "Cy", "Di"])
  match known {
    :absent => room.pupils[3].attendance = :absent
    :on_time => {}
    :late => room.pupils[3].attendance = :late(start)
    :not_listed => _ = room.pupils.pop()
  }

  for index, (minute, way) in returns { give_return(edit room, index + 1, minute, way) }
  if known == :not_listed { save_change(edit room, (edit it) => it.add_pupils(["Di"])) }
  if known != :late {
    save(edit room, :entry(:late_start(room.pupils[3].id), clock.text(start)))
  }

  expect questions.open_steps(room).is_empty()
  story = plan.story_of(room, room.pupils[3], at(10, 45))
  expect (story.lost(), story.ruling.worked) == (0, at(10, 45) - start)
  expect story.ruling.outcome is :resume(_, _)
  for index, (minute, _) in returns {
    expect room.interruptions[0].return_of(index + 1) == :at(minute)
  }
}
