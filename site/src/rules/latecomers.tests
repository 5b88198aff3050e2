import ./changes { Change }
import ./clock { Minute, at }
import ./edits
import ./hand_ins
import ./incident { Incident }
import ./interruption { PupilId }
import ./plan
import ./questions
import ./returns
import ./rooms { caused_by, locked_out_class }

const network = caused_by(locked_out(), :network).id
const di = 4

// It's 10:45, and they'll have 3 minutes to settle.
fn locked_out() -> Incident {
  var room = locked_out_class(at(10, 45))
  room.policy.minutes_to_settle = 3
  room
}

// Saves it as the page does. Nobody here is on the makeup list, so there's nothing to ask.
fn save(edit room: Incident, change: Change) {
  room = change.made_to(room) else panic("no other tab has changed the answers")
  expect changes.review(edit room) is none
}

fn save_change(edit room: Incident, make_change: fn(edit Incident)) {
  var changed = copy room
  make_change(edit changed)
  save(edit room, :other(copy room, changed))
}

// `corrected` is first recorded as 10:44.
type Way = on_the_plan | in_a_group | corrected

fn give_return(edit room: Incident, pupil: PupilId, minute: Minute, way: Way) {
  if way == :in_a_group {
    wave = room.next_id
    save_change(edit room, (edit it) => edits.add_wave(edit it, network))
    save(edit room, :revision(network, :fill_wave(wave, [pupil])))
    save(edit room, :entry(:back(network, wave), clock.text(minute)))
    return
  }

  first = if way == :corrected { at(10, 44) } else { minute }
  save_change(edit room, (edit it) => returns.record_back_in(edit it, pupil, first))
  wave = room.interruptions[0].wave_of(pupil)?.id
  save(edit room, :entry(:back(network, wave), clock.text(minute)))
}

// What the page knew of Di while the others got back in.
type Known = absent | on_time | late | not_listed

type Back = Int where at(10, 21) <= it <= at(10, 35)
type Start = Int where at(10, 35) <= it <= at(10, 43)

test "a pupil who began after everyone else was back in loses nothing, and nobody else is changed" (
  known: Known,
  times: [(Back, Way); 3],
  start: Start,
) {
  var room = locked_out()
  match known {
    :absent => room.pupils[3].attendance = :absent
    :on_time => {}
    :late => room.pupils[3].attendance = :late(start)
    :not_listed => _ = room.pupils.pop()
  }

  for index, (minute, way) in times { give_return(edit room, index + 1, minute, way) }
  if known == :not_listed {
    save_change(edit room, (edit it) => edits.add_pupils(edit it, ["Di"]))
  }

  if known != :late {
    save(edit room, :entry(:late_start(room.pupils[3].id), clock.text(start)))
  }

  expect questions.open_steps(room).is_empty()
  story = plan.story_of(room, room.pupils[3], at(10, 45))
  expect (story.lost(), story.ruling.worked) == (0, at(10, 45) - start)
  expect story.ruling.outcome is :resume(_, _)
  for index, (minute, _) in times {
    expect room.interruptions[0].return_of(index + 1) == :at(minute)
  }
}

fn without_di() -> Incident {
  var room = locked_out()
  room.pupils[3].attendance = :absent
  room
}

fn dis_return(room: Incident) -> interruption.Return { room.interruptions[0].return_of(di) }

type ToCome = Int where at(10, 46) <= it <= at(14, 45)

test "an absent pupil gets back in with the last of the others, whichever was mistyped" (
  times: [Back; 3],
  mistyped: PupilId,
  wrong: ToCome,
) {
  var room = without_di()
  slipped = mistyped.floor_mod(3) + 1
  for index, minute in times {
    expect dis_return(room) == :still_out
    give_return(
      edit room,
      index + 1,
      if index + 1 == slipped { wrong } else { minute },
      :on_the_plan,
    )
  }

  wave = room.interruptions[0].wave_of(slipped)?.id
  save(edit room, :entry(:back(network, wave), clock.text(times[slipped - 1])))
  save_change(edit room, (edit it) => it.pupils[3].attendance = :on_time)
  expect dis_return(room).minute() == times.max()
}

// Nobody is marked, and Ada and Ben were back in at 10:30.
fn two_back() -> Incident {
  var room = locked_out()
  for pupil in [1, 2] { give_return(edit room, pupil, at(10, 30), :on_the_plan) }
  room
}

test "she waits if she began while anyone was still out" {
  var room = two_back()
  save(edit room, :entry(:late_start(di), "1040"))
  expect dis_return(room) == :still_out
  give_return(edit room, 3, at(10, 41), :on_the_plan)
  expect dis_return(room) == :still_out
}

test "an impossible late start that's corrected doesn't bring her back" {
  var room = two_back()
  give_return(edit room, 3, at(10, 30), :on_the_plan)
  for typed in ["1125", "1025"] { save(edit room, :entry(:late_start(di), typed)) }
  expect dis_return(room) == :still_out
}

test "a mistaken absent mark brings nobody back, and nor does another pupil's late start" {
  var room = two_back()
  save(edit room, :entry(:late_start(di), "1040"))
  for attendance in [incident.Attendance.absent, :on_time] {
    save_change(edit room, (edit it) => it.pupils[2].attendance = attendance)
    expect room.interruptions[0].is_still_out(3) and dis_return(room) == :still_out
  }

  save(edit room, :entry(:late_start(3), "1040"))
  expect dis_return(room) == :still_out
}

test "one who had handed in doesn't keep the outage open" {
  var room = without_di()
  hand_ins.record(edit room, [3], at(10, 15))
  for pupil in [1, 2] { give_return(edit room, pupil, at(10, 30), :on_the_plan) }
  expect dis_return(room) == :at(at(10, 30))
}

test "a time or a Still out that's given for her afterward stands" {
  var room = without_di()
  for pupil in [1, 2, 3] { give_return(edit room, pupil, at(10, 30), :on_the_plan) }
  save(edit room, :entry(:late_start(di), "1040"))
  give_return(edit room, di, at(10, 43), :in_a_group)
  expect dis_return(room) == :at(at(10, 43))
  save(
    edit room,
    :revision(network, returns.timing(room.interruptions[0].wave_of(di)?.id, :still_out)),
  )
  save(edit room, :time(at(10, 50)))
  expect dis_return(room) == :still_out
}

test "nor does a mistaken mark while the others are due back" {
  var room = locked_out()
  for pupil in [1, 2, 3] { give_return(edit room, pupil, at(10, 50), :on_the_plan) }
  for attendance in [incident.Attendance.absent, :on_time] {
    save_change(edit room, (edit it) => it.pupils[3].attendance = attendance)
  }

  expect dis_return(room) == :still_out
}

test "one who is on the makeup list by then is asked about, as for any return" {
  var room = two_back()
  save(edit room, :entry(:late_start(di), "1040"))
  room.now = at(11, 30)
  room.interruptions[0].waves.push(interruption.Wave { id: 60, pupils: [3], back: :at(at(10, 45)) })
  room = Change.entry(:back(network, 60), "1035").made_to(room) else panic("it's an entry")
  expect changes.review(edit room)
    == some(:went_back([returns.Comeback { pupil: room.pupils[3], at: at(10, 40) }]))
}
