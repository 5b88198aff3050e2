import ./changes { Change }
import ./clock { Minute, at }
import ./edits
import ./incident { Incident }
import ./interruption { Return }
import ./plan
import ./questions
import ./returns
import ./rooms {
  back_in, caused_by, change_to, group_with, ids_of, locked_out_class, mark, named, save, split_off,
}

const network = caused_by(locked_out(), :network).id
const the_others: List<Str> = ["Ada", "Ben", "Cy"]

// It's 10:45, and they'll have 3 minutes to settle.
fn locked_out() -> Incident {
  var room = locked_out_class(at(10, 45))
  room.policy.minutes_to_settle = 3
  room
}

// Nobody here is on the makeup list, so there's nothing to ask.
fn make(edit room: Incident, change: Change) { expect save(edit room, change).is_empty() }

fn change(edit room: Incident, make_change: fn(edit Incident)) {
  make(edit room, change_to(room, make_change))
}

fn give_start(edit room: Incident, name: Str, typed: Str) {
  make(edit room, :entry(:late_start(named(room, name).id), typed))
}

fn retype_return(edit room: Incident, name: Str, minute: Minute) {
  wave = caused_by(room, :network).wave_of(named(room, name).id)?.id
  make(edit room, :entry(:back(network, wave), clock.text(minute)))
}

fn return_of(room: Incident, name: Str) -> Return {
  caused_by(room, :network).return_of(named(room, name).id)
}

// `corrected` is first recorded as 10:44.
type Way = on_the_plan | in_a_group | corrected

fn give_return(edit room: Incident, name: Str, minute: Minute, way: Way) {
  if way == :in_a_group {
    wave = room.next_id
    change(edit room, (edit it) => edits.add_wave(edit it, network))
    make(edit room, :revision(network, :fill_wave(wave, ids_of(room, [name]))))
  } else {
    first = if way == :corrected { at(10, 44) } else { minute }
    change(edit room, (edit it) => back_in(edit it, name, first))
  }

  retype_return(edit room, name, minute)
}

// What the page knew of Di while the others got back in.
type Known = absent | on_time | late | not_listed

type Back = Int where at(10, 21) <= it <= at(10, 35)
type Start = Int where at(10, 35) <= it <= at(10, 43)

test "a pupil who began after everyone else was back in loses nothing, and nobody else is changed" (
  known: Known,
  times: [(Back, Way); 3],
  start: Start,
) {
  var room = locked_out()
  match known {
    :absent => mark(edit room, "Di", :absent)
    :on_time => {}
    :late => mark(edit room, "Di", :late(start))
    :not_listed => room.pupils.retain(pupil => pupil.name != "Di")
  }

  for index, (minute, way) in times { give_return(edit room, the_others[index], minute, way) }
  if known == :not_listed {
    change(edit room, (edit it) => edits.add_pupils(edit it, ["Di"]))
  }

  if known != :late { give_start(edit room, "Di", clock.text(start)) }

  expect questions.open_steps(room).is_empty()
  story = plan.story_of(room, named(room, "Di"), at(10, 45))
  expect (story.lost_outside_stops(), story.ruling.worked) == (0, at(10, 45) - start)
  expect story.ruling.outcome is :resume(_, _)
  for index, (minute, _) in times { expect return_of(room, the_others[index]) == :at(minute) }
}

fn without_di() -> Incident {
  var room = locked_out()
  mark(edit room, "Di", :absent)
  room
}

type ToCome = Int where at(10, 46) <= it <= at(14, 45)

test "an absent pupil gets back in with the last of the others, whichever was mistyped" (
  times: [Back; 3],
  mistyped: Int,
  wrong: ToCome,
) {
  var room = without_di()
  slipped = mistyped.floor_mod(3)
  for index, minute in times {
    expect return_of(room, "Di") == :still_out
    give_return(
      edit room,
      the_others[index],
      if index == slipped { wrong } else { minute },
      :on_the_plan,
    )
  }

  retype_return(edit room, the_others[slipped], times[slipped])
  change(edit room, (edit it) => named(edit it, "Di").attendance = :on_time)
  expect return_of(room, "Di").minute() == times.max()
}

// Nobody is marked, and Ada and Ben were back in at 10:30.
fn two_back() -> Incident {
  var room = locked_out()
  for name in ["Ada", "Ben"] { give_return(edit room, name, at(10, 30), :on_the_plan) }
  room
}

test "a late pupil waits if she began while anyone was still out" {
  var room = two_back()
  give_start(edit room, "Di", "1040")
  expect return_of(room, "Di") == :still_out
  give_return(edit room, "Cy", at(10, 41), :on_the_plan)
  expect return_of(room, "Di") == :still_out
}

test "an impossible late start that's corrected doesn't bring her back" {
  var room = two_back()
  give_return(edit room, "Cy", at(10, 30), :on_the_plan)
  for typed in ["1125", "1025"] { give_start(edit room, "Di", typed) }
  expect return_of(room, "Di") == :still_out
}

test "a mistaken absent mark brings nobody back, and nor does another pupil's late start" {
  var room = two_back()
  give_start(edit room, "Di", "1040")
  for attendance in [incident.Attendance.absent, :on_time] {
    change(edit room, (edit it) => named(edit it, "Cy").attendance = attendance)
    expect return_of(room, "Cy") == :still_out and return_of(room, "Di") == :still_out
  }

  give_start(edit room, "Cy", "1040")
  expect return_of(room, "Di") == :still_out
}

test "one who had handed in doesn't keep the outage open" {
  var room = without_di()
  mark(edit room, "Cy", :handed_in(at(10, 15)))
  for name in ["Ada", "Ben"] { give_return(edit room, name, at(10, 30), :on_the_plan) }
  expect return_of(room, "Di") == :at(at(10, 30))
}

test "a time or a Still out that's given for her afterward stands" {
  var room = without_di()
  for name in the_others { give_return(edit room, name, at(10, 30), :on_the_plan) }
  give_start(edit room, "Di", "1040")
  give_return(edit room, "Di", at(10, 43), :in_a_group)
  expect return_of(room, "Di") == :at(at(10, 43))
  make(edit room, :revision(network, returns.timing(group_with(room, "Di").id, :still_out)))
  make(edit room, :time(at(10, 50)))
  expect return_of(room, "Di") == :still_out
}

test "a mistaken absent mark doesn't bring her back while the others are due back" {
  var room = locked_out()
  for name in the_others { give_return(edit room, name, at(10, 50), :on_the_plan) }
  for attendance in [incident.Attendance.absent, :on_time] {
    change(edit room, (edit it) => named(edit it, "Di").attendance = attendance)
  }

  expect return_of(room, "Di") == :still_out
}

test "one who is on the makeup list by then is asked about, as for any return" {
  var room = two_back()
  give_start(edit room, "Di", "1040")
  room.now = at(11, 30)
  split_off(edit room, ["Cy"], :at(at(10, 45)))
  di = returns.Comeback { pupil: named(room, "Di"), at: at(10, 40) }
  expect save(edit room, :entry(:back(network, group_with(room, "Cy").id), "1035"))
    == [:went_back([di])]
}
