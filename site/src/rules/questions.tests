import ./clock { at }
import ./edits
import ./example
import ./interruption { Wave }
import ./rooms {
  caused_by, group_with, interrupt, mark, named, room_12_where, settling_class, small_class,
  split_off, stop,
}

fn after(step: Step, make_change: fn(edit Incident)) -> List<Text> {
  var incident = example.room_12()
  make_change(edit incident)
  problems(incident, step)
}

test "the example is complete, and a blank incident takes no answer for granted" {
  expect open_steps(example.room_12()).is_empty()
  expect open_steps(Incident {})
    == [:sitting, :pupils, :what, :left, :talk, :stopped, :handed_in, :now]
  expect not Step.all.any(step => is_answered(Incident {}, step))
}

test "a school day has to be in order" {
  expect after(:sitting, (edit it) => it.sitting.lunch.until = at(11, 30))
    == ["Lunch has to end after it begins."]
  expect after(:sitting, (edit it) => it.sitting.start = at(11, 30))
    == ["The test can't begin during lunch."]
  expect after(:sitting, (edit it) => it.sitting.bus = at(2, 45))
    == ["The buses have to leave after the test begins."]
}

test "pupils have to be told apart, and can't leave before the test" {
  expect after(:pupils, (edit it) => edits.add_pupils(edit it, ["ben"]))
    == ["Two pupils are called ben. Add an initial to tell them apart."]
  expect after(:pupils, (edit it) => named(edit it, "Aisha").own_bus = at(1, 0))
    == ["Aisha's bus leaves at 1:00 am, before the test has begun."]
}

test "an interruption needs a start within the test, and someone whom it affected" {
  expect after(:what, (edit it) => caused_by(edit it, :network).from = none)
    == ["Network failure: say when it began."]
  expect after(:what, (edit it) => caused_by(edit it, :network).from = at(9, 59))
    == ["Network failure at 9:59 am: the test didn't begin until 10:00 am."]
  expect after(:who, (edit it) => it.pupils.retain(pupil => pupil.name != "Mateo"))
    == ["Device failure at 10:36 am: choose at least one pupil."]
}

test "each affected pupil needs a return that's possible" {
  prefix = "Network failure at 10:28 am:"
  expect after(:back, (edit it) => group_with(edit it, "Dara").back = :unanswered)
    == ["{prefix} give a time that they were back, or tick \"Still out\"."]
  expect after(:back, (edit it) => caused_by(edit it, :network).back = :at(at(10, 27)))
    == ["{prefix} 10:27 am is before it began."]
  expect after(:back, (edit it) => caused_by(edit it, :network).back = :at(at(22, 41)))
    == ["{prefix} 10:41 pm is after the last bus."]
  expect after(:back, (edit it) => caused_by(edit it, :network).waves.push(Wave { id: 300 }))
    == ["{prefix} say who got back in at the other time, or remove it."]
}

test "a yes needs names" {
  expect after(:left, (edit it) => edits.add_interruption(edit it, :left_with_adult))
    == ["Out of the room with an adult: choose at least one pupil."]
  expect after(:stopped, (edit it) => edits.add_interruption(edit it, :stopped))
    == ["Stopped by the proctor: choose at least one pupil."]
  expect after(:talk, (edit it) => it.discussed = :only([])) == ["Choose who discussed them."]
}

test "nothing can have begun later than now" {
  expect after(:now, (edit it) => it.now = at(10, 35))
    == ["Device failure at 10:36 am: that's later than the time now, 10:35 am."]
  expect after(:now, (edit it) => it.now = at(10, 36)).is_empty()
}

fn all_problems(room: Incident) -> List<Text> { Step.all.flat_map(step => problems(room, step)) }

test "a late start is after the class's, outside lunch, and no later than now" {
  expect all_problems(room_12_where([("Elena", :late(at(10, 0)))]))
    == ["Elena can't have begun late at 10:00 am: the class began at 10:00 am."]
  expect all_problems(room_12_where([("Elena", :late(at(10, 56)))]))
    == ["Elena began at 10:56 am: that's later than the time now, 10:55 am."]
  expect all_problems(room_12_where([("Elena", :late(at(10, 1))), ("Finn", :late(at(10, 55)))]))
    .is_empty()
  expect [at(11, 29), at(11, 30), at(11, 59), at(12, 0)].flat_map(
    start => problems(room_12_where([("Elena", :late(start))]), :pupils)
  )
    == [
      "Elena can't have begun late at 11:30 am: that's during lunch.",
      "Elena can't have begun late at 11:59 am: that's during lunch.",
    ]
}

test "nobody leaves the room, or is stopped, before her start" {
  expect all_problems(room_12_where([("Jonah", :late(at(10, 35)))]))
    == ["Jonah didn't begin until 10:35 am, and so can't have left the room at 10:33 am."]
  var room = room_12_where([("Ben", :late(at(10, 50))), ("Jonah", :late(at(10, 33)))])
  stop(edit room, ["Ben"], at(10, 50))
  expect all_problems(room).is_empty()
  stop(edit room, ["Ben"], at(10, 49))
  expect all_problems(room)
    == ["Ben didn't begin until 10:50 am, and so can't have been stopped at 10:49 am."]
}

// What's wrong if this pupil handed in at `minute`, and it's 2:00.
fn on_handing_in(take room: Incident, name: Str, minute: Minute) -> List<Text> {
  room.now = at(14, 0)
  mark(edit room, name, :handed_in(minute))
  all_problems(room)
}

// The minutes of the morning at which she could have, as the first and last of each run.
fn times_to_hand_in(room: Incident, name: Str) -> List<Text> {
  possible = List
    .filled_by(160, n => at(9, 55) + n)
    .filter(minute => on_handing_in(room, name, minute).is_empty())
  firsts = possible.filter(minute => not possible.has(minute - 1))
  lasts = possible.filter(minute => not possible.has(minute + 1))
  List.filled_by(firsts.size, n => "{clock.face(firsts[n])}-{clock.face(lasts[n])}")
}

test "a hand-in is within her own time, and at most at the edge of lunch or an outage" {
  set_time_limit(120s)
  var room = room_12_where([("Finn", :late(at(10, 35)))])
  stop(edit room, ["Caleb"], at(10, 55))
  expect times_to_hand_in(room, "Ivy") == ["10:01-10:59"]
  expect times_to_hand_in(room, "Mateo") == ["10:01-10:28", "10:47-11:18"]
  expect times_to_hand_in(room, "Zoe") == ["10:01-10:28"]
  expect times_to_hand_in(room, "Lily") == ["10:01-10:28", "10:52-11:15"]
  expect times_to_hand_in(room, "Caleb") == ["10:01-10:28", "10:41-10:55"]
  expect times_to_hand_in(room, "Finn") == ["10:41-11:30", "12:00-12:10"]
}

test "a pupil may hand in while she's settling, and until the later end of her time" {
  set_time_limit(120s)
  room = settling_class()
  expect times_to_hand_in(room, "Ada") == ["10:01-10:20", "10:30-11:12"]
  expect on_handing_in(room, "Ada", at(10, 29)) == [
    "Ada can't have handed in early at 10:29 am, while kept from working. Network failure, from 10:20 am to 10:30 am.",
  ]
}

test "a hand-in that's refused says why" {
  room = example.room_12()
  expect on_handing_in(room, "Ben", at(10, 0))
    == ["Ben can't have handed in early at 10:00 am, having begun at 10:00 am."]
  expect on_handing_in(room, "Lily", at(11, 16))
    == ["Lily can't have handed in early at 11:16 am, having had to leave at 11:15 am."]
  expect on_handing_in(room, "Hana", at(11, 31))
    == ["Hana can't have handed in early at 11:31 am: that's during lunch."]
}

fn is_mistimed_after(make_change: fn(edit Incident)) -> Bool {
  var room = example.room_12()
  make_change(edit room)
  expect not open_steps(room).is_empty()
  has_impossible_time(room)
}

test "an answer that's missing, or isn't about a time, is no impossible time" {
  expect not has_impossible_time(Incident {})
  expect not is_mistimed_after((edit it) => edits.add_pupils(edit it, ["ben"]))
  expect not is_mistimed_after((edit it) => caused_by(edit it, :network).from = none)
  expect not is_mistimed_after((edit it) => caused_by(edit it, :network).back = :unanswered)
  expect not is_mistimed_after((edit it) => split_off(edit it, [], :at(at(9, 0))))
  expect not is_mistimed_after((edit it) => mark(edit it, "Caleb", :absent))
  expect not is_mistimed_after((edit it) => {
    mark(edit it, "Ben", :absent)
    named(edit it, "Ben").hand_in = :untimed
  })
}

test "a trip, a stop or a hand-in that a pupil wasn't there for is an impossible time" {
  expect has_impossible_time(room_12_where([("Jonah", :absent)]))
  expect has_impossible_time(room_12_where([("Ben", :absent), ("Ben", :handed_in(at(10, 20)))]))
  var room = room_12_where([("Ben", :late(at(10, 50)))])
  stop(edit room, ["Ben"], at(10, 49))
  expect has_impossible_time(room)
}

test "an impossible time counts even while another problem is told in its place" {
  expect is_mistimed_after(
    (edit it) => interrupt(edit it, :stopped, at(9, 0), :only([]), :still_out)
  )
  expect is_mistimed_after((edit it) => {
    edit trip = caused_by(edit it, :left_alone)
    (trip.from, trip.back) = (none, :at(at(22, 0)))
  })

  expect is_mistimed_after((edit it) => {
    caused_by(edit it, :network).back = :unanswered
    group_with(edit it, "Zoe").back = :at(at(10, 0))
  })

  var empty_room = small_class()
  for edit pupil in empty_room.pupils { pupil.attendance = :absent }
  expect not has_impossible_time(empty_room)
  named(edit empty_room, "Ada").own_bus = at(9, 0)
  expect has_impossible_time(empty_room)
  expect problems(empty_room, :pupils) == ["Everyone is marked absent, so nobody took the test."]
}
