import ./clock { at }
import ./edits
import ./example
import ./interruption { Cause }
import ./rooms { back_in, caused_by, group_with, stop }

fn section(incident: Incident, heading: Str) -> List<Text> {
  found = sections(incident, at(10, 55)).first_where(each => each.heading.starts_with(heading))
  found?.lines else []
}

test "the note says who was affected, and when each was back" {
  room = example.room_12()
  expect section(room, "What happened") == [
    "Network failure at 10:28 am: everyone except Ivy and Omar. Back at 10:41 am: Aisha, Ben, Caleb, Elena, Finn, Grace, Hana, Jonah, Mateo, Nora, Priya, Quinn, Rosa, Uma, Victor and Wren. Back at 10:52 am: Dara, Kofi, Lily and Sam. Still out: Theo and Zoe.",
    "Device failure at 10:36 am: Mateo. Back at 10:47 am.",
  ]
  expect section(room, "Test security") == [
    "Out of the room without an adult at 10:33 am: Jonah. Back at 10:38 am.",
    "Discussed the questions: Caleb and Nora.",
  ]
}

test "the note gives the facts that the outcomes rest on" {
  expect section(example.room_12(), "The test") == [
    "Grade 6 reading, Room 12.",
    "Date: 2027-04-20.",
    "Proctor: Ms. Alvarez.",
    "24 pupils began at 10:00 am, with a standard time of 60 minutes.",
    "Lunch is from 11:30 am to 12:00 pm, and the buses leave at 2:45 pm.",
    "Hana is allowed 90 minutes.",
    "Lily's bus leaves at 11:20 am.",
    "Victor is allowed 90 minutes.",
  ]
}

test "the note gives every pupil's outcome" {
  expect section(example.room_12(), "Outcomes as of 10:55 am") == [
    "18 can resume, 2 are waiting and 4 need a makeup.",
    "Ivy and Omar: resume with 5 minutes owed, and finish at 11:00 am.",
    "Aisha, Ben, Elena, Finn, Grace, Priya, Quinn, Rosa, Uma and Wren: resume with 18 minutes owed, and finish at 11:13 am.",
    "Mateo: resume with 24 minutes owed, and finish at 11:19 am.",
    "Dara, Kofi and Sam: resume with 29 minutes owed, and finish at 11:24 am.",
    "Hana and Victor: resume with 48 minutes owed, and finish at 12:13 pm. Pause for a supervised lunch, 11:30 to 12:00.",
    "Theo and Zoe: waiting with 32 minutes owed. A makeup is needed unless back in by 11:13 am.",
    "Caleb and Nora: makeup of 18 minutes, on a different form. Discussed the questions.",
    "Jonah: makeup of 18 minutes, on a different form. Left the room without an adult.",
    "Lily: makeup of 29 minutes, on the same form. Not enough time left today.",
  ]
}

test "a quiet room, and a stopped test, are put on the record too" {
  var room = example.room_12()
  edits.say_nobody_left(edit room)
  room.discussed = :nobody
  stop(edit room, ["Lily"], at(10, 55))
  expect section(room, "Test security")
    == ["Nobody left the room.", "Nobody discussed the questions."]
  expect section(room, "What happened").last() == "Stopped by the proctor at 10:55 am: Lily."
}

test "the note says when a whole group is still out, or is back from a stop" {
  var room = example.room_12()
  caused_by(edit room, :device).back = :still_out
  stop(edit room, ["Lily"], at(10, 53))
  back_in(edit room, "Lily", at(10, 54))
  expect section(room, "What happened")[1..] == [
    "Device failure at 10:36 am: Mateo. Still out.",
    "Stopped by the proctor at 10:53 am: Lily. Back at 10:54 am.",
  ]
}

test "the note only speaks of the whole class if nobody is left out" {
  var room = example.room_12()
  room.discussed = :everyone
  expect section(room, "Test security").last() == "Discussed the questions: the whole class."
  room.discussed = :only(room.pupils.filter(pupil => pupil.name != "Aisha").map(pupil => pupil.id))
  expect section(room, "Test security").last() == "Discussed the questions: everyone except Aisha."
}

test "the note quotes the policy with the settings that were applied" {
  var room = example.room_12()
  room.policy = policy.Policy {
    most_minutes_lost: 20,
    minutes_to_reach_bus: 7,
    may_pause_for_lunch: false,
  }

  expect section(room, "Policy applied") == [
    "The clock stops for any pupil who can't work. Interruptions that overlap count once.",
    "Extra time is rounded up to a whole minute.",
    "Pupils resume only if all the time that they're owed fits before they must leave, which is at least 7 minutes before their bus.",
    "A test that began before lunch has to end by lunch.",
    "A pupil who loses more than 20 minutes finishes at a makeup.",
    "A pupil who discussed the questions, or left the room without an adult, finishes at a makeup on a different form.",
  ]
}

type Soon = Int where at(10, 50) <= it <= at(11, 0)

test "the note says that pupils were back just if that time has come" (
  times: (Soon, Soon, Soon, Soon, Soon),
  now: Soon,
) {
  var room = example.room_12()
  stop(edit room, ["Caleb"], at(10, 45))
  for (cause, back) in [
    (Cause.network, times.0),
    (Cause.device, times.1),
    (Cause.left_alone, times.2),
    (Cause.stopped, times.3),
  ] {
    caused_by(edit room, cause).back = :at(back)
  }

  group_with(edit room, "Dara").back = :at(times.4)
  text = as_text(sections(room, now))
  for back in [times.0, times.1, times.2, times.3, times.4] {
    expect text.contains("Back at {clock.text(back)}") == (back <= now)
    expect text.contains("Due back at {clock.text(back)}") == (back > now)
  }
}
