import ./clock { at }
import ./example
import ./rooms { back_in, caused_by, stop }

test "an incident reads back as it was saved" (incident: Incident) {
  expect with_newer_answers(json.encode(incident)) == incident
}

test "a return that has come is forgotten on opening, unless it's waiting on an impossible time" {
  var room = example.room_12()
  for name in ["Theo", "Zoe"] { back_in(edit room, name, at(10, 50)) }
  for (now, remembered) in [(at(10, 55), 0), (at(10, 45), 2)] {
    opened = from_saved(json.encode(Incident { ..room, now })) else panic("it can be read")
    expect caused_by(opened, :network).were_still_out.size == remembered
  }

  room.sitting.bus = at(9, 0)
  expect from_saved(json.encode(room)) == room
}

// What the release before the question about stops would have saved.
fn reopened(incident: Incident) -> Incident? {
  from_saved(
    before_hand_ins(Incident { ..incident, nobody_stopped: false })
      .replace(`"nobody_stopped":false,`, "")
  )
}

// What the release before attendance and hand-ins would have saved.
fn before_hand_ins(incident: Incident) -> Text {
  text = json.encode(Incident { ..incident, nobody_handed_in: false })
    .replace(`"nobody_handed_in":false,`, "")
    .replace(`,"attendance":"on_time","hand_in":"no"`, "")
  expect not text.contains("hand") and not text.contains("attendance")
  text
}

test "older answers are taken to say that nobody handed in only if they had a plan" {
  room = example.room_12()
  expect from_saved(before_hand_ins(room)) == room
  for unfinished in [Incident { ..room, now: none }, Incident { ..room, nobody_stopped: false }] {
    expect from_saved(before_hand_ins(unfinished))
      == Incident { ..unfinished, nobody_handed_in: false }
  }
}

test "older answers are taken to say that nobody was stopped only if they had a plan with no stop" {
  var room = example.room_12()
  expect reopened(room) == room
  expect reopened(Incident { ..room, now: none })?.nobody_stopped == false
  stop(edit room, ["Caleb"], at(10, 55))
  expect reopened(room) == room and questions.open_steps(room).is_empty()

  // A stop could be all that had happened.
  room.interruptions.retain(each => each.cause is :stopped | :left_alone)
  expect reopened(room) == room and questions.open_steps(room).is_empty()
}

test "answers that were saved before there was time to settle open with none" {
  room = example.room_12()
  older = json.encode(room).replace(`,"minutes_to_settle":0`, "")
  expect not older.contains("settle") and room.policy.minutes_to_settle == 0
  expect from_saved(older) == room
}
