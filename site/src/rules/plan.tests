import ./clock { at }
import ./example
import ./ruling { Outcome }

fn summary(incident: Incident) -> List<(Text, Int, Int, Outcome)> {
  groups_of(entries_of(incident, at(10, 55))).map(group => {
    decided = group.story.ruling
    (group.pupils.map(pupil => pupil.name).join(" "), decided.worked, decided.owed, decided.outcome)
  })
}

test "Room 12 comes out as it does when it's worked by hand" {
  now = at(10, 55)
  expect summary(example.room_12()) == [
    ("Aisha Ben Elena Finn Grace Priya Quinn Rosa Uma Wren", 42, 18, :resume(now, at(11, 13))),
    ("Caleb Nora", 42, 18, :makeup(:discussed)),
    ("Dara Kofi Sam", 31, 29, :resume(now, at(11, 24))),
    ("Hana Victor", 42, 48, :resume(now, at(12, 13))),
    ("Ivy Omar", 55, 5, :resume(now, at(11, 0))),
    ("Jonah", 42, 18, :makeup(:left_alone)),
    ("Lily", 31, 29, :makeup(:no_time)),
    ("Mateo", 36, 24, :resume(now, at(11, 19))),
    ("Theo Zoe", 28, 32, :wait(at(11, 13))),
  ]
}

test "a class with the same answers stays whole, even if they were given in waves" {
  var incident = Incident {}
  incident.add_pupils(["Ada", "Ben", "Cy"])
  back = interruption.Return.at(at(10, 40))
  incident.interruptions = [
    Interruption {
      id: 7,
      cause: :network,
      from: at(10, 30),
      who: :everyone,
      back,
      waves: [interruption.Wave { id: 8, pupils: [2], back }],
    },
  ]

  expect summary(incident) == [("Ada Ben Cy", 45, 15, :resume(at(10, 55), at(11, 10)))]
}

test "a pupil who was stopped is owed the same, however late it gets" {
  var incident = example.room_12()
  incident.stop([incident.pupils[2].id], at(10, 55))
  caleb = entries_of(incident, at(13, 0))[2].story.ruling
  expect (caleb.owed, caleb.outcome) == (18, :makeup(:discussed))
}

test "an empty class has no groups" { expect summary(Incident {}).is_empty() }

// Room 12, with these pupils' late starts.
pub fn room_with_late(starts: [(Str, Minute)]) -> Incident {
  var room = example.room_12()
  for edit pupil in room.pupils {
    for (name, start) in starts {
      if pupil.name == name { pupil.attendance = :late(start) }
    }
  }

  room
}

// What each of these pupils has worked, lost and is owed, and her outcome.
fn figures(room: Incident, now: Minute, names: [Str]) -> List<(Int, Int, Int, Outcome)> {
  entries_of(room, now).filter(entry => names.has(entry.pupil.name)).map(entry => {
    decided = entry.story.ruling
    (decided.worked, entry.story.lost(), decided.owed, decided.outcome)
  })
}

test "a late pupil has her whole allowance from her own start, and the usual lunch rule" {
  now = at(10, 55)
  var room = room_with_late([
    ("Elena", at(10, 10)), ("Finn", at(10, 35)), ("Grace", at(10, 50)), ("Theo", at(10, 50)),
  ])
  expect figures(room, now, ["Elena", "Finn", "Grace", "Theo"]) == [
    (32, 13, 28, :resume(now, at(11, 23))),
    (14, 6, 46, :resume(now, at(12, 11))),
    (5, 0, 55, :resume(now, at(12, 20))),
    (0, 5, 60, :wait(at(12, 5))),
  ]

  room.policy.may_pause_for_lunch = false
  expect figures(room, now, ["Elena", "Finn", "Grace", "Theo"]) == [
    (32, 13, 28, :resume(now, at(11, 23))),
    (14, 6, 46, :makeup(:no_time)),
    (5, 0, 55, :makeup(:no_time)),
    (0, 5, 60, :makeup(:no_time)),
  ]
}

test "a pupil who begins after lunch never has to leave for it, but does for her bus" {
  now = at(12, 10)
  var room = room_with_late([("Ben", at(12, 0)), ("Grace", at(12, 5)), ("Lily", at(12, 5))])
  room.policy.may_pause_for_lunch = false
  expect figures(room, now, ["Ben", "Grace", "Lily"]) == [
    (10, 0, 50, :resume(now, at(13, 0))),
    (5, 0, 55, :resume(now, at(13, 5))),
    (0, 0, 60, :makeup(:no_time)),
  ]
}
