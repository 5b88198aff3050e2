import ./clock { at }
import ./example
import ./ruling { Outcome }

fn summary(incident: Incident) -> List<(Text, Int, Int, Outcome)> {
  groups_of(entries_of(incident, at(10, 55))).map(group => {
    decided = group.story.ruling
    (group.pupils.map(pupil => pupil.name).join(" "), decided.worked, decided.owed, decided.outcome)
  })
}

test "Room 12 comes out as it does when it's worked by hand" {
  now = at(10, 55)
  expect summary(example.room_12()) == [
    ("Aisha Ben Elena Finn Grace Priya Quinn Rosa Uma Wren", 42, 18, :resume(now, at(11, 13))),
    ("Caleb Nora", 42, 18, :makeup(:discussed)),
    ("Dara Kofi Sam", 31, 29, :resume(now, at(11, 24))),
    ("Hana Victor", 42, 48, :resume(now, at(12, 13))),
    ("Ivy Omar", 55, 5, :resume(now, at(11, 0))),
    ("Jonah", 42, 18, :makeup(:left_alone)),
    ("Lily", 31, 29, :makeup(:no_time)),
    ("Mateo", 36, 24, :resume(now, at(11, 19))),
    ("Theo Zoe", 28, 32, :wait(at(11, 13))),
  ]
}

test "a class with the same answers stays whole, even if they were given in waves" {
  var incident = Incident {}
  incident.add_pupils(["Ada", "Ben", "Cy"])
  back = interruption.Return.at(at(10, 40))
  incident.interruptions = [
    Interruption {
      id: 7,
      cause: :network,
      from: at(10, 30),
      who: :everyone,
      back,
      waves: [interruption.Wave { id: 8, pupils: [2], back }],
    },
  ]

  expect summary(incident) == [("Ada Ben Cy", 45, 15, :resume(at(10, 55), at(11, 10)))]
}

test "a pupil who was stopped is owed the same, however late it gets" {
  var incident = example.room_12()
  incident.stop([incident.pupils[2].id], at(10, 55))
  caleb = entries_of(incident, at(13, 0))[2].story.ruling
  expect (caleb.owed, caleb.outcome) == (18, :makeup(:discussed))
}

test "an empty class has no groups" { expect summary(Incident {}).is_empty() }
