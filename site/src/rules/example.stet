// A morning in Room 12, with one of each thing that the guide can deal with.
import time
import ./clock { at }
import ./edits
import ./incident { Incident, Sitting }
import ./interruption { Interruption, PupilId, Wave }

pub const names: List<Text> = [
  "Aisha", "Ben", "Caleb", "Dara", "Elena", "Finn", "Grace", "Hana", "Ivy", "Jonah", "Kofi", "Lily",
  "Mateo", "Nora", "Omar", "Priya", "Quinn", "Rosa", "Sam", "Theo", "Uma", "Victor", "Wren", "Zoe",
]

fn id_of(incident: Incident, name: Str) -> PupilId {
  pupil =
    incident.pupils.first_where(each => each.name == name) else panic("{name} isn't in Room 12")
  pupil.id
}

fn ids_of(incident: Incident, wanted: [Str]) -> List<PupilId> {
  wanted.map(name => id_of(incident, name))
}

fn interruptions(room: Incident) -> List<Interruption> {
  on_paper = ids_of(room, ["Ivy", "Omar"])
  network = Interruption {
    id: 101,
    cause: :network,
    from: at(10, 28),
    who: :only(room.pupils.map(pupil => pupil.id).filter(id => not on_paper.has(id))),
    back: :at(at(10, 41)),
    waves: [
      Wave {
        id: 102,
        pupils: ids_of(room, ["Dara", "Kofi", "Lily", "Sam"]),
        back: :at(at(10, 52)),
      },
      Wave { id: 103, pupils: ids_of(room, ["Theo", "Zoe"]), back: :still_out },
    ],
  }

  device = Interruption {
    id: 104,
    cause: :device,
    from: at(10, 36),
    who: :only([id_of(room, "Mateo")]),
    back: :at(at(10, 47)),
  }

  trip = Interruption {
    id: 105,
    cause: :left_alone,
    from: at(10, 33),
    who: :only([id_of(room, "Jonah")]),
    back: :at(at(10, 38)),
  }

  [network, device, trip]
}

pub fn room_12() -> Incident {
  var room = Incident {
    sitting: Sitting {
      title: "Grade 6 reading",
      room: "Room 12",
      proctor: "Ms. Alvarez",
      date: time.Date.of(2027, 4, 20),
    },
    is_sitting_checked: true,
    nobody_stopped: true,
    nobody_handed_in: true,
    now: at(10, 55),
  }

  edits.add_pupils(edit room, names)
  for id in ids_of(room, ["Hana", "Victor"]) {
    edits.change_pupil(edit room, id, (edit pupil) => pupil.extra = :half)
  }

  lily = id_of(room, "Lily")
  edits.change_pupil(edit room, lily, (edit pupil) => pupil.own_bus = at(11, 20))
  room.interruptions = interruptions(room)
  room.discussed = :only(ids_of(room, ["Caleb", "Nora"]))
  room.next_id = 200
  room
}
