import ./clock { at }
import ./edits
import ./example
import ./rooms {
  back_in, caused_by, interrupt, mark, named, only, room_12_where, settling_class,
  settling_class_with, split_off,
}
import ./ruling { Outcome }

fn summary(incident: Incident) -> List<(Text, Int, Int, Outcome)> {
  groups_of(entries_of(incident, at(10, 55))).map(group => {
    decided = group.story.ruling
    (group.pupils.map(pupil => pupil.name).join(" "), decided.worked, decided.owed, decided.outcome)
  })
}

test "Room 12 comes out as it does when it's worked by hand" {
  now = at(10, 55)
  expect summary(example.room_12()) == [
    ("Aisha Ben Elena Finn Grace Priya Quinn Rosa Uma Wren", 42, 18, :resume(now, at(11, 13))),
    ("Caleb Nora", 42, 18, :makeup(:discussed)),
    ("Dara Kofi Sam", 31, 29, :resume(now, at(11, 24))),
    ("Hana Victor", 42, 48, :resume(now, at(12, 13))),
    ("Ivy Omar", 55, 5, :resume(now, at(11, 0))),
    ("Jonah", 42, 18, :makeup(:left_alone)),
    ("Lily", 31, 29, :makeup(:no_time)),
    ("Mateo", 36, 24, :resume(now, at(11, 19))),
    ("Theo Zoe", 28, 32, :wait(at(11, 13))),
  ]
}

test "a class with the same answers stays whole, even if they were given in waves" {
  var incident = Incident {}
  edits.add_pupils(edit incident, ["Ada", "Ben", "Cy"])
  interrupt(edit incident, :network, at(10, 30), :everyone, :at(at(10, 40)))
  split_off(edit incident, ["Ben"], :at(at(10, 40)))
  expect summary(incident) == [("Ada Ben Cy", 45, 15, :resume(at(10, 55), at(11, 10)))]
}

test "an empty class has no groups" { expect summary(Incident {}).is_empty() }

// What each of these pupils has worked, lost and is owed, and her outcome.
fn figures(room: Incident, now: Minute, names: [Str]) -> List<(Int, Int, Int, Outcome)> {
  entries_of(room, now).filter(entry => names.has(entry.pupil.name)).map(entry => {
    decided = entry.story.ruling
    (decided.worked, entry.story.lost_outside_stops(), decided.owed, decided.outcome)
  })
}

test "a late pupil has her whole allowance from her own start, and the usual lunch rule" {
  now = at(10, 55)
  var room = room_12_where([
    ("Elena", :late(at(10, 10))), ("Finn", :late(at(10, 35))), ("Grace", :late(at(10, 50))),
    ("Theo", :late(at(10, 50))),
  ])
  expect figures(room, now, ["Elena", "Finn", "Grace", "Theo"]) == [
    (32, 13, 28, :resume(now, at(11, 23))),
    (14, 6, 46, :resume(now, at(12, 11))),
    (5, 0, 55, :resume(now, at(12, 20))),
    (0, 5, 60, :wait(at(12, 5))),
  ]

  room.policy.may_pause_for_lunch = false
  expect figures(room, now, ["Elena", "Finn", "Grace", "Theo"]) == [
    (32, 13, 28, :resume(now, at(11, 23))),
    (14, 6, 46, :makeup(:no_time)),
    (5, 0, 55, :makeup(:no_time)),
    (0, 5, 60, :makeup(:no_time)),
  ]
}

test "a pupil who begins after lunch never has to leave for it, but does for her bus" {
  now = at(12, 10)
  var room = room_12_where([
    ("Ben", :late(at(12, 0))), ("Grace", :late(at(12, 5))), ("Lily", :late(at(12, 5))),
  ])
  room.policy.may_pause_for_lunch = false
  expect figures(room, now, ["Ben", "Grace", "Lily"]) == [
    (10, 0, 50, :resume(now, at(13, 0))),
    (5, 0, 55, :resume(now, at(13, 5))),
    (0, 0, 60, :makeup(:no_time)),
  ]
}

test "every outage earns time to settle, and no stop or trip does" {
  owed = Cause.all.map(cause => {
    room = settling_class_with(cause, "Di", at(10, 10), at(10, 15))
    story_of(room, named(room, "Di"), at(10, 40)).ruling.owed
  })

  expect owed == [28, 28, 28, 28, 28, 28, 25, 25, 25]
}

test "a late pupil settles only after an outage that lasted past her start" {
  now = at(10, 40)
  var room = settling_class()
  mark(edit room, "Ada", :late(at(10, 29)))
  mark(edit room, "Ben", :late(at(10, 30)))
  expect figures(room, now, ["Ada", "Ben"])
    == [(7, 4, 53, :resume(now, at(12, 3))), (10, 0, 50, :resume(now, at(11, 30)))]
}

test "a late pupil who is out at her start can wait, since a return then needs no settling" {
  now = at(10, 40)
  var room = settling_class()
  caused_by(edit room, :network).back = :still_out
  mark(edit room, "Ada", :late(now))
  named(edit room, "Ada").own_bus = at(12, 15)
  expect figures(room, now, ["Ada"]) == [(0, 0, 60, :wait(now))]
  back_in(edit room, "Ada", now)
  expect figures(room, now, ["Ada"]) == [(0, 0, 60, :resume(now, at(12, 10)))]
}

test "an outage after a pupil's time was up gives her nothing to settle into" {
  room = settling_class_with(:power, "Di", at(11, 0), at(11, 5))
  expect figures(room, at(11, 6), ["Di"]) == [(60, 0, 0, :finished(at(11, 0)))]
}

type Offset = Int where 0 <= it <= 100
type Short = Int where 0 <= it <= 20

test "a pupil who is still out can resume just if her return is recorded by her deadline" (
  met: List<(Cause, Offset, Short?)>,
  to_settle: Settling,
  late_by: Short?,
  waited: Offset,
  bus: Offset,
) {
  (start, now) = (at(10, 0) + (late_by else 0), at(10, 20) + waited)
  var room = settling_class()
  room.policy.minutes_to_settle = to_settle
  named(edit room, "Ada").own_bus = at(11, 10) + bus
  if late_by is not none { mark(edit room, "Ada", :late(start)) }
  caused_by(edit room, :network).back = :still_out
  for (cause, offset, length) in met[..min(met.size, 3)] {
    from = min(now, at(10, 0) + offset)
    back: interruption.Return = if length is some(minutes) {
      :at(from + minutes)
    } else {
      :still_out
    }

    interrupt(edit room, cause, from, only(room, ["Ada"]), back)
  }

  ada = copy named(room, "Ada")
  deadline = if story_of(room, ada, now).ruling.outcome is :wait(back_by) {
    back_by
  } else {
    now - 1
  }

  for back in [now, max(now, deadline), deadline + 1] {
    var changed = copy room
    back_in(edit changed, "Ada", back)
    expect (story_of(changed, ada, now).ruling.outcome is :resume(_, _)) == (back <= deadline)
  }
}
