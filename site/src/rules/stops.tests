import ./clock { at }
import ./example
import ./rooms { named, room_12_where, stop }
import ./wording

test "a pupil who was stopped is owed the same, however late it gets" {
  var incident = example.room_12()
  stop(edit incident, ["Caleb"], at(10, 55))
  caleb = plan.story_of(incident, named(incident, "Caleb"), at(13, 0)).ruling
  expect (caleb.owed, caleb.outcome) == (18, :makeup(:discussed))
}

test "a pupil who has gone for her bus has no clock to stop" {
  running = [at(11, 5), at(11, 15)].map(now => {
    var room = example.room_12()
    room.pupils.retain(pupil => pupil.name == "Lily")
    wording.names(not_yet_stopped(room, now))
  })

  expect running == ["Lily", ""]
}

test "nobody is offered a stop before her start" {
  room = room_12_where([("Caleb", :late(at(10, 56))), ("Nora", :late(at(10, 55)))])
  expect wording.names(not_yet_stopped(room, at(10, 55))) == "Jonah, Lily and Nora"
}

test "nobody is offered a stop before the time that she handed in" {
  room = room_12_where([("Caleb", :handed_in(at(11, 5)))])
  expect wording.names(not_yet_stopped(room, at(10, 55))) == "Jonah, Lily and Nora"
}
