// The classes that the tests share, and ways to change them that name their pupils.
import ./changes { Change, Question, Reply }
import ./clock { Minute, at }
import ./edits
import ./example
import ./hand_ins
import ./incident { Incident, Pupil }
import ./interruption { Cause, Interruption, PupilId, Return, Wave, Who }
import ./returns
import ./stops

pub fn named(room: Incident, name: Str) -> edit Pupil {
  index = room.pupils.find_where(pupil => pupil.name == name) else panic("{name} isn't there")
  room.pupils[index]
}

pub fn ids_of(room: Incident, names: [Str]) -> List<PupilId> {
  names.map(name => named(room, name).id)
}

pub fn only(room: Incident, names: [Str]) -> Who { :only(ids_of(room, names)) }

// The first interruption with this cause.
pub fn caused_by(room: Incident, cause: Cause) -> edit Interruption {
  index = room.interruptions.find_where(each => each.cause == cause) else panic("no {cause.noun}")
  room.interruptions[index]
}

pub fn interrupt(edit room: Incident, cause: Cause, from: Minute, take who: Who, back: Return) {
  id = edits.new_id(edit room)
  room.interruptions.push(Interruption { id, cause, from, who, back })
  if cause.is_trip() { room.nobody_left = false }
  if cause == :stopped { room.nobody_stopped = false }
}

// The group that she got back in with, after the network failure.
pub fn group_with(room: Incident, name: Str) -> edit Wave {
  id = named(room, name).id
  outage = room.interruptions.find_where(each => each.cause == :network) else panic("no failure")
  index = room.interruptions[outage].waves.find_where(wave => wave.pupils.has(id))
  room.interruptions[outage].waves[index else panic("{name} is with the rest")]
}

// These pupils got back in from the network failure at a time of their own.
pub fn split_off(edit room: Incident, names: [Str], back: Return) {
  wave = Wave { id: edits.new_id(edit room), pupils: ids_of(room, names), back }
  caused_by(edit room, :network).waves.push(wave)
}

pub fn stop(edit room: Incident, names: [Str], minute: Minute) {
  stopped = ids_of(room, names)
  stops.record(edit room, stopped, minute)
}

pub fn back_in(edit room: Incident, name: Str, minute: Minute) {
  id = named(room, name).id
  returns.record_back_in(edit room, id, minute)
}

pub type Mark = absent | late(Minute) | handed_in(Minute)

pub fn mark(edit room: Incident, name: Str, given: Mark) {
  id = named(room, name).id
  match given {
    :absent => named(edit room, name).attendance = :absent
    :late(start) => named(edit room, name).attendance = :late(start)
    :handed_in(minute) => hand_ins.record(edit room, [id], minute)
  }
}

// Saves the change by the page's own steps, and gives what was asked on the way.
pub fn save(
  edit room: Incident,
  change: Change,
  reply: Reply = :stopped,
) -> ignorable List<Question> {
  var next = change.next(room), asked = List<Question>()
  while copy next is :ask(asking) {
    asked.push(asking.question)
    next = asking.next(room, reply)
  }

  if next is :save(changed) { room = changed }
  asked
}

pub fn change_to(room: Incident, make_change: fn(edit Incident)) -> Change {
  var changed = copy room
  make_change(edit changed)
  :other(room, changed)
}

pub fn room_12_where(marks: [(Str, Mark)]) -> Incident {
  var room = example.room_12()
  for (name, given) in marks { mark(edit room, name, given) }
  room
}

// Room 12, with its four makeups stopped at 10:55. Theo and Zoe are still out.
pub fn room_12_stopped(now: Minute) -> Incident {
  var room = example.room_12()
  stop(edit room, ["Caleb", "Jonah", "Lily", "Nora"], at(10, 55))
  room.now = now
  room
}

// Room 12, with an answer in every kind of field. Theo, who is still out, talked too.
pub fn busy_room() -> Incident {
  var room = room_12_where([("Ben", :handed_in(at(10, 25))), ("Nora", :late(at(10, 5)))])
  room.discussed = only(room, ["Caleb", "Nora", "Theo"])
  stop(edit room, ["Caleb"], at(10, 50))
  room
}

// Nothing has been said about what happened to them.
pub fn small_class() -> Incident {
  var room = Incident { is_sitting_checked: true }
  edits.add_pupils(edit room, ["Ada", "Ben", "Cy", "Di"])
  room
}

// Nobody in it left, talked, was stopped or handed in, so it only needs an interruption.
pub fn quiet_class(now: Minute) -> Incident {
  Incident {
    ..small_class(),
    nobody_left: true,
    discussed: :nobody,
    nobody_stopped: true,
    nobody_handed_in: true,
    now,
  }
}

// The network failed for all four at 10:20, and they're still out.
pub fn locked_out_class(now: Minute) -> Incident {
  var room = quiet_class(now)
  interrupt(edit room, :network, at(10, 20), :everyone, :still_out)
  room
}

// The network failed at 10:20 for all but Di. Ada and Ben were back at 10:30, and Cy at 10:39. It's
// 10:40, and they have 3 minutes to settle.
pub fn settling_class() -> Incident {
  var room = quiet_class(at(10, 40))
  room.policy.minutes_to_settle = 3
  interrupt(edit room, :network, at(10, 20), only(room, ["Ada", "Ben", "Cy"]), :at(at(10, 30)))
  split_off(edit room, ["Cy"], :at(at(10, 39)))
  room
}

// That class, with one more thing that kept one of them out.
pub fn settling_class_with(cause: Cause, name: Str, from: Minute, until: Minute) -> Incident {
  var room = settling_class()
  interrupt(edit room, cause, from, only(room, [name]), :at(until))
  room
}
