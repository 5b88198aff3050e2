import ./changes { Change, Question }
import ./clock { at }
import ./hand_ins
import ./places
import ./questions
import ./rooms { busy_room, caused_by, group_with, named, save }

fn every_kind_of_field(room: Incident) -> List<Field> {
  (ben, lily) = (named(room, "Ben").id, named(room, "Lily").id)
  (nora, theo) = (named(room, "Nora").id, named(room, "Theo").id)
  (network, trip) = (caused_by(room, :network).id, caused_by(room, :left_alone).id)
  [
    :start,
    :length,
    :lunch_from,
    :lunch_until,
    :bus,
    :own_bus(lily),
    :own_bus(theo),
    :late_start(nora),
    :late_start(theo),
    :began(network),
    :began(trip),
    :began(caused_by(room, :stopped).id),
    :back(network, none),
    :back(network, group_with(room, "Dara").id),
    :back(network, group_with(room, "Theo").id),
    :back(trip, none),
    :handed_in(ben),
    :now,
  ]
}

const fields = every_kind_of_field(busy_room())

// The answers after these entries, and what was asked. She always says that they were stopped.
fn after(entries: [(Field, Text)]) -> (Incident, List<Question>) {
  var room = busy_room(), asked = List<Question>()
  for (field, typed) in entries { asked.append(save(edit room, :entry(field, typed))) }
  (room, asked)
}

type Which = Int where 0 <= it < fields.size
type Morning = Int where at(9, 30) <= it <= at(12, 30)

test "whatever is typed in a field is shown there, and is used or leaves no plan" (
  which: Which,
  minute: Morning,
  junk: Text,
) {
  field = fields[which]
  for typed in [
    junk,
    "{junk};",
    if field == :length { "{minute - 400}" } else { clock.text(minute) },
  ] {
    if typed.is_blank() { continue }
    (room, _) = after([(field, typed)])
    if places.is_unread(room, field) {
      expect places.shown(room, field) == typed and not questions.open_steps(room).is_empty()
    } else if field == :length {
      expect typed.trim().to_int() == room.sitting.length
    } else {
      expect places.shown(room, field) == clock.parse(typed).map(clock.text)
    }
  }
}

test "correcting any slip gives the answers and the questions that there'd be without it" (
  which: Which,
  wrong: Morning?,
  right: Morning,
) {
  field = fields[which]
  slip = (field, wrong.map(clock.text) else "10;28")
  meant = (field, if field == :length { "75" } else { clock.text(right) })
  if questions.has_impossible_time(after([slip]).0) {
    expect after([slip, meant]) == after([meant])
  }
}

test "an entry goes with what it was about" {
  busy = busy_room()
  var (room, _) = after([
    (:own_bus(named(busy, "Lily").id), "x"),
    (:back(caused_by(busy, :network).id, group_with(busy, "Dara").id), "x"),
    (:handed_in(named(busy, "Ben").id), "x"),
  ])
  hand_ins.say_nobody_did(edit room)
  room.pupils.retain(pupil => pupil.name != "Lily")
  forget_removed(edit room)
  expect room.unread.map(entry => places.problem_with(room, entry)) == [
    `Network failure at 10:28 am: the time back for group 2 can't be read. Change "x" to a time, such as 10:28, or clear it.`,
  ]
}
