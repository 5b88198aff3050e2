import ./changes { Change }
import ./clock { at }
import ./hand_ins
import ./places
import ./questions
import ./rooms { busy_room }

// Every kind of field in the busy room.
const fields: List<Field> = [
  :start, :length, :lunch_from, :lunch_until, :bus, :own_bus(12), :own_bus(20), :late_start(14),
  :late_start(20), :began(101), :began(105), :began(200), :back(101, none), :back(101, 102),
  :back(101, 103), :back(105, none), :handed_in(2), :now,
]

// The answers after these entries, and what was asked. She always says that they were stopped.
fn after(entries: [(Field, Text)]) -> (Incident, List<changes.Question>) {
  var room = busy_room(), asked = List<changes.Question>()
  for (field, typed) in entries {
    room = Change.entry(field, typed).made_to(room) else panic("an entry can always be made")
    while changes.review(edit room) is some(question) {
      question.answer(edit room, true)
      asked.push(question)
    }
  }

  (room, asked)
}

type Which = Int where 0 <= it < fields.size
type Morning = Int where at(9, 30) <= it <= at(12, 30)

test "whatever is typed in a field is shown there, and is used or leaves no plan" (
  which: Which,
  minute: Morning,
  junk: Text,
) {
  field = fields[which]
  for typed in [
    junk,
    "{junk};",
    if field == :length { "{minute - 400}" } else { clock.text(minute) },
  ] {
    if typed.is_blank() { continue }
    (room, _) = after([(field, typed)])
    if places.is_unread(room, field) {
      expect places.shown(room, field) == typed and not questions.open_steps(room).is_empty()
    } else if field == :length {
      expect typed.trim().to_int() == room.sitting.length
    } else {
      expect places.shown(room, field) == clock.parse(typed).map(clock.text)
    }
  }
}

test "correcting any slip gives the answers and the questions that there'd be without it" (
  which: Which,
  wrong: Morning?,
  right: Morning,
) {
  field = fields[which]
  slip = (field, wrong.map(clock.text) else "10;28")
  meant = (field, if field == :length { "75" } else { clock.text(right) })
  if questions.has_impossible_time(after([slip]).0) {
    expect after([slip, meant]) == after([meant])
  }
}

test "an entry goes with what it was about" {
  var (room, _) = after([(:own_bus(12), "x"), (:back(101, 102), "x"), (:handed_in(2), "x")])
  hand_ins.say_nobody_did(edit room)
  _ = room.pupils.remove(11)
  forget_removed(edit room)
  expect room.unread.map(entry => places.problem_with(room, entry)) == [
    `Network failure at 10:28 am: the time back for group 2 can't be read. Change "x" to a time, such as 10:28, or clear it.`,
  ]
}
