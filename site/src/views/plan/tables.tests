import test_tabs { css }
import ../../rules/clock { at }
import ../../rules/example
import ../../rules/interruption { Interruption }
import ../helpers { open_with, small_class }

with test_tabs

test "each pupil has one row, in which worked and owed make up her allowance" {
  tab = open_with(example.room_12(), "/?plan=steps")
  tab.resize(1280, 1600)
  tab.click("Every pupil")
  expect tab.texts(css("tbody td:first-child")).filter(name => not name.is_empty()) == example.names
  expect tab.texts(css("tbody tr", showing: "Hana"))
    == ["Hana 42 48 90 13 Resume Finish at 12:13 pm"]
  expect tab.texts(css("tbody tr", showing: "Ivy")) == ["Ivy 55 5 60 0 Resume Finish at 11:00 am"]
  expect tab.texts(css("tbody tr", showing: "Mateo"))
    == ["Mateo 36 24 60 19 Resume Finish at 11:19 am"]
  expect tab.texts(css("tbody tr", showing: "Zoe"))
    == ["Zoe 28 32 60 27 Wait Must be back by 11:13 am"]
}

test "the makeup list gives each pupil's minutes and form, and warns of who may be added" {
  tab = open_with(example.room_12(), "/?plan=makeups")
  expect tab.texts(css("tbody tr")).filter(row => not row.is_empty()) == [
    "Caleb 18 A different form Discussed the questions",
    "Jonah 18 A different form Left the room without an adult",
    "Lily 29 The same form Not enough time left today",
    "Nora 18 A different form Discussed the questions",
  ]
  expect tab.is_visible("Still waiting to get back in, and may have to be added: Theo and Zoe.")
}

test "an empty makeup list says so" {
  var answers = small_class()
  answers.interruptions = [
    Interruption { id: 50, cause: :alarm, from: at(10, 5), who: :everyone, back: :at(at(10, 15)) },
  ]
  (answers.nobody_left, answers.discussed, answers.now) = (true, :nobody, at(10, 15))
  answers.say_nobody_stopped()
  answers.say_nobody_handed_in()
  expect open_with(answers, "/?plan=makeups").is_visible("Nobody needs a makeup.")
}

test "a pupil who finished after talking is flagged in her row too" {
  var room = example.room_12()
  room.now = at(11, 15)
  expect open_with(room, "/?plan=pupils").texts(css("tbody tr", showing: "Caleb")) == [
    "Caleb 60 0 60 13 Finished Time was up at 11:13 am. The coordinator has to review this test.",
  ]
}
