import test_tabs { css }
import ../../rules/clock { at }
import ../../rules/example
import ../../rules/rooms { interrupt, quiet_class, settling_class, settling_class_with }
import ../helpers { fill, open_with, rows_of }

with test_tabs

test "each pupil has one row, in which worked and owed make up her allowance" {
  tab = open_with(example.room_12(), "/?plan=steps")
  tab.resize(1280, 1600)
  tab.click("Every pupil")
  expect tab.texts(css("tbody td:first-child")).filter(name => not name.is_empty()) == example.names
  expect tab.texts(css("tbody tr", showing: "Hana"))
    == ["Hana 42 48 90 13 Resume Finish at 12:13 pm"]
  expect tab.texts(css("tbody tr", showing: "Ivy")) == ["Ivy 55 5 60 0 Resume Finish at 11:00 am"]
  expect tab.texts(css("tbody tr", showing: "Mateo"))
    == ["Mateo 36 24 60 19 Resume Finish at 11:19 am"]
  expect tab.texts(css("tbody tr", showing: "Zoe"))
    == ["Zoe 28 32 60 27 Wait Must be back by 11:13 am"]
}

test "the makeup list gives each pupil's minutes and form, and warns of who may be added" {
  tab = open_with(example.room_12(), "/?plan=makeups")
  expect tab.texts(css("tbody tr")).filter(row => not row.is_empty()) == [
    "Caleb 18 A different form Discussed the questions",
    "Jonah 18 A different form Left the room without an adult",
    "Lily 29 The same form Not enough time left today",
    "Nora 18 A different form Discussed the questions",
  ]
  expect tab.is_visible("Still waiting to get back in, and may have to be added: Theo and Zoe.")
}

test "an empty makeup list says so" {
  var answers = quiet_class(at(10, 15))
  interrupt(edit answers, :alarm, at(10, 5), :everyone, :at(at(10, 15)))
  expect open_with(answers, "/?plan=makeups").is_visible("Nobody needs a makeup.")
}

test "a pupil who finished after talking is flagged in her row too" {
  var room = example.room_12()
  room.now = at(11, 15)
  expect open_with(room, "/?plan=pupils").texts(css("tbody tr", showing: "Caleb")) == [
    "Caleb 60 0 60 13 Finished Time was up at 11:13 am. The coordinator has to review this test.",
  ]
}

test "the minutes to settle are lost ones, as they go by" {
  tab = open_with(settling_class(), "/?plan=pupils")
  expect rows_of(tab, ["Ada", "Ben", "Cy", "Di"]) == [
    "Ada 27 33 60 13 Resume Finish at 11:13 am",
    "Ben 27 33 60 13 Resume Finish at 11:13 am",
    "Cy 20 40 60 20 Resume Finish at 11:22 am",
    "Di 40 20 60 0 Resume Finish at 11:00 am",
  ]
  fill(tab, "As of", "1125")
  expect rows_of(tab, ["Ada", "Ben", "Cy", "Di"]) == [
    "Ada 60 0 60 13 Finished Time was up at 11:13 am",
    "Ben 60 0 60 13 Finished Time was up at 11:13 am",
    "Cy 60 0 60 22 Finished Time was up at 11:22 am",
    "Di 60 0 60 0 Finished Time was up at 11:00 am",
  ]
}

test "a pupil settles after each of her outages" {
  var room = settling_class_with(:device, "Ada", at(10, 45), at(10, 48))
  room.now = at(10, 55)
  expect rows_of(open_with(room, "/?plan=pupils"), ["Ada", "Ben"])
    == ["Ada 36 24 60 19 Resume Finish at 11:19 am", "Ben 42 18 60 13 Resume Finish at 11:13 am"]
}

test "nobody settles after a trip or a stop" {
  after_trip = settling_class_with(:left_with_adult, "Di", at(10, 10), at(10, 15))
  expect rows_of(open_with(after_trip, "/?plan=pupils"), ["Di"])
    == ["Di 35 25 60 5 Resume Finish at 11:05 am"]
  after_stop = settling_class_with(:stopped, "Di", at(10, 10), at(10, 15))
  expect rows_of(open_with(after_stop, "/?plan=pupils"), ["Di"])
    == ["Di 35 25 60 0 5 Resume Finish at 11:05 am"]
}

test "the minutes to settle count toward the limit" {
  var room = settling_class()
  room.policy.most_minutes_lost = 21
  expect rows_of(open_with(room, "/?plan=pupils"), ["Cy"])
    == ["Cy 20 40 60 20 Makeup Kept out for too long"]
}
