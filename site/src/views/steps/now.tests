import test_tabs { css, open_blank_tab }
import time
import ../../rules/clock
import ../../rules/example
import ../../rules/incident { Incident }
import ../../rules/rooms { small_class }
import ../helpers { fill, makeups, open_with }

with test_tabs

test "the clock button gives the time where the proctor is" {
  tab = open_blank_tab()
  tab.set_time_zone("Asia/Kolkata")
  tab.visit("/?ask=now")
  tab.click("Use the clock")
  there = time.time_of_day(Clock.now() + 330m)
  expect tab.value("The time now") == clock.text(clock.at(there.hour, there.minute))
}

test "a time after the last bus gets a warning" {
  warning = "The buses have left by then, so nobody can be told to resume."
  tab = open_with(small_class(), "/?ask=now")
  fill(tab, "The time now", "10:55 pm")
  expect tab.is_visible(warning)
  fill(tab, "The time now", "10:55")
  expect not tab.is_visible(warning)
}

test "a later time asks whether the makeups were stopped, and they keep their minutes" {
  tab = open_with(example.room_12(), "/?ask=now")
  fill(tab, "The time now", "1115")
  expect tab.is_visible("Did you stop them at 10:55 am?")
  tab.click("I stopped them")
  tab.click("See the plan")
  expect tab.texts(css(".verdict-makeup li", showing: "Caleb"))
    == ["18 min A different form Caleb and Nora Discussed the questions."]
}

fn correct_10_25_to_11_25(room: Incident, names: Str) -> List<Text> {
  tab = open_with(room, "/?ask=now")
  fill(tab, "The time now", "1025")
  fill(tab, "The time now", "1125")
  expect tab.texts(css("dialog h2")) == ["Did you stop them at 10:55 am?"]
  expect tab.texts(css("dialog p"))[0].starts_with("{names} will finish at a makeup.")
  tab.click("I stopped them")
  makeups(tab)
}

test "correcting an impossible time asks about the time before it" {
  expect correct_10_25_to_11_25(example.room_12(), "Caleb, Jonah, Lily and Nora")
    == ["Caleb 18", "Jonah 18", "Lily 29", "Nora 18", "Theo 32", "Zoe 32"]
}

test "correcting an impossible time asks about stops, even if nobody needed a makeup at that time" {
  quiet = Incident { ..example.room_12(), discussed: :nobody }
  expect correct_10_25_to_11_25(quiet, "Jonah and Lily")
    == ["Jonah 18", "Lily 29", "Theo 32", "Zoe 32"]
}
