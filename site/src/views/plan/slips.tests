import test_tabs { BrowserTab, css }
import ../../rules/clock { at }
import ../../rules/example
import ../helpers { open_with }

with test_tabs

fn slip_for(tab: BrowserTab, name: Str) -> Text {
  tab.texts(css("main li", showing: name)).join("")
}

test "each pupil gets one slip, with her own time and no reason for a makeup" {
  tab = open_with(example.room_12(), "/?plan=slips")
  expect tab.texts(css("li .name")) == example.names
  expect slip_for(tab, "Aisha") == "Aisha Finish at 11:13 am At 10:55 am you had 18 minutes left."
  expect slip_for(tab, "Caleb")
    == "Caleb Stop for today You still have 18 minutes, to use on another day."
  expect slip_for(tab, "Hana")
    == "Hana Finish at 12:13 pm At 10:55 am you had 48 minutes left. Pause for a supervised lunch, 11:30 to 12:00."
  expect slip_for(tab, "Zoe")
    == "Zoe Please wait quietly Your clock is stopped. You still have 32 minutes."
}

test "a printout has the room and the time that it's as of, and no controls" {
  tab = open_with(example.room_12(), "/?plan=slips")
  dated = "Grade 6 reading, Room 12 (as of 10:55 am)"
  expect not tab.is_visible(dated) and tab.is_visible("Print") and tab.is_visible("Undo")
  tab.set_printing(true)
  expect tab.is_visible(dated) and not tab.is_visible("Print") and not tab.is_visible("Undo")
  expect tab.texts(css("li .name")) == example.names
}

test "a slip that's made as lunch begins still says that lunch is supervised" {
  var room = example.room_12()
  room.now = at(11, 30)
  expect slip_for(open_with(room, "/?plan=slips"), "Hana")
    == "Hana Finish at 12:13 pm At 11:30 am you had 13 minutes left. Start again at 12:00 pm, after a supervised lunch."
}
