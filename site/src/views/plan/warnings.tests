import json
import test_tabs { BrowserTab, css, open_blank_tab, wait }
import time
import ../../rules/clock { Minute, at }
import ../../rules/example
import ../../rules/incident { Incident }
import ../../rules/rooms { back_in, caused_by, group_with, stop }
import ../helpers { fill, open_with }
import ./plan_page { Part }

with test_tabs

// The tests' clock starts on this day, just after 9:00 UTC.
fn dated_today() -> Incident {
  var room = example.room_12()
  room.sitting.date = time.Date.of(2027, 3, 1)
  room
}

fn wait_until(minute: Minute) {
  shown = time.time_of_day(Clock.now())
  wait(1m * (minute - at(shown.hour, shown.minute)))
}

fn old_plan_warning(tab: BrowserTab) -> List<Text> { tab.texts(css(".old-plan p")) }

test "a plan that's five minutes old says so by itself, and keeps its figures" {
  set_time_limit(120s)
  tab = open_with(dated_today(), "/?plan=steps")
  wait_until(at(10, 59))
  wait(58s)
  expect old_plan_warning(tab).is_empty()
  wait(3s)
  expect old_plan_warning(tab) == [
    "This plan is as of 10:55 am, and it's now 11:00 am. What fitted before the bus then may not fit now.",
  ]
  expect tab.texts(css(".outcome-card li", showing: "Aisha"))[0]
    .starts_with("11:13 am 18 minutes owed")
}

test "every part of an old plan warns, on screen only, and no answer changes" {
  set_time_limit(120s)
  tab = open_with(dated_today(), "/?plan=steps")
  wait_until(at(11, 7))
  saved = tab.stored(:local, "incident")
  for part in Part.all {
    tab.click(part.label)
    expect old_plan_warning(tab).size == 1
    tab.set_printing(true)
    expect old_plan_warning(tab).is_empty()
    tab.set_printing(false)
  }

  expect tab.stored(:local, "incident") == saved and tab.is_disabled("Undo")
}

type Told = resume | wait | nothing

// Room 12 today, with only such pupils and its makeups.
fn only_those_told(told: Told) -> Incident {
  var room = dated_today()
  room.pupils.retain(
    pupil => pupil.name is "Caleb" | "Jonah" or match told {
      :resume => pupil.name == "Mateo"
      :wait => pupil.name == "Theo"
      :nothing => false
    }
  )
  if told != :resume { room.interruptions.retain(each => each.cause != :device) }
  room
}

test "a plan is old just when the test is today, someone may go on, and five minutes have passed" {
  set_time_limit(120s)
  tab = open_with(dated_today(), "/?plan=note")
  wait_until(at(11, 0))
  today = dated_today().sitting.date
  for date in [today, time.Date.of(2027, 2, 28), time.Date.of(2027, 3, 2), none] {
    for told in Told.all {
      for now in [at(10, 55), at(10, 56), at(11, 5)] {
        var room = only_those_told(told)
        (room.sitting.date, room.now) = (date, now)
        tab.store(:local, "incident", json.encode(room))
        expect tab.value("As of") == clock.text(now)
        expect old_plan_warning(tab).is_empty()
          != (date == today and told != :nothing and now == at(10, 55))
      }
    }
  }
}

test "the warning's own button moves the time on, and asks about the makeups first" {
  set_time_limit(120s)
  tab = open_with(dated_today(), "/?plan=steps")
  wait_until(at(11, 5))
  tab.click(css(".old-plan button", text: "Use the clock"))
  tab.click("I stopped them")
  expect tab.value("As of") == "11:05 am" and old_plan_warning(tab).is_empty()
  expect tab.texts(css(".verdict-makeup .figure strong")) == ["18 min", "18 min", "29 min"]
}

test "today and the time are the device's own, and not UTC's" {
  tab = open_blank_tab()
  tab.set_time_zone("Pacific/Honolulu")
  tab.visit("/?plan=note")
  var room = dated_today()
  room.sitting.date = time.Date.of(2027, 2, 28)
  tab.store(:local, "incident", json.encode(room))
  expect old_plan_warning(tab)[0].starts_with("This plan is as of 10:55 am, and it's now 11:00 pm.")
}

const back_first = "Aisha, Ben, Caleb, Elena, Finn, Grace, Hana, Jonah, Mateo, Nora, Priya, Quinn, Rosa, Uma, Victor and Wren"

test "a return that's still to come is pointed out, and the note says that it's due" {
  set_time_limit(120s)
  tab = open_with(example.room_12(), "/?ask=back")
  fill(tab, "Time back for The other 16", "141")
  tab.visit("/?plan=note")
  expect tab.texts(css("article p", showing: "Network failure")) == [
    "Network failure at 10:28 am: everyone except Ivy and Omar. Back at 10:52 am: Dara, Kofi, Lily and Sam. Due back at 1:41 pm: {back_first}. Still out: Theo and Zoe.",
  ]
  expect tab.texts(css(".due-back p")) == ["16 pupils are due back at 1:41 pm: {back_first}."]

  tab.click("When did they get back in?")
  fill(tab, "Time back for The other 16", "1055")
  tab.visit("/?plan=note")
  expect tab.count(css("article")) == 1 and not tab.screen().lower_ascii().contains("due back")
}

test "every part says who is due back from anything, above the outcomes and with its question" {
  set_time_limit(120s)
  var room = example.room_12()
  group_with(edit room, "Theo").back = :at(at(11, 5))
  caused_by(edit room, :device).back = :at(at(11, 5))
  caused_by(edit room, :left_alone).back = :at(at(10, 56))
  stop(edit room, ["Aisha"], at(10, 50))
  back_in(edit room, "Aisha", at(11, 10))
  tab = open_with(room, "/?plan=steps")
  saved = tab.stored(:local, "incident")
  for part in Part.all {
    tab.click(part.label)
    expect tab.texts(css(".due-back")) == [
      "1 pupil is due back at 10:56 am: Jonah. Did anyone leave the room?",
      "3 pupils are due back at 11:05 am: Mateo, Theo and Zoe. When did they get back in?",
      "1 pupil is due back at 11:10 am: Aisha. When did they get back in?",
    ]
    expect tab.bounding_box(css(".due-back", showing: "Aisha")).y < tab.bounding_box(css("h1")).y
    tab.set_printing(true)
    expect tab.texts(css(".due-back")).is_empty()
    tab.set_printing(false)
  }

  tab.click("Did anyone leave the room?")
  expect tab.value("Time back for trip 1") == "10:56 am" and tab.stored(:local, "incident") == saved
}
