import json
import test_tabs { BrowserTab, css, wait }
import time
import ../rules/clock { at }
import ../rules/example
import ../rules/incident { Incident }
import ../rules/interruption { Return }
import ../rules/rooms { back_in, interrupt, stop }
import ./helpers { fill, makeups, open_with }

with test_tabs

type Way = tab_away | press_enter | clear_first | use_the_clock

fn give_11_10(tab: BrowserTab, field: Str, way: Way) {
  match way {
    :tab_away => fill(tab, field, "1110")
    :press_enter => {
      tab.type(field, "1110")
      tab.press("enter")
    }
    :clear_first => {
      fill(tab, field, "")
      fill(tab, field, "1110")
    }
    :use_the_clock => {
      shown = time.time_of_day(Clock.now())
      wait(1m * (at(11, 10) - at(shown.hour, shown.minute)))
      tab.click("Use the clock")
    }
  }
}

// Room 12's four makeups, with the minutes that they were owed at 10:55.
fn expect_stop_keeps_their_minutes(tab: BrowserTab) {
  expect (tab.texts(css("dialog p")).first() else "").starts_with(
    "Caleb, Jonah, Lily and Nora will finish at a makeup."
  )
  tab.click("I stopped them")
  tab.visit("/?plan=makeups")
  expect tab.value("As of") == "11:10 am"
  for (name, owed) in [("Caleb", 18), ("Jonah", 18), ("Lily", 29), ("Nora", 18)] {
    expect tab.texts(css("tbody tr", showing: name))[0].starts_with("{name} {owed} ")
  }
}

test "wherever and however a later time is given, a stopped pupil keeps her minutes" {
  set_time_limit(120s)
  for (address, field) in [("/?plan=steps", "As of"), ("/?ask=now", "The time now")] {
    for way in Way.all {
      tab = open_with(example.room_12(), address)
      give_11_10(tab, field, way)
      expect_stop_keeps_their_minutes(tab)
      tab.close()
    }
  }
}

// The longer outage sends others to a makeup too, but nobody had been told that at 10:55.
test "a stopped pupil keeps her minutes when the time is moved on for a second interruption" {
  set_time_limit(120s)
  for back in [Return.at(at(11, 8)), Return.at(at(13, 0)), Return.still_out] {
    var room = example.room_12()
    interrupt(edit room, :power, at(11, 5), :everyone, back)
    tab = open_with(room, "/?ask=now")
    give_11_10(tab, "The time now", :tab_away)
    expect_stop_keeps_their_minutes(tab)
    tab.close()
  }
}

test "a stop that's recorded afterward isn't replaced by one at the plan's old time" {
  var room = example.room_12()
  stop(edit room, ["Caleb"], at(11, 5))
  tab = open_with(room, "/?ask=now")
  give_11_10(tab, "The time now", :tab_away)
  tab.click("I stopped them")
  tab.click("See the plan")
  expect tab.texts(css(".outcome-card.verdict-makeup li", showing: "A different form")) == [
    "8 min A different form Caleb Discussed the questions.",
    "18 min A different form Nora Discussed the questions.",
    "18 min A different form Jonah Left the room without an adult.",
  ]
}

test "the time before a slip outlasts a reload, another slip and Cancel" {
  tab = open_with(example.room_12(), "/?ask=now")
  fill(tab, "The time now", "1025")
  tab.reload()
  fill(tab, "The time now", "1030")
  fill(tab, "The time now", "1125")
  tab.click("Cancel")
  expect tab.value("The time now") == "10:30 am"
  give_11_10(tab, "The time now", :tab_away)
  expect_stop_keeps_their_minutes(tab)
}

test "a slip in the first time that's given leaves no earlier time to ask about" {
  tab = open_with(Incident { ..example.room_12(), now: none }, "/?ask=now")
  fill(tab, "The time now", "1025")
  fill(tab, "The time now", "1055")
  expect tab.count(css("dialog")) == 0
  expect makeups(tab) == ["Caleb 18", "Jonah 18", "Lily 29", "Nora 18"]
}

test "removing what made the time impossible asks whether the makeups were stopped" {
  var room = example.room_12()
  interrupt(edit room, :alarm, at(11, 50), :unanswered, :unanswered)
  tab = open_with(room, "/?ask=now")
  give_11_10(tab, "The time now", :tab_away)
  expect tab.count(css("dialog")) == 0
  tab.click("What happened")
  tab.click("Remove Alarm at 11:50 am")
  expect_stop_keeps_their_minutes(tab)
}

test "the answer keeps what another tab saved while she was being asked" {
  tab = open_with(example.room_12(), "/?plan=steps")
  give_11_10(tab, "As of", :tab_away)
  var room = example.room_12()
  back_in(edit room, "Zoe", at(10, 54))
  tab.store(:local, "incident", json.encode(room), is_heard: false)
  tab.click("I stopped them")
  expect tab.texts(css(".verdict-wait .told p")) == ["Theo"] and tab.value("As of") == "11:10 am"
}
