import json
import test_tabs { BrowserTab, css, role }
import ../rules/clock { at }
import ../rules/example
import ../rules/incident { Incident }
import ../rules/rooms { caused_by, group_with, ids_of, interrupt, only, room_12_stopped }
import ./helpers { fill, makeups, open_with, pick }

with test_tabs

fn late_morning() -> Incident { room_12_stopped(at(11, 28)) }

fn theos_makeup(tab: BrowserTab) -> List<Text> {
  tab.texts(css(".outcome-card.verdict-makeup li", showing: "Theo"))
}

test "a late return asks whether they went back to work, before it takes their minutes" {
  set_time_limit(120s)
  tab = open_with(late_morning(), "/?ask=back")
  fill(tab, "Time back for group 3", "1120")
  expect tab.texts(css("dialog h2")) == ["Did Theo and Zoe go back to work at 11:20 am?"]
  tab.click("Cancel")
  expect tab.is_checked("Still out: group 3") and tab.value("Time back for group 3") == ""
  expect tab.is_disabled("Undo")

  fill(tab, "Time back for group 3", "1120")
  tab.click("Yes")
  tab.click("The plan")
  expect theos_makeup(tab) == ["24 min The same form Theo and Zoe Kept out for too long."]
  tab.click("Undo")

  fill(tab, "Time back for group 3", "1120")
  tab.click("No")
  expect tab.value("Time back for group 3") == "11:20 am"
  tab.click("Stopped")
  expect tab.value("Time of stop 2") == "11:20 am"
  tab.click("The plan")
  expect theos_makeup(tab) == ["32 min The same form Theo and Zoe Kept out for too long."]
  fill(tab, "As of", "230")
  expect tab.value("As of") == "2:30 pm"
  expect theos_makeup(tab)[0].starts_with("32 min The same form Theo and Zoe")
}

// The ways in which a pupil who is still out can come to have a time.
type Way =
  | press_enter
  | untick_first
  | untick_and_reload
  | mend_a_time_too_early
  | mend_a_time_to_come
  | new_group
  | join_a_group
  | leave_the_group
  | remove_the_group
  | with_the_rest
  | from_a_trip
  | in_a_tab_that_is_behind

// Theo is still out at 11:28, and has been since 10:28.
fn open_for(way: Way) -> BrowserTab {
  var room = late_morning()
  match way {
    :with_the_rest => {
      room.interruptions.retain(each => not each.cause.is_outage())
      interrupt(edit room, :device, at(10, 28), only(room, ["Theo"]), :still_out)
    }
    :from_a_trip => {
      just_zoe = ids_of(room, ["Zoe"])
      group_with(edit room, "Zoe").pupils = just_zoe
      room.interruptions.retain(each => not each.cause.is_trip())
      interrupt(edit room, :left_with_adult, at(10, 28), only(room, ["Theo"]), :still_out)
      return open_with(room, "/?ask=left")
    }
    :in_a_tab_that_is_behind => {
      tab = open_with(example.room_12(), "/?plan=steps")
      tab.store(:local, "incident", json.encode(room), is_heard: false)
      return tab
    }
    else => {}
  }

  open_with(room, "/?ask=back")
}

fn give_theo_a_time(tab: BrowserTab, way: Way) {
  field = "Time back for group 3"
  match way {
    :press_enter => {
      tab.type(field, "1120")
      tab.press("enter")
    }
    :untick_first | :untick_and_reload => {
      tab.click("Still out: group 3")
      if way == :untick_and_reload { tab.reload() }
      fill(tab, field, "1120")
    }
    :mend_a_time_too_early | :mend_a_time_to_come => {
      fill(tab, field, if way == :mend_a_time_too_early { "1020" } else { "120" })
      fill(tab, field, "1120")
    }
    :new_group => {
      tab.click(css("section:first-of-type .more"))
      pick(tab, "Pupils in group 4", "Theo")
      fill(tab, "Time back for group 4", "1120")
    }
    :join_a_group => {
      tab.type("Pupils in group 2", "Theo")
      tab.click(role(:option, "Theo"))
    }
    :leave_the_group => tab.click("Remove: Theo")
    :remove_the_group => tab.click("Remove group 3")
    :with_the_rest => fill(tab, "Time back for Theo", "1120")
    :from_a_trip => fill(tab, "Time back for trip 1", "1120")
    :in_a_tab_that_is_behind => {
      fill(tab, "Time back for Theo and Zoe", "1120")
      tab.click("Back in")
    }
  }
}

test "however he's given a time, Theo keeps his makeup unless he's said to have worked" {
  set_time_limit(180s)
  ways_that_cost_him = Way.all.filter(way => {
    tab = open_for(way)
    give_theo_a_time(tab, way)
    if way != :in_a_tab_that_is_behind { tab.click("No") }
    tab.visit("/?plan=steps")
    is_kept = theos_makeup(tab).any(row => row.starts_with("32 min"))
    tab.close()
    not is_kept
  })

  expect ways_that_cost_him == []
}

test "correcting a time out asks about the return that it had made impossible" {
  set_time_limit(120s)
  for (answer, minutes) in [("No", 20), ("Yes", 7)] {
    tab = open_with(example.room_12(), "/?ask=left")
    tab.click("Someone left at another time")
    pick(tab, "Pupils on trip 2", "Ivy")
    fill(tab, "Time out for trip 2", "1050")
    tab.click("Still out: trip 2")
    fill(tab, "Time back for trip 2", "1042")
    fill(tab, "Time out for trip 2", "1040")
    expect tab.texts(css("dialog h2")) == ["Did Ivy go back to work at 10:42 am?"]
    tab.click(answer)
    expect makeups(tab).has("Ivy {minutes}")
    expect tab.texts(css("tbody tr", showing: "Ivy"))[0].contains("A different form")
    tab.close()
  }
}

fn zoes_time(tab: BrowserTab) -> List<Text> {
  tab.visit("/?plan=steps")
  tab.texts(css(".verdict-resume li", showing: "Zoe"))
}

test "giving again the time when an outage began asks about a return that was waiting for it" {
  set_time_limit(120s)
  began = css("section:first-of-type input")
  for (answer, minutes) in [("No", 32), ("Yes", 22)] {
    tab = open_with(example.room_12(), "/?ask=talk")
    tab.click("Theo")
    tab.click("What happened")
    tab.type(began, "")
    tab.click("Back in")
    fill(tab, "Time back for group 3", "1045")
    tab.click("What happened")
    tab.type(began, "1028")
    tab.press("tab")
    expect tab.texts(css("dialog h2")) == ["Did Theo go back to work at 10:45 am?"]
    tab.click(answer)
    expect makeups(tab).has("Theo {minutes}")
    expect zoes_time(tab) == ["11:17 am 22 minutes owed Zoe"]
    tab.close()
  }
}

test "a return that was recorded on the plan, and hasn't come, is asked about when it's corrected" {
  set_time_limit(120s)
  for (answer, minutes) in [("No", 32), ("Yes", 27)] {
    tab = open_with(example.room_12(), "/?plan=steps")
    fill(tab, "Time back for Theo and Zoe", "1150")
    tab.click("Back in")
    tab.visit("/?ask=talk")
    tab.click("Theo")
    tab.click("Back in")
    fill(tab, "Time back for group 3", "1050")
    expect tab.texts(css("dialog h2")) == ["Did Theo go back to work at 10:50 am?"]
    tab.click(answer)
    expect makeups(tab).has("Theo {minutes}")
    expect zoes_time(tab) == ["11:22 am 27 minutes owed Zoe"]
    tab.close()
  }
}

test "a return that had come isn't asked about, though an earlier release still remembered it" {
  var room = late_morning()
  group_with(edit room, "Theo").back = :at(at(11, 0))
  remembered = ids_of(room, ["Theo", "Zoe"])
  caused_by(edit room, :network).were_still_out = remembered
  tab = open_with(room, "/?ask=talk")
  tab.click("Ben")
  expect tab.count(css("dialog")) == 0 and tab.is_checked("Ben")
}

test "one correction can bring up both questions, and is one step to undo" {
  room = example.room_12()
  tab = open_with(Incident { ..room, discussed: only(room, ["Theo"]) }, "/?ask=now")
  fill(tab, "The time now", "1025")
  tab.click("Back in")
  fill(tab, "Time back for group 3", "1045")
  tab.click("Time now")
  saved = tab.stored(:local, "incident")
  fill(tab, "The time now", "1105")
  expect tab.texts(css("dialog h2")) == ["Did Theo go back to work at 10:45 am?"]
  tab.click("No")
  expect tab.texts(css("dialog h2")) == ["Did you stop them at 10:55 am?"]
  tab.click("I stopped them")
  tab.click("Undo")
  expect tab.stored(:local, "incident") == saved
}
