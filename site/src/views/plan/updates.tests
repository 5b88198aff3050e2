import json
import test_tabs { BrowserTab, css, role, wait }
import time
import ../../rules/clock { at }
import ../../rules/edits
import ../../rules/example
import ../../rules/rooms {
  back_in, interrupt, locked_out_class, mark, only, quiet_class, settling_class,
}
import ../helpers { fill, open_with, pick, rows_of }

with test_tabs

fn open_example() -> BrowserTab { open_with(example.room_12(), "/?plan=steps") }

fn makeup_minutes(tab: BrowserTab) -> List<Text> {
  tab.texts(css(".verdict-makeup .figure strong"))
}

test "a waiting pupil gets a finishing time when she's back, and the other goes on waiting" {
  tab = open_example()
  tab.click("Theo")
  fill(tab, "Time back for Theo and Zoe", "1105")
  tab.click("Back in")
  expect tab.texts(css(".verdict-resume li", showing: "Zoe")) == [
    "12:07 pm 32 minutes owed Zoe Start again at 11:05 am. Pause for a supervised lunch, 11:30 to 12:00.",
  ]
  expect tab.texts(css(".verdict-wait .told p")) == ["Theo"]
  expect tab.value("Time back for Theo") == ""

  tab.type("Time back for Theo", "1114")
  tab.press("enter")
  expect tab.texts(css(".verdict-makeup li", showing: "Theo"))
    == ["32 min The same form Theo Kept out for too long."]
  expect tab.texts(css("h1")) == ["19 can resume and 5 need a makeup."]
}

test "a class that's all locked out comes back a few at a time" {
  var answers = locked_out_class(at(10, 25))
  edits.add_pupils(edit answers, ["Ed"])
  tab = open_with(answers, "/?plan=steps")
  expect tab.texts(css(".told p")) == ["The whole class"]
  tab.click("Clear")
  expect tab.is_disabled("Back in")
  tab.click("Ada")
  fill(tab, "Time back for Ada, Ben, Cy and 2 more", "1023")
  tab.click("Back in")
  fill(tab, "Time back for Ben, Cy, Di and Ed", "1030")
  tab.click("Back in")
  expect tab.texts(css(".outcome-card li")) == [
    "11:03 am 38 minutes owed Ada",
    "11:10 am 40 minutes owed Ben, Cy, Di and Ed Start again at 10:30 am.",
  ]
}

test "a return that's missing or impossible is refused, and the plan stays" {
  tab = open_example()
  tab.click("Back in")
  fill(tab, "Time back for Theo and Zoe", "1005")
  tab.click("Back in")
  expect tab.is_visible("Network failure at 10:28 am: 10:05 am is before it began.")
  expect tab.texts(css(".verdict-wait .told p")) == ["Theo and Zoe"] and tab.is_disabled("Undo")
}

test "stopped pupils keep their minutes as the time moves on, and finishing times stay put" {
  tab = open_example()
  tab.click("Stop at 10:55 am")
  fill(tab, "As of", "1110")
  expect makeup_minutes(tab) == ["18 min", "18 min", "29 min"]
  expect tab.texts(css(".verdict-resume .figure")) == [
    "11:13 am 3 minutes owed",
    "11:19 am 9 minutes owed",
    "11:24 am 14 minutes owed",
    "12:13 pm 33 minutes owed",
  ]
}

test "moving the time on asks whether the makeups were stopped" {
  tab = open_example()
  fill(tab, "As of", "1100")
  tab.click("Cancel")
  expect tab.value("As of") == "10:55 am"
  fill(tab, "As of", "1100")
  tab.click("They kept working")
  expect makeup_minutes(tab) == ["13 min", "13 min", "24 min"]
  tab.click("Undo")
  fill(tab, "As of", "1100")
  tab.click("I stopped them")
  expect makeup_minutes(tab) == ["18 min", "18 min", "29 min"] and tab.value("As of") == "11:00 am"
}

test "one minute, and one pupil whose clock is running, are enough to ask about a stop" {
  var room = example.room_12()
  edits.say_nobody_left(edit room)
  room.discussed = :nobody
  tab = open_with(room, "/?plan=steps")
  expect not tab.is_visible("Their clocks aren't running.") and tab.is_visible("Stop at 10:55 am")
  fill(tab, "As of", "1056")
  tab.click("I stopped them")
  expect makeup_minutes(tab) == ["29 min"] and tab.is_visible("Their clocks aren't running.")
}

test "taking the time from the clock asks whether the makeups were stopped" {
  tab = open_example()
  clock_shows = time.time_of_day(Clock.now())
  wait(1m * (at(11, 5) - at(clock_shows.hour, clock_shows.minute)))
  tab.click("Use the clock")
  tab.click("I stopped them")
  expect makeup_minutes(tab) == ["18 min", "18 min", "29 min"] and tab.value("As of") == "11:05 am"
}

test "the time can't be moved to before something happened" {
  tab = open_example()
  fill(tab, "As of", "1034")
  expect tab.is_visible("Device failure at 10:36 am: that's later than the time now, 10:34 am.")
  expect tab.value("As of") == "10:55 am"
}

// Another tab saves Zoe's return, and this one isn't told, as if it had been frozen.
fn bring_zoe_back_unheard(tab: BrowserTab) {
  var room = json.decode<Incident>(tab.stored(:local, "incident") else "")
  back_in(edit room, "Zoe", at(10, 54))
  tab.store(:local, "incident", json.encode(room), is_heard: false)
}

test "an update keeps what another tab has saved, even before this one hears of it" {
  tab = open_example()
  bring_zoe_back_unheard(tab)
  tab.click("Stop at 10:55 am")
  tab.reload()
  expect tab.texts(css(".verdict-wait .told p")) == ["Theo"]
  expect tab.is_visible("Their clocks aren't running.")
}

test "a new setting keeps what another tab has saved, and Undo takes back only the setting" {
  tab = open_example()
  tab.click("Stop at 10:55 am")
  bring_zoe_back_unheard(tab)
  tab.click("Policy")
  tab.type("Most minutes that may be lost", "50")
  tab.click("Done")
  expect tab.texts(css(".verdict-wait .told"))
    == ["Theo Any later than 11:18 am, and it's a makeup."]
  tab.click("Undo")
  expect tab.texts(css(".verdict-wait .told"))
    == ["Theo Any later than 11:13 am, and it's a makeup."]
  expect tab.is_disabled("Undo")
}

test "Undo doesn't erase what another tab has saved, even before this one hears of it" {
  tab = open_example()
  tab.click("Stop at 10:55 am")
  bring_zoe_back_unheard(tab)
  tab.click("Undo")
  expect tab.texts(css(".verdict-wait .told p")) == ["Theo"] and tab.is_disabled("Undo")
}

test "two pupils who left together and come back together stay in one group" {
  var answers = quiet_class(at(10, 30))
  interrupt(edit answers, :left_with_adult, at(10, 10), only(answers, ["Ada", "Ben"]), :still_out)
  interrupt(edit answers, :network, at(10, 20), :everyone, :at(at(10, 25)))
  tab = open_with(answers, "/?plan=steps")
  fill(tab, "Time back for Ada and Ben", "1028")
  tab.click("Back in")
  expect tab.texts(css(".names")) == ["Cy and Di", "Ada and Ben"]
}

test "Undo on a question shows the plan whose return it takes back" {
  tab = open_example()
  fill(tab, "Time back for Theo and Zoe", "1055")
  tab.click("Back in")
  tab.click("Change answers")
  tab.click("Undo")
  expect tab.texts(css(".verdict-wait .told p")) == ["Theo and Zoe"]
}

test "minutes under a stop are shown apart from lost ones, in the chart, workings and table" {
  set_time_limit(120s)
  tab = open_example()
  tab.resize(1280, 1600)
  tab.click("Stop at 10:55 am")
  fill(tab, "As of", "230")
  expect tab.attribute(css("details:nth-of-type(1) .track"), "aria-label")
    == "Worked: 28 minutes. Lost: 13 minutes. Worked: 14 minutes. Stopped: 35 minutes. Lunch: 30 minutes. Stopped: 150 minutes. Owed at a makeup: 18 minutes"
  expect tab.texts(css(".legend li")).has("Stopped")
  tab.click(css("summary", showing: "Caleb"))
  expect tab.texts(css(".workings li"))[3..6] == [
    "Lost 13 minutes.",
    "Stopped for 185 minutes, which makes 198 toward the limit.",
    "Worked 42 minutes, which leaves 60 − 42 = 18 minutes owed.",
  ]

  tab.click("Every pupil")
  expect tab.texts(css("thead th"))
    == ["Pupil", "Worked", "Owed", "Allowance", "Lost", "Stopped", "Outcome", "Details"]
  expect ["Caleb", "Lily", "Theo"].flat_map(name => tab.texts(css("tbody tr", showing: name))) == [
    "Caleb 42 18 60 13 185 Makeup Discussed the questions",
    "Lily 31 29 60 24 20 Makeup Not enough time left today",
    "Theo 28 32 60 212 0 Makeup Not enough time left today",
  ]
}

fn hand_in(tab: BrowserTab, names: [Str], typed: Str) {
  for name in names { pick(tab, "Pupils who handed in", name) }
  fill(tab, "Time handed in", typed)
  tab.click("Handed in")
}

test "a hand-in asks before it takes a pupil off the makeup list, and Undo takes it back" {
  set_time_limit(120s)
  tab = open_example()
  saved = tab.stored(:local, "incident")
  hand_in(tab, ["Lily"], "1055")
  expect tab.texts(css("dialog p")) == ["Lily would give up a makeup of 29 minutes."]
  tab.click("Cancel")
  expect tab.stored(:local, "incident") == saved and tab.is_disabled("Undo")

  tab.click("Handed in")
  tab.click("Record the hand-in")
  tab.click("Every pupil")
  expect rows_of(tab, ["Lily"]) == ["Lily 31 29 waived 60 24 Finished Handed in at 10:55 am"]
  tab.click("Change answers")
  tab.click("Handed in")
  expect tab.value("Time that Lily handed in") == "10:55 am"
  expect tab.attribute("Nobody", "aria-pressed") == "false"
  tab.click("Undo")
  expect tab.stored(:local, "incident") == saved
  expect makeup_minutes(tab) == ["18 min", "18 min", "29 min"]
}

test "a hand-in asks only about those on the makeup list, and gives all that an earlier time waives" {
  set_time_limit(120s)
  tab = open_example()
  hand_in(tab, ["Ben", "Caleb"], "1050")
  expect tab.texts(css("dialog p"))
    == ["Caleb would give up a makeup of 18 minutes, and waive 23 in all."]
  tab.click("Record the hand-in")
  hand_in(tab, ["Ivy"], "1054")
  expect tab.count(css("dialog")) == 0 and tab.value("Time handed in") == ""

  // Nobody hands in twice.
  tab.type("Pupils who handed in", "en")
  expect tab.texts(role(:option)) == ["Elena", "Wren"]
  tab.press("escape")

  tab.click("Every pupil")
  expect rows_of(tab, ["Ben", "Caleb", "Ivy"]) == [
    "Ben 37 23 waived 60 13 Finished Handed in at 10:50 am",
    "Caleb 37 23 waived 60 13 Finished Handed in at 10:50 am. The coordinator has to review this test.",
    "Ivy 54 6 waived 60 0 Finished Handed in at 10:54 am",
  ]
}

test "an impossible hand-in is refused without asking, and the plan stays" {
  tab = open_example()
  hand_in(tab, ["Lily"], "1056")
  expect tab.is_visible("Lily handed in at 10:56 am: that's later than the time now, 10:55 am.")
  expect tab.count(css("dialog")) == 0 and tab.is_disabled("Undo")
}

test "a hand-in asks again if another tab puts more at stake while it's asking" {
  set_time_limit(120s)
  tab = open_example()
  hand_in(tab, ["Ben", "Lily"], "1055")
  var room = example.room_12()
  room.discussed = only(room, ["Ben"])
  tab.store(:local, "incident", json.encode(room), is_heard: false)
  tab.click("Record the hand-in")
  expect tab.texts(css("dialog p"))
    == ["Ben would give up a makeup of 18 minutes. Lily would give up a makeup of 29 minutes."]
  tab.click("Cancel")
  expect tab.stored(:local, "incident") == json.encode(room)
}

test "a return that's recorded on the plan earns time to settle, which the deadline leaves" {
  var room = example.room_12()
  room.policy.minutes_to_settle = 3
  tab = open_with(room, "/?plan=steps")
  expect tab.texts(css(".verdict-wait .figure")) == ["by 11:10 32 minutes owed"]
  tab.click("Theo")
  fill(tab, "Time back for Theo and Zoe", "1055")
  tab.click("Back in")
  expect tab.texts(css(".verdict-resume li", showing: "Zoe"))
    == ["11:30 am 32 minutes owed Zoe Start again at 10:58 am."]
  fill(tab, "Time back for Theo", "1111")
  tab.click("Back in")
  expect tab.texts(css(".verdict-makeup li", showing: "Theo"))
    == ["32 min The same form Theo Kept out for too long."]
}

test "a pupil who hands in while she's settling has lost only the minutes before it" {
  tab = open_with(settling_class(), "/?plan=steps")
  pick(tab, "Pupils who handed in", "Ada")
  fill(tab, "Time handed in", "1031")
  tab.click("Handed in")
  tab.click("Every pupil")
  expect rows_of(tab, ["Ada"]) == ["Ada 20 40 waived 60 11 Finished Handed in at 10:31 am"]
}

// Di was absent when the network failed for everyone, and the others were back in at 10:30. It's
// 10:45, and the class list is showing.
fn open_after_the_outage() -> BrowserTab {
  var answers = locked_out_class(at(10, 25))
  mark(edit answers, "Di", :absent)
  tab = open_with(answers, "/?plan=steps")
  fill(tab, "Time back for Ada, Ben and Cy", "1030")
  tab.click("Back in")
  fill(tab, "As of", "1045")
  tab.visit("/?ask=pupils")
  tab
}

test "a pupil who begins after the others were recorded as back in works from her start" {
  set_time_limit(120s)
  tab = open_after_the_outage()
  fill(tab, "Late start for Di", "1040")
  tab.click("The plan")
  expect tab.texts(css(".outcome-card li")) == [
    "11:10 am 25 minutes owed Ada, Ben and Cy",
    "12:10 pm 55 minutes owed Di Pause for a supervised lunch, 11:30 to 12:00.",
  ]
  tab.click("Incident note")
  expect tab.is_visible("Network failure at 10:20 am: everyone except Di. Back at 10:30 am.")
}

test "a pupil whose absent mark is just taken off got back in with the others" {
  set_time_limit(120s)
  tab = open_after_the_outage()
  tab.click("Absent: Di")
  tab.click("The plan")
  expect tab.texts(css(".outcome-card li")) == ["11:10 am 25 minutes owed Ada, Ben, Cy and Di"]
}
