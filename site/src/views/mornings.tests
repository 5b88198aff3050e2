// Stories that cross several screens, and several of the rules.
import test_tabs { BrowserTab, css, open_tab }
import ../rules/example
import ./helpers { fill, makeups, open_with, pick, rows_of }

with test_tabs

// What an earlier release saved, after 1025 was typed as the time now and "11;20" as Dara's bus.
const room_12_mid_slip: Str = embed "samples/room_12_mid_slip.json"

test "a question that was put off in an earlier release is asked once both slips are corrected" {
  set_time_limit(120s)
  tab = open_tab("/")
  tab.store(:local, "incident", room_12_mid_slip)
  tab.visit("/?ask=pupils")
  expect tab.value("Bus for Dara") == "11;20"
  tab.click("Time now")
  fill(tab, "The time now", "1125")
  expect tab.count(css("dialog")) == 0
  tab.click("The class")
  fill(tab, "Bus for Dara", "11:20")
  expect tab.texts(css("dialog h2")) == ["Did you stop them at 10:55 am?"]
  expect tab.texts(css("dialog p"))[0].starts_with("Caleb, Dara, Jonah, Lily and Nora will finish")
  tab.click("I stopped them")
  expect makeups(tab)
    == ["Caleb 18", "Dara 29", "Jonah 18", "Lily 29", "Nora 18", "Theo 32", "Zoe 32"]
}

// Takes the sample times, and names the class.
fn start_with(names: Str) -> BrowserTab {
  tab = open_tab("/")
  tab.click("Start the questions")
  tab.click("Next")
  tab.type("Names", names)
  tab.click("Add")
  tab
}

fn click_through(tab: BrowserTab, labels: [Str]) {
  for label in labels { tab.click(label) }
}

test "the incident in README.md gives the plan that it shows" {
  set_time_limit(120s)
  tab = start_with("Ada, Ben, Cy")
  click_through(tab, ["Next", "The network failed"])
  tab.type("Began at", "10:20")
  click_through(tab, ["Next", "Everyone", "Next"])
  tab.type("Time back for Ada, Ben and Cy", "10:30")
  tab.click("Some got back in at a different time")
  pick(tab, "Pupils in group 2", "Cy")
  click_through(tab, ["Still out: group 2", "Next", "Nobody left", "Next"])
  click_through(tab, ["Only some", "Ben", "Next", "Nobody", "Next", "Nobody", "Next"])
  tab.type("The time now", "10:35")
  tab.click("See the plan")
  expect tab.texts(css("h1")) == ["1 can resume, 1 is waiting and 1 needs a makeup."]
  expect tab.texts(css(".verdict-resume li")) == ["11:10 am 35 minutes owed Ada"]
  expect tab.texts(css(".verdict-wait :is(.figure, .told)"))
    == ["by 11:05 40 minutes owed", "Cy Any later than 11:05 am, and it's a makeup."]
  expect tab.texts(css(".verdict-makeup li"))
    == ["35 min A different form Ben Discussed the questions."]
}

// Di is absent, and the network failed at 10:20. Ada was back in at 10:30, and Ben and Cy at 10:35.
// It's 10:45.
fn open_after_two_returns() -> BrowserTab {
  tab = start_with("Ada, Ben, Cy, Di")
  click_through(tab, ["Absent: Di", "Next", "The network failed"])
  fill(tab, "Began at", "1020")
  click_through(tab, ["Next", "Everyone", "Next", "Still out: Ada, Ben and Cy", "Next"])
  click_through(tab, ["Nobody left", "Next", "Nobody", "Next", "Nobody", "Next", "Nobody", "Next"])
  fill(tab, "The time now", "1025")
  click_through(tab, ["See the plan", "Ben", "Cy"])
  fill(tab, "Time back for Ada, Ben and Cy", "1030")
  tab.click("Back in")
  fill(tab, "Time back for Ben and Cy", "1035")
  tab.click("Back in")
  fill(tab, "As of", "1045")
  tab
}

test "a latecomer settles only if she began before the last of the others was back" {
  set_time_limit(120s)
  tab = open_after_two_returns()
  tab.click("Policy")
  fill(tab, "Minutes to settle back in", "3")
  tab.click("Done")
  for (start, row) in [
    ("1033", "Di 7 53 60 5 Resume Finish at 12:08 pm"),
    ("1035", "Di 10 50 60 0 Resume Finish at 12:05 pm"),
  ] {
    tab.visit("/?ask=pupils")
    fill(tab, "Late start for Di", start)
    tab.visit("/?plan=pupils")
    expect rows_of(tab, ["Di"]) == [row]
  }
}

test "an absent pupil's return follows a correction to the last of the others'" {
  set_time_limit(120s)
  tab = open_after_two_returns()
  tab.visit("/?ask=back")
  fill(tab, "Time back for group 3", "1038")
  click_through(tab, ["The class", "Absent: Di", "The plan", "Every pupil"])
  expect rows_of(tab, ["Ada", "Ben", "Cy", "Di"]) == [
    "Ada 35 25 60 10 Resume Finish at 11:10 am",
    "Ben 27 33 60 18 Resume Finish at 11:18 am",
    "Cy 27 33 60 18 Resume Finish at 11:18 am",
    "Di 27 33 60 18 Resume Finish at 11:18 am",
  ]
}

test "a stop is listed after the outages, and a time back for it is asked about" {
  set_time_limit(120s)
  tab = open_with(example.room_12(), "/?plan=steps")
  tab.click("Stop at 10:55 am")
  fill(tab, "As of", "1105")
  tab.click("Change answers")
  expect tab.texts(css("main section h2"))
    == ["Network failure", "Device failure", "Stopped by the proctor"]
  for step in ["Who", "Back in"] {
    tab.click(step)
    expect tab.texts(css("main section h2")) == [
      "Network failure at 10:28 am",
      "Device failure at 10:36 am",
      "Stopped by the proctor at 10:55 am",
    ]
  }

  fill(tab, "Time back for Caleb, Jonah, Lily and Nora", "1100")
  expect tab.texts(css("dialog h2"))
    == ["Did Caleb, Jonah, Lily and Nora go back to work at 11:00 am?"]
  tab.click("Yes")
  expect makeups(tab) == ["Caleb 13", "Jonah 13", "Lily 24", "Nora 13"]
  tab.click("Incident note")
  expect tab.is_visible(
    "Stopped by the proctor at 10:55 am: Caleb, Jonah, Lily and Nora. Back at 11:00 am."
  )
}

test "a stop can be all that happened" {
  set_time_limit(120s)
  tab = start_with("Ada, Ben, Cy, Di")
  click_through(tab, ["Left the room", "Nobody left", "Next", "Nobody", "Next"])
  tab.click("I stopped someone")
  pick(tab, "Pupils in stop 1", "Ada")
  fill(tab, "Time of stop 1", "1020")
  click_through(tab, ["Next", "Nobody", "Next"])
  fill(tab, "The time now", "1030")
  tab.click("See the plan")
  expect tab.texts(css(".verdict-resume li")) == ["11:00 am 30 minutes owed Ben, Cy and Di"]
  expect tab.texts(css(".verdict-wait .figure")) == ["by 11:05 40 minutes owed"]
  expect tab.texts(css(".verdict-wait .told p")) == ["Ada"]
}

test "saying that nobody left takes back a time out that can't be read" {
  tab = open_with(example.room_12(), "/?ask=left")
  fill(tab, "Time out for trip 1", "10;33")
  expect tab.texts(css(".problems li")) == [
    `Out of the room without an adult at 10:33 am: the time out can't be read. Change "10;33" to a time, such as 10:28, or clear it.`,
  ]
  tab.click("Nobody left")
  expect tab.count(css(".problems li")) == 0
  tab.click("The plan")
  expect tab.texts(css(".verdict-resume li", showing: "Jonah"))[0].starts_with("11:13 am")
}

test "keeping the class keeps a bus that can't be read, but not a late start" {
  set_time_limit(120s)
  bus = `Dara's bus can't be read. Change "11;20" to a time, such as 10:28, or clear it.`
  tab = open_with(example.room_12(), "/?ask=pupils")
  fill(tab, "Bus for Dara", "11;20")
  fill(tab, "Late start for Ben", "10;05")
  expect tab.texts(css(".problems li")) == [
    bus,
    `Ben's late start can't be read. Change "10;05" to a time, such as 10:28, or clear it.`,
  ]
  click_through(tab, ["Start over", "Keep the class"])
  expect tab.address() == "/?ask=sitting"
  expect tab.texts(css(".problems li")) == ["{bus} Who is taking it?"]
  expect tab.texts(css(".problems a")) == ["Who is taking it?"]
}

test "a return that can't be read isn't recorded, and only a later As of asks about stops" {
  set_time_limit(120s)
  tab = open_with(example.room_12(), "/?plan=steps")
  fill(tab, "Time back for Theo and Zoe", "10;55")
  tab.click("Back in")
  expect tab.value("Time back for Theo and Zoe") == "10;55"
  expect tab.texts(css(".verdict-wait .told p")) == ["Theo and Zoe"]
  fill(tab, "As of", "1053")
  expect tab.count(css("dialog")) == 0 and tab.value("As of") == "10:53 am"
  fill(tab, "As of", "1055")
  expect tab.texts(css("dialog h2")) == ["Did you stop them at 10:53 am?"]
  tab.click("I stopped them")
  expect makeups(tab) == ["Caleb 20", "Jonah 20", "Lily 31", "Nora 20"]
}
