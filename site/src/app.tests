import json
import test_tabs { BrowserTab, css, open_tab }
import ./rules/edits
import ./rules/example
import ./rules/incident { Incident }
import ./rules/policy
import ./rules/rooms { only }
import ./rules/steps { Step }
import ./views/helpers { fill, open_with, pick }

with test_tabs

test "the first screen draws the example's nine groups" {
  tab = open_tab("/")
  expect tab.texts(css(".lane .count")) == ["2", "10", "1", "3", "2", "2", "2", "1", "1"]
  expect tab.texts(css(".kind-owed b")) == ["5", "18", "24", "29", "35", "13", "17", "15"]
  expect tab.texts(css(".kind-deferred b")) == ["18", "18", "29"]
}

test "an address that names no screen shows the first" {
  tab = open_tab("/?ask=nothing")
  expect tab.is_visible("An example: Room 12")
}

test "a proctor goes from the first screen to a plan for her own class" {
  tab = open_tab("/")
  tab.click("Start the questions")
  for (field, typed) in [
    ("Test began at", "1230"), ("Standard minutes", "45"), ("Buses leave", "2"),
  ] {
    fill(tab, field, typed)
  }

  tab.click("Next")

  tab.type("Names", "Ada, Ben, Cy, Di")
  tab.click("Add")
  tab.type("Allowance for Ben", "25% extra")
  tab.type("Allowance for Di", "Double time")
  tab.click("Next")

  tab.click("The network failed")
  fill(tab, "Began at", "1250")
  tab.click("Next")
  tab.click("Everyone")
  tab.click("Next")
  fill(tab, "Time back for Ada, Ben, Cy and Di", "1")
  tab.click("Next")

  // Cy's trip overlaps the outage by five minutes, and outlasts it by four.
  tab.click("Someone left")
  tab.click("With an adult")
  pick(tab, "Pupils on trip 1", "Cy")
  fill(tab, "Time out for trip 1", "1255")
  fill(tab, "Time back for trip 1", "104")
  tab.click("Next")
  for _ in [Step.talk, Step.stopped, Step.handed_in] {
    tab.click("Nobody")
    tab.click("Next")
  }

  tab.type("The time now", "105")
  tab.click("See the plan")

  tab.reload()
  expect tab.texts(css(".outcome-card li")) == [
    "1:25 pm 20 minutes owed Ada",
    "1:29 pm 24 minutes owed Cy",
    "1:37 pm 32 minutes owed Ben",
    "65 min The same form Di Not enough time left today.",
  ]
}

fn every_screen() -> List<Text> {
  ["/"] + Step.all.map(step => "/?ask={step.name}") + Part.all.map(part => "/?plan={part.name}")
}

test "every screen fits a small phone" {
  set_time_limit(120s)
  tab = open_with(example.room_12(), "/")
  tab.resize(360, 740)
  for address in every_screen() {
    tab.visit(address)
    expect tab.count(css("h1")) == 1 and not tab.overflows_horizontally(css("html"))
  }
}

test "the questions are in one row on a laptop and a phone" {
  set_time_limit(120s)
  tab = open_with(example.room_12(), "/?ask=what")
  for width in [360, 390, 450, 1024, 1216, 1280] {
    tab.resize(width, 740)
    links = tab.bounding_boxes(css("nav a"))
    expect links.size == 11 and links.all(link => link.y == links[0].y)
    expect tab.is_visible(css("nav .name", text: "Handed in")) == (width >= 1216)
  }
}

test "a new question starts at its top, with the focus on its heading" {
  tab = open_with(example.room_12(), "/?ask=who")
  tab.resize(390, 600)
  tab.click("Next")
  expect tab.is_focused(css("h1")) and tab.bounding_box(css(".home")).y >= 0.0
}

test "damaged answers give a blank guide, and not a broken one" {
  tab = open_tab("/")
  tab.store(:local, "incident", `{"now": 99999}`)
  tab.visit("/?plan=steps")
  expect tab.is_visible("The plan needs a few more answers")
  expect tab.is_visible(
    "The answers that were saved in this browser couldn't be read, so the guide is blank."
  )
}

test "clicking and typing at random breaks nothing" {
  set_time_limit(120s)
  for address in [
    "/?ask=what", "/?ask=back", "/?ask=left", "/?ask=stopped", "/?ask=handed_in", "/?plan=steps",
  ] {
    tab = open_with(example.room_12(), address)
    tab.run_random_steps(25)
    tab.close()
  }
}

test "the plan opens, and takes a return, after the network has failed" {
  tab = open_with(example.room_12(), "/?plan=steps")
  tab.set_network(:offline)
  tab.reload()
  fill(tab, "Time back for Theo and Zoe", "1055")
  tab.click("Back in")
  expect tab.texts(css("h1")) == ["20 can resume and 4 need a makeup."]
}

// Types in a field of each kind and doesn't leave it. `leave` gives a tab that's open afterward.
fn expect_typing_is_kept(leave: fn(BrowserTab) -> BrowserTab) {
  var tab = open_with(example.room_12(), "/?ask=talk")
  for (screen, field, typed, saved) in [
    ("The test", "Room", "Library", `"room":"Library"`),
    ("The test", "Standard minutes", "75", `"length":75`),
    ("The class", "Names", "Ed\nFlo", `"name":"Flo"`),
    ("The class", "Bus for Ben", "130", `"own_bus":810`),
    ("The plan", "Your remarks", "Called.", `"remarks":"Called."`),
  ] {
    tab.click("Talked")
    tab.click(screen)
    if screen == "The plan" { tab.click("Incident note") }
    tab.type(field, typed)
    tab = leave(tab)
    expect (tab.stored(:local, "incident") else "").contains(saved)
  }
}

test "what's being typed is kept by a reload" {
  set_time_limit(120s)
  expect_typing_is_kept(tab => {
    tab.reload()
    tab
  })
}

test "what's being typed is kept by Back" {
  set_time_limit(120s)
  expect_typing_is_kept(tab => {
    tab.back()
    tab
  })
}

test "what's being typed is kept by closing the tab" {
  set_time_limit(120s)
  expect_typing_is_kept(tab => {
    tab.close()
    open_tab("/?ask=talk")
  })
}

// What's saved after these steps, if another tab saved `newer` just before them.
fn saved_after(
  older: Incident,
  newer: Incident,
  address: Str,
  steps: fn(BrowserTab),
  is_heard: Bool,
) -> Text? {
  tab = open_with(older, address)
  tab.store(:local, "incident", json.encode(newer), is_heard: is_heard)
  steps(tab)
  saved = tab.stored(:local, "incident")
  tab.close()
  saved
}

fn expect_hearing_changes_nothing(
  older: Incident,
  newer: Incident,
  address: Str,
  steps: fn(BrowserTab),
) {
  expect saved_after(older, newer, address, steps, false)
    == saved_after(older, newer, address, steps, true)
}

test "a command does the same whether or not its tab has heard what another has saved" {
  set_time_limit(120s)
  room = example.room_12()
  var quiet = copy room
  edits.say_nobody_left(edit quiet)
  quiet.discussed = :nobody
  quiet.pupils.retain(pupil => pupil.name != "Lily")
  strict = Incident { policy: policy.Policy { most_minutes_lost: 20 } }

  expect_hearing_changes_nothing(Incident {}, strict, "/", tab => tab.click("Start the questions"))
  expect_hearing_changes_nothing(Incident {}, quiet, "/", tab => tab.click("Explore the example"))
  expect_hearing_changes_nothing(quiet, room, "/?ask=talk", tab => {
    tab.click("Start over")
    tab.click("Keep the class")
  })

  // Only in `room` is there anyone to ask about when the time moves on.
  expect_hearing_changes_nothing(quiet, room, "/?ask=now", tab => fill(tab, "The time now", "1110"))
  expect_hearing_changes_nothing(quiet, room, "/?plan=note", tab => fill(tab, "As of", "1110"))
  var one_talker = copy quiet
  one_talker.discussed = only(quiet, ["Aisha"])
  expect_hearing_changes_nothing(
    one_talker,
    room,
    "/?plan=steps",
    tab => tab.click("Stop at 10:55 am"),
  )
}

test "Undo goes back to the screen of the change, from any other" {
  set_time_limit(120s)
  tab = open_with(example.room_12(), "/?plan=steps")
  screens = ["/?ask=talk", "/?plan=steps", "/?plan=note"]
  for changed_on in screens {
    for undone_on in screens {
      go_to(tab, changed_on)
      tab.click("Policy")
      tab.click("Pupils may pause for lunch")
      tab.click("Done")
      go_to(tab, undone_on)
      tab.click("Undo")
      expect tab.address() == changed_on and tab.is_disabled("Undo")
    }
  }
}

// Follows links, since loading the page would end its history.
fn go_to(tab: BrowserTab, address: Str) {
  if tab.address().contains("plan=") { tab.click("Change answers") }
  tab.click(if address == "/?ask=talk" { "Talked" } else { "The plan" })
  if address == "/?plan=note" { tab.click("Incident note") }
}

test "every part of the plan is printed with its room and time, once" {
  set_time_limit(120s)
  tab = open_with(example.room_12(), "/?plan=steps")
  for part in Part.all {
    tab.click(part.label)
    tab.set_printing(true)
    expect tab.texts(css("p", showing: "(as of")) == ["Grade 6 reading, Room 12 (as of 10:55 am)"]
    tab.set_printing(false)
    expect not tab.is_visible("Grade 6 reading, Room 12 (as of 10:55 am)")
  }
}

test "pupils who were stopped before the time was first given keep their makeups" {
  set_time_limit(120s)
  tab = open_with(Incident { ..example.room_12(), nobody_stopped: false, now: none }, "/?ask=talk")
  tab.click("Next")
  expect tab.texts(css("h1")) == ["Did you stop anyone's test?"]
  tab.click("I stopped someone")
  pick(tab, "Pupils in stop 1", "Caleb")
  pick(tab, "Pupils in stop 1", "Nora")
  fill(tab, "Time of stop 1", "1045")
  tab.click("I stopped someone at another time")
  pick(tab, "Pupils in stop 2", "Jonah")
  fill(tab, "Time of stop 2", "1038")
  tab.click("Next")
  tab.click("Next")
  tab.type("The time now", "1120")
  tab.click("See the plan")

  expect tab.texts(css(".outcome-card.verdict-makeup li", showing: "A different form")) == [
    "28 min A different form Caleb and Nora Discussed the questions.",
    "32 min A different form Jonah Left the room without an adult.",
  ]
  expect tab.texts(css(".outcome-card.verdict-finished li", showing: "Aisha"))
    == ["11:13 am Nothing owed Aisha, Ben, Elena, Finn, Grace, Priya, Quinn, Rosa, Uma and Wren"]
  expect tab.texts(css(".outcome-card.verdict-resume li", showing: "Dara"))
    == ["11:24 am 4 minutes owed Dara, Kofi and Sam"]
}
