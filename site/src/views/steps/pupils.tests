import test_tabs { css, open_tab, role }
import ../../rules/clock { at }
import ../../rules/edits
import ../../rules/example
import ../../rules/incident { Incident }
import ../../rules/rooms { Mark, interrupt, room_12_where, stop }
import ../helpers { fill, open_with, pick, refusals, rows_of }

with test_tabs

test "the class starts as one group, and splits by allowance and by bus" {
  tab = open_tab("/?ask=pupils")
  tab.type("Names", "Ada, Ben, Cy, Di")
  tab.click("Add")
  expect tab.is_visible("4 pupils, all in one group.")
  tab.type("Allowance for Ben", "Double time")
  tab.type("Bus for Di", "1:30")
  tab.press("tab")
  expect tab.is_visible("4 pupils, in 3 groups whose answers differ.")
  expect tab.texts(css(".names")) == ["Ada and Cy", "Ben", "Di"]
  expect tab.texts(css(".label small")) == ["Double time", "Bus at 1:30 pm"]
  tab.type("Bus for Di", "")
  tab.press("tab")
  expect tab.texts(css(".names")) == ["Ada, Cy and Di", "Ben"]
}

test "names that were typed but not added aren't lost by leaving" {
  tab = open_tab("/?ask=pupils")
  tab.type("Names", "Ada\nBen")
  tab.click("What happened")
  expect tab.texts(css(".names")) == ["Ada and Ben"]
}

test "seats can be numbered, renamed and removed, but a name can't be blank" {
  tab = open_tab("/?ask=pupils")
  tab.type("Number of seats", "3")
  tab.click("Add numbered seats")
  tab.type("Name of Seat 1", "Ada")
  tab.type("Name of Seat 3", " ")
  tab.click("Remove Seat 2")
  expect tab.texts(css(".names")) == ["Ada and Seat 3"]
  expect tab.value("Name of Seat 3") == "Seat 3"
  tab.click("Undo")
  expect tab.texts(css(".names")) == ["Ada, Seat 2 and Seat 3"]
}

test "an empty class doesn't go on" {
  tab = open_tab("/?ask=pupils")
  tab.click("Next")
  expect tab.texts(css(".problems li")) == ["Add at least one pupil."]
}

test "too many seats don't turn into a class of 24" {
  tab = open_tab("/?ask=pupils")
  tab.type("Number of seats", "300")
  tab.click("Add numbered seats")
  expect tab.count(css(".names")) == 0
  expect tab.texts(css("form [role=status]")) == ["Enter from 1 to 200 seats."]
}

test "the class has just the number of seats that was typed, or isn't made" {
  set_time_limit(120s)
  tab = open_tab("/?ask=pupils")
  for is_by_key in [false, true] {
    for typed in ["", "0", "1", "30", "3o", "-4", "2.5", "200", "201"] {
      tab.type("Number of seats", typed)
      if is_by_key { tab.press("enter") } else { tab.click("Add numbered seats") }
      is_valid = typed is "1" | "30" | "200"
      expect tab.texts(css(".count")) == if is_valid { [typed] } else { [] }
      if is_valid { tab.click("Undo") }
    }
  }
}

fn without(names: [Str]) -> Incident { room_12_where(names.map(name => (name, Mark.absent))) }

test "absent pupils need a makeup of their whole allowance, and get no slip or stop" {
  set_time_limit(120s)
  tab = open_with(example.room_12(), "/?ask=pupils")
  tab.resize(1280, 1600)
  tab.click("Absent: Ben")
  tab.click("Absent: Hana")
  tab.click("The plan")
  expect tab.texts(css("h1")) == ["16 can resume, 2 are waiting and 6 need a makeup."]
  expect tab.texts(css(".outcome-card li", showing: "Absent"))
    == ["60 min The same form Ben Absent.", "90 min The same form Hana Absent."]
  expect tab.texts(css(".lane .label", showing: "Absent"))
    == ["Ben Absent", "Hana Absent 50% extra"]
  tab.click(css("summary", showing: "Ben"))
  expect tab.texts(css(".workings li")) == [
    "Allowed 60 minutes, but was absent.",
    "Worked 0 minutes, which leaves 60 − 0 = 60 minutes owed.",
    "Absent, so the whole test is given at a makeup, on the same form.",
  ]

  tab.click("Stop at 10:55 am")
  tab.click("Every pupil")
  expect rows_of(tab, ["Ben", "Hana"])
    == ["Ben 0 60 60 0 Makeup Absent", "Hana 0 90 90 0 Makeup Absent"]
  tab.click("Makeup list")
  expect rows_of(tab, ["Ben", "Hana"])
    == ["Ben 60 The same form Absent", "Hana 90 The same form Absent"]
  tab.click("Desk slips")
  expect tab.texts(css("li .name")) == example.names.filter(name => name is not "Ben" | "Hana")

  tab.click("Incident note")
  note = tab.texts(css("article p"))
  expect note[3..5]
    == ["22 pupils began at 10:00 am, with a standard time of 60 minutes.", "Absent: Ben and Hana."]
  expect note.any(
    line => line.starts_with(
      "Network failure at 10:28 am: everyone except Ivy and Omar. Back at 10:41 am: Aisha, Caleb,"
    )
  )
  expect note.has("Stopped by the proctor at 10:55 am: Caleb, Jonah, Lily and Nora.")
}

test "taking the marks off brings back the usual plan, though other answers were changed meanwhile" {
  set_time_limit(120s)
  tab = open_with(example.room_12(), "/?plan=steps")
  usual = tab.texts(css(".outcome-card li"))
  tab.visit("/?ask=pupils")
  for name in ["Ben", "Dara", "Hana"] { tab.click("Absent: {name}") }
  tab.click("Who")
  expect tab.texts(css(".tally .muted")) == ["19 of 21 chosen", "1 of 21 chosen"]
  for _ in 0..2 {
    tab.click(css("section:first-of-type .seats label", text: "Aisha"))
  }

  tab.click("Back in")
  expect tab.texts(css(".chip")) == ["Kofi ×", "Lily ×", "Sam ×", "Theo ×", "Zoe ×"]
  pick(tab, "Pupils in group 3", "Kofi")
  pick(tab, "Pupils in group 2", "Kofi")
  tab.click("The class")
  for name in ["Ben", "Dara", "Hana"] { tab.click("Absent: {name}") }
  tab.click("The plan")
  expect tab.texts(css(".outcome-card li")) == usual
}

test "an absent pupil isn't offered, unless she has to be taken off an answer" {
  set_time_limit(120s)
  var room = without(["Ben", "Caleb"])
  stop(edit room, ["Lily"], at(10, 55))
  tab = open_with(room, "/?ask=talk")
  expect tab.texts(css(".seats label")) == example.names.filter(name => name != "Ben")
  tab.click("Caleb")
  expect tab.count(css(".seats label")) == 22
  for (step, field) in [("Left the room", "Pupils on trip 1"), ("Stopped", "Pupils in stop 1")] {
    tab.click(step)
    tab.type(field, "en")
    expect tab.texts(role(:option)) == ["Elena", "Wren"]
    tab.press("escape")
  }

  tab.click("The plan")
  expect tab.texts(css("h1")) == ["17 can resume, 2 are waiting and 5 need a makeup."]
}

test "there's no plan if an absent pupil talked, left or was stopped, or if everyone is absent" {
  set_time_limit(120s)
  expect refusals(without(["Caleb"])) == [
    "Did anyone discuss the questions? Caleb is marked absent, and so can't have discussed the questions.",
  ]
  expect refusals(without(["Jonah"]))
    == ["Did anyone leave the room? Jonah is marked absent, and so can't have left the room."]
  var room = without(["Ben", "Lily"])
  stop(edit room, ["Ben", "Lily"], at(10, 55))
  expect refusals(room) == [
    "Did you stop anyone's test? Ben and Lily are marked absent, and so can't have been stopped.",
  ]
  expect refusals(without(example.names.map(name => name[..])))[0]
    == "Who is taking it? Everyone is marked absent, so nobody took the test."
}

test "the whole class means those present, and an outage may touch nobody" {
  var room = without(["Mateo"])
  edits.say_nobody_left(edit room)
  room.discussed = :everyone
  room.interruptions.retain(each => each.cause != :network)
  interrupt(edit room, :network, at(10, 28), :everyone, :at(at(11, 0)))
  for edit pupil in room.pupils { pupil.extra = :standard }
  tab = open_with(room, "/?plan=steps")
  expect tab.texts(css(".outcome-card li")) == [
    "32 min A different form The whole class Discussed the questions.",
    "60 min The same form Mateo Absent.",
  ]
  expect tab.texts(css(".due-back p"))[0].starts_with("23 pupils are due back")
  tab.click("Incident note")
  note = tab.texts(css("article p"))
  expect note.has("Network failure at 10:28 am: the whole class. Due back at 11:00 am.")
  expect note.has("Device failure at 10:36 am: nobody's test was affected.")
  expect note.has("Discussed the questions: the whole class.")
}

test "late starts are on the plan, the chart, the workings and the note" {
  set_time_limit(120s)
  tab = open_with(example.room_12(), "/?ask=pupils")
  tab.resize(1280, 1600)
  for (name, start) in [("Elena", "1010"), ("Finn", "1035"), ("Grace", "1050"), ("Theo", "1050")] {
    fill(tab, "Late start for {name}", start)
  }

  tab.click("The plan")
  expect tab.texts(css(".lane .label", showing: "Began")) == [
    "Elena Began at 10:10 am",
    "Finn Began at 10:35 am",
    "Grace Began at 10:50 am",
    "Theo Began at 10:50 am",
  ]
  tab.click(css("summary", showing: "Grace"))
  expect tab.texts(css(".workings li"))[..2] == [
    "Allowed 60 minutes, from a late start at 10:50 am.",
    "Worked 5 minutes, which leaves 60 − 5 = 55 minutes owed.",
  ]

  tab.click("Every pupil")
  expect rows_of(tab, ["Elena", "Finn", "Grace", "Theo"]) == [
    "Elena 32 28 60 13 Resume Finish at 11:23 am",
    "Finn 14 46 60 6 Resume Finish at 12:11 pm",
    "Grace 5 55 60 0 Resume Finish at 12:20 pm",
    "Theo 0 60 60 5 Wait Must be back by 12:05 pm",
  ]

  tab.click("Incident note")
  note = tab.texts(css("article p"))
  expect note[3..6] == [
    "24 pupils began, 20 of them at 10:00 am, with a standard time of 60 minutes.",
    "Elena began late, at 10:10 am.",
    "Finn began late, at 10:35 am.",
  ]
  expect note.any(
    line => line.starts_with("Network failure at 10:28 am: everyone except Grace, Ivy and Omar.")
  )
}

test "either mark takes back the other, and keeping the class clears them" {
  set_time_limit(120s)
  tab = open_with(without(["Aisha", "Ben"]), "/?ask=pupils")
  fill(tab, "Late start for Ben", "1005")
  expect not tab.is_checked("Absent: Ben")
  fill(tab, "Late start for Caleb", "1005")
  tab.click("Absent: Caleb")
  expect tab.value("Late start for Caleb") == ""
  tab.click("Start over")
  tab.click("Keep the class")
  expect tab.texts(css(".label small")) == ["50% extra", "Bus at 11:20 am"]
}
