import test_tabs { css, open_tab }
import ../../rules/clock { at }
import ../../rules/edits
import ../../rules/example
import ../../rules/incident { Incident }
import ../../rules/rooms {
  caused_by, interrupt, named, only, quiet_class, room_12_where, settling_class, small_class,
  split_off,
}
import ../../rules/rooms {
  caused_by, interrupt, named, only, quiet_class, room_12_where, settling_class, small_class,
  split_off,
}
import ../helpers { fill, open_with, rows_of }

with test_tabs

test "Room 12's plan gives each pupil's time, as worked by hand" {
  tab = open_tab("/")
  tab.click("Explore the example")
  expect tab.texts(css("h1")) == ["18 can resume, 2 are waiting and 4 need a makeup."]
  expect tab.texts(css(".outcome-card .verdict")) == ["18 pupils", "2 pupils", "4 pupils"]
  expect tab.texts(css(".outcome-card.verdict-resume li")) == [
    "11:00 am 5 minutes owed Ivy and Omar",
    "11:13 am 18 minutes owed Aisha, Ben, Elena, Finn, Grace, Priya, Quinn, Rosa, Uma and Wren",
    "11:19 am 24 minutes owed Mateo",
    "11:24 am 29 minutes owed Dara, Kofi and Sam",
    "12:13 pm 48 minutes owed Hana and Victor Pause for a supervised lunch, 11:30 to 12:00.",
  ]
  expect tab.texts(css(".verdict-wait .figure")) == ["by 11:13 32 minutes owed"]
  expect tab.texts(css(".verdict-wait .told"))
    == ["Theo and Zoe Any later than 11:13 am, and it's a makeup."]
  expect tab.texts(css(".outcome-card.verdict-makeup li")) == [
    "18 min A different form Caleb and Nora Discussed the questions.",
    "18 min A different form Jonah Left the room without an adult.",
    "29 min The same form Lily Not enough time left today.",
  ]
}

test "the chart draws each stretch to scale, and opens a group's workings" {
  tab = open_with(example.room_12(), "/?plan=steps")
  mateo = "details:nth-of-type(3)"
  expect tab.texts(css("{mateo} .stretch")) == ["28", "19", "8", "24"]
  expect tab.texts(css("{mateo} .headline")) == ["Finish at 11:19 am"]

  // The axis runs from 10:00 to 12:20, which is 140 minutes.
  track = tab.bounding_box(css("{mateo} .track"))
  minute = track.width / 140.0
  lost = tab.bounding_box(css("{mateo} .kind-lost"))
  expect (lost.x - track.x - 28.0 * minute).abs() < 1.0 and (lost.width - 19.0 * minute).abs() < 1.0
  expect (tab.bounding_box(css(".now")).x - track.x - 55.0 * minute).abs() < 2.0
  expect (tab.bounding_box(css(".must-leave")).x + 2.0 - track.x - 75.0 * minute).abs() < 1.0

  expect (tab.bounding_box(css(".tick", showing: "11:30")).x - track.x - 90.0 * minute).abs() < 1.0

  overlap = "Lost 19 minutes, and not 24, since time that overlaps is counted once."
  expect not tab.is_visible(overlap)
  tab.click(css("{mateo} summary"))
  expect tab.is_visible(overlap)
}

test "a pupil who finished after talking is sent for review" {
  var room = example.room_12()
  room.now = at(11, 15)
  tab = open_with(room, "/?plan=steps")
  expect tab.texts(css(".outcome-card.verdict-finished li")) == [
    "11:00 am Nothing owed Ivy and Omar",
    "11:13 am Nothing owed Aisha, Ben, Elena, Finn, Grace, Priya, Quinn, Rosa, Uma and Wren",
    "11:13 am Nothing owed Caleb, Jonah and Nora The coordinator has to review this test.",
  ]
}

test "there's no plan while a question is open" {
  tab = open_with(small_class(), "/?plan=steps")
  expect tab.count(css(".outcome-card")) == 0
  expect tab.texts(css("main li a")) == [
    "What happened?",
    "Did anyone leave the room?",
    "Did anyone discuss the questions?",
    "Did you stop anyone's test?",
    "Did anyone hand in early?",
    "What time is it now?",
  ]
}

test "a time isn't given to the whole class if one pupil has another" {
  var answers = quiet_class(at(10, 15))
  interrupt(edit answers, :alarm, at(10, 5), :everyone, :at(at(10, 15)))
  edits.add_pupils(edit answers, ["Ed", "Flo"])
  named(edit answers, "Flo").extra = :quarter
  expect open_with(answers, "/?plan=steps").texts(css(".outcome-card li"))
    == ["11:10 am 55 minutes owed Ada, Ben, Cy, Di and Ed", "11:25 am 70 minutes owed Flo"]
}

test "a pupil who may still be waiting at lunch is told that it's supervised" {
  var answers = quiet_class(at(11, 20))
  interrupt(edit answers, :device, at(10, 55), only(answers, ["Ada"]), :still_out)
  expect open_with(answers, "/?plan=steps").texts(css(".verdict-wait .told")) == [
    "Ada Any later than 12:10 pm, and it's a makeup. If still out, go to a supervised lunch, 11:30 to 12:00.",
  ]
}

test "printed finishing times say which room and time they're for" {
  tab = open_with(example.room_12(), "/?plan=steps")
  tab.set_printing(true)
  expect tab.is_visible("Grade 6 reading, Room 12 (as of 10:55 am)")
}

// Room 12 at 12:40, after one outage from 10:28. Hana was back at 10:58, and the rest at `back`.
fn long_outage(back: clock.Minute) -> Incident {
  var room = Incident {
    ..example.room_12(),
    interruptions: [],
    nobody_left: true,
    discussed: :nobody,
    now: at(12, 40),
  }

  interrupt(edit room, :network, at(10, 28), :everyone, :at(back))
  split_off(edit room, ["Hana"], :at(at(10, 58)))
  room
}

const back_late = "Aisha, Ben, Caleb, Dara, Elena, Finn, Grace, Ivy, Jonah, Kofi, Mateo, Nora, Omar, Priya, Quinn, Rosa, Sam, Theo, Uma, Wren and Zoe"
const flag = "Lost more than the 45-minute limit. The coordinator has to review this test."

test "a pupil who finished after losing more than the limit is flagged, apart from one who didn't" {
  set_time_limit(120s)
  tab = open_with(long_outage(at(11, 28)), "/?plan=steps")
  expect tab.texts(css(".outcome-card.verdict-finished li"))
    == ["12:30 pm Nothing owed {back_late} {flag}", "12:30 pm Nothing owed Hana"]
  expect tab.texts(css(".lane .label", showing: "Over the limit"))
    == ["Aisha, Ben, Caleb and 18 more Over the limit"]
  tab.click(css("summary", showing: "Aisha"))
  expect tab.texts(css(".workings li")).last()
    == "Had the full time by 12:30 pm, but lost more than the 45-minute limit, so the coordinator has to review the test."

  tab.click("Incident note")
  expect tab.texts(css("article p", showing: "had the full time")) == [
    "{back_late}: had the full time by 12:30 pm. {flag}",
    "Hana: had the full time by 12:30 pm.",
  ]

  tab.click("Every pupil")
  expect tab.texts(css("tbody tr", showing: "Aisha"))
    == ["Aisha 60 0 60 60 Finished Time was up at 12:30 pm. {flag}"]
  expect tab.texts(css("tbody tr", showing: "Hana"))
    == ["Hana 90 0 90 30 Finished Time was up at 12:30 pm"]
}

test "losing exactly the limit isn't flagged, and a minute more is" {
  set_time_limit(120s)
  for (back, row) in [
    (at(11, 13), "12:15 pm Nothing owed {back_late}"),
    (at(11, 14), "12:16 pm Nothing owed {back_late} {flag}"),
  ] {
    tab = open_with(long_outage(back), "/?plan=steps")
    expect tab.texts(css(".outcome-card li", showing: "Aisha")) == [row]
    tab.close()
  }
}

test "pupils who handed in are finished, with their minutes waived on every part of the plan" {
  set_time_limit(120s)
  room = room_12_where([
    ("Ben", :handed_in(at(10, 25))), ("Jonah", :handed_in(at(10, 25))),
    ("Theo", :handed_in(at(10, 28))), ("Aisha", :handed_in(at(10, 41))),
  ])
  tab = open_with(room, "/?plan=steps")
  tab.resize(1280, 1600)
  expect tab.texts(css("h1"))
    == ["16 can resume, 1 is waiting, 3 need a makeup and 4 have finished."]
  expect tab.texts(css(".outcome-card.verdict-finished li")) == [
    "10:25 am 35 minutes waived Ben and Jonah Handed in early.",
    "10:28 am 32 minutes waived Theo Handed in early.",
    "10:41 am 32 minutes waived Aisha Handed in early.",
  ]
  expect tab.texts(css(".verdict-wait .told p")) == ["Zoe"]
  expect tab.texts(css(".lane .label", showing: "Ben"))
    == ["Ben and Jonah Handed in at 10:25 am 35 minutes waived"]
  expect tab.texts(css(".kind-waived b")) == ["35", "32", "32"]
  tab.click(css("summary", showing: "Ben"))
  expect tab.texts(css(".workings li")) == [
    "Allowed 60 minutes, from 10:00 am.",
    "Worked 25 minutes, which leaves 60 − 25 = 35 minutes waived.",
    "Handed in at 10:25 am.",
  ]

  tab.click("Desk slips")
  expect tab.texts(css("main li", showing: "Ben"))
    == ["Ben You're finished You handed in at 10:25 am, with 35 minutes waived."]

  tab.click("Incident note")
  note = tab.texts(css("article p"))
  expect note.has("Theo handed in early, at 10:28 am.")
  expect note.has("Ben and Jonah: handed in at 10:25 am, with 35 minutes waived.")
  expect note.filter(line => line.contains("Still out")) == [
    "Network failure at 10:28 am: everyone except Ben, Ivy, Jonah, Omar and Theo. Back at 10:41 am: Aisha, Caleb, Elena, Finn, Grace, Hana, Mateo, Nora, Priya, Quinn, Rosa, Uma, Victor and Wren. Back at 10:52 am: Dara, Kofi, Lily and Sam. Still out: Zoe.",
  ]
  expect note.has(
    "Out of the room without an adult at 10:33 am: Jonah. Back at 10:38 am. Jonah had already handed in."
  )

  tab.click("Every pupil")
  rows: List<Text> = [
    "Aisha 28 32 waived 60 13 Finished Handed in at 10:41 am",
    "Ben 25 35 waived 60 0 Finished Handed in at 10:25 am",
    "Jonah 25 35 waived 60 0 Finished Handed in at 10:25 am",
    "Theo 28 32 waived 60 0 Finished Handed in at 10:28 am",
  ]
  expect rows_of(tab, ["Aisha", "Ben", "Jonah", "Theo"]) == rows
  fill(tab, "As of", "230")
  tab.click("They kept working")
  expect tab.value("As of") == "2:30 pm" and rows_of(tab, ["Aisha", "Ben", "Jonah", "Theo"]) == rows
}

test "a pupil who handed in is flagged if she had lost more than the limit, or left alone earlier" {
  set_time_limit(120s)
  var room = room_12_where([("Aisha", :handed_in(at(11, 25))), ("Jonah", :handed_in(at(11, 20)))])
  caused_by(edit room, :network).back = :at(at(11, 20))
  room.now = at(11, 28)
  tab = open_with(room, "/?plan=pupils")
  expect rows_of(tab, ["Aisha", "Ben"]) == [
    "Aisha 33 27 waived 60 52 Finished Handed in at 11:25 am. {flag}",
    "Ben 36 24 60 52 Makeup Kept out for too long",
  ]

  tab.click("Policy")
  tab.type("Most minutes that may be lost", "52")
  tab.click("Done")
  expect rows_of(tab, ["Aisha", "Jonah"]) == [
    "Aisha 33 27 waived 60 52 Finished Handed in at 11:25 am",
    "Jonah 28 32 waived 60 52 Finished Handed in at 11:20 am. The coordinator has to review this test.",
  ]
}

test "only a pupil who is still settling is told when to start again, and she isn't due back" {
  tab = open_with(settling_class(), "/?plan=steps")
  expect tab.texts(css(".outcome-card li")) == [
    "11:00 am 20 minutes owed Di",
    "11:13 am 33 minutes owed Ada and Ben",
    "11:22 am 40 minutes owed Cy Start again at 10:42 am.",
  ]
  expect tab.count(css(".due-back")) == 0
  expect tab.texts(css("details .kind-lost b")) == ["13", "20", "2"]

  tab.click(css("details:nth-of-type(2) summary"))
  expect tab.texts(css("details:nth-of-type(2) .workings li")) == [
    "Allowed 60 minutes, from 10:00 am.",
    "Network failure, from 10:20 am to 10:30 am, then 3 minutes to settle.",
    "Lost 13 minutes.",
    "Worked 27 minutes, which leaves 60 − 27 = 33 minutes owed.",
    "Working from 10:40 am ends at 11:13 am. That fits before leaving for the bus at 2:40 pm.",
  ]

  tab.click("Desk slips")
  expect tab.texts(css("main li", showing: "Start again"))
    == ["Cy Finish at 11:22 am At 10:40 am you had 40 minutes left. Start again at 10:42 am."]
  tab.click("Change answers")
  tab.click("Back in")
  expect tab.value("Time back for Ada and Ben") == "10:30 am"
  expect tab.value("Time back for group 2") == "10:39 am"
}
