import test_tabs { css, role }
import ../../rules/clock { at }
import ../../rules/example
import ../../rules/incident { Incident }
import ../../rules/rooms { room_12_where }
import ../helpers { fill, open_with, pick, refusals }

with test_tabs

test "the question needs Nobody, or a time for each pupil, and comes before the time now" {
  set_time_limit(120s)
  tab = open_with(Incident { ..example.room_12(), nobody_handed_in: false }, "/?ask=stopped")
  tab.click("Next")
  expect tab.texts(css("h1")) == ["Did anyone hand in early?"]
  tab.click("Next")
  expect tab.texts(css(".problems li")) == ["Say whether anyone handed in early."]
  tab.click("Someone handed in")
  pick(tab, "Pupils who handed in", "Theo")
  fill(tab, "Time that Theo handed in", "1028")
  pick(tab, "Pupils who handed in", "Ben")
  expect tab.texts(css(".problems li")) == ["Say when Ben handed in."]
  fill(tab, "Time that Ben handed in", "1025")
  tab.click("Next")
  expect tab.texts(css("h1")) == ["What time is it now?"]
  tab.click("See the plan")
  expect tab.texts(css(".outcome-card.verdict-finished li")) == [
    "10:25 am 35 minutes waived Ben Handed in early.",
    "10:28 am 32 minutes waived Theo Handed in early.",
  ]

  tab.visit("/?ask=handed_in")
  expect tab.value("Time that Theo handed in") == "10:28 am"
  tab.click("Nobody")
  tab.click("The plan")
  expect tab.texts(css("h1")) == ["18 can resume, 2 are waiting and 4 need a makeup."]
}

test "an impossible hand-in leaves no plan, and the reason names the pupil" {
  set_time_limit(120s)
  asked = "Did anyone hand in early?"
  expect refusals(room_12_where([("Aisha", :handed_in(at(10, 35)))])) == [
    "{asked} Aisha can't have handed in early at 10:35 am, while kept from working. Network failure, from 10:28 am to 10:41 am.",
  ]
  expect refusals(room_12_where([("Mateo", :handed_in(at(10, 41)))])) == [
    "{asked} Mateo can't have handed in early at 10:41 am, while kept from working. Device failure, from 10:36 am to 10:47 am.",
  ]
  expect refusals(room_12_where([("Zoe", :handed_in(at(10, 50)))])) == [
    "{asked} Zoe can't have handed in early at 10:50 am, while kept from working. Network failure, from 10:28 am and still out.",
  ]
  expect refusals(room_12_where([("Ben", :handed_in(at(10, 56)))]))
    == ["What time is it now? Ben handed in at 10:56 am: that's later than the time now, 10:55 am."]
  expect refusals(Incident { ..room_12_where([("Ivy", :handed_in(at(11, 0)))]), now: at(11, 5) })
    == ["{asked} Ivy can't have handed in early at 11:00 am: time was up at 11:00 am."]
}

test "an absent pupil isn't offered, and can be taken off if she was named" {
  set_time_limit(120s)
  room = room_12_where([("Aisha", :handed_in(at(10, 20))), ("Aisha", :absent), ("Ben", :absent)])
  expect refusals(room)
    == ["Did anyone hand in early? Aisha is marked absent, and so can't have handed in."]
  tab = open_with(room, "/?ask=handed_in")
  tab.type("Pupils who handed in", "en")
  expect tab.texts(role(:option)) == ["Elena", "Wren"]
  tab.press("escape")
  tab.click(css(".chip-remove"))
  expect tab.count(css(".hand-in")) == 0
}

test "keeping the class for the next test asks the question again" {
  for room in [example.room_12(), room_12_where([("Ben", :handed_in(at(10, 25)))])] {
    tab = open_with(room, "/?plan=steps")
    tab.click("Start over")
    tab.click("Keep the class")
    tab.click("Handed in")
    tab.click("Next")
    expect tab.texts(css(".problems li")) == ["Say whether anyone handed in early."]
    tab.close()
  }
}
