import test_tabs { BrowserTab, css, open_tab }
import ../../rules/clock { at }
import ../../rules/example
import ../../rules/incident { Incident }
import ../../rules/rooms { back_in, stop }
import ../helpers { fill, open_with, pick }

with test_tabs

// Room 12, as it is when the proctor first comes to the question.
fn unasked() -> Incident {
  Incident { ..example.room_12(), nobody_stopped: false, now: none }
}

fn makeup_cards(tab: BrowserTab) -> List<Text> { tab.texts(css(".outcome-card.verdict-makeup li")) }

test "she's reminded who talked or left alone, and if she stopped nobody they finish flagged" {
  tab = open_with(unasked(), "/?ask=stopped")
  expect tab.texts(css(".reminder span"))
    == ["Caleb and Nora discussed the questions.", "Jonah left the room without an adult."]
  tab.click("Next")
  expect tab.texts(css(".problems li")) == ["Say whether you stopped anyone's test."]
  tab.click("Nobody")
  tab.click("Next")
  tab.click("Next")
  tab.type("The time now", "1120")
  tab.click("See the plan")
  expect tab.texts(css(".outcome-card.verdict-finished li", showing: "Caleb"))
    == ["11:13 am Nothing owed Caleb, Jonah and Nora The coordinator has to review this test."]
}

test "there's no plan without an answer, or with a stop before the start or after the time now" {
  set_time_limit(120s)
  tab = open_with(Incident { ..unasked(), now: at(11, 20) }, "/?plan=steps")
  expect tab.texts(css("main li"))
    == ["Did you stop anyone's test? Say whether you stopped anyone's test."]
  tab.click("Did you stop anyone's test?")
  tab.click("I stopped someone")
  pick(tab, "Pupils in stop 1", "Caleb")
  for (typed, why) in [
    ("", "Did you stop anyone's test? Stopped by the proctor: say when it began."),
    (
      "950",
      "Did you stop anyone's test? Stopped by the proctor at 9:50 am: the test didn't begin until 10:00 am.",
    ),
    (
      "1125",
      "What time is it now? Stopped by the proctor at 11:25 am: that's later than the time now, 11:20 am.",
    ),
  ] {
    fill(tab, "Time of stop 1", typed)
    tab.click("The plan")
    expect tab.texts(css("main li")) == [why]
    tab.back()
  }
}

test "a stop that was made on the plan can be corrected or removed" {
  set_time_limit(120s)
  tab = open_with(example.room_12(), "/?plan=steps")
  tab.click("Stop at 10:55 am")
  tab.visit("/?ask=stopped")
  expect tab.texts(css(".chip")) == ["Caleb ×", "Jonah ×", "Lily ×", "Nora ×"]
  expect tab.value("Time of stop 1") == "10:55 am"
    and tab.attribute("Nobody", "aria-pressed") == "false"
  fill(tab, "Time of stop 1", "1052")
  tab.click("The plan")
  expect makeup_cards(tab) == [
    "21 min A different form Caleb and Nora Discussed the questions.",
    "21 min A different form Jonah Left the room without an adult.",
    "32 min The same form Lily Not enough time left today.",
  ]

  tab.back()
  tab.click("Remove stop 1")
  tab.click("Next")
  expect tab.texts(css(".problems li")) == ["Say whether you stopped anyone's test."]
  tab.click("Undo")
  tab.click("Nobody")
  tab.click("The plan")
  expect tab.texts(css(".verdict-makeup .figure strong")) == ["18 min", "18 min", "29 min"]
}

test "a stop that has ended says so" {
  var room = example.room_12()
  stop(edit room, ["Aisha", "Caleb"], at(10, 45))
  back_in(edit room, "Aisha", at(10, 50))
  expect open_with(room, "/?ask=stopped").texts(css("section .hint"))
    == ["This stop ends for Aisha, who got back in."]
}

test "answers that were saved before this question open with the plan that they had" {
  tab = open_tab("/")
  tab.store(
    :local,
    "incident",
    `{"sitting":{"title":"Reading test","room":"","proctor":"","start":600,"length":60,"lunch":{"from":690,"until":720},"bus":885},"is_sitting_checked":true,"policy":{"most_minutes_lost":45,"minutes_to_reach_bus":5,"may_pause_for_lunch":true},"pupils":[{"id":1,"name":"Ada","extra":"standard"},{"id":2,"name":"Ben","extra":"standard"}],"interruptions":[{"id":3,"cause":"network","from":628,"who":"everyone","back":{"at":641},"waves":[]}],"nobody_left":true,"discussed":{"only":[2]},"now":655,"remarks":"","next_id":4}`,
  )
  tab.visit("/?plan=steps")
  expect tab.texts(css(".outcome-card li"))
    == ["11:13 am 18 minutes owed Ada", "18 min A different form Ben Discussed the questions."]
}
