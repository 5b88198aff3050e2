import json
import test_tabs { BrowserTab, css, open_tab }
import ../rules/clock { at }
import ../rules/example
import ../rules/rooms { named, settling_class }
import ./helpers { fill, open_with }

with test_tabs

test "each setting of the policy changes its wording, and the plan" {
  tab = open_with(example.room_12(), "/?plan=steps")
  tab.click("Policy")

  // Hana and Victor can't come back from lunch, and the two who are waiting have to beat it.
  tab.click("Pupils may pause for lunch")
  expect tab.is_visible("A test that began before lunch has to end by lunch.")
  tab.click("Done")
  expect tab.texts(css("h1")) == ["16 can resume, 2 are waiting and 6 need a makeup."]
  expect tab.texts(css(".verdict-wait .figure strong")) == ["by 10:58"]

  // Dara, Kofi and Sam lost 24 minutes, and Theo and Zoe have lost 27.
  tab.click("Policy")
  tab.type("Most minutes that may be lost", "20")
  tab.click("Done")
  expect tab.texts(css("h1")) == ["13 can resume and 11 need a makeup."]
}

test "a pupil resumes once there's just enough time to reach her bus" {
  var room = example.room_12()
  named(edit room, "Lily").own_bus = at(11, 26)
  tab = open_with(room, "/?plan=steps")
  for (margin, resuming) in [("3", "Dara, Kofi and Sam"), ("2", "Dara, Kofi, Lily and Sam")] {
    tab.click("Policy")
    fill(tab, "Minutes to reach the bus", margin)
    tab.click("Done")
    expect tab.texts(css(".verdict-resume .told p", showing: "Dara")) == [resuming]
  }
}

const settling = "Minutes to settle back in"

fn set_settling(tab: BrowserTab, typed: Str) {
  tab.click("Policy")
  fill(tab, settling, typed)
  tab.click("Done")
}

fn finishing_times(tab: BrowserTab) -> List<Text> {
  tab.texts(css(".verdict-resume .figure strong"))
}

test "the minutes to settle change the plan at once, and Undo takes that back" {
  tab = open_with(settling_class(), "/?plan=steps")
  rule = css("dialog li", showing: "settle")
  tab.click("Policy")
  expect tab.texts(rule)
    == ["After an outage, a pupil has 3 minutes to settle before her clock runs again."]
  fill(tab, settling, "0")
  expect tab.texts(rule).is_empty()
  tab.click("Done")
  expect finishing_times(tab) == ["11:00 am", "11:10 am", "11:19 am"]
  tab.click(css("details:nth-of-type(2) summary"))
  expect tab.is_visible("Network failure, from 10:20 am to 10:30 am.")
  expect not tab.has_text(css("main"), "settl")
  tab.click("Incident note")
  expect tab.is_visible("Policy applied") and not tab.has_text(css("main"), "settl")

  tab.click("Undo")
  expect finishing_times(tab) == ["11:00 am", "11:13 am", "11:22 am"]
  set_settling(tab, "10")
  expect finishing_times(tab) == ["11:00 am", "11:20 am", "11:29 am"]
}

test "anything but 0 to 10 minutes to settle is refused, and leaves the plan" {
  tab = open_with(settling_class(), "/?plan=steps")
  for typed in ["11", "-1", "2.5", "", "two", "99999999999999999999"] {
    set_settling(tab, typed)
    expect tab.texts(css("dialog [role=alert]")) == ["Enter from 0 to 10 minutes."]
    expect tab.value(settling) == typed and tab.is_focused(settling)
    tab.press("escape")
    expect finishing_times(tab) == ["11:00 am", "11:13 am", "11:22 am"] and tab.is_disabled("Undo")
  }

  set_settling(tab, "11")
  fill(tab, settling, " 1 ")
  expect not tab.is_visible("Enter from 0 to 10 minutes.")
  tab.click("Done")
  expect not tab.is_visible(settling)
  expect finishing_times(tab) == ["11:00 am", "11:11 am", "11:20 am"]
}

test "the minutes to settle start at 0, and are kept by a reload and with the class" {
  tab = open_with(example.room_12(), "/?plan=steps")
  tab.click("Policy")
  expect tab.value(settling) == "0"
  tab.type(settling, "3")
  tab.reload()
  tab.click("Policy")
  expect tab.value(settling) == "3"
  tab.click("Done")
  tab.click("Start over")
  tab.click("Keep the class")
  tab.click("Policy")
  expect tab.value(settling) == "3"
}

test "Done closes the policy, though the rule for settling moves it as it's pressed" {
  set_time_limit(120s)
  tab = open_with(example.room_12(), "/?plan=steps")
  tab.resize(390, 800)
  for typed in ["3", "0"] {
    tab.click("Policy")
    tab.type(settling, typed)
    tab.hover("Done")
    tab.pointer_down()
    tab.pointer_up()
    expect not tab.is_visible(settling)
    expect (tab.stored(:local, "incident") else "").contains(`"minutes_to_settle":` + typed)
  }
}

test "starting over can keep the class, or erase it from the browser" {
  tab = open_with(example.room_12(), "/?plan=steps")
  tab.click("Start over")
  tab.click("Keep the class")
  expect tab.address() == "/?ask=sitting" and tab.value("Room") == "Room 12"
  expect tab.is_visible("24 pupils, in 3 groups whose answers differ.")
  expect (tab.stored(:local, "incident") else "").contains("Aisha")
  tab.click("Start over")
  tab.click("Erase everything")
  expect tab.value("Room") == "" and not (tab.stored(:local, "incident") else "").contains("Aisha")
}

test "erasing everything also erases saved answers that couldn't be read" {
  tab = open_tab("/")
  tab.store(:local, "incident", `{"now": 99999, "remarks": "Aisha talked."}`)
  tab.reload()
  tab.click("Start over")
  tab.click("Erase everything")
  expect tab.stored(:local, "incident.unread") is none
}

test "whatever was saved is shown or said to be unreadable, and no name outlasts an erase" {
  set_time_limit(120s)
  good = json.encode(example.room_12())
  for saved in [
    good,
    good.replace(`"length":60`, `"length":0`),
    good.replace(`"remarks":""`, `"remarks":"","from_a_later_version":"Aisha"`),
    good.first_bytes(good.size / 2),
  ].map(text => Text(text)) {
    tab = open_tab("/?ask=talk")
    tab.store(:local, "incident", saved)
    tab.reload()
    expect tab.is_visible("Aisha") != tab.has_text(css("body"), "couldn't be read")
    tab.click("Start over")
    tab.click("Erase everything")
    expect not tab.has_text(css("body"), "couldn't be read")
    for key in tab.stored_keys(:local) {
      expect not (tab.stored(:local, key) else "").contains("Aisha")
    }

    tab.close()
  }
}

test "each number is allowed up to the end of the range that the policy gives" {
  tab = open_with(example.room_12(), "/?plan=steps")
  tab.click("Policy")
  for (field, most) in [
    ("Most minutes that may be lost", 600),
    ("Minutes to reach the bus", 60),
    (settling, 10),
  ] {
    fill(tab, field, "{most + 1}")
    expect tab.texts(css("dialog [role=alert]")) == ["Enter from 0 to {most} minutes."]
    fill(tab, field, "{most}")
    expect tab.count(css("dialog [role=alert]")) == 0
  }
}

test "a click outside closes the policy, unless that would hide a refusal" {
  set_time_limit(120s)
  tab = open_with(example.room_12(), "/?plan=steps")
  tab.click("Policy")
  for (typed, alerts) in [("700", 1), ("50", 0)] {
    tab.type("Most minutes that may be lost", typed)
    tab.point_at(css("dialog"), -20.0, 20.0)
    tab.pointer_down()
    tab.pointer_up()
    expect tab.count(css("dialog")) == alerts and tab.count(css("dialog [role=alert]")) == alerts
  }
}
