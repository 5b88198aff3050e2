import json
import test_tabs { css, open_tab }
import ../rules/clock { at }
import ../rules/example
import ./helpers { fill, open_with }

with test_tabs

test "each setting of the policy changes its wording, and the plan" {
  tab = open_with(example.room_12(), "/?plan=steps")
  tab.click("Policy")

  // Hana and Victor can't come back from lunch, and the two who are waiting have to beat it.
  tab.click("Pupils may pause for lunch")
  expect tab.is_visible("A test that began before lunch has to end by lunch.")
  tab.click("Done")
  expect tab.texts(css("h1")) == ["16 can resume, 2 are waiting and 6 need a makeup."]
  expect tab.texts(css(".verdict-wait .figure strong")) == ["by 10:58"]

  // Dara, Kofi and Sam lost 24 minutes, and Theo and Zoe have lost 27.
  tab.click("Policy")
  tab.type("Most minutes that may be lost", "20")
  tab.click("Done")
  expect tab.texts(css("h1")) == ["13 can resume and 11 need a makeup."]
}

test "a pupil resumes once there's just enough time to reach her bus" {
  var room = example.room_12()
  room.pupils[11].own_bus = at(11, 26)
  tab = open_with(room, "/?plan=steps")
  for (margin, resuming) in [("3", "Dara, Kofi and Sam"), ("2", "Dara, Kofi, Lily and Sam")] {
    tab.click("Policy")
    fill(tab, "Minutes to reach the bus", margin)
    tab.click("Done")
    expect tab.texts(css(".verdict-resume .told p", showing: "Dara")) == [resuming]
  }
}

test "starting over can keep the class, or erase it from the browser" {
  tab = open_with(example.room_12(), "/?plan=steps")
  tab.click("Start over")
  tab.click("Keep the class")
  expect tab.address() == "/?ask=sitting" and tab.value("Room") == "Room 12"
  expect tab.is_visible("24 pupils, in 3 groups whose answers differ.")
  expect (tab.stored(:local, "incident") else "").contains("Aisha")
  tab.click("Start over")
  tab.click("Erase everything")
  expect tab.value("Room") == "" and not (tab.stored(:local, "incident") else "").contains("Aisha")
}

test "erasing everything also erases saved answers that couldn't be read" {
  tab = open_tab("/")
  tab.store(:local, "incident", `{"now": 99999, "remarks": "Aisha talked."}`)
  tab.reload()
  tab.click("Start over")
  tab.click("Erase everything")
  expect tab.stored(:local, "incident.unread") is none
}

test "whatever was saved is shown or said to be unreadable, and no name outlasts an erase" {
  set_time_limit(120s)
  good = json.encode(example.room_12())
  for saved in [
    good,
    good.replace(`"length":60`, `"length":0`),
    good.replace(`"remarks":""`, `"remarks":"","from_a_later_version":"Aisha"`),
    good.first_bytes(good.size / 2),
  ].map(text => Text(text)) {
    tab = open_tab("/?ask=talk")
    tab.store(:local, "incident", saved)
    tab.reload()
    expect tab.is_visible("Aisha") != tab.has_text(css("body"), "couldn't be read")
    tab.click("Start over")
    tab.click("Erase everything")
    expect not tab.has_text(css("body"), "couldn't be read")
    for key in tab.stored_keys(:local) {
      expect not (tab.stored(:local, key) else "").contains("Aisha")
    }

    tab.close()
  }
}
