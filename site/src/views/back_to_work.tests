import test_tabs { BrowserTab, css }
import ../rules/clock { at }
import ../rules/example
import ../rules/incident { Incident }
import ./helpers { fill, open_with }

with test_tabs

// Room 12 at 11:28, with its four makeups stopped at 10:55. Theo and Zoe are still out.
fn late_morning() -> Incident {
  var room = example.room_12()
  room.stop([3, 10, 12, 14], at(10, 55))
  room.now = at(11, 28)
  room
}

fn theos_makeup(tab: BrowserTab) -> List<Text> {
  tab.texts(css(".outcome-card.verdict-makeup li", showing: "Theo"))
}

test "a late return asks whether they went back to work, before it takes their minutes" {
  set_time_limit(120s)
  tab = open_with(late_morning(), "/?ask=back")
  fill(tab, "Time back for group 3", "1120")
  expect tab.texts(css("dialog h2")) == ["Did Theo and Zoe go back to work at 11:20 am?"]
  tab.click("Cancel")
  expect tab.is_checked("Still out: group 3") and tab.value("Time back for group 3") == ""
  expect tab.is_disabled("Undo")

  fill(tab, "Time back for group 3", "1120")
  tab.click("Yes")
  tab.click("The plan")
  expect theos_makeup(tab) == ["24 min The same form Theo and Zoe Kept out for too long."]
  tab.click("Undo")

  fill(tab, "Time back for group 3", "1120")
  tab.click("No")
  expect tab.value("Time back for group 3") == "11:20 am"
  tab.click("Stopped")
  expect tab.value("Time of stop 2") == "11:20 am"
  tab.click("The plan")
  expect theos_makeup(tab) == ["32 min The same form Theo and Zoe Kept out for too long."]
  fill(tab, "As of", "230")
  expect tab.value("As of") == "2:30 pm"
  expect theos_makeup(tab)[0].starts_with("32 min The same form Theo and Zoe")
}
