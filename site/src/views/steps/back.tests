import test_tabs { BrowserTab, css }
import ../../rules/clock { at }
import ../../rules/rooms { interrupt, small_class }
import ../helpers { fill, open_with, pick }

with test_tabs

fn open_outage() -> BrowserTab {
  var answers = small_class()
  interrupt(edit answers, :network, at(10, 28), :everyone, :unanswered)
  open_with(answers, "/?ask=back")
}

test "one time does for the whole class, and only those who differ are split off" {
  tab = open_outage()
  fill(tab, "Time back for Ada, Ben, Cy and Di", "1041")
  expect tab.is_visible("4 pupils, all in one group.")
  tab.click("Some got back in at a different time")
  pick(tab, "Pupils in group 2", "Ben")
  pick(tab, "Pupils in group 2", "Di")
  fill(tab, "Time back for group 2", "1050")
  expect tab.texts(css(".names")) == ["Ada and Cy", "Ben and Di"]

  tab.click("Some got back in at a different time")
  pick(tab, "Pupils in group 3", "Di")
  tab.click("Still out: group 3")
  expect tab.texts(css(".names")) == ["Ada and Cy", "Ben", "Di"]
  tab.click("Remove group 2")
  expect tab.texts(css(".names")) == ["Ada, Ben and Cy", "Di"]
}

test "a time and Still out replace each other, and one of them is needed" {
  tab = open_outage()
  (time, still_out) = ("Time back for Ada, Ben, Cy and Di", "Still out: Ada, Ben, Cy and Di")
  tab.click("Next")
  expect tab.count(css(".problems li")) == 1
  tab.click(still_out)
  expect tab.count(css(".problems li")) == 0
  fill(tab, time, "1020")
  expect not tab.is_checked(still_out)
  expect tab.texts(css(".problems li"))
    == ["Network failure at 10:28 am: 10:20 am is before it began."]
  tab.click(still_out)
  expect tab.value(time) == ""
}
