import test_tabs { css }
import ../../rules/rooms { small_class }
import ../helpers { fill, open_with }

with test_tabs

test "choosing what happened asks when it began, and won't go on without that" {
  tab = open_with(small_class(), "/?ask=what")
  tab.click("Next")
  expect tab.texts(css(".problems li")) == ["Choose what happened."]
  tab.click("The network failed")
  expect tab.is_focused("Began at")
  expect tab.texts(css(".problems li")) == ["Network failure: say when it began."]
  fill(tab, "Began at", "1028")
  tab.click("Next")
  expect tab.texts(css("main section h2")) == ["Network failure at 10:28 am"]
}

test "something that was added by mistake can be removed" {
  tab = open_with(small_class(), "/?ask=what")
  tab.click("The power went out")
  tab.click("An alarm went off")
  tab.click("Remove Power outage")
  expect tab.texts(css("main section h2")) == ["Alarm"]
}

test "the class splits only if some weren't affected" {
  tab = open_with(small_class(), "/?ask=what")
  tab.click("The network failed")
  fill(tab, "Began at", "1028")
  tab.click("Next")
  tab.click("Everyone")
  expect tab.texts(css(".names")) == ["Ada, Ben, Cy and Di"] and tab.count(css(".seats")) == 0
  tab.click("Only some")
  tab.click("Next")
  expect tab.texts(css(".problems li"))
    == ["Network failure at 10:28 am: choose at least one pupil."]
  tab.click("Tick all")
  tab.click("Cy")
  tab.click("Only some")
  expect tab.is_visible("3 of 4 chosen")
  expect tab.texts(css(".names")) == ["Ada, Ben and Di", "Cy"]
}

test "every kind of outage is offered, and no stop or trip is" {
  expect open_with(small_class(), "/?ask=what").texts(css(".choice")) == [
    "The network failed",
    "The test site went down",
    "A device stopped working",
    "The power went out",
    "An alarm went off",
    "Something else",
  ]
}
