import json
import test_tabs { css, open_tab }
import ../rules/rooms { small_class }
import ./helpers { open_with }

with test_tabs

test "the example doesn't replace her answers without asking" {
  tab = open_with(small_class(), "/")
  tab.click("Explore the example")
  tab.click("Cancel")
  tab.click("Go on with your answers")
  expect tab.address() == "/?ask=what" and tab.texts(css(".names")) == ["Ada, Ben, Cy and Di"]
  tab.back()
  tab.click("Explore the example")
  tab.click("Replace them")
  expect tab.is_visible("Grade 6 reading, Room 12")
}

test "starting after the example leaves none of it behind" {
  tab = open_tab("/")
  tab.click("Explore the example")
  tab.back()
  tab.click("Start the questions")
  expect tab.value("Room") == "" and tab.count(css(".names")) == 0
}

test "the example doesn't replace her district's policy without asking" {
  tab = open_tab("/")
  tab.click("Policy")
  tab.type("Most minutes that may be lost", "20")
  tab.click("Done")
  tab.click("Explore the example")
  expect tab.is_visible("Replace your answers?")
  tab.click("Cancel")
  tab.click("Start the questions")
  tab.click("Policy")
  expect tab.value("Most minutes that may be lost") == "20"
}

test "starting the questions doesn't erase a class that another tab has just saved" {
  tab = open_tab("/")
  tab.store(:local, "incident", json.encode(small_class()), is_heard: false)
  tab.click("Start the questions")
  expect tab.texts(css(".names")) == ["Ada, Ben, Cy and Di"]
}
