import test_tabs { css }
import ../../rules/rooms { small_class }
import ../helpers { fill, open_with, pick }

with test_tabs

test "nobody is assumed to have stayed, or to have kept quiet" {
  tab = open_with(small_class(), "/?ask=left")
  tab.click("Next")
  expect tab.texts(css(".problems li")) == ["Say whether anyone left the room."]
  tab.click("Nobody left")
  tab.click("Next")
  tab.click("Next")
  expect tab.texts(css(".problems li")) == ["Say whether anyone discussed the questions."]
  tab.click("Only some")
  tab.click("Ben")
  tab.click("Next")
  expect tab.address() == "/?ask=stopped"
  expect tab.texts(css(".label")) == ["Ada, Cy and Di", "Ben Talked"]
}

test "a trip needs a pupil and both of its times, and goes if nobody left after all" {
  tab = open_with(small_class(), "/?ask=left")
  tab.double_click("Someone left")
  expect tab.count(css("main section")) == 1
  tab.click("With an adult")
  tab.click("Next")
  expect tab.texts(css(".problems li"))
    == ["Out of the room with an adult: choose at least one pupil."]
  pick(tab, "Pupils on trip 1", "Cy")
  expect tab.texts(css(".problems li")) == ["Out of the room with an adult: say when it began."]
  fill(tab, "Time out for trip 1", "1010")
  fill(tab, "Time back for trip 1", "1015")
  expect tab.count(css(".problems li")) == 0
  expect tab.texts(css(".names")) == ["Ada, Ben and Di", "Cy"]
  tab.click("Nobody left")
  expect tab.texts(css(".names")) == ["Ada, Ben, Cy and Di"]
}
