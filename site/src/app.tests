import test_tabs { css, open_tab }

with test_tabs

test "the first screen draws the example's nine groups" {
  tab = open_tab("/")
  expect tab.texts(css(".lane .count")) == ["2", "10", "1", "3", "2", "2", "2", "1", "1"]
}

test "an address that doesn't exist leads back to the start" {
  tab = open_tab("/ask/nothing")
  tab.click("Go back to the start.")
  expect tab.is_visible("An example: Room 12")
}
