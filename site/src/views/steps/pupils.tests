import test_tabs { css, open_tab }

with test_tabs

test "the class starts as one group, and splits by allowance and by bus" {
  tab = open_tab("/?ask=pupils")
  tab.type("Names", "Ada, Ben, Cy, Di")
  tab.click("Add")
  expect tab.is_visible("4 pupils, all in one group.")
  tab.type("Allowance for Ben", "Double time")
  tab.type("Bus for Di", "1:30")
  tab.press("tab")
  expect tab.is_visible("4 pupils, in 3 groups whose answers differ.")
  expect tab.texts(css(".names")) == ["Ada and Cy", "Ben", "Di"]
  expect tab.texts(css(".label small")) == ["Double time", "Bus at 1:30 pm"]
  tab.type("Bus for Di", "")
  tab.press("tab")
  expect tab.texts(css(".names")) == ["Ada, Cy and Di", "Ben"]
}

test "names that were typed but not added aren't lost by leaving" {
  tab = open_tab("/?ask=pupils")
  tab.type("Names", "Ada\nBen")
  tab.click("What happened")
  expect tab.texts(css(".names")) == ["Ada and Ben"]
}

test "seats can be numbered, renamed and removed, but a name can't be blank" {
  tab = open_tab("/?ask=pupils")
  tab.type("Number of seats", "3")
  tab.click("Add numbered seats")
  tab.type("Name of Seat 1", "Ada")
  tab.type("Name of Seat 3", " ")
  tab.click("Remove Seat 2")
  expect tab.texts(css(".names")) == ["Ada and Seat 3"]
  expect tab.value("Name of Seat 3") == "Seat 3"
  tab.click("Undo")
  expect tab.texts(css(".names")) == ["Ada, Seat 2 and Seat 3"]
}

test "an empty class doesn't go on" {
  tab = open_tab("/?ask=pupils")
  tab.click("Next")
  expect tab.texts(css(".problems li")) == ["Add at least one pupil."]
}

test "too many seats don't turn into a class of 24" {
  tab = open_tab("/?ask=pupils")
  tab.type("Number of seats", "300")
  tab.click("Add numbered seats")
  expect tab.count(css(".names")) == 0
}

test "the class has just the number of seats that was typed, or isn't made" {
  set_time_limit(120s)
  tab = open_tab("/?ask=pupils")
  for is_by_key in [false, true] {
    for typed in ["", "0", "1", "30", "3o", "-4", "2.5", "200", "201"] {
      tab.type("Number of seats", typed)
      if is_by_key { tab.press("enter") } else { tab.click("Add numbered seats") }
      is_valid = typed is "1" | "30" | "200"
      expect tab.texts(css(".count")) == if is_valid { [typed] } else { [] }
      if is_valid { tab.click("Undo") }
    }
  }
}
