import test_tabs { css, open_tab }
import ./helpers { fill }

with test_tabs

test "a time is shown as it was understood, and is still there after a reload" {
  tab = open_tab("/")
  tab.click("Start the questions")
  tab.type("Buses leave", "315")
  tab.press("tab")
  expect tab.value("Buses leave") == "3:15 pm"
  tab.reload()
  expect tab.value("Buses leave") == "3:15 pm"
}

test "the sample times aren't used until she has looked them over" {
  tab = open_tab("/?plan=steps")
  tab.click("Which test is it?")
  tab.click("Next")
  tab.click("The plan")
  expect tab.is_visible("Who is taking it?") and not tab.is_visible("Which test is it?")
}

test "an impossible answer stops Next until it's mended" {
  tab = open_tab("/?ask=sitting")
  tab.type("Lunch ends", "11:00")
  tab.click("Next")
  expect tab.texts(css(".problems li")) == ["Lunch has to end after it begins."]
  tab.type("Lunch ends", "12:10")
  tab.press("enter")
  expect tab.texts(css("h1")) == ["Who is taking it?"]
}

test "what isn't a time or a length stops Next, and clearing it brings back the answer" {
  tab = open_tab("/?ask=sitting")
  for (field, typed, kept) in [
    ("Test began at", "10:5", "10:00 am"), ("Standard minutes", "0", "60"),
  ] {
    tab.type(field, typed)
    tab.click("Next")
    expect tab.address() == "/?ask=sitting"
    tab.reload()
    expect tab.value(field) == typed
    fill(tab, field, "")
    expect tab.value(field) == kept
  }
}

test "Undo goes back to the question whose answer it takes back" {
  tab = open_tab("/?ask=sitting")
  expect tab.is_disabled("Undo")
  tab.type("Standard minutes", "45")
  tab.click("The class")
  tab.click("Undo")
  expect tab.value("Standard minutes") == "60" and tab.is_disabled("Undo")
}

test "a second tab's change arrives, and can't be erased by Undo in the first" {
  first = open_tab("/?ask=sitting")
  second = open_tab("/?ask=sitting")
  first.type("Room", "12")
  first.press("tab")
  second.type("Standard minutes", "45")
  second.press("tab")
  expect first.value("Standard minutes") == "45" and second.value("Room") == "12"
  expect first.is_disabled("Undo")
}

test "each fact about the test is kept in its own field" {
  facts = [
    ("Test began at", "9:05 am"),
    ("Standard minutes", "75"),
    ("Lunch begins", "11:10 am"),
    ("Lunch ends", "11:50 am"),
    ("Buses leave", "3:20 pm"),
    ("Test", "Science"),
    ("Room", "Library"),
    ("Proctor", "Mr. Osei"),
    ("Date", "2027-05-03"),
  ]

  tab = open_tab("/?ask=sitting")
  for (field, typed) in facts { fill(tab, field, typed) }
  tab.click("Next")
  tab.visit("/?ask=sitting")
  for (field, typed) in facts { expect tab.value(field) == typed }
}
