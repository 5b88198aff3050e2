import test_tabs { css }
import ../../rules/example
import ../../rules/rooms { settling_class }
import ../helpers { fill, open_with }

with test_tabs

test "what's copied is what's shown, with a remark that was typed a moment before" {
  tab = open_with(example.room_12(), "/?plan=note")
  expect not tab.is_visible("Proctor's remarks")
  tab.type("Your remarks", "Called the office at 10:30.")
  tab.click("Copy")
  expect tab.is_visible("Proctor's remarks") and tab.is_visible("The note is copied.")
  copied = tab.copied() else ""
  expect copied.starts_with("INCIDENT NOTE\n\nThe test\n- Grade 6 reading, Room 12.\n")
  expect copied.ends_with("Proctor's remarks\n- Called the office at 10:30.\n")
  expect copied.lines().filter_map(line => line.strip_prefix("- ").map(rest => Text(rest)))
    == tab.texts(css("article section p"))
}

test "the note can be downloaded" {
  tab = open_with(example.room_12(), "/?plan=note")
  tab.click("Download")
  expect tab.downloads().map(file => file.name) == ["incident-note.txt"]
  tab.click("Copy")
  expect tab.downloads()[0].text() == tab.copied()
}

test "the note follows the plan when the time is moved on" {
  tab = open_with(example.room_12(), "/?plan=note")
  expect tab.texts(css("article p", showing: "Mateo: "))
    == ["Mateo: resume with 24 minutes owed, and finish at 11:19 am."]
  fill(tab, "As of", "1120")
  tab.click("I stopped them")
  expect tab.is_visible("Outcomes as of 11:20 am")
  expect tab.texts(css("article p", showing: "Mateo: "))
    == ["Mateo: had the full time by 11:19 am."]
  expect tab.is_visible("Stopped by the proctor at 10:55 am: Caleb, Jonah, Lily and Nora.")
}

test "remarks that are still being typed aren't lost by a reload" {
  tab = open_with(example.room_12(), "/?plan=note")
  tab.type("Your remarks", "Called the office at 10:30.")
  tab.reload()
  expect tab.value("Your remarks") == "Called the office at 10:30."
}

test "the note keeps the times when pupils were back, and gives the rule for settling" {
  tab = open_with(settling_class(), "/?plan=note")
  expect tab.is_visible(
    "Network failure at 10:20 am: everyone except Di. Back at 10:30 am: Ada and Ben. Back at 10:39 am: Cy."
  )
  expect tab.texts(css("article p", showing: "Start again"))
    == ["Cy: resume with 40 minutes owed, and finish at 11:22 am. Start again at 10:42 am."]
  expect tab.texts(css("article p", showing: "settle"))
    == ["After an outage, a pupil has 3 minutes to settle before her clock runs again."]
}
