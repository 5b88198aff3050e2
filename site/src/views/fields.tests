import test_tabs { BrowserTab, css }
import ../rules/clock { at }
import ../rules/edits
import ../rules/example
import ../rules/rooms {
  group_with, ids_of, mark, room_12_where, settling_class, settling_class_with, stop,
}
import ../rules/steps { Step }
import ./helpers { fill, open_with, pick }

with test_tabs

fn reasons(tab: BrowserTab) -> List<Text> {
  expect tab.texts(css("h1")) == ["The plan needs a few more answers"]
  tab.texts(css(".open-questions li"))
}

const daras_bus = `Dara's bus can't be read. Change "11;20" to a time, such as 10:28, or clear it.`

test "there's no plan while a pupil's bus can't be read" {
  set_time_limit(120s)
  tab = open_with(example.room_12(), "/?plan=steps")
  usual = tab.texts(css(".outcome-card li"))
  for typed in ["", "11:20"] {
    tab.visit("/?ask=pupils")
    tab.type("Bus for Dara", "11;20")
    tab.click("The plan")
    expect reasons(tab) == ["Who is taking it? {daras_bus}"]
    tab.click("Who is taking it?")
    expect tab.value("Bus for Dara") == "11;20"
    tab.type("Bus for Dara", typed)
    tab.click("The plan")
    expect (tab.texts(css(".outcome-card li")) == usual) == typed.is_empty()
  }

  expect tab.texts(css(".outcome-card li", showing: "Dara"))
    == ["29 min The same form Dara and Lily Not enough time left today."]
  expect tab.texts(css(".outcome-card li", showing: "Kofi"))
    == ["11:24 am 29 minutes owed Kofi and Sam"]
}

test "Next doesn't pass an entry whose row has been scrolled away" {
  set_time_limit(120s)
  var room = example.room_12()
  edits.add_pupils(edit room, List.filled_by(96, index => "Seat {index + 1}"))
  for is_left in [true, false] {
    tab = open_with(room, "/?ask=pupils")
    tab.type("Bus for Dara", "11;20")
    if is_left { tab.click(css("h1")) }
    tab.scroll_by(css(".roster"), 0, 9000)
    expect tab.is_visible("Bus for Seat 96")
    tab.click("Next")
    expect tab.texts(css(".problems li")) == [daras_bus]
    tab.close()
  }
}

test "there's no plan while the class's bus can't be read" {
  tab = open_with(example.room_12(), "/?ask=sitting")
  tab.type("Buses leave", "11;45")
  tab.click("The plan")
  expect reasons(tab) == [
    `Which test is it? "Buses leave" can't be read. Change "11;45" to a time, such as 10:28, or clear it.`,
  ]
  tab.click("Which test is it?")
  tab.type("Buses leave", "11:45")
  tab.click("The plan")
  expect tab.texts(css(".verdict-makeup li", showing: "Hana"))
    == ["48 min The same form Hana and Victor Not enough time left today."]
  expect tab.texts(css(".verdict-wait .figure strong")) == ["by 10:58"]
}

test "As of says what it takes, and keeps its time" {
  tab = open_with(example.room_12(), "/?plan=steps")
  fill(tab, "As of", "11;20")
  expect tab.is_visible(`"As of" has to be a time, such as 10:28.`)
  expect tab.value("As of") == "10:55 am" and tab.is_disabled("Undo")
}

test "the policy says which limits are allowed, and keeps its own" {
  tab = open_with(example.room_12(), "/?plan=steps")
  tab.click("Policy")
  fill(tab, "Most minutes that may be lost", "700")
  expect tab.texts(css("dialog [role=alert]")) == ["Enter from 0 to 600 minutes."]
  expect tab.is_visible("A pupil who loses more than 45 minutes finishes at a makeup.")
}

// Goes through the screen with Tab, and mistypes each time or number in a way of its own. The focus
// is left in the last. A field that's added later is found too.
fn mistype_every_number(tab: BrowserTab, scope: Str) -> List<Text> {
  numbers = "{scope} input[inputmode=numeric]"
  var typed = List<Text>()
  while typed.size < tab.count(css(numbers)) {
    tab.press("tab")
    if tab.count(css("{numbers}:focus")) == 0 { continue }
    text = "10;{10 + typed.size}"
    tab.type(css(":focus"), text)
    typed.push(text)
  }

  typed
}

type WayOn = the_plan | next | reload

fn ignored_entries(way: WayOn) -> List<Text> {
  var room = settling_class_with(:left_alone, "Di", at(10, 10), at(10, 15))
  stop(edit room, ["Di"], at(10, 15))
  mark(edit room, "Ada", :handed_in(at(10, 35)))
  Step.all.flat_map(step => {
    tab = open_with(room, "/?ask={step.name}")
    typed = mistype_every_number(tab, "main")
    expect typed.is_empty() == (step is :who | :talk)
    match way {
      :the_plan => {}
      :next => tab.press("enter")
      :reload => tab.reload()
    }

    if tab.address().contains("ask=") { tab.click("The plan") }
    reasons = tab.texts(css(".open-questions li")).join(" ")
    tab.close()
    typed.filter(text => not reasons.contains(text)).map(text => "{step.name} {text}")
  })
}

test "however she goes on, whatever can't be read on any question is named in place of a plan" {
  set_time_limit(480s)
  expect WayOn.all.flat_map(ignored_entries) == []
}

test "each of the policy's numbers says what it takes" {
  tab = open_with(example.room_12(), "/?plan=steps")
  tab.click("Policy")
  typed = mistype_every_number(tab, "dialog")
  tab.click("Done")
  expect tab.texts(css("dialog [role=alert]")).count(text => text.starts_with("Enter from 0 to"))
    == typed.size
  expect tab.is_disabled("Undo")
}

test "the next question names the entry too, and leads back to it" {
  tab = open_with(example.room_12(), "/?ask=sitting")
  fill(tab, "Standard minutes", "6o")
  problem = `"Standard minutes" can't be read. Change "6o" to a number from 1 to 600, or clear it.`
  expect tab.texts(css(".problems li")) == [problem]
  expect tab.attribute("Standard minutes", "aria-invalid") == "true"
  tab.click("Talked")
  expect tab.texts(css(".problems li")) == ["{problem} Which test is it?"]
  tab.click("Which test is it?")
  fill(tab, "Standard minutes", "75")
  expect tab.count(css(".problems li")) == 0

  // The correction was one step.
  tab.click("Undo")
  expect tab.value("Standard minutes") == "6o"
}

test "one of the day's times that's left blank stops Next, and keeps its answer" {
  tab = open_with(example.room_12(), "/?ask=sitting")
  tab.type("Buses leave", "")
  tab.click("Next")
  expect tab.address() == "/?ask=sitting" and tab.value("Buses leave") == ""
  tab.reload()
  expect tab.value("Buses leave") == "2:45 pm"
}

test "clearing an entry leaves the tick beside it, and a tick takes the entry back" {
  set_time_limit(120s)
  room = room_12_where([("Aisha", :absent)])
  for (address, field, tick) in [
    ("/?ask=back", "Time back for group 3", "Still out: group 3"),
    ("/?ask=pupils", "Late start for Aisha", "Absent: Aisha"),
  ] {
    tab = open_with(room, address)
    saved = tab.stored(:local, "incident")
    fill(tab, field, "10;50")
    fill(tab, field, "")
    expect tab.stored(:local, "incident") == saved

    fill(tab, field, "10;50")
    if tab.is_checked(tick) { tab.click(tick) }
    expect tab.value(field) == "10;50"
    tab.click(tick)
    expect tab.stored(:local, "incident") == saved and tab.value(field) == ""
    tab.close()
  }
}

test "an entry for the rest can still be cleared once they've all been put in groups" {
  var room = settling_class()
  ben_and_cy = ids_of(room, ["Ben", "Cy"])
  group_with(edit room, "Cy").pupils = ben_and_cy
  tab = open_with(room, "/?ask=back")
  fill(tab, "Time back for Ada", "10;35")
  pick(tab, "Pupils in group 2", "Ada")
  fill(tab, "Time back for Anyone else", "")
  tab.click("The plan")
  expect tab.texts(css("h1")) == ["4 can resume."]
}
