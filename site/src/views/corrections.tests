// A slip that's corrected leaves no trace: the proctor gets the questions and the plan that she'd
// have got by typing the right time at once.
import test_tabs { css }
import ../rules/clock { at }
import ../rules/rooms { busy_room, caused_by }
import ../rules/steps { Step }
import ./helpers { fill, open_with }

with test_tabs

// Each outage has a field called "Began at".
const network_began = css("#began-{caused_by(busy_room(), :network).id}")

data Typing { step: Step, field: Text, text: Text }

// A time that's impossible in that room, and the one that was meant.
table Slip    | step: Step | field: Str                | wrong: Str | right: Str {
  start       | :sitting   | "Test began at"           | "1102"     | "1002"
  lunch_from  | :sitting   | "Lunch begins"            | "925"      | "1125"
  lunch_ends  | :sitting   | "Lunch ends"              | "1105"     | "1205"
  bus         | :sitting   | "Buses leave"             | "930"      | "230"
  own_bus     | :pupils    | "Bus for Lily"            | "920"      | "1120"
  theos_bus   | :pupils    | "Bus for Theo"            | "950"      | "1150"
  late_early  | :pupils    | "Late start for Nora"     | "906"      | "1006"
  late_ahead  | :pupils    | "Late start for Nora"     | "1126"     | "1026"
  began_early | :what      | "Began at"                | "927"      | "1027"
  began_late  | :what      | "Began at"                | "1047"     | "1027"
  out_late    | :left      | "Time out for trip 1"     | "1042"     | "1032"
  back_early  | :back      | "Time back for group 2"   | "1015"     | "1051"
  back_late   | :back      | "Time back for group 2"   | "1051p"    | "1051"
  out_early   | :left      | "Time out for trip 1"     | "932"      | "1032"
  out_ahead   | :left      | "Time out for trip 1"     | "1132"     | "1032"
  stop_early  | :stopped   | "Time of stop 1"          | "951"      | "1051"
  stop_ahead  | :stopped   | "Time of stop 1"          | "1151"     | "1051"
  hand_in     | :handed_in | "Time that Ben handed in" | "1124"     | "1024"
  unreadable  | :sitting   | "Buses leave"             | "11;25"    | "1125"
  now         | :now       | "The time now"            | "1025"     | "1105"
}

fn Slip.typing(self, text: Str) -> Typing { Typing { step: @step, field: @field, text } }

// Each question that's asked along the way, and then the plan. She always says that they were
// stopped.
fn told_after(entries: [Typing]) -> List<Text> {
  tab = open_with(busy_room(), "/?ask=talk")
  var told = List<Text>()
  for entry in entries {
    tab.click(entry.step.label)
    field: Text = if entry.field == "Began at" { network_began } else { entry.field }
    fill(tab, field, entry.text)
    while tab.count(css("dialog")) > 0 {
      told.append(tab.texts(css("dialog :is(h2, p)")))
      tab.click(css("dialog .primary"))
    }
  }

  tab.visit("/?plan=note")
  expect tab.is_visible("Policy applied")
  told.append(tab.texts(css("article p")))
  tab.close()
  told
}

// The slips that make a difference, if `meanwhile` is typed before they're corrected.
fn those_that_matter(slips: [Slip], meanwhile: [Typing]) -> List<Slip> {
  slips.filter(slip => {
    (wrong, right) = (slip.typing(slip.wrong), slip.typing(slip.right))
    slipped = told_after([wrong] + meanwhile + [right])
    slipped != told_after([right] + meanwhile) and slipped != told_after(meanwhile + [right])
  })
}

// The class list needs Chromium, which is slow, so its slips have tests of their own.
const in_the_class = Slip.all.filter(slip => slip.step == :pupils)
const elsewhere = Slip.all.filter(slip => slip.step != :pupils)

const moving_on = Typing { step: :now, field: "The time now", text: "1110" }
const theos_return = Typing { step: :back, field: "Time back for group 3", text: "1045" }

test "an impossible time that's corrected at once makes no difference" {
  set_time_limit(480s)
  expect those_that_matter(elsewhere, []) == []
}

test "an impossible time that's corrected after the time was moved on makes no difference" {
  set_time_limit(480s)
  expect those_that_matter(elsewhere, [moving_on]) == []
}

test "an impossible time that's corrected after a return was given makes no difference" {
  set_time_limit(480s)
  expect those_that_matter(elsewhere, [theos_return]) == []
}

test "an impossible time in the class list makes no difference, once it's corrected" {
  set_time_limit(480s)
  expect those_that_matter(in_the_class, [moving_on]) == []
  expect those_that_matter(in_the_class, [theos_return]) == []
}
