import test_tabs { BrowserTab, css, wait }
import time
import ../../rules/clock { Minute, at }
import ../../rules/example
import ../../rules/incident { Incident }
import ../helpers { open_with }

with test_tabs

// The tests' clock starts on this day, just after 9:00 UTC.
fn dated_today() -> Incident {
  var room = example.room_12()
  room.sitting.date = time.Date.of(2027, 3, 1)
  room
}

fn wait_until(minute: Minute) {
  shown = time.time_of_day(Clock.now())
  wait(1m * (minute - at(shown.hour, shown.minute)))
}

fn old_plan_warning(tab: BrowserTab) -> List<Text> { tab.texts(css(".old-plan p")) }

test "a plan that's five minutes old says so by itself, and keeps its figures" {
  set_time_limit(120s)
  wait_until(at(10, 59))
  tab = open_with(dated_today(), "/?plan=steps")
  wait(58s)
  expect old_plan_warning(tab).is_empty()
  wait(3s)
  expect old_plan_warning(tab) == [
    "This plan is as of 10:55 am, and it's now 11:00 am. What fitted before the bus then may not fit now.",
  ]
  expect tab.texts(css(".outcome-card li", showing: "Aisha"))[0]
    .starts_with("11:13 am 18 minutes owed")
}
