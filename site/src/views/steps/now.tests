import test_tabs { open_blank_tab }
import time
import ../../rules/clock
import ../helpers { fill, open_with, small_class }

with test_tabs

test "the clock button gives the time where the proctor is" {
  tab = open_blank_tab()
  tab.set_time_zone("Asia/Kolkata")
  tab.visit("/?ask=now")
  tab.click("Use the clock")
  there = time.time_of_day(Clock.now() + 330m)
  expect tab.value("The time now") == clock.text(clock.at(there.hour, there.minute))
}

test "a time after the last bus gets a warning" {
  warning = "The buses have left by then, so nobody can be told to resume."
  tab = open_with(small_class(), "/?ask=now")
  fill(tab, "The time now", "10:55 pm")
  expect tab.is_visible(warning)
  fill(tab, "The time now", "10:55")
  expect not tab.is_visible(warning)
}
