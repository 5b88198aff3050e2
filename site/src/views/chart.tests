import test_tabs { BrowserTab, css }
import ../rules/clock { at }
import ../rules/rooms { room_12_stopped }
import ./helpers { open_with }

with test_tabs

// Room 12 at 2:30, with its four makeups stopped at 10:55. Caleb's is the first lane, and Lily's
// the third.
fn open_afternoon(width: Int) -> BrowserTab {
  tab = open_with(room_12_stopped(at(14, 30)), "/?plan=steps")
  tab.resize(width, 900)
  tab
}

test "the mark for leaving is clear of the number that it falls on" {
  set_time_limit(120s)
  for width in [360, 1280] {
    tab = open_afternoon(width)
    mark = tab.bounding_box(css("details:nth-of-type(1) .must-leave"))
    number = tab.bounding_box(css("details:nth-of-type(1) .kind-deferred b"))
    expect tab.texts(css("details:nth-of-type(1) .kind-deferred b")) == ["18"]
    expect number.x < mark.x < number.x + number.width and mark.y + mark.height <= number.y
    tab.close()
  }
}

test "a lane's numbers are written out just when one doesn't fit in its stretch" {
  set_time_limit(120s)
  tab = open_afternoon(1280)
  expect tab.texts(css("details:nth-of-type(1) b")) == ["28", "13", "14", "35", "150", "18"]
  expect not tab.is_visible(css("details:nth-of-type(1) .small-print span"))
  expect tab.texts(css("details:nth-of-type(3) .small-print span"))
    == ["Worked 28 · Lost 24 · Worked 3 · Stopped 20 · Owed at a makeup 29"]

  tab.resize(360, 900)
  expect tab.texts(css("details:nth-of-type(1) .small-print span"))
    == ["Worked 28 · Lost 13 · Worked 14 · Stopped 35 · Stopped 150 · Owed at a makeup 18"]
  expect not tab.overflows_horizontally(css("html"))
}
