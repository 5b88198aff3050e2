import ./clock { at }

pub fn gap(from: Minute, until: Minute?, settling: Settling = 0) -> Gap {
  Gap { from, until, settling }
}

// An hour's test from 10:00, with lunch from 11:30 to 12:00 and a bus to catch at 2:40.
pub fn morning(gaps: List<Gap>) -> Day {
  Day {
    start: at(10, 0),
    allowance: 60,
    gaps,
    lunch: Lunch { from: at(11, 30), until: at(12, 0) },
    must_leave: at(14, 40),
  }
}

test "the clock runs from the start, and stops when the allowance is used" {
  day = morning([])
  expect day.worked(at(9, 0)) == 0
  expect day.worked(at(10, 25)) == 25
  expect day.worked(at(13, 0)) == 60
  expect day.finish() == at(11, 0)
}

test "interruptions that overlap are counted once, in whatever order they come" {
  day = morning([gap(at(10, 35), at(10, 50)), gap(at(10, 30), at(10, 40))])
  expect day.lost(at(10, 55)) == 20
  expect day.worked(at(10, 55)) == 35
  expect day.finish() == at(11, 20)
}

test "an interruption costs nothing before the start, or during lunch" {
  day = morning([gap(at(9, 50), at(10, 5)), gap(at(10, 50), at(11, 45))])
  expect day.lost(at(12, 15)) == 5 + 40
  expect day.finish() == at(12, 15)
}

test "a test that ends just as lunch begins doesn't wait for lunch" {
  expect morning([gap(at(10, 10), at(10, 40))]).finish() == at(11, 30)
  expect morning([gap(at(10, 10), at(10, 41))]).finish() == at(12, 1)
}

test "the last minute before she leaves can be used, and no more" {
  expect Day { ..morning([]), must_leave: at(11, 0) }.finish() == at(11, 0)
  expect Day { ..morning([]), must_leave: at(10, 59) }.finish() is none
}

test "a pupil who is still out has no finishing time until she's back" {
  day = morning([gap(at(10, 10), at(10, 15)), gap(at(10, 30), none)])
  expect day.worked(at(11, 0)) == 25
  expect day.finish() is none
  expect day.back_at(at(10, 45)).finish() == at(11, 20)
}

test "the minutes to settle are lost, and any that overlap lunch or another gap count once" {
  outage = gap(at(10, 20), at(10, 30), settling: 3)
  expect (morning([outage]).lost(at(10, 40)), morning([outage]).finish()) == (13, at(11, 13))
  expect morning([outage, gap(at(10, 31), at(10, 35))]).finish() == at(11, 15)
  expect morning([outage, gap(at(10, 31), at(10, 35), settling: 3)]).finish() == at(11, 18)
  for (back, lost, finish) in [
    (at(11, 29), 40, at(12, 10)), (at(11, 57), 40, at(12, 10)), (at(11, 58), 41, at(12, 11)),
  ] {
    day = morning([gap(at(10, 50), back, settling: 3)])
    expect (day.lost(at(13, 0)), day.finish()) == (lost, finish)
  }
}

test "settling may run past the end of the day" {
  day = morning([gap(at(10, 50), clock.last_minute, settling: 10)])
  expect (day.worked(clock.last_minute), day.finish()) == (50, none)
}

test "a pupil who is still out will settle too, unless she's back by her start" {
  day = morning([gap(at(9, 50), none, settling: 3)])
  expect day.back_at(at(10, 0)).finish() == at(11, 0)
  expect day.back_at(at(10, 1)).finish() == at(11, 4)
}
