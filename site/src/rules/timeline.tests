import ./clock { at }
import ./day { gap, morning }
import ./ruling { Situation, Sketch }

fn decided(day: Day, now: Minute) -> Ruling {
  ruling.decide(Situation { day, discussed: false, left_alone: false }, now, 45)
}

fn drawn(day: Day, now: Minute, stops: [Gap] = []) -> List<(Kind, Int)> {
  ruled = decided(day, now)
  (past(ruled, stops) + future(ruled, stops)).map(each => (each.kind, each.minutes()))
}

test "overlapping interruptions are one stretch, and lunch splits what's owed" {
  day = morning([gap(at(10, 10), at(10, 40)), gap(at(10, 30), at(10, 50))])
  expect drawn(day, at(11, 0))
    == [(:worked, 10), (:lost, 40), (:worked, 10), (:owed, 30), (:lunch, 30), (:owed, 10)]
}

test "a waiting pupil is drawn at her deadline, and a makeup from now" {
  day = morning([gap(at(10, 40), none)])
  expect drawn(Day { ..day, must_leave: at(11, 20) }, at(10, 50))
    == [(:worked, 40), (:lost, 10), (:waiting, 10), (:owed, 20)]
  expect drawn(Day { ..day, must_leave: at(11, 0) }, at(10, 50))
    == [(:worked, 40), (:lost, 10), (:deferred, 20)]
}

test "settling is drawn as lost, even after a deadline, but not under a stop" {
  outage = gap(at(10, 20), at(10, 39), settling: 3)
  expect drawn(morning([outage]), at(10, 40))
    == [(:worked, 20), (:lost, 20), (:lost, 2), (:owed, 40)]
  stop = gap(at(10, 40), at(10, 41))
  expect drawn(morning([outage, stop]), at(10, 45), stops: [stop])
    == [(:worked, 20), (:lost, 20), (:stopped, 1), (:lost, 1), (:worked, 3), (:owed, 37)]
  still_out = Day { ..morning([gap(at(10, 40), none, settling: 3)]), must_leave: at(11, 20) }
  expect drawn(still_out, at(10, 50))
    == [(:worked, 40), (:lost, 10), (:waiting, 7), (:lost, 3), (:owed, 20)]
}

test "a stop is drawn apart from the outage that it overlaps, up to a restart that's to come" {
  stop = gap(at(10, 30), at(10, 50))
  expect drawn(morning([gap(at(10, 20), at(10, 35)), stop]), at(10, 45), stops: [stop])
    == [(:worked, 20), (:lost, 10), (:stopped, 15), (:stopped, 5), (:owed, 40)]
}

test "nothing is drawn before the test began" {
  expect drawn(morning([]), at(9, 0)) == [(:owed, 60)]
  early_bus = Day { ..morning([]), must_leave: at(9, 57) }
  expect future(decided(early_bus, at(10, 30)), []).map(each => each.from) == [at(10, 0)]
}

type Soon = Int where 10 <= it <= 200

test "the stretches join up, and add up to the ruling's own figures" (sketch: Sketch, now: Soon) {
  ruled = decided(sketch.day(), now)
  stretches = past(ruled, []) + future(ruled, [])
  for index in 1..stretches.size { expect stretches[index].from == stretches[index - 1].until }
  expect stretches.filter(each => each.kind == :worked).sum(each => each.minutes()) == ruled.worked
  expect stretches.filter(each => each.kind is :owed | :deferred).sum(each => each.minutes())
    == ruled.owed
}

expect axis(at(9, 50), at(11, 12)).ticks().map(clock.face)
  == ["10:00", "10:15", "10:30", "10:45", "11:00", "11:15"]

test "a hand-in ends her lane, but for the minutes that she waived" {
  situation = Situation {
    day: morning([gap(at(10, 10), at(10, 15))]),
    discussed: false,
    left_alone: false,
    handed_in: at(10, 25),
  }

  ruled = ruling.decide(situation, at(14, 0), 45)
  expect (past(ruled, []) + future(ruled, [])).map(each => (each.kind, each.minutes()))
    == [(:worked, 10), (:lost, 5), (:worked, 10), (:waived, 40)]
}
