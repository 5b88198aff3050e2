import ./clock { at }

const noon_lunch = Lunch { from: at(12, 0), until: at(12, 30) }

test "pupils stop in time to reach the bus" {
  expect Policy {}.must_leave(at(10, 0), noon_lunch, at(14, 45)) == at(14, 40)
}

test "where they may not pause, lunch ends a morning test but not an afternoon one" {
  strict = Policy { may_pause_for_lunch: false }
  expect strict.must_leave(at(10, 0), noon_lunch, at(14, 45)) == at(12, 0)
  expect strict.must_leave(at(10, 0), noon_lunch, at(11, 30)) == at(11, 25)
  expect strict.must_leave(at(12, 30), noon_lunch, at(14, 45)) == at(14, 40)
}

test "the policy has a rule for settling only above 0" {
  usual = Policy {}.rules()
  expect usual.size == 6 and not usual.any(rule => rule.contains("settle"))
  expect Policy { minutes_to_settle: 1 }.rules()
    == usual + ["After an outage, a pupil has 1 minute to settle before her clock runs again."]
}
