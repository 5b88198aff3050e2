// The sample district policy: the parts that a district might set differently.
import json { Json }
import ./clock { Minute }
import ./day { Allowance, Lunch, Settling }
import ./range { Range }

pub const lost_limits = Range { least: 0, most: 600 }
pub const bus_margins = Range { least: 0, most: 60 }
pub const test_lengths = Range { least: 1, most: 600 }

pub type LostLimit = Int where lost_limits.least <= it <= lost_limits.most
pub type BusMargin = Int where bus_margins.least <= it <= bus_margins.most
pub type TestLength = Int where test_lengths.least <= it <= test_lengths.most

pub data Policy {
  most_minutes_lost: LostLimit = 45,
  minutes_to_reach_bus: BusMargin = 5,
  may_pause_for_lunch: Bool = true,
  minutes_to_settle: Settling = 0,
}

pub Policy is Json

pub table ExtraTime | percent: Int | label: Str {
  standard          | 100          | "Standard time"
  quarter           | 125          | "25% extra"
  half              | 150          | "50% extra"
  double            | 200          | "Double time"
}

pub ExtraTime is Json

// Part of a minute is rounded up, in the pupil's favor.
pub fn allowance(length: TestLength, extra: ExtraTime) -> Allowance {
  claim (result - 1) * 100 < length * extra.percent <= result * 100
  claim result - length == match extra {
    :standard => 0
    :quarter => (length + 3) / 4
    :half => (length + 1) / 2
    :double => length
  }

  (length * extra.percent).ceil_div(100)
}

// A pupil has to stop in time for her bus, and for lunch too if she may not come back from it.
pub fn Policy.must_leave(self, start: Minute, lunch: Lunch, bus: Minute) -> Minute {
  spec for_bus = max(0, bus - @minutes_to_reach_bus)
  spec is_lunch_final = not @may_pause_for_lunch and start < lunch.until
  claim result <= for_bus
  claim if is_lunch_final { result <= lunch.from }
  claim result == for_bus or (is_lunch_final and result == lunch.from)

  leaves_for_bus = max(0, bus - @minutes_to_reach_bus)
  if @may_pause_for_lunch or lunch.until <= start { return leaves_for_bus }
  min(leaves_for_bus, lunch.from)
}

// The whole policy in words, as it's shown to the proctor and quoted in her note.
pub fn Policy.rules(self) -> List<Text> {
  lunch = if @may_pause_for_lunch {
    "Pupils may pause for a supervised lunch, and finish after it."
  } else {
    "A test that began before lunch has to end by lunch."
  }

  var rules: List<Text> = [
    "The clock stops for any pupil who can't work. Interruptions that overlap count once.",
    "Extra time is rounded up to a whole minute.",
    "Pupils resume only if all the time that they're owed fits before they must leave, which is at least {@minutes_to_reach_bus.with_noun("minute", "minutes")} before their bus.",
    lunch,
    "A pupil who loses more than {@most_minutes_lost.with_noun("minute", "minutes")} finishes at a makeup.",
    "A pupil who discussed the questions, or left the room without an adult, finishes at a makeup on a different form.",
  ]
  if @minutes_to_settle > 0 {
    rules.push(
      "After an outage, a pupil has {@minutes_to_settle.with_noun("minute", "minutes")} to settle before her clock runs again."
    )
  }

  rules
}

expect ExtraTime.all.map(extra => allowance(45, extra)) == [45, 57, 68, 90]
