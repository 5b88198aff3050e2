import ./clock { Minute, at }
import ./day { gap, morning }
import ./example
import ./policy
import ./rooms { back_in, named, stop }
import ./ruling { Sketch }

fn workings_for(incident: Incident, name: Str) -> List<Text> {
  entries = plan.entries_of(incident, at(10, 55))
  entry = entries.first_where(each => each.pupil.name == name) else panic("no such pupil")
  workings(incident, entry.story)
}

fn called(all: [Str]) -> List<Pupil> { all.map(name => Pupil { id: 0, name }) }

expect names(called(["Ada"])) == "Ada"
expect names(called(["Ada", "Ben", "Cy"])) == "Ada, Ben and Cy"
expect names(called(["Li, Ada", "Ng, Ben", "Cy"])) == "Li, Ada; Ng, Ben and Cy"
expect few_names(called(["A", "B", "C", "D", "E"])) == "A, B, C and 2 more"

test "the workings show that an overlap is counted once" {
  expect workings_for(example.room_12(), "Mateo") == [
    "Allowed 60 minutes, from 10:00 am.",
    "Network failure, from 10:28 am to 10:41 am.",
    "Device failure, from 10:36 am to 10:47 am.",
    "Lost 19 minutes, and not 24, since time that overlaps is counted once.",
    "Worked 36 minutes, which leaves 60 − 36 = 24 minutes owed.",
    "Working from 10:55 am ends at 11:19 am. That fits before leaving for the bus at 2:40 pm.",
  ]
}

test "the workings name what a pupil has to leave for" {
  var room = example.room_12()
  expect workings_for(room, "Lily").last()
    == "That doesn't fit before leaving for the bus at 11:15 am, so it's given at a makeup."
  expect workings_for(room, "Hana")[0] == "Allowed 90 minutes (50% extra), from 10:00 am."
  expect workings_for(room, "Hana")[4]
    .starts_with("Working from 10:55 am, with a pause for lunch, ends at 12:13 pm")
  room.policy.may_pause_for_lunch = false
  expect workings_for(room, "Hana").last()
    == "That doesn't fit before leaving for lunch at 11:30 am, so it's given at a makeup."
}

test "a bus that means leaving just as lunch begins is still called a bus" {
  var room = example.room_12()
  named(edit room, "Hana").own_bus = at(11, 35)
  expect workings_for(room, "Hana").last()
    == "That doesn't fit before leaving for the bus at 11:30 am, so it's given at a makeup."
}

fn decided_at(now: Minute, day: Day) -> Ruling {
  ruling.decide(ruling.Situation { day, discussed: false, left_alone: false }, now, 45)
}

test "nobody pauses for a lunch that begins as she finishes" {
  expect cautions(decided_at(at(11, 0), morning([gap(at(10, 10), at(10, 40))]))).is_empty()
  expect cautions(decided_at(at(11, 0), morning([gap(at(10, 10), at(10, 41))])))
    == ["Pause for a supervised lunch, 11:30 to 12:00."]
}

test "an outage after a pupil's time was up costs her nothing" {
  expect decided_at(at(11, 20), morning([gap(at(11, 5), none)])).lost() == 0
}

// Everything that's said about one ruling: its headline, its line in the note, its slip, and the
// end of its workings.
fn said(decided: Ruling) -> List<Text> {
  (heading, message) = slip(decided)
  [
    headline(decided),
    instructions(decided).join(" "),
    heading,
    message,
    conclusion(Incident {}, decided),
  ]
}

test "a pupil who has finished is given the time that she did, and not the time now" {
  expect said(decided_at(at(11, 20), morning([gap(at(10, 10), at(10, 15))]))) == [
    "Time was up at 11:05 am",
    "had the full time by 11:05 am.",
    "You're finished",
    "You've had all of your time.",
    "Had the full time by 11:05 am.",
  ]
}

test "a finished pupil is sent for review if she talked or left alone, and her slip doesn't say so" {
  for (discussed, left_alone) in [(true, false), (false, true), (true, true)] {
    situation = ruling.Situation { day: morning([]), discussed, left_alone }
    expect said(ruling.decide(situation, at(11, 20), 45)) == [
      "Time was up at 11:00 am",
      "had the full time by 11:00 am. The coordinator has to review this test.",
      "You're finished",
      "You've had all of your time.",
      "Had the full time by 11:00 am, but the coordinator has to review the test.",
    ]
  }
}

test "a pupil is told of a restart that's even one minute away" {
  day = morning([gap(at(10, 30), at(10, 51))])
  expect said(decided_at(at(10, 50), day)) == [
    "Finish at 11:21 am",
    "resume with 30 minutes owed, and finish at 11:21 am. Start again at 10:51 am.",
    "Finish at 11:21 am",
    "At 10:50 am you had 30 minutes left. Start again at 10:51 am.",
    "Working from 10:51 am ends at 11:21 am. That fits before leaving for the bus at 2:40 pm.",
  ]
  expect cautions(decided_at(at(10, 51), day)).is_empty()
}

test "a waiting pupil's deadline is the same wherever it's given" {
  expect said(decided_at(at(10, 40), morning([gap(at(10, 25), none)]))) == [
    "Must be back by 11:10 am",
    "waiting with 35 minutes owed. A makeup is needed unless back in by 11:10 am.",
    "Please wait quietly",
    "Your clock is stopped. You still have 35 minutes.",
    "Can still finish today if back in by 11:10 am. After that it's a makeup.",
  ]
}

test "a pupil who was kept out for too long keeps her form, and the workings give the limit" {
  expect said(decided_at(at(11, 11), morning([gap(at(10, 25), none)]))) == [
    "Kept out for too long",
    "makeup of 35 minutes, on the same form. Kept out for too long.",
    "Stop for today",
    "You still have 35 minutes, to use on another day.",
    "The policy allows 45 minutes to be lost, so the rest is given at a makeup.",
  ]
}

test "a pupil who left alone gets a different form, and her slip gives no reason" {
  day = morning([gap(at(10, 25), at(10, 30))])
  situation = ruling.Situation { day, discussed: false, left_alone: true }
  expect said(ruling.decide(situation, at(10, 40), 45)) == [
    "Left the room without an adult",
    "makeup of 25 minutes, on a different form. Left the room without an adult.",
    "Stop for today",
    "You still have 25 minutes, to use on another day.",
    "Left the room without an adult, so the rest is given at a makeup, on a different form.",
  ]
}

test "a group is only tagged with what's true of everyone in it" {
  var room = example.room_12()

  // Ivy's own bus leaves with the others, so she's still in a group with Omar.
  named(edit room, "Ivy").own_bus = room.sitting.bus
  tagged = plan.groups_of(plan.entries_of(room, at(10, 55)))
    .filter(group => not tags(group).is_empty())
    .map(group => "{names(group.pupils)}: {tags(group).join(", ")}")
  expect tagged == [
    "Caleb and Nora: Talked",
    "Hana and Victor: 50% extra",
    "Jonah: Left the room",
    "Lily: Bus at 11:20 am",
  ]
}

type Soon = Int where 10 <= it <= 200

test "a pupil is told of a supervised lunch just when she may work after one that isn't over" (
  sketch: Sketch,
  now: Soon,
) {
  day = sketch.day()
  decided = decided_at(now, day)
  may_work_after_lunch = match decided.outcome {
    :resume(_, finish) => finish > day.lunch.until
    // Only the time to settle can bring a deadline forward into lunch.
    :wait(back_by) if day.gaps.any(each => each.until is none and each.settling > 0) =>
      back_by >= day.lunch.from
    :wait(back_by) => back_by >= day.lunch.until
    :makeup(_) | :finished(_) | :handed_in(_) => false
  }

  for told in [instructions(decided).join(" "), slip(decided).1] {
    expect told.contains("supervised lunch") == (may_work_after_lunch and now < day.lunch.until)
  }
}

test "a waiting pupil is sent to the supervised lunch if settling puts her deadline in it" {
  decided = decided_at(at(11, 0), morning([gap(at(10, 45), none, settling: 3)]))
  expect decided.outcome == :wait(at(11, 57))
  expect cautions(decided) == ["If still out, go to a supervised lunch, 11:30 to 12:00."]
}

test "the workings count a late restart that's still to come" {
  var room = example.room_12()
  back_in(edit room, "Theo", at(11, 14))
  expect workings_for(room, "Theo").last()
    == "Lost time will come to 46 minutes. The policy allows 45 minutes to be lost, so the rest is given at a makeup."
}

type Few = Int where 0 <= it <= 20

test "workings that blame the limit give a loss that's over it" (
  sketch: Sketch,
  now: Soon,
  limit: Few,
) {
  situation = ruling.Situation { day: sketch.day(), discussed: false, left_alone: false }
  decided = ruling.decide(situation, now, limit)
  if decided.outcome != :makeup(:out_too_long) { return }
  answers = Incident { policy: policy.Policy { most_minutes_lost: limit } }
  lines = workings(answers, Story { extra: :standard, setbacks: [], ruling: decided })
  losses = lines
    .filter(line => line.starts_with("Lost "))
    .filter_map(line => line.words().list().filter_map(word => word.to_int()).first())
  expect losses.any(lost => lost > limit)
}

test "a finished pupil is flagged just when she talked, left alone or lost more than the limit" (
  sketch: Sketch,
  limit: Few,
  discussed: Bool,
  left_alone: Bool,
) {
  day = sketch.day()
  decided = ruling.decide(ruling.Situation { day, discussed, left_alone }, 200, limit)
  :finished(end) = decided.outcome else return

  // Any minute before her finish that wasn't for work or for lunch was lost.
  at_lunch = max(0, min(end, day.lunch.until) - max(day.start, day.lunch.from))
  is_over = end - day.start - at_lunch - day.allowance > limit
  answers = Incident { policy: policy.Policy { most_minutes_lost: limit } }
  for told in [instructions(decided).join(" "), conclusion(answers, decided)] {
    expect told.contains("coordinator has to review") == (discussed or left_alone or is_over)
    expect told.contains("{limit}-minute limit") == is_over
  }
}

test "a minute under both a stop and an outage is a stopped one, and counts once toward the limit" {
  var room = example.room_12()
  stop(edit room, ["Theo"], at(10, 45))
  expect workings_for(room, "Theo")[3..] == [
    "Lost 17 minutes, and not 27, since time that overlaps is counted once.",
    "Stopped for 10 minutes, which makes 27 toward the limit.",
    "Worked 28 minutes, which leaves 60 − 28 = 32 minutes owed.",
    "Can still finish today if back in by 11:13 am. After that it's a makeup.",
  ]
}

test "a stop alone loses nothing, but can break the limit" {
  var room = example.room_12()
  stop(edit room, ["Ivy"], at(10, 9))
  expect workings_for(room, "Ivy")[2..] == [
    "Stopped for 46 minutes, which makes 46 toward the limit.",
    "Worked 9 minutes, which leaves 60 − 9 = 51 minutes owed.",
    "The policy allows 45 minutes to be lost, so the rest is given at a makeup.",
  ]
}

test "nothing that's said of a hand-in offers its minutes, or says that she had them" (
  sketch: Sketch,
  end: Soon,
  limit: Few,
  discussed: Bool,
  left_alone: Bool,
) {
  situation = ruling.Situation { day: sketch.day(), discussed, left_alone, handed_in: end }
  decided = ruling.decide(situation, 200, limit)
  if decided.owed == 0 { return }
  lines = workings(Incident {}, Story { extra: :standard, setbacks: [], ruling: decided })
  for told in said(decided) + lines {
    expect not ["owed", "full time", "all of your", "makeup", "still have"].any(
      words => told.replace("Allowed", "").contains(words)
    )
  }

  is_flagged = discussed or left_alone or decided.lost() > limit
  for told in [instructions(decided).join(" "), lines.join(" "), slip(decided).1] {
    expect told.contains("{minutes(decided.owed)} waived")
    expect told.contains("coordinator has to review") == (is_flagged and told != slip(decided).1)
  }
}

test "the workings add the time to settle to each outage that she's back from, and nothing else" {
  var room = example.room_12()
  room.policy.minutes_to_settle = 1
  expect workings_for(room, "Mateo")[1..4] == [
    "Network failure, from 10:28 am to 10:41 am, then 1 minute to settle.",
    "Device failure, from 10:36 am to 10:47 am, then 1 minute to settle.",
    "Lost 20 minutes, and not 26, since time that overlaps is counted once.",
  ]
  expect workings_for(room, "Jonah")[2]
    == "Out of the room without an adult, from 10:33 am to 10:38 am."
  expect workings_for(room, "Theo")[1] == "Network failure, from 10:28 am and still out."
}
