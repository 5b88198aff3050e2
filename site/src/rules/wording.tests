import ./clock { at }
import ./day { gap, morning }
import ./example

fn workings_for(incident: Incident, name: Str) -> List<Text> {
  entries = plan.entries_of(incident, at(10, 55))
  entry = entries.first_where(each => each.pupil.name == name) else panic("no such pupil")
  workings(incident, entry.story)
}

fn called(all: [Str]) -> List<Pupil> { all.map(name => Pupil { id: 0, name }) }

expect names(called(["Ada"])) == "Ada"
expect names(called(["Ada", "Ben", "Cy"])) == "Ada, Ben and Cy"
expect names(called(["Li, Ada", "Ng, Ben", "Cy"])) == "Li, Ada; Ng, Ben and Cy"
expect few_names(called(["A", "B", "C", "D", "E"])) == "A, B, C and 2 more"

test "the workings show that an overlap is counted once" {
  expect workings_for(example.room_12(), "Mateo") == [
    "Allowed 60 minutes, from 10:00 am.",
    "Network failure, from 10:28 am to 10:41 am.",
    "Device failure, from 10:36 am to 10:47 am.",
    "Lost 19 minutes, and not 24, since time that overlaps is counted once.",
    "Worked 36 minutes, which leaves 60 − 36 = 24 minutes owed.",
    "Working from 10:55 am ends at 11:19 am. That fits before leaving for the bus at 2:40 pm.",
  ]
}

test "the workings name what a pupil has to leave for" {
  var room = example.room_12()
  expect workings_for(room, "Lily").last()
    == "That doesn't fit before leaving for the bus at 11:15 am, so it's given at a makeup."
  expect workings_for(room, "Hana")[0] == "Allowed 90 minutes (50% extra), from 10:00 am."
  expect workings_for(room, "Hana")[4]
    .starts_with("Working from 10:55 am, with a pause for lunch, ends at 12:13 pm")
  room.policy.may_pause_for_lunch = false
  expect workings_for(room, "Hana").last()
    == "That doesn't fit before leaving for lunch at 11:30 am, so it's given at a makeup."
}

test "a bus that means leaving just as lunch begins is still called a bus" {
  var room = example.room_12()
  room.pupils[7].own_bus = at(11, 35)
  expect workings_for(room, "Hana").last()
    == "That doesn't fit before leaving for the bus at 11:30 am, so it's given at a makeup."
}

fn decided_at(now: Minute, day: Day) -> Ruling {
  ruling.decide(ruling.Situation { day, discussed: false, left_alone: false }, now, 45)
}

test "nobody pauses for a lunch that begins as she finishes" {
  expect cautions(decided_at(at(11, 0), morning([gap(at(10, 10), at(10, 40))]))).is_empty()
  expect cautions(decided_at(at(11, 0), morning([gap(at(10, 10), at(10, 41))])))
    == ["Pause for a supervised lunch, 11:30 to 12:00."]
}

test "an outage after a pupil's time was up costs her nothing" {
  expect lost_so_far(decided_at(at(11, 20), morning([gap(at(11, 5), none)]))) == 0
}
