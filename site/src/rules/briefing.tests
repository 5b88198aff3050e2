import ./clock { at }
import ./example
import ./incident { Incident }
import ./rooms { named }

fn told(room: Incident, verdict: Verdict) -> List<Text> {
  batches(plan.entries_of(room, at(10, 55)), verdict).map(batch => wording.names(batch.pupils))
}

test "finishing times come in the order that they'll be called" {
  expect told(example.room_12(), :resume) == [
    "Ivy and Omar",
    "Aisha, Ben, Elena, Finn, Grace, Priya, Quinn, Rosa, Uma and Wren",
    "Mateo",
    "Dara, Kofi and Sam",
    "Hana and Victor",
  ]
}

test "a different bus doesn't split a finishing time that it has no effect on" {
  var room = example.room_12()
  named(edit room, "Ivy").own_bus = at(13, 0)
  expect told(room, :resume)[0] == "Ivy and Omar"
}

test "the summary counts each outcome that anyone has" {
  entries = plan.entries_of(example.room_12(), at(10, 55))
  expect summary(entries) == "18 can resume, 2 are waiting and 4 need a makeup."
  expect summary(entries[..1]) == "1 can resume."
}

test "every pupil is in exactly one batch, and is told her own figures" (
  room: Incident,
  now: clock.Minute,
) {
  entries = plan.entries_of(room, now)
  given = Verdict.all
    .flat_map(verdict => batches(entries, verdict))
    .flat_map(batch => batch.pupils.map(pupil => (pupil, batch.ruling.outcome, batch.ruling.owed)))
  expected =
    entries.map(entry => (entry.pupil, entry.story.ruling.outcome, entry.story.ruling.owed))
  expect given.size == expected.size
  for one in expected {
    expect given.count(other => other == one) == expected.count(other => other == one)
  }
}

test "the summary has the right words for one pupil, and for several" {
  later = plan.entries_of(example.room_12(), at(11, 5))
  expect summary(later) == "16 can resume, 2 are waiting, 4 need a makeup and 2 have finished."
  expect summary(later.filter(entry => entry.pupil.name is "Ben" | "Ivy" | "Lily" | "Zoe"))
    == "1 can resume, 1 is waiting, 1 needs a makeup and 1 has finished."
}
