// The incident note, written from the proctor's answers and the plan.
import ./briefing
import ./clock { Minute }
import ./incident { Incident, Pupil }
import ./interruption { Interruption, Return }
import ./plan { Entry }
import ./policy
import ./questions
import ./ruling { Ruling, Verdict }
import ./wording

pub data Section { key heading: Text, lines: List<Text> }

// Sections that have nothing to say are left out.
pub fn sections(incident: Incident, now: Minute) -> List<Section> {
  spec ruled = plan.entries_of(incident, now)
  claim any section in result {
    every entry in ruled {
      any line in section.lines { is_line_for(line, entry, ruled) }
    }
  }

  entries = plan.entries_of(incident, now)
  all: List<Section> = [
    Section { heading: "The test", lines: about_the_test(incident) },
    Section {
      heading: "What happened",
      lines: incident.outages_and_stops().map(each => outage_or_stop(incident, each, now)),
    },
    Section { heading: "Test security", lines: security(incident, now) },
    Section {
      heading: "Outcomes as of {clock.text(now)}",
      lines: [briefing.summary(entries)] + outcomes(entries),
    },
    Section { heading: "Policy applied", lines: incident.policy.rules() },
    Section {
      heading: "Proctor's remarks",
      lines: incident.remarks.lines()
        .filter(line => not line.is_blank())
        .map(line => Text(line.trim())),
    },
  ]

  all.filter(section => not section.lines.is_empty())
}

pub fn as_text(note: [Section]) -> Text {
  var text = "INCIDENT NOTE\n"
  for section in note {
    text.add("\n{section.heading}\n")
    for line in section.lines { text.add("- {line}\n") }
  }

  text
}

fn about_the_test(incident: Incident) -> List<Text> {
  sitting = incident.sitting
  var lines = List<Text>()
  if not sitting.heading().is_empty() { lines.push("{sitting.heading()}.") }
  if sitting.date is some(date) { lines.push("Date: {date}.") }
  if not sitting.proctor.is_empty() { lines.push("Proctor: {sitting.proctor}.") }
  lines.append(attendance(incident))
  lines.push(
    "Lunch is from {clock.text(sitting.lunch.from)} to {clock.text(sitting.lunch.until)}, and the buses leave at {clock.text(sitting.bus)}."
  )
  for pupil in incident.pupils {
    if pupil.extra != :standard {
      lines.push(
        "{pupil.name} is allowed {wording.minutes(policy.allowance(sitting.length, pupil.extra))}."
      )
    }

    if pupil.own_bus is some(bus) {
      lines.push("{pupil.name}'s bus leaves at {clock.text(bus)}.")
    }
  }

  lines
}

fn attendance(incident: Incident) -> List<Text> {
  (sitting, present) = (incident.sitting, incident.present())
  on_time = present.count(pupil => pupil.attendance == :on_time)
  of_whom: Text = if on_time == present.size { "" } else { ", {on_time} of them" }
  var lines: List<Text> = [
    "{wording.pupils(present.size)} began{of_whom} at {clock.text(sitting.start)}, with a standard time of {wording.minutes(sitting.length)}.",
  ]
  absent = incident.pupils.filter(pupil => not pupil.is_present())
  if not absent.is_empty() { lines.push("Absent: {wording.names(absent)}.") }
  for pupil in present {
    if pupil.late_start() is some(start) {
      lines.push("{pupil.name} began late, at {clock.text(start)}.")
    }

    if pupil.handed_in_at() is some(end) {
      lines.push("{pupil.name} handed in early, at {clock.text(end)}.")
    }
  }

  lines
}

fn outage_or_stop(incident: Incident, interruption: Interruption, now: Minute) -> Text {
  touched = incident.pupils.filter(pupil => pupil.is_touched_by(interruption))
  account(incident, interruption, touched, now)
}

// One who left after handing in isn't touched by it, but she did leave.
fn trip(incident: Incident, interruption: Interruption, now: Minute) -> Text {
  left = incident.present_in(interruption.who)
  done = left.filter(pupil => not pupil.is_touched_by(interruption))
  text = account(incident, interruption, left, now)
  if done.is_empty() { text } else { "{text} {wording.names(done)} had already handed in." }
}

fn account(incident: Incident, interruption: Interruption, affected: [Pupil], now: Minute) -> Text {
  var text = "{interruption.title()}: {whom(incident, affected)}."
  returns = returns_in_order(interruption, affected)
  for back in returns {
    pupils = affected.filter(pupil => interruption.return_of(pupil.id) == back)
    status = match back {
      :at(minute) if minute > now => "Due back at {clock.text(minute)}"
      :at(minute) => "Back at {clock.text(minute)}"
      else => "Still out"
    }

    if returns.size > 1 {
      text.add(" {status}: {wording.names(pupils)}.")
    } else if interruption.cause != :stopped or back != :still_out {
      text.add(" {status}.")
    }
  }

  text
}

fn returns_in_order(interruption: Interruption, affected: [Pupil]) -> List<Return> {
  var returns = List<Return>()
  for pupil in affected {
    back = interruption.return_of(pupil.id)
    if not returns.has(back) { returns.push(back) }
  }

  returns.sorted_by(back => (back.minute() is none, back.minute() else 0))
}

// Names whichever is shorter: those who were affected, or those who weren't.
fn whom(incident: Incident, some_of_them: [Pupil]) -> Text {
  if some_of_them.is_empty() { return "nobody's test was affected" }
  others = incident.present().filter(pupil => not some_of_them.has(pupil))
  if others.is_empty() { return "the whole class" }
  if others.size < some_of_them.size {
    "everyone except {wording.names(others)}"
  } else {
    wording.names(some_of_them)
  }
}

fn security(incident: Incident, now: Minute) -> List<Text> {
  var lines = incident.trips().map(each => trip(incident, each, now))
  if lines.is_empty() { lines.push("Nobody left the room.") }
  talkers = incident.present_in(incident.discussed)
  lines.push(
    if talkers.is_empty() {
      "Nobody discussed the questions."
    } else {
      "Discussed the questions: {whom(incident, talkers)}."
    }
  )
  lines
}

// The line gives this pupil's own instructions, after the names of all who are told the same.
spec fn is_line_for(line: Text, entry: Entry, entries: [Entry]) -> Bool {
  own = entry.story.ruling
  line == outcome_line(briefing.told_by(own, entries), own)
}

spec fn is_same_sitting(a: Ruling, b: Ruling) -> Bool {
  a.now == b.now and a.situation.day.lunch == b.situation.day.lunch
}

fn outcome_line(pupils: [Pupil], decided: Ruling) -> Text {
  "{wording.names(pupils)}: {wording.instructions(decided).join(" ")}"
}

fn outcomes(entries: [Entry]) -> List<Text> {
  proved require every a in entries {
    every b in entries { is_same_sitting(a.story.ruling, b.story.ruling) }
  }

  // Every pupil has her own line, and every line is some pupil's own.
  claim every entry in entries {
    any line in result { is_line_for(line, entry, entries) }
  }

  claim every line in result {
    any entry in entries { is_line_for(line, entry, entries) }
  }

  batches = Verdict.all.flat_map(verdict => briefing.batches(entries, verdict))
  prove every batch in batches { batch.pupils == briefing.told_by(batch.ruling, entries) }
  prove every batch in batches {
    any entry in entries { entry.story.ruling == batch.ruling }
  }

  lines = batches.map(batch => outcome_line(batch.pupils, batch.ruling))
  prove every entry in entries {
    any line in lines { is_line_for(line, entry, entries) }
  } by {
    verdict = entry.story.ruling.outcome.verdict()
    prove Verdict.all.has(verdict)
    prove every batch in briefing.batches(entries, verdict) { batches.has(batch) }
    prove any batch in batches { briefing.stands_for(batch.ruling, entry.story.ruling) }
    if batches.find_where(batch => briefing.stands_for(batch.ruling, entry.story.ruling))
        is some(index) {
      told_in_the_same_words(batches[index].pupils, batches[index].ruling, entry.story.ruling)
      filter_same(
        entries,
        other => briefing.stands_for(batches[index].ruling, other.story.ruling),
        other => briefing.stands_for(entry.story.ruling, other.story.ruling),
      )
      prove batches[index].pupils == briefing.told_by(entry.story.ruling, entries)
      prove is_line_for(lines[index], entry, entries)
    }
  }

  lines
}

proof fn told_in_the_same_words(pupils: [Pupil], a: Ruling, b: Ruling) {
  require briefing.stands_for(a, b), is_same_sitting(a, b)
  claim outcome_line(pupils, a) == outcome_line(pupils, b)
}
