// A ruling in words, for the proctor.
import ./clock
import ./day { Day, Gap }
import ./incident { Incident, Pupil }
import ./plan { Group, Setback, Story }
import ./ruling { Reason, Ruling }

pub fn minutes(count: Int) -> Text { count.with_noun("minute", "minutes") }

pub fn pupils(count: Int) -> Text { count.with_noun("pupil", "pupils") }

// Such as "Ada, Ben and Cy". An item that has a comma in it makes the list take semicolons.
pub fn list(items: [Text]) -> Text {
  if items.size < 2 { return items.join("") }
  separator = if items.any(item => item.has(',')) { "; " } else { ", " }
  "{items[..items.size - 1].join(separator)} and {items[items.size - 1]}"
}

pub fn names(group: [Pupil]) -> Text { list(group.map(pupil => pupil.name)) }

pub fn few_names(group: [Pupil]) -> Text {
  if group.size <= 4 { return names(group) }
  list(group[..3].map(pupil => pupil.name) + ["{group.size - 3} more"])
}

pub table reason(why: Reason) -> Str {
  :discussed    => "Discussed the questions"
  :left_alone   => "Left the room without an adult"
  :no_time      => "Not enough time left today"
  :out_too_long => "Kept out for too long"
  :absent       => "Absent"
}

// Questions that may have got out aren't used again.
pub fn form(decided: Ruling) -> Str {
  spec is_trusted = not decided.situation.discussed and not decided.situation.left_alone
  claim (result == "The same form") == is_trusted

  if decided.situation.is_compromised() { "A different form" } else { "The same form" }
}

pub fn headline(decided: Ruling) -> Text {
  match decided.outcome {
    :finished(end) => "Time was up at {clock.text(end)}"
    :handed_in(end) => "Handed in at {clock.text(end)}"
    :resume(_, finish) => "Finish at {clock.text(finish)}"
    :wait(back_by) => "Must be back by {clock.text(back_by)}"
    :makeup(why) => reason(why)
  }
}

// What became of the minutes that she didn't work, such as "35 minutes waived".
pub fn balance(decided: Ruling) -> Text {
  "{minutes(decided.owed)} {if decided.outcome is :handed_in(_) { "waived" } else { "owed" }}"
}

pub fn setback(met: Setback) -> Text {
  ending = if met.gap.until is some(until) { "to {clock.text(until)}" } else { "and still out" }
  "{met.cause.noun}, from {clock.text(met.gap.from)} {ending}"
}

// Whether a pupil who resumes will have to stop for lunch and come back.
pub fn pauses_for_lunch(decided: Ruling) -> Bool {
  lunch = decided.situation.day.lunch
  decided.outcome is :resume(from, finish) and from < lunch.from < finish
}

// What a pupil who may finish today has to know, besides her time.
pub fn cautions(decided: Ruling) -> List<Text> {
  (now, lunch) = (decided.now, decided.situation.day.lunch)
  supervised: Text = "a supervised lunch, {clock.face(lunch.from)} to {clock.face(lunch.until)}"
  var found = List<Text>()
  match decided.outcome {
    :resume(from, _) => {
      after = if now < lunch.until <= from { ", after a supervised lunch" } else { "" }
      if from > now { found.push("Start again at {clock.text(from)}{after}.") }
      if pauses_for_lunch(decided) { found.push("Pause for {supervised}.") }
    }
    // Her deadline may be in lunch, since it leaves her time to settle.
    :wait(back_by) if now < lunch.until and lunch.from <= back_by =>
      found.push("If still out, go to {supervised}.")
    else => {}
  }

  found
}

// What the coordinator has to be told about a finished test.
pub fn flag(decided: Ruling) -> List<Text> {
  spec is_trusted = not decided.situation.discussed and not decided.situation.left_alone
  claim result.is_empty()
    == (decided.broken_limit is none
      and (is_trusted or decided.outcome is not :finished(_) | :handed_in(_)))

  review: Text = "The coordinator has to review this test."
  if decided.broken_limit is some(limit) {
    return ["Lost more than the {limit}-minute limit.", review]
  }

  if decided.outcome.verdict() == :finished and decided.situation.is_compromised() {
    [review]
  } else {
    []
  }
}

// The outcome in full, as it goes on the record.
pub fn instructions(decided: Ruling) -> List<Text> {
  owed = minutes(decided.owed)
  match decided.outcome {
    :resume(_, finish) =>
      ["resume with {owed} owed, and finish at {clock.text(finish)}."] + cautions(decided)
    :wait(back_by) => [
      "waiting with {owed} owed. A makeup is needed unless back in by {clock.text(back_by)}.",
    ] + cautions(decided)
    :makeup(why) => ["makeup of {owed}, on {form(decided).lower_ascii()}. {reason(why)}."]
    :finished(end) => ["had the full time by {clock.text(end)}."] + flag(decided)
    :handed_in(end) => ["handed in at {clock.text(end)}, with {balance(decided)}."] + flag(decided)
  }
}

// A heading and a message for the pupil herself. It gives no reason for a makeup.
pub fn slip(decided: Ruling) -> (Text, Text) {
  owed = minutes(decided.owed)
  match decided.outcome {
    :resume(_, _) => {
      left: Text = "At {clock.text(decided.now)} you had {owed} left."
      (headline(decided), ([left] + cautions(decided)).join(" "))
    }
    :wait(_) => {
      left: Text = "Your clock is stopped. You still have {owed}."
      ("Please wait quietly", ([left] + cautions(decided)).join(" "))
    }
    :makeup(_) => ("Stop for today", "You still have {owed}, to use on another day.")
    :finished(_) => ("You're finished", "You've had all of your time.")
    :handed_in(end) =>
      ("You're finished", "You handed in at {clock.text(end)}, with {balance(decided)}.")
  }
}

// What sets this group apart, other than its times.
pub fn tags(group: Group) -> List<Text> {
  story = group.story
  situation = story.ruling.situation
  var found = List<Text>()
  if situation.is_absent { found.push("Absent") }
  if story.late_start is some(start) { found.push("Began at {clock.text(start)}") }
  if situation.handed_in is some(end) { found.push("Handed in at {clock.text(end)}") }
  if story.extra != :standard { found.push(story.extra.label) }
  if group.pupils[0].own_bus is some(bus) and group.pupils.all(pupil => pupil.own_bus == bus) {
    found.push("Bus at {clock.text(bus)}")
  }

  if story.setbacks.any(met => met.cause.is_trip()) { found.push("Left the room") }
  if situation.discussed { found.push("Talked") }
  if story.ruling.broken_limit is not none { found.push("Over the limit") }
  found
}

// The steps from a pupil's allowance to her outcome, for a proctor who has to defend it.
pub fn workings(incident: Incident, story: Story) -> List<Text> {
  decided = story.ruling
  allowance = decided.situation.day.allowance
  extra = if story.extra == :standard { "" } else { " ({story.extra.label.lower_ascii()})" }
  from: Text = if decided.situation.is_absent {
    "but was absent"
  } else if story.late_start is some(start) {
    "from a late start at {clock.text(start)}"
  } else {
    "from {clock.text(incident.sitting.start)}"
  }

  var lines: List<Text> = ["Allowed {minutes(allowance)}{extra}, {from}."]
  for met in story.setbacks { lines.push("{setback(met)}{settling(met.gap)}.") }
  if loss(story) is some(line) { lines.push(line) }
  if stoppage(story) is some(line) { lines.push(line) }
  lines.push(
    "Worked {minutes(decided.worked)}, which leaves {allowance} − {decided.worked} = {balance(decided)}."
  )
  lines.push(conclusion(incident, decided))
  lines
}

fn settling(gap: Gap) -> Text {
  if gap.until is none or gap.settling == 0 { return "" }
  ", then {minutes(gap.settling)} to settle"
}

fn loss(story: Story) -> Text? {
  (decided, stops) = (story.ruling, story.stops())
  gaps = decided.situation.day.gaps
  if gaps.size == stops.size { return none }
  lost = story.lost_outside_stops()
  added_up = gaps.sum(gap => decided.lost_to([gap])) - stops.sum(gap => decided.lost_to([gap]))
  if added_up == lost { return "Lost {minutes(lost)}." }
  "Lost {minutes(lost)}, and not {added_up}, since time that overlaps is counted once."
}

fn stoppage(story: Story) -> Text? {
  if story.lost_to_stops() == 0 { return none }
  "Stopped for {minutes(story.lost_to_stops())}, which makes {story.ruling.lost()} toward the limit."
}

fn leaving(incident: Incident, day: Day) -> Text {
  is_for_lunch = not incident.policy.may_pause_for_lunch
    and day.start < day.lunch.until
    and day.must_leave == day.lunch.from
  "leaving for {if is_for_lunch { "lunch" } else { "the bus" }} at {clock.text(day.must_leave)}"
}

// How a flag is put at the end of the workings.
fn reservation(decided: Ruling) -> Text {
  review = "the coordinator has to review the test"
  if decided.broken_limit is some(limit) {
    return ", but lost more than the {limit}-minute limit, so {review}"
  }

  if decided.situation.is_compromised() { ", but {review}" } else { "" }
}

fn conclusion(incident: Incident, decided: Ruling) -> Text {
  day = decided.situation.day
  match decided.outcome {
    :finished(end) => "Had the full time by {clock.text(end)}{reservation(decided)}."
    :handed_in(end) => "Handed in at {clock.text(end)}{reservation(decided)}."
    :resume(from, finish) => {
      pause = if pauses_for_lunch(decided) { ", with a pause for lunch," } else { "" }
      "Working from {clock.text(from)}{pause} ends at {clock.text(finish)}. That fits before {leaving(incident, day)}."
    }
    :wait(back_by) =>
      "Can still finish today if back in by {clock.text(back_by)}. After that it's a makeup."
    :makeup(:no_time) =>
      "That doesn't fit before {leaving(incident, day)}, so it's given at a makeup."
    :makeup(:out_too_long) => {
      at_best = ruling.as_if_back(day, decided.now)
      in_all = at_best.lost(at_best.finish() else panic("she had the time to finish"))
      to_come: Text = if in_all > decided.lost() {
        "Lost time will come to {minutes(in_all)}. "
      } else {
        ""
      }

      "{to_come}The policy allows {minutes(incident.policy.most_minutes_lost)} to be lost, so the rest is given at a makeup."
    }
    :makeup(:absent) => "Absent, so the whole test is given at a makeup, on the same form."
    :makeup(why) => "{reason(why)}, so the rest is given at a makeup, on a different form."
  }
}
