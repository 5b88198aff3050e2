// What's still missing or impossible in the answers to each question.
import unicode
import ./clock { Minute }
import ./day { open_minutes }
import ./incident { Incident, Pupil }
import ./interruption { Interruption, Return, Who, is_named }
import ./places
import ./plan
import ./problem { Problem, first_of, mistimed, unsettled }
import ./steps { Step }
import ./wording

part proofs/questions

pub fn problems(incident: Incident, step: Step) -> List<Text> {
  claim result.is_empty()
    == (is_settled(incident, step)
      and every entry in incident.unread { places.step_of(incident, entry) != step })

  unread = incident.unread.filter(entry => places.step_of(incident, entry) == step)
  unread.map(entry => places.problem_with(incident, entry))
    + answer_problems(incident, step).map(each => each.text)
}

fn answer_problems(incident: Incident, step: Step) -> List<Problem> {
  claim result.is_empty() == is_settled(incident, step)

  match step {
    :sitting => sitting_problems(incident)
    :pupils => pupil_problems(incident) + late_problems(incident)
    :what if incident.outages_and_stops().is_empty() => [unsettled("Choose what happened.")]
    // A stop is listed on these two, but its own question asks for its pupils and time.
    :what => incident.outages().filter_map(each => start_problem(incident, each))
    :who => incident.outages().filter_map(each => who_problem(incident, each))
    :back => incident.outages_and_stops().filter_map(each => return_problem(incident, each))
    :left => trip_problems(incident)
    :talk => talk_problems(incident)
    :stopped => stop_problems(incident)
    :handed_in => hand_in_problems(incident)
    :now => now_problems(incident)
  }
}

// What the claims mean by answers that are all there, and could all be true.
pub spec fn is_complete(incident: Incident) -> Bool {
  incident.unread.is_empty()
    and is_sitting_possible(incident)
    and is_anyone_present(incident)
    and are_pupils_possible(incident.pupils, incident.sitting.start)
    and are_starts_possible(incident)
    and (any each in incident.interruptions { each.cause is not :left_with_adult | :left_alone })
    and (incident.nobody_left
      or any each in incident.interruptions { each.cause is :left_with_adult | :left_alone })
    and (incident.discussed == :nobody or names_someone(incident, incident.discussed))
    and names_nobody_absent(incident, incident.discussed)
    and (incident.nobody_stopped or any each in incident.interruptions { each.cause == :stopped })
    and are_hand_ins_possible(incident)
    and incident.now is some(now)
    and is_nobody_ahead_of(incident, now)
    and every each in incident.interruptions {
      (each.from is some(from) and incident.sitting.start <= from <= now)
        and names_someone(incident, each.who)
        and are_returns_possible(incident, each)
        and (each.cause is not :left_with_adult | :left_alone | :stopped
          or were_all_there(incident, each))
    }
}

spec fn is_anyone_present(incident: Incident) -> Bool {
  any pupil in incident.pupils { pupil.attendance != :absent }
}

// A late start is after the class's, and isn't in lunch.
spec fn are_starts_possible(incident: Incident) -> Bool {
  lunch = incident.sitting.lunch
  every pupil in incident.pupils {
    if pupil.attendance is :late(start) {
      incident.sitting.start < start and (start < lunch.from or lunch.until <= start)
    }
  }
}

spec fn is_nobody_ahead_of(incident: Incident, now: Minute) -> Bool {
  every pupil in incident.pupils {
    not (pupil.attendance is :late(start) and start > now)
      and not (pupil.hand_in is :at(minute) and minute > now)
  }
}

spec fn are_hand_ins_possible(incident: Incident) -> Bool {
  (incident.nobody_handed_in or any pupil in incident.pupils { pupil.hand_in != :no })
    and every pupil in incident.pupils { is_hand_in_possible(incident, pupil) }
}

// She had begun, had time left and hadn't had to go, and wasn't in the middle of lunch or of
// anything that kept her out.
spec fn is_hand_in_possible(incident: Incident, pupil: Pupil) -> Bool {
  :at(minute) = pupil.hand_in else return pupil.hand_in == :no
  today = plan.story_of(incident, pupil, minute).ruling.situation.day
  pupil.attendance != :absent
    and today.start < minute <= today.must_leave
    and open_minutes(today, 0, minute) < today.allowance
    and not (today.lunch.from < minute < today.lunch.until)
    and every each in incident.interruptions {
      if is_named(each.who, pupil.id) and each.from is some(from) and from < minute {
        each.return_of(pupil.id) is :at(back) and back <= minute
      }
    }
}

// "Everyone" means those present.
spec fn names_nobody_absent(incident: Incident, who: Who) -> Bool {
  who == :everyone
    or every pupil in incident.pupils { pupil.attendance != :absent or not is_named(who, pupil.id) }
}

// Only a pupil who is there can leave the room, or be stopped.
spec fn were_all_there(incident: Incident, interruption: Interruption) -> Bool {
  names_nobody_absent(incident, interruption.who) and every pupil in incident.pupils {
    if is_named(interruption.who, pupil.id)
        and pupil.attendance is :late(start)
        and interruption.from is some(from) {
      start <= from
    }
  }
}

spec fn is_sitting_possible(incident: Incident) -> Bool {
  (start, lunch) = (incident.sitting.start, incident.sitting.lunch)
  incident.is_sitting_checked
    and lunch.from < lunch.until
    and (start < lunch.from or lunch.until <= start)
    and start < incident.sitting.bus
}

// Each pupil has a name of her own, and no bus of her own that leaves before the test.
spec fn are_pupils_possible(pupils: [Pupil], start: Minute) -> Bool {
  (every pupil in pupils {
    if pupil.own_bus is some(bus) { start < bus }
  })
    and every later in 0..pupils.size {
      every earlier in 0..later {
        unicode.name_key(pupils[earlier].name) != unicode.name_key(pupils[later].name)
      }
    }
}

spec fn names_someone(incident: Incident, who: Who) -> Bool {
  any pupil in incident.pupils { is_named(who, pupil.id) }
}

// Each pupil whom it affected is said to be still out, or was back after it began and before the
// last bus.
spec fn are_returns_possible(incident: Incident, interruption: Interruption) -> Bool {
  (every wave in interruption.waves { wave.pupils.size > 0 }) and every pupil in incident.pupils {
    not is_named(interruption.who, pupil.id)
      or pupil.attendance == :absent
      or match interruption.return_of(pupil.id) {
        :unanswered => false
        :at(back) => (interruption.from else 0) <= back
          and any rider in incident.pupils { back <= (rider.own_bus else incident.sitting.bus) }
        :still_out => true
      }
  }
}

// A plan is only made once this is empty, so that nothing is taken for granted on a pupil's behalf.
pub fn open_steps(incident: Incident) -> List<Step> {
  claim result.is_empty() == is_complete(incident)

  Step.all.filter(step => not problems(incident, step).is_empty())
}

// Whether the times that were typed can't all be read, or can't all be true. One that's missing
// doesn't count.
pub fn has_impossible_time(incident: Incident) -> Bool {
  claim if is_complete(incident) { not result }

  not incident.unread.is_empty()
    or Step.all.any(step => answer_problems(incident, step).any(each => each.has_impossible_time))
}

// A step that has nothing to ask yet has no problems, but it hasn't been answered either.
pub fn is_answered(incident: Incident, step: Step) -> Bool {
  if step is :who and incident.outages_and_stops().is_empty() { return false }
  if step is :back and not is_answered(incident, :who) { return false }
  problems(incident, step).is_empty()
}

// Until the proctor has said what time it is, the picture goes a little past the last that she
// gave.
pub fn latest_time(incident: Incident) -> Minute {
  times = incident.interruptions.flat_map(each => {
    returns = each.waves.map(wave => wave.back) + [each.back]
    (returns.map(back => back.minute()) + [each.from]).filter_map(minute => minute)
  })

  hand_ins = incident.pupils.filter_map(pupil => pupil.handed_in_at())
  latest = (times + hand_ins).max() else return incident.sitting.start
  min(latest + 5, clock.last_minute)
}

fn sitting_problems(incident: Incident) -> List<Problem> {
  claim result.is_empty() == is_sitting_possible(incident)

  sitting = incident.sitting
  var found = List<Problem>()
  if not incident.is_sitting_checked {
    found.push(unsettled("Look over the times, and press Next."))
  }

  if sitting.lunch.until <= sitting.lunch.from {
    found.push(mistimed("Lunch has to end after it begins."))
  }

  if sitting.lunch.from <= sitting.start < sitting.lunch.until {
    found.push(mistimed("The test can't begin during lunch."))
  }

  if sitting.bus <= sitting.start {
    found.push(mistimed("The buses have to leave after the test begins."))
  }

  found
}

fn pupil_problems(incident: Incident) -> List<Problem> {
  claim result.is_empty()
    == (is_anyone_present(incident)
      and are_pupils_possible(incident.pupils, incident.sitting.start))

  if incident.pupils.is_empty() { return [unsettled("Add at least one pupil.")] }
  var found = List<Problem>(), seen = Set<Text>()
  for at, pupil in incident.pupils {
    invariant every key: Text {
      seen.has(key) == any done in incident.pupils[..at] { unicode.name_key(done.name) == key }
    }

    name_key = unicode.name_key(pupil.name)
    if seen.has(name_key) {
      found.push(
        unsettled("Two pupils are called {pupil.name}. Add an initial to tell them apart.")
      )
    }

    seen.add(name_key)
    if pupil.own_bus is some(bus) and bus <= incident.sitting.start {
      found.push(
        mistimed("{pupil.name}'s bus leaves at {clock.text(bus)}, before the test has begun.")
      )
    }
  }

  if not incident.present().is_empty() { return found }
  nobody = unsettled("Everyone is marked absent, so nobody took the test.")
  [nobody.hiding(found)]
}

fn late_problems(incident: Incident) -> List<Problem> {
  claim result.is_empty() == are_starts_possible(incident)

  (sitting, lunch) = (incident.sitting, incident.sitting.lunch)
  incident.pupils.filter_map(pupil => {
    start = try pupil.late_start()
    began: Text = "{pupil.name} can't have begun late at {clock.text(start)}"
    if start <= sitting.start {
      return mistimed("{began}: the class began at {clock.text(sitting.start)}.")
    }

    if lunch.from <= start < lunch.until { return mistimed("{began}: that's during lunch.") }
    none
  })
}

fn start_problem(incident: Incident, interruption: Interruption) -> Problem? {
  from = interruption.from else return unsettled("{interruption.title()}: say when it began.")
  start = incident.sitting.start
  if from >= start { return none }
  mistimed("{interruption.title()}: the test didn't begin until {clock.text(start)}.")
}

fn who_problem(incident: Incident, interruption: Interruption) -> Problem? {
  claim (result is none) == names_someone(incident, interruption.who)

  if not incident.pupils_in(interruption.who).is_empty() { return none }
  unsettled("{interruption.title()}: choose at least one pupil.")
}

// `deed` is what the answer says of her, such as "left the room".
fn absence_problem(incident: Incident, who: Who, deed: Str) -> Text? {
  claim (result is none) == names_nobody_absent(incident, who)

  absent = incident.pupils_in(who).filter(pupil => not pupil.is_present())
  if who == :everyone or absent.is_empty() { return none }
  "{wording.names(absent)} {if absent.size == 1 { "is" } else { "are" }} marked absent, and so can't have {deed}."
}

fn presence_problem(incident: Incident, interruption: Interruption, deed: Str) -> Problem? {
  claim (result is none) == were_all_there(incident, interruption)

  if absence_problem(incident, interruption.who, deed) is some(why) { return mistimed(why) }
  from = try interruption.from
  for pupil in incident.pupils_in(interruption.who) {
    if pupil.late_start() is some(start) and from < start {
      return mistimed(
        "{pupil.name} didn't begin until {clock.text(start)}, and so can't have {deed} at {clock.text(from)}."
      )
    }
  }

  none
}

fn return_problem(incident: Incident, interruption: Interruption) -> Problem? {
  claim (result is none) == are_returns_possible(incident, interruption)

  (title, latest) = (interruption.title(), last_bus(incident))
  returns = incident.present_in(interruption.who).map(pupil => interruption.return_of(pupil.id))
  first_of([
    first_of(returns.map(back => misfit(title, back, interruption.from else 0, latest))),
    if interruption.waves.any(wave => wave.pupils.is_empty()) {
      unsettled("{title}: say who got back in at the other time, or remove it.")
    } else {
      none
    },
  ])
}

fn misfit(title: Str, back: Return, began: Minute, latest: Minute) -> Problem? {
  match back {
    :unanswered => unsettled("{title}: give a time that they were back, or tick \"Still out\".")
    :at(minute) if minute < began => mistimed("{title}: {clock.text(minute)} is before it began.")
    // This is nearly always "pm" where "am" was meant.
    :at(minute) if minute > latest =>
      mistimed("{title}: {clock.text(minute)} is after the last bus.")
    else => none
  }
}

pub fn last_bus(incident: Incident) -> Minute {
  incident.pupils.map(pupil => incident.bus_of(pupil)).max() else incident.sitting.bus
}

fn trip_problems(incident: Incident) -> List<Problem> {
  trips = incident.trips()
  if trips.is_empty() and not incident.nobody_left {
    return [unsettled("Say whether anyone left the room.")]
  }

  trips.filter_map(trip => first_of([
    who_problem(incident, trip),
    start_problem(incident, trip),
    return_problem(incident, trip),
    presence_problem(incident, trip, "left the room"),
  ]))
}

fn talk_problems(incident: Incident) -> List<Problem> {
  match incident.discussed {
    :unanswered => [unsettled("Say whether anyone discussed the questions.")]
    :only(_) if incident.pupils_in(incident.discussed).is_empty() => [
      unsettled("Choose who discussed them."),
    ]
    who if absence_problem(incident, who, "discussed the questions") is some(why) => [
      unsettled(why),
    ]
    else => []
  }
}

fn stop_problems(incident: Incident) -> List<Problem> {
  stops = incident.stops()
  if stops.is_empty() and not incident.nobody_stopped {
    return [unsettled("Say whether you stopped anyone's test.")]
  }

  stops.filter_map(stop => first_of([
    who_problem(incident, stop),
    start_problem(incident, stop),
    presence_problem(incident, stop, "been stopped"),
  ]))
}

fn hand_in_problems(incident: Incident) -> List<Problem> {
  claim result.is_empty() == are_hand_ins_possible(incident)

  if incident.early_finishers().is_empty() and not incident.nobody_handed_in {
    return [unsettled("Say whether anyone handed in early.")]
  }

  incident.pupils.filter_map(pupil => hand_in_problem(incident, pupil))
}

fn hand_in_problem(incident: Incident, pupil: Pupil) -> Problem? {
  claim (result is none) == is_hand_in_possible(incident, pupil)

  if pupil.hand_in == :no { return none }
  if not pupil.is_present() {
    why: Text = "{pupil.name} is marked absent, and so can't have handed in."
    return if pupil.hand_in == :untimed { unsettled(why) } else { mistimed(why) }
  }

  minute = pupil.handed_in_at() else return unsettled("Say when {pupil.name} handed in.")
  story = plan.story_of(incident, pupil, minute)
  today = story.ruling.situation.day
  refusal: Text = "{pupil.name} can't have handed in early at {clock.text(minute)}"
  if minute <= today.start {
    return mistimed("{refusal}, having begun at {clock.text(today.start)}.")
  }

  if story.ruling.outcome is :finished(end) {
    return mistimed("{refusal}: time was up at {clock.text(end)}.")
  }

  if minute > today.must_leave {
    return mistimed("{refusal}, having had to leave at {clock.text(today.must_leave)}.")
  }

  if today.lunch.from < minute < today.lunch.until {
    return mistimed("{refusal}: that's during lunch.")
  }

  met = try story.setbacks.first_where(each => each.gap.keeps_out(minute))
  mistimed("{refusal}, while kept from working. {wording.setback(met)}.")
}

fn now_problems(incident: Incident) -> List<Problem> {
  now = incident.now else return [unsettled("Say what time it is.")]
  interruptions =
    incident.interruptions.filter(each => (each.from else 0) > now).map(each => each.title())
  (interruptions + incident.pupils.filter_map(pupil => ahead_of(pupil, now))).map(
    what => mistimed("{what}: that's later than the time now, {clock.text(now)}.")
  )
}

fn ahead_of(pupil: Pupil, now: Minute) -> Text? {
  if pupil.late_start() is some(start) and start > now {
    return "{pupil.name} began at {clock.text(start)}"
  }

  if pupil.handed_in_at() is some(minute) and minute > now {
    return "{pupil.name} handed in at {clock.text(minute)}"
  }

  none
}
