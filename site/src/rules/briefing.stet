// The plan as the proctor gives it out, where pupils who are told the same thing are taken
// together.
import ./clock { Minute }
import ./day { is_locked_out, is_open, lost_minutes, open_minutes }
import ./incident { Incident, Pupil }
import ./interruption { PupilId, is_named }
import ./plan { Entry }
import ./questions
import ./ruling { Ruling, Verdict }
import ./wording

// `ruling` is the first pupil's. The others' differ from it only in how they got there.
pub data Batch { ruling: Ruling, pupils: List<Pupil> }

// What the claims mean by one ruling standing for another: the same outcome with the same times,
// the same minutes owed, and the same need for a different form or a review.
pub spec fn stands_for(given: Ruling, own: Ruling) -> Bool {
  given.outcome == own.outcome
    and given.owed == own.owed
    and given.broken_limit == own.broken_limit
    and (given.situation.discussed or given.situation.left_alone)
      == (own.situation.discussed or own.situation.left_alone)
}

fn is_told_the_same(a: Ruling, b: Ruling) -> Bool {
  claim result == stands_for(a, b)

  a.outcome == b.outcome
    and a.owed == b.owed
    and a.broken_limit == b.broken_limit
    and a.situation.is_compromised() == b.situation.is_compromised()
}

pub fn with_verdict(entries: [Entry], verdict: Verdict) -> List<Entry> {
  claim every entry in result {
    entries.has(entry) and entry.story.ruling.outcome.verdict() == verdict
  }

  claim every entry in entries {
    entry.story.ruling.outcome.verdict() != verdict or result.has(entry)
  }

  entries.filter(entry => entry.story.ruling.outcome.verdict() == verdict)
}

// The four lists between them hold the whole class, and nobody twice.
pub proof fn verdicts_cover_the_class(entries: [Entry]) {
  claim with_verdict(entries, :resume).size
      + with_verdict(entries, :wait).size
      + with_verdict(entries, :makeup).size
      + with_verdict(entries, :finished).size
    == entries.size

  if entries.size > 0 { verdicts_cover_the_class(entries[..entries.size - 1]) }
}

pub spec fn told_by(given: Ruling, entries: [Entry]) -> List<Pupil> {
  entries.filter(entry => stands_for(given, entry.story.ruling)).map(entry => entry.pupil)
}

spec fn is_due_before(a: Ruling, b: Ruling) -> Bool {
  match (a.outcome, b.outcome) {
    (:resume(_, first), :resume(_, second)) => first < second
    (:wait(first), :wait(second)) => first < second
    (:finished(first) | :handed_in(first), :finished(second) | :handed_in(second)) => first < second
    else => false
  }
}

pub fn batches(entries: [Entry], verdict: Verdict) -> List<Batch> {
  // A batch holds just the pupils whom its ruling stands for, so nobody is told another's time.
  claim every batch in result {
    batch.ruling.outcome.verdict() == verdict and batch.pupils == told_by(batch.ruling, entries)
  }

  // Its ruling is a real pupil's, so no batch is empty.
  claim every batch in result {
    any entry in entries { entry.story.ruling == batch.ruling }
  }

  // Every pupil with this verdict is in a batch, and nobody is in two.
  claim every entry in entries {
    entry.story.ruling.outcome.verdict() != verdict
      or any batch in result { stands_for(batch.ruling, entry.story.ruling) }
  }

  claim every later in 0..result.size {
    every earlier in 0..later { not stands_for(result[earlier].ruling, result[later].ruling) }
  }

  // The times come in the order that the proctor has to call them.
  claim every later in 0..result.size {
    every earlier in 0..later {
      not is_due_before(result[later].ruling, result[earlier].ruling)
    }
  }

  var found = List<Batch>()
  for at, entry in entries {
    invariant every batch in found {
      batch.ruling.outcome.verdict() == verdict
        and batch.pupils == told_by(batch.ruling, entries[..at])
    }

    invariant every done in entries[..at] {
      done.story.ruling.outcome.verdict() != verdict
        or any batch in found { stands_for(batch.ruling, done.story.ruling) }
    }

    invariant every later in 0..found.size {
      every earlier in 0..later { not stands_for(found[earlier].ruling, found[later].ruling) }
    }

    if entry.story.ruling.outcome.verdict() != verdict { continue }
    decided = entry.story.ruling
    if found.find_where(batch => is_told_the_same(batch.ruling, decided)) is some(index) {
      found[index].pupils.push(entry.pupil)
    } else {
      found.push(Batch { ruling: decided, pupils: [entry.pupil] })
    }
  }

  found.sorted_by(batch => batch.ruling.outcome.rank())
}

// Nobody who lost more than the limit is reported as finished without a flag, whoever's ruling
// she's listed under.
pub proof fn broken_limits_are_flagged(
  incident: Incident,
  pupil: Pupil,
  now: Minute,
  given: Ruling,
) {
  spec own = plan.story_of(incident, pupil, now).ruling

  require stands_for(given, own)

  claim if own.outcome is :finished(end) | :handed_in(end)
      and lost_minutes(own.situation.day, end) > incident.policy.most_minutes_lost {
    not wording.flag(given).is_empty()
  }
}

// Such as "18 can resume, 2 are waiting and 4 need a makeup."
pub fn summary(entries: [Entry]) -> Text {
  parts = Verdict.all.filter_map(verdict => tally(verdict, with_verdict(entries, verdict).size))
  "{wording.list(parts)}."
}

fn tally(verdict: Verdict, count: Int) -> Text? {
  if count == 0 { return none }
  (one, several) = match verdict {
    :resume => ("can resume", "can resume")
    :wait => ("is waiting", "are waiting")
    :makeup => ("needs a makeup", "need a makeup")
    :finished => ("has finished", "have finished")
  }

  "{count} {if count == 1 { one } else { several }}"
}

// The proctor has said that this pupil began, was stopped or handed in at some time after `minute`.
spec fn has_later_answer(incident: Incident, pupil: Pupil, minute: Minute) -> Bool {
  (pupil.attendance is :late(start) and start > minute)
    or (pupil.hand_in is :at(handed_in) and handed_in > minute)
    or any each in incident.interruptions {
      each.cause == :stopped
        and is_named(each.who, pupil.id)
        and each.from is some(from)
        and from > minute
    }
}

// Pupils who need a makeup at `now`, but whose clocks would run on if the time were moved later.
// What began after `now` is left out, since the proctor couldn't have stopped anyone for it yet.
pub fn not_yet_stopped(incident: Incident, now: Minute) -> List<Pupil> {
  spec entries = plan.entries_of(incident.as_of(now), now)

  // The proctor is never asked to stop a pupil who could finish today.
  claim every pupil in result {
    any entry in entries {
      entry.pupil == pupil and entry.story.ruling.outcome is :makeup(_)
    }
  }

  // Nor is she offered a stop that would contradict what she has recorded, or one for an absent
  // pupil.
  claim every pupil in result { not has_later_answer(incident, pupil, now) }
  claim every pupil in result { pupil.attendance != :absent }

  // Any other pupil who needs a makeup is out, isn't there, or is known to have worked later.
  claim every entry in entries {
    decided = entry.story.ruling
    if decided.outcome is :makeup(_) and not result.has(entry.pupil) {
      is_locked_out(decided.situation.day)
        or decided.situation.day.must_leave <= decided.now
        or has_later_answer(incident, entry.pupil, now)
    }
  }

  later_stops = incident.stops().filter(stop => stop.from is some(from) and from > now)
  with_verdict(plan.entries_of(incident.as_of(now), now), :makeup)
    .filter(entry => {
      day = entry.story.ruling.situation.day
      not day.is_still_out()
        and now < day.must_leave
        and (entry.pupil.late_start() else 0) <= now
        and (entry.pupil.handed_in_at() else 0) <= now
        and not later_stops.any(stop => stop.who.has(entry.pupil.id))
    })
    .map(entry => entry.pupil)
}

// A pupil who needs a makeup can't lose minutes to the clock without the proctor being asked,
// unless she has already said that that pupil began, was stopped or handed in later.
pub proof fn unlisted_clocks_have_stopped(incident: Incident, now: Minute, later: Minute) {
  require now <= later

  spec entries = plan.entries_of(incident.as_of(now), now)
  claim every entry in entries {
    if entry.story.ruling.outcome is :makeup(_)
        and not not_yet_stopped(incident, now).has(entry.pupil)
        and not has_later_answer(incident, entry.pupil, now) {
      plan.story_of(incident, entry.pupil, later).ruling.owed == entry.story.ruling.owed
    }
  } by {
    prove entry.story == plan.story_of(incident.as_of(now), entry.pupil, now)
    known = entry.story.ruling.situation.day
    if (is_locked_out(known) or known.must_leave <= now)
        and not has_later_answer(incident, entry.pupil, now) {
      a_stopped_clock_stays(incident, entry.pupil, now, later)
    }
  }
}

proof fn a_stopped_clock_stays(incident: Incident, pupil: Pupil, now: Minute, later: Minute) {
  spec then = plan.story_of(incident.as_of(now), pupil, now).ruling
  spec known = then.situation.day

  require now <= later, not (pupil.hand_in is :at(minute) and minute > now)
  require is_locked_out(known) or known.must_leave <= now

  claim plan.story_of(incident, pupil, later).ruling.owed == then.owed

  today = plan.story_of(incident, pupil, later).ruling.situation.day

  // What began later changes no minute before now.
  prove every minute in 0..now { is_open(today, minute) == is_open(known, minute) } by {
    plan.the_future_changes_no_minute(incident, pupil, now, later, minute)
  }

  end = pupil.handed_in_at() else now
  prove open_minutes(today, 0, end) == open_minutes(known, 0, end)

  // She has gone, or is in a gap that has already begun and doesn't end.
  prove every minute in now..later { not is_open(today, minute) } by {
    plan.the_future_changes_no_minute(incident, pupil, now, later, minute)
  }

  prove open_minutes(today, now, later) == 0
}

// What a pupil on the makeup list would give up by handing in. She waives more than her makeup if
// she has been taken to be working since.
pub data Stake { pupil: Pupil, makeup: Int, waived: Int }

pub fn at_stake(incident: Incident, now: Minute, ids: [PupilId], minute: Minute) -> List<Stake> {
  // It has just those of the pupils who are on the makeup list, with the minutes that it gives
  // them.
  claim every pupil in incident.pupils {
    if ids.has(pupil.id) and plan.story_of(incident, pupil, now).ruling.outcome is :makeup(_) {
      any stake in result { stake.pupil == pupil }
    }
  }

  claim every stake in result {
    listed = plan.story_of(incident, stake.pupil, now).ruling
    ids.has(stake.pupil.id) and listed.outcome is :makeup(_) and stake.makeup == listed.owed
  }

  incident.pupils.filter_map(pupil => {
    if not ids.has(pupil.id) { return none }
    listed = plan.story_of(incident, pupil, now).ruling
    if listed.outcome is not :makeup(_) { return none }
    waived = plan.story_of(incident, Pupil { ..pupil, hand_in: :at(minute) }, now).ruling.owed
    Stake { pupil, makeup: listed.owed, waived }
  })
}

// Such as "Lily would give up a makeup of 29 minutes."
pub fn Stake.text(self) -> Text {
  in_all: Text = if @waived == @makeup { "" } else { ", and waive {@waived} in all" }
  "{@pupil.name} would give up a makeup of {wording.minutes(@makeup)}{in_all}."
}

// In a plan that's shown, a pupil who handed in is finished at that time, and waives at least a
// minute. Nothing that began earlier was still keeping her out, so she can't lose a makeup that
// way.
pub proof fn hand_ins_are_freely_made(
  incident: Incident,
  pupil: Pupil,
  minute: Minute,
  now: Minute,
) {
  require questions.is_complete(incident), incident.now == now
  require incident.pupils.has(pupil), pupil.hand_in == :at(minute)

  spec decided = plan.story_of(incident, pupil, now).ruling
  claim decided.outcome == :handed_in(minute) and decided.owed > 0
  claim every gap in decided.situation.day.gaps { gap.until is some(until) and until <= minute }

  plan.gaps_are_met(incident, pupil, now)
  prove every met in plan.met_by(incident, pupil) {
    met.gap.until is some(until) and until <= minute
  }
}

// From her restart, a pupil's finishing time is her owed minutes on the clock, and lunch as well
// just when she's told to pause for it.
pub proof fn only_lunch_breaks_the_work(incident: Incident, pupil: Pupil, now: Minute) {
  require questions.is_complete(incident), incident.now == now

  spec decided = plan.story_of(incident, pupil, now).ruling
  spec lunch = incident.sitting.lunch
  spec pause = if wording.pauses_for_lunch(decided) { lunch.until - lunch.from } else { 0 }
  claim if decided.outcome is :resume(from, finish) { finish == from + decided.owed + pause }

  if decided.outcome is :resume(from, finish) {
    today = decided.situation.day

    // Every gap began before her restart, and so had ended by then.
    prove every gap in today.gaps { gap.from <= now }
    prove every minute in from..finish {
      is_open(today, minute) == (minute < lunch.from or minute >= lunch.until)
    }

    if from < lunch.from < finish {
      prove open_minutes(today, from, lunch.from) == lunch.from - from
      prove open_minutes(today, lunch.from, lunch.until) == 0
      prove open_minutes(today, lunch.until, finish) == finish - lunch.until
    } else {
      prove open_minutes(today, from, finish) == finish - from
    }
  }
}
