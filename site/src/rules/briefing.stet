// The plan as the proctor gives it out, where pupils who are told the same thing are taken
// together.
import ./clock { Minute }
import ./day { is_open, lost_minutes, open_minutes }
import ./incident { Incident, Pupil }
import ./plan { Entry }
import ./questions
import ./ruling { Ruling, Verdict }
import ./wording

// `ruling` is the first pupil's. The others' differ from it only in how they got there.
pub data Batch { ruling: Ruling, pupils: List<Pupil> }

// What the claims mean by one ruling standing for another: the same outcome with the same times,
// the same minutes owed, and the same need for a different form or a review.
pub spec fn stands_for(given: Ruling, own: Ruling) -> Bool {
  given.outcome == own.outcome
    and given.owed == own.owed
    and given.broken_limit == own.broken_limit
    and (given.situation.discussed or given.situation.left_alone)
      == (own.situation.discussed or own.situation.left_alone)
}

fn is_told_the_same(a: Ruling, b: Ruling) -> Bool {
  claim result == stands_for(a, b)

  a.outcome == b.outcome
    and a.owed == b.owed
    and a.broken_limit == b.broken_limit
    and a.situation.is_compromised() == b.situation.is_compromised()
}

pub spec fn told_by(given: Ruling, entries: [Entry]) -> List<Pupil> {
  entries.filter(entry => stands_for(given, entry.story.ruling)).map(entry => entry.pupil)
}

spec fn is_due_before(a: Ruling, b: Ruling) -> Bool {
  match (a.outcome, b.outcome) {
    (:resume(_, first), :resume(_, second)) => first < second
    (:wait(first), :wait(second)) => first < second
    (:finished(first) | :handed_in(first), :finished(second) | :handed_in(second)) => first < second
    else => false
  }
}

pub fn batches(entries: [Entry], verdict: Verdict) -> List<Batch> {
  // A batch holds just the pupils whom its ruling stands for, so nobody is told another's time.
  claim every batch in result {
    batch.ruling.outcome.verdict() == verdict and batch.pupils == told_by(batch.ruling, entries)
  }

  // Its ruling is a real pupil's, so no batch is empty.
  claim every batch in result {
    any entry in entries { entry.story.ruling == batch.ruling }
  }

  // Every pupil with this verdict is in a batch, and nobody is in two.
  claim every entry in entries {
    entry.story.ruling.outcome.verdict() != verdict
      or any batch in result { stands_for(batch.ruling, entry.story.ruling) }
  }

  claim every later in 0..result.size {
    every earlier in 0..later { not stands_for(result[earlier].ruling, result[later].ruling) }
  }

  // The times come in the order that the proctor has to call them.
  claim every later in 0..result.size {
    every earlier in 0..later {
      not is_due_before(result[later].ruling, result[earlier].ruling)
    }
  }

  var found = List<Batch>()
  for at, entry in entries {
    invariant every batch in found {
      batch.ruling.outcome.verdict() == verdict
        and batch.pupils == told_by(batch.ruling, entries[..at])
    }

    invariant every done in entries[..at] {
      done.story.ruling.outcome.verdict() != verdict
        or any batch in found { stands_for(batch.ruling, done.story.ruling) }
    }

    invariant every later in 0..found.size {
      every earlier in 0..later { not stands_for(found[earlier].ruling, found[later].ruling) }
    }

    if entry.story.ruling.outcome.verdict() != verdict { continue }
    decided = entry.story.ruling
    if found.find_where(batch => is_told_the_same(batch.ruling, decided)) is some(index) {
      found[index].pupils.push(entry.pupil)
    } else {
      found.push(Batch { ruling: decided, pupils: [entry.pupil] })
    }
  }

  found.sorted_by(batch => batch.ruling.outcome.rank())
}

// Nobody who lost more than the limit is reported as finished without a flag, whoever's ruling
// she's listed under.
pub proof fn broken_limits_are_flagged(
  incident: Incident,
  pupil: Pupil,
  now: Minute,
  given: Ruling,
) {
  spec own = plan.story_of(incident, pupil, now).ruling

  require stands_for(given, own)

  claim if own.outcome is :finished(end) | :handed_in(end)
      and lost_minutes(own.situation.day, end) > incident.policy.most_minutes_lost {
    not wording.flag(given).is_empty()
  }
}

// Such as "18 can resume, 2 are waiting and 4 need a makeup."
pub fn summary(entries: [Entry]) -> Text {
  parts =
    Verdict.all.filter_map(verdict => tally(verdict, plan.with_verdict(entries, verdict).size))
  "{wording.list(parts)}."
}

fn tally(verdict: Verdict, count: Int) -> Text? {
  if count == 0 { return none }
  (one, several) = match verdict {
    :resume => ("can resume", "can resume")
    :wait => ("is waiting", "are waiting")
    :makeup => ("needs a makeup", "need a makeup")
    :finished => ("has finished", "have finished")
  }

  "{count} {if count == 1 { one } else { several }}"
}

// From her restart, a pupil's finishing time is her owed minutes on the clock, and lunch as well
// just when she's told to pause for it.
pub proof fn only_lunch_breaks_the_work(incident: Incident, pupil: Pupil, now: Minute) {
  require questions.is_complete(incident), incident.now == now

  spec decided = plan.story_of(incident, pupil, now).ruling
  spec lunch = incident.sitting.lunch
  spec pause = if wording.pauses_for_lunch(decided) { lunch.until - lunch.from } else { 0 }
  claim if decided.outcome is :resume(from, finish) { finish == from + decided.owed + pause }

  if decided.outcome is :resume(from, finish) {
    today = decided.situation.day

    // Every gap began before her restart, and so had ended by then.
    prove every gap in today.gaps { gap.from <= now }
    prove every minute in from..finish {
      is_open(today, minute) == (minute < lunch.from or minute >= lunch.until)
    }

    if from < lunch.from < finish {
      prove open_minutes(today, from, lunch.from) == lunch.from - from
      prove open_minutes(today, lunch.from, lunch.until) == 0
      prove open_minutes(today, lunch.until, finish) == finish - lunch.until
    } else {
      prove open_minutes(today, from, finish) == finish - from
    }
  }
}
