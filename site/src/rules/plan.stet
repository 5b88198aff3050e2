// From the proctor's answers to a ruling for every pupil, and the groups that the class falls into.
import ./clock { Minute }
import ./day { Day, Gap, Settling, is_locked_out, is_open, lost_minutes, open_minutes }
import ./incident { Incident, Pupil, touches }
import ./interruption { Cause, Interruption, PupilId, is_named }
import ./policy { ExtraTime }
import ./ruling { Ruling, Situation, Verdict }

part proofs/plan

// One interruption, as one pupil met it.
pub data Setback { cause: Cause, gap: Gap }

// What happened to a pupil, and what follows from it. Pupils with the same story form a group.
pub data Story {
  extra: ExtraTime,
  late_start: Minute? = none,
  setbacks: List<Setback>,
  ruling: Ruling,
}

// The gaps in her day that were the proctor's doing.
pub fn Story.stops(self) -> List<Gap> {
  @setbacks.filter(met => met.cause == :stopped).map(met => met.gap)
}

// Her lost minutes that were under a stop, whether or not something else kept her out as well. The
// page shows these as "Stopped".
pub fn Story.lost_to_stops(self) -> Int { @ruling.lost_to(@stops()) }

// The rest of them, which are all that the page shows as "Lost". The limit is on the two together.
pub fn Story.lost_outside_stops(self) -> Int { @ruling.lost() - @lost_to_stops() }

pub data Entry { pupil: Pupil, story: Story }

pub data Group { story: Story, pupils: List<Pupil> }

// What the claims mean by an outage. The code has `Cause.is_outage`.
spec fn is_an_outage(each: Interruption) -> Bool {
  each.cause is :network | :website | :device | :power | :alarm | :other
}

// Whether the proctor's answers say that this pupil was kept from working in this minute.
spec fn was_kept_out(incident: Incident, pupil: Pupil, minute: Int) -> Bool {
  any each in incident.interruptions {
    touches(each, pupil)
      and (each.from is some(from) and from <= minute)
      and not (each.return_of(pupil.id) is :at(back) and back <= minute)
  }
}

// Whether this is one of the minutes that the policy gives her after an outage.
spec fn was_settling(incident: Incident, pupil: Pupil, minute: Int) -> Bool {
  any each in incident.interruptions {
    is_an_outage(each)
      and touches(each, pupil)
      and (each.from is some(from) and from <= minute)
      and each.return_of(pupil.id) is :at(back)
      and back <= minute < back + incident.policy.minutes_to_settle
  }
}

// Whether they say that something kept her out, and give no time at which she was back.
spec fn has_no_return(incident: Incident, pupil: Pupil) -> Bool {
  any each in incident.interruptions {
    touches(each, pupil) and each.from is not none and each.return_of(pupil.id) is not :at(_)
  }
}

pub fn setback_of(interruption: Interruption, pupil: Pupil, to_settle: Settling) -> Setback? {
  if not pupil.is_touched_by(interruption) { return none }
  gap = Gap {
    from: try interruption.from,
    until: interruption.return_of(pupil.id).minute(),
    settling: if interruption.cause.is_outage() { to_settle } else { 0 },
  }

  Setback { cause: interruption.cause, gap }
}

// Different setbacks never tie, so the order that they were entered in makes no difference.
fn Setback.rank(self) -> (Int, Int, Int, Int) {
  (@gap.from, @gap.until else clock.last_minute + 1, Int(@cause), @gap.settling)
}

fn by_the_clock(setbacks: [Setback]) -> List<Setback> {
  claim is_permutation(result, setbacks)
  claim every met in setbacks { result.has(met) }
  claim every met in result { setbacks.has(met) }
  claim every index in 1..result.size { result[index - 1].rank() <= result[index].rank() }

  setbacks.sorted_by(met => met.rank())
}

pub fn story_of(incident: Incident, pupil: Pupil, now: Minute) -> Story {
  claim is_faithful(incident, pupil, now, result.ruling)
  claim is_safe(incident, pupil, result.ruling)

  // An absent pupil has worked and lost nothing, and has the whole test to take on the same form.
  claim if pupil.attendance == :absent {
    decided = result.ruling
    decided.outcome == :makeup(:absent)
      and decided.owed == policy.allowance(incident.sitting.length, pupil.extra)
      and result.setbacks.is_empty()
      and not decided.situation.discussed
      and not decided.situation.left_alone
  }

  (sitting, to_settle) = (incident.sitting, incident.policy.minutes_to_settle)
  setbacks =
    by_the_clock(incident.interruptions.filter_map(each => setback_of(each, pupil, to_settle)))
  day = Day {
    start: incident.start_of(pupil),
    allowance: policy.allowance(sitting.length, pupil.extra),
    gaps: setbacks.map(setback => setback.gap),
    lunch: sitting.lunch,
    // An absent pupil's day has no minutes in it.
    must_leave: if pupil.is_present() { incident.must_leave(pupil) } else { 0 },
  }

  situation = Situation {
    day,
    discussed: pupil.is_present() and incident.discussed.has(pupil.id),
    left_alone: incident.interruptions.any(
      each => each.cause == :left_alone and pupil.is_touched_by(each)
    ),
    is_absent: not pupil.is_present(),
    handed_in: pupil.handed_in_at(),
  }

  Story {
    extra: pupil.extra,
    late_start: pupil.late_start(),
    setbacks,
    ruling: ruling.decide(situation, now, incident.policy.most_minutes_lost),
  }
}

// The ruling is the policy's, and is about this pupil's own start, allowance, bus and
// interruptions.
spec fn is_faithful(incident: Incident, pupil: Pupil, now: Minute, decided: Ruling) -> Bool {
  (sitting, day) = (incident.sitting, decided.situation.day)
  start = if pupil.attendance is :late(own) { own } else { sitting.start }
  is_absent = pupil.attendance == :absent
  must_leave: Minute = if is_absent {
    0
  } else {
    incident.policy.must_leave(start, sitting.lunch, pupil.own_bus else sitting.bus)
  }

  decided == ruling.decide(decided.situation, now, incident.policy.most_minutes_lost)
    and decided.situation.is_absent == is_absent
    and decided.situation.handed_in == pupil.handed_in_at()
    and decided.situation.discussed == (is_named(incident.discussed, pupil.id) and not is_absent)
    and decided.situation.left_alone
      == (any each in incident.interruptions { each.cause == :left_alone and touches(each, pupil) })
    and decided.worked + decided.owed == policy.allowance(sitting.length, pupil.extra)
    and (day.start, day.lunch, day.must_leave) == (start, sitting.lunch, must_leave)
    and is_locked_out(day) == has_no_return(incident, pupil)
    and every minute: Int {
      is_open(day, minute)
        == (start <= minute < must_leave
          and not (sitting.lunch.from <= minute < sitting.lunch.until)
          and not was_kept_out(incident, pupil, minute)
          and not was_settling(incident, pupil, minute))
    }
}

// A pupil who is told to resume doesn't miss her bus, or come back from a lunch that ends the test.
// She isn't absent or locked out, and hasn't handed in, discussed the questions or left the room
// alone.
spec fn is_safe(incident: Incident, pupil: Pupil, decided: Ruling) -> Bool {
  :resume(_, finish) = decided.outcome else return true
  sitting = incident.sitting
  finish + incident.policy.minutes_to_reach_bus <= (pupil.own_bus else sitting.bus)
    and (incident.policy.may_pause_for_lunch
      or finish <= sitting.lunch.from
      or sitting.lunch.until <= (pupil.late_start() else sitting.start))
    and pupil.attendance != :absent
    and not (pupil.hand_in is :at(minute) and minute <= decided.now)
    and not has_no_return(incident, pupil)
    and not is_named(incident.discussed, pupil.id)
    and every each in incident.interruptions {
      each.cause != :left_alone or not touches(each, pupil)
    }
}

// What a pupil met, in no particular order.
pub spec fn met_by(incident: Incident, pupil: Pupil) -> [Setback] {
  incident.interruptions.filter_map(
    each => setback_of(each, pupil, incident.policy.minutes_to_settle)
  )
}

// Pupils with the same answers have the same story, in whatever order the answers were given.
pub proof fn same_answers_are_not_split(incident: Incident, a: Pupil, b: Pupil, now: Minute) {
  require a.extra == b.extra,
    a.attendance == b.attendance,
    a.hand_in == b.hand_in,
    incident.bus_of(a) == incident.bus_of(b)
  require is_named(incident.discussed, a.id) == is_named(incident.discussed, b.id)
  require every each in incident.interruptions { each.from is not none }
  require is_permutation(met_by(incident, a), met_by(incident, b))
  claim story_of(incident, a, now) == story_of(incident, b, now)

  permutation_sorted(
    by_the_clock(met_by(incident, a)),
    by_the_clock(met_by(incident, b)),
    (x, y) => x.rank() < y.rank(),
  )
  (first, second) = (story_of(incident, a, now), story_of(incident, b, now))
  prove first.setbacks == second.setbacks
  lone_trips_are_met(incident, a)
  lone_trips_are_met(incident, b)
  prove identical(first.ruling.situation, second.ruling.situation)
}

// A stop keeps what a pupil would have been owed at that minute without it. This asks only that the
// stop is among the answers, so it doesn't matter where or when it was recorded.
pub proof fn any_stop_holds(
  incident: Incident,
  stop: Interruption,
  pupil: Pupil,
  minute: Minute,
  later: Minute,
) {
  require incident.interruptions.has(stop), stop.from == some(minute), minute <= later
  require is_named(stop.who, pupil.id), stop.return_of(pupil.id) == :still_out

  spec unstopped = Incident {
    ..incident,
    interruptions: incident.interruptions.filter(each => each != stop),
  }

  claim story_of(incident, pupil, later).ruling.owed
    == story_of(unstopped, pupil, minute).ruling.owed

  held = story_of(incident, pupil, later).ruling.situation.day
  free = story_of(unstopped, pupil, minute).ruling.situation.day
  prove every at in 0..minute { is_open(held, at) == is_open(free, at) }
  end = pupil.handed_in_at() else later
  prove open_minutes(held, 0, min(minute, end)) == open_minutes(free, 0, min(minute, end))
  prove open_minutes(held, min(minute, end), min(later, end)) == 0
}

// A late pupil is charged for no minute from before she began, and loses none of those either.
pub proof fn nothing_counts_before_a_start(
  incident: Incident,
  pupil: Pupil,
  start: Minute,
  now: Minute,
) {
  require pupil.attendance == :late(start)

  spec decided = story_of(incident, pupil, now).ruling
  spec today = decided.situation.day
  claim decided.worked <= max(0, now - start) and lost_minutes(today, start) == 0

  until = ruling.counted_until(decided.situation, now)
  prove open_minutes(today, 0, min(start, until)) == 0
}

// Leaving out what doesn't touch a pupil never charges her for a minute that she was kept out in.
pub proof fn no_outage_is_overlooked(
  incident: Incident,
  pupil: Pupil,
  now: Minute,
  minute: Minute,
) {
  spec situation = story_of(incident, pupil, now).ruling.situation
  claim if minute < ruling.counted_until(situation, now) and is_open(situation.day, minute) {
    every each in incident.interruptions {
      if is_named(each.who, pupil.id) and each.from is some(from) and from <= minute {
        each.return_of(pupil.id) is :at(back) and back <= minute
      }
    }
  }
}

// Once a pupil has handed in, the plan says of her what it would have said at that minute, knowing
// only of what had begun before it.
pub proof fn a_hand_in_is_final(incident: Incident, pupil: Pupil, minute: Minute, later: Minute) {
  require pupil.hand_in == :at(minute), 0 < minute <= later
  require every each in incident.interruptions { each.from is not none }

  spec then = story_of(incident.as_of(minute - 1), pupil, minute)
  spec since = story_of(incident, pupil, later)
  claim (since.ruling.worked, since.ruling.owed) == (then.ruling.worked, then.ruling.owed)
  claim since.ruling.outcome == then.ruling.outcome
  claim since.ruling.broken_limit == then.ruling.broken_limit
  claim since.ruling.situation == then.ruling.situation and since.setbacks == then.setbacks

  what_begins_later_is_not_met(
    incident.interruptions, pupil, minute, incident.policy.minutes_to_settle,
  )
  prove since.setbacks == then.setbacks
  prove identical(since.ruling.situation, then.ruling.situation)
}

// However one pupil is marked, the plan has the same entry for each of the others.
pub proof fn a_mark_is_her_own(before: Incident, after: Incident, marked: Int, now: Minute) {
  require after
    == Incident { ..before, pupils: after.pupils, nobody_handed_in: after.nobody_handed_in }
  require after.pupils.size == before.pupils.size
  require every index, pupil in before.pupils { index == marked or after.pupils[index] == pupil }
  claim every index, entry in entries_of(before, now) {
    index == marked or entries_of(after, now)[index] == entry
  }
}

// With no minutes to settle, a pupil's clock runs whenever she's in, and no return that's still to
// come will be followed by any.
pub proof fn nobody_settles_at_zero(incident: Incident, pupil: Pupil, now: Minute) {
  require incident.policy.minutes_to_settle == 0

  spec today = story_of(incident, pupil, now).ruling.situation.day
  claim every gap in today.gaps { gap.settling == 0 }
  claim every minute in today.start..today.must_leave {
    is_open(today, minute)
      == (not today.is_lunch(minute) and not was_kept_out(incident, pupil, minute))
  }
}

// The same answers, but for the minutes to settle.
spec fn differ_in_settling(a: Incident, b: Incident) -> Bool {
  b == Incident {
    ..a,
    policy: policy.Policy { ..a.policy, minutes_to_settle: b.policy.minutes_to_settle },
  }
}

// The plan says the same of a pupil whom no outage touched, whatever the minutes to settle.
pub proof fn only_outages_earn_settling(
  before: Incident,
  after: Incident,
  pupil: Pupil,
  now: Minute,
) {
  require differ_in_settling(before, after)
  require every each in before.interruptions { not (is_an_outage(each) and touches(each, pupil)) }
  claim story_of(after, pupil, now) == story_of(before, pupil, now)

  stops_and_trips_are_met_alike(
    before.interruptions, pupil, before.policy.minutes_to_settle, after.policy.minutes_to_settle,
  )
  (first, second) = (story_of(before, pupil, now), story_of(after, pupil, now))
  prove first.setbacks == second.setbacks
  prove identical(first.ruling.situation, second.ruling.situation)
}

// More time to settle never leaves a pupil with fewer of her minutes.
pub proof fn settling_is_never_charged(less: Incident, more: Incident, pupil: Pupil, now: Minute) {
  require differ_in_settling(less, more)
  require less.policy.minutes_to_settle <= more.policy.minutes_to_settle
  claim story_of(more, pupil, now).ruling.owed >= story_of(less, pupil, now).ruling.owed
}

// The same interruptions, with a return at `back` wherever this pupil had none.
spec fn are_ended_at(
  before: [Interruption],
  after: [Interruption],
  pupil: Pupil,
  back: Minute,
) -> Bool {
  after.size == before.size and every index, each in before {
    (ended, was) = (after[index], each.return_of(pupil.id))
    (ended.cause, ended.from, ended.who) == (each.cause, each.from, each.who)
      and ended.return_of(pupil.id) == if was is :at(_) { was } else { :at(back) }
  }
}

// A deadline is worked out from a day on which she's back at some time. That day has the minutes
// that she'll really have once the return is among the answers, so it leaves her time to settle.
pub proof fn a_return_goes_as_foreseen(
  before: Incident,
  after: Incident,
  pupil: Pupil,
  back: Minute,
  now: Minute,
) {
  require after == Incident { ..before, interruptions: after.interruptions }
  require every each in before.interruptions {
    each.from is some(from) and before.sitting.start <= from
  }

  require are_ended_at(before.interruptions, after.interruptions, pupil, back)

  spec foreseen = story_of(before, pupil, now).ruling.situation.day.back_at(back)
  spec actual = story_of(after, pupil, now).ruling.situation.day
  claim every minute: Int { is_open(foreseen, minute) == is_open(actual, minute) }

  today = story_of(before, pupil, now).ruling.situation.day
  to_settle = before.policy.minutes_to_settle
  gaps_are_met(before, pupil, now)
  gaps_are_met(after, pupil, now)
  prove every minute: Int { is_open(foreseen, minute) == is_open(actual, minute) } by {
    if today.start <= minute {
      returns_cover_alike(
        before.interruptions, after.interruptions, pupil, to_settle, today, back, minute,
      )
      prove foreseen.is_in_a_gap(minute)
        == met_by(before, pupil).any(met => would_cover(today, met.gap, back, minute))
    }
  }
}

pub fn entries_of(incident: Incident, now: Minute) -> List<Entry> {
  // No answers, however odd, leave the class without rulings.
  claim never panics
  claim terminates

  // Every pupil gets exactly one ruling, and a ruling has exactly one outcome.
  claim result.map(entry => entry.pupil) == incident.pupils
  claim every entry in result { is_faithful(incident, entry.pupil, now, entry.story.ruling) }
  claim every entry in result { is_safe(incident, entry.pupil, entry.story.ruling) }

  incident.pupils.map(pupil => Entry { pupil, story: story_of(incident, pupil, now) })
}

pub fn with_verdict(entries: [Entry], verdict: Verdict) -> List<Entry> {
  claim every entry in result {
    entries.has(entry) and entry.story.ruling.outcome.verdict() == verdict
  }

  claim every entry in entries {
    entry.story.ruling.outcome.verdict() != verdict or result.has(entry)
  }

  entries.filter(entry => entry.story.ruling.outcome.verdict() == verdict)
}

// The four lists between them hold the whole class, and nobody twice.
pub proof fn verdicts_cover_the_class(entries: [Entry]) {
  claim with_verdict(entries, :resume).size
      + with_verdict(entries, :wait).size
      + with_verdict(entries, :makeup).size
      + with_verdict(entries, :finished).size
    == entries.size

  if entries.size > 0 { verdicts_cover_the_class(entries[..entries.size - 1]) }
}

pub fn groups_of(entries: [Entry]) -> List<Group> {
  // The class is split only where stories differ, and each pupil is in the group for her own.
  claim every later in 0..result.size {
    every earlier in 0..later { result[earlier].story != result[later].story }
  }

  claim every entry in entries {
    any group in result { group.story == entry.story }
  }

  claim every group in result {
    group.pupils == entries.filter(entry => entry.story == group.story).map(entry => entry.pupil)
  }

  claim every group in result { not group.pupils.is_empty() }

  distinct_stories(entries).map(story => Group { story, pupils: pupils_with(entries, story) })
}

fn pupils_with(entries: [Entry], story: Story) -> List<Pupil> {
  entries.filter(entry => entry.story == story).map(entry => entry.pupil)
}

fn distinct_stories(entries: [Entry]) -> List<Story> {
  claim every later in 0..result.size {
    every earlier in 0..later { result[earlier] != result[later] }
  }

  claim every entry in entries { result.has(entry.story) }
  claim every story in result {
    any entry in entries { entry.story == story }
  }

  var stories = List<Story>()
  for entry in entries {
    if not stories.has(entry.story) { stories.push(entry.story) }
  }

  stories
}

pub fn in_order(groups: [Group]) -> List<Group> {
  claim is_permutation(result, groups)
  claim every index in 1..result.size {
    result[index - 1].story.ruling.outcome.rank() <= result[index].story.ruling.outcome.rank()
  }

  groups.sorted_by(group => group.story.ruling.outcome.rank())
}
