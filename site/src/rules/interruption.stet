// One thing that kept pupils from working, as the proctor describes it.
//
// An answer is given once for everyone, and only the pupils who differ from it are named.
import json { Json }
import ./clock { Minute }

part proofs/interruption

pub type PupilId = Int

pub table Cause   | label: Str                 | noun: Str {
  network         | "The network failed"       | "Network failure"
  website         | "The test site went down"  | "Test site failure"
  device          | "A device stopped working" | "Device failure"
  power           | "The power went out"       | "Power outage"
  alarm           | "An alarm went off"        | "Alarm"
  other           | "Something else"           | "Other interruption"
  stopped         | "I stopped their test"     | "Stopped by the proctor"
  left_with_adult | "With an adult"            | "Out of the room with an adult"
  left_alone      | "Without an adult"         | "Out of the room without an adult"
}

pub fn Cause.is_trip(self) -> Bool { self is :left_with_adult | :left_alone }

// Every interruption is a trip, a stop or an outage.
pub fn Cause.is_outage(self) -> Bool { self != :stopped and not @is_trip() }

pub type Who = unanswered | nobody | everyone | only(List<PupilId>)

// What the claims mean by an answer that names a pupil. The code has its own version, `Who.has`.
pub spec fn is_named(who: Who, pupil: PupilId) -> Bool {
  who == :everyone or (who is :only(pupils) and any id in pupils { id == pupil })
}

pub fn Who.has(self, pupil: PupilId) -> Bool {
  claim result == is_named(self, pupil)

  match self {
    :unanswered | :nobody => false
    :everyone => true
    :only(pupils) => pupils.has(pupil)
  }
}

pub type Return = unanswered | at(Minute) | still_out

pub fn Return.minute(self) -> Minute? {
  :at(minute) = self else return none
  minute
}

// Pupils who got back in at a different time from the rest.
pub data Wave { key id: Int, pupils: List<PupilId> = [], back: Return = :unanswered }

pub data Interruption {
  key id: Int,
  cause: Cause,
  from: Minute? = none,
  who: Who = :unanswered,
  back: Return = :unanswered,
  waves: List<Wave> = [],
  // These are what's left to do after a change. pending.stet keeps them, and says who is in which.
  were_still_out: List<PupilId> = [],
  may_have_missed_it: List<PupilId> = [],
  with_the_last: List<PupilId> = [],
}

pub Interruption is Json { may_have_missed_it as "to_look_at" }

// Such as "Network failure at 10:28 am".
pub fn Interruption.title(self) -> Text {
  from = @from else return @cause.noun
  "{@cause.noun} at {clock.text(from)}"
}

pub fn Interruption.wave_of(self, pupil: PupilId) -> Wave? {
  @waves.first_where(wave => wave.pupils.has(pupil))
}

pub fn Interruption.return_of(self, pupil: PupilId) -> Return {
  // She got back in with the first wave that names her, or with the rest if none does.
  claim every index, wave in @waves {
    if wave.pupils.has(pupil)
        and every earlier in @waves[..index] { not earlier.pupils.has(pupil) } {
      result == wave.back
    }
  }

  claim if every wave in @waves { not wave.pupils.has(pupil) } { result == @back }

  if @wave_of(pupil) is some(wave) { wave.back } else { @back }
}

pub fn Interruption.is_still_out(self, pupil: PupilId) -> Bool {
  @who.has(pupil) and @return_of(pupil) == :still_out
}

// When she got back in, if that's a possible time and has come.
pub fn Interruption.came_back_at(self, pupil: PupilId, now: Minute) -> Minute? {
  back = try @return_of(pupil).minute()
  if (try @from) <= back <= now { back } else { none }
}

// Makes these pupils the wave's members, which takes them out of any other.
pub fn Interruption.fill_wave(edit self, wave_id: Int, pupils: [PupilId]) {
  claim self == Interruption { ..old self, waves: @waves } and @waves.size == (old @waves).size
  claim every index, wave in @waves {
    before = (old @waves)[index]
    (wave.id, wave.back) == (before.id, before.back) and every pupil: PupilId {
      wave.pupils.has(pupil)
        == if wave.id == wave_id {
          pupils.has(pupil)
        } else {
          before.pupils.has(pupil) and not pupils.has(pupil)
        }
    }
  }

  for edit wave in @waves {
    if wave.id == wave_id {
      wave.pupils = pupils
    } else {
      wave.pupils.retain(pupil => not pupils.has(pupil))
    }
  }
}

pub fn Interruption.time_wave(edit self, wave_id: Int, back: Return) {
  claim self == Interruption { ..old self, waves: @waves }
  claim @waves
    == (old @waves).map(wave => if wave.id == wave_id { Wave { ..wave, back } } else { wave })

  for edit wave in @waves {
    if wave.id == wave_id { wave.back = back }
  }
}

// Records when one pupil got back in, and leaves everyone else's answer as it was. `spare_id` names
// her wave if nobody else came back at that minute.
pub fn Interruption.set_return(edit self, pupil: PupilId, minute: Minute, spare_id: Int) {
  claim self == Interruption { ..old self, waves: @waves }
  claim @return_of(pupil) == :at(minute)
  claim every other: PupilId {
    other == pupil or @return_of(other) == (old self).return_of(other)
  }

  for edit wave in @waves { wave.pupils.retain(other => other != pupil) }
  prove every index, wave in @waves {
    wave == Wave { ..(old @waves)[index], pupils: wave.pupils }
      and wave.pupils == (old @waves)[index].pupils.filter(other => other != pupil)
  }

  spec without_her = self
  prove every other: PupilId {
    other == pupil or @return_of(other) == (old self).return_of(other)
  } by {
    if other != pupil { same_waves_same_return(old self, self, other) }
  }

  @waves.retain(wave => not wave.pupils.is_empty())
  spec tidied = self
  prove every wave in @waves { not wave.pupils.has(pupil) }
  prove every other: PupilId { @return_of(other) == without_her.return_of(other) } by {
    empty_waves_are_ignored(without_her.waves, other)
  }

  if @back == :at(minute) { return }

  if @waves.find_where(wave => wave.back == :at(minute)) is some(index) {
    @waves[index].pupils.push(pupil)
  } else {
    @waves.push(Wave { id: spare_id, pupils: [pupil], back: :at(minute) })
  }

  prove every other: PupilId {
    other == pupil or @return_of(other) == tidied.return_of(other)
  } by {
    if other != pupil { same_waves_same_return(tidied, self, other) }
  }
}
