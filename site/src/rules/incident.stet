// Everything that the proctor has told the page. It's saved as it is, so any answer may be missing.
import fields
import json { Json }
import time
import ./clock { Minute, at }
import ./day { Lunch }
import ./interruption { Interruption, PupilId, Who, is_named }
import ./policy { ExtraTime, Policy, TestLength }
import ./unread { Unread }

// The test, and the fixed times of the school day.
pub data Sitting {
  title: Text = "Reading test",
  room: Text = "",
  proctor: Text = "",
  date: time.Date? = none,
  start: Minute = at(10, 0),
  length: TestLength = 60,
  lunch: Lunch = Lunch { from: at(11, 30), until: at(12, 0) },
  bus: Minute = at(14, 45),
}

// Such as "Grade 6 reading, Room 12", or as much of that as was given.
pub fn Sitting.heading(self) -> Text {
  [@title, @room].filter(part => not part.is_empty()).join(", ")
}

pub type Attendance = on_time | late(Minute) | absent

// She's `untimed` once the proctor has named her, until the time is given.
pub type HandIn = no | untimed | at(Minute)

pub data Pupil {
  key id: PupilId,
  name: Text,
  extra: ExtraTime = :standard,
  own_bus: Minute? = none,
  attendance: Attendance = :on_time,
  hand_in: HandIn = :no,
}

pub Pupil is fields.Fields

pub fn Pupil.is_present(self) -> Bool { @attendance != :absent }

pub fn Pupil.late_start(self) -> Minute? {
  claim every start: Minute { (result == some(start)) == (@attendance == :late(start)) }

  :late(start) = @attendance else return none
  start
}

pub fn Pupil.handed_in_at(self) -> Minute? {
  claim every minute: Minute { (result == some(minute)) == (@hand_in == :at(minute)) }

  :at(minute) = @hand_in else return none
  minute
}

// What the claims mean by an interruption that has a bearing on a pupil: it names her, she's there,
// it began before she handed in, and it wasn't over before she began. The code has `is_touched_by`.
pub spec fn touches(each: Interruption, pupil: Pupil) -> Bool {
  is_too_late = each.from is some(began) and pupil.hand_in is :at(minute) and minute <= began
  is_named(each.who, pupil.id) and not is_too_late and match pupil.attendance {
    :on_time => true
    :late(start) => not (each.from is some(from)
      and each.return_of(pupil.id) is :at(back)
      and from < start
      and back <= start)
    :absent => false
  }
}

pub fn Pupil.is_touched_by(self, each: Interruption) -> Bool {
  claim result == touches(each, self)

  if not each.who.has(@id) or not @is_present() { return false }
  from = each.from else return true
  if @handed_in_at() is some(minute) and minute <= from { return false }
  if @late_start() is some(start) and from < start {
    back = each.return_of(@id).minute() else return true
    return back > start
  }

  true
}

// A change to the time now. `from` is none if no time had been given.
pub data Move { from: Minute? }

pub data Incident {
  sitting: Sitting = Sitting {},
  // The sitting starts out with sample times, which mustn't be used until she has looked them over.
  is_sitting_checked: Bool = false,
  policy: Policy = Policy {},
  pupils: List<Pupil> = [],
  // Trips out of the room and stops are among these, since they stop a pupil's clock in the same
  // way.
  interruptions: List<Interruption> = [],
  nobody_left: Bool = false,
  discussed: Who = :unanswered,
  nobody_stopped: Bool = false,
  nobody_handed_in: Bool = false,
  now: Minute? = none,
  // pending.stet keeps this until the proctor can be asked whom she stopped.
  moved: Move? = none,
  remarks: Text = "",
  unread: List<Unread> = [],
  // An id is never used again, so a new pupil can't inherit the answers of one who was removed.
  next_id: Int = 1,
}

pub Incident is Json

// Whether the proctor has entered anything. The date doesn't count, since it's filled in for her.
pub fn Incident.is_begun(self) -> Bool {
  self != Incident { sitting: Sitting { date: @sitting.date }, next_id: @next_id }
}

pub fn Incident.outages(self) -> List<Interruption> {
  @interruptions.filter(each => each.cause.is_outage())
}

// All that's listed under "What happened?".
pub fn Incident.outages_and_stops(self) -> List<Interruption> {
  @interruptions.filter(each => not each.cause.is_trip())
}

pub fn Incident.trips(self) -> List<Interruption> {
  @interruptions.filter(each => each.cause.is_trip())
}

pub fn Incident.stops(self) -> List<Interruption> {
  @interruptions.filter(each => each.cause == :stopped)
}

// The answers without anything that began after `minute`.
pub fn Incident.as_of(self, minute: Minute) -> Incident {
  claim result == Incident { ..self, interruptions: result.interruptions }
  claim every each: Interruption {
    result.interruptions.has(each)
      == (@interruptions.has(each) and each.from is some(from) and from <= minute)
  }

  begun = @interruptions.filter(each => each.from is some(from) and from <= minute)
  Incident { ..self, interruptions: begun }
}

pub fn Incident.pupils_in(self, who: Who) -> List<Pupil> {
  @pupils.filter(pupil => who.has(pupil.id))
}

pub fn Incident.present(self) -> List<Pupil> { @pupils.filter(pupil => pupil.is_present()) }

pub fn Incident.present_in(self, who: Who) -> List<Pupil> {
  @pupils.filter(pupil => pupil.is_present() and who.has(pupil.id))
}

pub fn Incident.early_finishers(self) -> List<Pupil> {
  @pupils.filter(pupil => pupil.hand_in != :no)
}

// The pupils to offer for an answer that can't be true of an absent one. If it names her already,
// she stays, so that she can be taken off.
pub fn Incident.offered_for(self, who: Who) -> List<Pupil> {
  @pupils.filter(pupil => pupil.is_present() or (who is :only(ids) and ids.has(pupil.id)))
}

pub fn Incident.bus_of(self, pupil: Pupil) -> Minute { pupil.own_bus else @sitting.bus }

pub fn Incident.start_of(self, pupil: Pupil) -> Minute { pupil.late_start() else @sitting.start }

pub fn Incident.must_leave(self, pupil: Pupil) -> Minute {
  @policy.must_leave(@start_of(pupil), @sitting.lunch, @bus_of(pupil))
}
