// Reasons not to take the plan at its word. They're only shown, and no ruling depends on them.
import time
import ./clock { Minute }
import ./incident { Incident }
import ./plan { Entry }

const minutes_until_old = 5

// What the device says that it is. It has no date if its time zone isn't known.
pub data DeviceTime { date: time.Date?, minute: Minute }

// "Resume" and "wait" only fit the bus at the time that they were worked out for.
pub fn is_old(incident: Incident, entries: [Entry], device: DeviceTime) -> Bool {
  claim result
    == ((incident.sitting.date is some(date) and device.date == some(date))
      and (incident.now is some(now) and device.minute >= now + 5)
      and any entry in entries { entry.story.ruling.outcome is :resume(_, _) | :wait(_) })

  now = incident.now else return false
  device.date is not none
    and device.date == incident.sitting.date
    and device.minute - now >= minutes_until_old
    and entries.any(entry => entry.story.ruling.outcome.verdict() is :resume | :wait)
}
