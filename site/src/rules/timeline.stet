// Lays a pupil's test out along the day, as the stretches that the chart draws.
import ./clock { Minute }
import ./day { Day, Gap }
import ./ruling { Ruling }

pub table Kind | label: Str {
  worked       | "Worked"
  lost         | "Lost"
  stopped      | "Stopped"
  owed         | "Still to work"
  waiting      | "Can wait"
  lunch        | "Lunch"
  deferred     | "Owed at a makeup"
  waived       | "Waived"
}

pub data Stretch { kind: Kind, from: Minute, until: Int }

pub fn Stretch.minutes(self) -> Int { @until - @from }

pub fn Stretch.text(self) -> Text { "{@kind.label}: {@minutes().with_noun("minute", "minutes")}" }

// What a screen reader is told in place of the drawing.
pub fn describe(stretches: [Stretch]) -> Text { stretches.map(each => each.text()).join(". ") }

// What has happened up to now, and nothing of what's to come. `stops` are those of her gaps that
// were the proctor's doing.
pub fn past(decided: Ruling, stops: [Gap]) -> List<Stretch> {
  day = decided.situation.day
  end = min(decided.outcome.end() else decided.now, day.finish() else day.must_leave)
  runs(day.start, end, minute => kind_of(day, minute, :worked, why_out(stops, minute)))
}

// Where the minutes that she's owed will go. A waiting pupil's are drawn as late as they can be.
pub fn future(decided: Ruling, stops: [Gap]) -> List<Stretch> {
  (day, now) = (decided.situation.day, max(decided.now, decided.situation.day.start))
  match decided.outcome {
    :finished(_) => []
    :handed_in(from) => [Stretch { kind: :waived, from, until: from + decided.owed }]
    :resume(_, finish) =>
      runs(now, finish, minute => kind_of(day, minute, :owed, why_out(stops, minute)))
    :wait(back_by) => {
      at_worst = day.back_at(back_by)
      runs(
        now,
        at_worst.finish() else now,
        minute => kind_of(at_worst, minute, :owed, why_idle(at_worst, minute)),
      )
    }
    :makeup(_) => {
      from = max(day.start, min(now, day.must_leave))
      [Stretch { kind: :deferred, from, until: from + decided.owed }]
    }
  }
}

fn kind_of(day: Day, minute: Minute, working: Kind, out: Kind) -> Kind {
  if day.can_work(minute) { working } else if day.is_lunch(minute) { :lunch } else { out }
}

fn why_out(stops: [Gap], minute: Minute) -> Kind {
  if stops.any(stop => stop.covers(minute)) { :stopped } else { :lost }
}

// She can't wait through the minutes that she'll need to settle.
fn why_idle(at_worst: Day, minute: Minute) -> Kind {
  if at_worst.gaps.any(gap => gap.keeps_out(minute)) { :waiting } else { :lost }
}

// Joins neighboring minutes of the same kind.
fn runs(from: Minute, until: Minute, kind_at: fn(Minute) -> Kind) -> List<Stretch> {
  var stretches = List<Stretch>()
  for minute in from..until {
    kind = kind_at(minute)
    if stretches.last()?.kind == kind {
      stretches[stretches.size - 1].until = minute + 1
    } else {
      stretches.push(Stretch { kind, from: minute, until: minute + 1 })
    }
  }

  stretches
}

// The part of the day that a chart covers.
pub data Axis { from: Minute, until: Int } where from < until

pub fn axis(from: Minute, last: Int) -> Axis { Axis { from, until: max(last, from + 30) + 5 } }

pub fn Axis.has(self, minute: Int) -> Bool { @from <= minute <= @until }

pub fn Axis.percent(self, minutes: Int) -> F64 { F64(minutes) * 100.0 / F64(@until - @from) }

pub fn Axis.place(self, minute: Int) -> F64 { @percent(minute - @from) }

// Round times to label, few enough to fit on a phone.
pub fn Axis.ticks(self) -> List<Minute> {
  step = [10, 15, 30, 60, 120].first_where(each => (@until - @from) / each <= 5) else 240
  List
    .filled_by(@until / step + 1, n => n * step)
    .filter(minute => @from <= minute < @until)
    .filter_map(minute => Minute.of(minute))
}
