import ./clock { at }
import ./day { Lunch, Settling, gap, morning }

fn plainly(day: Day) -> Situation { Situation { day, discussed: false, left_alone: false } }

fn outcome(day: Day, now: Minute) -> Outcome { decide(plainly(day), now, 45).outcome }

test "a pupil who is back in carries on, and finishes late by what she lost" {
  ruling = decide(plainly(morning([gap(at(10, 30), at(10, 42))])), at(10, 50), 45)
  expect (ruling.worked, ruling.owed) == (38, 22)
  expect ruling.outcome == :resume(at(10, 50), at(11, 12))
}

test "a pupil resumes after a restart that's still to come, or after lunch" {
  expect outcome(morning([gap(at(10, 30), at(10, 55))]), at(10, 50))
    == :resume(at(10, 55), at(11, 25))
  expect outcome(morning([gap(at(10, 30), at(11, 10))]), at(11, 40))
    == :resume(at(12, 0), at(12, 10))
}

test "a pupil is finished from the minute that her time is up" {
  expect outcome(morning([]), at(10, 59)) == :resume(at(10, 59), at(11, 0))
  expect outcome(morning([]), at(11, 0)) == :finished(at(11, 0))
  expect outcome(morning([gap(at(11, 0), none)]), at(11, 5)) == :finished(at(11, 0))
}

test "one minute decides between resuming and a makeup" {
  day = morning([gap(at(10, 30), at(10, 50))])
  expect outcome(Day { ..day, must_leave: at(11, 20) }, at(10, 50)) is :resume(_, _)
  expect outcome(Day { ..day, must_leave: at(11, 19) }, at(10, 50)) == :makeup(:no_time)
  expect outcome(morning([gap(at(10, 10), at(10, 55))]), at(11, 0)) is :resume(_, _)
  expect outcome(morning([gap(at(10, 10), at(10, 56))]), at(11, 0)) == :makeup(:out_too_long)
}

test "a pupil who is still out waits until the limit or the bus rules her out" {
  day = morning([gap(at(10, 30), none)])
  expect outcome(day, at(10, 40)) == :wait(at(11, 15))
  expect outcome(day, at(11, 15)) == :wait(at(11, 15))
  expect outcome(day, at(11, 16)) == :makeup(:out_too_long)
  expect outcome(Day { ..day, must_leave: at(11, 25) }, at(10, 40)) == :wait(at(10, 55))
}

test "a deadline leaves time to settle, within the limit and before the bus" {
  day = morning([gap(at(10, 30), none, settling: 3)])
  expect outcome(day, at(11, 12)) == :wait(at(11, 12))
  expect outcome(day, at(11, 13)) == :makeup(:out_too_long)
  expect outcome(Day { ..day, must_leave: at(11, 25) }, at(10, 40)) == :wait(at(10, 52))
  expect outcome(Day { ..day, must_leave: at(11, 25) }, at(10, 53)) == :makeup(:no_time)
}

test "talking about the questions, or leaving alone, means a makeup however much time there is" {
  situation = plainly(morning([gap(at(10, 30), at(10, 35))]))
  expect decide(Situation { ..situation, discussed: true }, at(10, 40), 45).outcome
    == :makeup(:discussed)
  expect decide(Situation { ..situation, left_alone: true }, at(10, 40), 45).outcome
    == :makeup(:left_alone)
}

// The generated times are kept within two hours, so that they often overlap and collide.
type Offset = Int where 0 <= it <= 120
type Short = Int where 1 <= it <= 40

pub data Sketch {
  allowance: Short,
  gaps: List<(Offset, Short?, Settling?)>,
  lunch: Offset,
  leave: Offset,
}

pub fn Sketch.day(self) -> Day {
  Day {
    start: 10,
    allowance: @allowance,
    gaps: @gaps[..min(@gaps.size, 4)].map(
      ((from, length, settling)) => gap(from, length.map(n => from + n), settling: settling else 0)
    ),
    lunch: Lunch { from: @lunch, until: @lunch + 15 },
    must_leave: 40 + @leave,
  }
}

// A second way to count: cross minutes off a sheet of paper, and see which are left.
fn minutes_left_on_paper(day: Day) -> List<Int> {
  var sheet = List.filled_by(day.must_leave, minute => minute)
  sheet.retain(minute => minute >= day.start)
  sheet.retain(minute => minute < day.lunch.from or minute >= day.lunch.until)
  for each_gap in day.gaps {
    sheet.retain(minute => minute < each_gap.from or minute >= (each_gap.until else 9999))
    back = each_gap.until else continue
    for settled in 0..each_gap.settling { sheet.retain(minute => minute != back + settled) }
  }

  sheet
}

test "the figures match crossing minutes off on paper" (sketch: Sketch, now: Offset) {
  day = sketch.day()
  sheet = minutes_left_on_paper(day)
  ruling = decide(plainly(day), now, 600)
  expect ruling.worked == min(day.allowance, sheet.count(minute => minute < now))
  match ruling.outcome {
    :finished(end) => expect end == sheet[day.allowance - 1] + 1
    :resume(from, end) => expect (from, end) == (sheet[ruling.worked], sheet[day.allowance - 1] + 1)
    :makeup(reason) => expect reason == :no_time and sheet.size < day.allowance
    :wait(_) => expect day.gaps.any(each_gap => each_gap.until is none)
    :handed_in(_) => panic("she didn't hand in")
  }
}

test "a waiting pupil can resume if she's back by the deadline, and not after" (
  sketch: Sketch,
  out_from: Offset,
  waited: Short,
  limit: Offset,
  settling: Settling,
) {
  var day = sketch.day()
  now = out_from / 3 + waited / 4
  day.gaps.retain(each_gap => each_gap.from <= now)
  day.gaps.push(gap(out_from / 3, none, settling: settling))
  :wait(back_by) = decide(plainly(day), now, limit).outcome else return
  for back in now..back_by + 20 {
    later = decide(plainly(day.back_at(back)), now, limit)
    expect (later.outcome is :resume(_, _)) == (back <= back_by)
  }
}

test "a finishing time doesn't move as the morning goes on" (sketch: Sketch, now: Offset) {
  :resume(_, finish) = outcome(sketch.day(), now) else return
  expect outcome(sketch.day(), finish - 1) == :resume(finish - 1, finish)
  expect outcome(sketch.day(), finish) == :finished(finish)
}

test "a hand-in's figures match crossing minutes off on paper, however late it gets" (
  sketch: Sketch,
  end: Offset,
  wait: Offset,
  limit: Short,
) {
  day = sketch.day()
  used = minutes_left_on_paper(day).count(minute => minute < end)
  if used >= day.allowance { return }
  lost = minutes_left_on_paper(Day { ..day, gaps: [] }).count(minute => minute < end) - used
  ruling = decide(Situation { ..plainly(day), handed_in: end }, end + wait, limit)
  expect (ruling.outcome, ruling.worked, ruling.owed)
    == (:handed_in(end), used, day.allowance - used)
  expect ruling.lost() == lost and (ruling.broken_limit is none) == (lost <= limit)
}
