// What the proctor should know before she trusts the plan.
import locale
import ../../rules/clock
import ../../rules/doubts { DeviceTime }
import ../../rules/wording
import ../../state
import ./updates { UseTheClock }

fn device_time() -> DeviceTime {
  DeviceTime { date: locale.local_date(Clock.now()), minute: state.wall_clock() }
}

pub view OldPlanWarning() {
  var device = device_time()

  // A timer for the exact minute would be late after the device had slept.
  task follow_clock {
    loop {
      await sleep(1s)
      @device = device_time()
    }
  }

  if doubts.is_old(state.answers, state.entries, @device) {
    <div class="alert warning old-plan screen-only" role="status">
      <p>
        "This plan is as of {clock.text(state.now)}, and it's now {clock.text(@device.minute)}. "
        "What fitted before the bus then may not fit now."
      </p>
      <UseTheClock/>
    </div>
  }
}

pub view DueBackNotices() {
  for due in doubts.due_back(state.answers, state.now) key "{due.at} {due.step.name}" {
    count = due.pupils.size
    <div class="alert warning due-back screen-only" role="status">
      <p>
        "{wording.pupils(count)} {if count == 1 { "is" } else { "are" }} due back at "
        "{clock.text(due.at)}: {wording.names(due.pupils)}."
      </p>
      <a href="?ask={due.step.name}">{due.step.question}</a>
    </div>
  }
}
