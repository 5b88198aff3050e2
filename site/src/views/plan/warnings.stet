// What the proctor should know before she trusts the plan.
import locale
import ../../rules/clock
import ../../rules/doubts { DeviceTime }
import ../../state
import ./updates { UseTheClock }

fn device_time() -> DeviceTime {
  DeviceTime { date: locale.local_date(Clock.now()), minute: state.wall_clock() }
}

pub view OldPlanWarning() {
  var device = device_time()

  // A timer for the exact minute would be late after the device had slept.
  task follow_clock {
    loop {
      await sleep(1s)
      @device = device_time()
    }
  }

  if doubts.is_old(state.answers, state.entries, @device) {
    <div class="alert warning old-plan screen-only" role="status">
      <p>
        "This plan is as of {clock.text(state.now)}, and it's now {clock.text(@device.minute)}. "
        "What fitted before the bus then may not fit now."
      </p>
      <UseTheClock/>
    </div>
  }
}
