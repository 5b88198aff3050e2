import icons { Icon }
import ../../rules/questions
import ../../state
import ../fields { TimeField }

pub view NowFields() {
  fn use_clock() {
    now = state.wall_clock()
    state.change((edit it) => it.now = now)
  }

  <p class="hint">
    "Anyone who is back in is taken to have been working since. What they're owed is counted from this time."
  </p>
  <div class="row">
    <TimeField
      aria-label="The time now"
      placeholder="Time now"
      minute={state.answers.now}
      on.change={state.change((edit it) => it.now = value)}
    />
    <button type="button" on.click={use_clock()}><Icon name={icons.clock}/>"Use the clock"</button>
  </div>
  if state.answers.now is some(now) and now >= questions.last_bus(state.answers) {
    <p class="alert warning">"The buses have left by then, so nobody can be told to resume."</p>
  }
}
