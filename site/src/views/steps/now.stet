import icons { Icon }
import ../../rules/questions
import ../../state
import ../fields { AnswerField }

pub view NowFields() {
  <p class="hint">
    "Anyone who is back in is taken to have been working since. What they're owed is counted from this time."
  </p>
  <div class="row">
    <AnswerField field={:now} aria-label="The time now" placeholder="Time now"/>
    <button type="button" on.click={state.propose(:time(state.wall_clock()))}>
      <Icon name={icons.clock}/>"Use the clock"
    </button>
  </div>
  if state.answers.now is some(now) and now >= questions.last_bus(state.answers) {
    <p class="alert warning">"The buses have left by then, so nobody can be told to resume."</p>
  }
}
