// Moving the time on. Time that passes counts as worked, which would be wrong for a pupil who was
// stopped, so every control that gives a later time comes here.
import widgets/dialog
import ../rules/briefing
import ../rules/clock { Minute }
import ../rules/wording
import ../state

pub live not_stopped = briefing.not_yet_stopped(state.answers, state.now)

// It isn't a screen's own, since Enter both gives the time and leaves the question.
var asking_about: Minute? = none

pub fn propose(minute: Minute) {
  state.catch_up()
  if state.answers.now is some(now) and minute > now and not @not_stopped.is_empty() {
    @asking_about = minute
  } else {
    state.change((edit it) => it.now = minute)
  }
}

pub view StopQuestion() {
  fn move_to(minute: Minute, were_stopped: Bool) {
    (stopped, stopped_at) = (@not_stopped.map(pupil => pupil.id), state.now)
    @asking_about = none
    state.change((edit it) => {
      if were_stopped and not stopped.is_empty() { it.stop(stopped, stopped_at) }
      it.now = minute
    })
  }

  if @asking_about is some(minute) {
    <dialog.AlertDialog aria-label="Were they stopped?" on.close={@asking_about = none}>
      <h2>"Did you stop them at {clock.text(state.now)}?"</h2>
      <p>
        "{wording.names(@not_stopped)} will finish at a makeup. Any time that they've worked since "
        "{clock.text(state.now)} comes off what they're owed."
      </p>
      <footer>
        <button class="ghost" on.click={@asking_about = none}>"Cancel"</button>
        <button on.click={move_to(minute, false)}>"They kept working"</button>
        <button class="primary" on.click={move_to(minute, true)}>"I stopped them"</button>
      </footer>
    </dialog.AlertDialog>
  }
}
