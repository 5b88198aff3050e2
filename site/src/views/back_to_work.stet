// Changing a return on the questions. Time after a return counts as worked, which would be wrong
// for a pupil who was waiting for her makeup by then, so every control that changes one comes here.
import widgets/dialog
import ../rules/clock
import ../rules/returns { Comeback, Revision }
import ../rules/wording
import ../state

data Proposal { interruption_id: Int, revision: Revision, in_doubt: List<Comeback> }

// It isn't a screen's own, since Enter both gives the time and leaves the question.
var asking_about: Proposal? = none

pub fn propose(interruption_id: Int, revision: Revision) {
  state.catch_up()
  in_doubt = returns.in_doubt(state.answers, interruption_id, revision)
  if in_doubt.is_empty() {
    state.change((edit it) => returns.revise(edit it, interruption_id, revision))
  } else {
    @asking_about = Proposal { interruption_id, revision, in_doubt }
  }
}

pub view WorkQuestion() {
  fn answer(went_back: Bool) {
    asked = @asking_about.take() else return
    idle: List<Comeback> = if went_back { [] } else { asked.in_doubt }
    state.change(
      (edit it) => returns.revise(edit it, asked.interruption_id, asked.revision, idle: idle)
    )
  }

  if @asking_about is some(asked) {
    pupils = asked.in_doubt.map(each => each.pupil)
    times = wording.list(returns.times_of(asked.in_doubt).map(clock.text))
    <dialog.AlertDialog aria-label="Did they go back to work?" on.close={@asking_about = none}>
      <h2>"Did {wording.few_names(pupils)} go back to work at {times}?"</h2>
      <p>
        "On the makeup list: {wording.names(pupils)}. If they went back to work, the time since "
        "then comes off what they're owed. If not, they're recorded as stopped, and keep their minutes."
      </p>
      <footer>
        <button class="ghost" on.click={@asking_about = none}>"Cancel"</button>
        <button on.click={answer(true)}>"Yes"</button>
        <button class="primary" on.click={answer(false)}>"No"</button>
      </footer>
    </dialog.AlertDialog>
  }
}
