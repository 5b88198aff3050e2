// The two questions that are asked before a change takes minutes from a makeup.
import widgets/dialog
import ../rules/clock
import ../rules/returns
import ../rules/wording
import ../state

pub view QuestionBeforeSaving() {
  match state.asking?.question {
    some(:were_stopped(pupils, at)) => <WorkedOrStopped
      label="Were they stopped?"
      worked="They kept working"
      stopped="I stopped them"
    >
      <h2>"Did you stop them at {clock.text(at)}?"</h2>
      <p>
        "{wording.names(pupils)} will finish at a makeup. Any time that they've worked since "
        "{clock.text(at)} comes off what they're owed."
      </p>
    </WorkedOrStopped>
    some(:went_back(comebacks)) => {
      pupils = comebacks.map(each => each.pupil)
      times = wording.list(returns.times_of(comebacks).map(clock.text))
      <WorkedOrStopped label="Did they go back to work?" worked="Yes" stopped="No">
        <h2>"Did {wording.few_names(pupils)} go back to work at {times}?"</h2>
        <p>
          "On the makeup list: {wording.names(pupils)}. If they went back to work, the time since "
          "then comes off what they're owed. If not, they're recorded as stopped, and keep their minutes."
        </p>
      </WorkedOrStopped>
    }
    none => {}
  }
}

// `worked` and `stopped` are the question's own words for the two replies.
view WorkedOrStopped(label: Str, worked: Str, stopped: Str, children: view()) {
  <dialog.AlertDialog aria-label={label} on.close={state.cancel()}>
    children()
    <footer>
      <button class="ghost" on.click={state.cancel()}>"Cancel"</button>
      <button on.click={state.reply(:worked)}>{worked}</button>
      <button class="primary" on.click={state.reply(:stopped)}>{stopped}</button>
    </footer>
  </dialog.AlertDialog>
}
