// The question that's asked before a return takes minutes from a makeup.
import widgets/dialog
import ../rules/clock
import ../rules/returns
import ../rules/wording
import ../state

pub view WorkQuestion() {
  if state.asking?.question is some(:went_back(comebacks)) {
    pupils = comebacks.map(each => each.pupil)
    times = wording.list(returns.times_of(comebacks).map(clock.text))
    <dialog.AlertDialog aria-label="Did they go back to work?" on.close={state.cancel()}>
      <h2>"Did {wording.few_names(pupils)} go back to work at {times}?"</h2>
      <p>
        "On the makeup list: {wording.names(pupils)}. If they went back to work, the time since "
        "then comes off what they're owed. If not, they're recorded as stopped, and keep their minutes."
      </p>
      <footer>
        <button class="ghost" on.click={state.cancel()}>"Cancel"</button>
        <button on.click={state.reply(:worked)}>"Yes"</button>
        <button class="primary" on.click={state.reply(:stopped)}>"No"</button>
      </footer>
    </dialog.AlertDialog>
  }
}
