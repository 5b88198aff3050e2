// The question that's asked before the time is moved on.
import widgets/dialog
import ../rules/clock
import ../rules/wording
import ../state

pub view StopQuestion() {
  if state.asking?.question is some(:were_stopped(pupils, at)) {
    <dialog.AlertDialog aria-label="Were they stopped?" on.close={state.cancel()}>
      <h2>"Did you stop them at {clock.text(at)}?"</h2>
      <p>
        "{wording.names(pupils)} will finish at a makeup. Any time that they've worked since "
        "{clock.text(at)} comes off what they're owed."
      </p>
      <footer>
        <button class="ghost" on.click={state.cancel()}>"Cancel"</button>
        <button on.click={state.reply(:worked)}>"They kept working"</button>
        <button class="primary" on.click={state.reply(:stopped)}>"I stopped them"</button>
      </footer>
    </dialog.AlertDialog>
  }
}
