// The frame around every screen.
import icons { Icon }
import widgets/dialog
import widgets/toasts
import widgets/tooltips
import ./state
import ./views/dialogs { PolicyDialog, StartOverDialog }
import ./views/interview
import ./views/plan/plan_page
import ./views/welcome

pub view Layout(children: view()) {
  <div class="frame">
    <TopBar/>
    children()
    <footer class="screen-only">
      "This follows a sample policy, and your district's own comes first. What you enter stays in this browser."
    </footer>
    <dialog.ConfirmDialog/>
    <toasts.ToastList/>
    <tooltips.Tooltips/>
  </div>
}

type Opened = policy | start_over

view TopBar() {
  var opened: Opened? = none

  <header class="screen-only">
    <a class="home" href="/">
      <Icon name={icons.circle_pause}/><span>"The Test Was Interrupted"</span>
    </a>
    <button
      class="ghost"
      aria-label="Undo"
      disabled={not state.can_undo}
      on.click={state.undo_change()}
    >
      <Icon name={icons.undo_2}/><span class="wide-only">"Undo"</span>
    </button>
    <button class="ghost" aria-label="Policy" on.click={@opened = :policy}>
      <Icon name={icons.scale}/><span class="wide-only">"Policy"</span>
    </button>
    <button class="ghost" aria-label="Start over" on.click={@opened = :start_over}>
      <Icon name={icons.eraser}/><span class="wide-only">"Start over"</span>
    </button>
  </header>
  match @opened {
    some(:policy) => <PolicyDialog on.close={@opened = none}/>
    some(:start_over) => <StartOverDialog on.close={@opened = none}/>
    none => {}
  }
}

view NotFound() at else in Layout {
  <title>"Not found"</title>
  <main class="sheet stack">
    <h1>"There's no such page"</h1>
    <p><a href="/">"Go back to the start."</a>" Your answers are still there."</p>
  </main>
}
