// The frame around every screen.
import icons { Icon }
import widgets/dialog
import widgets/toasts
import widgets/tooltips
import ./state
import ./views/interview
import ./views/plan/plan_page
import ./views/welcome

pub view Layout(children: view()) {
  <div class="frame">
    <header class="screen-only">
      <a class="home" href="/">
        <Icon name={icons.circle_pause}/><span>"The Test Was Interrupted"</span>
      </a>
      <button class="ghost" disabled={not state.can_undo} on.click={state.undo_change()}>
        <Icon name={icons.undo_2}/><span>"Undo"</span>
      </button>
    </header>
    children()
    <footer class="screen-only">
      "This follows a sample policy, and your district's own comes first. What you enter stays in this browser."
    </footer>
    <dialog.ConfirmDialog/>
    <toasts.ToastList/>
    <tooltips.Tooltips/>
  </div>
}

view NotFound() at else in Layout {
  <title>"Not found"</title>
  <main class="sheet stack">
    <h1>"There's no such page"</h1>
    <p><a href="/">"Go back to the start."</a>" Your answers are still there."</p>
  </main>
}
