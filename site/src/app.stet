// The frame of the page, and the choice of screen.
import browser
import icons { Icon }
import site
import widgets/dialog
import widgets/toasts
import widgets/tooltips
import ./state
import ./views/before_saving { QuestionBeforeSaving }
import ./views/dialogs { PolicyDialog, StartOverDialog }
import ./views/interview { Interview }
import ./views/plan/plan_page { Part, PlanPage }
import ./views/welcome { Welcome }

// The page has one address, so that any host can serve it from any folder. It opens offline, since
// a failed network is the usual reason to need it.
const config = site.Config { base: "./", offline: site.Offline { files: ["favicon.svg"] } }

// A field is saved when the focus leaves it, which a reload, Back or closing the tab doesn't do.
task save_typing {
  window.on_pagehide(_ => leave_field())

  // By "popstate" the field has already gone, and only newer browsers have an earlier event.
  if window.supports("navigation") {
    window.navigation.on_navigate(move => if move.navigation_type == :traverse { leave_field() })
  }

  await sleep(forever)
}

fn leave_field() { document.active_element?.blur() }

view Page() {
  live part = Part.from_name(state.part else "")
  live screen = (state.step, @part is none)

  // A new screen starts at its top, and a screen reader at its heading.
  task show_top {
    restart on @screen
    await next_draw()
    Window.focus("heading")
    Window.scroll_to("top")
  }

  <div class="frame" id="top">
    <div class="stack screen-only">
      <TopBar/>
      if state.is_unreadable {
        <p class="alert warning" role="alert">
          "The answers that were saved in this browser couldn't be read, so the guide is blank."
        </p>
      }
    </div>
    if state.step is some(step) {
      <Interview step={step}/>
    } else if @part is some(part) {
      <PlanPage part={part}/>
    } else {
      <Welcome/>
    }
    <footer class="screen-only">
      "This follows a sample policy, and your district's own comes first. What you enter stays in "
      "this browser, and the page opens offline once it has loaded."
    </footer>
    <QuestionBeforeSaving/>
    <dialog.ConfirmDialog/>
    <toasts.ToastList/>
    <tooltips.Tooltips/>
  </div>
}

type Opened = policy | start_over

view TopBar() {
  var opened: Opened? = none

  <header>
    <a class="home" href="?">
      <Icon name={icons.circle_pause}/><span>"The Test Was Interrupted"</span>
    </a>
    <button
      class="ghost"
      aria-label="Undo"
      disabled={not state.can_undo}
      on.click={state.undo_change()}
    >
      <Icon name={icons.undo_2}/><span class="wide-only">"Undo"</span>
    </button>
    <button class="ghost" aria-label="Policy" on.click={@opened = :policy}>
      <Icon name={icons.scale}/><span class="wide-only">"Policy"</span>
    </button>
    <button class="ghost" aria-label="Start over" on.click={@opened = :start_over}>
      <Icon name={icons.eraser}/><span class="wide-only">"Start over"</span>
    </button>
  </header>
  match @opened {
    some(:policy) => <PolicyDialog on.close={@opened = none}/>
    some(:start_over) => <StartOverDialog on.close={@opened = none}/>
    none => {}
  }
}
