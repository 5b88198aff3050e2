// The proctor's answers, which are kept in the browser, and the plan that follows from them.
import locale
import router
import storage
import time
import extra/undo
import ./rules/changes { Asking, Change, Next, Reply }
import ./rules/clock { Minute }
import ./rules/edits
import ./rules/incident { Incident }
import ./rules/interruption { Interruption }
import ./rules/plan
import ./rules/questions
import ./rules/saves
import ./rules/steps { Step }

// The answers before a change, and the question or the part of the plan that was on the screen.
data Before { answers: Incident, step: Step?, part: Text? }

var history = undo.History<Before>.new(max_steps: 200)

// It isn't a screen's own, since Enter both gives a time and leaves the screen.
pub var asking: Asking? = none

// Undo would erase what another tab has done, so a change from there ends the history.
live saved = storage.slot(
  "incident",
  Incident {},
  from_text: saves.from_saved,
  on.outside_change: @history.clear(),
)

pub live step = Step.from_name(router.query("ask") else "")
pub live part = router.query("plan")
pub live answers = @saved.value
pub live open_steps = questions.open_steps(@answers)
pub live now = @answers.now else questions.latest_time(@answers)
pub live entries = plan.entries_of(@answers, @now)
pub live groups = plan.groups_of(@entries)
pub live is_unreadable = @saved.is_unreadable
pub live can_undo = @history.can_undo()

// Another tab may have saved something that this one hasn't heard of. So a handler calls this
// before it decides anything from the answers.
pub fn catch_up() { @saved.read_again() }

pub fn change(make_change: fn(edit Incident)) {
  catch_up()
  var changed = copy @answers
  make_change(edit changed)
  propose(:other(@answers, changed))
}

pub fn propose(proposed: Change) {
  catch_up()
  carry_out(proposed.next(@answers))
}

pub fn reply(given: Reply) {
  asked = @asking.take() else return
  catch_up()
  carry_out(asked.next(@answers, given))
}

fn carry_out(take next: Next) {
  match take next {
    :save(changed) => {
      @history.record(Before { answers: @answers, step: @step, part: @part })
      @saved.set(changed)
    }
    :ask(asked) => @asking = asked
    :nothing => {}
  }
}

pub fn cancel() { @asking = none }

pub fn change_interruption(id: Int, make_change: fn(edit Interruption)) {
  change((edit it) => edits.change_interruption(edit it, id, make_change))
}

pub fn remove_interruption(id: Int) {
  change((edit it) => it.interruptions.retain(each => each.id != id))
}

// Keeps what `kept` gives of the answers, dates that today, and asks the first question.
pub fn begin(kept: fn(Incident) -> Incident) {
  today = locale.local_date(Clock.now())
  change((edit it) => {
    it = kept(it)
    it.sitting.date = today
  })

  router.push("?ask=sitting")
}

// The slot keeps a copy of any saved text that it couldn't read in full, and that names pupils too.
pub fn erase_copies() {
  for key in ["incident.unread", "incident.replaced"] { _ = Storage.set(:local, key, none) }
}

// Goes back to the screen whose change it takes back, so that nothing changes out of sight.
pub fn undo_change() {
  catch_up()
  var before = Before { answers: @answers, step: none, part: none }
  if not @history.undo(edit before) { return }
  @saved.set(before.answers)
  if (before.step, before.part) == (@step, @part) { return }
  if before.step is some(asked) {
    router.push("?ask={asked.name}")
  } else if before.part is some(shown) {
    router.push("?plan={shown}")
  }
}

// The time on this device's clock.
pub fn wall_clock() -> Minute {
  local = time.time_of_day(Clock.now() + Duration.from_ms(Window.utc_offset_minutes() * 60_000))
  clock.at(local.hour, local.minute)
}
