// The dialogs that the top bar opens.
import widgets/dialog
import ../rules/day { Settling }
import ../rules/incident { Incident }
import ../state

pub view PolicyDialog(on.close) {
  live policy = state.answers.policy

  // What was typed for the minutes to settle, if it was refused. That field is read as text, since
  // a number's field would only say "This isn't valid."
  var refused: Text? = none

  fn set_settling(typed: Str) {
    @refused = typed
    minutes = Settling.of(typed.trim().to_int() else return) else return
    @refused = none
    state.change((edit it) => it.policy.minutes_to_settle = minutes)
  }

  <dialog.Dialog aria-label="Sample district policy" class="policy" on.close={on.close()}>
    <h2>"Sample district policy"</h2>
    <ol>
      for index, rule in @policy.rules() key index { <li>{rule}</li> }
    </ol>
    <form on.submit={if @refused is none { on.close() } else { Window.focus("settling") }}>
      <div class="block">
        <h3 class="eyebrow">"If your district differs"</h3>
        <label class="setting">
          "Most minutes that may be lost"
          <input
            inputmode="numeric"
            value={@policy.most_minutes_lost}
            on.change={state.change((edit it) => it.policy.most_minutes_lost = value)}
          />
        </label>
        <label class="setting">
          "Minutes to reach the bus"
          <input
            inputmode="numeric"
            value={@policy.minutes_to_reach_bus}
            on.change={state.change((edit it) => it.policy.minutes_to_reach_bus = value)}
          />
        </label>
        <label class="setting">
          "Pupils may pause for lunch"
          <input
            type="checkbox"
            role="switch"
            checked={@policy.may_pause_for_lunch}
            on.change={state.change((edit it) => it.policy.may_pause_for_lunch = checked)}
          />
        </label>
        <label class="setting">
          "Minutes to settle back in"
          <input
            id="settling"
            inputmode="numeric"
            aria-invalid={@refused is not none}
            value={@refused else "{@policy.minutes_to_settle}"}
            on.change={set_settling(value)}
          />
        </label>
        if @refused is not none {
          <p class="danger" role="alert">"Enter from 0 to 10 minutes."</p>
        }
      </div>
      <footer><button class="primary" autofocus>"Done"</button></footer>
    </form>
  </dialog.Dialog>
}

pub view StartOverDialog(on.close) {
  fn start_with(kept: fn(Incident) -> Incident) {
    state.begin(kept)
    on.close()
  }

  fn erase() {
    start_with(_ => Incident {})
    state.erase_copies()
  }

  <dialog.Dialog aria-label="Start over" on.close={on.close()}>
    <h2>"Start over?"</h2>
    <p>
      "This clears what happened. You can keep the class, the day's times and the policy for the next test."
    </p>
    <footer>
      <button class="ghost" on.click={on.close()}>"Cancel"</button>
      <button class="danger" on.click={erase()}>"Erase everything"</button>
      <button class="primary" on.click={start_with(it => it.for_next_test())}>
        "Keep the class"
      </button>
    </footer>
  </dialog.Dialog>
}
