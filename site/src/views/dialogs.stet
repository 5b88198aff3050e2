// The dialogs that the top bar opens.
import widgets/dialog
import ../rules/incident { Incident }
import ../state

pub view PolicyDialog(on.close) {
  live policy = state.answers.policy

  <dialog.Dialog aria-label="Sample district policy" class="policy" on.close={on.close()}>
    <h2>"Sample district policy"</h2>
    <ol>
      for index, rule in @policy.rules() key index { <li>{rule}</li> }
    </ol>
    <form on.submit={on.close()}>
      <div class="block">
        <h3 class="eyebrow">"If your district differs"</h3>
        <label class="setting">
          "Most minutes that may be lost"
          <input
            inputmode="numeric"
            value={@policy.most_minutes_lost}
            on.change={state.change((edit it) => it.policy.most_minutes_lost = value)}
          />
        </label>
        <label class="setting">
          "Minutes to reach the bus"
          <input
            inputmode="numeric"
            value={@policy.minutes_to_reach_bus}
            on.change={state.change((edit it) => it.policy.minutes_to_reach_bus = value)}
          />
        </label>
        <label class="setting">
          "Pupils may pause for lunch"
          <input
            type="checkbox"
            role="switch"
            checked={@policy.may_pause_for_lunch}
            on.change={state.change((edit it) => it.policy.may_pause_for_lunch = checked)}
          />
        </label>
      </div>
      <footer><button class="primary" autofocus>"Done"</button></footer>
    </form>
  </dialog.Dialog>
}

pub view StartOverDialog(on.close) {
  fn start_with(kept: fn(Incident) -> Incident) {
    state.begin(kept)
    on.close()
  }

  fn erase() {
    start_with(_ => Incident {})
    state.erase_copies()
  }

  <dialog.Dialog aria-label="Start over" on.close={on.close()}>
    <h2>"Start over?"</h2>
    <p>
      "This clears what happened. You can keep the class, the day's times and the policy for the next test."
    </p>
    <footer>
      <button class="ghost" on.click={on.close()}>"Cancel"</button>
      <button class="danger" on.click={erase()}>"Erase everything"</button>
      <button class="primary" on.click={start_with(it => it.for_next_test())}>
        "Keep the class"
      </button>
    </footer>
  </dialog.Dialog>
}
