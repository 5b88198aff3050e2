// The dialogs that the top bar opens.
import widgets/dialog
import ../rules/day { Settling, settling_times }
import ../rules/edits
import ../rules/incident { Incident }
import ../rules/policy { BusMargin, LostLimit, Policy, bus_margins, lost_limits }
import ../rules/range { Range }
import ../state

table Setting | label: Str                      | allowed: Range {
  limit       | "Most minutes that may be lost" | lost_limits
  margin      | "Minutes to reach the bus"      | bus_margins
  settling    | "Minutes to settle back in"     | settling_times
}

fn Setting.minutes(self, given: Policy) -> Int {
  match self {
    :limit => given.most_minutes_lost
    :margin => given.minutes_to_reach_bus
    :settling => given.minutes_to_settle
  }
}

// This is none if what was typed isn't allowed.
fn Setting.applied(self, given: Policy, typed: Str) -> Policy? {
  minutes = try typed.trim().to_int()
  match self {
    :limit => Policy { ..given, most_minutes_lost: try LostLimit.of(minutes) }
    :margin => Policy { ..given, minutes_to_reach_bus: try BusMargin.of(minutes) }
    :settling => Policy { ..given, minutes_to_settle: try Settling.of(minutes) }
  }
}

pub view PolicyDialog(on.close) {
  live policy = state.answers.policy

  // What was typed for each setting that was refused.
  var refused = Map<Setting, Text>()

  // Done or a click outside may be what takes an entry, so closing then would hide its message.
  fn finish() {
    if @refused.keys().first() is some(setting) {
      Window.focus("setting-{setting.name}")
    } else {
      on.close()
    }
  }

  <dialog.Dialog
    aria-label="Sample district policy"
    class="policy"
    on.close={finish()}
    on.keydown.escape={on.close()}
  >
    <h2>"Sample district policy"</h2>
    <ol>
      for index, rule in @policy.rules() key index { <li>{rule}</li> }
    </ol>
    <form on.submit={finish()}>
      <div class="block">
        <h3 class="eyebrow">"If your district differs"</h3>
        <SettingField setting={:limit} refused={edit @refused}/>
        <SettingField setting={:margin} refused={edit @refused}/>
        <label class="setting">
          "Pupils may pause for lunch"
          <input
            type="checkbox"
            role="switch"
            checked={@policy.may_pause_for_lunch}
            on.change={state.change((edit it) => it.policy.may_pause_for_lunch = checked)}
          />
        </label>
        <SettingField setting={:settling} refused={edit @refused}/>
      </div>
      <footer><button class="primary" autofocus>"Done"</button></footer>
    </form>
  </dialog.Dialog>
}

// It's read as text, since a number's field would only say "This isn't valid."
view SettingField(setting: Setting, edit refused: Map<Setting, Text>) {
  fn enter(typed: Str) {
    state.catch_up()
    if setting.applied(state.answers.policy, typed) is some(changed) {
      _ = @refused.swap_remove(setting)
      state.change((edit it) => it.policy = changed)
    } else {
      @refused[setting] = typed
    }
  }

  <label class="setting">
    {setting.label}
    <input
      id="setting-{setting.name}"
      inputmode="numeric"
      aria-invalid={@refused.has(setting)}
      value={@refused.get(setting) else "{setting.minutes(state.answers.policy)}"}
      on.change={enter(value)}
    />
  </label>
  if @refused.has(setting) {
    <p class="danger" role="alert">"Enter {setting.allowed.text()} minutes."</p>
  }
}

pub view StartOverDialog(on.close) {
  fn start_with(kept: fn(Incident) -> Incident) {
    state.begin(kept)
    on.close()
  }

  fn erase() {
    start_with(_ => Incident {})
    state.erase_copies()
  }

  <dialog.Dialog aria-label="Start over" on.close={on.close()}>
    <h2>"Start over?"</h2>
    <p>
      "This clears what happened. You can keep the class, the day's times and the policy for the next test."
    </p>
    <footer>
      <button class="ghost" on.click={on.close()}>"Cancel"</button>
      <button class="danger" on.click={erase()}>"Erase everything"</button>
      <button class="primary" on.click={start_with(edits.for_next_test)}>"Keep the class"</button>
    </footer>
  </dialog.Dialog>
}
