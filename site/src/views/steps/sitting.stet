import ../../state
import ../fields { FixedTimeField }

pub view SittingFields() {
  live sitting = state.answers.sitting

  <p class="hint">
    "Change whatever isn't right for your room. A time can be typed as 1028, 10:28 or 2:45."
  </p>
  <div class="fields">
    <label>
      "Test began at"
      <FixedTimeField
        minute={@sitting.start}
        on.change={state.change((edit it) => it.sitting.start = value)}
      />
    </label>
    <label>
      "Standard minutes"
      <input
        inputmode="numeric"
        value={@sitting.length}
        on.change={state.change((edit it) => it.sitting.length = value)}
      />
    </label>
  </div>
  <div class="fields">
    <label>
      "Lunch begins"
      <FixedTimeField
        minute={@sitting.lunch.from}
        on.change={state.change((edit it) => it.sitting.lunch.from = value)}
      />
    </label>
    <label>
      "Lunch ends"
      <FixedTimeField
        minute={@sitting.lunch.until}
        on.change={state.change((edit it) => it.sitting.lunch.until = value)}
      />
    </label>
    <label>
      "Buses leave"
      <FixedTimeField
        minute={@sitting.bus}
        on.change={state.change((edit it) => it.sitting.bus = value)}
      />
    </label>
  </div>
  <h2 class="eyebrow">"For the incident note, if you like"</h2>
  <div class="fields">
    <label>
      "Test"
      <input
        value={@sitting.title}
        on.change={state.change((edit it) => it.sitting.title = value.trim())}
      />
    </label>
    <label>
      "Room"
      <input
        value={@sitting.room}
        on.change={state.change((edit it) => it.sitting.room = value.trim())}
      />
    </label>
    <label>
      "Proctor"
      <input
        value={@sitting.proctor}
        on.change={state.change((edit it) => it.sitting.proctor = value.trim())}
      />
    </label>
    <label>
      "Date"
      <input
        type="date"
        value={@sitting.date}
        on.change={state.change((edit it) => it.sitting.date = value)}
      />
    </label>
  </div>
}
