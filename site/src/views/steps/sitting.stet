import ../../state
import ../fields { AnswerField }

pub view SittingFields() {
  live sitting = state.answers.sitting

  <p class="hint">
    "Change whatever isn't right for your room. A time can be typed as 1028, 10:28 or 2:45."
  </p>
  <div class="fields">
    <label>
      "Test began at"
      <AnswerField field={:start} required/>
    </label>
    <label>
      "Standard minutes"
      <AnswerField field={:length} required/>
    </label>
  </div>
  <div class="fields">
    <label>
      "Lunch begins"
      <AnswerField field={:lunch_from} required/>
    </label>
    <label>
      "Lunch ends"
      <AnswerField field={:lunch_until} required/>
    </label>
    <label>
      "Buses leave"
      <AnswerField field={:bus} required/>
    </label>
  </div>
  <h2 class="eyebrow">"For the incident note, if you like"</h2>
  <div class="fields">
    <label>
      "Test"
      <input
        value={@sitting.title}
        on.change={state.change((edit it) => it.sitting.title = value.trim())}
      />
    </label>
    <label>
      "Room"
      <input
        value={@sitting.room}
        on.change={state.change((edit it) => it.sitting.room = value.trim())}
      />
    </label>
    <label>
      "Proctor"
      <input
        value={@sitting.proctor}
        on.change={state.change((edit it) => it.sitting.proctor = value.trim())}
      />
    </label>
    <label>
      "Date"
      <input
        type="date"
        value={@sitting.date}
        on.change={state.change((edit it) => it.sitting.date = value)}
      />
    </label>
  </div>
}
