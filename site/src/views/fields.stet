// The controls that several questions share.
import ../rules/clock { Minute }
import ../rules/interruption { Return }

// A field keeps any text that reads as its value. So the spelling is part of the value, and "315"
// is rewritten as "3:15 pm", which shows how it was understood.
data Typed { minute: Minute, spelling: Text }

Typed is Shown {
  fn text(self) -> Text { @spelling }
}

Typed is FromText {
  misfit = "must be a time, such as 10:28"

  fn read(text: Str) -> Typed? { Typed { minute: try clock.parse(text), spelling: text } }
}

fn spelled(minute: Minute) -> Typed { Typed { minute, spelling: clock.text(minute) } }

// A time that may be left blank.
pub view TimeField(minute: Minute?, on.change: Minute?, ...input) {
  <input
    class="time"
    inputmode="numeric"
    autocomplete="off"
    value={minute.map(spelled)}
    on.change={on.change(value?.minute)}
    ...
  />
}

// A time that can be changed, but not cleared.
pub view FixedTimeField(minute: Minute, on.change: Minute, ...input) {
  <input
    class="time"
    inputmode="numeric"
    autocomplete="off"
    value={spelled(minute)}
    on.change={on.change(value.minute)}
    ...
  />
}

// When some pupils were back, or that they aren't yet. Giving either answer takes back the other.
pub view ReturnField(whose: Str, back: Return, on.change: Return) {
  <div class="row return">
    <TimeField
      aria-label="Time back for {whose}"
      placeholder="Time back"
      minute={back.minute()}
      on.change={on.change(if value is some(minute) { :at(minute) } else { :unanswered })}
    />
    <label>
      <input
        type="checkbox"
        aria-label="Still out: {whose}"
        checked={back == :still_out}
        on.change={on.change(if checked { :still_out } else { :unanswered })}
      />
      "Still out"
    </label>
  </div>
}
