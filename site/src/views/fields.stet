// The controls that several questions share.
import ../rules/clock { Minute }
import ../rules/interruption { Return }
import ../rules/places
import ../rules/returns
import ../rules/unread { Field }
import ../state

// Every time is typed in one of these. Its caller says what's shown, and what becomes of an entry.
pub view TimeInput(is_number: Bool = false, ...input) {
  <input class.time={not is_number} inputmode="numeric" autocomplete="off" .../>
}

// A field keeps any text that reads as its value. So the spelling is part of the value, and "315"
// is rewritten as "3:15 pm", which shows how it was understood.
data Typed { minute: Minute, spelling: Text }

Typed is Shown {
  fn text(self) -> Text { @spelling }
}

Typed is FromText {
  misfit = "must be a time, such as 10:28"

  fn read(text: Str) -> Typed? { Typed { minute: try clock.parse(text), spelling: text } }
}

fn spelled(minute: Minute) -> Typed { Typed { minute, spelling: clock.text(minute) } }

// A time on one of the plan's forms, which isn't an answer until the form is sent.
pub view TimeField(minute: Minute?, on.change: Minute?, ...input) {
  <TimeInput value={minute.map(spelled)} on.change={on.change(value?.minute)} .../>
}

// A time or a number on a question. If it's `required`, a blank stays in it and stops Next.
pub view AnswerField(field: Field, required: Bool = false, ...input) {
  // The answer that it showed before it was left blank.
  var blanked: Text? = none
  live shown = places.shown(state.answers, field)
  live is_unread = places.is_unread(state.answers, field)

  fn enter(typed: Str) {
    @blanked = if required and typed.is_blank() and not @is_unread { @shown } else { none }
    state.propose(:entry(field, typed))
  }

  <TimeInput
    is_number={field == :length}
    required={required}
    aria-invalid={@is_unread}
    value={if @blanked == @shown { "" } else { @shown }}
    on.change={enter(value)}
    ...
  />
}

// When some pupils were back, or that they aren't yet. Giving either answer takes back the other.
pub view ReturnField(whose: Str, interruption_id: Int, wave_id: Int?, back: Return) {
  live field: Field = :back(interruption_id, wave_id)

  fn tick(is_still_out: Bool) {
    revision = returns.timing(wave_id, if is_still_out { :still_out } else { :unanswered })
    state.propose(:revision(interruption_id, revision))
  }

  <div class="row return">
    <AnswerField field={@field} aria-label="Time back for {whose}" placeholder="Time back"/>
    <label>
      <input
        type="checkbox"
        aria-label="Still out: {whose}"
        checked={back == :still_out and not places.is_unread(state.answers, @field)}
        on.change={tick(checked)}
      />
      "Still out"
    </label>
  </div>
}
