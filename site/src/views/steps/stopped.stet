import icons { Icon }
import ../../rules/edits
import ../../rules/interruption { Interruption }
import ../../rules/wording
import ../../state
import ../buttons { Choice, RemoveButton }
import ../fields { AnswerField }
import ../pickers { NamesPicker }

pub view StoppedFields() {
  live stops = state.answers.stops()

  fn add_stop() {
    state.change((edit it) => edits.add_interruption(edit it, :stopped))
  }

  <p class="hint">
    "A pupil whom you stopped, or held back, keeps the minutes that she had then. Anyone else is "
    "taken to have kept working."
  </p>
  <Reminder/>
  <div class="choices">
    <Choice
      aria-pressed={state.answers.nobody_stopped}
      on.click={state.change(edits.say_nobody_stopped)}
    >
      <Icon name={icons.check}/>"Nobody"
    </Choice>
    <Choice aria-pressed={not @stops.is_empty()} on.click={if @stops.is_empty() { add_stop() }}>
      <Icon name={icons.hand}/>"I stopped someone"
    </Choice>
  </div>
  for index, stop in @stops { <Stop stop={stop} name="stop {index + 1}"/> }
  if not @stops.is_empty() {
    <button type="button" class="link more" on.click={add_stop()}>
      <Icon name={icons.plus}/>"I stopped someone at another time"
    </button>
  }
}

// These are the pupils whom she's most likely to have stopped.
view Reminder() {
  live talked =
    state.entries.filter(entry => entry.story.ruling.situation.discussed).map(entry => entry.pupil)
  live left_alone =
    state.entries.filter(entry => entry.story.ruling.situation.left_alone).map(entry => entry.pupil)

  if not @talked.is_empty() or not @left_alone.is_empty() {
    <div class="block reminder">
      if not @talked.is_empty() {
        <span>"{wording.names(@talked)} discussed the questions."</span>
      }
      if not @left_alone.is_empty() {
        <span>"{wording.names(@left_alone)} left the room without an adult."</span>
      }
    </div>
  }
}

view Stop(stop: Interruption, name: Str) {
  live offered = state.answers.offered_for(stop.who)
  live stopped = @offered.filter(pupil => stop.who.has(pupil.id))
  live let_back = @stopped.filter(pupil => stop.return_of(pupil.id) is :at(_))

  fn change(make_change: fn(edit Interruption)) { state.change_interruption(stop.id, make_change) }

  <section class="block" aria-label={name}>
    <div class="stop">
      <div>
        <NamesPicker
          label="Pupils in {name}"
          offered={@offered}
          chosen={@stopped.map(pupil => pupil.id)}
          on.change={change((edit it) => it.who = :only(value))}
        />
      </div>
      <AnswerField field={:began(stop.id)} aria-label="Time of {name}" placeholder="Stopped at"/>
      <RemoveButton what={name} on.click={state.remove_interruption(stop.id)}/>
    </div>
    if not @let_back.is_empty() {
      <p class="hint">
        "This stop ends for {wording.names(@let_back)}, who "
        <a href="?ask=back">"got back in"</a> "."
      </p>
    }
  </section>
}
