import icons { Icon }
import ../../rules/hand_ins
import ../../rules/incident { Pupil }
import ../../state
import ../buttons { Choice }
import ../fields { AnswerField }
import ../pickers { NamesPicker }

pub view HandedInFields() {
  var has_said_yes = false
  live early = state.answers.early_finishers()
  live ids = @early.map(pupil => pupil.id)
  live is_yes = not @early.is_empty() or (@has_said_yes and not state.answers.nobody_handed_in)

  fn say_yes() {
    @has_said_yes = true
    state.change((edit it) => it.nobody_handed_in = false)
  }

  <p class="hint">
    "A pupil who handed in is finished at that time. The minutes that she had left are waived."
  </p>
  <div class="choices">
    <Choice
      aria-pressed={state.answers.nobody_handed_in}
      on.click={state.change(hand_ins.say_nobody_did)}
    >
      <Icon name={icons.check}/>"Nobody"
    </Choice>
    <Choice aria-pressed={@is_yes} on.click={say_yes()}>
      <Icon name={icons.file_check}/>"Someone handed in"
    </Choice>
  </div>
  if @is_yes {
    <section class="block" aria-label="Hand-ins">
      <div>
        <NamesPicker
          label="Pupils who handed in"
          offered={state.answers.offered_for(:only(@ids))}
          chosen={@ids}
          on.change={state.change((edit it) => hand_ins.name_early_finishers(edit it, value))}
        />
      </div>
      for pupil in @early { <HandIn pupil={pupil}/> }
    </section>
  }
}

view HandIn(pupil: Pupil) {
  <div class="hand-in">
    <strong>{pupil.name}</strong>
    <AnswerField
      field={:handed_in(pupil.id)}
      aria-label="Time that {pupil.name} handed in"
      placeholder="Time"
    />
  </div>
}
