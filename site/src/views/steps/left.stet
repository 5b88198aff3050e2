import icons { Icon }
import ../../rules/edits
import ../../rules/interruption { Cause, Interruption }
import ../../state
import ../buttons { Choice, RemoveButton }
import ../fields { AnswerField, ReturnField }
import ../pickers { NamesPicker }

pub view LeftFields() {
  live trips = state.answers.trips()

  // Going alone is the answer until she says otherwise, since it's the one that keeps the test
  // safe.
  fn add_trip() {
    state.change((edit it) => edits.add_interruption(edit it, :left_alone))
  }

  <p class="hint">
    "The clock stops for anyone who is out. If no adult was with them, they finish at a makeup."
  </p>
  <div class="choices">
    <Choice aria-pressed={state.answers.nobody_left} on.click={state.change(edits.say_nobody_left)}>
      <Icon name={icons.check}/>"Nobody left"
    </Choice>
    <Choice aria-pressed={not @trips.is_empty()} on.click={if @trips.is_empty() { add_trip() }}>
      <Icon name={icons.door_open}/>"Someone left"
    </Choice>
  </div>
  for index, trip in @trips { <Trip trip={trip} name="trip {index + 1}"/> }
  if not @trips.is_empty() {
    <button type="button" class="link more" on.click={add_trip()}>
      <Icon name={icons.plus}/>"Someone left at another time"
    </button>
  }
}

view Trip(trip: Interruption, name: Str) {
  live offered = state.answers.offered_for(trip.who)

  fn change(make_change: fn(edit Interruption)) { state.change_interruption(trip.id, make_change) }

  <section class="block" aria-label={name}>
    <div class="top">
      <div>
        <NamesPicker
          label="Pupils on {name}"
          offered={@offered}
          chosen={@offered.map(pupil => pupil.id).filter(id => trip.who.has(id))}
          on.change={change((edit it) => it.who = :only(value))}
        />
      </div>
      <RemoveButton what={name} on.click={state.remove_interruption(trip.id)}/>
    </div>
    <div class="row">
      <AnswerField field={:began(trip.id)} aria-label="Time out for {name}" placeholder="Time out"/>
      "to"
      <ReturnField whose={name} interruption_id={trip.id} wave_id={none} back={trip.back}/>
    </div>
    <div class="choices">
      for cause in [Cause.left_with_adult, Cause.left_alone] {
        <Choice aria-pressed={trip.cause == cause} on.click={change((edit it) => it.cause = cause)}>
          {cause.label}
        </Choice>
      }
    </div>
  </section>
}
