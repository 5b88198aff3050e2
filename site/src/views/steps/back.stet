import icons { Icon }
import ../../rules/edits
import ../../rules/incident { Pupil }
import ../../rules/interruption { Interruption, Wave }
import ../../rules/places
import ../../rules/returns { Revision }
import ../../rules/wording
import ../../state
import ../buttons { RemoveButton }
import ../fields { ReturnField }
import ../pickers { NamesPicker }

pub view BackFields() {
  live happened = state.answers.outages_and_stops()
    .filter(each => not state.answers.pupils_in(each.who).is_empty())

  if @happened.is_empty() {
    <p class="hint">"First " <a href="?ask=who">"say who was affected"</a> "."</p>
  } else {
    <p class="hint">
      "Give the time when they could work again. If you're holding them to restart together, give the time when you will."
    </p>
  }
  for interruption in @happened { <Returns interruption={interruption}/> }
}

view Returns(interruption: Interruption) {
  live affected = state.answers.present_in(interruption.who)
  live rest = @affected.filter(pupil => interruption.wave_of(pupil.id) is none)
  live whose = if @rest.is_empty() {
    "Anyone else"
  } else if @rest.size <= 4 {
    wording.names(@rest)
  } else if @rest.size == @affected.size {
    "All {@rest.size}"
  } else {
    "The other {@rest.size}"
  }

  <section class="block" aria-label={interruption.title()}>
    <h2>{interruption.title()}</h2>
    if @affected.is_empty() { <p class="hint">"It only names pupils who are absent."</p> }
    // An entry that can't be read has to stay within reach.
    if not @rest.is_empty() or places.is_unread(state.answers, :back(interruption.id, none)) {
      <div class="wave">
        <strong>{@whose}</strong>
        <ReturnField
          whose={@whose}
          interruption_id={interruption.id}
          wave_id={none}
          back={interruption.back}
        />
      </div>
    }
    for index, wave in interruption.waves {
      <WaveFields
        interruption_id={interruption.id}
        affected={@affected}
        wave={wave}
        name="group {index + 2}"
      />
    }
    if @affected.size > 1 {
      <button
        type="button"
        class="link more"
        on.click={state.change((edit it) => edits.add_wave(edit it, interruption.id))}
      >
        <Icon name={icons.split}/>"Some got back in at a different time"
      </button>
    }
  </section>
}

view WaveFields(interruption_id: Int, affected: List<Pupil>, wave: Wave, name: Str) {
  fn propose(revision: Revision) { state.propose(:revision(interruption_id, revision)) }

  <div class="wave">
    <div>
      <NamesPicker
        label="Pupils in {name}"
        offered={affected}
        chosen={wave.pupils}
        on.change={propose(:fill_wave(wave.id, value))}
      />
    </div>
    <ReturnField whose={name} interruption_id={interruption_id} wave_id={wave.id} back={wave.back}/>
    <RemoveButton what={name} on.click={propose(:remove_wave(wave.id))}/>
  </div>
}
