import icons { Icon }
import ../../rules/edits
import ../../rules/interruption { Cause, Interruption }
import ../../state
import ../buttons { Choice, RemoveButton }
import ../fields { AnswerField }

const offered = Cause.all.filter(cause => cause.is_outage())

pub view WhatFields() {
  live happened = state.answers.outages_and_stops()

  fn add(cause: Cause) {
    id = state.answers.next_id
    state.change((edit it) => edits.add_interruption(edit it, cause))
    Window.focus("began-{id}")
  }

  for interruption in @happened { <Happening interruption={interruption}/> }
  <p class="hint">
    if @happened.is_empty() {
      "Choose what stopped the test. If several things did, add each of them."
    } else {
      "Did anything else go wrong? Add that too. Time that overlaps is only counted once."
    }
  </p>
  <div class="choices">
    for cause in offered {
      <Choice on.click={add(cause)}>
        <CauseIcon cause={cause}/>{cause.label}
      </Choice>
    }
  </div>
}

view Happening(interruption: Interruption) {
  <section class="block" aria-label={interruption.title()}>
    <div class="happening">
      <h2><CauseIcon cause={interruption.cause}/>{interruption.cause.noun}</h2>
      <label>
        "Began at"
        <AnswerField field={:began(interruption.id)} id="began-{interruption.id}"/>
      </label>
      <RemoveButton
        what={interruption.title()}
        on.click={state.remove_interruption(interruption.id)}
      />
    </div>
  </section>
}

view CauseIcon(cause: Cause) {
  match cause {
    :network => <Icon name={icons.wifi_off}/>
    :website => <Icon name={icons.cloud_off}/>
    :device => <Icon name={icons.laptop}/>
    :power => <Icon name={icons.zap_off}/>
    :alarm => <Icon name={icons.bell_ring}/>
    :stopped => <Icon name={icons.hand}/>
    :other | :left_with_adult | :left_alone => <Icon name={icons.circle_ellipsis}/>
  }
}
