import ../../state
import ../pickers { WhoPicker }

pub view WhoFields() {
  live happened = state.answers.outages_and_stops()

  if @happened.is_empty() {
    <p class="hint">"First " <a href="?ask=what">"say what happened"</a> "."</p>
  } else {
    <p class="hint">"Leave out anyone who could keep working."</p>
  }
  for interruption in @happened {
    <section class="block" aria-label={interruption.title()}>
      <h2>{interruption.title()}</h2>
      <WhoPicker
        offered={
          if interruption.cause == :stopped {
            state.answers.offered_for(interruption.who)
          } else {
            state.answers.present()
          }
        }
        who={interruption.who}
        on.change={state.change_interruption(interruption.id, (edit it) => it.who = value)}
      />
    </section>
  }
}
