// What to tell each pupil now, and the chart that shows why.
import ../../rules/briefing { Batch }
import ../../rules/clock
import ../../rules/plan
import ../../rules/ruling { Verdict }
import ../../rules/wording
import ../../state
import ../chart { Chart }
import ./paper { PrintedFor }
import ./updates { BackIn, HandIn, StopTests }

pub view NextSteps() {
  <PrintedFor/>
  <div class="cards">
    <div class="column">
      <Card verdict={:resume} title="Finishing times">
        view row(batch) { <Finishing batch={batch}/> }
      </Card>
      <Card verdict={:finished} title="Already finished">
        view row(batch) { <Finished batch={batch}/> }
      </Card>
    </div>
    <div class="column">
      <Card verdict={:wait} title="Waiting to get back in">
        view row(batch) { <Waiting batch={batch}/> }
      </Card>
      <Card verdict={:makeup} title="Need a makeup">
        view row(batch) { <Deferred batch={batch}/> }
      </Card>
    </div>
  </div>
  <HandIn/>
  <section class="sheet">
    <h2>"Where the minutes went"</h2>
    <p class="hint screen-only">
      "The class is split only where its answers differ. Choose a row to see the workings."
    </p>
    <Chart
      incident={state.answers}
      groups={plan.in_order(state.groups)}
      now={state.now}
      detail={:workings}
    />
  </section>
}

view Card(verdict: Verdict, title: Str, row: view(Batch)) {
  live batches = briefing.batches(state.entries, verdict)

  if not @batches.is_empty() {
    <section class="sheet outcome-card verdict-{verdict.name}" aria-label={title}>
      <header>
        <h2>{title}</h2>
        <span class="verdict">{wording.pupils(@batches.sum(batch => batch.pupils.size))}</span>
      </header>
      <ul>
        for batch in @batches key batch.pupils[0].id { <li>row(batch)</li> }
      </ul>
      if verdict == :makeup { <StopTests/> }
    </section>
  }
}

view Finishing(batch: Batch) {
  :resume(_, finish) = batch.ruling.outcome else return

  <Figure big={clock.text(finish)} small="{wording.minutes(batch.ruling.owed)} owed"/>
  <div class="told">
    <Names batch={batch}/>
    for caution in wording.cautions(batch.ruling) { <small>{caution}</small> }
  </div>
}

view Finished(batch: Batch) {
  end = batch.ruling.outcome.end() else return
  is_early = batch.ruling.outcome is :handed_in(_)

  <Figure
    big={clock.text(end)}
    small={if is_early { wording.balance(batch.ruling) } else { "Nothing owed" }}
  />
  <div class="told">
    <Names batch={batch}/>
    if is_early { <small>"Handed in early."</small> }
    for line in wording.flag(batch.ruling) { <small>{line}</small> }
  </div>
}

view Waiting(batch: Batch) {
  :wait(back_by) = batch.ruling.outcome else return

  <Figure big="by {clock.face(back_by)}" small="{wording.minutes(batch.ruling.owed)} owed"/>
  <div class="told">
    <Names batch={batch}/>
    <small>"Any later than {clock.text(back_by)}, and it's a makeup."</small>
    for caution in wording.cautions(batch.ruling) { <small>{caution}</small> }
  </div>
  <BackIn pupils={batch.pupils}/>
}

view Deferred(batch: Batch) {
  <Figure big="{batch.ruling.owed} min" small={wording.form(batch.ruling)}/>
  <div class="told">
    <Names batch={batch}/>
    <small>"{wording.headline(batch.ruling)}."</small>
  </div>
}

view Names(batch: Batch) {
  live is_everyone = batch.pupils == state.answers.present() and batch.pupils.size > 4

  <p>
    if @is_everyone { "The whole class" } else { {wording.names(batch.pupils)} }
  </p>
}

view Figure(big: Str, small: Str) {
  <div class="figure"><strong>{big}</strong><small>{small}</small></div>
}
