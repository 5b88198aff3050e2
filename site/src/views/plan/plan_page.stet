// The plan, which is only shown once every question has a possible answer.
import icons { Icon }
import router
import widgets/tabs
import ../../rules/briefing
import ../../rules/questions
import ../../state
import ./incident_note { IncidentNote }
import ./next_steps { NextSteps }
import ./slips { DeskSlips }
import ./tables { EveryPupil, MakeupList }
import ./updates { AsOf }
import ./warnings { DueBackNotices, OldPlanWarning }

pub table Part | label: Str {
  steps        | "What to do"
  pupils       | "Every pupil"
  slips        | "Desk slips"
  makeups      | "Makeup list"
  note         | "Incident note"
}

pub view PlanPage(part: Part) {
  <title>"The plan"</title>
  <main class="plan">
    if state.open_steps.is_empty() {
      <OldPlanWarning/>
      <DueBackNotices/>
      <Heading/>
      <tabs.Tabs
        id="parts"
        class="screen-only"
        aria-label="Parts of the plan"
        items={Part.all}
        selected={part}
        on.select={router.replace("?plan={value.name}")}
      >
        view label(each) { {each.label} }
      </tabs.Tabs>
      <tabs.Panel id="parts" class="panel">
        match part {
          :steps => <NextSteps/>
          :pupils => <EveryPupil/>
          :slips => <DeskSlips/>
          :makeups => <MakeupList/>
          :note => <IncidentNote/>
        }
      </tabs.Panel>
    } else {
      <OpenQuestions/>
    }
  </main>
}

view Heading() {
  <header class="screen-only">
    <hgroup>
      <p class="eyebrow">{state.answers.sitting.heading()}</p>
      <h1 id="heading" tabindex="-1">{briefing.summary(state.entries)}</h1>
    </hgroup>
    <div class="row">
      <AsOf/>
      <a class="button ghost" href="?ask=what"><Icon name={icons.pencil}/>"Change answers"</a>
    </div>
  </header>
}

view OpenQuestions() {
  <section class="sheet open-questions">
    <h1 id="heading" tabindex="-1">"The plan needs a few more answers"</h1>
    <p class="hint">"A guess here could cost a pupil time, so the guide doesn't make one."</p>
    <ul>
      for step in state.open_steps {
        <li>
          <a href="?ask={step.name}">{step.question}</a>
          <span class="hint">{questions.problems(state.answers, step).join(" ")}</span>
        </li>
      }
    </ul>
  </section>
}
