// One question at a time, beside a picture of the class that splits as the answers differ.
import icons { Icon }
import router
import ../rules/places
import ../rules/questions
import ../rules/steps { Step }
import ../rules/wording
import ../state
import ./chart { Chart }
import ./steps/what { WhatFields }
import ./steps/who { WhoFields }
import ./steps/back { BackFields }
import ./steps/handed_in { HandedInFields }
import ./steps/left { LeftFields }
import ./steps/now { NowFields }
import ./steps/stopped { StoppedFields }
import ./steps/talk { TalkFields }
import ./steps/pupils { PupilFields }
import ./steps/sitting { SittingFields }

pub view Interview(step: Step) {
  <title>{step.question}</title>
  <main class="interview" class.has-roster={step == :pupils}>
    <Progress current={step}/>
    <Question key={step} step={step}/>
    <Picture/>
  </main>
}

view Progress(current: Step) {
  <nav aria-label="Questions">
    for step in Step.all {
      is_answered = questions.is_answered(state.answers, step)
      <a
        href="?ask={step.name}"
        aria-label={step.label}
        aria-current={if step == current { "step" }}
        class.answered={is_answered}
      >
        <span class="dot">
          if is_answered { <Icon name={icons.check}/> } else { "{Int(step) + 1}" }
        </span>
        <span class="name">{step.label}</span>
      </a>
    }
    <a href="?plan=steps" aria-label="The plan" class.ready={state.open_steps.is_empty()}>
      <span class="dot"><Icon name={icons.flag}/></span>
      <span class="name">"The plan"</span>
    </a>
  </nav>
}

view Question(step: Step) {
  // Until she has tried to go on, the only problems that are shown are entries that can't be read.
  var has_tried = false
  live problems = questions.problems(state.answers, step)
  live unread = state.answers.unread.filter(
    entry => not @has_tried or places.step_of(state.answers, entry) != step
  )

  fn go_on() {
    @has_tried = true
    if step == :sitting { state.change((edit it) => it.is_sitting_checked = true) }
    if not @problems.is_empty() { return }
    if step.next() is some(next) {
      router.push("?ask={next.name}")
    } else {
      router.push("?plan=steps")
    }
  }

  <form class="sheet question" on.submit={go_on()}>
    <hgroup>
      <p class="eyebrow">"Question {Int(step) + 1} of {Step.all.size}"</p>
      <h1 id="heading" tabindex="-1">{step.question}</h1>
    </hgroup>
    match step {
      :sitting => <SittingFields/>
      :pupils => <PupilFields/>
      :what => <WhatFields/>
      :who => <WhoFields/>
      :back => <BackFields/>
      :left => <LeftFields/>
      :talk => <TalkFields/>
      :stopped => <StoppedFields/>
      :handed_in => <HandedInFields/>
      :now => <NowFields/>
    }
    <div class="moves">
      if step.previous() is some(previous) {
        <a class="button ghost" href="?ask={previous.name}">
          <Icon name={icons.arrow_left}/>"Back"
        </a>
      }
      <button class="primary">
        if step.next() is none { "See the plan" } else { "Next" }
        <Icon name={icons.arrow_right}/>
      </button>
    </div>
    // This is below the buttons, so that they don't move from under a click that mends the answer.
    if not @unread.is_empty() or (@has_tried and not @problems.is_empty()) {
      <ul class="problems" role="alert">
        if @has_tried {
          for index, problem in @problems key index { <li>{problem}</li> }
        }
        for index, entry in @unread key index {
          asked_on = places.step_of(state.answers, entry)
          <li>
            {places.problem_with(state.answers, entry)}
            if asked_on != step { " " <a href="?ask={asked_on.name}">{asked_on.question}</a> }
          </li>
        }
      </ul>
    }
  </form>
}

view Picture() {
  live count = state.groups.size

  <aside class="sheet" aria-label="The class so far">
    <h2>"The class so far"</h2>
    if @count == 0 {
      <p class="muted">
        "Your class will appear here as one group. It's only split where your answers differ."
      </p>
    } else {
      <p class="muted" role="status">
        "{wording.pupils(state.entries.size)}, "
        if @count == 1 { "all in one group." } else { "in {@count} groups whose answers differ." }
      </p>
      <Chart incident={state.answers} groups={state.groups} now={state.now} detail={:sketch}/>
    }
  </aside>
}
