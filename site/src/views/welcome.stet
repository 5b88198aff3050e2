// The first screen: what the guide is for, and a morning that it has worked out.
import router
import widgets/dialog
import ../rules/clock { at }
import ../rules/example
import ../rules/incident { Incident }
import ../rules/plan
import ../rules/policy { Policy }
import ../state
import ./chart { Chart }

pub view Welcome() {
  live room = example.room_12()
  live now = @room.now else at(10, 55)

  <title>"The Test Was Interrupted"</title>
  <main class="welcome">
    <div class="pitch">
      <p class="eyebrow">"A guide for proctors"</p>
      <h1 id="heading" tabindex="-1">
        "The test was " <em>"interrupted."</em> " Nobody has to lose a minute."
      </h1>
      <p class="lead">
        "Answer a few questions about what happened. You'll see who can resume, how many minutes "
        "each pupil is owed and who needs a makeup, and your incident note will be written."
      </p>
      <WaysIn/>
      <div class="first-aid">
        <h2>"If it has only just happened"</h2>
        <ol>
          <li>"Write down the time."</li>
          <li>"Ask the class to stay seated, and not to talk about the test."</li>
          <li>"Note the time as each pupil gets back in."</li>
        </ol>
      </div>
    </div>
    <figure class="sheet">
      <figcaption>
        <strong>"An example: Room 12"</strong>
        "The network failed at 10:28, and 24 pupils had nine different mornings."
      </figcaption>
      <Chart
        incident={@room}
        groups={plan.in_order(plan.groups_of(plan.entries_of(@room, @now)))}
        now={@now}
        detail={:figures}
      />
    </figure>
  </main>
}

view WaysIn() {
  // The example isn't her work, so it can be replaced without asking.
  live is_example = state.answers == example.room_12()
  live has_own_answers = not @is_example and state.answers.is_begun()

  // Setting the policy doesn't start the questions.
  live is_under_way =
    @has_own_answers and Incident { ..state.answers, policy: Policy {} }.is_begun()

  action open_example() {
    skip if running

    state.catch_up()
    if @has_own_answers {
      detail = "The example takes the place of the answers and the policy that you've given."
      if not await dialog.confirm(
        "Replace your answers?",
        detail,
        accept: "Replace them",
        is_destructive: true,
      ) {
        return
      }
    }

    state.change((edit it) => it = example.room_12())
    router.push("?plan=steps")
  }

  <div class="row ways-in">
    if not @is_under_way {
      <button
        class="primary"
        on.click={state.begin(it => if @is_example { Incident {} } else { it })}
      >
        "Start the questions"
      </button>
    } else if state.open_steps.first() is some(step) {
      <a class="button primary" href="?ask={step.name}">"Go on with your answers"</a>
    } else {
      <a class="button primary" href="?plan=steps">"Go back to your plan"</a>
    }
    <button on.click={open_example()}>"Explore the example"</button>
  </div>
}
