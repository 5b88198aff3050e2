// The first screen: what the guide is for, and a morning that it has worked out.
import ../app { Layout }
import ../rules/clock { at }
import ../rules/example
import ../rules/plan
import ./chart { Chart }

pub view Welcome() at "/" in Layout {
  live room = example.room_12()
  live now = @room.now else at(10, 55)

  <title>"The Test Was Interrupted"</title>
  <main class="welcome">
    <div class="pitch">
      <p class="eyebrow">"A guide for proctors"</p>
      <h1>"The test was " <em>"interrupted."</em> " Nobody has to lose a minute."</h1>
      <p class="lead">
        "Answer a few questions about what happened. You'll see who can resume, how many minutes "
        "each pupil is owed and who needs a makeup, and your incident note will be written."
      </p>
      <div class="row">
        <a class="button primary" href="/ask/sitting">"Start the questions"</a>
      </div>
      <div class="first-aid">
        <h2>"If it has only just happened"</h2>
        <ol>
          <li>"Write down the time."</li>
          <li>"Ask the class to stay seated, and not to talk about the test."</li>
          <li>"Note the time as each pupil gets back in."</li>
        </ol>
      </div>
    </div>
    <figure class="sheet">
      <figcaption>
        <strong>"An example: Room 12"</strong>
        "The network failed at 10:28, and 24 pupils had nine different mornings."
      </figcaption>
      <Chart
        incident={@room}
        groups={plan.in_order(plan.groups_of(plan.entries_of(@room, @now)))}
        now={@now}
        detail={:figures}
      />
    </figure>
  </main>
}
