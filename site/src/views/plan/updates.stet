// The controls that keep the plan up to date as the morning goes on.
import icons { Icon }
import widgets/dialog
import widgets/toasts
import ../../rules/clock { Minute }
import ../../rules/hand_ins { Stake }
import ../../rules/incident { Incident, Pupil }
import ../../rules/interruption { PupilId }
import ../../rules/plan
import ../../rules/questions
import ../../rules/returns
import ../../rules/stops
import ../../rules/wording
import ../../state
import ../fields { TimeField, TimeInput }
import ../pickers { NamesPicker }

fn first_problem(answers: Incident) -> Text? {
  questions.open_steps(answers).first().map(step => questions.problems(answers, step)[0])
}

// A change that would reopen a question is refused, so that a slip doesn't take the plan away.
fn update(make_change: fn(edit Incident)) -> ignorable Bool {
  var problem: Text? = none
  state.change((edit it) => {
    var changed = copy it
    make_change(edit changed)
    problem = first_problem(changed)
    if problem is none { it = changed }
  })

  if problem is some(why) { toasts.show(why, kind: :error) }
  problem is none
}

fn ids(pupils: [Pupil]) -> List<PupilId> { pupils.map(pupil => pupil.id) }

// Minutes pass in a move to a later time, so that's asked about like any other. An earlier time
// only corrects the plan's, which leaves no stop to ask about, but may come before something that
// happened.
fn set_as_of(minute: Minute) {
  state.catch_up()
  if minute > state.now {
    state.propose(:time(minute))
  } else {
    update((edit it) => it.now = minute)
  }
}

pub view AsOf() {
  fn enter(typed: Str) {
    if clock.parse(typed) is some(minute) {
      set_as_of(minute)
    } else {
      toasts.show(`"As of" has to be a time, such as 10:28.`, kind: :error)
    }
  }

  <label class="as-of">
    "As of"
    <TimeInput value={clock.text(state.now)} on.change={enter(value)}/>
  </label>
  <UseTheClock/>
}

pub view UseTheClock() {
  <button on.click={set_as_of(state.wall_clock())}>
    <Icon name={icons.clock}/>"Use the clock"
  </button>
}

pub view StopTests() {
  live not_stopped = stops.not_yet_stopped(state.answers, state.now)

  fn stop() {
    state.catch_up()
    (stopped, now) = (ids(@not_stopped), state.now)
    if not stopped.is_empty() { update((edit it) => stops.record(edit it, stopped, now)) }
  }

  <div class="follow-up screen-only" tabindex="-1">
    if @not_stopped.is_empty() {
      <span><Icon name={icons.check}/>" Their clocks aren't running."</span>
    } else {
      <span>"Stop their tests, so that these minutes are kept."</span>
      <button on.click={stop()}>
        <Icon name={icons.hand}/>"Stop at {clock.text(state.now)}"
      </button>
    }
  </div>
}

pub view BackIn(pupils: List<Pupil>) {
  var back: Minute? = none
  var still_out: List<PupilId> = []
  live returning = ids(pupils).filter(id => not @still_out.has(id))

  fn record() {
    minute = @back else return

    // Another tab may have moved the time on, and so put a pupil who was waiting on the makeup
    // list.
    state.catch_up()
    makeups = plan.with_verdict(state.entries, :makeup).map(entry => entry.pupil.id)
    back_in = @returning.filter(id => not makeups.has(id))
    if not update(
      (edit it) => for pupil in back_in { returns.record_back_in(edit it, pupil, minute) }
    ) {
      return
    }

    @back = none
    @still_out = []
  }

  fn tick(pupil: PupilId, is_back: Bool) {
    @still_out.retain(id => id != pupil)
    if not is_back { @still_out.push(pupil) }
  }

  <form
    class="back-in screen-only"
    aria-label="Return of {wording.few_names(pupils)}"
    on.submit={record()}
  >
    if pupils.size > 1 {
      <strong>"Who's back?"</strong>
      for pupil in pupils {
        <label>
          <input
            type="checkbox"
            checked={@returning.has(pupil.id)}
            on.change={tick(pupil.id, checked)}
          />
          {pupil.name}
        </label>
      }
    }
    if pupils.size > 3 {
      <button
        type="button"
        class="link"
        on.click={@still_out = if @still_out.is_empty() { ids(pupils) } else { [] }}
      >
        if @still_out.is_empty() { "Clear" } else { "Tick all" }
      </button>
    }
    <span class="entry">
      <TimeField
        aria-label="Time back for {wording.few_names(pupils)}"
        placeholder="Time back"
        required
        minute={@back}
        on.change={@back = value}
      />
      <button disabled={@returning.is_empty()}>"Back in"</button>
    </span>
  </form>
}

pub view HandIn() {
  var picked: List<PupilId> = []
  var handed_in: Minute? = none
  live offered = state.answers.present().filter(pupil => pupil.hand_in == :no)
  live chosen = ids(@offered).filter(id => @picked.has(id))

  // Nothing is at stake in a hand-in that will be refused.
  fn stakes(minute: Minute) -> List<Stake> {
    var changed = copy state.answers
    hand_ins.record(edit changed, @chosen, minute)
    if first_problem(changed) is not none { return [] }
    hand_ins.at_stake(state.answers, state.now, @chosen, minute)
  }

  action record() {
    skip if running

    minute = @handed_in else return

    // Another tab may change who is on the makeup list, even while she's being asked.
    var agreed = List<Stake>()
    loop {
      state.catch_up()
      asked = stakes(minute)
      if asked.all(stake => agreed.has(stake)) { break }
      if not await dialog.confirm(
        "Take {wording.few_names(asked.map(stake => stake.pupil))} off the makeup list?",
        asked.map(stake => stake.text()).join(" "),
        accept: "Record the hand-in",
        is_destructive: true,
      ) {
        return
      }

      agreed = asked
    }

    pupils = copy @chosen
    if pupils.is_empty() or not update((edit it) => hand_ins.record(edit it, pupils, minute)) {
      return
    }

    @picked = []
    @handed_in = none
  }

  <form class="sheet hand-in screen-only" aria-label="Record a hand-in" on.submit={record()}>
    <strong>"Did someone hand in early?"</strong>
    <div class="whose">
      <NamesPicker
        label="Pupils who handed in"
        offered={@offered}
        chosen={@chosen}
        on.change={@picked = value}
      />
    </div>
    <span class="entry">
      <TimeField
        aria-label="Time handed in"
        placeholder="Time"
        required
        minute={@handed_in}
        on.change={@handed_in = value}
      />
      <button disabled={@chosen.is_empty()}>"Handed in"</button>
    </span>
  </form>
}
