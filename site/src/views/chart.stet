// The class's morning, with a lane for each group of pupils.
import ../rules/clock { Minute }
import ../rules/incident { Incident }
import ../rules/plan { Group }
import ../rules/timeline { Axis, Kind, Stretch }
import ../rules/wording

// A sketch is drawn while there are questions left, so it gives no figures and no outcomes.
pub type Detail = sketch | figures | workings

pub view Chart(incident: Incident, groups: List<Group>, now: Minute, detail: Detail) {
  live lanes = groups.map(group => stretches_of(group, detail))
  live stretches = @lanes.flat_map(lane => lane)
  live last = @stretches.map(stretch => stretch.until).max() else 0

  // A mistyped late start or hand-in may be before the class's start.
  live first = @stretches.map(stretch => stretch.from).min()
  live axis = timeline.axis(min(@first else incident.sitting.start, incident.sitting.start), @last)

  <div class="chart detail-{detail.name}">
    <div class="lanes">
      <Scale axis={@axis} now={if detail != :sketch { now } else { none }}/>
      for index, group in groups key group.pupils[0].id {
        if detail == :workings {
          <details>
            <summary class="lane">
              <Lane group={group} stretches={@lanes[index]} axis={@axis} detail={detail}/>
            </summary>
            <Workings incident={incident} group={group}/>
          </details>
        } else {
          <div class="lane">
            <Lane group={group} stretches={@lanes[index]} axis={@axis} detail={detail}/>
          </div>
        }
      }
    </div>
    <ul class="legend">
      for kind in Kind.all if @stretches.any(stretch => stretch.kind == kind) {
        <li><span class="swatch kind-{kind.name}"></span>{kind.label}</li>
      }
      if groups.any(group => @axis.has(group.story.ruling.situation.day.must_leave)) {
        <li><span class="swatch leave"></span>"Must leave"</li>
      }
    </ul>
  </div>
}

// A sketch shows the test as it was planned until something has happened, and then only the past.
fn stretches_of(group: Group, detail: Detail) -> List<Stretch> {
  (decided, stops) = (group.story.ruling, group.story.stops())
  past = timeline.past(decided, stops)
  if detail == :sketch and not past.is_empty() {
    past
  } else {
    past + timeline.future(decided, stops)
  }
}

view Scale(axis: Axis, now: Minute?) {
  <div class="scale" aria-hidden="true">
    for tick in axis.ticks() {
      <span class="tick" style.left="{axis.place(tick)}%"><span>{clock.face(tick)}</span></span>
    }
    if now is some(minute) and axis.has(minute) {
      <span class="now" style.left="{axis.place(minute)}%"><span>"Now"</span></span>
    }
  </div>
}

view Lane(group: Group, stretches: List<Stretch>, axis: Axis, detail: Detail) {
  live decided = group.story.ruling
  live must_leave = @decided.situation.day.must_leave

  <span class="who">
    <span class="count">{group.pupils.size}</span>
    <span class="label">
      <span class="names">{wording.few_names(group.pupils)}</span>
      for tag in wording.tags(group) { <small>{tag}</small> }
      if detail != :sketch and @decided.outcome is :handed_in(_) {
        <small>{wording.balance(@decided)}</small>
      }
    </span>
  </span>
  <span class="track" role="img" aria-label={timeline.describe(stretches)}>
    for index, stretch in stretches key index {
      <span
        class="stretch kind-{stretch.kind.name}"
        class.one-digit={stretch.minutes() < 10}
        style.left="{axis.place(stretch.from)}%"
        style.width="{axis.percent(stretch.minutes())}%"
        data-tip={if detail != :sketch { stretch.text() }}
      >
        if detail != :sketch {
          if stretch.kind == :lunch { <i>"lunch"</i> } else { <b>{stretch.minutes()}</b> }
        }
      </span>
    }
    if axis.has(@must_leave) {
      <span
        class="must-leave"
        style.left="{axis.place(@must_leave)}%"
        data-tip="Must leave at {clock.text(@must_leave)}"
      ></span>
    }
  </span>
  if detail == :workings { <SmallPrint stretches={stretches} axis={axis}/> }
  if detail != :sketch {
    verdict = @decided.outcome.verdict()
    <span class="outcome verdict-{verdict.name}">
      <span class="verdict">{verdict.label}</span>
      <span class="headline">{wording.headline(@decided)}</span>
    </span>
  }
}

// A lane's numbers in writing, which only shows if a stretch is too short for its own. The outer
// span is as wide as the least room that a digit has, so that the style sheet can tell.
view SmallPrint(stretches: List<Stretch>, axis: Axis) {
  numbered = stretches.filter(each => each.kind != :lunch)
  rooms =
    numbered.map(each => if each.minutes() < 10 { each.minutes() * 2 } else { each.minutes() })
  digit = axis.percent(rooms.min() else return) / 2.0

  <span class="small-print" aria-hidden="true" style.width="{digit}%">
    <span style.width="{10_000.0 / digit}%">
      {numbered.map(each => "{each.kind.label} {each.minutes()}").join(" · ")}
    </span>
  </span>
}

view Workings(incident: Incident, group: Group) {
  <div class="workings">
    <strong>{wording.names(group.pupils)}</strong>
    <ol>
      for index, line in wording.workings(incident, group.story) key index { <li>{line}</li> }
    </ol>
  </div>
}
