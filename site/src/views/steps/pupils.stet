import icons { Icon }
import extra/data_table
import ../../rules/clock
import ../../rules/edits
import ../../rules/example
import ../../rules/incident { Pupil }
import ../../rules/names
import ../../rules/policy { ExtraTime }
import ../../rules/range { Range }
import ../../state
import ../buttons { RemoveButton }
import ../fields { AnswerField }

pub view PupilFields() {
  var typed = ""

  fn add_typed() {
    added = names.split(@typed)
    state.change((edit it) => edits.add_pupils(edit it, added))
    @typed = ""
  }

  <div class="adding">
    <label>
      "Names"
      // Leaving the field adds them too, so that they aren't lost by going on.
      <textarea
        rows="2"
        placeholder="One on each line, or with commas between"
        value={edit @typed}
        on.change={add_typed()}
      ></textarea>
    </label>
    <button type="button" on.click={add_typed()}><Icon name={icons.plus}/>"Add"</button>
  </div>
  if state.answers.pupils.is_empty() { <Shortcuts/> } else { <Roster/> }
}

const seat_counts = Range { least: 1, most: 200 }

type SeatCount = Int where seat_counts.least <= it <= seat_counts.most

view Shortcuts() {
  var seats: SeatCount? = 24

  fn add_seats() {
    count = @seats else return
    added = List.filled_by(count, index => "Seat {index + 1}")
    state.change((edit it) => edits.add_pupils(edit it, added))
  }

  <p class="hint">"No time for names? Go by seat numbers, and rename them later."</p>
  <div class="row">
    <input
      class="seats"
      aria-label="Number of seats"
      inputmode="numeric"
      value={edit @seats}
      on.keydown.enter.prevent={add_seats()}
    />
    <button type="button" on.click={add_seats()}>"Add numbered seats"</button>
    <button
      type="button"
      class="ghost end"
      on.click={state.change((edit it) => edits.add_pupils(edit it, example.names))}
    >
      "Use a sample class"
    </button>
  </div>
  if @seats is none {
    <p class="hint" role="status">"Enter {seat_counts.text()} seats."</p>
  }
}

view Roster() {
  live columns = [
    data_table.column("name", "Name", sortable: false),
    data_table.column("extra", "Allowance", sortable: false, width: 156),
    data_table.column("own_bus", "Own bus", sortable: false, width: 112, has_data: false),
    data_table.column("late_start", "Late start", sortable: false, width: 112, has_data: false),
    data_table.column("absent", "Absent", sortable: false, width: 68, has_data: false),
    data_table.actions_column("Remove"),
  ]
  live table =
    data_table.table(state.answers.pupils, pupil => "{pupil.id}", @columns, is_paged: false)

  <p class="hint">
    "Mark anyone who is absent, began late, or has extra time or a bus of her own."
  </p>
  <data_table.Table table={@table} label="Pupils" class="roster">
    view cell(pupil, field) { <Cell pupil={pupil} field={field}/> }
  </data_table.Table>
}

view Cell(pupil: Pupil, field: Str) {
  fn change(make_change: fn(edit Pupil)) {
    state.change((edit it) => edits.change_pupil(edit it, pupil.id, make_change))
  }

  fn mark(is_absent: Bool) {
    state.change((edit it) => {
      edits.change_pupil(
        edit it,
        pupil.id,
        (edit her) => her.attendance = if is_absent { :absent } else { :on_time },
      )
      if is_absent { edits.take_back(edit it, :late_start(pupil.id)) }
    })
  }

  match field {
    "name" => <input
      class="name"
      aria-label="Name of {pupil.name}"
      value={pupil.name}
      on.change={if not value.is_blank() { change((edit it) => it.name = value.trim()) }}
    />
    "extra" => <select
      aria-label="Allowance for {pupil.name}"
      value={pupil.extra}
      on.change={change((edit it) => it.extra = value)}
    >
      for extra in ExtraTime.all { <option value={extra.name}>{extra.label}</option> }
    </select>
    "own_bus" => <AnswerField
      field={:own_bus(pupil.id)}
      aria-label="Bus for {pupil.name}"
      placeholder={clock.text(state.answers.sitting.bus)}
    />
    "late_start" => <AnswerField
      field={:late_start(pupil.id)}
      aria-label="Late start for {pupil.name}"
      placeholder={if pupil.is_present() { "On time" } else { "Absent" }}
    />
    "absent" => <input
      type="checkbox"
      aria-label="Absent: {pupil.name}"
      checked={not pupil.is_present()}
      on.change={mark(checked)}
    />
    else => <RemoveButton
      what={pupil.name}
      on.click={state.change((edit it) => it.pupils.retain(other => other.id != pupil.id))}
    />
  }
}
