// The plan with a row for each pupil: the whole class's minutes, and the makeup list.
import fields
import extra/data_table
import ../../rules/plan { Entry }
import ../../rules/ruling { Verdict }
import ../../rules/wording
import ../../state
import ./paper { Paper }

data Row {
  id: Int,
  name: Text,
  allowance: Int,
  worked: Int,
  owed: Int,
  is_waived: Bool,
  lost: Int,
  stopped: Int,
  verdict: Verdict,
  details: Text,
  form: Text,
}

Row is fields.Fields

fn row_for(entry: Entry) -> Row {
  decided = entry.story.ruling
  (headline, flag) = (wording.headline(decided), wording.flag(decided))
  Row {
    id: entry.pupil.id,
    name: entry.pupil.name,
    allowance: decided.situation.day.allowance,
    worked: decided.worked,
    owed: decided.owed,
    is_waived: decided.outcome is :handed_in(_),
    lost: entry.story.lost_outside_stops(),
    stopped: entry.story.lost_to_stops(),
    verdict: decided.outcome.verdict(),
    details: if flag.is_empty() { headline } else { "{headline}. {flag.join(" ")}" },
    form: wording.form(decided),
  }
}

pub view EveryPupil() {
  live rows = state.entries.map(row_for)
  live columns = [
    data_table.column("name", "Pupil"),
    data_table.column("worked", "Worked", width: 110),
    data_table.column("owed", "Owed", width: 110),
    data_table.column("allowance", "Allowance", width: 130),
    data_table.column("lost", "Lost", width: 80),
    data_table.column("stopped", "Stopped", hidden: @rows.all(row => row.stopped == 0), width: 105),
    data_table.column("verdict", "Outcome", width: 140, cell_class: "card-top"),
    data_table.column("details", "Details", sortable: false, cell_class: "wrap"),
  ]
  live table = data_table.table(@rows, row => "{row.id}", @columns, is_paged: false)

  <Paper title="Every pupil" about="In minutes. Worked plus owed is always the full allowance.">
    <data_table.Table table={@table} label="Every pupil">
      view cell(row, field) {
        if field == "verdict" {
          <span class="verdict verdict-{row.verdict.name}">{row.verdict.label}</span>
        } else if field == "owed" and row.is_waived {
          "{row.owed} waived"
        } else {
          {@table.cell_text(row, field)}
        }
      }
    </data_table.Table>
  </Paper>
}

pub view MakeupList() {
  live columns = [
    data_table.column("name", "Pupil"),
    data_table.column("owed", "Minutes to give", width: 160),
    data_table.column("form", "Test form"),
    data_table.column("details", "Reason", cell_class: "wrap"),
  ]
  live rows = plan.with_verdict(state.entries, :makeup).map(row_for)
  live table = data_table.table(@rows, row => "{row.id}", @columns, is_paged: false)
  live waiting = plan.with_verdict(state.entries, :wait).map(entry => entry.pupil)

  <Paper
    title="Makeup list"
    about="Pupils go on from where they stopped, for the minutes that they're owed."
  >
    <data_table.Table table={@table} label="Makeup list" empty="Nobody needs a makeup."/>
    if not @waiting.is_empty() {
      <p class="hint">
        "Still waiting to get back in, and may have to be added: {wording.names(@waiting)}."
      </p>
    }
  </Paper>
}
