import browser
import icons { Icon }
import widgets/toasts
import ../../rules/note
import ../../state
import ./paper { Paper }

pub view IncidentNote() {
  live sections = note.sections(state.answers, state.now)

  action copy_note() {
    skip if running

    if await Clipboard.write(note.as_text(@sections)) {
      toasts.show("The note is copied.", kind: :success)
    } else {
      toasts.show("This browser wouldn't copy it. Download it instead.", kind: :error)
    }
  }

  <Paper title="Incident note" about="Written from your answers, for the test coordinator.">
    view buttons() {
      <button class="primary" on.click={copy_note()}>
        <Icon name={icons.clipboard_copy}/>"Copy"
      </button>
      <button on.click={Files.download(File([note.as_text(@sections)], "incident-note.txt"))}>
        <Icon name={icons.download}/>"Download"
      </button>
    }
    <div class="layout">
      <article>
        for section in @sections {
          <section>
            <h3 class="eyebrow">{section.heading}</h3>
            <div>
              for index, line in section.lines key index { <p>{line}</p> }
            </div>
          </section>
        }
        <p class="signature"><span>"Proctor's signature"</span><span>"Date"</span></p>
      </article>
      <label class="screen-only">
        "Your remarks"
        <textarea
          rows="5"
          placeholder="Whom you called, a ticket number, or anything else that you saw"
          value={state.answers.remarks}
          on.change={state.change((edit it) => it.remarks = value)}
        ></textarea>
      </label>
    </div>
  </Paper>
}
