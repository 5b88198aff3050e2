// A part of the plan that can be printed and handed to someone.
import icons { Icon }
import ../../rules/clock
import ../../state

pub view Paper(title: Str, about: Str, children: view(), buttons: view() = view() {}) {
  <section class="sheet paper">
    <header>
      <hgroup>
        <h2>{title}</h2>
        <p class="screen-only">{about}</p>
        <PrintedFor/>
      </hgroup>
      <div class="row screen-only">
        buttons()
        <button on.click={Window.print()}><Icon name={icons.printer}/>"Print"</button>
      </div>
    </header>
    children()
  </section>
}

// Minutes that are owed mean nothing on paper without the time that they were counted at.
pub view PrintedFor() {
  <p class="print-only">"{state.answers.sitting.heading()} (as of {clock.text(state.now)})"</p>
}
