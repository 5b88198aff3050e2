// A slip for each desk, so that nobody's extra time or makeup has to be read out to the room.
import ../../rules/wording
import ../../state
import ./paper { Paper }

pub view DeskSlips() {
  <Paper
    title="Desk slips"
    about="Print and cut these, so that nobody's extra time or makeup is read out to the room."
  >
    <ul>
      for entry in state.entries.filter(each => each.pupil.is_present()) key entry.pupil.id {
        decided = entry.story.ruling
        (headline, message) = wording.slip(decided)
        <li class="verdict-{decided.outcome.verdict().name}">
          <span class="name">{entry.pupil.name}</span>
          <strong>{headline}</strong>
          <p>{message}</p>
        </li>
      }
    </ul>
  </Paper>
}
