import ../../state
import ../pickers { WhoPicker }

pub view TalkFields() {
  <p class="hint">
    "Count anyone who talked about the questions or answers, or listened. They finish at a makeup, on "
    "a different form. Talk about the outage itself doesn't count."
  </p>
  <WhoPicker
    offered={state.answers.offered_for(state.answers.discussed)}
    who={state.answers.discussed}
    offers_nobody={true}
    on.change={state.change((edit it) => it.discussed = value)}
  />
}
