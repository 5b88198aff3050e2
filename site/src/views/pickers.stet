// Ways to say which pupils an answer is about.
import icons { Icon }
import text_search
import widgets/combobox
import ../rules/incident { Pupil }
import ../rules/interruption { PupilId, Who }
import ../state
import ./buttons { Choice }

// The question is put to the whole class, and the names only appear if the answer isn't the same
// for all of them.
pub view WhoPicker(offered: List<Pupil>, who: Who, on.change: Who, offers_nobody: Bool = false) {
  <div class="choices">
    if offers_nobody {
      <Choice aria-pressed={who == :nobody} on.click={on.change(:nobody)}>
        <Icon name={icons.check}/>"Nobody"
      </Choice>
    }
    <Choice aria-pressed={who == :everyone} on.click={on.change(:everyone)}>
      <Icon name={icons.users}/>"Everyone"
    </Choice>
    <Choice
      aria-pressed={who is :only(_)}
      on.click={if who is not :only(_) { on.change(:only([])) }}
    >
      <Icon name={icons.split}/>"Only some"
    </Choice>
  </div>
  if who is :only(chosen) {
    <Seats offered={offered} chosen={chosen} on.change={on.change(:only(value))}/>
  }
}

// An absent pupil who isn't offered keeps her answer, in case the mark was a mistake.
fn with_the_absent(picked: [PupilId], offered: [Pupil], chosen: [PupilId]) -> List<PupilId> {
  hidden = state.answers.pupils.filter(pupil => not pupil.is_present() and not offered.has(pupil))
  picked + hidden.map(pupil => pupil.id).filter(id => chosen.has(id))
}

view Seats(offered: List<Pupil>, chosen: List<PupilId>, on.change: List<PupilId>) {
  live all = offered.map(pupil => pupil.id)
  live count = @all.count(id => chosen.has(id))

  fn choose(picked: [PupilId]) { on.change(with_the_absent(picked, offered, chosen)) }

  fn tick(pupil: PupilId, is_ticked: Bool) {
    choose(@all.filter(id => if id == pupil { is_ticked } else { chosen.has(id) }))
  }

  <div class="seats" role="group" aria-label="Pupils">
    for pupil in offered {
      <label>
        <input type="checkbox" checked={chosen.has(pupil.id)} on.change={tick(pupil.id, checked)}/>
        <span>{pupil.name}</span>
      </label>
    }
  </div>
  <div class="row tally">
    <span class="muted">"{@count} of {@all.size} chosen"</span>
    <button type="button" class="link end" on.click={choose(@all)}>"Tick all"</button>
    <button type="button" class="link" on.click={on.change([])}>"Clear"</button>
  </div>
}

// A few pupils, found by typing or picked from a list.
pub view NamesPicker(
  label: Str,
  offered: List<Pupil>,
  chosen: List<PupilId>,
  on.change: List<PupilId>,
) {
  var search = ""

  <combobox.MultiSelect
    aria-label={label}
    placeholder="Add a pupil"
    no_options="Nobody else by that name"
    chosen={offered.filter(pupil => chosen.has(pupil.id)).map(option_for)}
    options={offered.filter(pupil => text_search.contains(pupil.name, @search)).map(option_for)}
    on.search={@search = value}
    on.change={on.change(
      with_the_absent(value.filter_map(option => option.value.to_int()), offered, chosen)
    )}
  />
}

fn option_for(pupil: Pupil) -> combobox.Option {
  combobox.Option { value: "{pupil.id}", label: pupil.name }
}
