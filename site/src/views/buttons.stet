// The buttons that several questions share.
import icons { Icon }

// An answer to choose. One that stays chosen says so with `aria-pressed`.
pub view Choice(children: view(), ...button) {
  <button type="button" class="choice" ...>children()</button>
}

pub view RemoveButton(what: Str, ...button) {
  <button type="button" class="ghost icon" aria-label="Remove {what}" ...>
    <Icon name={icons.x}/>
  </button>
}
