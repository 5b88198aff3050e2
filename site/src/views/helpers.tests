// Steps that several page tests take.
import json
import test_tabs { BrowserTab, open_blank_tab, role }
import ../rules/incident { Incident }

// Opens the page as if these answers had been saved in it earlier.
pub fn open_with(answers: Incident, address: Str) -> BrowserTab {
  tab = open_blank_tab()
  tab.visit("/")
  tab.store(:local, "incident", json.encode(answers))
  tab.visit(address)
  tab
}

pub fn small_class() -> Incident {
  var answers = Incident { is_sitting_checked: true }
  answers.add_pupils(["Ada", "Ben", "Cy", "Di"])
  answers
}

// Types in a field and leaves it, which is when the page takes the entry.
pub fn fill(tab: BrowserTab, field: Str, text: Str) {
  tab.type(field, text)
  tab.press("tab")
}

pub fn pick(tab: BrowserTab, field: Str, name: Str) {
  tab.type(field, name)
  tab.click(role(:option, name))
  tab.press("escape")
}
