// Steps that several page tests take.
import json
import test_tabs { BrowserTab, css, open_blank_tab, role }
import ../rules/incident { Incident }

// Opens the page as if these answers had been saved in it earlier.
pub fn open_with(answers: Incident, address: Str) -> BrowserTab {
  tab = open_blank_tab()
  tab.visit("/")
  tab.store(:local, "incident", json.encode(answers))
  tab.visit(address)
  tab
}

// Types in a field and leaves it, which is when the page takes the entry.
pub fn fill(tab: BrowserTab, field: Str, text: Str) {
  tab.type(field, text)
  tab.press("tab")
}

pub fn pick(tab: BrowserTab, field: Str, name: Str) {
  tab.type(field, name)
  tab.click(role(:option, name))
  tab.press("escape")
}

// These pupils' rows of the table that's showing.
pub fn rows_of(tab: BrowserTab, names: [Str]) -> List<Text> {
  names.flat_map(name => tab.texts(css("tbody tr", showing: name)))
}

// The plan's reasons for not showing, each after its question.
pub fn refusals(answers: Incident) -> List<Text> {
  tab = open_with(answers, "/?plan=steps")
  found = tab.texts(css(".open-questions li"))
  expect found.is_empty() == (tab.count(css(".outcome-card")) > 0)
  tab.close()
  found
}

// Each makeup on the plan, such as "Lily 29".
pub fn makeups(tab: BrowserTab) -> List<Text> {
  tab.visit("/?plan=makeups")
  tab.texts(css("tbody tr")).map(row => row.words().list()[..2].join(" "))
}
