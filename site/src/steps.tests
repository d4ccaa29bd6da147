// Ways for the page tests to do what a person does: use the menu, and fill in the forms.
import test_tabs { BrowserTab, css }

pub fn choose_from_menu(tab: BrowserTab, item: Str) {
  tab.click(css("#town-menu"))
  tab.click(item)
}

pub fn open_file(tab: BrowserTab, bytes: [u8]) {
  tab.add_file("town.json", "application/json", bytes)
  choose_from_menu(tab, "Open a file…")
  tab.drop_files(css(".drop-zone"), ["town.json"])
}

pub fn add_building(tab: BrowserTab, name: Str) {
  tab.click("Add a building")
  tab.type("Name", name)
  tab.click("Save")
}

// Ticks or unticks "No longer standing".
pub fn toggle_lost(tab: BrowserTab, name: Str) {
  tab.click(css(".row-link", text: name))
  tab.click("Edit {name}")
  tab.click("No longer standing")
  tab.click("Save")
}

// Opens "Add a clue", and fills in each field that's named.
pub fn fill_clue(tab: BrowserTab, topic: Str, building: Str, fields: [(Str, Str)]) {
  tab.click("Add a clue")
  tab.type("Kind of clue", topic)
  tab.type("This building", building)
  for (field, text) in fields { tab.type(field, text) }
}

pub fn fill_built(tab: BrowserTab, building: Str, relation: Str) {
  fill_clue(tab, "When a building was built", building, [("was built", relation)])
}

pub fn fill_standing(tab: BrowserTab, building: Str, year: Str) {
  fill_clue(tab, "A year when a building was standing", building, [("was standing in", year)])
}

// Each step is a click, or else a field and what's typed into it, as in "Edit clue 7; Year=1840".
pub fn take_steps(tab: BrowserTab, steps: Str) {
  for step in steps.split_text("; ") {
    (target, typed) = step.cut('=')
    if typed is some(text) { tab.type(target, text) } else { tab.click(target) }
  }
}
