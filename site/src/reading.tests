// Ways for the page tests to open the page and read it back.
import json
import test_tabs { BrowserTab, css, open_blank_tab, open_tab }
import ./town { Town }

// What the picture says about a building, such as "Station, 1866, certainly standing".
pub fn plot(tab: BrowserTab, building: Int) -> Text? {
  tab.attribute(css("#plot-{building}"), "aria-label")
}

// Opens the page in a browser that has this town saved.
pub fn tab_with(town: Town) -> BrowserTab {
  tab = open_tab("/")
  tab.store(:unsent, "town", json.encode(town))
  tab.reload()
  tab
}

pub fn open_phone() -> BrowserTab {
  tab = open_blank_tab()
  tab.add_touch_screen()
  tab.visit("/")
  tab.resize(390, 800)
  tab.set_reduced_motion(true)
  tab
}

// What the toasts say, without their buttons.
pub fn messages(tab: BrowserTab) -> List<Text> {
  tab.texts(css(".toast")).map(text => text.replace(" ×", ""))
}

pub fn open_file(tab: BrowserTab, bytes: [u8]) {
  tab.add_file("town.json", "application/json", bytes)
  tab.click(css("#town-menu"))
  tab.click("Open a file…")
  tab.drop_files(css(".drop-zone"), ["town.json"])
}

// Ticks or unticks "No longer standing".
pub fn toggle_lost(tab: BrowserTab, name: Str) {
  tab.click(css(".row-link", text: name))
  tab.click("Edit {name}")
  tab.click("No longer standing")
  tab.click("Save")
}

// How the picture shows a building in each of these years, such as "ghost".
pub fn states(tab: BrowserTab, building: Int, years: [Int]) -> List<Text> {
  var seen = List<Text>()
  for year in years {
    tab.type("Year shown", "{year}")
    classes = tab.attribute(css("#building-{building} .facade"), "class") else ""
    seen.push(classes.cut_last('-').1 else "")
  }

  seen
}

// Opens "Add a clue", and fills in each field that's named.
pub fn fill_clue(tab: BrowserTab, topic: Str, building: Str, fields: [(Str, Str)]) {
  tab.click("Add a clue")
  tab.type("Kind of clue", topic)
  tab.type("This building", building)
  for (field, text) in fields { tab.type(field, text) }
}

pub fn fill_standing(tab: BrowserTab, building: Str, year: Str) {
  fill_clue(tab, "A year when a building was standing", building, [("was standing in", year)])
}

pub fn dates(tab: BrowserTab, building: Int) -> Text {
  tab.texts(css("#nameplate-{building} .years")).join(", ")
}

pub fn add_building(tab: BrowserTab, name: Str) {
  tab.click("Add a building")
  tab.type("Name", name)
  tab.click("Save")
}

// Each step is a click, or else a field and what's typed into it, as in "Edit clue 7; Year=1840".
pub fn take_steps(tab: BrowserTab, steps: Str) {
  for step in steps.split_text("; ") {
    (target, typed) = step.cut('=')
    if typed is some(text) { tab.type(target, text) } else { tab.click(target) }
  }
}
