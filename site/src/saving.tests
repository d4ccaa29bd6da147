// What the browser keeps, and what the page says when it won't keep a change.
import json
import test_tabs { BrowserTab, css, open_tab, wait }
import ./clues { Delay }
import ./opening { open_download, tab_with }
import ./reading { plot }
import ./steps { add_building, choose_from_menu, open_file, take_steps }
import ./town { Building }
import ./towns { bank, inn, town_with }

with test_tabs

test "a town that the browser has already saved still opens with a field that isn't known" {
  tab = open_tab("/")
  text = json.encode(town_with([])).replace(`"Testbury"`, `"Testbury","gone":1950`)
  tab.store(each(:unsent, :local), "town", text)
  tab.reload()
  expect tab.texts(css(".row-link")) == ["Chapel", "Bank", "Inn"]
}

test "a town that the browser has already saved still opens with such flaws, to be mended" {
  var flawed = town_with([(bank, :after(bank, Delay {}))])
  flawed.put_building(Building { id: inn, name: "Bank", kind: :inn })
  tab = tab_with(flawed)
  expect tab.texts(css(".row-link")) == ["Chapel", "Bank", "Bank"]
  expect tab.texts(css("#contradiction .conclusion"))
    == ["But then Bank came at least 1 year after itself."]
}

test "a town that an earlier version saved opens, and a change to it outlasts a reload" {
  tab = open_tab("/")
  tab.store(:local, "town", json.encode(town_with([(bank, :after_year(1850))])))
  tab.reload()
  expect plot(tab, bank) == "Bank, 1851–1900, perhaps standing"
  tab.click("Trust clue 1")
  tab.reload()
  expect plot(tab, bank) == "Bank, 1800–1900, perhaps standing"
}

fn is_warned(tab: BrowserTab) -> Bool { tab.has_text(css("body"), "couldn't be saved") }

fn dismiss_warning(tab: BrowserTab) {
  tab.click(css(".toast[data-kind=warning] [aria-label=Dismiss]"))
  expect not is_warned(tab)
}

test "when the browser's storage is full, the person is told and can still download their work" {
  tab = open_tab("/")
  tab.set_storage_full(true)
  tab.click("Trust clue 14")
  expect is_warned(tab)
  choose_from_menu(tab, "Download this town")
  other = open_download(tab)
  expect other.is_checked("Trust clue 14")
}

test "a warning that was dismissed comes back, and its download has the unsaved work" {
  set_time_limit(3m)
  tab = open_tab("/")
  tab.set_storage_full(true)
  add_building(tab, "Forge")
  dismiss_warning(tab)
  add_building(tab, "Tannery")
  expect is_warned(tab)
  tab.click("Download town")
  other = open_download(tab)
  expect other.count(css(".plot")) == 12
  expect plot(other, 11) == "Forge, 1790–1900, perhaps standing"
  expect plot(other, 12) == "Tannery, 1790–1900, perhaps standing"
  dismiss_warning(tab)
  tab.click("Undo")
  expect is_warned(tab)
}

test "the warning goes by itself once there's room for the town" {
  set_time_limit(2m)
  tab = open_tab("/")
  tab.set_storage_full(true)
  add_building(tab, "Forge")
  wait(1m)
  expect is_warned(tab)
  tab.set_storage_full(false)
  add_building(tab, "Tannery")
  expect not is_warned(tab)
  tab.reload()
  expect tab.texts(css(".row-link"))[10..] == ["Forge", "Tannery"]
}

test "the warning goes if the town is saved in place of one that couldn't be read" {
  set_time_limit(2m)
  tab = open_tab("/")
  tab.store(:unsent, "town", "damaged")
  tab.set_storage_full(true)
  tab.click("Trust clue 14")
  expect is_warned(tab)
  tab.set_storage_full(false)
  tab.click("Dismiss this warning")
  expect not is_warned(tab)
  tab.reload()
  expect tab.is_checked("Trust clue 14") and tab.count(css(".unreadable")) == 0
}

// Each way of changing the town, in an order that they can be taken in.
const changes = [
  "Trust clue 14",
  "Undo",
  "Redo",
  "Edit clue 7; Year=1855; Save",
  "Edit clue 8; Delete",
  "Add a building; Name=Forge; Save",
  "Edit Forge; Delete",
  "Copperwick 1790–1900; Name and period…; Nothing was built before=1780; Save",
  "rearrange",
  "open a file",
  "Testbury 1800–1900; Open the example; Replace",
  "Start your own town; Name of the town=Little Snoring; Save",
]

fn make_change(tab: BrowserTab, change: Str) {
  match change {
    "rearrange" => {
      take_steps(tab, "Copperwick 1780–1900; Rearrange the street…")
      tab.press_in(css("dialog li:first-child button"), "space")
      for key in ["down", "space"] { tab.press(key) }
      tab.click("Done")
    }
    "open a file" => open_file(tab, json.encode(town_with([])))
    else => take_steps(tab, change)
  }
}

test "after every kind of change, there's a warning just if the browser didn't keep it" {
  set_time_limit(5m)

  // Whether the storage is full, for one change after another.
  pattern = each("no", "yes", "yes yes no").words().list()
  tab = open_tab("/")
  tab.set_reduced_motion(true)
  for at, change in changes {
    is_full = pattern[at % pattern.size] == "yes"
    tab.set_storage_full(is_full)
    make_change(tab, change)
    expect is_warned(tab) == is_full
    if is_full and pattern.size == 1 { dismiss_warning(tab) }
  }
}
