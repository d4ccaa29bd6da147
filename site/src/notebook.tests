// What the page says when the browser won't keep a change.
import test_tabs { BrowserTab, css, open_tab, wait }
import ./reading { add_building, open_file, plot }

with test_tabs

fn is_warned(tab: BrowserTab) -> Bool { tab.has_text(css("body"), "couldn't be saved") }

// The warning outlasts the other messages, whose buttons have the same name as its own.
fn dismiss_warning(tab: BrowserTab) {
  wait(11s)
  tab.click("Dismiss")
  expect not is_warned(tab)
}

test "a warning that was dismissed comes back, and its download has the unsaved work" {
  set_time_limit(3m)
  tab = open_tab("/")
  tab.set_storage_full(true)
  add_building(tab, "Forge")
  dismiss_warning(tab)
  add_building(tab, "Tannery")
  expect is_warned(tab)
  tab.click("Download a copy")
  other = open_tab("/", browser: "library")
  open_file(other, tab.downloads()[0].body)
  expect other.count(css(".plot")) == 12
  expect plot(other, 11) == "Forge, 1790–1900, perhaps standing"
  expect plot(other, 12) == "Tannery, 1790–1900, perhaps standing"
  dismiss_warning(tab)
  tab.click("Undo")
  expect is_warned(tab)
}

test "the warning goes by itself once there's room for the town" {
  set_time_limit(2m)
  tab = open_tab("/")
  tab.set_storage_full(true)
  add_building(tab, "Forge")
  expect is_warned(tab)
  tab.set_storage_full(false)
  add_building(tab, "Tannery")
  expect not is_warned(tab)
  tab.reload()
  expect tab.texts(css(".row-link"))[10..] == ["Forge", "Tannery"]
}
