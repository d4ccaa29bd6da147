import test_tabs { BrowserTab, css, open_tab }
import ./reading { plot }

with test_tabs

fn choose(tab: BrowserTab, item: Str) {
  tab.click(css("#town-menu"))
  tab.click(item)
}

fn start_town(tab: BrowserTab) {
  choose(tab, "Start your own town…")
  tab.type("Name of the town", "Little Snoring")
  tab.click("Save")
  tab.click("Add the first building")
  tab.type("Name", "Chapel")
  tab.click("Save")
}

fn open_file(tab: BrowserTab, bytes: [u8]) {
  tab.add_file("town.json", "application/json", bytes)
  choose(tab, "Open a file…")
  tab.drop_files(css(".drop-zone"), ["town.json"])
}

test "someone's own town starts empty, and the example doesn't replace it unasked" {
  set_time_limit(2m)
  tab = open_tab("/")
  tab.click(each("Street", "Sort by age"))
  start_town(tab)
  choose(tab, "Open the example")
  tab.click("Cancel")
  expect plot(tab, 1) == "Chapel, 1750–1950, perhaps standing" and tab.count(css(".plot")) == 1
  choose(tab, "Open the example")
  tab.click("Replace")
  expect tab.count(css(".plot")) == 10
}

test "a period that's too short is a link in the chain, and can be changed from there" {
  tab = open_tab("/")
  choose(tab, "Name and period…")
  tab.type("Nothing was built before", "1901")
  tab.click("Save")
  expect tab.is_visible("Put the earlier year first.")
  tab.type("Nothing was built before", "1801")
  tab.click("Save")
  expect tab.texts(css("#contradiction .statement"))
    == ["Nothing here was built before 1801.", "Ferry Cottage was built before 1801."]
  tab.click("Change the period")
  tab.type("Nothing was built before", "1800")
  tab.click("Save")
  expect plot(tab, 2) == "Ferry Cottage, 1800, certainly standing"
}

test "a town that's downloaded opens in another browser" {
  tab = open_tab("/")
  tab.click("Trust clue 14")
  choose(tab, "Download this town")
  other = open_tab("/", browser: "library")
  open_file(other, tab.downloads()[0].body)
  expect plot(other, 6) == "Savings Bank, 1847–1857, certainly standing"
}

test "a file that isn't a town changes nothing" {
  tab = open_tab("/")
  open_file(tab, `{"name": "Nowhere"}`)
  expect tab.is_visible("That file isn’t a town from this page, so nothing has changed.")
  tab.click("Cancel")
  expect tab.count(css(".plot")) == 10
}

test "the person is told if their saved town can't be read" {
  tab = open_tab("/")
  tab.store(:local, "town", "damaged")
  tab.reload()
  expect tab.has_text(css("body"), "couldn’t be read")
}
