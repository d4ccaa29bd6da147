// Buildings that were not standing in a year, from the form to the picture.
import json
import test_tabs { BrowserTab, css, open_tab }
import ./clues { Clue, fall_of }
import ./opening { open_download, tab_with }
import ./reading { dates, messages, ranges, states }
import ./sample
import ./steps { choose_from_menu, fill_built, fill_clue, fill_standing, toggle_lost }
import ./town { Town }
import ./towns { copperwick_ranges, copperwick_without_inn }

with test_tabs

fn fill_absence(tab: BrowserTab, building: Str, year: Str) {
  fill_clue(tab, "A year when a building was not standing", building, [
    ("was not standing in", year),
  ])
}

fn chain(tab: BrowserTab) -> List<Text> { tab.texts(css("#contradiction .number-bead")) }

const ranges_with_meadow: List<Text> = [
  "1806–1812", "1790–1800", "1866–1890", "1821–1827", "1841–1847", "1842–1857", "1858–1874",
  "1845–1873", "1866", "1876–1900",
]

// Copperwick, where a map of 1840 has a meadow in place of the chapel.
fn with_meadow() -> Town {
  sample.copperwick()
    .with_clue(Clue { id: 16, subject: 5, fact: :not_standing_in(1840), source: "The tithe map" })
}

test "a map with no chapel on it dates five buildings, as the form forecasts" {
  set_time_limit(2m)
  tab = open_tab("/")
  fill_absence(tab, "Weavers’ Chapel", "1840")
  tab.type("How do you know?", "The tithe map")
  expect tab.texts(css(".forecast p")) == [
    "Weavers’ Chapel was not standing in 1840.",
    "Harker’s Mill: 1798–1812 → 1806–1812",
    "Heron Inn: 1803–1827 → 1821–1827",
    "Weavers’ Chapel: 1822–1847 → 1841–1847",
    "Savings Bank: 1823–1857 → 1842–1857",
    "Doctor’s House: 1826–1873 → 1845–1873",
  ]
  tab.click("Save")
  expect ranges(tab) == ranges_with_meadow
  expect tab.stored(:unsent, "town") == json.encode(with_meadow())
  expect states(tab, 5, [1840, 1841, 1846, 1847]) == ["unbuilt", "ghost", "ghost", "solid"]
  tab.click("Harker’s Mill")
  expect tab.texts(css("#why-earliest .number-bead")) == ["16", "4", "3"]
  expect tab.texts(css("#why-earliest .statement"))[0]
    == "Weavers’ Chapel was not standing in 1840."
  expect tab.texts(css("#why-earliest .conclusion"))[2]
    == "So Harker’s Mill dates from 1806 or later."
}

test "it's the same clue after a reload, and in a file" {
  set_time_limit(2m)
  tab = tab_with(with_meadow())
  choose_from_menu(tab, "Download this town")
  from_file = open_download(tab)
  tab.reload()
  for it in [tab, from_file] {
    expect ranges(it) == ranges_with_meadow
    expect it.texts(css("#clue-16 :is(.statement, .source)"))
      == ["Weavers’ Chapel was not standing in 1840.", "The tithe map"]
  }
}

test "it can be edited, set aside and deleted, and goes with its building" {
  set_time_limit(2m)
  tab = tab_with(with_meadow())
  tab.click("Edit clue 16")
  expect ["Kind of clue", "This building", "was not standing in"].map(field => tab.value(field))
    == ["not_standing", "5", "1840"]
  tab.click("Delete")
  expect ranges(tab) == copperwick_ranges() and tab.count(css("#clue-16")) == 0
  tab.click("Undo")
  expect ranges(tab) == ranges_with_meadow
  tab.click("Trust clue 16")
  expect ranges(tab) == copperwick_ranges() and tab.count(css("#clue-16")) == 1
  tab.click("Weavers’ Chapel")
  tab.click("Edit Weavers’ Chapel")
  tab.click("Delete")
  expect tab.is_visible("Deleted Weavers’ Chapel and its 6 clues. You can undo that.")
  expect tab.count(css("#clue-16")) == 0
}

test "it contradicts a sighting in the same year, but not one in the next" {
  set_time_limit(2m)
  tab = tab_with(with_meadow())
  fill_standing(tab, "Weavers’ Chapel", "1840")
  tab.click("Save")
  expect chain(tab) == ["16", "17"] and tab.has_text(css("#shortfall"), "miss by 1 year. ")
  expect tab.is_visible("Clue 17 is in dispute. See why")
  tab.click("Change clue 17")
  tab.type("was standing in", "1841")
  tab.click("Save")
  expect chain(tab).is_empty() and dates(tab, 5) == "1841"
}

test "a year when the chapel had to be standing is in dispute, and moves nothing" {
  tab = open_tab("/")
  fill_absence(tab, "Weavers’ Chapel", "1850")
  tab.click("Save")
  expect chain(tab) == ["16", "4", "3", "2"] and tab.has_text(css("#shortfall"), "miss by 4 years")
  expect tab.texts(css("#contradiction .statement"))[0]
    == "Weavers’ Chapel was not standing in 1850."
  expect ranges(tab) == copperwick_ranges()
  expect tab.texts(css("tr:has(.badge) .row-link")) == ["Weavers’ Chapel"]
}

test "a year before a building can have gone up fits, even outside the period" {
  set_time_limit(2m)
  (building, year) = each(("Station", "1865"), ("Ferry Cottage", "1700"))
  tab = open_tab("/")
  fill_absence(tab, building, year)
  expect tab.is_visible("That fits, but changes no dates.")
  tab.click("Save")
  expect tab.texts(css("#clue-16 .statement")) == ["{building} was not standing in {year}."]
  expect ranges(tab) == copperwick_ranges() and chain(tab).is_empty()
}

test "a building is standing in the last year that it can have gone up" {
  set_time_limit(2m)
  tab = open_tab("/")
  fill_absence(tab, "Station", "1866")
  tab.click("Save")
  expect chain(tab) == ["16", "8"]
  tab.click("Change clue 16")
  tab.type("This building", "Observatory")
  tab.type("was not standing in", "1900")
  tab.click("Save")
  expect tab.texts(css("#contradiction .statement"))
    == ["Observatory was not standing in 1900.", "Everything here was standing by 1900."]
  tab.click("Change clue 16")
  tab.type("was not standing in", "1899")
  tab.click("Save")
  expect chain(tab).is_empty() and dates(tab, 10) == "1900"
}

test "a change in the kind of clue keeps the building and the year, and the forecast follows" {
  set_time_limit(2m)
  tab = open_tab("/")
  fill_built(tab, "Savings Bank", "before a year")
  tab.type("Year", "1850")
  tab.type("Kind of clue", "A year when a building was not standing")
  expect tab.value("This building") == "6" and tab.value("was not standing in") == "1850"
  expect tab.texts(css(".forecast p"))[1..]
    == ["Savings Bank: 1823–1857 → 1851–1857", "Doctor’s House: 1826–1873 → 1854–1873"]
  tab.type("Kind of clue", "A year when a building was standing")
  expect tab.texts(css(".forecast p"))[1..] == ["Savings Bank: 1823–1857 → 1823–1850"]
}

test "it can't be saved without a year" {
  set_time_limit(2m)
  tab = open_tab("/")
  fill_absence(tab, "Station", each("", "0", "c. 1840"))
  tab.click("Save")
  expect tab.has_text(css("dialog .danger"), "Enter a year") and tab.count(css("#clue-16")) == 0
}

test "the bank's absence doesn't keep the inn on its site standing" {
  set_time_limit(2m)
  tab = tab_with(copperwick_without_inn())
  fill_absence(tab, "Savings Bank", "1855")
  tab.click("Save")
  expect [6, 8, 7, 3, 10, 4].map(id => dates(tab, id)) == [
    "1856–1857",
    "1859–1873",
    "1860–1874",
    "1868–1890",
    "1878–1900",
    "built 1803–1827, came down 1850–1857",
  ]
}

const why = "Not yet built, or already gone?"

test "of a lost building, the form asks whether it was not yet built or already gone" {
  set_time_limit(3m)
  (year, answer, reason, after, state) = each(
    ("1810", "Not yet built", "not yet been built", "1811–1827, came down 1850–1857", "unbuilt"),
    ("1855", "Already gone", "already come down", "1803–1827, came down 1850–1854", "gone"),
  )
  tab = tab_with(copperwick_without_inn())
  fill_absence(tab, "Savings Bank", year)
  expect not tab.is_visible(why)
  tab.type("This building", "Heron Inn")
  tab.click("Save")
  expect tab.has_text(css("dialog .danger"), "Heron Inn is lost, so say whether")
  tab.type(why, answer)
  tab.click("Save")
  expect tab.texts(css("#clue-18 .statement"))
    == ["Heron Inn was not standing in {year}. It had {reason}."]
  expect dates(tab, 4) == "built {after}" and states(tab, 4, [year.to_int() else 0]) == [state]
  tab.click("Edit clue 18")
  expect tab.value("Kind of clue") == "not_standing" and tab.value(why) == state
}

test "ticking “No longer standing” says that the clue still means not yet built, until it's edited" {
  set_time_limit(2m)
  tab = tab_with(with_meadow())
  tab.click("Weavers’ Chapel")
  tab.click("Edit Weavers’ Chapel")
  expect tab.count(css("dialog .warning")) == 0
  tab.click("No longer standing")
  expect tab.has_text(
    css("dialog .warning"),
    "Its 1 clue saying “was not standing in” will still mean “not yet built”.",
  )
  tab.click("Save")
  expect dates(tab, 5) == "built 1841–1847, came down 1841–1900" and messages(tab).is_empty()
  expect tab.texts(css("#clue-16 .statement"))
    == ["Weavers’ Chapel was not standing in 1840. It had not yet been built."]
  tab.click("Edit clue 16")
  tab.type(why, "Already gone")
  tab.click("Save")
  expect dates(tab, 5) == "built 1822–1839, came down 1822–1839"
}

test "unticking deletes a clue that it was already gone, and keeps one that it was not yet built" {
  set_time_limit(2m)
  var town = copperwick_without_inn()
  town.put_clue(Clue { id: 18, subject: 4, fact: :not_standing_in(1810) })
  town.put_clue(Clue { id: 19, subject: fall_of(4), fact: :not_standing_in(1855) })
  tab = tab_with(town)
  toggle_lost(tab, "Heron Inn")
  expect messages(tab).any(it => it.starts_with("Deleted 2 clues about Heron Inn’s coming down"))
  expect tab.count(css("#clue-19")) == 0 and dates(tab, 4) == "1811–1827"
  expect tab.texts(css("#clue-18 .statement")) == ["Heron Inn was not standing in 1810."]
  tab.click("Undo")
  expect tab.stored(:unsent, "town") == json.encode(town)
}

test "a clue that's moved to a lost building doesn't bring an answer that was never given" {
  tab = tab_with(copperwick_without_inn()
    .with_clue(Clue { id: 18, subject: 5, fact: :not_standing_in(1820) }))
  tab.click("Edit clue 18")
  tab.type("This building", "Heron Inn")
  expect tab.value(why) == ""
  tab.click("Save")
  expect tab.has_text(css("dialog .danger"), "Heron Inn is lost, so say whether")
}

test "the form's question follows another tab's ticking and unticking, and no answer is swapped" {
  set_time_limit(3m)
  (first, second) = (open_tab("/"), open_tab("/"))
  fill_absence(first, "Heron Inn", "1820")
  toggle_lost(second, "Heron Inn")
  first.click("Save")
  expect first.has_text(css("dialog .danger"), "Heron Inn is lost, so say whether")
  first.type(why, "Already gone")
  second.click("Undo")
  first.click("Save")
  expect first.has_text(css("dialog .danger"), "Heron Inn isn’t lost.")
  expect first.stored(:unsent, "town") == json.encode(sample.copperwick())
  first.type(why, "Not yet built")
  first.click("Save")
  expect dates(second, 4) == "1821–1827"
}
