// Lost buildings, from the form to the picture.
import json
import test_tabs { BrowserTab, css, open_tab }
import ./clues { Clue }
import ./opening { open_download, tab_with }
import ./reading { dates, messages, plot, ranges, states }
import ./sample
import ./steps { choose_from_menu, fill_clue, fill_standing, toggle_lost }
import ./towns { copperwick_without_inn, lose }

with test_tabs

test "a lost building with no clues about its fall is never solid, and in the end is gone" {
  set_time_limit(2m)
  tab = open_tab("/")
  before = tab.texts(css("tbody b"))
  toggle_lost(tab, "Heron Inn")
  expect tab.texts(css("tbody b")) == before and messages(tab).is_empty()
  expect tab.texts(css("#nameplate-4 .years")) == ["built 1803–1827", "came down 1803–1900"]
  expect plot(tab, 4) == "Heron Inn, built 1803–1827, came down 1803–1900, perhaps standing"
  expect tab.has_text(css(".key"), "Heron Inn dates from 1803–1827 and came down in 1803–1900.")
  expect tab.texts(css(".tally li"))
    == ["5 certainly standing", "4 perhaps standing", "1 not yet built", "0 gone"]
  expect states(tab, 4, [1802, 1803, 1827, 1900]) == ["unbuilt", "ghost", "ghost", "ghost"]
  expect tab.count(css(".footings")) == 0
  expect states(tab, 4, [1901]) == ["gone"]
  expect plot(tab, 4) == "Heron Inn, built 1803–1827, came down 1803–1900, gone"
  expect tab.count(css("#building-4 .footings, #nameplate-4.is-gone")) == 2
  expect tab.texts(css(".tally li"))
    == ["9 certainly standing", "0 perhaps standing", "0 not yet built", "1 gone"]
}

test "a sighting after everything lost was gone is in dispute only while its building is lost" {
  set_time_limit(2m)
  var town = sample.copperwick()
  town.put_clue(Clue { id: 16, subject: 4, fact: :standing_in(1950) })
  tab = tab_with(town)
  before = tab.texts(css("tbody b"))
  toggle_lost(tab, "Heron Inn")
  expect tab.has_text(css("#shortfall"), "miss by 50 years") and tab.texts(css("tbody b")) == before
  toggle_lost(tab, "Heron Inn")
  expect tab.count(css("#contradiction")) == 0
  expect messages(tab) == ["Heron Inn is no longer lost. No clues were deleted."]
}

test "unticking deletes the clues about a fall or a site, says so, and is undone in one step" {
  set_time_limit(2m)
  tab = tab_with(copperwick_without_inn())
  tab.click("Heron Inn")
  tab.click("Edit Heron Inn")
  tab.click("No longer standing")
  expect tab.is_visible("Saving will delete 1 clue about its coming down or its site.")
  tab.click("Save")
  expect messages(tab).sorted() == [
    "Deleted 1 clue about Heron Inn’s coming down or its site. You can undo that.",
    "The dates of 2 buildings widened.",
  ]
  expect tab.count(css("#clue-17")) == 0 and tab.count(css("#clue-16")) == 1
  expect tab.texts(css("#nameplate-6 .years, #nameplate-8 .years")) == ["1823–1857", "1826–1873"]
  expect states(tab, 4, [1900]) == ["solid"] and tab.count(css(".tally li")) == 3
  tab.click("Undo")
  expect tab.stored(:unsent, "town") == json.encode(copperwick_without_inn())
}

test "deleting a lost building deletes the clues about either of its dates" {
  tab = tab_with(copperwick_without_inn())
  tab.click("Heron Inn")
  tab.click("Edit Heron Inn")
  tab.click("Delete")
  expect tab.is_visible("Deleted Heron Inn and its 4 clues. You can undo that.")
  expect tab.count(css("#clue-3, #clue-4, #clue-16, #clue-17")) == 0
}

fn tab_with_lost(building: Int) -> BrowserTab {
  var town = sample.copperwick()
  lose(edit town, building)
  tab = tab_with(town)
  tab.set_reduced_motion(true)
  tab
}

fn fill_site(tab: BrowserTab, building: Str, site: Str) {
  fill_clue(tab, "Whose site a building was built on", building, [
    ("was built on the site of", site),
  ])
}

const fall = "When a lost building came down"

test "evidence flows both ways between an inn and the bank on its site, and is kept" {
  set_time_limit(3m)
  tab = tab_with_lost(4)
  fill_standing(tab, "Heron Inn", "1850")
  tab.click("Save")
  fill_site(tab, "Savings Bank", "Heron Inn")
  expect tab.texts(css(".forecast p")) == [
    "Savings Bank was built on the site of Heron Inn.",
    "Heron Inn came down: 1850–1900 → 1850–1857",
    "Savings Bank: 1823–1857 → 1850–1857",
    "Doctor’s House: 1826–1873 → 1853–1873",
  ]
  tab.click("Save")
  expect tab.stored(:unsent, "town") == json.encode(copperwick_without_inn())
  choose_from_menu(tab, "Download this town")
  from_file = open_download(tab)
  reloaded = open_tab("/")
  reloaded.reload()
  for it in [tab, reloaded, from_file] {
    expect [4, 6, 8].map(id => dates(it, id))
      == ["built 1803–1827, came down 1850–1857", "1850–1857", "1853–1873"]
    expect states(it, 4, [1826, 1827, 1850, 1851, 1857, 1858])
      == ["ghost", "solid", "solid", "ghost", "ghost", "gone"]
  }
}

test "a sighting after the site was built on is in dispute, until an older clue gives way" {
  set_time_limit(2m)
  tab = tab_with(copperwick_without_inn())
  before = ranges(tab)
  fill_standing(tab, "Heron Inn", "1860")
  tab.click("Save")
  expect tab.texts(css("#contradiction .number-bead")) == ["18", "17", "7"]
  expect tab.has_text(css("#shortfall"), "miss by 3 years")
  expect ranges(tab) == before
  expect tab.texts(css("tr:has(.badge) .row-link")) == ["Heron Inn"]
  tab.click("Set clue 7 aside")
  expect tab.count(css("#contradiction")) == 0
  expect [4, 6, 8, 7, 3, 10].map(id => dates(tab, id)) == [
    "built 1803–1827, came down 1860–1870",
    "1860–1870",
    "1863–1873",
    "1864–1874",
    "1872–1890",
    "1882–1900",
  ]
  expect tab.texts(css("tr:has(.fall) .green")) == ["1833–1857"]
}

test "a fall can be later than the period, and can date its own building" {
  set_time_limit(3m)
  tab = tab_with_lost(3)
  fill_clue(tab, fall, "Alhambra", [("came down", "in a known year"), ("Year", "1962")])
  tab.click("Save")
  expect tab.texts(css("#contradiction :is(.statement, .conclusion)")) == [
    "Alhambra came down in 1962.",
    "So Alhambra came down in 1962 or later.",
    "Everything lost was gone by 1900.",
    "But that has it down by 1900, which is 62 years too soon.",
  ]
  expect tab.texts(css("tr:has(.badge) .row-link")) == ["Alhambra"]
  tab.click("Change the period")
  tab.type("Everything lost was gone by", "1899")
  tab.click("Save")
  expect tab.is_visible("“Everything lost was gone by” can’t be earlier than 1900.")
  tab.type("Everything lost was gone by", "1970")
  tab.click("Save")
  expect tab.count(css("#contradiction")) == 0 and dates(tab, 10) == "1876–1900"
  expect states(tab, 3, [1889, 1890, 1962, 1963, 1971])
    == ["ghost", "solid", "solid", "gone", "gone"]
  expect tab.texts(css("#year")) == ["1971"]

  fill_clue(tab, fall, "Alhambra", [
    ("The other building", "Alhambra"),
    ("By at least (years)", "80"),
    ("By at most (years)", "90"),
  ])
  tab.click("Save")
  expect tab.texts(css("#clue-17 .statement"))
    == ["Alhambra came down 80 to 90 years after it was built."]
  expect [3, 10].map(id => dates(tab, id)) == ["built 1872–1882, came down 1962", "1882–1900"]
}

test "a building can't come down before it's built, but can in the same year" {
  set_time_limit(2m)
  tab = tab_with_lost(9)
  fill_clue(tab, fall, "Station", [("came down", "before a year"), ("Year", "1860")])
  tab.click("Save")
  expect tab.texts(css("#contradiction .statement")) == [
    "Station was built in 1866.",
    "Station can’t come down before it’s built.",
    "Station came down before 1860.",
  ]
  expect tab.has_text(css("#shortfall"), "miss by 7 years")
  expect not tab.is_visible("Change the period")
  tab.click("Change clue 16")
  tab.type("came down", "in a known year")
  tab.type("Year", "1866")
  tab.click("Save")
  expect tab.count(css("#contradiction")) == 0
  expect states(tab, 9, [1865, 1866, 1867]) == ["unbuilt", "solid", "gone"]
}

test "the form won't give a fall or a site to a building that isn't lost, or put one on its own site" {
  set_time_limit(3m)
  tab = tab_with_lost(4)
  stored = tab.stored(:unsent, "town")
  attempt = each(0..4)
  match attempt {
    0 => fill_clue(tab, fall, "Town Hall", [("came down", "after a year"), ("Year", "1880")])
    1 => fill_clue(tab, fall, "Heron Inn", [
      ("The other building", "Town Hall"), ("Counting from", "when it came down"),
    ])
    2 => fill_site(tab, "Savings Bank", "Town Hall")
    else => fill_site(tab, "Heron Inn", "Heron Inn")
  }

  tab.click("Save")
  expect tab.has_text(
    css("dialog .danger"),
    if attempt < 3 { "Town Hall isn’t lost." } else { "two different buildings" },
  )
  expect tab.stored(:unsent, "town") == stored
}

test "a clue that needs a lost building isn't saved once another tab has unticked it" {
  set_time_limit(3m)
  first = tab_with_lost(4)
  second = open_tab("/")
  match each("site", "subject", "other") {
    "site" => fill_site(first, "Savings Bank", "Heron Inn")
    "subject" => fill_clue(first, fall, "Heron Inn", [("The other building", "Station")])
    else => fill_clue(first, "When a building was built", "Savings Bank", [
      ("The other building", "Heron Inn"), ("Counting from", "when it came down"),
    ])
  }

  first.type("How do you know?", "A deed")
  expect first.count(css(".forecast .sentence")) == 1
  toggle_lost(second, "Heron Inn")
  first.click("Save")
  expect first.stored(:unsent, "town") == json.encode(sample.copperwick())
  expect first.has_text(css("dialog .danger"), "Heron Inn isn’t lost.")
  expect first.value("How do you know?") == "A deed"
}
