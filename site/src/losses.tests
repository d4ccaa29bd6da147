// Lost buildings, from the form to the picture.
import json
import test_tabs { css, open_tab }
import ./reading { messages, plot, states, tab_with, toggle_lost }
import ./towns { copperwick_without_inn }

with test_tabs

test "a lost building with no clues about its fall is never solid, and in the end is gone" {
  set_time_limit(2m)
  tab = open_tab("/")
  before = tab.texts(css("tbody b"))
  toggle_lost(tab, "Heron Inn")
  expect tab.texts(css("tbody b")) == before and messages(tab).is_empty()
  expect tab.texts(css("#nameplate-4 .years")) == ["built 1803–1827", "came down 1803–1900"]
  expect plot(tab, 4) == "Heron Inn, built 1803–1827, came down 1803–1900, perhaps standing"
  expect tab.has_text(css(".key"), "Heron Inn dates from 1803–1827 and came down in 1803–1900.")
  expect tab.texts(css(".tally li"))
    == ["5 certainly standing", "4 perhaps standing", "1 not yet built", "0 gone"]
  expect states(tab, 4, [1802, 1803, 1827, 1900]) == ["unbuilt", "ghost", "ghost", "ghost"]
  expect tab.count(css(".footings")) == 0
  expect states(tab, 4, [1901]) == ["gone"]
  expect plot(tab, 4) == "Heron Inn, built 1803–1827, came down 1803–1900, gone"
  expect tab.count(css("#building-4 .footings, #nameplate-4.is-gone")) == 2
  expect tab.texts(css(".tally li"))
    == ["9 certainly standing", "0 perhaps standing", "0 not yet built", "1 gone"]
}

test "unticking deletes the clues about a fall or a site, says so, and is undone in one step" {
  set_time_limit(2m)
  tab = tab_with(copperwick_without_inn())
  tab.click("Heron Inn")
  tab.click("Edit Heron Inn")
  tab.click("No longer standing")
  expect tab.is_visible("Saving will delete 1 clue about its coming down or its site.")
  tab.click("Save")
  expect messages(tab).sorted() == [
    "Deleted 1 clue about Heron Inn’s coming down or its site. You can undo that.",
    "The dates of 2 buildings widened.",
  ]
  expect tab.count(css("#clue-17")) == 0 and tab.count(css("#clue-16")) == 1
  expect tab.texts(css("#nameplate-6 .years, #nameplate-8 .years")) == ["1823–1857", "1826–1873"]
  expect states(tab, 4, [1900]) == ["solid"] and tab.count(css(".tally li")) == 3
  tab.click("Undo")
  expect tab.stored(:unsent, "town") == json.encode(copperwick_without_inn())
}

test "deleting a lost building deletes the clues about either of its dates" {
  tab = tab_with(copperwick_without_inn())
  tab.click("Heron Inn")
  tab.click("Edit Heron Inn")
  tab.click("Delete")
  expect tab.is_visible("Deleted Heron Inn and its 4 clues. You can undo that.")
  expect tab.count(css("#clue-3, #clue-4, #clue-16, #clue-17")) == 0
}
