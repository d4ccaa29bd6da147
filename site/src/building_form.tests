import test_tabs { css, open_tab }
import ./opening { tab_with }
import ./reading { plot }
import ./sample
import ./towns { town_with_largest_ids }

with test_tabs

test "a new building is a ghost that could date from any year, and looks as its name suggests" {
  tab = open_tab("/")
  tab.click("Add a building")
  tab.type("Name", "  Ragged School ")
  tab.click("Save")
  expect plot(tab, 11) == "Ragged School, 1790–1900, perhaps standing"
  expect tab.count(css("#building-11 .school.is-ghost")) == 1
}

test "a blank name and a repeated one are refused, and Cancel forgets them" {
  tab = open_tab("/")
  tab.click("Add a building")
  tab.click("Save")
  expect tab.is_visible("Give the building a name.")
  tab.type("Name", "town hall ")
  tab.click("Save")
  expect tab.has_text(css("dialog"), "Another building has that name")
  tab.click("Cancel")
  tab.click("Add a building")
  expect tab.value("Name") == "" and tab.count(css(".plot")) == 10
}

test "a building that's renamed keeps its look and its clues" {
  tab = open_tab("/")
  tab.click("Savings Bank")
  tab.click("Edit Savings Bank")
  tab.type("Name", "Counting House")
  tab.click("Save")
  expect tab.texts(css("#clue-7 .statement")) == ["Counting House was built before 1858."]
  expect tab.count(css("#building-6 .bank")) == 1
}

test "deleting a building takes its clues and their contradiction, and Undo brings them back" {
  tab = open_tab("/")
  tab.click("Trust clue 15")
  tab.click("Station")
  tab.click("Edit Station")
  tab.click("Delete")
  expect tab.is_visible("Deleted Station and its 3 clues. You can undo that.")
  expect tab.count(css(".plot")) == 9 and tab.count(css("#contradiction")) == 0
  tab.click("Undo")
  expect tab.count(css(".plot")) == 10 and tab.count(css("#contradiction")) == 1
}

test "a look that has been picked isn't changed by the name" {
  tab = open_tab("/")
  tab.click("Add a building")
  tab.click(css(".kinds label:first-child input"))
  tab.type("Name", "Old Bank")
  tab.click("Save")
  expect tab.count(css("#building-11 .cottage")) == 1
}

test "a building and a clue can be added to a town that has the largest ids there are" {
  tab = tab_with(town_with_largest_ids())
  tab.click("Add a building")
  tab.type("Name", "School")
  tab.click("Save")
  tab.click("Add a clue")
  tab.type("The other building", "Mill")
  tab.click("Save")
  expect plot(tab, 4) == "School, 1852–1900, perhaps standing"
  expect plot(tab, Int.max_value()) == "Mill, 1851–1899, perhaps standing"
  expect tab.count(css(".plot")) == 5
}

test "a new building replaces no other, even after one is deleted and the last one is moved" {
  var town = sample.copperwick()
  town.remove_building(2)
  town.move_building(8, 0)
  tab = tab_with(town)
  tab.click("Add a building")
  tab.type("Name", "School")
  tab.click("Save")
  expect tab.texts(css(".row-link")) == town.buildings.map(it => it.name) + ["School"]
}

test "deleting a building says which dates moved" {
  tab = open_tab("/")
  tab.click("Heron Inn")
  tab.click("Edit Heron Inn")
  tab.click("Delete")
  expect tab.is_visible("Deleted Heron Inn and its 2 clues. You can undo that.")
  expect tab.is_visible("Weavers’ Chapel went from 1822–1847 to 1822–1856.")
}
