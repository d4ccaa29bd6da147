import test_tabs { css, open_tab }
import ./opening { tab_with }
import ./reading { dates, plot }
import ./towns { copperwick_without_inn }

with test_tabs

test "trusting a clue narrows the dates, and setting it aside widens them again" {
  tab = open_tab("/")
  tab.click("Trust clue 14")
  expect tab.is_visible("The dates of 3 buildings narrowed.")
  expect plot(tab, 5) == "Weavers’ Chapel, 1822–1832, certainly standing"
  expect plot(tab, 6) == "Savings Bank, 1847–1857, certainly standing"
  expect plot(tab, 8) == "Doctor’s House, 1850–1873, perhaps standing"
  tab.click("Trust clue 14")
  expect tab.is_visible("The dates of 3 buildings widened.")
  expect plot(tab, 6) == "Savings Bank, 1823–1857, certainly standing"
}

test "a change can be undone and redone, and outlasts a reload" {
  tab = open_tab("/")
  tab.click("Trust clue 1")
  expect tab.is_visible("Ferry Cottage went from 1790–1800 to 1790–1900.")
  tab.press("ctrl+z")
  expect tab.is_checked("Trust clue 1") and tab.is_disabled("Undo")
  tab.click("Redo")
  tab.reload()
  expect plot(tab, 2) == "Ferry Cottage, 1790–1900, perhaps standing"
}

test "two tabs share the town, and one can't undo the other's work" {
  (first, second) = (open_tab("/"), open_tab("/"))
  first.click("Trust clue 1")
  second.click("Trust clue 2")
  expect first.count(css(".aside")) == 4 and second.count(css(".aside")) == 4
  expect first.is_disabled("Undo")
}

const listed = "[aria-label=Clues] .number-bead"

test "the list can be narrowed to the clues that name the picked building, and says so" {
  tab = open_tab("/")
  expect tab.is_disabled("Only clues that name the picked building")
  tab.click("Savings Bank")
  expect tab.count(css(listed)) == 15 and not tab.has_text(css("body"), "Narrowed")
  tab.click("Only clues that name Savings Bank")
  expect tab.texts(css(listed)) == ["14", "10", "7", "6"]
  expect tab.has_text(css("body"), "Narrowed to Savings Bank: 4 of 15 clues.")
  tab.click("Only clues that name Savings Bank")
  expect tab.count(css(listed)) == 15
}

test "a narrowed list follows the pick, covers both dates, and ends when the building is put away" {
  set_time_limit(2m)
  tab = tab_with(copperwick_without_inn())
  tab.click("Ferry Cottage")
  tab.click("Only clues that name Ferry Cottage")
  expect tab.texts(css(listed)) == ["1"]
  tab.click("Heron Inn")
  expect tab.texts(css(listed)) == ["17", "16", "4", "3"]
  tab.click("Put this building away")
  expect tab.count(css(listed)) == 17
  tab.click("Heron Inn")
  expect tab.count(css(listed)) == 17
}

test "Undo goes back 200 changes, and no further" {
  set_time_limit(10m)
  tab = open_tab("/")
  tab.set_reduced_motion(true)
  for _ in 0..201 { tab.press_in("Trust clue 14", "space") }
  for _ in 0..199 { tab.press("ctrl+z") }
  expect not tab.is_disabled("Undo")
  tab.press("ctrl+z")
  expect tab.is_disabled("Undo") and tab.is_checked("Trust clue 14")
  expect dates(tab, 6) == "1847–1857"
  tab.press("ctrl+shift+z")
  expect dates(tab, 6) == "1823–1857"
}
