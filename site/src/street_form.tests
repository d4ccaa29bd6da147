import test_tabs { css, open_tab }
import ./reading { ranges }
import ./steps { choose_from_menu }

test "a building that's moved along the street keeps its dates" with test_tabs {
  tab = open_tab("/")
  choose_from_menu(tab, "Rearrange the street…")
  tab.press_in(css("dialog li:first-child button"), "space")
  for key in ["down", "down", "space"] { tab.press(key) }
  tab.click("Done")
  expect tab.texts(css(".row-link"))[..3] == ["Ferry Cottage", "Alhambra", "Harker’s Mill"]
  expect ranges(tab)[..3] == ["1790–1800", "1866–1890", "1798–1812"]
}
