import test_tabs { css, open_tab }

with test_tabs

test "the table has when each building went up and when its roof turned green" {
  tab = open_tab("/")
  expect tab.texts(css("tbody td"))[..3] == ["Harker’s Mill", "1798–1812", "1828–1842"]
  tab.click("Built")
  expect tab.texts(css(".row-link"))[..3] == ["Ferry Cottage", "Harker’s Mill", "Heron Inn"]
  expect tab.has_text(css("#vaguest"), "Doctor’s House, which could date from any of 48 years")
}

test "a building's dossier follows the clues to each end of its range" {
  tab = open_tab("/")
  tab.click("Alhambra")
  expect tab.texts(css("#verdict")) == ["1866–1890 · 25 possible years"]
  expect tab.texts(css("h4")).map(it => it.lower_ascii()) == ["not before 1866", "not after 1890"]
  expect tab.texts(css("#why-earliest .conclusion")) == [
    "So Station dates from 1866 or later.",
    "So Town Hall dates from 1858 or later.",
    "So Alhambra dates from 1866 or later.",
  ]
  expect tab.texts(css("#why-latest :is(.statement, .conclusion)")) == [
    "Everything here was standing by 1900.",
    "So Observatory was standing by 1900.",
    "Observatory was built at least 10 years after Alhambra.",
    "So Alhambra was standing by 1890.",
  ]
}

test "the clues that date the selected building light up on the timeline" {
  tab = open_tab("/")
  tab.click("Sort by age")
  tab.press_in(css("#plot-5"), "enter")
  expect tab.texts(css(".bead.lit")) == ["2", "3", "4", "5"]
  tab.click("Put this building away")
  expect tab.count(css(".bead.lit")) == 0
}

test "a click on a building selects it, but a drag that starts there doesn't" {
  tab = open_tab("/")
  tab.resize(1200, 900)
  tab.point_at(css("#plot-6"), 20, 100)
  tab.pointer_down()
  tab.point_at(css("#plot-6"), 60, 100)
  tab.pointer_up()
  expect tab.value("Year shown") == "1873" and tab.count(css("#verdict")) == 0
  tab.click(css("#plot-6"))
  expect tab.texts(css("#dossier h3")) == ["Savings Bank"]
  expect tab.has_text(css(".key"), "Savings Bank dates from 1823–1857.")
}
