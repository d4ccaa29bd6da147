import test_tabs { css, open_tab }
import ./clues { Clue }
import ./opening { tab_with }
import ./sample
import ./towns { copperwick_without_inn }

with test_tabs

test "the table has when each building went up and when its roof turned green" {
  tab = open_tab("/")
  expect tab.texts(css("tbody td"))[..3] == ["Harker’s Mill", "1798–1812", "1828–1842"]
  tab.click("Built")
  expect tab.texts(css(".row-link"))[..3] == ["Ferry Cottage", "Harker’s Mill", "Heron Inn"]
  expect tab.has_text(css("#vaguest"), "Doctor’s House, which could date from any of 48 years")
}

test "a building's dossier follows the clues to each end of its range" {
  tab = open_tab("/")
  tab.click("Alhambra")
  expect tab.texts(css("#verdict")) == ["1866–1890 · 25 possible years"]
  expect tab.texts(css("h4")).map(it => it.lower_ascii()) == ["not before 1866", "not after 1890"]
  expect tab.texts(css("#why-earliest .conclusion")) == [
    "So Station dates from 1866 or later.",
    "So Town Hall dates from 1858 or later.",
    "So Alhambra dates from 1866 or later.",
  ]
  expect tab.texts(css("#why-latest :is(.statement, .conclusion)")) == [
    "Everything here was standing by 1900.",
    "So Observatory was standing by 1900.",
    "Observatory was built at least 10 years after Alhambra.",
    "So Alhambra was standing by 1890.",
  ]
}

test "the clues that date the selected building light up on the timeline" {
  tab = open_tab("/")
  tab.click("Sort by age")
  tab.press_in(css("#plot-5"), "enter")
  expect tab.texts(css(".bead.lit")) == ["2", "3", "4", "5"]
  tab.click("Put this building away")
  expect tab.count(css(".bead.lit")) == 0
}

test "a click on a building selects it, but a drag that starts there doesn't" {
  tab = open_tab("/")
  tab.resize(1200, 900)
  tab.point_at(css("#plot-6"), 20, 100)
  tab.pointer_down()
  tab.point_at(css("#plot-6"), 60, 100)
  tab.pointer_up()
  expect tab.value("Year shown") == "1873" and tab.count(css("#verdict")) == 0
  tab.click(css("#plot-6"))
  expect tab.texts(css("#dossier h3")) == ["Savings Bank"]
  expect tab.has_text(css(".key"), "Savings Bank dates from 1823–1857.")
}

test "a disputed building's dossier says which clue its dates leave out, and opens that chain" {
  set_time_limit(2m)
  tab = open_tab("/")
  tab.click("Trust clue 15")

  // The bank is a link in the chain, but clue 15 doesn't name it.
  tab.click("Savings Bank")
  expect tab.count(css("#dossier .left-out")) == 0
  tab.click("Weavers’ Chapel")
  expect tab.texts(css("#dossier .left-out p")) == [
    "These dates leave out clue 15, which is in dispute.",
    "Weavers’ Chapel was built after Station.",
    "A family story that its stone came by train",
  ]
  tab.click("See the chain for clue 15")
  expect tab.is_focused(css("#contradiction"))
  expect tab.texts(css("#contradiction .left-out :is(.number-bead, .badge)"))
    == ["15", "Left out of the dates"]
  tab.click("Trust clue 15")
  expect tab.count(css(".left-out")) == 0
}

test "each of a building's disputed clues opens its own chain" {
  set_time_limit(2m)
  var town = sample.copperwick()
  town.put_clue(Clue { ..town.clues[14], is_set_aside: false })
  town.put_clue(Clue { id: 16, subject: 9, fact: :before_year(1860) })
  tab = tab_with(town)
  tab.click("Station")
  expect tab.texts(css("#dossier .left-out .number-bead")) == ["15", "16"]
  for clue in [16, 15] {
    tab.click("See the chain for clue {clue}")
    expect tab.texts(css("#contradiction .left-out .number-bead")) == ["{clue}"]
  }
}

test "a lost building's dossier has a chain for all four ends, and never calls it standing by a year" {
  set_time_limit(2m)
  tab = tab_with(copperwick_without_inn())
  tab.click("Heron Inn")
  expect tab.texts(css("#verdict, #verdict-fall"))
    == ["Built 1803–1827 · 25 possible years", "Came down 1850–1857 · 8 possible years"]
  expect tab.texts(css("h4")).map(it => it.lower_ascii()) == [
    "built no earlier than 1803",
    "built no later than 1827",
    "came down no earlier than 1850",
    "came down no later than 1857",
  ]
  expect tab.texts(css("#why-earliest .number-bead")) == ["2", "3"]
  expect tab.texts(css("#why-latest .conclusion"))
    == ["So Harker’s Mill was standing by 1812.", "So Heron Inn was built by 1827."]
  expect tab.texts(css("#why-fall-earliest :is(.statement, .conclusion)"))
    == ["Heron Inn was standing in 1850.", "So Heron Inn came down in 1850 or later."]
  expect tab.texts(css("#why-fall-latest :is(.number-bead, .conclusion)"))
    == ["7", "So Savings Bank was standing by 1857.", "17", "So Heron Inn was down by 1857."]
  expect tab.texts(css(".is-lit .number-bead")) == ["17", "16", "7", "3", "2"]
}

test "the table gives a lost building's green years only if it's certainly standing in the last" {
  set_time_limit(2m)
  (seen, green) = each((1856, "—"), (1857, "1833–1857"))
  var town = copperwick_without_inn()
  town.put_clue(Clue { id: 16, subject: 4, fact: :standing_in(seen) })
  tab = tab_with(town)
  expect tab.texts(css("tr:has(.fall) td:last-child")) == [green]
  expect tab.texts(css(".fall")) == ["came down {if seen == 1856 { "1856–1857" } else { "1857" }}"]
  tab.click("Roof green")
  expect tab.texts(css("tbody .green"))[..2] == ["1820–1830", "1828–1842"]
}
