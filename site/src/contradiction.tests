import test_tabs { css, open_tab }
import ./reading { plot }

with test_tabs

test "a clue that can't be true is shown as a chain, and changes no dates" {
  tab = open_tab("/")
  before = tab.texts(css(".nameplate .years"))
  tab.click("Trust clue 15")
  expect tab.is_focused(css("#contradiction"))
  expect tab.texts(css("#contradiction :is(.statement, .conclusion)")) == [
    "Station was built in 1866.",
    "So Station dates from 1866 or later.",
    "Weavers’ Chapel was built after Station.",
    "So Weavers’ Chapel dates from 1867 or later.",
    "Savings Bank was built after Weavers’ Chapel.",
    "So Savings Bank dates from 1868 or later.",
    "Savings Bank was built before 1858.",
    "But that has it standing by 1857, which is 11 years too soon.",
  ]
  expect tab.has_text(css("#shortfall"), "miss by 11 years")
  expect tab.has_text(css("#shortfall"), "leave out clue 15")
  expect tab.texts(css(".nameplate .years")) == before
}

test "the chain is strung across the picture, where the link that's inspected stands out" {
  tab = open_tab("/")
  tab.click("Trust clue 15")
  tab.click(each("Street", "Sort by age"))
  expect tab.texts(css(".bead.tangled")) == ["6", "7", "8", "15"]
  tab.hover(css("#contradiction li:nth-child(2)"))
  expect tab.texts(css(".bead.inspected")) == ["15"]
}

test "setting aside another link lets the disputed clue count" {
  tab = open_tab("/")
  tab.click("Trust clue 15")
  tab.click("Set clue 8 aside")
  expect tab.count(css("#contradiction")) == 0
  expect plot(tab, 9) == "Station, 1819–1846, certainly standing"
}
