import test_tabs { BrowserTab, css, open_tab }
import ./clues { Clue, Delay }
import ./opening { tab_with }
import ./reading { plot, ranges }
import ./sample
import ./steps { choose_from_menu }

with test_tabs

test "a clue that can't be true is shown as a chain, and changes no dates" {
  tab = open_tab("/")
  before = ranges(tab)
  tab.click("Trust clue 15")
  expect tab.is_focused(css("#contradiction"))
  expect tab.texts(css("#contradiction :is(.statement, .conclusion)")) == [
    "Station was built in 1866.",
    "So Station dates from 1866 or later.",
    "Weavers’ Chapel was built after Station.",
    "So Weavers’ Chapel dates from 1867 or later.",
    "Savings Bank was built after Weavers’ Chapel.",
    "So Savings Bank dates from 1868 or later.",
    "Savings Bank was built before 1858.",
    "But that has it standing by 1857, which is 11 years too soon.",
  ]
  expect tab.has_text(css("#shortfall"), "miss by 11 years")
  expect tab.has_text(css("#shortfall"), "leave out clue 15")
  expect ranges(tab) == before
}

test "the chain is strung across the picture, where the link that's inspected stands out" {
  tab = open_tab("/")
  tab.click("Trust clue 15")
  tab.click(each("Street", "Sort by age"))
  expect tab.texts(css(".bead.tangled")) == ["6", "7", "8", "15"]
  tab.hover(css("#contradiction li:nth-child(2)"))
  expect tab.texts(css(".bead.inspected")) == ["15"]
}

test "setting aside another link lets the disputed clue count" {
  tab = open_tab("/")
  tab.click("Trust clue 15")
  tab.click("Set clue 8 aside")
  expect tab.count(css("#contradiction")) == 0
  expect plot(tab, 9) == "Station, 1819–1846, certainly standing"
}

// Clues 15, 16 and 17 are in dispute, over three chains that have no clue in common.
fn tab_with_three_disputes() -> BrowserTab {
  var town = sample.copperwick()
  town.put_clue(Clue { ..town.clues[14], is_set_aside: false })
  town.put_clue(Clue { id: 16, subject: 2, fact: :after_year(1804) })
  town.put_clue(Clue { id: 17, subject: 1, fact: :after(4, Delay {}) })
  tab_with(town)
}

test "each way to ask why a clue is in dispute opens that clue's own chain" {
  set_time_limit(2m)
  tab = tab_with_three_disputes()
  is_from_list = each(true, false)
  for (clue, chain) in [(16, "16 1"), (17, "3 17"), (15, "8 15 6 7")] {
    tab.click(if is_from_list { "Clue {clue} is in dispute. See why" } else { "Clue {clue}" })
    expect tab.is_focused(css("#contradiction"))
    expect tab.has_text(css("#shortfall"), "leave out clue {clue}.")
    expect tab.texts(css("#contradiction [aria-pressed=true]")) == ["Clue {clue}"]
    expect tab.texts(css("#contradiction li:has(.badge) .number-bead")) == ["{clue}"]
    links = tab.texts(css("#contradiction .number-bead"))
    expect links.join(" ") == chain

    // The scroll can leave the pointer on a link, which would then count as inspected.
    tab.hover(css("#shortfall"))
    expect tab.texts(css(".bead.tangled")).sorted() == links.sorted()
    expect tab.texts(css(".is-tangled .number-bead")).sorted() == links.sorted()
  }
}

test "just the disputed clues are marked, and a chain is on show until the last is mended" {
  set_time_limit(2m)
  tab = tab_with_three_disputes()
  marked = css("li:has(.disputed) .number-bead")
  expect tab.texts(marked) == ["17", "16", "15"]
  tab.click("Clue 17")
  tab.click("Set clue 17 aside")
  expect tab.texts(marked) == ["16", "15"] and tab.has_text(css("#shortfall"), "clue 15.")
  tab.click("Set clue 15 aside")
  expect tab.texts(marked) == ["16"] and tab.has_text(css("#shortfall"), "clue 16.")
  tab.click("Set clue 1 aside")
  expect tab.count(marked) == 0 and tab.count(css("#contradiction")) == 0
}

// Just these buildings are marked, in each place that has their dates. They're in the street's
// order.
fn expect_marks(tab: BrowserTab, names: [Text]) {
  expect tab.texts(css("tr:has(.badge) .row-link")) == names
  expect tab.texts(css("tbody .badge")) == List<Text>.filled(names.size, "Disputed")
  for (view, sign) in [("Sort by age", ".caption"), ("Street", ".nameplate")] {
    tab.click(view)
    signs = tab.texts(css("{sign}:has(.dispute-tag)"))
    expect signs.size == names.size
    expect names.all(name => signs.any(it => it.contains(name) and it.contains("Disputed")))
    expect tab.count(css(".plot[aria-label*=', disputed,']")) == names.size
  }
}

test "the buildings that a disputed clue names are marked, for as long as the dispute lasts" {
  set_time_limit(3m)
  tab = open_tab("/")
  tab.set_reduced_motion(true)
  tab.click("Trust clue 15")
  expect_marks(tab, ["Weavers’ Chapel", "Station"])
  tab.type("Year shown", "1847")
  expect plot(tab, 5) == "Weavers’ Chapel, 1822–1847, disputed, certainly standing"
  expect plot(tab, 9) == "Station, 1866, disputed, not yet built"
  tab.click("Weavers’ Chapel")
  expect tab.has_text(css(".key"), "dates from 1822–1847, but that’s disputed.")

  // Either the clue is set aside, or it comes into force.
  tab.click(each("Trust clue 15", "Trust clue 8"))
  expect_marks(tab, [])
  expect not tab.has_text(css(".key"), "disputed")
}

test "a period that puts a clue in dispute marks just that clue's building, until it's undone" {
  set_time_limit(2m)
  tab = open_tab("/")
  tab.set_reduced_motion(true)
  choose_from_menu(tab, "Name and period…")
  tab.type("Everything was standing by", "1860")
  tab.click("Save")
  expect tab.texts(css("li:has(.disputed) .number-bead")) == ["8"]
  expect tab.texts(css("#nameplate-9 .years")) == ["1819–1850"]
  expect_marks(tab, ["Station"])
  tab.click("Undo")
  expect_marks(tab, [])
}

test "every dispute marks its buildings, and not just the one whose chain is on show" {
  set_time_limit(2m)
  expect_marks(tab_with_three_disputes(), [
    "Harker’s Mill", "Ferry Cottage", "Heron Inn", "Weavers’ Chapel", "Station",
  ])
}
