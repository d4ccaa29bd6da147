import test_tabs { BrowserTab, css, open_tab }
import ./clues { Clue, Delay, Fact, Period }
import ./opening { tab_with }
import ./reading { messages, plot }
import ./steps { take_steps }
import ./town { Building, Kind, Town }
import ./towns { copperwick_without_inn }

with test_tabs

// Each of 60 buildings follows the three before it, which makes for very long chains.
fn large_town() -> Town {
  var town = Town("Longstreet", Period { first: 1600, last: 1900 })
  for id in 1..=60 {
    town.put_building(Building { id, name: "Number {id}", kind: Kind.all[id % Kind.all.size] })
    for earlier in max(1, id - 3)..id {
      fact = Fact.after(earlier, Delay { least: 2 })
      town.put_clue(Clue { id: town.new_clue_id(), subject: id, fact })
    }
  }

  town
}

test "a large town can be worked on" {
  set_time_limit(2m)
  tab = tab_with(large_town())
  expect plot(tab, 60) == "Number 60, 1718–1900, perhaps standing"
  tab.type("Year shown", "1800")
  expect tab.count(css(".plot .is-solid")) == 10
  tab.click("Sort by age")
  expect tab.count(css(".thread")) == 174
  tab.type("Year shown", "1802")
  expect tab.count(css(".plot .is-solid")) == 11
  tab.click("Trust clue 1")
  expect plot(tab, 60) == "Number 60, 1716–1900, perhaps standing"
}

test "clicking and typing at random breaks nothing" {
  set_time_limit(3m)
  tab = if each(false, true) { tab_with(copperwick_without_inn()) } else { open_tab("/") }
  tab.click("Trust clue 15")
  tab.run_random_steps(80)
}

test "nothing but the street has to be scrolled sideways" {
  set_time_limit(2m)
  tab = if each(false, true) { tab_with(copperwick_without_inn()) } else { open_tab("/") }
  tab.click("Trust clue 15")
  for width in [360, 768, 1150, 1280] {
    tab.resize(width, 800)
    expect not tab.overflows_horizontally(css("html"))
    expect not tab.overflows_horizontally(css("div:has(> table)"))
  }
}

// Each building's range, by its name.
fn shown_ranges(tab: BrowserTab) -> Map<Text, Text> {
  cells = tab.texts(css("tbody :is(.row-link, b)"))
  Map.of(cells.chunks(2).list(), row => (copy row[0], copy row[1]))
}

test "whatever is edited, the page speaks of moved dates just when some have moved" {
  set_time_limit(5m)
  steps = each(
    "Trust clue 1",
    "Edit clue 7; Year=1840; Save",
    "Edit clue 8; Delete",
    "Add a building; Name=School; Save",
    "Station; Edit Station; Name=Halt; Save",
    "Station; Edit Station; No longer standing; Save",
    "Station; Edit Station; Delete",
    "Harker’s Mill; Edit Harker’s Mill; Delete",
    "Ferry Cottage; Edit Ferry Cottage; Delete",
    "Copperwick 1790–1900; Name and period…; Everything was standing by=1950; Save",
    "Copperwick 1790–1900; Name and period…; Nothing was built before=1795; Save",
  )
  tab = open_tab("/")
  tab.set_reduced_motion(true)
  before = shown_ranges(tab)
  take_steps(tab, steps)
  moved = shown_ranges(tab).filter((name, now) => before.get(name) is some(was) and was != now)
  said = messages(tab).join(" ")
  match moved.keys() {
    [] => expect not said.contains("went from") and not said.contains("dates")
    [name] => expect said.contains("{name} went from {before[name]} to {moved[name]}.")
    else => expect said.contains("The dates of {moved.size} buildings")
  }
}
