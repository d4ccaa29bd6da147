import test_tabs { BrowserTab, css, open_tab, wait }
import ./clues { Clue, Delay, Fact, Period }
import ./opening { tab_with }
import ./reading { messages, plot, ranges }
import ./steps { add_building, choose_from_menu, fill_built, take_steps }
import ./town { Building, Kind, Town }
import ./towns { copperwick_without_inn }

with test_tabs

// README.md walks a newcomer through these steps, so keep the two alike.
test "Millbrook, from an empty street to a contradiction and a download" {
  set_time_limit(3m)
  tab = open_tab("/")
  choose_from_menu(tab, "Start your own town…")
  tab.type("Name of the town", "Millbrook")
  take_steps(tab, "Nothing was built before=1800; Everything was standing by=1900; Save")
  for name in ["Chapel", "Bank"] { add_building(tab, name) }
  fill_built(tab, "Chapel", "between two years")
  take_steps(tab, "Earliest year=1820; Latest year=1860; Save")
  fill_built(tab, "Bank", "after another building")
  take_steps(tab, "The other building=Chapel; Save")
  fill_built(tab, "Bank", "before a year")
  take_steps(tab, "Year=1850; Save")
  expect tab.texts(css("tbody td"))
    == ["Chapel", "1820–1848", "1850–1878", "Bank", "1821–1849", "1851–1879"]
  tab.type("Year shown", "1848")
  expect tab.texts(css(".tally li"))[..2] == ["1 certainly standing", "1 perhaps standing"]
  tab.type("Year shown", "1849")
  expect tab.texts(css(".tally li"))[..2] == ["2 certainly standing", "0 perhaps standing"]

  fill_built(tab, "Bank", "in a known year")
  take_steps(tab, "Year=1815; Save")
  expect tab.texts(css("#contradiction .number-bead")) == ["1", "2", "4"]
  expect tab.has_text(css("#shortfall"), "miss by 6 years")
  expect ranges(tab) == ["1820–1848", "1821–1849"]
  expect tab.texts(css("tr:has(.badge) .row-link")) == ["Bank"]
  choose_from_menu(tab, "Download this town")
  expect tab.downloads().map(it => it.name) == ["Millbrook.json"]
}

// Each of 60 buildings follows the three before it, which makes for very long chains.
fn large_town() -> Town {
  var town = Town("Longstreet", Period { first: 1600, last: 1900 })
  for id in 1..=60 {
    town.put_building(Building { id, name: "Number {id}", kind: Kind.all[id % Kind.all.size] })
    for earlier in max(1, id - 3)..id {
      fact = Fact.after(earlier, Delay { least: 2 })
      town.put_clue(Clue { id: town.new_clue_id(), subject: id, fact })
    }
  }

  town
}

test "a large town can be worked on" {
  set_time_limit(2m)
  tab = tab_with(large_town())
  expect plot(tab, 60) == "Number 60, 1718–1900, perhaps standing"
  tab.type("Year shown", "1800")
  expect tab.count(css(".plot .is-solid")) == 10
  tab.click("Sort by age")
  expect tab.count(css(".thread")) == 174
  tab.type("Year shown", "1802")
  expect tab.count(css(".plot .is-solid")) == 11
  tab.click("Trust clue 1")
  expect plot(tab, 60) == "Number 60, 1716–1900, perhaps standing"
}

test "clicking and typing at random breaks nothing" {
  set_time_limit(3m)
  tab = if each(false, true) { tab_with(copperwick_without_inn()) } else { open_tab("/") }
  tab.click("Trust clue 15")
  tab.run_random_steps(80)
}

test "nothing but the street has to be scrolled sideways" {
  set_time_limit(2m)
  tab = if each(false, true) { tab_with(copperwick_without_inn()) } else { open_tab("/") }
  tab.click("Trust clue 15")
  for width in [360, 768, 1150, 1280] {
    tab.resize(width, 800)
    expect not tab.overflows_horizontally(css("html"))
    expect not tab.overflows_horizontally(css("div:has(> table)"))
  }
}

// Each building's range, by its name.
fn shown_ranges(tab: BrowserTab) -> Map<Text, Text> {
  cells = tab.texts(css("tbody :is(.row-link, b)"))
  Map.of(cells.chunks(2).list(), row => (copy row[0], copy row[1]))
}

test "whatever is edited, the page speaks of moved dates just when some have moved" {
  set_time_limit(5m)
  steps = each(
    "Trust clue 1",
    "Edit clue 7; Year=1840; Save",
    "Edit clue 8; Delete",
    "Add a building; Name=School; Save",
    "Station; Edit Station; Name=Halt; Save",
    "Station; Edit Station; No longer standing; Save",
    "Station; Edit Station; Delete",
    "Harker’s Mill; Edit Harker’s Mill; Delete",
    "Ferry Cottage; Edit Ferry Cottage; Delete",
    "Copperwick 1790–1900; Name and period…; Everything was standing by=1950; Save",
    "Copperwick 1790–1900; Name and period…; Nothing was built before=1795; Save",
  )
  tab = open_tab("/")
  tab.set_reduced_motion(true)
  before = shown_ranges(tab)
  take_steps(tab, steps)
  moved = shown_ranges(tab).filter((name, now) => before.get(name) is some(was) and was != now)
  said = messages(tab).join(" ")
  match moved.keys() {
    [] => expect not said.contains("went from") and not said.contains("dates")
    [name] => expect said.contains("{name} went from {before[name]} to {moved[name]}.")
    else => expect said.contains("The dates of {moved.size} buildings")
  }
}

test "a clue's change always speaks of the dates, and a building's only if some moved" {
  set_time_limit(3m)
  tab = open_tab("/")
  for (steps, said) in [
    ("Edit clue 15; Delete", "Deleted clue 15. No dates changed."),
    ("Edit clue 1; Delete", "Deleted clue 1. Ferry Cottage went from 1790–1800 to 1790–1900."),
    ("Add a building; Name=Forge; Save", ""),
    ("Edit Forge; Delete", "Deleted Forge. You can undo that."),
    ("Edit clue 2; How do you know?=A map; Save", "No dates changed."),
  ] {
    take_steps(tab, steps)
    expect messages(tab).join(" | ") == said

    // A message stays for as long as the pointer rests on it.
    tab.hover(css("h1"))
    wait(6s)
  }
}
