import json
import test_tabs { BrowserTab, css, open_blank_tab, open_tab }
import ./clue_draft { Topic }
import ./clues { Clue, Period }
import ./opening { open_download, tab_with }
import ./reading { is_inside, plot, ranges }
import ./sample
import ./steps { choose_from_menu, fill_built }
import ./town { Building, Town }
import ./towns { copperwick_ranges, copperwick_without_inn }

with test_tabs

test "a new clue starts out as one about when a building was built" {
  tab = open_tab("/")
  tab.click("Add a clue")
  expect tab.value("Kind of clue") == "built" and tab.value("was built") == "after"
}

test "the form forecasts what a clue will do, and saving does just that" {
  tab = open_tab("/")
  fill_built(tab, "Savings Bank", "before a year")
  tab.type("Year", "1840")
  expect tab.texts(css(".forecast p")) == [
    "Savings Bank was built before 1840.",
    "Weavers’ Chapel: 1822–1847 → 1822–1838",
    "Savings Bank: 1823–1857 → 1823–1839",
  ]
  expect plot(tab, 5) == "Weavers’ Chapel, 1822–1847, certainly standing"
  tab.click("Save")
  expect plot(tab, 5) == "Weavers’ Chapel, 1822–1838, certainly standing"
}

test "an edit that puts a clue in dispute says which dates it will unsettle" {
  tab = open_tab("/")
  tab.click("Edit clue 8")
  tab.type("Year", "1966")
  expect tab.texts(css(".forecast p")) == [
    "Station was built in 1966.",
    "That contradicts what’s known. Save it to see the chain.",
    "Alhambra: 1866–1890 → 1835–1890",
    "Town Hall: 1858–1874 → 1827–1882",
    "Doctor’s House: 1826–1873 → 1826–1881",
    "Station: 1866 → 1819–1890",
    "Observatory: 1876–1900 → 1845–1900",
  ]
  tab.click("Save")
  expect tab.is_visible("The dates of 5 buildings widened.")
  expect tab.is_focused(css("#contradiction"))
}

// Clue 15 is in dispute with 7 and 8, so a change to either can also let it count.
test "whatever saving a clue does, the forecast lists just the ranges that then change" {
  set_time_limit(3m)
  (button, year) = each(
    ("Add a clue", "1850"),
    ("Add a clue", "1950"),
    ("Edit clue 1", "1700"),
    ("Edit clue 7", "1850"),
    ("Edit clue 7", "1890"),
    ("Edit clue 8", "1840"),
    ("Edit clue 8", "1867"),
  )
  var town = sample.copperwick()
  town.put_clue(Clue { ..town.clues[14], is_set_aside: false })
  tab = tab_with(town)
  before = ranges(tab)
  if button == "Add a clue" {
    fill_built(tab, "Savings Bank", "after a year")
  } else {
    tab.click(button)
  }

  tab.type("Year", year)
  forecast = tab.texts(css(".forecast p")).filter(line => line.contains("→"))
  tab.click("Save")

  after = ranges(tab)
  var changes = List<Text>()
  for at, building in town.buildings {
    if before[at] != after[at] { changes.push("{building.name}: {before[at]} → {after[at]}") }
  }

  expect forecast == changes
  expect tab.count(css(".toast")) == if changes.is_empty() { 0 } else { 1 }
}

test "a half-filled clue isn't saved, and Escape abandons it" {
  tab = open_tab("/")
  fill_built(tab, "Station", "after another building")
  tab.click("Save")
  expect tab.is_visible("Choose the other building.")
  tab.press("escape")
  expect tab.count(css("dialog")) == 0 and tab.is_disabled("Undo")
}

test "clues that go round in a circle are a contradiction, whatever the years" {
  tab = open_tab("/")
  fill_built(tab, "Savings Bank", "after another building")
  tab.type("The other building", "Town Hall")
  expect tab.is_visible("That contradicts what’s known. Save it to see the chain.")
  tab.click("Save")
  expect tab.is_focused(css("#contradiction"))
  expect tab.texts(css("#contradiction .conclusion")) == [
    "So Doctor’s House came at least 3 years after Savings Bank.",
    "So Town Hall came at least 4 years after Savings Bank.",
    "But then Savings Bank came at least 5 years after itself.",
  ]
}

test "each of two contradictions can be inspected, and mended from its chain" {
  tab = open_tab("/")
  fill_built(tab, "Ferry Cottage", "in a known year")
  tab.type("Year", "1805")
  tab.click("Save")
  tab.click("Trust clue 15")
  expect tab.has_text(css("#shortfall"), "miss by 11 years")
  tab.click("Clue 16")
  expect tab.has_text(css("#shortfall"), "miss by 5 years")
  tab.click("Change clue 1")
  expect tab.value("Year") == "1801"
  tab.type("Year", "1810")
  tab.click("Save")
  expect plot(tab, 2) == "Ferry Cottage, 1805, certainly standing"
  tab.click("Edit clue 15")
  tab.click("Delete")
  expect tab.count(css("#contradiction")) == 0 and tab.count(css("#clue-15")) == 0
}

test "a clue can't be saved about a building that another tab has just deleted" {
  (first, second) = (open_tab("/"), open_tab("/"))
  fill_built(first, "Station", "after a year")
  first.type("Year", "1800")
  second.click("Station")
  second.click("Edit Station")
  second.click("Delete")
  first.click("Save")
  expect first.is_visible("Choose the building that it’s about.")
}

test "a form closes for good when another tab deletes its clue" {
  (first, second) = (open_tab("/"), open_tab("/"))
  first.click("Edit clue 15")
  second.click("Edit clue 15")
  second.click("Delete")
  expect first.count(css("dialog")) == 0
  second.click("Undo")
  expect first.count(css("#clue-15")) == 1 and first.count(css("dialog")) == 0
}

test "a clue that's set aside stays so when it's edited" {
  tab = open_tab("/")
  tab.click("Edit clue 14")
  tab.type("By at least (years)", "30")
  tab.type("How do you know?", "A second sermon")
  expect tab.is_visible("It’s set aside, so it has no say in the dates.")
  tab.click("Save")
  expect tab.texts(css("#clue-14 .source")) == ["A second sermon"]
  expect not tab.is_checked("Trust clue 14")
}

test "a new clue replaces no other, even when the clues are out of their numbers' order" {
  tab = open_tab("/")
  tab.click("Trust clue 7")
  tab.click("Trust clue 7")
  fill_built(tab, "Ferry Cottage", "after a year")
  tab.type("Year", "1792")
  tab.click("Save")
  expect tab.texts(css("#clue-16 .statement")) == ["Ferry Cottage was built after 1792."]
  expect ranges(tab) == copperwick_ranges(except: [(2, "1793–1800")])
}

test "two tabs that are each adding a clue keep both" {
  set_time_limit(2m)
  (first, second) = (open_tab("/"), open_tab("/"))
  fill_built(first, "Ferry Cottage", "after a year")
  first.type("Year", "1792")
  fill_built(second, "Ferry Cottage", "before a year")
  second.type("Year", "1797")
  first.click("Save")
  second.click("Save")
  for tab in [first, second] {
    expect plot(tab, 2) == "Ferry Cottage, 1793–1796, certainly standing"
  }
}

test "a new clue's buildings go back to “Choose…” when another tab opens a different town" {
  tab = open_tab("/")
  fill_built(tab, "Savings Bank", "after another building")
  tab.type("The other building", "Station")
  tab.type("How do you know?", "A deed")
  var other = Town("Elsewhere", sample.copperwick().period)
  for id in 1..=10 {
    other.put_building(Building { id, name: "Other {id}", kind: :house })
  }

  tab.store(:unsent, "town", json.encode(other))
  expect tab.value("This building") == "" and tab.value("The other building") == ""
  expect tab.value("How do you know?") == "A deed"
  tab.click("Save")
  expect tab.stored(:unsent, "town") == json.encode(other)
}

test "a new clue keeps its buildings when another tab only ticks a clue" {
  (first, second) = (open_tab("/"), open_tab("/"))
  fill_built(first, "Savings Bank", "after another building")
  first.type("The other building", "Station")
  second.click("Trust clue 14")
  first.click("Save")
  expect second.texts(css("#clue-16 .statement")) == ["Savings Bank was built after Station."]
}

test "a clue can allow the same year, and still does after a reload and in a file" {
  set_time_limit(2m)
  tab = open_tab("/")
  tab.click("Edit clue 6")
  expect tab.is_visible("If it may have been in the same year, make “By at least” 0.")
  tab.type("By at least (years)", "0")
  tab.click("Save")
  choose_from_menu(tab, "Download this town")
  from_file = open_download(tab)
  reloaded = open_tab("/")
  reloaded.reload()
  for it in [tab, reloaded, from_file] {
    expect it.texts(css("#clue-6 .statement"))
      == ["Savings Bank was built in the same year as Weavers’ Chapel, or later."]
    expect ranges(it) == copperwick_ranges(except: [(6, "1822–1857"), (8, "1825–1873")])
  }
}

test "two clues that allow the same year can point at each other, unless one is left blank" {
  set_time_limit(2m)
  var town = Town("Newtown", Period { first: 1750, last: 1950 })
  town.put_building(Building { id: 1, name: "Bank", kind: :bank })
  town.put_building(Building { id: 2, name: "Chapel", kind: :chapel })
  town.put_clue(Clue { id: 1, subject: 1, fact: :during(Period { first: 1850, last: 1850 }) })
  tab = tab_with(town)
  add_no_later_than(tab, "Chapel", "Bank")
  expect tab.texts(css("#clue-2 .statement"))
    == ["Chapel was built in the same year as Bank, or earlier."]
  tab.type("Year shown", "1849")
  expect plot(tab, 2) == "Chapel, 1750–1850, perhaps standing"
  tab.type("Year shown", "1850")
  expect plot(tab, 2) == "Chapel, 1750–1850, certainly standing"

  add_no_later_than(tab, "Bank", "Chapel")
  expect tab.count(css("#contradiction")) == 0
  expect plot(tab, 2) == "Chapel, 1850, certainly standing"

  tab.click("Edit clue 3")
  tab.type("By at least (years)", "-1")
  tab.click("Save")
  expect tab.has_text(css("dialog .danger"), "Enter a whole number of years")
  tab.type("By at least (years)", "")
  tab.click("Save")
  expect tab.has_text(css("#shortfall"), "miss by 1 year. ")
  expect tab.has_text(css("#shortfall"), "leave out clue 3.")
  expect tab.texts(css("#nameplate-2 .years")) == ["1750–1850"]
}

fn add_no_later_than(tab: BrowserTab, building: Str, other: Str) {
  fill_built(tab, building, "before another building")
  tab.type("The other building", other)
  tab.type("By at least (years)", "0")
  tab.click("Save")
}

test "on a phone, Save and Cancel are in view for every kind of clue, and cover no field" {
  set_time_limit(3m)
  tab = open_blank_tab()
  if each(false, true) { tab.add_touch_screen() }
  tab.visit("/")
  tab.store(:unsent, "town", json.encode(copperwick_without_inn()))
  tab.resize(390, 800)
  tab.set_reduced_motion(true)
  (dialog, fields) = (css("dialog"), css("dialog .fields"))
  for topic in Topic.all {
    tab.click("Add a clue")
    tab.type("Kind of clue", topic.label)
    tab.type("This building", "Heron Inn")
    frame = tab.bounding_box(dialog)
    expect frame.y >= 0.0 and frame.y + frame.height <= 800.0
    for button in ["Save", "Cancel"] { expect is_inside(tab.bounding_box(button), frame) }
    expect not tab.overflows_horizontally(dialog) and not tab.overflows_horizontally(fields)

    // The reason for not saving takes room from the fields.
    tab.click("Save")
    (reason, grown) = (tab.bounding_box(css("dialog .danger")), tab.bounding_box(dialog))
    expect is_inside(reason, grown) and is_inside(tab.bounding_box("Save"), grown)
    expect not tab.bounding_box(fields).overlaps(reason)
    tab.focus("Kind of clue")
    for _ in 1..tab.count(css("dialog :is(input, select)")) {
      tab.press("tab")
      reached = tab.bounding_box(css("dialog :focus"))
      expect is_inside(reached, tab.bounding_box(fields))
      expect not reached.overlaps(tab.bounding_box("Save"))
    }

    expect tab.is_focused("How do you know?")
    tab.click("Cancel")
  }
}
