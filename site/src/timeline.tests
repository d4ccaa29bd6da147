import test_tabs { BrowserTab, css }
import ./clues { Fact, Period }
import ./reading { tab_with }
import ./sample
import ./town { Town }
import ./towns { bank, town_with }

with test_tabs

// In this window, a year is 8 pixels wide and 1789 is at 36.
fn sorted_example() -> BrowserTab { sorted(sample.copperwick()) }

fn sorted(town: Town) -> BrowserTab {
  tab = tab_with(town)
  tab.resize(1200, 900)
  tab.click("Sort by age")
  tab
}

test "sorting by age puts the oldest first, and the street comes back" {
  tab = sorted_example()
  expect tab.texts(css(".caption .name")) == [
    "Ferry Cottage", "Harker’s Mill", "Heron Inn", "Weavers’ Chapel", "Savings Bank",
    "Doctor’s House", "Town Hall", "Station", "Alhambra", "Observatory",
  ]
  tab.click("Street")
  expect tab.count(css(".caption")) == 0 and tab.count(css(".nameplate")) == 10
}

test "a bar covers its building's range" {
  tab = sorted_example()
  expect tab.attribute(css("#bar-6"), "x1") == "308"                // 1823
  expect tab.attribute(css("#bar-6"), "x2") == "580"                // 1857
  expect tab.count(css(".green[cx='820'] + #bar-6.is-solid")) == 1  // 1887
  expect tab.texts(css(".caption .years"))[4] == "1823–1857"
  expect (tab.attribute(css("#plot-6"), "style") else "").contains("translate(444px, 290px)")
  expect tab.attribute(css(".now"), "d") == "M668 0V616"  // 1868
}

test "each clue in force is strung from its building to the other, or to its year" {
  tab = sorted_example()
  expect tab.count(css(".thread")) == 13
  expect tab.attribute(css("#thread-2 path"), "d") == "M108 116Q164 154 220 116"
  expect tab.attribute(css("#thread-6 path"), "d") == "M444 290Q330 277 400 232"
  expect tab.attribute(css("#thread-7 path"), "d") == "M444 290Q516 328 588 290"
}

test "three sources for one year each have a bead that can be pointed at" {
  year = Fact.during(Period { first: 1866, last: 1866 })
  tab = sorted(town_with([(bank, year), (bank, year), (bank, year)]))
  [a, b, c] = tab.bounding_boxes(css(".bead circle")) else panic("there should be three beads")
  for (one, other) in [(a, b), (a, c), (b, c)] {
    expect (one.x - other.x).hypot(one.y - other.y) >= one.width
  }

  // The two that have left their threads are tied to them.
  expect tab.count(css(".thread line")) == 2
}

test "a disputed clue's bead is in the picture, even if its year is off the timeline" {
  tab = sorted(town_with([(bank, :during(Period { first: 1686, last: 1686 }))]))
  expect tab.bounding_box(css(".bead.tangled circle")).x >= 0.0
}

test "the slider, which sticks to the bottom of the window, never covers what Tab has reached" {
  set_time_limit(2m)
  tab = sorted_example()
  tab.resize(1200, each(500, 600, 700))
  tab.focus(css("#plot-1"))

  // There are nine more buildings, and then 13 beads.
  for _ in 0..22 {
    tab.press("tab")
    reached = tab.bounding_box(css("#scene :focus"))
    expect reached.y + reached.height <= tab.bounding_box(css(".scrubber")).y + 1.0
  }
}

test "using the slider doesn't scroll the timeline away" {
  tab = sorted_example()
  tab.resize(1200, 600)
  top = tab.bounding_box(css("#scene")).y
  tab.type("Year shown", "1850")
  expect tab.bounding_box(css("#scene")).y == top
}
