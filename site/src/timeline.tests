import test_tabs { BrowserTab, css }
import ./clues { Clue, Delay, Fact, Period, fall_of }
import ./opening { tab_with }
import ./sample
import ./town { Town }
import ./towns { bank, copperwick_without_inn, town_with }

with test_tabs

// In this window, a year is 8 pixels wide and 1789 is at 36.
fn sorted_example() -> BrowserTab { sorted(sample.copperwick()) }

fn sorted(town: Town) -> BrowserTab {
  tab = tab_with(town)
  tab.resize(1200, 900)
  tab.click("Sort by age")
  tab
}

test "sorting by age puts the oldest first, and the street comes back" {
  tab = sorted_example()
  expect tab.texts(css(".caption .name")) == [
    "Ferry Cottage", "Harker’s Mill", "Heron Inn", "Weavers’ Chapel", "Savings Bank",
    "Doctor’s House", "Town Hall", "Station", "Alhambra", "Observatory",
  ]
  tab.click("Street")
  expect tab.count(css(".caption")) == 0 and tab.count(css(".nameplate")) == 10
}

test "a bar covers its building's range" {
  tab = sorted_example()
  expect tab.attribute(css("#bar-6"), "x1") == "308"                // 1823
  expect tab.attribute(css("#bar-6"), "x2") == "580"                // 1857
  expect tab.count(css(".green[cx='820'] + #bar-6.is-solid")) == 1  // 1887
  expect tab.texts(css(".caption .years"))[4] == "1823–1857"
  expect (tab.attribute(css("#plot-6"), "style") else "").contains("translate(444px, 290px)")
  expect tab.attribute(css(".now"), "d") == "M668 0V616"  // 1868
}

test "each clue in force is strung from its building to the other, or to its year" {
  tab = sorted_example()
  expect tab.count(css(".thread")) == 13
  expect tab.attribute(css("#thread-2 path"), "d") == "M108 116Q164 154 220 116"
  expect tab.attribute(css("#thread-6 path"), "d") == "M444 290Q330 277 400 232"
  expect tab.attribute(css("#thread-7 path"), "d") == "M444 290Q516 328 588 290"
}

test "three sources for one year each have a bead that can be pointed at" {
  year = Fact.during(Period { first: 1866, last: 1866 })
  tab = sorted(town_with([(bank, year), (bank, year), (bank, year)]))
  [a, b, c] = tab.bounding_boxes(css(".bead circle")) else panic("there should be three beads")
  for (one, other) in [(a, b), (a, c), (b, c)] {
    expect (one.x - other.x).hypot(one.y - other.y) >= one.width
  }

  // The two that have left their threads are tied to them.
  expect tab.count(css(".thread line")) == 2
}

test "a disputed clue's bead is in the picture, even if its year is off the timeline" {
  tab = sorted(town_with([(bank, :during(Period { first: 1686, last: 1686 }))]))
  expect tab.bounding_box(css(".bead.tangled circle")).x >= 0.0
}

test "the slider, which sticks to the bottom of the window, never covers what Tab has reached" {
  set_time_limit(2m)
  tab = sorted_example()
  tab.resize(1200, each(500, 600, 700))
  tab.focus(css("#plot-1"))

  // There are nine more buildings, and then 13 beads.
  for _ in 0..22 {
    tab.press("tab")
    reached = tab.bounding_box(css("#scene :focus"))
    expect reached.y + reached.height <= tab.bounding_box(css(".scrubber")).y + 1.0
  }
}

test "using the slider doesn't scroll the timeline away" {
  tab = sorted_example()
  tab.resize(1200, 600)
  top = tab.bounding_box(css("#scene")).y
  tab.type("Year shown", "1850")
  expect tab.bounding_box(css("#scene")).y == top
}

test "a lost building has a second bar, to which the clues about its fall are strung" {
  var town = copperwick_without_inn()
  town.put_clue(Clue { id: 18, subject: fall_of(4), fact: :after(4, Delay {}) })
  tab = sorted(town)
  expect tab.texts(css(".caption .name"))[2] == "Heron Inn"
  expect tab.texts(css("#caption-4 .years")) == ["built 1803–1827", "came down 1850–1857"]

  // It reaches 3 pixels beyond 1850 and 1857, so that a single year shows.
  expect tab.attribute(css("#fall-4"), "x") == "521"
    and tab.attribute(css("#fall-4"), "width") == "62"
  expect tab.count(css("#scene .fall")) == 1
  expect tab.attribute(css("#thread-16 path"), "d") == "M244 190Q384 228 524 190"
  expect (tab.attribute(css("#thread-17 path"), "d") else "").ends_with(" 552 205")
  expect tab.attribute(css("#thread-18 path"), "d") == "M552 205Q398 243 244 190"
}

test "a lost building has a green dot only if it's certainly standing then" {
  (seen, dots) = each((1856, 0), (1857, 1))
  var town = copperwick_without_inn()
  town.put_clue(Clue { id: 16, subject: 4, fact: :standing_in(seen) })
  tab = sorted(town)
  expect tab.count(css(".green[cx='580'] + #bar-4")) == dots
    and tab.count(css("#scene .green")) == 9 + dots
}

test "a thread that dates no building is faded, until its bead is pointed at or has the focus" {
  set_time_limit(2m)
  var town = sample.copperwick()
  town.put_clue(Clue { id: 16, subject: 2, fact: :before(10, Delay {}) })
  tab = sorted(town)
  expect tab.count(css(".thread")) == 14 and tab.count(css(".thread.faded")) == 1
  expect tab.count(css("#thread-16.faded")) == 1 and tab.texts(css(".bead.faded")) == ["16"]
  tab.hover(css(".bead", text: "16"))
  expect tab.count(css(".faded")) == 0
  tab.hover(css("#year"))
  expect tab.count(css("#thread-16.faded")) == 1
  tab.focus(css(".bead", text: "16"))
  expect tab.count(css(".faded")) == 0
  tab.focus("Year shown")
  expect tab.count(css("#thread-16.faded")) == 1
}

test "a thread isn't faded if it dates just a fall, or is in the contradiction on show" {
  set_time_limit(2m)
  var town = copperwick_without_inn()
  town.put_clue(Clue { id: 18, subject: 2, fact: :before(10, Delay {}) })
  town.put_clue(Clue { id: 19, subject: 2, fact: :after_year(1804) })
  town.put_clue(Clue { id: 20, subject: 10, fact: :before(2, Delay {}) })
  tab = sorted(town)

  // Clue 16 dates only the inn's fall, and clue 17 has left clue 6 with nothing to add.
  expect tab.texts(css(".bead.faded")) == ["6", "18"]
  tab.click("Clue 20")
  expect tab.texts(css(".bead.tangled")) == ["18", "20"] and tab.texts(css(".bead.faded")) == ["6"]
}

test "the thread of “was not standing” runs to its year, from the date that it narrows" {
  var town = copperwick_without_inn()
  town.put_clue(Clue { id: 18, subject: 4, fact: :not_standing_in(1800) })
  town.put_clue(Clue { id: 19, subject: fall_of(4), fact: :not_standing_in(1870) })
  tab = sorted(town)
  expect tab.attribute(css("#thread-18 path"), "d") == "M244 190Q184 228 124 190"
  expect tab.attribute(css("#thread-19 path"), "d") == "M552 205Q618 243 684 205"
}
