import test_tabs { css, open_blank_tab, open_tab, wait }
import ./reading { ranges }
import ./towns { copperwick_ranges }

with test_tabs

test "the street shows the range of each of the example's buildings" {
  tab = open_tab("/")
  expect ranges(tab) == copperwick_ranges()
}

test "the bank is a ghost from its earliest year, and solid only from its latest" {
  tab = open_tab("/")
  for (year, state) in [(1822, "unbuilt"), (1823, "ghost"), (1856, "ghost"), (1857, "solid")] {
    tab.type("Year shown", "{year}")
    expect tab.count(css("#building-6 .bank.is-{state}")) == 1
  }

  expect tab.texts(css(".tally li"))
    == ["5 certainly standing", "1 perhaps standing", "4 not yet built"]
}

test "a roof is shaded between the least and the most that it can have weathered" {
  tab = open_tab("/")
  tab.type("Year shown", "1857")
  expect tab.attribute(css("#building-6 stop:first-child"), "stop-color") == "rgb(236 134 72)"
  expect tab.attribute(css("#building-6 stop:last-child"), "stop-color") == "rgb(92 200 168)"
  tab.type("Year shown", "1887")
  expect tab.attribute(css("#building-6 stop:first-child"), "stop-color") == "rgb(92 200 168)"
}

test "playing runs to the last year, and then starts again from the first" {
  tab = open_tab("/")
  tab.click("Play")
  wait(30s)
  expect tab.texts(css("#year")) == ["1930"]
  tab.click("Play")
  tab.click("Pause")
  wait(5s)
  expect tab.texts(css("#year")) == ["1789"]
}

test "taking hold of the slider stops the playing" {
  tab = open_tab("/")
  tab.click("Play from the beginning")
  wait(1060ms)
  expect tab.texts(css("#year")) == ["1797"]
  tab.type("Year shown", "1850")
  wait(5s)
  expect tab.texts(css("#year")) == ["1850"] and tab.is_visible("Play")
}

test "dragging the picture moves through time, until it's let go" {
  tab = open_tab("/")
  tab.resize(1200, 900)  // That makes a year 8 pixels wide.
  tab.point_at(css("#scene"), 600, 20)
  tab.pointer_down()
  tab.point_at(css("#scene"), 440, 20)
  expect tab.value("Year shown") == "1848"
  tab.pointer_up()
  tab.point_at(css("#scene"), 900, 20)
  expect tab.value("Year shown") == "1848"
}

test "a finger drags the timeline, and can't take it past its end" {
  tab = open_blank_tab()
  tab.add_touch_screen()
  tab.visit("/")
  tab.resize(354, 800)  // That makes a year 2 pixels wide.
  tab.tap("Sort by age")
  tab.finger_down(css("#scene"), 200, 10)
  tab.finger_move(css("#scene"), 240, 10)
  expect tab.value("Year shown") == "1888"
  tab.finger_move(css("#scene"), 335, 10)
  tab.finger_up()
  expect tab.texts(css("#year")) == ["1930"]
}
