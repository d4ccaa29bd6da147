// Which movements over the picture go through time, in a phone's window.
import test_tabs { BrowserTab, css }
import ./reading { open_phone }

with test_tabs

const picture = ".viewport"

fn year(tab: BrowserTab) -> Text { tab.texts(css("#year")).join("") }

test "swiping the street scrolls it, and leaves the year alone" {
  set_time_limit(2m)
  tab = open_phone()
  for _ in 0..3 {
    before = tab.bounding_box(css("#scene")).x
    tab.finger_down(css(picture), 300, 60)
    tab.finger_move(css(picture), 150, 60)
    expect year(tab) == "1868"
    tab.finger_up()
    expect year(tab) == "1868" and tab.bounding_box(css("#scene")).x < before
    expect tab.texts(css(".tally li"))
      == ["6 certainly standing", "3 perhaps standing", "1 not yet built"]
  }
}

test "a slanted swipe scrolls the page, and leaves the year alone" {
  set_time_limit(2m)
  tab = open_phone()
  tab.tap(each("Street", "Sort by age"))
  before = tab.bounding_box(css(picture)).y
  tab.finger_down(css(picture), 200, 200)
  tab.finger_move(css(picture), 160, 50)
  tab.finger_up()
  expect year(tab) == "1868" and tab.bounding_box(css(picture)).y < before
}

test "a tap still picks a building, and the slider and a mouse still move through time" {
  set_time_limit(2m)
  tab = open_phone()
  tab.tap(css("#plot-4"))
  expect tab.texts(css("#dossier h3")) == ["Heron Inn"]
  tab.type("Year shown", "1850")
  expect year(tab) == "1850"
  tab.point_at(css(picture), 300, 60)
  tab.pointer_down()
  tab.point_at(css(picture), 291, 60)  // A year is about 2¼ pixels wide.
  tab.pointer_up()
  expect year(tab) == "1846"
}
