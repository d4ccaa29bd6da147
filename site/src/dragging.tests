// Which movements over the picture go through time, in a phone's window.
import json
import sim { always }
import test_tabs { BrowserTab, css }
import ./opening { open_phone }
import ./sample
import ./towns { town_with }

with test_tabs

const picture = ".viewport"

fn year(tab: BrowserTab) -> Text { tab.texts(css("#year")).join("") }

test "swiping the street scrolls it, and leaves the year alone" {
  set_time_limit(2m)
  tab = open_phone()
  for _ in 0..3 {
    before = tab.bounding_box(css("#scene")).x
    tab.finger_down(css(picture), 300, 60)
    tab.finger_move(css(picture), 150, 60)
    expect year(tab) == "1868"
    tab.finger_up()
    expect year(tab) == "1868" and tab.bounding_box(css("#scene")).x < before
    expect tab.texts(css(".tally li"))
      == ["6 certainly standing", "3 perhaps standing", "1 not yet built"]
  }
}

test "a slanted swipe scrolls the page, and leaves the year alone" {
  set_time_limit(2m)
  tab = open_phone()
  tab.tap(each("Street", "Sort by age"))
  tab.finger_down(css(picture), 200, 200)
  before = tab.bounding_box(css(picture)).y
  tab.finger_move(css(picture), 160, 50)
  tab.finger_up()
  expect year(tab) == "1868" and tab.bounding_box(css(picture)).y < before
}

test "a tap still picks a building, and the slider and a mouse still move through time" {
  set_time_limit(2m)
  tab = open_phone()
  tab.tap(css("#plot-4"))
  expect tab.texts(css("#dossier h3")) == ["Heron Inn"]
  tab.type("Year shown", "1850")
  expect year(tab) == "1850"
  tab.point_at(css(picture), 300, 60)
  tab.pointer_down()
  tab.point_at(css(picture), 291, 60)  // A year is about 2¼ pixels wide.
  tab.pointer_up()
  expect year(tab) == "1846"
}

// Where a finger goes, in pixels from where it came down. The last two set off the wrong way.
const swipes: List<List<(F64, F64)>> = [
  [(-150.0, 0.0)], [(90.0, 0.0)], [(-150.0, -40.0)], [(-100.0, -90.0)], [(-90.0, -100.0)],
  [(40.0, -150.0)], [(0.0, -150.0)], [(-8.0, 0.0), (-20.0, -150.0)], [(0.0, -8.0), (-150.0, -20.0)],
]

fn swipe(tab: BrowserTab, path: [(F64, F64)]) {
  for (x, y) in path { tab.finger_move(css(picture), 200.0 + x, 200.0 + y) }
  tab.finger_up()
}

test "a finger goes through time just if it moves sideways on a picture that fits" {
  set_time_limit(5m)
  shown = each("long street", "short street", "timeline")
  tab = open_phone()
  if shown == "short street" {
    var town = town_with([], period: sample.copperwick().period)
    town.remove_building(1)
    tab.store(:unsent, "town", json.encode(town))
  }

  if shown == "timeline" { tab.tap("Sort by age") }
  for path in swipes {
    tab.type("Year shown", "1868")
    tab.finger_down(css(picture), 200, 200)
    (x, y) = path.last() else never
    if shown == "long street" or y.abs() > x.abs() {
      always(() => year(tab) == "1868", () => swipe(tab, path))
    } else {
      before = tab.bounding_box(css("h1"))
      swipe(tab, path)
      expect tab.bounding_box(css("h1")) == before
      expect year(tab) == "{1868 + (x * 141.0 / 318.0).round().to_int_clamped()}"
    }

    tab.scroll_by(css("body"), 0, -800)
  }
}

test "a drag that the browser takes over leaves the year as it found it" {
  set_time_limit(2m)
  tab = open_phone()
  tab.tap("Sort by age")
  tab.finger_down(css(picture), 200, 60)
  tab.finger_move(css(picture), 155, 60)
  expect year(tab) == "1848"
  tab.cancel_touch()
  expect year(tab) == "1868"
}
