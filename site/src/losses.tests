// Lost buildings, from the form to the picture.
import test_tabs { css, open_tab }
import ./reading { messages, plot, states, toggle_lost }

with test_tabs

test "a lost building with no clues about its fall is never solid, and in the end is gone" {
  set_time_limit(2m)
  tab = open_tab("/")
  before = tab.texts(css("tbody b"))
  toggle_lost(tab, "Heron Inn")
  expect tab.texts(css("tbody b")) == before and messages(tab).is_empty()
  expect tab.texts(css("#nameplate-4 .years")) == ["built 1803–1827", "came down 1803–1900"]
  expect plot(tab, 4) == "Heron Inn, built 1803–1827, came down 1803–1900, perhaps standing"
  expect tab.has_text(css(".key"), "Heron Inn dates from 1803–1827 and came down in 1803–1900.")
  expect tab.texts(css(".tally li"))
    == ["5 certainly standing", "4 perhaps standing", "1 not yet built", "0 gone"]
  expect states(tab, 4, [1802, 1803, 1827, 1900]) == ["unbuilt", "ghost", "ghost", "ghost"]
  expect tab.count(css(".footings")) == 0
  expect states(tab, 4, [1901]) == ["gone"]
  expect plot(tab, 4) == "Heron Inn, built 1803–1827, came down 1803–1900, gone"
  expect tab.count(css("#building-4 .footings, #nameplate-4.is-gone")) == 2
  expect tab.texts(css(".tally li"))
    == ["9 certainly standing", "0 perhaps standing", "0 not yet built", "1 gone"]
}
