// Rule 1, as far as the classes that the picture is given.
import test_tabs { css, open_tab }
import ./reading { plot }

with test_tabs

// The example's ranges, along the street.
const spans = [
  (1798, 1812), (1790, 1800), (1866, 1890), (1803, 1827), (1822, 1847), (1823, 1857), (1858, 1874),
  (1826, 1873), (1866, 1866), (1876, 1900),
]

test "every sign of a building changes at the two ends of its range, and not a year sooner" {
  set_time_limit(3m)
  tab = open_tab("/")
  is_sorted = each(false, true)
  if is_sorted { tab.click("Sort by age") }

  // These are the first building to rise, one in the middle, one with an exact date and the last.
  for id in [2, 6, 9, 10] {
    (earliest, latest) = spans[id - 1]
    for year in [earliest - 1, earliest, latest - 1, latest] {
      tab.type("Year shown", "{year}")
      (state, label) = if year < earliest {
        ("unbuilt", "not yet built")
      } else if year < latest {
        ("ghost", "perhaps standing")
      } else {
        ("solid", "certainly standing")
      }

      expect tab.texts(css("#year")) == ["{year}"]
      expect (plot(tab, id) else "").ends_with(label)
      expect tab.count(css("#building-{id} .is-{state}")) == 1
      expect tab.count(css("#{if is_sorted { "bar" } else { "nameplate" }}-{id}.is-{state}")) == 1
      expect tab.texts(css(".tally li")) == [
        "{spans.count(span => span.1 <= year)} certainly standing",
        "{spans.count(span => span.0 <= year < span.1)} perhaps standing",
        "{spans.count(span => year < span.0)} not yet built",
      ]
    }
  }
}
