// Rule 1, as it shows in the picture.
import test_tabs { BrowserTab, css, open_tab }
import ./clues { Period }
import ./opening { tab_with }
import ./reading { plot }
import ./town { Building, Kind, Town }
import ./towns { copperwick_spans }

with test_tabs

test "every sign of a building changes at the two ends of its range, and not a year sooner" {
  set_time_limit(3m)
  tab = open_tab("/")
  is_sorted = each(false, true)
  if is_sorted { tab.click("Sort by age") }

  // These are the first building to rise, one in the middle, one with an exact date and the last.
  for id in [2, 6, 9, 10] {
    (earliest, latest) = copperwick_spans[id - 1]
    for year in [earliest - 1, earliest, latest - 1, latest] {
      tab.type("Year shown", "{year}")
      (state, label) = if year < earliest {
        ("unbuilt", "not yet built")
      } else if year < latest {
        ("ghost", "perhaps standing")
      } else {
        ("solid", "certainly standing")
      }

      expect tab.texts(css("#year")) == ["{year}"]
      expect (plot(tab, id) else "").ends_with(label)
      expect tab.count(css("#building-{id} .is-{state}")) == 1
      expect tab.count(css("#{if is_sorted { "bar" } else { "nameplate" }}-{id}.is-{state}")) == 1
      expect tab.texts(css(".tally li")) == [
        "{copperwick_spans.count(span => span.1 <= year)} certainly standing",
        "{copperwick_spans.count(span => span.0 <= year < span.1)} perhaps standing",
        "{copperwick_spans.count(span => year < span.0)} not yet built",
      ]
    }
  }
}

// The rest of this file is for test/pictures.py, which reads the pixels.
const period = Period { first: 1823, last: 1857 }

// Takes pictures of a building of each kind, and says where its walls and its sign are in them.
pub fn photograph(arrangement: Str) -> List<(Text, List<F64>, List<F64>)> {
  var town = Town("Sampleton", period)
  for kind in Kind.all {
    town.put_building(Building { id: Int(kind) + 1, name: kind.name, kind })
  }

  tab = still_tab(town)
  if arrangement == "timeline" { tab.click("Sort by age") }
  for year in [1822, 1823, 1856, 1857] {
    tab.type("Year shown", "{year}")
    tab.screenshot("{arrangement}-{year}")
  }

  town.buildings.map(it => {
    sign = if arrangement == "timeline" { "#bar-{it.id}" } else { "#nameplate-{it.id} .years" }
    (copy it.name, box_of(tab, "#building-{it.id} .walls"), box_of(tab, sign))
  })
}

// The same for a street where all are lost, and so are gone in 1858. It gives where the footings
// are.
pub fn photograph_ruins(arrangement: Str) -> List<(Text, List<F64>, List<F64>)> {
  var town = Town("Sampleton", period)
  for kind in Kind.all {
    town.put_building(Building { id: Int(kind) + 1, name: kind.name, kind, is_lost: true })
  }

  tab = still_tab(town)
  if arrangement == "timeline" {
    tab.click("Sort by age")
    tab.resize(600, 1450)
  } else {
    tab.resize(1900, 600)
  }

  for year in [1822, 1857, 1858] {
    tab.type("Year shown", "{year}")
    tab.screenshot("{arrangement}-lost-{year}")
  }

  town.buildings.map(
    it => (
      copy it.name,
      box_of(tab, "#building-{it.id} .walls"),
      box_of(tab, "#building-{it.id} .footings"),
    )
  )
}

pub fn photograph_backdrop() { still_tab(Town("Sampleton", period)).screenshot("backdrop") }

// With no motion, a picture never catches a building halfway through fading.
fn still_tab(town: Town) -> BrowserTab {
  tab = tab_with(town)
  tab.set_reduced_motion(true)
  tab.resize(1400, 900)
  tab
}

fn box_of(tab: BrowserTab, selector: Str) -> List<F64> {
  box = tab.bounding_box(css(selector))
  [box.x, box.y, box.width, box.height]
}
