import json
import test_tabs { css, open_tab }
import ./clues { Clue, Delay, Fact, Period }
import ./reading { plot }
import ./town { Building, Kind, Town }

with test_tabs

// Each of 60 buildings follows the three before it, which makes for very long chains.
fn large_town() -> Town {
  var town = Town("Longstreet", Period { first: 1600, last: 1900 })
  for id in 1..=60 {
    town.put_building(Building { id, name: "Number {id}", kind: Kind.all[id % Kind.all.size] })
    for earlier in max(1, id - 3)..id {
      fact = Fact.after(earlier, Delay { least: 2 })
      town.put_clue(Clue { id: town.new_clue_id(), subject: id, fact })
    }
  }

  town
}

test "a large town can be worked on" {
  set_time_limit(2m)
  tab = open_tab("/")
  tab.store(:unsent, "town", json.encode(large_town()))
  tab.reload()
  expect plot(tab, 60) == "Number 60, 1718–1900, perhaps standing"
  tab.type("Year shown", "1800")
  expect tab.count(css(".plot .is-solid")) == 10
  tab.click("Sort by age")
  expect tab.count(css(".thread")) == 174
  tab.type("Year shown", "1802")
  expect tab.count(css(".plot .is-solid")) == 11
  tab.click("Trust clue 1")
  expect plot(tab, 60) == "Number 60, 1716–1900, perhaps standing"
}

test "clicking and typing at random breaks nothing" {
  set_time_limit(3m)
  tab = open_tab("/")
  tab.click("Trust clue 15")
  tab.run_random_steps(80)
}

test "nothing but the street has to be scrolled sideways" {
  set_time_limit(2m)
  tab = open_tab("/")
  tab.click("Trust clue 15")
  for width in [360, 768, 1150, 1280] {
    tab.resize(width, 800)
    expect not tab.overflows_horizontally(css("html"))
    expect not tab.overflows_horizontally(css("div:has(> table)"))
  }
}
