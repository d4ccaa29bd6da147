// What a form does about a stray click, or another tab's change to the town while it's open.
import json
import test_tabs { BrowserTab, css, open_tab }
import ./clues { Clue, Period }
import ./sample
import ./steps { choose_from_menu }
import ./town { Building, Town }

with test_tabs

test "a click outside closes a dialog only if it has no fields to lose" {
  set_time_limit(3m)
  tab = open_tab("/")
  tab.set_reduced_motion(true)
  for (opener, is_in_menu, stays) in [
    ("Rearrange the street…", true, false),
    ("Open a file…", true, false),
    ("Add a clue", false, true),
    ("Add a building", false, true),
    ("Name and period…", true, true),
    ("Start your own town…", true, true),
  ] {
    if is_in_menu { choose_from_menu(tab, opener) } else { tab.click(opener) }
    expect tab.count(css("dialog")) == 1
    tab.point_at(css("dialog"), -20, 20)
    tab.pointer_down()
    tab.pointer_up()
    expect (tab.count(css("dialog")) == 1) == stays
    if stays { tab.click("Cancel") }
  }
}

test "saving a clue doesn't erase the source that another tab has given it" {
  (first, second) = (open_tab("/"), open_tab("/"))
  first.click("Edit clue 7")
  second.click("Edit clue 7")
  second.type("How do you know?", "County archive, box 12")
  second.click("Save")
  first.type("Year", "1850")
  first.click("Save")
  expect second.texts(css("#clue-7 .source")) == ["County archive, box 12"]
}

// Opens one of the forms that edit something, and gives the label of a text field in it.
fn open_form(tab: BrowserTab, form: Str) -> Text {
  match form {
    "clue" => {
      tab.click("Edit clue 2")
      "How do you know?"
    }
    "building" => {
      tab.click("Heron Inn")
      tab.click("Edit Heron Inn")
      "Name"
    }
    else => {
      choose_from_menu(tab, "Name and period…")
      "Name of the town"
    }
  }
}

// Each way in which another tab can change what that form shows.
fn rival_towns(form: Str) -> List<Town> {
  town = sample.copperwick()
  (clue, inn) = (town.clues[1], town.buildings[3])
  var rivals = List.filled(4, town)
  match form {
    "clue" => {
      rivals[0].put_clue(Clue { ..clue, source: "A map" })
      rivals[1].put_clue(Clue { ..clue, fact: :after_year(1799) })
      rivals[2].put_clue(Clue { ..clue, subject: 2 })
      rivals[3].put_clue(Clue { ..clue, fact: :standing_in(1812) })
    }
    "building" => {
      rivals[0].put_building(Building { ..inn, name: "Swan Inn" })
      rivals[1].put_building(Building { ..inn, kind: :house })
      rivals[2] = Town("Elsewhere", town.period)
      rivals[2].put_building(Building { id: inn.id, name: "Gaol", kind: :hall })
      rivals[3].put_building(Building { ..inn, is_lost: true })
    }
    else => {
      rivals[0].name = "Elsewhere"
      rivals[1].set_period(Period { first: 1700, last: 1900 })
      rivals[2].set_period(Period { first: 1790, last: 1950 })
      rivals[3].set_period(town.period, 1950)
    }
  }

  rivals
}

test "no form saves or deletes over a change that it hasn't shown, or loses what was typed" {
  set_time_limit(3m)
  form = each("clue", "building", "town")
  rival = json.encode(rival_towns(form)[each(0..4)])
  tab = open_tab("/")
  field = open_form(tab, form)
  tab.type(field, "Typed here")
  tab.store(:unsent, "town", rival)
  tab.click("Save")
  expect tab.stored(:unsent, "town") == rival
  expect tab.has_text(css("dialog"), "Another tab has changed this")
  expect tab.value(field) == "Typed here"
  expect form == "town" or tab.is_disabled("Delete")
}

test "a form still saves after another tab has changed something else, and both changes are kept" {
  set_time_limit(2m)
  tab = open_tab("/")
  field = open_form(tab, each("clue", "building", "town"))
  var rival = sample.copperwick()
  rival.put_clue(Clue { ..rival.clues[1], is_set_aside: true })
  rival.put_building(Building { id: 11, name: "Gaol", kind: :hall })
  tab.store(:unsent, "town", json.encode(rival))
  tab.type(field, "Typed here")
  tab.click("Save")
  expect tab.count(css("dialog")) == 0 and tab.has_text(css("body"), "Typed here")
  expect tab.count(css(".plot")) == 11 and not tab.is_checked("Trust clue 2")
}

test "a new clue isn't pinned on a building that has taken a deleted one's id" {
  tab = open_tab("/")
  tab.click("Add a clue")
  (field, other_field) =
    each(("This building", "The other building"), ("The other building", "This building"))
  tab.type(field, "Observatory")
  tab.type(other_field, "Station")
  var rival = sample.copperwick()
  rival.remove_building(10)
  tab.store(:unsent, "town", json.encode(rival))
  rival.put_building(Building { id: rival.new_building_id(), name: "Gaol", kind: :hall })
  tab.store(:unsent, "town", json.encode(rival))
  tab.click("Save")
  expect tab.stored(:unsent, "town") == json.encode(rival)
  expect tab.has_text(css("dialog .danger"), "Choose the")
}

// The towns that another tab stores in turn, and whether the building is still the same one then.
fn fate_of(building: Building, change: Str) -> (List<Town>, Bool) {
  var town = sample.copperwick(), between = List<Town>()
  match change {
    "renamed" => town.put_building(Building { ..building, name: "Gaol" })
    "deleted" => town.remove_building(building.id)
    "replaced" => {
      town.remove_building(building.id)
      between.push(town)
      town.put_building(Building { ..building, name: "Gaol" })
    }
    "namesake in another town" => {
      town.name = "Elsewhere"
      town.remove_building(1)
    }
    "given a new look" => town.put_building(Building { ..building, kind: :house })
    "neighbor deleted" => town.remove_building(1)
    else => town.name = "Copperwick Magna"
  }

  (between + [town], change is "given a new look" | "neighbor deleted" | "town renamed")
}

test "whatever another tab does, a clue is saved about the buildings that were chosen, or not at all" {
  set_time_limit(5m)
  (button, clue) = each(("Add a clue", 16), ("Edit clue 6", 6))
  (field, id) = each(("This building", 3), ("The other building", 10))
  change = each(
    "renamed",
    "deleted",
    "replaced",
    "namesake in another town",
    "given a new look",
    "neighbor deleted",
    "town renamed",
  )
  (rivals, is_same) = fate_of(sample.copperwick().buildings[id - 1], change)
  tab = open_tab("/")
  tab.click(button)
  tab.type("This building", "Alhambra")
  tab.type("The other building", "Observatory")
  tab.type("By at least (years)", "12")

  // This hides the other building's field while the town changes.
  tab.type("was built", "after a year")
  for rival in rivals { tab.store(:unsent, "town", json.encode(rival)) }
  tab.type("was built", "before another building")
  expect tab.value(field) == if is_same { "{id}" } else { "" }
  expect tab.value("By at least (years)") == "12"
  tab.click("Save")
  if is_same {
    expect tab.texts(css("#clue-{clue} .statement"))
      == ["Alhambra was built at least 12 years before Observatory."]
  } else {
    expect tab.stored(:unsent, "town") == rivals.last().map(json.encode<Town>)
  }
}
