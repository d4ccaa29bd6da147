import test_tabs { BrowserTab, css, open_tab }
import ./opening { tab_with }
import ./reading { messages, plot }
import ./steps { choose_from_menu, take_steps, toggle_lost }
import ./towns { inn, town_with }

with test_tabs

fn start_town(tab: BrowserTab) {
  choose_from_menu(tab, "Start your own town…")
  tab.type("Name of the town", "Little Snoring")
  tab.click("Save")
  tab.click("Add the first building")
  tab.type("Name", "Chapel")
  tab.click("Save")
}

test "someone's own town starts empty, and the example doesn't replace it unasked" {
  set_time_limit(2m)
  tab = open_tab("/")
  tab.click(each("Street", "Sort by age"))
  start_town(tab)
  choose_from_menu(tab, "Open the example")
  tab.click("Cancel")
  expect plot(tab, 1) == "Chapel, 1750–1950, perhaps standing" and tab.count(css(".plot")) == 1
  choose_from_menu(tab, "Open the example")
  tab.click("Replace")
  expect tab.count(css(".plot")) == 10
}

test "a period that's too short is a link in the chain, and can be changed from there" {
  tab = open_tab("/")
  choose_from_menu(tab, "Name and period…")
  tab.type("Nothing was built before", "1901")
  tab.click("Save")
  expect tab.is_visible("Put the earlier year first.")
  tab.type("Nothing was built before", "1801")
  tab.click("Save")
  expect tab.texts(css("#contradiction .statement"))
    == ["Nothing here was built before 1801.", "Ferry Cottage was built before 1801."]
  tab.click("Change the period")
  tab.type("Nothing was built before", "1800")
  tab.click("Save")
  expect plot(tab, 2) == "Ferry Cottage, 1800, certainly standing"
}

test "a town can't be left without a name" {
  tab = open_tab("/")
  choose_from_menu(tab, "Name and period…")
  tab.type("Name of the town", " ")
  tab.click("Save")
  expect tab.is_visible("Give the town a name.") and tab.stored(:unsent, "town") is none
}

test "changing the period says which dates moved, and changing the name says nothing of them" {
  tab = open_tab("/")
  (field, typed, said) = each(
    ("Everything was standing by", "1860", "The dates of 7 buildings changed."),
    ("Nothing was built before", "1780", "Ferry Cottage went from 1790–1800 to 1780–1800."),
    ("Name of the town", "Copperwick Magna", ""),
  )
  choose_from_menu(tab, "Name and period…")
  tab.type(field, typed)
  tab.click("Save")
  expect tab.has_text(css("#town-menu"), typed)
  expect messages(tab).join(" ") == said
}

test "the year by which everything lost was gone follows the period, unless it's given" {
  set_time_limit(2m)
  tab = tab_with(town_with([], lost: [inn]))
  choose_from_menu(tab, "Name and period…")
  expect tab.value("Everything lost was gone by") == ""
  tab.type("Everything was built by", "1910")
  tab.click("Save")
  expect tab.texts(css("#nameplate-3 .years")) == ["built 1800–1910", "came down 1800–1910"]
  expect tab.attribute("Year shown", "max") == "1940"

  choose_from_menu(tab, "Name and period…")
  tab.type("Everything lost was gone by", "1970")
  tab.click("Save")
  expect tab.is_visible("The year that Inn came down went from 1800–1910 to 1800–1970.")
  expect tab.attribute("Year shown", "max") == "1971"

  choose_from_menu(tab, "Name and period…")
  tab.type("Everything was built by", "1971")
  tab.click("Save")
  expect tab.is_visible("“Everything lost was gone by” can’t be earlier than 1971.")
  tab.type("Everything lost was gone by", "")
  tab.click("Save")
  expect tab.texts(css("#nameplate-3 .years")) == ["built 1800–1971", "came down 1800–1971"]
}

test "mistakes are named from the top of the form down, and a new town has its own fields" {
  set_time_limit(2m)
  tab = open_tab("/")
  toggle_lost(tab, "Heron Inn")
  choose_from_menu(tab, "Name and period…")
  for (steps, reason) in [
    (
      "Name of the town=; Nothing was built before=1950; Everything lost was gone by=1800",
      "Give the town a name.",
    ),
    ("Name of the town=Copperwick", "Put the earlier year first."),
    ("Nothing was built before=1790", "“Everything lost was gone by” can’t be earlier than 1900."),
  ] {
    take_steps(tab, "{steps}; Save")
    expect tab.texts(css("dialog .danger")) == [reason]
  }

  tab.click("Cancel")
  choose_from_menu(tab, "Start your own town…")
  expect tab.value("Nothing was built before") == "1750"
  expect tab.value("Everything was standing by") == "1950"
  expect tab.count(css("dialog input")) == 3
  expect tab.texts(css("dialog .warning"))
    == ["This replaces Copperwick. To keep it for good, download it first."]
}
