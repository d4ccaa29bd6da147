import json
import test_tabs { BrowserTab, css, open_tab }
import ./clues { Delay, fall_of }
import ./opening { open_download, tab_with }
import ./reading { messages, plot }
import ./sample
import ./steps { choose_from_menu, open_file }
import ./town { Building }
import ./towns { bank, inn, town_with }

with test_tabs

fn start_town(tab: BrowserTab) {
  choose_from_menu(tab, "Start your own town…")
  tab.type("Name of the town", "Little Snoring")
  tab.click("Save")
  tab.click("Add the first building")
  tab.type("Name", "Chapel")
  tab.click("Save")
}

test "someone's own town starts empty, and the example doesn't replace it unasked" {
  set_time_limit(2m)
  tab = open_tab("/")
  tab.click(each("Street", "Sort by age"))
  start_town(tab)
  choose_from_menu(tab, "Open the example")
  tab.click("Cancel")
  expect plot(tab, 1) == "Chapel, 1750–1950, perhaps standing" and tab.count(css(".plot")) == 1
  choose_from_menu(tab, "Open the example")
  tab.click("Replace")
  expect tab.count(css(".plot")) == 10
}

test "a period that's too short is a link in the chain, and can be changed from there" {
  tab = open_tab("/")
  choose_from_menu(tab, "Name and period…")
  tab.type("Nothing was built before", "1901")
  tab.click("Save")
  expect tab.is_visible("Put the earlier year first.")
  tab.type("Nothing was built before", "1801")
  tab.click("Save")
  expect tab.texts(css("#contradiction .statement"))
    == ["Nothing here was built before 1801.", "Ferry Cottage was built before 1801."]
  tab.click("Change the period")
  tab.type("Nothing was built before", "1800")
  tab.click("Save")
  expect plot(tab, 2) == "Ferry Cottage, 1800, certainly standing"
}

test "a town that's downloaded opens in another browser" {
  tab = open_tab("/")
  tab.click("Trust clue 14")
  choose_from_menu(tab, "Download this town")
  other = open_download(tab)
  expect plot(other, 6) == "Savings Bank, 1847–1857, certainly standing"
}

test "a file that isn't a town changes nothing" {
  tab = open_tab("/")
  open_file(tab, `{"name": "Nowhere"}`)
  expect tab.is_visible("That file isn’t a town from this page, so nothing has changed.")
  tab.click("Cancel")
  expect tab.count(css(".plot")) == 10
}

test "a file that the forms would have refused changes nothing, and the person is told why" {
  set_time_limit(2m)
  sound = json.encode(town_with([]))
  circular = json.encode(town_with([(bank, :after(bank, Delay {}))]))
  (text, flaw) = each(
    (sound.replace("Testbury", ""), "has a town with no name"),
    (sound.replace("Inn", " "), "has a building with no name"),
    (sound.replace("Inn", "bank"), "has two buildings called Bank"),
    (circular, "compares a building with itself in clue 1"),
  )
  tab = open_tab("/")
  open_file(tab, text)
  expect tab.is_visible("That file {flaw}, so nothing has changed.")
  expect tab.count(css(".plot")) == 10 and tab.stored(:unsent, "town") is none
}

test "a file that breaks a rule about lost buildings is refused, with the reason" {
  set_time_limit(2m)
  sound = json.encode(
    town_with(
      [(bank, :on_site_of(inn)), (fall_of(inn), :after(inn, Delay {}))],
      lost: [inn],
      gone_by: 1950,
    )
  )
  (was, now, flaw) = each(
    (`"subject":-3`, `"subject":-1`, "has Chapel come down in clue 2, though it isn’t lost"),
    (`"on_site_of":3`, `"on_site_of":1`, "has Chapel come down in clue 1, though it isn’t lost"),
    (`"subject":2`, `"subject":3`, "puts a building on its own site in clue 1"),
    (`"after":[3`, `"after":[-3`, "compares a building’s coming down with itself in clue 2"),
    ("1950", "1899", "has everything lost gone before the period’s last year"),
  )
  tab = open_tab("/")
  open_file(tab, sound.replace(was, now))
  expect tab.is_visible("That file {flaw}, so nothing has changed.")
  expect tab.count(css(".plot")) == 10 and tab.stored(:unsent, "town") is none
}

test "a file with a misspelled field is refused by that field's name" {
  set_time_limit(3m)
  tab = open_tab("/")
  choose_from_menu(tab, "Download this town")
  download = tab.downloads()[0].text()
  (was, now, field) = each(
    (`"most":15`, `"max":15`, "max"),
    (`next door","is_set_aside"`, `next door","set_aside"`, "set_aside"),
    (`"Heron Inn"`, `"Heron Inn","lost":true`, "lost"),
    (`"Copperwick"`, `"Copperwick","gone":1950`, "gone"),
  )
  open_file(tab, download.replace(was, now))
  expect messages(tab) == [
    "That file has a field called “{field}” that this page doesn’t know, so nothing has changed.",
  ]
  expect plot(tab, 4) == "Heron Inn, 1803–1827, certainly standing"
  expect tab.stored(:unsent, "town") is none
}

test "a file still opens without the fields that may be left out" {
  set_time_limit(2m)
  var text = json.encode(sample.copperwick()).replace(`,"is_lost":false`, "")
  for clue in sample.copperwick().clues {
    text = text.replace(`"source":` + "{json.quote(clue.source)},", "")
  }

  expect not text.contains("is_lost") and not text.contains("source")
  tab = tab_with(town_with([]))
  open_file(tab, text)
  expect plot(tab, 4) == "Heron Inn, 1803–1827, certainly standing"
}

test "a town that the browser has already saved still opens with a field that isn't known" {
  tab = open_tab("/")
  text = json.encode(town_with([])).replace(`"Testbury"`, `"Testbury","gone":1950`)
  tab.store(each(:unsent, :local), "town", text)
  tab.reload()
  expect tab.texts(css(".row-link")) == ["Chapel", "Bank", "Inn"]
}

test "a town that the browser has already saved still opens with such flaws, to be mended" {
  var town = town_with([(bank, :after(bank, Delay {}))])
  town.put_building(Building { id: inn, name: "Bank", kind: :inn })
  tab = tab_with(town)
  expect tab.texts(css(".row-link")) == ["Chapel", "Bank", "Bank"]
  expect tab.texts(css("#contradiction .conclusion"))
    == ["But then Bank came at least 1 year after itself."]
}

test "a town whose file wouldn't open again isn't downloaded until it's mended" {
  set_time_limit(2m)
  tab = tab_with(town_with([(bank, :after(bank, Delay {}))]))
  choose_from_menu(tab, "Download this town")
  expect tab.downloads().is_empty()
  expect tab.is_visible(
    "The file wouldn’t open again, since it compares a building with itself in clue 1. Mend that, and then download it."
  )
  tab.click("Edit clue 1")
  tab.type("The other building", "Inn")
  tab.click("Save")
  choose_from_menu(tab, "Download this town")
  other = open_download(tab)
  expect other.texts(css("#clue-1 .statement")) == ["Bank was built after Inn."]
}

test "a town can't be left without a name" {
  tab = open_tab("/")
  choose_from_menu(tab, "Name and period…")
  tab.type("Name of the town", " ")
  tab.click("Save")
  expect tab.is_visible("Give the town a name.") and tab.stored(:unsent, "town") is none
}

test "the person is told if their saved town can't be read" {
  tab = open_tab("/")
  tab.store(each(:unsent, :local), "town", "damaged")
  tab.reload()
  expect tab.has_text(css("body"), "couldn’t be read")
}

test "a town that an earlier version saved opens, and a change to it outlasts a reload" {
  tab = open_tab("/")
  tab.store(:local, "town", json.encode(town_with([(bank, :after_year(1850))])))
  tab.reload()
  expect plot(tab, bank) == "Bank, 1851–1900, perhaps standing"
  tab.click("Trust clue 1")
  tab.reload()
  expect plot(tab, bank) == "Bank, 1800–1900, perhaps standing"
}

test "when the browser's storage is full, the person is told and can still download their work" {
  tab = open_tab("/")
  tab.set_storage_full(true)
  tab.click("Trust clue 14")
  expect tab.has_text(css("body"), "couldn't be saved")
  choose_from_menu(tab, "Download this town")
  other = open_download(tab)
  expect other.is_checked("Trust clue 14")
}

test "changing the period says which dates moved, and changing the name says nothing of them" {
  tab = open_tab("/")
  (field, typed, said) = each(
    ("Everything was standing by", "1860", "The dates of 7 buildings changed."),
    ("Nothing was built before", "1780", "Ferry Cottage went from 1790–1800 to 1780–1800."),
    ("Name of the town", "Copperwick Magna", ""),
  )
  choose_from_menu(tab, "Name and period…")
  tab.type(field, typed)
  tab.click("Save")
  expect tab.has_text(css("#town-menu"), typed)
  expect messages(tab).join(" ") == said
}

test "the year by which everything lost was gone follows the period, unless it's given" {
  set_time_limit(2m)
  tab = tab_with(town_with([], lost: [inn]))
  choose_from_menu(tab, "Name and period…")
  expect tab.value("Everything lost was gone by") == ""
  tab.type("Everything was built by", "1910")
  tab.click("Save")
  expect tab.texts(css("#nameplate-3 .years")) == ["built 1800–1910", "came down 1800–1910"]
  expect tab.attribute("Year shown", "max") == "1940"

  choose_from_menu(tab, "Name and period…")
  tab.type("Everything lost was gone by", "1970")
  tab.click("Save")
  expect tab.is_visible("The year that Inn came down went from 1800–1910 to 1800–1970.")
  expect tab.attribute("Year shown", "max") == "1971"

  choose_from_menu(tab, "Name and period…")
  tab.type("Everything was built by", "1971")
  tab.click("Save")
  expect tab.is_visible("“Everything lost was gone by” can’t be earlier than 1971.")
  tab.type("Everything lost was gone by", "")
  tab.click("Save")
  expect tab.texts(css("#nameplate-3 .years")) == ["built 1800–1971", "came down 1800–1971"]
}
