// Downloading a town, and opening a file.
import json
import test_tabs { css, open_tab }
import ./clues { Delay, fall_of }
import ./opening { open_download, tab_with }
import ./reading { messages, plot }
import ./steps { choose_from_menu, open_file }
import ./towns { bank, inn, town_with }

with test_tabs

test "a town that's downloaded opens in another browser" {
  tab = open_tab("/")
  tab.click("Trust clue 14")
  choose_from_menu(tab, "Download this town")
  other = open_download(tab)
  expect plot(other, 6) == "Savings Bank, 1847–1857, certainly standing"
}

test "a file that isn't a town changes nothing" {
  tab = open_tab("/")
  open_file(tab, `{"name": "Nowhere"}`)
  expect tab.is_visible("That file isn’t a town from this page, so nothing has changed.")
  tab.click("Cancel")
  expect tab.count(css(".plot")) == 10
}

test "a file that the forms would have refused changes nothing, and the person is told why" {
  set_time_limit(2m)
  sound = json.encode(town_with([]))
  circular = json.encode(town_with([(bank, :after(bank, Delay {}))]))
  (text, flaw) = each(
    (sound.replace("Testbury", ""), "has a town with no name"),
    (sound.replace("Inn", " "), "has a building with no name"),
    (sound.replace("Inn", "bank"), "has two buildings called Bank"),
    (circular, "compares a building with itself in clue 1"),
  )
  tab = open_tab("/")
  open_file(tab, text)
  expect tab.is_visible("That file {flaw}, so nothing has changed.")
  expect tab.count(css(".plot")) == 10 and tab.stored(:unsent, "town") is none
}

test "a file that breaks a rule about lost buildings is refused, with the reason" {
  set_time_limit(2m)
  sound = json.encode(
    town_with(
      [(bank, :on_site_of(inn)), (fall_of(inn), :after(inn, Delay {}))],
      lost: [inn],
      gone_by: 1950,
    )
  )
  (was, now, flaw) = each(
    (`"subject":-3`, `"subject":-1`, "has Chapel come down in clue 2, though it isn’t lost"),
    (`"on_site_of":3`, `"on_site_of":1`, "has Chapel come down in clue 1, though it isn’t lost"),
    (`"subject":2`, `"subject":3`, "puts a building on its own site in clue 1"),
    (`"after":[3`, `"after":[-3`, "compares a building’s coming down with itself in clue 2"),
    ("1950", "1899", "has everything lost gone before the period’s last year"),
  )
  tab = open_tab("/")
  open_file(tab, sound.replace(was, now))
  expect tab.is_visible("That file {flaw}, so nothing has changed.")
  expect tab.count(css(".plot")) == 10 and tab.stored(:unsent, "town") is none
}

test "a file with a misspelled field is refused by that field's name" {
  set_time_limit(3m)
  tab = open_tab("/")
  choose_from_menu(tab, "Download this town")
  text = tab.downloads()[0].text()
  (was, now, field) = each(
    (`"most":15`, `"max":15`, "max"),
    (`next door","is_set_aside"`, `next door","set_aside"`, "set_aside"),
    (`"Heron Inn"`, `"Heron Inn","lost":true`, "lost"),
    (`"Copperwick"`, `"Copperwick","gone":1950`, "gone"),
  )
  open_file(tab, text.replace(was, now))
  expect messages(tab) == [
    "That file has a field called “{field}” that this page doesn’t know, so nothing has changed.",
  ]
  expect plot(tab, 4) == "Heron Inn, 1803–1827, certainly standing"
  expect tab.stored(:unsent, "town") is none
}

test "a file's flaws are named one at a time, and it opens once the last is mended" {
  set_time_limit(3m)
  tab = open_tab("/")
  choose_from_menu(tab, "Download this town")
  flaws = [
    (
      `"name":"Copperwick"`,
      `"name":"Copperwick","notes":""`,
      "has a field called “notes” that this page doesn’t know",
    ),
    (
      `"buildings"`,
      `"gone_by":1899,"buildings"`,
      "has everything lost gone before the period’s last year",
    ),
    (
      `"id":7,"subject":6`,
      `"id":7,"subject":-6`,
      "has Savings Bank come down in clue 7, though it isn’t lost",
    ),
    (`"name":"Station"`, `"name":""`, "has a building with no name"),
  ]
  var text = tab.downloads()[0].text()
  for (sound, flawed, _) in flaws { text = text.replace(sound, flawed) }
  for (sound, flawed, reason) in flaws {
    open_file(tab, text)
    expect messages(tab).has("That file {reason}, so nothing has changed.")
    tab.click("Cancel")
    text = text.replace(flawed, sound)
  }

  open_file(tab, text)
  expect tab.count(css("dialog")) == 0
}

test "a file still opens without the fields that may be left out" {
  set_time_limit(2m)
  var text = json.encode(sample.copperwick()).replace(`,"is_lost":false`, "")
  for clue in sample.copperwick().clues {
    text = text.replace(`"source":` + "{json.quote(clue.source)},", "")
  }

  expect not text.contains("is_lost") and not text.contains("source")
  tab = tab_with(town_with([]))
  open_file(tab, text)
  expect plot(tab, 4) == "Heron Inn, 1803–1827, certainly standing"
}

test "a town whose file wouldn't open again isn't downloaded until it's mended" {
  set_time_limit(2m)
  tab = tab_with(town_with([(bank, :after(bank, Delay {}))]))
  choose_from_menu(tab, "Download this town")
  expect tab.downloads().is_empty()
  expect tab.is_visible(
    "The file wouldn’t open again, since it compares a building with itself in clue 1. Mend that, and then download it."
  )
  tab.click("Edit clue 1")
  tab.type("The other building", "Inn")
  tab.click("Save")
  choose_from_menu(tab, "Download this town")
  other = open_download(tab)
  expect other.texts(css("#clue-1 .statement")) == ["Bank was built after Inn."]
}
