import json
import test_tabs { BrowserTab, css, open_tab }
import ./reading { plot }
import ./towns { town_with }

with test_tabs

const broken = `{"name": "Broken`

// Downloads what each warning offers.
fn expect_offers(tab: BrowserTab, offers: [Text]) {
  expect tab.count(css(".unreadable")) == offers.size
  for at, text in offers {
    tab.click(css(".unreadable:nth-child({at + 1}) button", text: "Download what was saved"))
    expect tab.downloads().last()?.body == text.bytes.list()
  }
}

test "a town that can't be read is on offer through changes and reloads, until it's dismissed" {
  set_time_limit(3m)
  tab = open_tab("/")
  tab.store(each(:unsent, :local), "town", broken)
  tab.reload()
  expect tab.has_text(css(".unreadable"), "couldn’t be read") and tab.count(css(".plot")) == 10
  expect_offers(tab, [broken])
  tab.click("Trust clue 14")
  expect_offers(tab, [broken])
  tab.reload()
  expect tab.is_checked("Trust clue 14")
  expect_offers(tab, [broken])
  tab.click("Dismiss this warning")
  expect_offers(tab, [])
  tab.reload()
  expect_offers(tab, [])
  expect tab.is_checked("Trust clue 14") and tab.stored(:unsent, "town.dismissed") == broken
}

test "a warning that's dismissed before any change goes in every tab, and the example stays" {
  set_time_limit(2m)
  (first, second) = (open_tab("/"), open_tab("/"))
  first.store(:local, "town", json.encode(town_with([])))
  first.store(each(:unsent, :local), "town", broken)
  second.reload()
  expect_offers(second, [broken])
  first.click("Dismiss this warning")
  first.reload()
  for tab in [first, second] {
    expect_offers(tab, [])
    expect plot(tab, 9) == "Station, 1866, certainly standing"
  }

  // Being dismissed once doesn't hush it if it happens again.
  first.store(:unsent, "town", broken)
  expect_offers(first, [broken])
}

test "each of several towns is offered exactly as it was stored, and dismissed by itself" {
  set_time_limit(2m)
  odd: Text = "\u{feff} \{\"name\":\r\n\"Café 🏠\\u00e9\u{0}\n"
  tab = open_tab("/")
  for text in [broken, odd, ""] {
    tab.store(:unsent, "town", text)
    tab.click("Trust clue 14")
  }

  tab.reload()
  expect_offers(tab, [broken, odd, ""])
  tab.click(css(".unreadable:nth-child(2) button", text: "Dismiss this warning"))
  tab.reload()
  expect_offers(tab, [broken, ""])
}

test "a town that an earlier version couldn't read and put by is offered too" {
  tab = open_tab("/")
  tab.store(each(:unsent, :local), "town.unread", broken)
  tab.reload()
  expect_offers(tab, [broken])
}

test "a change that there's no room to save doesn't lose the town that's on offer" {
  tab = open_tab("/")
  tab.store(:unsent, "town", broken)
  tab.set_storage_full(true)
  tab.click("Trust clue 14")
  expect_offers(tab, [broken])
  tab.reload()
  expect_offers(tab, [broken])
}
