// Ways for the page tests to open the page and read it back.
import json
import test_tabs { BrowserTab, css, open_tab }
import ./town { Town }

// What the picture says about a building, such as "Station, 1866, certainly standing".
pub fn plot(tab: BrowserTab, building: Int) -> Text? {
  tab.attribute(css("#plot-{building}"), "aria-label")
}

// Opens the page in a browser that has this town saved.
pub fn tab_with(town: Town) -> BrowserTab {
  tab = open_tab("/")
  tab.store(:unsent, "town", json.encode(town))
  tab.reload()
  tab
}

// What the toasts say, without their buttons.
pub fn messages(tab: BrowserTab) -> List<Text> {
  tab.texts(css(".toast")).map(text => text.replace(" ×", ""))
}

pub fn open_file(tab: BrowserTab, bytes: [u8]) {
  tab.add_file("town.json", "application/json", bytes)
  tab.click(css("#town-menu"))
  tab.click("Open a file…")
  tab.drop_files(css(".drop-zone"), ["town.json"])
}
