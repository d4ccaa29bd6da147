// Ways for the page tests to get a tab with the page open.
import json
import test_tabs { BrowserTab, open_blank_tab, open_tab }
import ./steps { open_file }
import ./town { Town }

// Opens the page in a browser that has this town saved.
pub fn tab_with(town: Town) -> BrowserTab {
  tab = open_tab("/")
  tab.store(:unsent, "town", json.encode(town))
  tab.reload()
  tab
}

pub fn open_phone() -> BrowserTab {
  tab = open_blank_tab()
  tab.add_touch_screen()
  tab.visit("/")
  tab.resize(390, 800)
  tab.set_reduced_motion(true)
  tab
}

// Opens the page in another browser, and gives it the first file that this tab downloaded.
pub fn open_download(tab: BrowserTab) -> BrowserTab {
  other = open_tab("/", browser: "library")
  open_file(other, tab.downloads()[0].body)
  other
}
