// Ways for the page tests to read the page back.
import test_tabs { BrowserTab, css }

// What the picture says about a building, such as "Station, 1866, certainly standing".
pub fn plot(tab: BrowserTab, building: Int) -> Text? {
  tab.attribute(css("#plot-{building}"), "aria-label")
}
