// Ways for the page tests to read back what the page shows.
import test_tabs { BoundingBox, BrowserTab, css }

// What the picture says about a building, such as "Station, 1866, certainly standing".
pub fn plot(tab: BrowserTab, building: Int) -> Text? {
  tab.attribute(css("#plot-{building}"), "aria-label")
}

// What the toasts say, without their buttons.
pub fn messages(tab: BrowserTab) -> List<Text> {
  tab.texts(css(".toast")).map(text => text.replace(" ×", ""))
}

// How the picture shows a building in each of these years, such as "ghost".
pub fn states(tab: BrowserTab, building: Int, years: [Int]) -> List<Text> {
  var seen = List<Text>()
  for year in years {
    tab.type("Year shown", "{year}")
    classes = tab.attribute(css("#building-{building} .facade"), "class") else ""
    seen.push(classes.cut_last('-').1 else "")
  }

  seen
}

pub fn dates(tab: BrowserTab, building: Int) -> Text {
  tab.texts(css("#nameplate-{building} .years")).join(", ")
}

// What every nameplate says of its building's years, along the street.
pub fn ranges(tab: BrowserTab) -> List<Text> { tab.texts(css(".nameplate .years")) }

// Whether all of one box is within the other, from its top to its bottom.
pub fn is_inside(inner: BoundingBox, outer: BoundingBox) -> Bool {
  outer.y <= inner.y and inner.y + inner.height <= outer.y + outer.height
}
