// Where the messages and the warning go while a form is open.
import json
import test_tabs { BrowserTab, css }
import ./reading { add_building, fill_clue, messages, open_phone, toggle_lost }

with test_tabs

test "on a phone, the last message leaves the next form's Save and Cancel in view" {
  set_time_limit(3m)
  (form, is_full) = (each("Add a clue", "Add a building"), each(false, true))
  tab = open_phone()
  tab.set_storage_full(is_full)
  toggle_lost(tab, "Heron Inn")
  fill_clue(tab, "A year when a building was not standing", "Observatory", [
    ("was not standing in", "1899"),
  ])
  tab.click("Save")
  tab.click(form)
  expect messages(tab).has("Observatory went from 1876–1900 to 1900.")
  expect tab.has_text(css("body"), "couldn't be saved") == is_full
  for button in tab.bounding_boxes(css("dialog footer button")) {
    expect button.y >= 0.0 and button.y + button.height <= 800.0
    expect not tab.bounding_boxes(css(".toast")).any(toast => toast.overlaps(button))
  }

  tab.tap("Cancel")
  expect tab.count(css("dialog")) == 0
}
