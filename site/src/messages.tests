// Where the messages and the warning go while a form is open.
import test_tabs { BoundingBox, BrowserTab, css, wait }
import ./opening { open_phone }
import ./reading { is_inside, messages }
import ./steps { fill_clue, open_file, take_steps, toggle_lost }

with test_tabs

test "on a phone, the last message leaves the next form's Save and Cancel in view" {
  set_time_limit(3m)
  (form, is_full) = (each("Add a clue", "Add a building"), each(false, true))
  tab = open_phone()
  tab.set_storage_full(is_full)
  toggle_lost(tab, "Heron Inn")
  fill_clue(tab, "A year when a building was not standing", "Observatory", [
    ("was not standing in", "1899"),
  ])
  tab.click("Save")
  tab.click(form)
  expect messages(tab).has("Observatory went from 1876–1900 to 1900.")
  expect tab.has_text(css("body"), "couldn't be saved") == is_full
  for button in tab.bounding_boxes(css("dialog footer button")) {
    expect button.y >= 0.0 and button.y + button.height <= 800.0
    expect not tab.bounding_boxes(css(".toast")).any(toast => toast.overlaps(button))
  }

  tab.tap("Cancel")
  expect tab.count(css("dialog")) == 0
}

// The way to each dialog that the page has.
const forms = [
  "Add a clue",
  "Edit clue 3",
  "Add a building",
  "Heron Inn; Edit Heron Inn",
  "Copperwick 1790–1900; Start your own town…",
  "Copperwick 1790–1900; Name and period…",
  "Copperwick 1790–1900; Rearrange the street…",
  "Copperwick 1790–1900; Open a file…",
  "Copperwick 1790–1900; Open the example",
]

test "in any window, the messages cover no part of any form, and the warning stays in view" {
  set_time_limit(5m)
  tab = open_phone()
  tab.set_storage_full(true)
  for clue in 1..=3 { tab.press_in("Trust clue {clue}", "space") }
  for steps in forms {
    tab.resize(1900, 800)
    take_steps(tab, steps)
    for (width, height) in [(390, 800), (320, 568), (390, 400), (800, 390), (1280, 800)] {
      tab.resize(width, height)
      window = BoundingBox { x: 0.0, y: 0.0, width: F64(width), height: F64(height) }
      (form, list) = (tab.bounding_box(css("dialog")), tab.bounding_box(css(".toasts")))
      expect messages(tab).size == 4 and not list.overlaps(form)
      expect is_inside(form, window) and is_inside(list, window)
      expect is_inside(tab.bounding_box("Download town"), list)
      buttons = tab.bounding_boxes(css("dialog :is(footer, .confirm-buttons) button"))
      expect buttons.all(button => is_inside(button, form))
    }

    tab.press("escape")
  }
}

test "a message that comes while a form is open is in view, and the form stays put when it goes" {
  set_time_limit(2m)
  tab = open_phone()
  open_file(tab, `{"nickname": "Nowhere"}`)
  (form, message) = (tab.bounding_box(css("dialog")), tab.bounding_box(css(".toast")))
  expect not message.overlaps(form) and is_inside(message, tab.bounding_box(css(".toasts")))
  wait(6s)
  expect messages(tab).is_empty() and tab.bounding_box(css("dialog")) == form
}
