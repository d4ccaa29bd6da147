// What a form does when another tab changes the town while it's open.
import test_tabs { css, open_tab }

with test_tabs

test "saving a clue doesn't erase the source that another tab has given it" {
  (first, second) = (open_tab("/"), open_tab("/"))
  first.click("Edit clue 7")
  second.click("Edit clue 7")
  second.type("How do you know?", "County archive, box 12")
  second.click("Save")
  first.type("Year", "1850")
  first.click("Save")
  expect second.texts(css("#clue-7 .source")) == ["County archive, box 12"]
}
