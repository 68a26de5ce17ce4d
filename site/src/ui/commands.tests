import test_tabs { css, open_tab }
import ./tab_helpers { open_with }

with test_tabs

test "the keys confirm, skip and retire, and Undo goes back to each page in turn" {
  tab = open_with()
  for key in ["1", "j", "r"] { tab.press(key) }
  expect tab.texts(css(".queue .title")) == ["Beans", "Damsons", "Links"]
  tab.press("ctrl+z")
  expect tab.texts(css(".decision h2")) == ["Cherries"]
  tab.click("Undo")
  expect tab.texts(css(".decision h2")) == ["Apples"] and tab.is_disabled("Undo")
  tab.click("Redo")
  expect tab.texts(css(".queue .title")) == ["Beans", "Cherries", "Damsons", "Links"]
}

test "a number with no suggestion does nothing" {
  tab = open_with()
  for key in ["2", "k", "1"] { tab.press(key) }
  expect tab.texts(css(".decision h2")) == ["Links"] and tab.is_disabled("Undo")
}

test "the keys decide nothing from the search field, the help or the lists" {
  tab = open_with()
  tab.press_in("Search the new site", "r")
  tab.click("Project")
  tab.click("Keyboard shortcuts")
  tab.press("r")
  tab.click("Close")
  tab.click("Project")
  tab.click("Edit the lists")
  tab.press_in("Cancel", "r")
  tab.click("Cancel")
  expect tab.count(css(".queue .title")) == 5
}

test "a key that's held down decides one page" {
  tab = open_with()
  tab.key_down("1")
  tab.key_repeat("1")
  expect tab.count(css(".queue .title")) == 4
}

test "two tabs share their decisions, and neither can undo the other's" {
  first = open_with()
  second = open_tab("/")
  first.press("1")
  second.press("1")
  expect first.texts(css(".queue .title")) == ["Cherries", "Damsons", "Links"]
  expect first.is_disabled("Undo") and not second.is_disabled("Undo")
}

test "typing in the open menu decides nothing" {
  tab = open_with()
  tab.click("Project")
  tab.press("r")
  expect tab.count(css(".queue .title")) == 5
}
