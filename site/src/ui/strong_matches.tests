import test_tabs { css }
import ./tab_helpers { open_with, table_rows }

test "the strong matches are confirmed in one step, and the weak ones stay" with test_tabs {
  tab = open_with()
  tab.click("Review 3 strong matches")
  expect table_rows(tab) == [
    "Apples /blog/apples.html|Apples /news/apples",
    "Beans /blog/beans.html|Beans /news/beans",
    "Cherries /blog/cherries.html|Cherries /news/cherries",
  ]

  tab.click("Cancel")
  tab.click("Review 3 strong matches")
  tab.click("Confirm 3 strong matches")
  expect tab.texts(css(".queue .title")) == ["Damsons", "Links"]
  tab.click("Undo")
  expect tab.count(css(".queue .title")) == 5
}
