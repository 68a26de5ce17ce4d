import test_tabs { css, open_tab }
import ./tab_helpers { open_with, saved_choices, table_rows }

test "the strong matches are confirmed in one step, and the weak ones stay" with test_tabs {
  tab = open_with()
  tab.click("Review 3 strong matches")
  expect table_rows(tab) == [
    "Apples /blog/apples.html|Apples /news/apples",
    "Beans /blog/beans.html|Beans /news/beans",
    "Cherries /blog/cherries.html|Cherries /news/cherries",
  ]

  tab.click("Cancel")
  tab.click("Review 3 strong matches")
  tab.click("Confirm 3 strong matches")
  expect tab.texts(css(".queue .title")) == ["Damsons", "Links"]
  tab.click("Undo")
  expect tab.count(css(".queue .title")) == 5
}

test "confirming in bulk keeps what another tab decided while the list was open" with test_tabs {
  tab = open_with()
  tab.click("Review 3 strong matches")
  open_tab("/").click("Retire this page")
  tab.click("Confirm 2 strong matches")
  expect saved_choices(tab) == [
    "/blog/apples.html",
    "/blog/beans.html > /news/beans",
    "/blog/cherries.html > /news/cherries",
  ]
}
