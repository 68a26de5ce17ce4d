import test_tabs { BrowserTab, css, wait }
import ./tab_helpers { open_with, show, table_rows }

with test_tabs

fn after_two_decisions() -> BrowserTab {
  tab = open_with()
  tab.press("1")
  tab.press("r")
  show(tab, "All pages")
  tab
}

test "every old page is listed with what became of it" {
  expect table_rows(after_two_decisions()) == [
    "Apples /blog/apples.html|50,000|Forwarded|Apples /news/apples|Reopen",
    "Beans /blog/beans.html|4,000|Retired||Reopen",
    "Cherries /blog/cherries.html|300|Unmatched||Match",
    "Damsons /blog/update.html|20|Unmatched||Match",
    "Privacy /privacy|7|Same address||",
    "Links /links|1|Unmatched||Match",
  ]
}

test "a decision can be reopened, and that can be undone" {
  tab = after_two_decisions()
  tab.click("Reopen /blog/beans.html")
  expect tab.texts(css(".decision h2")) == ["Beans"]
  tab.click("Undo")
  expect tab.texts(css(".queue .title")) == ["Cherries", "Damsons", "Links"]
  show(tab, "All pages")
  tab.click("Match /links")
  expect tab.texts(css(".decision h2")) == ["Links"]
}

test "the download has the rows that the search finds" {
  tab = after_two_decisions()
  tab.type(css("input[type=search]"), "news/app")
  wait(1s)
  tab.click("Download this list")
  expect csv.rows(tab.downloads()[0].text(), ',').map(cells => cells.join("|")) == [
    "Address|Title|Visits|Status|Goes to",
    "/blog/apples.html|Apples|50000|Forwarded|/news/apples",
  ]
}
