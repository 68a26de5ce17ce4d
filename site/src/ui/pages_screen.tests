import test_tabs { BrowserTab, css, wait }
import ../helpers { archive_site, relaunched_site }
import ./tab_helpers {
  expect_routes, open_with, pick_new_page, preview_section, retire_section, send_section, show,
  table_rows, totals,
}

with test_tabs

fn after_two_decisions() -> BrowserTab {
  tab = open_with()
  tab.press("1")
  tab.press("r")
  show(tab, "All pages")
  tab
}

test "every old page is listed with what became of it" {
  expect table_rows(after_two_decisions()) == [
    "Apples /blog/apples.html|50,000|Forwarded|Apples /news/apples|Reopen",
    "Beans /blog/beans.html|4,000|Retired||Reopen",
    "Cherries /blog/cherries.html|300|Unmatched||Match",
    "Damsons /blog/update.html|20|Unmatched||Match",
    "Privacy /privacy|7|Same address||",
    "Links /links|1|Unmatched||Match",
  ]
}

test "a decision can be reopened, and that can be undone" {
  tab = after_two_decisions()
  tab.click("Reopen /blog/beans.html")
  expect tab.texts(css(".decision h2")) == ["Beans"]
  tab.click("Undo")
  expect tab.texts(css(".queue .title")) == ["Cherries", "Damsons", "Links"]
  show(tab, "All pages")
  tab.click("Match /links")
  expect tab.texts(css(".decision h2")) == ["Links"]
}

test "the download has the rows that the search finds" {
  tab = after_two_decisions()
  tab.type(css("input[type=search]"), "news/app")
  wait(1s)
  tab.click("Download this list")
  expect csv.rows(tab.downloads()[0].text(), ',').map(cells => cells.join("|")) == [
    "Address|Title|Visits|Status|Goes to",
    "/blog/apples.html|Apples|50000|Forwarded|/news/apples",
  ]
}

test "a page that its section decides names it, in the table and in the download" {
  set_time_limit(120s)
  tab = open_with("/a/x,3\n/a/b/y,2\n/c,1", "/new")
  send_section(tab, "/a", "/new")
  retire_section(tab, "/a/b")
  show(tab, "All pages")
  expect table_rows(tab) == [
    "/a/x|3|Forwarded with /a|/new|Decide",
    "/a/b/y|2|Retired with /a/b||Decide",
    "/c|1|Unmatched||Match",
  ]
  tab.click("Download this list")
  expect csv.rows(tab.downloads()[0].text(), ',').map(cells => cells.join("|")) == [
    "Address|Title|Visits|Status|Goes to|Section",
    "/a/x||3|Forwarded|/new|/a",
    "/a/b/y||2|Retired||/a/b",
    "/c||1|Unmatched||",
  ]
}

test "a page can be retired from its section, and reopening it returns it there" {
  set_time_limit(120s)
  tab = open_with(archive_site, relaunched_site)
  preview_section(tab, "/tag")
  tab.click("Confirm 1 strong match first")
  pick_new_page(tab, "/blog")
  show(tab, "All pages")
  tab.click("Decide /tag/spam/")
  tab.click("Retire this page")
  expect totals(tab) == "3 forwarded, 1 retired, 7 unmatched, rules: 3"
  show(tab, "Rules")
  expect_routes(tab, [
    "/tag/ferns/ > /plants/ferns", "/tag/ferns/?page=3 > /plants/ferns",
    "/tag/ferns/page/2/ > /blog", "/tag/spam/",
  ])
  show(tab, "All pages")
  tab.click("Reopen /tag/spam/")
  expect table_rows(tab).last() == "/tag/spam/|1|Forwarded with /tag|/blog|Decide"
  expect totals(tab) == "4 forwarded, 0 retired, 7 unmatched, rules: 2"
  show(tab, "Rules")
  expect_routes(tab, ["/tag/spam/ > /blog"])
  show(tab, "Sections")
  tab.click("Remove /tag")
  expect totals(tab) == "1 forwarded, 0 retired, 10 unmatched, rules: 1"
}

test "a page of a retired section can be given a partner of its own, or be left as it is" {
  set_time_limit(120s)
  tab = open_with(archive_site, relaunched_site)
  retire_section(tab, "/tag")
  show(tab, "All pages")
  tab.click("Decide /tag/spam/")
  tab.click("Leave it with its section")
  tab.click("Decide /tag/ferns/")
  tab.click("Confirm /plants/ferns")
  tab.click("Decide /tag/roses/")
  pick_new_page(tab, "/blog")
  expect table_rows(tab).filter(row => row.starts_with("/tag/")) == [
    "/tag/ferns/|50|Forwarded|/plants/ferns|Reopen",
    "/tag/roses/|30|Forwarded|/blog|Reopen",
    "/tag/ferns/page/2/|5|Retired with /tag||Decide",
    "/tag/spam/|1|Retired with /tag||Decide",
  ]
}
