import test_tabs { css, wait }
import ./tab_helpers { open_with, show, table_rows }

test "the map draws each band's visits to scale" with test_tabs {
  tab = open_with(old_text: "/blog/apples.html,Apples,200\n/blog/beans.html,Beans,40\n/privacy,,80")
  tab.press("1")
  show(tab, "Map")
  expect tab.texts(css(".left text")) == ["/blog 240", "Top level 80"]
  expect tab.texts(css(".right text")) == ["/news 200", "Top level 80", "Unmatched 40"]

  // With 320 visits, each is one unit high. The bands start at 11, and are 22 apart.
  expect tab.attribute(css("path.is-unmatched"), "d")
    == "M210 211.0 C550 211.0 550 335.0 890 335.0 V375.0 C550 375.0 550 251.0 210 251.0 Z"
  expect tab.attribute(css("path.is-forwarded"), "data-tip") == "/blog → /news: 200"
}

test "the Tab key shows each ribbon's figure, as the mouse does" with test_tabs {
  tab = open_with()
  tab.press("1")
  show(tab, "Map")
  tab.focus(css("[role=tabpanel]"))
  for figure in ["/blog → /news: 50,000", "/blog → Unmatched: 4,320"] {
    tab.press("tab")
    wait(1s)
    expect tab.is_visible(figure)
  }
}

test "the map cuts a folder's name at a dot, and the Sections screen doesn't" with test_tabs {
  set_time_limit(120s)
  tab = open_with("/v1.0/a,A,100\n/v2/a,C,1\n/v2.1/a,D,50\n/v2.1/b,E,50", "/x")
  show(tab, "Map")
  expect tab.texts(css(".left text")) == ["/v2 101", "Top level 100"]
  expect tab.texts(css(".right text")) == ["Unmatched 201"]
  show(tab, "Sections")
  expect table_rows(tab, inside: ".backlogs")
    == ["/v2.1|2|100|Covers unlisted addresses too|Preview"]
}
