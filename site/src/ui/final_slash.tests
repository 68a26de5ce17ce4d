// An address is forwarded with or without its final slash.
import csv
import test_tabs { BrowserTab, css, open_blank_tab }
import ./tab_helpers {
  confirm_pairs, expect_routes, open_file, open_with, send_section, show, table_rows, totals,
}

with test_tabs

// Opens on the Rules screen, with both sides of each pair listed, and each pair confirmed.
fn with_confirmed(pairs: [Text], more_old: Str = "", more_new: Str = "") -> BrowserTab {
  old_list = pairs.map(pair => Text(pair.cut_text(" > ").0)).join("\n")
  new_list = Set.of(pairs.map(pair => Text(pair.cut_text(" > ").1 else ""))).keys().join("\n")
  tab = open_with("{old_list}\n{more_old}", "{new_list}\n{more_new}")
  confirm_pairs(tab, pairs)
  show(tab, "Rules")
  tab
}

test "one rule catches both forms of a page, and the table and the spreadsheet say so" {
  set_time_limit(120s)
  tab = with_confirmed(
    ["/about/ > /company", "/contact > /reach-us/", "/team.html > /people"],
    more_new: "/",
  )
  expect totals(tab) == "3 forwarded, 0 retired, 0 unmatched, rules: 3"
  expect table_rows(tab) == [
    "1|One page|/about/|/company|With or without|Confirmed",
    "2|One page|/contact|/reach-us/|With or without|Confirmed",
    "3|One page|/team.html|/people|As written|Confirmed",
  ]
  expect_routes(tab, [
    "/about/ > /company", "/about > /company", "/about?x=1 > /company",
    "/about?utm_source=mail > /company", "/contact/ > /reach-us/", "/contact// > /reach-us/",
    "/team.html/", "/About", "/about-us", "/about/history",
  ])
  tab.click("Spreadsheet")
  tab.click("Download")
  expect csv.rows(tab.downloads()[2].text(), ',').map(cells => cells.join(",")) == [
    "Order,Kind,From,To,Final slash",
    "1,One page,/about/,/company,With or without",
    "2,One page,/contact,/reach-us/,With or without",
    "3,One page,/team.html,/people,As written",
  ]
}

test "a pattern that only adds a slash is shown as written, after the twin that it has to spare" {
  set_time_limit(120s)
  tab = with_confirmed(["a", "b", "c"].map(it => "/blog/{it} > /blog/{it}/"), more_old: "/blog/d/")
  expect table_rows(tab) == [
    "1|Leave alone|/blog/d/||With or without|Exception to rule 2: unmatched",
    `2|Pattern|/blog/{name}|/blog/{name}/|As written|Stands for 3 pairs`,
  ]
  expect_routes(tab, [
    "/blog/a > /blog/a/", "/blog/a/", "/blog/z > /blog/z/", "/blog/z/", "/blog/d",
  ])
}
