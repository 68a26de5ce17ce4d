// An address is forwarded with or without its final slash.
import csv
import test_tabs { BrowserTab, css }
import ./tab_helpers {
  confirm_pairs, expect_routes, open_earlier_work, open_with, pattern_switch, rules_for_pairs,
  send_section, show, table_rows, totals,
}

with test_tabs

test "one rule catches both forms of a page, and the table and the spreadsheet say so" {
  set_time_limit(120s)
  tab = rules_for_pairs(
    ["/about/ > /company", "/contact > /reach-us/", "/team.html > /people"],
    more_new: "/",
  )
  expect totals(tab) == "3 forwarded, 0 retired, 0 unmatched, rules: 3"
  expect table_rows(tab) == [
    "1|One page|/about/|/company|With or without|Confirmed",
    "2|One page|/contact|/reach-us/|With or without|Confirmed",
    "3|One page|/team.html|/people|As written|Confirmed",
  ]
  expect_routes(tab, [
    "/about/ > /company", "/about > /company", "/about?x=1 > /company",
    "/about?utm_source=mail > /company", "/contact/ > /reach-us/", "/contact// > /reach-us/",
    "/team.html/", "/About", "/about-us", "/about/history",
  ])
  tab.click("Spreadsheet")
  tab.click("Download")
  expect csv.rows(tab.downloads()[2].text(), ',').map(cells => cells.join(",")) == [
    "Order,Kind,From,To,Final slash",
    "1,One page,/about/,/company,With or without",
    "2,One page,/contact,/reach-us/,With or without",
    "3,One page,/team.html,/people,As written",
  ]
}

test "a pattern that only adds a slash is shown as written, after the twin that it has to spare" {
  set_time_limit(120s)
  tab = rules_for_pairs(["a", "b", "c"].map(it => "/blog/{it} > /blog/{it}/"), more_old: "/blog/d/")
  expect table_rows(tab) == [
    "1|Leave alone|/blog/d/||With or without|Exception to rule 2: unmatched",
    `2|Pattern|/blog/{name}|/blog/{name}/|As written|Stands for 3 pairs`,
  ]
  expect_routes(tab, [
    "/blog/a > /blog/a/", "/blog/a/", "/blog/z > /blog/z/", "/blog/z/", "/blog/d",
  ])
}

test "a listed query is forwarded in either form, and any other goes where its path does" {
  set_time_limit(120s)
  tab = rules_for_pairs(
    ["/shop/?cat=2 > /ferns", "/shop/ > /store", "/?p=7 > /news"],
    more_new: "/",
  )
  expect totals(tab) == "3 forwarded, 0 retired, 0 unmatched, rules: 3"
  expect_routes(tab, [
    "/shop?cat=2 > /ferns", "/shop?utm_source=x&cat=2 > /ferns", "/shop > /store",
    "/shop?cat=9 > /store", "/?p=7 > /news", "/?p=8",
  ])
}

test "a pattern and its exceptions catch both forms, and so do the rules that replace it" {
  set_time_limit(120s)
  fruits = ["apples", "pears", "plums", "figs"].map(it => "/news/{it}/ > /blog/{it}")
  tab = rules_for_pairs(fruits + ["/news/quince/ > /recipes"], more_old: "/news/closed/")
  expect totals(tab) == "5 forwarded, 0 retired, 1 unmatched, rules: 3"
  expect_routes(tab, [
    "/news/figs > /blog/figs",
    "/news/kale > /blog/kale",
    "/news/quince > /recipes",
    "/news/closed",
  ])
  show(tab, "Match")
  tab.press("r")
  show(tab, "Rules")
  expect totals(tab) == "5 forwarded, 1 retired, 0 unmatched, rules: 3"
  expect_routes(tab, ["/news/closed"])
  show(tab, "Patterns")
  tab.click(pattern_switch)
  show(tab, "Rules")
  expect totals(tab) == "5 forwarded, 1 retired, 0 unmatched, rules: 5"
  expect_routes(tab, ["/news/figs > /blog/figs", "/news/kale"])
}

test "a pattern that was learned without the slash catches it too" {
  set_time_limit(120s)
  tab = rules_for_pairs(["aster", "iris", "lily"].map(it => "/plants/{it} > /shop/{it}/"))
  expect table_rows(tab)
    == [`1|Pattern|/plants/{name}|/shop/{name}/|With or without|Stands for 3 pairs`]
  expect_routes(tab, [
    "/plants/iris/ > /shop/iris/",
    "/plants/moss/?x=1 > /shop/moss/",
    "/plants/",
    "/plants",
    "/plants/iris/care",
  ])
}

test "a site-wide pattern still waits" {
  set_time_limit(120s)
  tab = rules_for_pairs(["about", "prices", "team"].map(it => "/{it}/ > /en/{it}"))
  expect totals(tab) == "3 forwarded, 0 retired, 0 unmatched, rules: 3"
  expect_routes(tab, ["/prices > /en/prices", "/cart", "/cart/"])
}

fn expect_twins_before_sections(tab: BrowserTab) {
  expect totals(tab) == "3 forwarded, 1 retired, 0 unmatched, rules: 4"
  show(tab, "Rules")
  expect_routes(tab, [
    "/tag/ferns > /plants/ferns",
    "/tag/roses > /blog",
    "/events/fair-2019/ > /events",
    "/tag/spam",
    "/events/summer-fair/",
  ])
}

test "a twin follows its page before its section" {
  set_time_limit(120s)
  tab = open_with(
    "/tag/ferns/\n/tag/roses/\n/tag/spam/\n/events/fair-2019",
    "/blog\n/plants/ferns\n/events",
  )
  confirm_pairs(tab, ["/tag/ferns/ > /plants/ferns"])
  tab.click(css(".queue .title", text: "/tag/spam/"))
  tab.press("r")
  send_section(tab, "/tag", "/blog")
  send_section(tab, "/events", "/events")
  expect_twins_before_sections(tab)
}

// These are as the page wrote that work before it forgave a final slash.
const earlier_lists = `{"old_text":"/tag/ferns/\n/tag/roses/\n/tag/spam/\n/events/fair-2019","new_text":"/blog\n/plants/ferns\n/events"}`
const earlier_decisions = `{"choices":{"/tag/ferns/":{"forward":"/plants/ferns"},"/tag/spam/":"retire"},"switched_off":[],"switched_on":[],"sections":{"/tag":{"forward":"/blog"},"/events":{"forward":"/events"}}}`

test "earlier work opens with no notice, and its twins are forwarded" {
  set_time_limit(120s)
  tab = open_earlier_work(earlier_lists, earlier_decisions, is_from_file: each(false, true))
  expect tab.count(css(".unreadable")) == 0
  expect_twins_before_sections(tab)
}

test "the Match screen's leads count only the form that a pattern was learned from" {
  set_time_limit(120s)
  tab = open_with("/a/x\n/a/y\n/a/z/", "/b/x\n/b/y\n/b/z")
  confirm_pairs(tab, ["/a/x > /b/x"])
  expect tab.is_visible("This pattern would also place 1 unmatched page.")
}
