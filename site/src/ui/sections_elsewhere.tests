// What the other screens make of a section's decision.
import test_tabs { css }
import ../helpers { archive_site, relaunched_site }
import ./tab_helpers {
  expect_routes, open_and_confirm, open_with, pattern_switch, pick_new_page, preview_section,
  retire_section, send_section, show, table_rows, totals,
}

with test_tabs

test "the Match screen leads to the current page's section, if that's listed" {
  set_time_limit(120s)
  tab = open_with(archive_site, relaunched_site)
  tab.click(css(".queue .title", text: "/tags.html"))
  expect tab.count(css(".section-lead")) == 0
  tab.click(css(".queue .title", text: "/forum/private/staff"))
  expect tab.texts(css(".section-lead p"))
    == ["Its section has 4 unmatched pages, which you can decide at once."]
  tab.click("Preview /forum")
  pick_new_page(tab, "/community")
  expect tab.texts(css("h1")) == ["Sections"]
  show(tab, "Match")
  expect tab.texts(css(".queue .title")).all(title => not title.starts_with("/forum"))
  expect tab.count(css(".queue .title")) == 7
}

test "a shared section covers only its listed pages" {
  set_time_limit(120s)
  tab = open_with(archive_site, relaunched_site)
  send_section(tab, "/events", "/events")
  expect table_rows(tab, inside: ".decided")
    == ["/events|/events|Covers only listed pages|Change Remove"]
  show(tab, "Rules")
  expect tab.is_visible("2 forwarded pages in 2 rules")
  expect table_rows(tab) == [
    "1|One page|/events/fair-2019|/events|With or without|Sent with /events",
    "2|One page|/events/walk-2020|/events|With or without|Sent with /events",
  ]
  expect_routes(tab, [
    "/events/fair-2019 > /events",
    "/events/fair-2019?x=1 > /events",
    "/events",
    "/events/open-day",
    "/events/summer-fair",
  ])
}

test "the rules table has the sections and their exceptions, and the map counts their pages" {
  set_time_limit(120s)
  tab = open_with(archive_site, relaunched_site)
  tab.press("1")
  tab.press("r")
  send_section(tab, "/tag", "/blog")
  send_section(tab, "/forum", "/community")
  retire_section(tab, "/forum/private")
  show(tab, "Rules")
  expect tab.is_visible("5 forwarded pages in 5 rules")
  expect table_rows(tab) == [
    "1|Leave alone|/forum/viewtopic.php?t=1||As written|Exception to rule 5: retired",
    "2|One page|/tag/ferns/|/plants/ferns|With or without|Exception to rule 4",
    "3|Retired section|/forum/private||With or without|Its section decides 2 pages, and unlisted addresses",
    "4|Section|/tag|/blog|With or without|Its section decides 3 pages, and unlisted addresses",
    "5|Section|/forum|/community|With or without|Its section decides 1 page, and unlisted addresses",
  ]
  show(tab, "Map")
  expect tab.texts(css(".map .right text"))
    == ["Top level 56", "/plants 50", "Retired 45", "Unmatched 18"]
}

// The first four pages have strong matches.
const old_fruit = "/news/apples.html\n/news/pears.html\n/news/plums.html\n/news/figs.html\n/news/closed.html\n/news/2019/"
const new_fruit = "/blog\n/blog/apples\n/blog/pears\n/blog/plums\n/blog/figs"

test "a pattern comes before its section, and its preview names the section" {
  set_time_limit(120s)
  tab = open_and_confirm(4, old_fruit, new_fruit)
  send_section(tab, "/news", "/blog")
  show(tab, "Rules")
  expect table_rows(tab) == [
    `1|One page|/news/closed.html|/blog|As written|Exception to rule 2: sent with /news`,
    `2|Pattern|/news/{name}.html|/blog/{name}|As written|Stands for 4 pairs`,
    `3|Section|/news|/blog|With or without|Its section decides 2 pages, and unlisted addresses`,
  ]
  expect_routes(tab, [
    "/news/figs.html > /blog/figs", "/news/kale.html > /blog/kale", "/news/closed.html > /blog",
    "/news/2019/ > /blog", "/news/feed > /blog",
  ])
  show(tab, "Patterns")
  expect table_rows(tab)[0] == "/news/closed.html|/blog/closed|0|Forwarded with /news|"
  tab.click(pattern_switch)
  expect totals(tab) == "6 forwarded, 0 retired, 0 unmatched, rules: 5"
  show(tab, "Rules")
  expect_routes(tab, ["/news/kale.html > /blog"])
}

test "a pattern's preview says which of its pages are retired with their section" {
  set_time_limit(120s)
  tab = open_and_confirm(4, old_fruit, new_fruit)
  retire_section(tab, "/news")
  show(tab, "Patterns")
  expect table_rows(tab)[0] == "/news/closed.html|/blog/closed|0|Retired with /news|"
}

test "five thousand topics of one script take one rule" {
  set_time_limit(120s)
  topics = List.filled_by(5000, n => "/viewtopic.php?t={n + 1}")
  tab = open_with("/café/menu\n{topics.join("\n")}", "/\n/community")
  for typed in ["/", "/viewtopic.php?t=1", "/view"] {
    preview_section(tab, typed)
    expect tab.count(css(".refusal")) == 1 and tab.count(css(".section-preview")) == 0
  }

  send_section(tab, "https://example.com/viewtopic.php", "/community")
  send_section(tab, "/caf%C3%A9/", "/")
  expect totals(tab) == "5,001 forwarded, 0 retired, 0 unmatched, rules: 2"
  show(tab, "Rules")
  expect_routes(tab, [
    "/viewtopic.php?t=5001 > /community",
    "/caf%c3%a9//hours > /",
    "/viewtopic.php5",
    "/viewtopicXphp",
  ])
}
