import test_tabs { BrowserTab, css, open_tab }
import ../helpers { archive_site, relaunched_site }
import ./tab_helpers {
  confirm_pairs, expect_routes, open_with, pattern_switch, pick_new_page, preview_section,
  retire_section, saved_choices, send_section, show, table_rows, totals,
}

with test_tabs

fn on_sections() -> BrowserTab {
  tab = open_with(archive_site, relaunched_site)
  show(tab, "Sections")
  tab
}

test "a section is sent in one step, and takes one rule" {
  set_time_limit(120s)
  tab = on_sections()
  expect table_rows(tab, inside: ".backlogs") == [
    "/tag|4|86|Covers unlisted addresses too|Preview",
    "/forum|4|65|Covers unlisted addresses too|Preview",
    "/events|2|14|Covers only listed pages|Preview",
  ]
  tab.click("Preview /tag")
  pick_new_page(tab, "/blog")
  expect totals(tab) == "4 forwarded, 0 retired, 7 unmatched, rules: 1"
  expect tab.texts(css(".backlogs .address")) == ["/forum", "/events"]
  expect table_rows(tab, inside: ".decided")
    == ["/tag|/blog|Covers unlisted addresses too|Change Remove"]
  show(tab, "Rules")
  expect_routes(tab, [
    "/tag/ferns/page/2/ > /blog", "/tag > /blog", "/tag/new/feed/?x=1 > /blog",
    "/tag/roses/?utm_source=mail > /blog", "/tags.html", "/tagged/x", "/tag.html", "/Tag/ferns/",
  ])
  tab.click("Undo")
  expect totals(tab) == "0 forwarded, 0 retired, 11 unmatched, rules: 0"
}

test "a preview has the pages that would be taken, and can confirm their strong matches first" {
  set_time_limit(120s)
  tab = on_sections()
  tab.click("Preview /tag")
  expect tab.texts(css(".figures"))
    == ["A decision would take 4 pages with 86 visits. 1 page has a strong match."]
  expect table_rows(tab, inside: "dialog")
    == ["/tag/ferns/|50|/plants/ferns", "/tag/roses/|30|", "/tag/ferns/page/2/|5|", "/tag/spam/|1|"]
  tab.click("Confirm 1 strong match first")
  expect saved_choices(tab) == ["/tag/ferns/ > /plants/ferns"]
  expect tab.texts(css(".figures"))
    == ["A decision would take 3 pages with 36 visits. 0 pages have a strong match."]
  tab.click("Cancel")
  expect totals(tab) == "1 forwarded, 0 retired, 10 unmatched, rules: 1"
}

test "a strong match that a section has taken is offered in a section's preview, and nowhere else" {
  set_time_limit(120s)
  tab = open_with(archive_site, relaunched_site)
  expect tab.is_visible("Review 1 strong match")
  send_section(tab, "/tag", "/blog")
  show(tab, "Match")
  expect not tab.is_visible("Review 1 strong match")
  preview_section(tab, each("/tag", "/tag/ferns"))
  tab.click("Confirm 1 strong match first")
  expect saved_choices(tab) == ["/tag/ferns/ > /plants/ferns"]
}

test "changing a section's decision, and removing it, are each one step to undo" {
  set_time_limit(120s)
  tab = on_sections()
  retire_section(tab, "/forum")
  tab.click("Change /forum")
  expect tab.texts(css(".standing")) == ["Covers unlisted addresses too You've retired it."]
  pick_new_page(tab, "/community")
  tab.click("Remove /forum")
  for expected in [
    "0 forwarded, 0 retired, 11 unmatched, rules: 0",
    "4 forwarded, 0 retired, 7 unmatched, rules: 1",
    "0 forwarded, 4 retired, 7 unmatched, rules: 0",
  ] {
    expect totals(tab) == expected
    tab.click("Undo")
  }

  expect totals(tab) == "0 forwarded, 0 retired, 11 unmatched, rules: 0" and tab.is_disabled("Undo")
}

test "a section that can't be decided is refused, with the reason" {
  set_time_limit(120s)
  tab = on_sections()
  for (typed, reason) in [
    ("/", "That's the whole site, which can't be a section."),
    ("/forum/viewtopic.php?t=1", "A section can't have a query. It has its pages with any query."),
    ("/for", "The old list has no page in that section."),
    ("forum", "Type a path that starts with a slash, or paste a URL."),
  ] {
    preview_section(tab, typed)
    expect tab.texts(css(".refusal")) == [reason] and tab.count(css(".section-preview")) == 0
  }

  preview_section(tab, "/forum/")
  expect tab.count(css(".refusal")) == 0 and tab.texts(css(".section-preview h2")) == ["/forum"]
}

test "two tabs that each decide a section keep both decisions" {
  set_time_limit(120s)
  (first, second) = (on_sections(), open_tab("/"))
  preview_section(first, "/tag")
  retire_section(second, "/forum")
  pick_new_page(first, "/blog")
  for tab in [first, second] {
    expect totals(tab) == "4 forwarded, 4 retired, 3 unmatched, rules: 1"
  }
}

test "a pattern that reaches into a shared section is named beside it, until it's switched off" {
  set_time_limit(120s)
  tab = open_with("/shop/spade\n/shop/fork\n/shop/rake\n/shop/hoe\n/shop/twine", "/\n/shop")
  confirm_pairs(tab, ["/shop/spade > /shop", "/shop/fork > /shop"])
  send_section(tab, "/shop", "/shop")
  expect totals(tab) == "5 forwarded, 0 retired, 0 unmatched, rules: 1"
  expect tab.texts(css(".decided .pattern-note"))
    == [`But the pattern /shop/{name} → /shop forwards unlisted addresses too.`]
  show(tab, "Rules")
  expect_routes(tab, ["/shop/cart > /shop"])
  show(tab, "Patterns")
  tab.click(pattern_switch)
  expect totals(tab) == "5 forwarded, 0 retired, 0 unmatched, rules: 5"
  show(tab, "Rules")
  expect_routes(tab, ["/shop/cart"])
  show(tab, "Sections")
  expect table_rows(tab, inside: ".decided")
    == ["/shop|/shop|Covers only listed pages|Change Remove"]
}

test "a pattern is named only beside the shared sections whose old pages it catches" {
  set_time_limit(120s)
  tab = open_with("/a/x\n/a/y\n/a/z\n/a/w/\n/c/x", "/a/w/live\n/b/x\n/b/y\n/b/z\n/c")
  confirm_pairs(tab, ["/a/x > /b/x", "/a/y > /b/y", "/a/z > /b/z"])
  for section in ["/a/w", "/a/x", "/c"] { retire_section(tab, section) }
  expect table_rows(tab, inside: ".decided").map(row => row.contains(`/a/{name}`))
    == [true, false, false]
}
