import test_tabs { css }
import ../servers { ask_apache, ask_nginx }
import ./tab_helpers {
  answer_to, confirm_pairs, download_both, new_site, open_with, retire_section,
  rules_after_confirming, send_section, show, table_rows,
}

with test_tabs

test "with nothing confirmed there are no rules, however strong the suggestions" {
  tab = open_with()
  show(tab, "Rules")
  tab.press("1")
  expect tab.is_visible("0 confirmed pairs in 0 rules") and not tab.is_visible("Download")
}

test "a weak match that a pattern would catch gets an exception" {
  tab = rules_after_confirming(3)
  expect tab.is_visible("3 confirmed pairs in 2 rules")
  expect tab.is_visible("These rules don't forward the 2 pages that are still unmatched.")
  expect table_rows(tab) == [
    `1|Leave alone|/blog/update.html||As written|Exception to rule 2: unmatched`,
    `2|Pattern|/blog/{name}.html|/news/{name}|As written|Stands for 3 pairs`,
  ]
}

test "a page that goes elsewhere comes before its pattern" {
  tab = rules_after_confirming(3)
  show(tab, "Match")
  tab.type("Search the new site", "plums")
  tab.press("enter")
  show(tab, "Rules")
  expect table_rows(tab)[0]
    == "1|One page|/blog/update.html|/fruit/plums|As written|Exception to rule 2"
}

test "a new page that a pattern would catch is left alone, with a warning about later ones" {
  tab = rules_after_confirming(4, new_text: "{new_site}\n/blog/live.html")
  expect table_rows(tab)[0]
    == "1|Leave alone|/blog/live.html||As written|Exception to rule 2: exists on the new site"
  expect tab.count(css(".shared-shape")) == 1
  tab.click("Use a rule for each pair instead")
  expect tab.is_visible("4 confirmed pairs in 4 rules") and tab.count(css(".shared-shape")) == 0
}

test "an address can be tried" {
  tab = rules_after_confirming(3)
  answers = [
    "https://example.com/blog/beans.html?x=1", "/blog/other.html", "/blog/update.html", "/privacy",
  ].map(typed => answer_to(tab, typed))

  expect answers == [
    "Rule 2 forwards it to /news/beans, which is on the new site.",
    "Rule 2 forwards it to /news/other, which isn't on the new site's list.",
    "Rule 1 keeps it at this address, which isn't on the new site's list.",
    "No rule catches this address, which is on the new site.",
  ]
}

test "each download does what the page shows" {
  tab = rules_after_confirming(3)
  files = download_both(tab)
  expect tab.downloads().map(file => file.name) == ["redirects.htaccess", "redirects.conf"]
  expect ask_apache(files[0], "/blog/beans.html") == "/news/beans"
  expect ask_nginx(files[1], "/blog/beans.html") == "/news/beans"
  expect ask_nginx(files[1], "/blog/update.html") is none
}

test "the page and its downloads agree on a tagged link" {
  old_text = """
    /advice.php?id=4&utm_source=mail, Dividing hostas, 900
    /advice.php, Advice, 300
    /?p=12, Leaf mould, 200
    /advice.php?id=7, Watering, 5
    """
  new_text = """
    /, Home
    /guides/hostas, Dividing hostas
    /guides, Advice
    /journal/leaf-mould, Leaf mould
    /advice.php?id=9, Ask a gardener
    """
  tab = rules_after_confirming(3, old_text, new_text)
  expect tab.is_visible("3 confirmed pairs in 5 rules")
  request = "/advice.php?id=4&utm_source=mail"
  expect answer_to(tab, request)
    == "Rule 1 forwards it to /guides/hostas, which is on the new site."
  files = download_both(tab)
  expect ask_apache(files[0], request) == "/guides/hostas"
  expect ask_nginx(files[1], request) == "/guides/hostas"
}

test "the page and its downloads agree on names with punctuation" {
  old_text = """
    /blog/café.html, Café, 40
    /blog/apples.html, Apples, 30
    /blog/pears.html, Pears, 20
    /blog/mother's-day.html, Mother's Day, 10
    """
  new_text = """
    /news/café, Café
    /news/apples, Apples
    /news/pears, Pears
    /news/mother's-day, Mother's Day
    /blog/prices%282027%29.html
    """
  tab = rules_after_confirming(4, old_text, new_text)
  expect tab.is_visible("4 confirmed pairs in 1 rule")
  (confirmed, alive) = ("/blog/mother's-day.html", "/blog/prices%282027%29.html")
  expect answer_to(tab, confirmed)
    == "Rule 1 forwards it to /news/mother%27s-day, which is on the new site."
  expect answer_to(tab, alive) == "No rule catches this address, which is on the new site."
  files = download_both(tab)
  expect ask_apache(files[0], confirmed) == "/news/mother's-day"
  expect ask_nginx(files[1], confirmed) == "/news/mother's-day"
  expect ask_apache(files[0], alive) is none and ask_nginx(files[1], alive) is none
}

test "a link can be tried even if its tag has a stray percent sign" {
  tab = rules_after_confirming(3)
  request = "/blog/beans.html?utm_campaign=50%off"
  expect ask_nginx(download_both(tab)[1], request) == "/news/beans"
  expect answer_to(tab, request) == "Rule 2 forwards it to /news/beans, which is on the new site."
}

test "no character in a tag changes the answer for an address" {
  set_time_limit(120s)
  tab = rules_after_confirming(3)
  for code in 0x20..0x7f {
    char = Char(u8(code))
    expect answer_to(tab, "/blog/beans.html?utm_{char}&gclid=1{char}")
      == "Rule 2 forwards it to /news/beans, which is on the new site."
  }
}

test "a link can be tried even if the rest of its query has a stray percent sign" {
  tab = rules_after_confirming(3)
  request = "/blog/beans.html?offer=50%"
  expect ask_nginx(download_both(tab)[1], request) == "/news/beans"
  expect answer_to(tab, request) == "Rule 2 forwards it to /news/beans, which is on the new site."
}

test "there's a warning if a rule is too long for nginx" {
  tab = rules_after_confirming(1, "/{"ก".repeat(160)},Seeds", "/seeds,Seeds")
  expect tab.count(css(".too-long")) == 0
  tab.click("nginx")
  expect tab.has_text(css(".too-long"), "Rule 1 may be too long for nginx")
}

test "a download has a warning just if one of its lines is over its server's limit" {
  set_time_limit(120s)
  count = each(1, 3, 6)
  (from, to) = each(
    (Text("/{"я".repeat(80 * count)}"), Text("/new")),
    (Text("/old?a{"&a".repeat(20 * count)}"), Text("/new")),
    (Text("/old"), Text("/{"a".repeat(1600 * count)}")),
  )
  tab = rules_after_confirming(1, "{from},Seeds", "{to},Seeds")
  for index, (server, limit) in [("Apache", 8190), ("nginx", 4095)] {
    tab.click(server)
    tab.click("Download")
    is_over = tab.downloads()[index].text().lines().any(line => line.size > limit)
    expect is_over == (1600 * count > limit)
    expect tab.count(css(".too-long")) == if is_over { 1 } else { 0 }
  }
}

test "no label is cut off in the rules table" {
  set_time_limit(120s)
  tab = open_with("/forum/a\n/forum/private/b", "/community")
  tab.resize(each(1280, 1024), 800)
  send_section(tab, "/forum", "/community")
  retire_section(tab, "/forum/private")
  show(tab, "Rules")
  expect not tab.overflows_horizontally(css("td", text: "Retired section"))
}

test "a listed query that's left alone is an exception to its path's rule" {
  set_time_limit(120s)
  tab = open_with(
    "/shop.php\n/shop.php?id=1\n/shop.php?id=2\n/shop.php?id=3",
    "/store\n/shop.php?id=3",
  )
  confirm_pairs(tab, ["/shop.php > /store"])
  tab.click(css(".queue .title", text: "/shop.php?id=1"))
  tab.click("Retire this page")
  show(tab, "Rules")
  expect table_rows(tab) == [
    "1|Leave alone|/shop.php?id=1||As written|Exception to its path's rule: retired",
    "2|Leave alone|/shop.php?id=2||As written|Exception to its path's rule: unmatched",
    "3|Leave alone|/shop.php?id=3||As written|Exception to its path's rule: exists on the new site",
    "4|One page|/shop.php|/store|As written|Confirmed",
  ]
  expect answer_to(tab, "/shop.php?id=9")
    == "Rule 4 forwards it to /store, which is on the new site."
}
