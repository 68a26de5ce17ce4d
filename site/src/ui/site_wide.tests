// A site-wide pattern stays out of the rules until the editor switches it on.
import test_tabs { BrowserTab, css }
import ./tab_helpers {
  expect_routes, open_earlier_work, open_in_another_browser, pattern_switch, php_site, replace_list,
  rules_after_confirming, show, tidy_site,
}

with test_tabs

test "pages that lose their ending don't take the login page with them" {
  expect_routes(rules_after_confirming(4, php_site, tidy_site), [
    "/team.php > /team/", "/wp-login.php", "/index.php",
  ])
}

test "posts that move under a folder don't take the cart with them" {
  tab = rules_after_confirming(2, "/apples/\n/pears/", "/blog/apples/\n/blog/pears/")
  expect_routes(tab, ["/apples/ > /blog/apples/", "/cart/"])
  expect tab.is_visible("2 confirmed pairs in 2 rules")
}

// Flips the switch of the one pattern, and goes back to the rules.
fn flip(tab: BrowserTab) {
  show(tab, "Patterns")
  tab.click(pattern_switch)
  show(tab, "Rules")
}

test "a waiting pattern is previewed, and confirming its matches doesn't switch it on" {
  set_time_limit(120s)
  tab = rules_after_confirming(3, php_site, tidy_site)
  show(tab, "Match")
  tab.click(`Preview /{name}.php`)
  expect tab.texts(css(".preview h2")) == [`/{name}.php → /{name}/`]
  expect tab.has_text(css(".site-wide"), "own unlisted addresses, such as a login page")
  expect tab.has_text(css(".site-wide"), "Putting those on the new list protects them")
  expect not tab.is_checked(pattern_switch)
  tab.click("Confirm 1 strong match")
  expect not tab.is_checked(pattern_switch)
    and tab.has_text(css(".verdict"), "until you switch it on")
  show(tab, "Rules")
  expect tab.is_visible("4 confirmed pairs in 4 rules")
  expect tab.texts(css(".waiting .pattern")) == [`/{name}.php → /{name}/`]
  expect_routes(tab, ["/team.php > /team/", "/wp-login.php", "/index.php"])
}

test "the Rules screen names a waiting pattern and leads to its preview, until it's switched on" {
  set_time_limit(120s)

  // The posts' pattern catches more, so its preview is the one that would open otherwise.
  posts = List.filled_by(5, n => "/post{n}")
  tab = rules_after_confirming(
    9,
    "{php_site}\n{posts.map(it => "/blog{it}").join("\n")}",
    "{tidy_site}\n{posts.map(it => "/news{it}").join("\n")}",
  )
  expect tab.texts(css(".waiting .pattern")) == [`/{name}.php → /{name}/`]
  tab.click(css(".waiting button"))
  expect tab.texts(css(".preview h2")) == [`/{name}.php → /{name}/`]
  tab.click(pattern_switch)
  show(tab, "Rules")
  expect tab.is_visible("9 confirmed pairs in 2 rules") and tab.count(css(".waiting")) == 0
}

test "switching it on can be undone, and it can be switched off" {
  set_time_limit(120s)
  tab = rules_after_confirming(4, php_site, tidy_site)
  flip(tab)
  expect tab.is_visible("4 confirmed pairs in 1 rule")
  expect_routes(tab, ["/team.php > /team/", "/wp-login.php > /wp-login/"])
  tab.click("Undo")
  expect tab.is_visible("4 confirmed pairs in 4 rules")
  tab.click("Redo")
  expect tab.is_visible("4 confirmed pairs in 1 rule")
  flip(tab)
  expect tab.is_visible("4 confirmed pairs in 4 rules") and tab.count(css(".waiting")) == 0
}

test "it stays on through more pairs, edited lists, a reload and a project file" {
  set_time_limit(120s)
  tab = rules_after_confirming(3, php_site, tidy_site)
  flip(tab)
  show(tab, "Match")
  tab.press("1")
  replace_list(tab, "New", "{tidy_site}\n/wp-login.php")
  expect_login_is_kept(tab)
  tab.reload()
  expect_login_is_kept(tab)
  expect_login_is_kept(open_in_another_browser(tab))
}

fn expect_login_is_kept(tab: BrowserTab) {
  show(tab, "Rules")
  expect tab.is_visible("4 confirmed pairs in 2 rules")
  expect_routes(tab, ["/team.php > /team/", "/wp-login.php"])
}

test "a pattern that widens until it's site-wide waits, though it was switched on before" {
  set_time_limit(120s)
  tab = rules_after_confirming(
    2,
    "/shop/spade.php\n/shop/fork.php\n/help/returns.php",
    "/\n/shop/spade/\n/shop/fork/\n/help/returns/",
  )
  expect tab.is_visible("2 confirmed pairs in 1 rule")
  flip(tab)
  expect tab.is_visible("2 confirmed pairs in 2 rules")
  flip(tab)
  expect tab.is_visible("2 confirmed pairs in 1 rule")
  show(tab, "Patterns")
  expect tab.count(css(".site-wide")) == 0
  show(tab, "Match")
  tab.press("1")
  show(tab, "Patterns")
  expect tab.texts(css(".preview h2")) == [`/{folder}/{name}.php → /{folder}/{name}/`]
  expect not tab.is_checked(pattern_switch)
  show(tab, "Rules")
  expect_routes(tab, [
    "/shop/spade.php > /shop/spade/",
    "/shop/fork.php > /shop/fork/",
    "/help/returns.php > /help/returns/",
    "/wp-admin/admin.php",
  ])
  flip(tab)
  expect tab.is_visible("3 confirmed pairs in 1 rule")
}

// These two have work as the page wrote it before any pattern had to be switched on.
test "earlier work opens with its pairs, and its site-wide pattern waiting" {
  tab = open_earlier_work(
    `{"old_text":"/about.php\n/contact.php\n/prices.php\n/team.php","new_text":"/\n/about/\n/contact/\n/prices/\n/team/"}`,
    `{"choices":{"/about.php":{"forward":"/about/"},"/contact.php":{"forward":"/contact/"},"/prices.php":{"forward":"/prices/"},"/team.php":{"forward":"/team/"}},"switched_off":[]}`,
    is_from_file: each(false, true),
    draft: "null",
  )
  show(tab, "Rules")
  expect tab.is_visible("4 confirmed pairs in 4 rules")
  show(tab, "Patterns")
  expect tab.has_text(css(".verdict"), "until you switch it on")
}

test "a pattern that was switched off in earlier work is still off" {
  tab = open_earlier_work(
    `{"old_text":"/blog/apples.html\n/blog/pears.html","new_text":"/news/apples\n/news/pears"}`,
    `{"choices":{"/blog/apples.html":{"forward":"/news/apples"},"/blog/pears.html":{"forward":"/news/pears"}},"switched_off":["/blog/?.html /news 1"]}`,
    is_from_file: each(false, true),
    draft: "null",
  )
  show(tab, "Rules")
  expect tab.is_visible("2 confirmed pairs in 2 rules")
  show(tab, "Patterns")
  expect not tab.is_checked(pattern_switch) and tab.has_text(css(".verdict"), "switched it off")
}
