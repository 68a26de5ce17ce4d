// A site-wide pattern stays out of the rules until the editor switches it on.
import test_tabs { BrowserTab, css, open_blank_tab, open_tab }
import ./tab_helpers { choose, expect_routes, open_file, open_with, php_site, show, tidy_site }

with test_tabs

const switch = "Allow this pattern in the rules"

// Confirms the first suggestion for each of the first few pages, and shows the rules.
fn with_confirmed(pairs: Int, old_text: Str = php_site, new_text: Str = tidy_site) -> BrowserTab {
  tab = open_with(old_text, new_text)
  for _ in 0..pairs { tab.press("1") }
  show(tab, "Rules")
  tab
}

test "pages that lose their ending don't take the login page with them" {
  expect_routes(with_confirmed(4), ["/team.php > /team/", "/wp-login.php", "/index.php"])
}

test "posts that move under a folder don't take the cart with them" {
  tab = with_confirmed(2, "/apples/\n/pears/", "/blog/apples/\n/blog/pears/")
  expect_routes(tab, ["/apples/ > /blog/apples/", "/cart/"])
  expect tab.is_visible("2 confirmed pairs in 2 rules")
}

// Flips the switch of the one pattern, and goes back to the rules.
fn flip(tab: BrowserTab) {
  show(tab, "Patterns")
  tab.click(switch)
  show(tab, "Rules")
}

test "a waiting pattern is previewed, and confirming its matches doesn't switch it on" {
  set_time_limit(120s)
  tab = with_confirmed(3)
  show(tab, "Match")
  tab.click(`Preview /{name}.php`)
  expect tab.texts(css(".preview h2")) == [`/{name}.php → /{name}/`]
  expect tab.has_text(css(".site-wide"), "own unlisted addresses, such as a login page")
  expect tab.has_text(css(".site-wide"), "Putting those on the new list protects them")
  expect not tab.is_checked(switch)
  tab.click("Confirm 1 strong match")
  expect not tab.is_checked(switch) and tab.has_text(css(".verdict"), "until you switch it on")
  show(tab, "Rules")
  expect tab.is_visible("4 confirmed pairs in 4 rules")
  expect tab.texts(css(".waiting .pattern")) == [`/{name}.php → /{name}/`]
  expect_routes(tab, ["/team.php > /team/", "/wp-login.php", "/index.php"])
}

test "the Rules screen names a waiting pattern and leads to its preview, until it's switched on" {
  set_time_limit(120s)

  // The posts' pattern catches more, so its preview is the one that would open otherwise.
  posts = List.filled_by(5, n => "/post{n}")
  tab = with_confirmed(
    9,
    "{php_site}\n{posts.map(it => "/blog{it}").join("\n")}",
    "{tidy_site}\n{posts.map(it => "/news{it}").join("\n")}",
  )
  expect tab.texts(css(".waiting .pattern")) == [`/{name}.php → /{name}/`]
  tab.click(css(".waiting button"))
  expect tab.texts(css(".preview h2")) == [`/{name}.php → /{name}/`]
  tab.click(switch)
  show(tab, "Rules")
  expect tab.is_visible("9 confirmed pairs in 2 rules") and tab.count(css(".waiting")) == 0
}

test "switching it on can be undone, and it can be switched off" {
  set_time_limit(120s)
  tab = with_confirmed(4)
  flip(tab)
  expect tab.is_visible("4 confirmed pairs in 1 rule")
  expect_routes(tab, ["/team.php > /team/", "/wp-login.php > /wp-login/"])
  tab.click("Undo")
  expect tab.is_visible("4 confirmed pairs in 4 rules")
  tab.click("Redo")
  expect tab.is_visible("4 confirmed pairs in 1 rule")
  flip(tab)
  expect tab.is_visible("4 confirmed pairs in 4 rules") and tab.count(css(".waiting")) == 0
}

test "it stays on through more pairs, edited lists, a reload and a project file" {
  set_time_limit(120s)
  tab = with_confirmed(3)
  flip(tab)
  show(tab, "Match")
  tab.press("1")
  choose(tab, "Edit the lists")
  tab.type("New site's pages", "{tidy_site}\n/wp-login.php")
  tab.click("Match the pages")
  expect_login_is_kept(tab)
  tab.reload()
  expect_login_is_kept(tab)
  choose(tab, "Save a project file")
  other = open_tab("/", browser: "colleague")
  open_file(other, tab.downloads().last()?.text() else panic("nothing was downloaded"))
  expect_login_is_kept(other)
}

fn expect_login_is_kept(tab: BrowserTab) {
  show(tab, "Rules")
  expect tab.is_visible("4 confirmed pairs in 2 rules")
  expect_routes(tab, ["/team.php > /team/", "/wp-login.php"])
}

test "a pattern that widens until it's site-wide waits, though it was switched on before" {
  set_time_limit(120s)
  tab = with_confirmed(
    2,
    "/shop/spade.php\n/shop/fork.php\n/help/returns.php",
    "/\n/shop/spade/\n/shop/fork/\n/help/returns/",
  )
  expect tab.is_visible("2 confirmed pairs in 1 rule")
  flip(tab)
  expect tab.is_visible("2 confirmed pairs in 2 rules")
  flip(tab)
  expect tab.is_visible("2 confirmed pairs in 1 rule")
  show(tab, "Patterns")
  expect tab.count(css(".site-wide")) == 0
  show(tab, "Match")
  tab.press("1")
  show(tab, "Patterns")
  expect tab.texts(css(".preview h2")) == [`/{folder}/{name}.php → /{folder}/{name}/`]
  expect not tab.is_checked(switch)
  show(tab, "Rules")
  expect_routes(tab, [
    "/shop/spade.php > /shop/spade/",
    "/shop/fork.php > /shop/fork/",
    "/help/returns.php > /help/returns/",
    "/wp-admin/admin.php",
  ])
  flip(tab)
  expect tab.is_visible("3 confirmed pairs in 1 rule")
}

// Opens work as the page wrote it before any pattern had to be switched on.
fn with_earlier_work(lists: Str, decisions: Str, is_from_file: Bool) -> BrowserTab {
  tab = open_blank_tab()
  if not is_from_file {
    tab.store(:local, "lists", lists)
    tab.store(:local, "decisions", decisions)
    tab.store(:local, "draft", "null")
  }

  tab.visit("/")
  if is_from_file {
    open_file(tab, "\{\"lists\":{lists},\"decisions\":{decisions}}")
  }

  show(tab, "Rules")
  tab
}

test "earlier work opens with its pairs, and its site-wide pattern waiting" {
  tab = with_earlier_work(
    `{"old_text":"/about.php\n/contact.php\n/prices.php\n/team.php","new_text":"/\n/about/\n/contact/\n/prices/\n/team/"}`,
    `{"choices":{"/about.php":{"forward":"/about/"},"/contact.php":{"forward":"/contact/"},"/prices.php":{"forward":"/prices/"},"/team.php":{"forward":"/team/"}},"switched_off":[]}`,
    is_from_file: each(false, true),
  )
  expect tab.is_visible("4 confirmed pairs in 4 rules")
  show(tab, "Patterns")
  expect tab.has_text(css(".verdict"), "until you switch it on")
}

test "a pattern that was switched off in earlier work is still off" {
  tab = with_earlier_work(
    `{"old_text":"/blog/apples.html\n/blog/pears.html","new_text":"/news/apples\n/news/pears"}`,
    `{"choices":{"/blog/apples.html":{"forward":"/news/apples"},"/blog/pears.html":{"forward":"/news/pears"}},"switched_off":["/blog/?.html /news 1"]}`,
    is_from_file: each(false, true),
  )
  expect tab.is_visible("2 confirmed pairs in 2 rules")
  show(tab, "Patterns")
  expect not tab.is_checked(switch) and tab.has_text(css(".verdict"), "switched it off")
}
