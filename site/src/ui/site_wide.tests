// A site-wide pattern stays out of the rules until the editor switches it on.
import test_tabs { BrowserTab }
import ../servers { ask_apache, ask_nginx }
import ./tab_helpers { answer_to, download_both, open_with, php_site, show, tidy_site }

with test_tabs

// Confirms the first suggestion for each of the first few pages, and shows the rules.
fn with_confirmed(pairs: Int, old_text: Str = php_site, new_text: Str = tidy_site) -> BrowserTab {
  tab = open_with(old_text, new_text)
  for _ in 0..pairs { tab.press("1") }
  show(tab, "Rules")
  tab
}

// Each route is written as "/old > /new", or as "/old" alone if it isn't forwarded.
fn expect_routes(tab: BrowserTab, routes: [Text]) {
  files = download_both(tab)
  for route in routes {
    (request, to) = route.cut_text(" > ")
    expect answer_to(tab, request).cut_text("forwards it to ").1.map(it => it.cut(',').0) == to
    expect ask_apache(files[0], request) == to
    expect ask_nginx(files[1], request) == to
  }
}

test "pages that lose their ending don't take the login page with them" {
  expect_routes(with_confirmed(4), ["/team.php > /team/", "/wp-login.php", "/index.php"])
}

test "posts that move under a folder don't take the cart with them" {
  tab = with_confirmed(2, "/apples/\n/pears/", "/blog/apples/\n/blog/pears/")
  expect_routes(tab, ["/apples/ > /blog/apples/", "/cart/"])
  expect tab.is_visible("2 confirmed pairs in 2 rules")
}
