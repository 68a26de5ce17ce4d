import test_tabs { BrowserTab, css, open_tab }
import ./tab_helpers { open_with, php_site, saved_choices, tidy_site }

with test_tabs

const three_pairs: List<Text> = [
  "/about.php > /about/",
  "/contact.php > /contact/",
  "/prices.php > /prices/",
]

fn with_three_pairs() -> BrowserTab {
  tab = open_with(php_site, tidy_site)
  for _ in 0..3 { tab.press("1") }
  tab
}

fn stored(tab: BrowserTab, key: Str) -> Text {
  tab.stored(:local, key) else panic("nothing is stored")
}

fn first_half(text: Str) -> Text { text.first_bytes(text.size / 2) }

fn notices(tab: BrowserTab) -> List<Text> { tab.texts(css(".unreadable h2")) }

fn paste_lists(tab: BrowserTab) {
  tab.type("Old site's pages", php_site)
  tab.type("New site's pages", tidy_site)
  tab.click("Match the pages")
}

test "damaged decisions get a notice and a download, and stay until she goes on without them" {
  tab = with_three_pairs()
  damaged = stored(tab, "decisions").replace("/prices.php", "prices%")
  tab.store(:local, "decisions", damaged, is_heard: false)
  tab.reload()
  tab.press("1")
  tab.reload()
  expect stored(tab, "decisions") == damaged
  expect notices(tab) == ["The saved decisions can't be read"]
  tab.click("Download the saved decisions")
  expect tab.downloads()[0].body == damaged.bytes
  tab.click("Go on without the saved decisions")
  expect tab.count(css(".queue .title")) == 4
  tab.press("1")
  tab.reload()
  expect notices(tab).is_empty() and saved_choices(tab) == three_pairs[..1]
  expect tab.count(css(".queue .title")) == 3
}

test "damaged lists get a notice and a download, and the decisions outlast them" {
  tab = with_three_pairs()
  damaged = first_half(stored(tab, "lists"))
  tab.store(:local, "lists", damaged, is_heard: false)
  tab.reload()
  expect notices(tab) == ["The saved lists can't be read"]
  tab.click("Download the saved lists")
  expect tab.downloads()[0].body == damaged.bytes
  tab.click("Go on without the saved lists")
  paste_lists(tab)
  expect saved_choices(tab) == three_pairs and tab.count(css(".queue .title")) == 1
}

test "a first visit has no notice, and nor has the next" {
  tab = open_tab("/")
  expect notices(tab).is_empty()
  paste_lists(tab)
  tab.reload()
  expect notices(tab).is_empty() and tab.count(css(".queue .title")) == 4
}
