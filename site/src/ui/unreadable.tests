import test_tabs { BrowserTab, css, open_tab, wait }
import ./tab_helpers {
  choose, open_and_confirm, open_file, pattern_switch, php_site, saved_choices, show, tidy_site,
}

with test_tabs

const three_pairs: List<Text> = [
  "/about.php > /about/",
  "/contact.php > /contact/",
  "/prices.php > /prices/",
]

fn stored(tab: BrowserTab, key: Str) -> Text {
  tab.stored(:local, key) else panic("nothing is stored")
}

fn first_half(text: Str) -> Text { text.first_bytes(text.size / 2) }

fn notices(tab: BrowserTab) -> List<Text> { tab.texts(css(".unreadable h2")) }

fn paste_lists(tab: BrowserTab) {
  tab.type("Old site's pages", php_site)
  tab.type("New site's pages", tidy_site)
  tab.click("Match the pages")
}

test "damaged decisions get a notice and a download, and stay until she goes on without them" {
  set_time_limit(120s)
  tab = open_and_confirm(3, php_site, tidy_site)
  damaged = stored(tab, "decisions").replace("/prices.php", "prices%")
  tab.store(:local, "decisions", damaged, is_heard: false)
  tab.reload()
  tab.press("1")
  tab.reload()
  expect stored(tab, "decisions") == damaged
  expect notices(tab) == ["The saved decisions can't be read"]
  tab.click("Download the saved decisions")
  expect tab.downloads()[0].body == damaged.bytes
  tab.click("Go on without the saved decisions")
  expect tab.count(css(".queue .title")) == 4
  tab.press("1")
  tab.reload()
  expect notices(tab).is_empty() and saved_choices(tab) == three_pairs[..1]
  expect tab.count(css(".queue .title")) == 3
}

test "damaged lists get a notice and a download, and the decisions outlast them" {
  set_time_limit(120s)
  tab = open_and_confirm(3, php_site, tidy_site)
  damaged = first_half(stored(tab, "lists"))
  tab.store(:local, "lists", damaged, is_heard: false)
  tab.reload()
  expect notices(tab) == ["The saved lists can't be read"]
  tab.click("Download the saved lists")
  expect tab.downloads()[0].body == damaged.bytes
  tab.click("Go on without the saved lists")
  paste_lists(tab)
  expect saved_choices(tab) == three_pairs and tab.count(css(".queue .title")) == 1
}

test "a first visit has no notice, and nor has the next" {
  tab = open_tab("/")
  expect notices(tab).is_empty()
  paste_lists(tab)
  tab.reload()
  expect notices(tab).is_empty() and tab.count(css(".queue .title")) == 4
}

// A field whose name is damaged is the hardest to notice, since the rest is still good JSON.
fn damaged_copies(text: Str) -> List<Text> {
  [first_half(text), "", "[]", "\u{feff}é\r\n{text}", "\{\"x{text[2..]}"]
}

test "however anything that's stored is damaged, she can download it and loses nothing else" {
  set_time_limit(120s)
  keys = ["lists", "decisions", "draft"]
  key = each("lists", "decisions", "draft")
  tab = open_and_confirm(3, php_site, tidy_site)
  choose(tab, "Edit the lists")
  tab.type("Old site's pages", "/edited")
  sound = keys.map(it => stored(tab, it))
  for index, damaged in damaged_copies(stored(tab, key)) {
    tab.store(:local, key, damaged, is_heard: index % 2 == 1)
    if index % 2 == 0 { tab.reload() }
    for pressed in ["1", "r", "ctrl+z"] { tab.press(pressed) }
    expect notices(tab).size == 1
    tab.click(css(".unreadable .primary"))
    expect tab.downloads()[index].body == damaged.bytes and stored(tab, key) == damaged
  }

  tab.click(css(".unreadable .danger"))
  tab.reload()
  expect notices(tab).is_empty()
  for index, other in keys {
    if other != key { expect stored(tab, other) == sound[index] }
  }
}

type Change =
  | confirm
  | undo
  | reopen
  | confirm_strong
  | switch
  | retype
  | cancel
  | use_lists
  | start_over
  | open_project

// Goes as far as the last click or key of a change, and then calls `meanwhile`.
fn make(tab: BrowserTab, change: Change, meanwhile: fn()) {
  match change {
    :confirm | :undo => {}
    :reopen => show(tab, "All pages")
    :confirm_strong | :switch => show(tab, "Patterns")
    :retype | :cancel | :use_lists => choose(tab, "Edit the lists")
    :start_over => choose(tab, "Start over")
    :open_project => {
      tab.store(:local, "lists", none)
      tab.type("Old site's pages", "/mine")
      open_file(tab, `{"lists": {}, "decisions": {}}`)
    }
  }

  meanwhile()
  match change {
    :confirm => tab.press("1")
    :undo => tab.click("Undo")
    :reopen => tab.click("Reopen /about.php")
    :confirm_strong => tab.click("Confirm 1 strong match")
    :switch => tab.click(pattern_switch)
    :retype => tab.paste("Old site's pages", "/more")
    :cancel => tab.click("Cancel")
    :use_lists => tab.click("Match the pages")
    :start_over => tab.click("Erase")
    :open_project => tab.click("Replace")
  }
}

test "no change overwrites damage that the tab hasn't yet heard of" {
  set_time_limit(120s)
  change = each(Change.all)
  keys: List<Text> = match change {
    :retype | :cancel => ["draft"]
    :use_lists => ["draft", "lists"]
    :start_over | :open_project => ["draft", "lists", "decisions"]
    else => ["decisions"]
  }

  tab = open_and_confirm(3, php_site, tidy_site)
  make(tab, change, () => {
    for key in keys { tab.store(:local, key, "damaged", is_heard: false) }
  })

  expect keys.all(key => stored(tab, key) == "damaged")
  expect notices(tab).size == keys.size
}

test "she can go on without each in turn, though the browser's storage is full" {
  tab = open_and_confirm(3, php_site, tidy_site)
  for key in ["lists", "decisions"] { tab.store(:local, key, "damaged") }
  tab.set_storage_full(true)
  tab.click("Go on without the saved decisions")
  expect notices(tab) == ["The saved lists can't be read"] and stored(tab, "lists") == "damaged"
  wait(1s)
  tab.click("Go on without the saved lists")
  expect notices(tab).is_empty() and tab.is_visible("Old site's pages")
}

test "going on in one tab doesn't erase what another has decided since" {
  tab = open_and_confirm(3, php_site, tidy_site)
  sound = stored(tab, "decisions")
  tab.store(:local, "decisions", "damaged")
  tab.store(:local, "decisions", sound, is_heard: false)
  tab.click("Go on without the saved decisions")
  expect saved_choices(tab) == three_pairs and tab.count(css(".queue .title")) == 1
}

test "every tab has the notice, until she goes on in one of them" {
  (first, second) = (open_and_confirm(3, php_site, tidy_site), open_tab("/"))
  first.store(:local, "decisions", "damaged")
  expect notices(first).size == 1 and notices(second).size == 1
  second.click("Go on without the saved decisions")
  first.press("1")
  expect notices(first).is_empty() and second.count(css(".queue .title")) == 3
}

test "opening a project asks before it replaces decisions that have lost their lists" {
  tab = open_and_confirm(3, php_site, tidy_site)
  tab.store(:local, "lists", "damaged")
  tab.click("Go on without the saved lists")
  open_file(tab, `{"lists": {}, "decisions": {}}`)
  expect tab.is_visible("Replace your decisions and anything you've pasted?")
  tab.click("Cancel")
  expect saved_choices(tab) == three_pairs
}
