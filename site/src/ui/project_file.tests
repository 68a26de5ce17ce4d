import random
import test_tabs { css, open_tab }
import ./tab_helpers {
  choose, new_site, old_site, open_file, open_in_another_browser, open_with, replace_list,
  saved_choices, show,
}

with test_tabs

test "a project file carries the work to another browser" {
  tab = open_with()
  tab.press("1")
  tab.press("r")
  other = open_in_another_browser(tab)
  expect other.texts(css(".progress b")) == ["1 page", "1 page", "1 page", "3 pages"]
}

// A project file as someone might write it by hand, with just one choice.
fn project_with(from: Str, to: Str) -> Text {
  lists = json.encode(Lists { old_text: "{from}\tOld", new_text: "{to}\tNew" })
  choices = "\{{json.encode(from)}: \{\"forward\": {json.encode(to)}}}"
  "\{\"lists\": {lists}, \"decisions\": \{\"choices\": {choices}}}"
}

test "a project file's addresses are respelled, so they can't break out of a rule" {
  tab = open_tab("/")
  open_file(tab, project_with("/x/../a?utm_source=mail", `/b"; $host \`))
  expect saved_choices(tab) == ["/a > /b%22;%20%24host%20%5C"]
  show(tab, "Rules")
  tab.click("nginx")
  tab.click("Download")
  expect tab.downloads()[0].text().lines().has(`  "~^/+a/*(?:\?|$)" "/b%22;%20%24host%20%5C";`)
}

test "a project file is refused if a choice has something that isn't an address" {
  tab = open_tab("/")
  open_file(tab, project_with("/a", each("/b\nRewriteEngine Off", "/100%", "b")))
  expect tab.is_visible("That isn't a project file from this page.")
}

test "any other file is refused" {
  tab = open_tab("/")
  open_file(tab, `{"name": "something else"}`)
  expect tab.is_visible("That isn't a project file from this page.")
}

test "starting over asks first, and then forgets the decisions too" {
  set_time_limit(120s)
  tab = open_with()
  tab.press("1")
  choose(tab, "Start over")
  tab.click("Cancel")
  expect tab.count(css(".queue .title")) == 4
  choose(tab, "Start over")
  tab.click("Erase")
  tab.type("Old site's pages", old_site)
  tab.type("New site's pages", new_site)
  tab.click("Match the pages")
  expect tab.count(css(".queue .title")) == 5 and tab.is_disabled("Undo")
}

test "a pair is set aside while its new page is off the list, and then comes back" {
  tab = open_with()
  tab.press("1")
  for (list, unmatched) in [(Text("/privacy"), 5), (Text(new_site), 4)] {
    replace_list(tab, "New", list)
    expect tab.count(css(".queue .title")) == unmatched
  }
}

test "a list that's been pasted outlasts a reload, before the other is there" {
  tab = open_tab("/")
  tab.type("Old site's pages", "/a,Seeds")
  tab.reload()
  expect tab.value("Old site's pages") == "/a,Seeds"
}

test "editing one list doesn't undo another tab's change to the other" {
  (first, second) = (open_with(), open_tab("/"))
  choose(first, "Edit the lists")
  choose(second, "Edit the lists")
  second.type("New site's pages", "/live")
  second.click("Match the pages")
  first.type("Old site's pages", "/gone")
  first.click("Match the pages")
  expect first.stored(:local, "lists")
    == json.encode(Lists { old_text: "/gone", new_text: "/live" })
}

test "through any edits, saves and reloads in two tabs, each list is what was last typed" {
  set_time_limit(120s)
  var rng = random.new(each(0..3))
  tabs = [open_with(old_text: "/old", new_text: "/new"), open_tab("/")]
  fields = ["Old site's pages", "New site's pages"]
  var typed: List<Text> = ["/old", "/new"]
  for step in 0..12 {
    tab = tabs[rng.below(2)]
    if not tab.is_visible(fields[0]) { choose(tab, "Edit the lists") }
    expect fields.map(field => tab.value(field)) == typed
    list = rng.below(2)
    typed[list] = "/{step}"
    tab.type(fields[list], typed[list])
    match rng.below(3) {
      0 => tab.reload()
      1 => tab.click("Match the pages")
      else => {}
    }
  }
}

test "opening a project asks before it replaces what's been pasted" {
  tab = open_tab("/")
  tab.type("Old site's pages", "/mine")
  open_file(tab, project_with("/a", "/b"))
  tab.click("Cancel")
  expect tab.value("Old site's pages") == "/mine"
  open_file(tab, project_with("/a", "/b"))
  tab.click("Replace")
  expect tab.is_visible("Every old page is accounted for")
}

test "if the browser's storage is full, the page says so and the work can still be saved to a file" {
  tab = open_with()
  tab.set_storage_full(true)
  tab.press("1")
  tab.press("1")
  expect tab.count(css(".queue .title")) == 3
  expect tab.has_text(css("[role=alert]"), "save")
  choose(tab, "Save a project file")
  expect json.decode<Project>(tab.downloads()[0].text()).decisions.choices.size == 2
}

test "lists can be pasted and used though the browser's storage is full" {
  tab = open_tab("/")
  tab.set_storage_full(true)
  tab.type("Old site's pages", "/a\n/b")
  tab.type("New site's pages", "/c")
  tab.click("Match the pages")
  expect tab.count(css(".queue .title")) == 2 and tab.has_text(css("[role=alert]"), "save")
}
