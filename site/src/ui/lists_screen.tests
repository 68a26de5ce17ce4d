import test_tabs { css, open_tab }

with test_tabs

test "both lists are needed, and they outlast a reload" {
  tab = open_tab("/")
  tab.type("Old site's pages", "/a,Seeds,1200\n/b,Tools,30\n/a?utm_source=mail,,4")
  expect tab.is_disabled("Match the pages")
  tab.type("New site's pages", "/b,Tools")
  expect tab.texts(css(".summary")) == ["2 pages · 1,234 visits · 1 repeat merged", "1 page"]
  tab.click("Match the pages")
  tab.reload()
  expect tab.texts(css(".progress dd:has(b)"))
    == ["0 pages · 0 visits", "1 page · 30 visits", "0 pages · 0 visits", "1 page · 1,204 visits"]
}

test "the example can't replace what has been pasted" {
  tab = open_tab("/")
  tab.type("Old site's pages", "/a")
  expect tab.is_disabled("Try it on a plant nursery's site")
}

test "lists from two hosts get a warning" {
  tab = open_tab("/")
  tab.type("Old site's pages", "https://www.example.com/a")
  tab.type("New site's pages", "https://staging.example.com/b")
  expect tab.has_text(css(".alert"), "now at staging.example.com will be served at example.com")
}

test "a dropped file fills its list, unless it isn't text" {
  tab = open_tab("/")
  tab.add_file("old.csv", "text/csv", "/a,Seeds,5".bytes)
  tab.add_file("old.xlsx", "application/zip", [0xff, 0xfe, 0xff])
  tab.drop_files("Old site's pages", ["old.csv"])
  tab.drop_files("Old site's pages", ["old.xlsx"])
  expect tab.value("Old site's pages") == "/a,Seeds,5"
  expect tab.has_text(css(".toast"), "isn't UTF-8 text")
}

test "canceling an edit leaves the lists as they were" {
  tab = open_tab("/")
  tab.click("Try it on a plant nursery's site")
  tab.click("Project")
  tab.click("Edit the lists")
  tab.type("Old site's pages", "/a")
  tab.click("Cancel")
  tab.click("Project")
  tab.click("Edit the lists")
  expect tab.value("Old site's pages") == example.old_text
}
