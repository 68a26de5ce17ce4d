import test_tabs { css, open_tab }

test "the example opens with one click" with test_tabs {
  tab = open_tab("/")
  tab.click("Try it on a plant nursery's site")
  expect tab.texts(css(".progress b")) == ["0 pages", "3 pages", "0 pages", "45 pages"]
}
