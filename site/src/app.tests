import test_tabs { BrowserTab, css, open_tab, wait }
import ./project { example }
import ./ui/tab_helpers { download_both, expect_routes, open_with, show, table_rows }

with test_tabs

test "the example opens with one click" {
  tab = open_tab("/")
  tab.click("Try it on a plant nursery's site")
  expect tab.texts(css(".progress b")) == ["0 pages", "3 pages", "0 pages", "45 pages"]
}

test "README.md's example runs as it's shown" {
  set_time_limit(120s)
  old_text = """
    /blog/apples.html,Apples,500
    /blog/beans.html,Beans,300
    /blog/corn.html,Corn,200
    /blog/sale.html,Spring sale,40
    /about-us.html,About us,90
    """
  new_text = """
    /journal/apples,Apples
    /journal/beans,Beans
    /journal/corn,Corn
    /our-story,About us
    """
  tab = open_tab("/")
  tab.paste("Old site's pages", old_text)
  tab.paste("New site's pages", new_text)
  tab.click("Match the pages")
  tab.click("Review 4 strong matches")
  tab.click("Confirm 4 strong matches")
  expect tab.texts(css(".queue .title")) == ["Spring sale"]
  tab.click("Retire this page")
  tab.click("See the rules")
  expect tab.is_visible("4 confirmed pairs in 3 rules")
  expect table_rows(tab) == [
    "1|Leave alone|/blog/sale.html||As written|Exception to rule 3: retired",
    "2|One page|/about-us.html|/our-story|As written|Confirmed",
    `3|Pattern|/blog/{name}.html|/journal/{name}|As written|Stands for 3 pairs`,
  ]
  expect download_both(tab)[1].lines().filter(line => line.contains("~")) == [
    `  "~^/+blog/+sale\.html(?:\?|$)" "";`,
    `  "~^/+about-us\.html(?:\?|$)" "/our-story";`,
    `  "~^/+blog/+([\w-]+)\.html(?:\?|$)" "/journal/$1";`,
  ]
  expect_routes(tab, ["/blog/kale.html > /journal/kale"])
}

test "each tab counts what's on it" {
  tab = open_with()
  for key in ["1", "1", "1", "r", "r"] { tab.press(key) }
  expect tab.texts(css("[role=tab] .badge")) == ["0", "1", "6", "2"]
}

fn example_on_a_phone() -> BrowserTab {
  tab = open_with(old_text: example.old_text, new_text: example.new_text)
  tab.resize(360, 700)
  tab
}

test "every screen fits a phone" {
  set_time_limit(120s)
  tab = example_on_a_phone()
  tab.press("1")
  for screen in Screen.all {
    show(tab, screen.label)
    expect not tab.overflows_horizontally(css("html"))
  }

  expect not tab.overflows_horizontally(css("[role=tablist]"))
}

test "on a phone, the page that's being decided stays in view" {
  set_time_limit(120s)
  tab = example_on_a_phone()
  tab.press("j")
  wait(1s)
  expect tab.bounding_box(css(".decision h2")).y >= 0.0
  tab.click(css(".queue .title", text: "Slugs and Hostas"))
  wait(1s)
  expect tab.bounding_box(css(".decision h2")).y >= 0.0
}

test "clicking and typing at random breaks nothing" {
  set_time_limit(120s)
  tab = open_with()
  tab.press("1")
  tab.run_random_steps(80)
}

test "the keyboard can reach everything that has a tooltip, on every screen" {
  tab = open_with()
  tab.press("1")
  for screen in Screen.all {
    show(tab, screen.label)
    expect tab.count(css("[data-tip]:not(button, a, [tabindex='0'])")) == 0
  }
}
