import test_tabs { css }
import ./tab_helpers { open_with, replace_list, show, table_rows }

with test_tabs

test "the queue has the pages that have gone, busiest first, and marks the strong matches" {
  tab = open_with()
  expect tab.texts(css(".queue .title")) == ["Apples", "Beans", "Cherries", "Damsons", "Links"]
  expect tab.texts(css(".queue .visits")) == ["50,000", "4,000", "300", "20", "1"]
  expect tab.count(css(".queue .badge")) == 3
  expect tab.texts(css(".decision h2")) == ["Apples"]
  expect tab.texts(css(".candidate small")) == ["Matching title · Matching name in the address"]
}

test "each decision moves on, is counted, and outlasts a reload" {
  tab = open_with()
  tab.click("Confirm /news/apples")
  tab.click("Retire this page")
  tab.reload()
  expect tab.texts(css(".decision h2")) == ["Cherries"]
  expect tab.texts(css(".share dd")) == ["92%"]
  expect tab.attribute(css(".bar .is-retired"), "style") == "flex-grow: 4000;"
  expect tab.texts(css(".progress dd:has(b)")) == [
    "1 page · 50,000 visits",
    "1 page · 7 visits",
    "1 page · 4,000 visits",
    "3 pages · 321 visits",
  ]
}

test "a weak match is called weak, and the work goes on below it" {
  tab = open_with()
  tab.click(css(".queue .title", text: "Damsons"))
  expect tab.texts(css(".candidate .badge")) == ["Weak"]
    and tab.texts(css(".candidate text")) == ["40"]
  expect tab.attribute(css(".candidate .score"), "stroke-dasharray") == "40 100"
  tab.click("Confirm /news/update")
  expect tab.texts(css(".decision h2")) == ["Links"] and tab.count(css(".candidate")) == 0
  tab.click("Retire this page")
  expect tab.texts(css(".decision h2")) == ["Apples"]
}

test "a runner-up is weak, and can be confirmed by its number" {
  tab = open_with(new_text: "/news/apples,Apples\n/shop/apples,Fruit boxes")
  expect tab.texts(css(".candidate .badge")) == ["Strong", "Weak"]
  tab.press("2")
  show(tab, "Rules")
  expect table_rows(tab) == ["1|One page|/blog/apples.html|/shop/apples|As written|Confirmed"]
}

test "any new page can be found by a word or by its URL" {
  tab = open_with()
  tab.type("Search the new site", each("PLUM fruit", "https://example.com/fruit/plums"))
  expect tab.texts(css(".result .address")) == ["/fruit/plums"]
  tab.press("enter")
  expect tab.texts(css(".decision h2")) == ["Beans"] and tab.value("Search the new site") == ""
}

test "a search that finds nothing confirms nothing" {
  tab = open_with()
  tab.type("Search the new site", "/nowhere")
  tab.press("enter")
  expect tab.count(css(".queue .title")) == 5
}

test "a double click decides only one page" {
  tab = open_with()
  tab.double_click(each(css(".candidate button"), css("button", showing: "Retire this page")))
  expect tab.count(css(".queue .title")) == 4
}

test "without visit counts, progress goes by pages" {
  tab = open_with(old_text: "/privacy\n/news/beans\n/links")
  expect tab.is_visible("Addresses that reach a page") and tab.is_visible("66%")
}

test "the page says when nothing is left" {
  tab = open_with(old_text: "/links")
  tab.click("Retire this page")
  expect tab.is_visible("Every old page is accounted for")
}

test "the page with the very same title is the strong match, and not another version" {
  tab = open_with(
    "/install.html,Install - Version 1\n/upgrade.html,Upgrade - Version 1",
    "/v1/install,Install - Version 1\n/v2/install,Install - Version 2\n/v2/upgrade,Upgrade - Version 2",
  )
  expect tab.texts(css(".candidate.sure small"))
    == ["Matching title · Matching name in the address"]
  tab.click("Review 1 strong match")
  expect table_rows(tab) == ["Install - Version 1 /install.html|Install - Version 1 /v1/install"]
}

test "an identical title matches on three pages, and counts for nothing on four" {
  set_time_limit(120s)
  quizzes = "/ferns,Quiz\n/quiz,Quiz\n/roses,Quiz"
  tab = open_with("/quiz.html,Quiz", quizzes)
  shown = css(".candidate :is(text, .badge, .address, small)")
  expect tab.texts(shown).chunks(4).map(it => it.join("|")) == [
    "100|Strong|/quiz|Matching title · Matching name in the address",
    "85|Weak|/ferns|Matching title · Different name in the address",
    "85|Weak|/roses|Matching title · Different name in the address",
  ]
  replace_list(tab, "New", "{quizzes}\n/bulbs,Quiz")
  expect tab.texts(shown) == ["100", "Strong", "/quiz", "Matching name in the address"]
}
