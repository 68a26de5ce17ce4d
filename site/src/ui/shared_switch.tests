// Patterns that differ only by the final slash of their old side share one switch.
import test_tabs { BrowserTab, css, open_blank_tab }
import ./tab_helpers { choose, confirm_pairs, expect_routes, open_file, open_with, show }

with test_tabs

const switch = "Allow this pattern in the rules"
const old_fruit = "/news/apples/\n/news/pears/\n/news/plums/\n/news/figs"
const new_fruit = "/blog/apples\n/blog/pears\n/blog/plums\n/blog/figs"

fn expect_off(tab: BrowserTab) {
  show(tab, "Rules")
  expect tab.is_visible("4 confirmed pairs in 4 rules")
  expect_routes(tab, ["/news/figs > /blog/figs", "/news/login", "/news/login/"])
}

test "a pattern that's off stays off when a pair is confirmed in its other form" {
  set_time_limit(120s)
  tab = open_with(old_fruit, new_fruit)
  confirm_pairs(tab, ["apples", "pears", "plums"].map(it => "/news/{it}/ > /blog/{it}"))
  show(tab, "Patterns")
  tab.click(switch)
  show(tab, "Rules")
  expect tab.is_visible("3 confirmed pairs in 3 rules")
  show(tab, "Match")
  confirm_pairs(tab, ["/news/figs > /blog/figs"])
  expect_off(tab)
}

// Opens that work as the page saved it while each form had a switch of its own.
fn with_earlier_work(off_id: Str, is_from_file: Bool) -> BrowserTab {
  lists = `{"old_text":"/news/apples/\n/news/pears/\n/news/plums/\n/news/figs","new_text":"/blog/apples\n/blog/pears\n/blog/plums\n/blog/figs"}`
  decisions = `{"choices":{"/news/apples/":{"forward":"/blog/apples"},"/news/pears/":{"forward":"/blog/pears"},"/news/plums/":{"forward":"/blog/plums"},"/news/figs":{"forward":"/blog/figs"}},"switched_off":["ID"],"switched_on":[],"sections":{}}`.replace(
    "ID",
    off_id,
  )
  tab = open_blank_tab()
  if not is_from_file {
    tab.store(:local, "lists", lists)
    tab.store(:local, "decisions", decisions)
  }

  tab.visit("/")
  if is_from_file {
    open_file(tab, "\{\"lists\":{lists},\"decisions\":{decisions}}")
  }

  tab
}

test "earlier work that has either form off opens with no notice, and with both off" {
  set_time_limit(120s)
  tab = with_earlier_work(each("/news/?/ /blog 1", "/news/? /blog 1"), each(false, true))
  expect tab.count(css(".unreadable, .toast")) == 0
  expect_off(tab)
}

test "either form's switch turns both on, and one press on the Rules screen turns both off" {
  set_time_limit(120s)
  tab = with_earlier_work("/news/?/ /blog 1", false)
  show(tab, "Patterns")
  tab.click(
    css(
      ".patterns .pattern",
      text: each(`/news/{name}/ → /blog/{name}`, `/news/{name} → /blog/{name}`),
    )
  )
  expect not tab.is_checked(switch)
  tab.click(switch)
  show(tab, "Rules")
  expect tab.is_visible("4 confirmed pairs in 1 rule")
  expect_routes(tab, ["/news/login > /blog/login"])
  choose(tab, "Edit the lists")
  tab.type("New site's pages", "{new_fruit}\n/news/live")
  tab.click("Match the pages")
  show(tab, "Rules")
  expect tab.is_visible("4 confirmed pairs in 2 rules")
  tab.click("Use a rule for each pair instead")
  expect_off(tab)
}
