// Patterns that differ only by the final slash of their old side share one switch.
import test_tabs { BrowserTab, css }
import ./tab_helpers {
  confirm_pairs, expect_routes, open_earlier_work, open_with, pattern_switch, replace_list,
  rules_for_pairs, show,
}

with test_tabs

const old_fruit = "/news/apples/\n/news/pears/\n/news/plums/\n/news/figs"
const new_fruit = "/blog/apples\n/blog/pears\n/blog/plums\n/blog/figs"

fn expect_off(tab: BrowserTab) {
  show(tab, "Rules")
  expect tab.is_visible("4 confirmed pairs in 4 rules")
  expect_routes(tab, ["/news/figs > /blog/figs", "/news/login", "/news/login/"])
}

test "a pattern that's off stays off when a pair is confirmed in its other form" {
  set_time_limit(120s)
  tab = open_with(old_fruit, new_fruit)
  confirm_pairs(tab, ["apples", "pears", "plums"].map(it => "/news/{it}/ > /blog/{it}"))
  show(tab, "Patterns")
  tab.click(pattern_switch)
  show(tab, "Rules")
  expect tab.is_visible("3 confirmed pairs in 3 rules")
  show(tab, "Match")
  confirm_pairs(tab, ["/news/figs > /blog/figs"])
  expect_off(tab)
}

// These are as the page saved that work while each form had a switch of its own. ID stands for that
// of the form which was off.
const earlier_lists = `{"old_text":"/news/apples/\n/news/pears/\n/news/plums/\n/news/figs","new_text":"/blog/apples\n/blog/pears\n/blog/plums\n/blog/figs"}`
const earlier_decisions = `{"choices":{"/news/apples/":{"forward":"/blog/apples"},"/news/pears/":{"forward":"/blog/pears"},"/news/plums/":{"forward":"/blog/plums"},"/news/figs":{"forward":"/blog/figs"}},"switched_off":["ID"],"switched_on":[],"sections":{}}`

test "earlier work that has either form off opens with no notice, and with both off" {
  set_time_limit(120s)
  decisions = earlier_decisions.replace("ID", each("/news/?/ /blog 1", "/news/? /blog 1"))
  tab = open_earlier_work(earlier_lists, decisions, is_from_file: each(false, true))
  expect tab.count(css(".unreadable, .toast")) == 0
  expect_off(tab)
}

test "either form's switch turns both on, and one press on the Rules screen turns both off" {
  set_time_limit(120s)
  decisions = earlier_decisions.replace("ID", "/news/?/ /blog 1")
  tab = open_earlier_work(earlier_lists, decisions, is_from_file: false)
  show(tab, "Patterns")
  tab.click(
    css(
      ".patterns .pattern",
      text: each(`/news/{name}/ → /blog/{name}`, `/news/{name} → /blog/{name}`),
    )
  )
  expect not tab.is_checked(pattern_switch)
  tab.click(pattern_switch)
  show(tab, "Rules")
  expect tab.is_visible("4 confirmed pairs in 1 rule")
  expect_routes(tab, ["/news/login > /blog/login"])
  replace_list(tab, "New", "{new_fruit}\n/news/live")
  show(tab, "Rules")
  expect tab.is_visible("4 confirmed pairs in 2 rules")
  tab.click("Use a rule for each pair instead")
  expect_off(tab)
}

test "both forms of a site-wide pattern wait, and one switch and one Undo go for both" {
  set_time_limit(120s)
  both_forms: List<Text> = [`/{name}/ → /en/{name}`, `/{name} → /en/{name}`]
  tab = rules_for_pairs(["/about/ > /en/about", "/team/ > /en/team", "/jobs > /en/jobs"])
  expect tab.is_visible("3 confirmed pairs in 3 rules")
  expect tab.texts(css(".waiting .pattern")) == both_forms
  tab.click("Preview {both_forms[0]}")
  tab.click(pattern_switch)
  show(tab, "Rules")
  expect tab.is_visible("3 confirmed pairs in 1 rule") and tab.count(css(".waiting")) == 0
  expect_routes(tab, ["/cart > /en/cart", "/cart/ > /en/cart"])
  tab.click("Undo")
  expect tab.is_visible("3 confirmed pairs in 3 rules")
  expect tab.texts(css(".waiting .pattern")) == both_forms
}

test "earlier work that has one form off and the other on opens with both off" {
  set_time_limit(120s)
  tab = open_earlier_work(
    `{"old_text":"/about/\n/team/\n/jobs","new_text":"/en/about\n/en/team\n/en/jobs"}`,
    `{"choices":{"/about/":{"forward":"/en/about"},"/team/":{"forward":"/en/team"},"/jobs":{"forward":"/en/jobs"}},"switched_off":["/? /en 0"],"switched_on":["/?/ /en 0"],"sections":{}}`,
    is_from_file: each(false, true),
  )
  show(tab, "Rules")
  expect tab.is_visible("3 confirmed pairs in 3 rules") and tab.count(css(".waiting")) == 0
}
