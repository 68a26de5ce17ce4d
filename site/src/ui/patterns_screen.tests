import test_tabs { css }
import ./tab_helpers {
  new_site, old_site, open_and_confirm, open_with, pattern_switch, rules_for_pairs, saved_choices,
  show, table_rows,
}

with test_tabs

test "there's no pattern until a pair is confirmed" {
  tab = open_with()
  expect tab.count(css(".lead")) == 0
  show(tab, "Patterns")
  expect tab.is_visible("No patterns yet")
}

test "one pair teaches a pattern, and the preview has all that it would catch" {
  tab = open_with(
    old_text: "{old_site}\n/blog/gone.html,,9",
    new_text: "{new_site}\n/blog/live.html",
  )
  tab.press("1")
  expect tab.is_visible("This pattern would also place 3 unmatched pages.")
  tab.click(`Preview /blog/{name}.html`)
  expect tab.is_visible("Catches 6 · 1 confirmed")
  expect tab.has_text(css(".verdict"), "stand for 1 pair and need exceptions for 5 pages")
  expect table_rows(tab) == [
    "Beans /blog/beans.html|Beans /news/beans|4,000|Strong match|Confirm",
    "Cherries /blog/cherries.html|Cherries /news/cherries|300|Strong match|Confirm",
    "Damsons /blog/update.html|Delivery /news/update|20|Weak match|Confirm",
    "/blog/gone.html|/news/gone|9|No such new page|",
    "/blog/live.html|/news/live|0|Exists on the new site|",
    "Apples /blog/apples.html|Apples /news/apples|50,000|Confirmed|",
  ]
}

test "confirming a pattern's strong matches leaves its weak one to be confirmed by hand" {
  tab = open_with()
  tab.press("1")
  show(tab, "Patterns")
  tab.click("Confirm 2 strong matches")
  expect tab.has_text(css(".verdict"), "stands for 3 pairs in the rules, and leaves 1 page alone")
  show(tab, "Match")
  expect tab.texts(css(".queue .title")) == ["Damsons", "Links"]
  show(tab, "Patterns")
  tab.click("Confirm /blog/update.html")
  show(tab, "Rules")
  expect tab.is_visible("4 confirmed pairs in 1 rule")
}

test "a page whose strong match is elsewhere isn't confirmed with the pattern" {
  tab = open_with(new_text: "{new_site}\n/fruit/damsons,Damsons")
  tab.press("1")
  expect tab.is_visible("Review 3 strong matches")
  show(tab, "Patterns")
  tab.click("Confirm 2 strong matches")
  expect saved_choices(tab) == [
    "/blog/apples.html > /news/apples",
    "/blog/beans.html > /news/beans",
    "/blog/cherries.html > /news/cherries",
  ]
}

test "a pattern that's switched off gives way to a rule for each pair" {
  tab = open_and_confirm(3)
  show(tab, "Patterns")
  expect tab.is_visible("In the rules")
  tab.click(pattern_switch)
  expect not tab.is_visible("In the rules")
  show(tab, "Rules")
  expect tab.is_visible("3 confirmed pairs in 3 rules")
  tab.click("Undo")
  expect tab.is_visible("3 confirmed pairs in 2 rules")
}

test "a pattern that could forward an address twice is left out, and its preview says so" {
  set_time_limit(120s)
  tab = rules_for_pairs(["/a/x > /b/x", "/a/y > /b/y", "/a/z > /b/z", "/b/p > /c/p", "/b/q > /c/q"])
  expect tab.texts(css("tbody .address.old")) == ["/b/p", "/b/q", `/a/{name}`]
  show(tab, "Patterns")
  tab.click(css(".patterns .pattern", text: `/b/{name} → /c/{name}`))
  expect tab.texts(css(".verdict")) == [
    "It's left out, since it could forward an address twice or in a loop. Its confirmed pairs are still forwarded.",
  ]
}
