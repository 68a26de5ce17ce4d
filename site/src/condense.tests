import ./helpers { at, plan_of }
import ./pattern { Pattern }

const blog_to_news = Pattern([:fixed("/blog"), :wild(:name)], [:fixed("/news"), :copied(1)])

fn with_blog_pattern(plan: Plan) -> List<Rule> {
  var set = PatternSet()
  if set.can_take(blog_to_news) { set.add(blog_to_news) }
  condense(plan, set)
}

test "a pattern follows its exceptions: renamed, unmatched, retired and live pages" {
  plan = plan_of(
    "/blog/a\n/blog/b\n/blog/renamed\n/blog/unmatched\n/blog/retired\n/elsewhere",
    "/news/a\n/news/b\n/news/unmatched\n/story\n/blog/live",
    ["/blog/a > /news/a", "/blog/b > /news/b", "/blog/renamed > /story", "/blog/retired"],
  )

  expect with_blog_pattern(plan) == [
    :forward(at("/blog/renamed"), at("/story"), :both),
    :keep(at("/blog/unmatched"), :both),
    :keep(at("/blog/retired"), :both),
    :keep(at("/blog/live"), :both),
    :pattern(blog_to_news),
  ]
}

test "a rule for a query comes before the rule for its path" {
  plan = plan_of(
    "/item.php\n/item.php?id=1\n/item.php?id=2\n/item.php?print=1",
    "/shop\n/shop/spade",
    ["/item.php > /shop", "/item.php?id=1 > /shop/spade", "/item.php?print=1 > /shop"],
  )

  expect with_blog_pattern(plan) == [
    :forward(at("/item.php?id=1"), at("/shop/spade"), :one),
    :keep(at("/item.php?id=2"), :one),
    :forward(at("/item.php"), at("/shop"), :one),
    :pattern(blog_to_news),
  ]
}

test "forwarding a query of the home page leaves the home page alone" {
  rules = with_blog_pattern(plan_of("/?p=12", "/\n/story", ["/?p=12 > /story"]))
  expect follow(rules, at("/?p=12")) == at("/story")
  expect follow(rules, at("/")) is none and follow(rules, at("/?p=123")) is none
}

fn single_rules(old_list: Str, new_list: Str, choices: [Text]) -> List<Rule> {
  condense(plan_of(old_list, new_list, choices), PatternSet())
}

test "a rule catches one form if the other is live, unmatched or sent elsewhere" {
  expect single_rules("/a", "/a/", ["/a > /a/"]) == [:forward(at("/a"), at("/a/"), :one)]
  expect single_rules("/a/", "/a\n/b", ["/a/ > /b"]) == [:forward(at("/a/"), at("/b"), :one)]
  expect single_rules("/a\n/a/", "/b", ["/a > /b"]) == [:forward(at("/a"), at("/b"), :one)]
  expect single_rules("/a\n/a/", "/b\n/c", ["/a > /b", "/a/ > /c"])
    == [:forward(at("/a"), at("/b"), :one), :forward(at("/a/"), at("/c"), :one)]
}

test "listed twins that go the same way share a rule" {
  expect single_rules("/a/\n/a", "/b", ["/a > /b", "/a/ > /b"])
    == [:forward(at("/a"), at("/b"), :both)]
  expect with_blog_pattern(plan_of("/blog/live/", "/blog/live"))
    == [:keep(at("/blog/live"), :both), :pattern(blog_to_news)]
}

test "a page whose twin is sent to one of its queries doesn't loop" {
  rules = single_rules("/a", "/a/?x", ["/a > /a/?x"])
  expect follow(rules, at(each("/a", "/a/", "/a?x"))) == at("/a/?x")
  expect follow(rules, at("/a/?x")) is none
}

test "a query's twin comes before a listed path" {
  rules = single_rules("/a/?x\n/a\n/a/?y", "/b\n/c", ["/a/?x > /b", "/a > /c"])
  expect ["/a?x", "/a?y", "/a?z", "/a/?z"].map(it => follow(rules, at(it)))
    == [at("/b"), none, at("/c"), at("/c")]
}

test "a pattern doesn't stretch to a live page's twin, but keeps one of its own form" {
  expect follow(with_blog_pattern(plan_of("/x", "/blog/live")), at("/blog/live/")) is none
  expect follow(with_blog_pattern(plan_of("/x", "/blog/live/")), at("/blog/live"))
    == at("/news/live")
  expect follow(with_blog_pattern(plan_of("/blog/live/", "/blog/live/")), at("/blog/live")) is none
}
