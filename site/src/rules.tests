import ./helpers { at, plan_of }

const blog_to_news = Pattern([:fixed("/blog"), :wild(:name)], [:fixed("/news"), :copied(1)])

fn rules_for(plan: Plan) -> List<Rule> {
  var set = PatternSet()
  if set.can_take(blog_to_news) { set.add(blog_to_news) }
  condense(plan, set)
}

test "a pattern follows its exceptions: renamed, unmatched, retired and live pages" {
  plan = plan_of(
    "/blog/a\n/blog/b\n/blog/renamed\n/blog/unmatched\n/blog/retired\n/elsewhere",
    "/news/a\n/news/b\n/news/unmatched\n/story\n/blog/live",
    ["/blog/a > /news/a", "/blog/b > /news/b", "/blog/renamed > /story", "/blog/retired"],
  )

  expect rules_for(plan) == [
    :forward(at("/blog/renamed"), at("/story")),
    :keep(at("/blog/unmatched")),
    :keep(at("/blog/retired")),
    :keep(at("/blog/live")),
    :pattern(blog_to_news),
  ]
}

test "a rule for a query comes before the rule for its path" {
  plan = plan_of(
    "/item.php\n/item.php?id=1\n/item.php?id=2\n/item.php?print=1",
    "/shop\n/shop/spade",
    ["/item.php > /shop", "/item.php?id=1 > /shop/spade", "/item.php?print=1 > /shop"],
  )

  expect rules_for(plan) == [
    :forward(at("/item.php?id=1"), at("/shop/spade")),
    :keep(at("/item.php?id=2")),
    :forward(at("/item.php"), at("/shop")),
    :pattern(blog_to_news),
  ]
}

test "forwarding a query of the home page leaves the home page alone" {
  rules = rules_for(plan_of("/?p=12", "/\n/story", ["/?p=12 > /story"]))
  expect follow(rules, at("/?p=12")) == at("/story")
  expect follow(rules, at("/")) is none and follow(rules, at("/?p=123")) is none
}
