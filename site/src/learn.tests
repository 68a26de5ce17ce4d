import ./helpers { Move, plan_of_moves, plan_of_pairs }

fn learned_from(pairs: [Text]) -> List<Text> {
  learn(plan_of_pairs(pairs)).map(it => "{it.pattern.from_text()} → {it.pattern.to_text()}")
}

test "one pair is enough to learn a move that keeps the page's name" {
  expect learned_from(["/news/2019/05/fair.html > /journal/fair/"])
    == [`/news/{number}/{number2}/{name}.html → /journal/{name}/`]
  expect learned_from(["/about/index.html > /about/"]) == [`/{name}/index.html → /{name}/`]
}

test "a folder stays fixed until a second one is seen, and the pattern keeps its id" {
  pairs: List<Text> = ["/products/tools/spade > /shop/spade", "/products/seeds/kale > /shop/kale"]
  expect learned_from(pairs[..1]) == [`/products/tools/{name} → /shop/{name}`]
  expect learned_from(pairs) == [`/products/{folder}/{name} → /shop/{name}`]
  expect learn(plan_of_pairs(pairs[..1]))[0].id == learn(plan_of_pairs(pairs))[0].id
}

test "different sections aren't merged, and the narrower pattern comes first" {
  pairs: List<Text> = ["/p/a/x > /shop/x", "/p/b/y > /shop/y", "/q/c/z > /shop/z"]
  expect learned_from(pairs) == [`/q/c/{name} → /shop/{name}`, `/p/{folder}/{name} → /shop/{name}`]
}

test "it takes two pairs to learn that a folder goes to one page" {
  pairs: List<Text> = ["/events/fair > /events", "/events/swap > /events"]
  expect learned_from(pairs[..1]).is_empty()
  expect learned_from(pairs) == [`/events/{name} → /events`]
}

test "nothing is learned from renamed pages, or from queries" {
  expect learned_from(["/blog/a > /blog/b", "/blog/c > /blog/d", "/x.php?id=1 > /x"]).is_empty()
}

test "a name with accents is learned too" {
  plan = plan_of_pairs(["/a/tea > /b/tea", "/a/café > /b/café"])
  pattern = learn(plan)[0].pattern
  expect plan.choices.all((from, _) => pattern.apply(from) == plan.partner(from))
}

test "a pattern sends each pair that it was learned from to its partner" (moves: List<Move>) {
  plan = plan_of_moves(moves)
  for learned in learn(plan) {
    for from in families(plan)[learned.id].members {
      expect learned.pattern.apply(from) == plan.partner(from)
    }
  }
}

test "no pattern has more wildcards than the nine that a server can refer to" {
  expect learned_from(["/1/2/3/4/5/6/7/8/fair > /news/fair"]).size == 1
  expect learned_from(["/1/2/3/4/5/6/7/8/9/fair > /news/fair"]).is_empty()
}

test "of many patterns for the same old addresses, those with the most pairs are kept" {
  singles = List.filled_by(30, n => "/p/item{n} > /shop/{n}/item{n}")
  learned = learned_from(singles + ["/p/a > /tools/a", "/p/b > /tools/b", "/q/c > /tools/c"])
  expect learned.size == 21 and learned[0] == `/p/{name} → /tools/{name}`
  expect learned.has(`/q/{name} → /tools/{name}`)
}
