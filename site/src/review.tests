import ./helpers {
  Ending, Move, Name, Ruling, all_on, at, plan_of, plan_of_moves, plan_of_pairs, plan_with_sections,
  rules_for,
}
import ./project { Decisions }
import ./rules { follow }

const three_moves: List<Text> = ["/blog/a > /news/a", "/blog/b > /news/b", "/blog/c > /news/c"]

fn verdicts(plan: Plan) -> List<Verdict> { select(plan, Switches {}).reviews.map(it => it.verdict) }

test "a review says what the pattern would do to each page that it catches" {
  plan = plan_of(
    "/blog/a\n/blog/b\n/blog/c\n/blog/d\n/blog/e\n/other/a",
    "/news/a\n/news/b\n/story\n/blog/f",
    ["/blog/a > /news/a", "/blog/d > /story", "/blog/e"],
  )

  review = select(plan, Switches {}).reviews[0]
  expect review.catches.map(it => it.outcome)
    == [:confirmed, :offered, :dead_end, :elsewhere, :retired, :alive]
  expect (review.replaces, review.holds_back) == (1, 4)
}

test "a pattern is used only if it shortens the list" {
  expect verdicts(plan_of_pairs(three_moves, more_old: "/blog/x")) == [:used]
  expect verdicts(plan_of_pairs(three_moves, more_old: "/blog/x\n/blog/y")) == [:saves_nothing]
  expect verdicts(plan_of_pairs(three_moves[..1])).is_empty()
}

test "a pattern that could chain with one in use is left out" {
  chain = plan_of_pairs(three_moves + ["/old/x > /blog/x", "/old/y > /blog/y", "/blog/d > /news/d"])
  expect verdicts(chain) == [:used, :could_loop]
}

test "a pattern can be switched off" {
  plan = plan_of_pairs(three_moves)
  selection = select(plan, Switches { off: Set.of([learn(plan)[0].id]) })
  expect selection.reviews[0].verdict == :switched_off and selection.set.patterns.is_empty()
}

test "patterns never make the list longer" (moves: List<Move>) {
  plan = plan_of_moves(moves)
  for switches in [Switches {}, all_on(plan)] {
    set = select(plan, switches).set
    expect condense(plan, set).size + set.patterns.size <= condense(plan, PatternSet()).size
  }
}

test "a query that has its own rule either way doesn't count against a pattern" {
  plan = plan_of_pairs(three_moves[..2], more_old: "/blog/a?page=2")
  review = select(plan, Switches {}).reviews[0]
  expect (review.replaces, review.holds_back, review.verdict) == (2, 0, :used)
}

test "a confirmed query counts for a pattern if its path isn't listed" {
  plan = plan_of_pairs(["/blog/a > /news/a", "/blog/b?id=1 > /news/b"])
  review = select(plan, Switches {}).reviews[0]
  expect (review.replaces, review.holds_back, review.verdict) == (2, 0, :used)
}

test "a pattern is said to save nothing only if the list would be no shorter" (moves: List<Move>) {
  expect_exact_savings(plan_of_moves(moves))
}

test "beside sections too, a pattern is used just if it shortens the whole list" (
  moves: List<Move>,
  rulings: List<Ruling>,
) {
  expect_exact_savings(plan_with_sections(moves, rulings))
}

fn expect_exact_savings(plan: Plan) {
  var set = PatternSet()
  for review in select(plan, all_on(plan)).reviews {
    if not set.can_take(review.pattern) { continue }
    var tried = copy set
    tried.add(review.pattern)
    saved = condense(plan, set).size - condense(plan, tried).size
    expect saved == review.replaces - review.holds_back - 1
    expect review.verdict == if saved > 0 { Verdict.used } else { Verdict.saves_nothing }
    if saved > 0 { set = tried }
  }
}

fn previewed_rows(pairs: [Text]) -> Int {
  select(plan_of_pairs(pairs), Switches {}).reviews.sum(it => it.catches.size)
}

test "products that each get an id of their own don't each get a preview of all the others" {
  pairs = List.filled_by(200, n => "/products/item{n}.html > /shop/{7000 + n}/item{n}")
  expect previewed_rows(pairs) <= 20 * 200
}

test "whatever a move adds to each address, twice the pages make at most twice the previews" {
  from = each("/NAME", "/blog/NAME.html", "/blog/ID/NAME", "/blog/KIND/NAME/")
  to = each("/ID/NAME", "/news/KIND/ID/NAME", "/topicID/NAME", "/NAME/ID", "/news/NAME.pID")
  pairs = List.filled_by(160, n => {
    "{from} > {to}".replace("NAME", "post{n}").replace("ID", "{n}").replace("KIND", "kind{n % 2}")
  })

  rows = previewed_rows(pairs)
  expect rows <= 2 * previewed_rows(pairs[..80])

  // An id at the end becomes the page's name, and a renamed page teaches nothing.
  expect (rows == 0) == (to == "/NAME/ID")
}

test "with no switch touched, nothing is forwarded from a section that has no confirmed pair" (
  moves: List<Move>,
) {
  plan = plan_of_moves(moves)
  rules = rules_for(plan)
  for folder in ["", "/wp-admin", "/wp-admin/2019", "/é"] {
    for name in ["/login", "/a"] {
      for ending in Ending.all {
        asked = at("{folder}{name}{ending.path}")
        has_moved = plan.choices.any((from, _) => from.parts[0] == asked.parts[0])
        expect has_moved or follow(rules, asked) is none
      }
    }
  }
}

test "a pattern waits just if its old side begins with a name or a folder" (moves: List<Move>) {
  for review in select(plan_of_moves(moves), Switches {}).reviews {
    old_side = review.pattern.from_text()
    expect (review.verdict == :waiting)
      == (old_side.starts_with(`/{name}`) or old_side.starts_with(`/{folder}`))
  }
}

test "a pattern that begins with fixed text or a number needs no switch" {
  pairs: List<Text> = each(
    ["/blog/apples.html > /news/apples", "/blog/pears.html > /news/pears"],
    ["/2019/05/apples/ > /blog/apples", "/2020/06/pears/ > /blog/pears"],
  )
  plan = plan_of_pairs(pairs)
  expect rules_for(plan).size == 1
}

fn verdicts_when_on(plan: Plan) -> List<Verdict> {
  select(plan, all_on(plan)).reviews.map(it => it.verdict)
}

test "a site-wide pattern that's on must still shorten the rules, and risk no loop" {
  pairs: List<Text> = ["/a.php > /a/", "/b.php > /b/"]
  expect verdicts_when_on(plan_of_pairs(pairs)) == [:used]
  expect verdicts_when_on(plan_of_pairs(pairs, more_new: "/login.php")) == [:saves_nothing]
  expect verdicts_when_on(plan_of_pairs(["/a/b/x > /b/a/x", "/c/d/y > /d/c/y"])) == [:could_loop]
}

fn named_as_waiting(plan: Plan) -> List<Text> {
  worth_switching_on(plan, select(plan, Switches {}).reviews).map(it => it.pattern.from_text())
}

test "a waiting pattern isn't named if it would save nothing, or could loop" {
  pairs: List<Text> = ["/a.php > /a/", "/b.php > /b/"]
  expect named_as_waiting(plan_of_pairs(pairs)) == [`/{name}.php`]
  expect named_as_waiting(plan_of_pairs(pairs, more_old: "/c.php")).is_empty()
  expect named_as_waiting(plan_of_pairs(["/a/b/x > /b/a/x", "/c/d/y > /d/c/y"])).is_empty()
}

test "a waiting pattern is named only if it saves more than the pattern that it would push out" {
  // The pages' pattern comes first, and would send /blog.php to an address like a post's.
  pages = List.filled_by(each(2, 3, 4), n => "/page{n}.php > /2027/page{n}/index.html")
  plan = plan_of_pairs(pages + List.filled_by(3, n => "/2019/blog/post{n}.html > /news/post{n}"))
  expect verdicts(plan) == [:waiting, :used] and verdicts_when_on(plan) == [:used, :could_loop]
  expect named_as_waiting(plan).size == if pages.size > 3 { 1 } else { 0 }
}

test "whichever patterns are on or off, a waiting one is named just if it would shorten the rules" (
  moves: List<Move>,
  positions: List<Position>,
) {
  plan = plan_of_moves(moves)
  var decisions = Decisions {}
  for index, review in select(plan, Switches {}).reviews {
    if positions.get(index) is some(switch) and switch != :untouched {
      decisions.set_switch(review.id, review.pattern, switch == :on)
    }
  }

  reviews = select(plan, decisions.switches()).reviews
  expect worth_switching_on(plan, reviews) == reviews.filter(review => {
    var tried = copy decisions
    tried.set_switch(review.id, review.pattern, true)
    review.verdict == :waiting and rule_count(plan, tried) < rule_count(plan, decisions)
  })
}

fn rule_count(plan: Plan, decisions: Decisions) -> Int {
  condense(plan, select(plan, decisions.switches()).set).size
}

test "a page that its section decides teaches no pattern, and isn't offered by one" {
  (old_list, new_list) = ("/blog/a\n/blog/b\n/blog/c", "/news\n/news/a\n/news/b")
  sections: List<Text> = [each("/blog > /news", "/blog > /news/b", "/blog")]
  expect learn(plan_of(old_list, new_list, [], sections)).is_empty()
  review =
    select(plan_of(old_list, new_list, ["/blog/a > /news/a"], sections), Switches {}).reviews[0]
  expect review.catches.map(it => it.outcome) == [:confirmed, :by_section, :by_section]
}

test "a pattern saves nothing if its pairs go where their section does" {
  (old_list, pairs) = ("/tag/a\n/tag/b", [Text("/tag/a > /blog"), "/tag/b > /blog"])
  expect verdicts(plan_of(old_list, "/blog", pairs)) == [:used]
  expect verdicts(plan_of(old_list, "/blog", pairs, ["/tag > /blog"])) == [:saves_nothing]
}

test "a shared section's pages count for a pattern that sends them to the same page" {
  (old_list, new_list) = ("/events/a\n/events/b\n/events/c\n/events/d", "/events")
  pairs: List<Text> = ["/events/a > /events", "/events/b > /events"]
  expect verdicts(plan_of(old_list, new_list, pairs)) == [:saves_nothing]
  expect verdicts(plan_of(old_list, new_list, pairs, ["/events > /events"])) == [:used]
}

test "a preview has the listed pages of both forms, and a live one gets an exception" {
  plan = plan_of_pairs(three_moves + ["/blog/d/ > /news/d"], more_new: "/blog/live/")
  selection = select(plan, Switches {})
  review = selection.reviews[0]
  expect review.catches[3..].map(it => (it.from, it.outcome))
    == [(at("/blog/d/"), Outcome.confirmed), (at("/blog/live/"), Outcome.alive)]
  expect (review.replaces, review.holds_back) == (4, 1)
  rules = condense(plan, selection.set)
  expect rules.size == 2 and follow(rules, at("/blog/live/")) is none
}

test "a pattern that only adds a slash is still one rule, and spares an unmatched page's twin" {
  pairs = ["/a", "/b", "/c"].map(name => "/blog{name} > /blog{name}/")
  plan = plan_of_pairs(pairs, more_new: "/blog/fresh/")
  expect rules_for(plan).size == 1
  with_unmatched = plan_of_pairs(pairs, more_old: "/blog/d/")
  rules = rules_for(with_unmatched)
  expect rules.size == 2 and follow(rules, at("/blog/d")) is none
}

test "a pattern that leads into its own other form is still one rule" {
  to = each("/shop/all", "/shop/sale/NAME")
  from = if to == "/shop/all" { "/shop/NAME/" } else { "/shop/KIND/NAME/" }
  pairs =
    ["a", "b", "c"].map(it => "{from} > {to}".replace("NAME", it).replace("KIND", "kind-{it}"))
  plan = plan_of_pairs(pairs)
  rules = rules_for(plan)
  expect rules.size == 1
  for page, _ in plan.old_pages {
    expect page.twin().map(it => follow(rules, it)) == some(plan.partner(page))
  }
}

// A pattern as the editor reads it, apart from any final slash on its old side.
fn in_either_form(pattern: Pattern) -> (Text, Text) {
  (pattern.from_text().trim_suffix("/"), pattern.to_text())
}

// The same move, of other pages that are listed with or without a final slash.
fn more_of(move: Move, has_slash: Bool, names: [Name]) -> Move {
  ending = if has_slash { Ending.slash } else { Ending.bare }
  Move { from: (move.from.0, ending), to: move.to, names: names.map(it => (it, true)) }
}

test "nothing that's confirmed brings back a pattern that was switched off, in either form" (
  move: Move,
  has_slash: Bool,
  first_names: List<Name>,
  later: List<(Bool, List<Name>)>,
  other_move: Move,
) {
  set_time_limit(120s)
  first = more_of(move, has_slash, first_names)
  moves = [first, other_move] + later.map(((slash, names)) => more_of(move, slash, names))
  for refused in select(plan_of_moves([first]), Switches {}).reviews {
    plan = plan_of_moves(moves)
    var decisions = Decisions { switched_on: all_on(plan).on }
    decisions.set_switch(refused.id, refused.pattern, false)
    for review in select(plan, decisions.switches()).reviews {
      if in_either_form(review.pattern) == in_either_form(refused.pattern) {
        expect review.verdict == :switched_off
      }
    }
  }
}

test "however they're switched, two forms of a pattern are both on or both off" (
  move: Move,
  names: (List<Name>, List<Name>),
  flips: List<(u8, Bool)>,
) {
  plan = plan_of_moves([more_of(move, true, names.0), more_of(move, false, names.1)])
  var decisions = Decisions {}, reviews = select(plan, Switches {}).reviews
  if reviews.is_empty() { return }
  for (place, is_on) in flips.first_items(6) {
    flipped = reviews[place % reviews.size]
    decisions.set_switch(flipped.id, flipped.pattern, is_on)
    reviews = select(plan, decisions.switches()).reviews
    for review in reviews {
      if in_either_form(review.pattern) == in_either_form(flipped.pattern) {
        expect review.is_on() == is_on
      }
    }
  }
}

test "a pattern that differs in more than its old side's final slash has a switch of its own" {
  move = each("/blog/NAME > /news/NAME/", "/blog/NAME.html > /news/NAME", "/old/NAME/ > /news/NAME")
  plan = plan_of_pairs(three_moves + ["x", "y"].map(name => move.replace("NAME", name)))
  for refused in select(plan, Switches {}).reviews {
    reviews = select(plan, Switches { off: Set.of([refused.id]) }).reviews
    expect reviews.size == 2 and reviews.count(it => it.is_on()) == 1
  }
}
