import ./helpers { at }

const news_to_journal = Pattern(
  [:fixed("/news"), :wild(:number), :wild(:name), :fixed(".html")],
  [:fixed("/journal"), :copied(2)],
)

fn folder_move(from: Str, to: Str) -> Pattern {
  Pattern([:fixed(from), :wild(:name)], [:fixed(to), :copied(1)])
}

test "a pattern copies the parts that it keeps, and drops the query" {
  expect news_to_journal.apply(at("/news/2019/seed-fair.html?page=2")) == at("/journal/seed-fair")
}

test "a wildcard stands for one whole part of its own kind" {
  address = each(
    "/news/old/a.html",
    "/news/1/a/b.html",
    "/news/1/a.b.html",
    "/news/1/.html",
    "/news/1/é.html",
    "/news/1/a.htm",
  )
  expect news_to_journal.apply(at(address)) is none
}

test "a set refuses a pattern that would make a chain or a loop" {
  var set = PatternSet()
  set.add(folder_move("/a", "/b"))
  expect not set.can_take(folder_move("/b", "/a"))
  expect not set.can_take(folder_move("/b", "/c"))
  expect not set.can_take(folder_move("/c", "/a"))
  expect set.can_take(folder_move("/c", "/b"))
}

test "a pattern that swaps two folders would catch its own result" {
  swap = Pattern([:wild(:name), :wild(:name)], [:copied(1), :copied(0)])
  expect not PatternSet().can_take(swap)
}

test "a move into a subfolder doesn't catch its own result" {
  deeper = Pattern([:fixed("/blog"), :wild(:name)], [:fixed("/blog"), :fixed("/posts"), :copied(1)])
  expect PatternSet().can_take(deeper)
}

test "a pattern sends both forms to the same address, unless its last name has a dot" {
  from: List<Slot> = each([:fixed("/a"), :wild(:name)], [:fixed("/a"), :wild(:name), :fixed("/")])
  pattern = Pattern(from, [:fixed("/b"), :copied(1)])
  expect pattern.apply(at(each("/a/x", "/a/x/", "/a/x/?y"))) == at("/b/x")
  expect ["/a", "/a/", "/a/x/y", "/a/x.y/"].all(it => not pattern.catches(at(it)))
  expect not news_to_journal.catches(at("/news/2019/seed-fair.html/"))
}

fn slash_adder() -> Pattern {
  Pattern([:fixed("/b"), :wild(:name)], [:fixed("/b"), :copied(1), :fixed("/")])
}

test "a pattern that only adds a slash catches one form, and can't loop" {
  expect slash_adder().apply(at("/b/x")) == at("/b/x/") and not slash_adder().catches(at("/b/x/"))
  expect not slash_adder().catches_both_forms() and PatternSet().can_take(slash_adder())
}

test "a pattern catches the other form apart from its own results" {
  to_one_page = Pattern([:fixed("/a"), :wild(:name), :fixed("/")], [:fixed("/a"), :fixed("/all")])
  expect to_one_page.apply(at(each("/a/x", "/a/x/", "/a/all/"))) == at("/a/all")
  expect not to_one_page.catches(at("/a/all")) and PatternSet().can_take(to_one_page)
}

test "a set refuses a chain by way of a final slash, but not one that stops short" {
  var set = PatternSet()
  set.add(Pattern([:fixed("/a"), :wild(:name)], [:fixed("/b"), :copied(1), :fixed("/")]))
  expect not set.can_take(folder_move("/b", "/c"))
  expect not set.can_take(
    Pattern([:fixed("/c"), :wild(:name)], [:fixed("/a"), :copied(1), :fixed("/")])
  )
  expect set.can_take(slash_adder())
}
