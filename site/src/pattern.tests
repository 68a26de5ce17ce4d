import ./helpers { at }

const news_to_journal = Pattern {
  from: [:fixed("/news"), :wild(:number), :wild(:name), :fixed(".html")],
  to: [:fixed("/journal"), :copied(2)],
}

fn folder_move(from: Str, to: Str) -> Pattern {
  Pattern { from: [:fixed(from), :wild(:name)], to: [:fixed(to), :copied(1)] }
}

test "a pattern copies the parts that it keeps, and drops the query" {
  expect news_to_journal.apply(at("/news/2019/seed-fair.html?page=2")) == at("/journal/seed-fair")
}

test "a wildcard stands for one whole part of its own kind" {
  address = each(
    "/news/old/a.html",
    "/news/1/a/b.html",
    "/news/1/a.b.html",
    "/news/1/.html",
    "/news/1/é.html",
    "/news/1/a.htm",
  )
  expect news_to_journal.apply(at(address)) is none
}

test "a set refuses a pattern that would make a chain or a loop" {
  var set = PatternSet()
  set.add(folder_move("/a", "/b"))
  expect not set.can_take(folder_move("/b", "/a"))
  expect not set.can_take(folder_move("/b", "/c"))
  expect not set.can_take(folder_move("/c", "/a"))
  expect set.can_take(folder_move("/c", "/b"))
}

test "a pattern that swaps two folders would catch its own result" {
  swap = Pattern { from: [:wild(:name), :wild(:name)], to: [:copied(1), :copied(0)] }
  expect not PatternSet().can_take(swap)
}

test "a move into a subfolder doesn't catch its own result" {
  deeper = Pattern {
    from: [:fixed("/blog"), :wild(:name)],
    to: [:fixed("/blog"), :fixed("/posts"), :copied(1)],
  }

  expect PatternSet().can_take(deeper)
}
