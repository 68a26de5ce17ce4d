import ./listing { Listing }

fn words_in(list: Str) -> List<Words> { words_of(Listing.read(list).pages) }

test "the site's name, filler words, accents and plurals don't count" {
  words = words_in("/a,The Café | Fernhill\n/b,Pots and spades – Fernhill")
  expect words.map(it => it.title.join(" ")) == ["cafe", "pot spade"]
}

test "a title that's on many pages is ignored" {
  expect words_in("/a,Product\n/b,Product\n/c,Product\n/d,Product").all(it => it.title.is_empty())
}

test "a page's name is the last part of its address that says something" {
  words = words_in("/a/seed_fair.html\n/about/index.php\n/news/12\n/item.php?id=3\n/index.html")
  expect words.map(it => it.name.join(" ")) == ["seed fair", "about", "", "", "home"]
}
