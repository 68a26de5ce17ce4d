import ./listing { Listing }

fn words_in(list: Str) -> List<Words> { words_of(Listing.read(list).pages) }

test "the site's name, filler words, accents and plurals don't count" {
  words = words_in("/a,The Café | Fernhill\n/b,Pots and spades – Fernhill")
  expect words.map(it => it.title.join(" ")) == ["cafe", "pot spade"]
}

test "a title that's on many pages is ignored" {
  expect words_in("/a,Product\n/b,Product\n/c,Product\n/d,Product").all(it => it.title.is_empty())
}

test "a page's name is the last part of its address that says something" {
  words = words_in("/a/seed_fair.html\n/about/index.php\n/news/12\n/item.php?id=3\n/index.html")
  expect words.map(it => it.name.join(" ")) == ["seed fair", "about", "", "", "home"]
}

test "wherever it isn't straight after a dot, a file's ending counts as any other word would" {
  word = each("html", "htm", "php", "asp", "aspx", "PHP")
  address = each(
    "/WORD",
    "/learn/WORD/",
    "/WORD/basics",
    "/WORD.html",
    "/WORD.net",
    "/learn-WORD.php",
    "/v1.0/WORD",
    "/a.-WORD",
    "/v1.the_WORD",
    "/a.html/WORD",
    "/learn.php?topic=WORD",
    "/learn%20WORD",
  )
  found = words_in(address.replace("WORD", word))[0]
  plain = words_in(address.replace("WORD", "zig"))[0]
  expect found.name.join(" ") == plain.name.join(" ").replace("zig", word.lower_ascii())
  expect found.path.join(" ") == plain.path.join(" ").replace("zig", word.lower_ascii())
}

test "straight after a dot, it's as if it weren't there" {
  ending = each(".html", ".htm", ".php", ".asp", ".aspx", ".PHP", "%2Ehtml")
  address = each(
    "/aboutEND",
    "/indexEND/contact",
    "/shopEND?cat=pots",
    "/?to=potsEND",
    "/oldEND-copy",
    "/cvEND.bak",
  )
  expect words_in(address.replace("END", ending)) == words_in(address.replace("END", ""))
}

test "a word that only begins like an ending is kept" {
  expect words_in("/john.aspinall")[0].name == ["john", "aspinall"]
}
