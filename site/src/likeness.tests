import ./listing { Listing }

fn closest(old_line: Str, new_list: Str) -> List<Text> {
  matcher = Matcher(Listing.read(old_line).pages, Listing.read(new_list).pages)
  matcher.closest.value_at(0).map(it => "{it.to.encoded()} {it.score}")
}

test "a title counts for more than a name, and both for most" {
  new_list = "/x/spade,Gift cards\n/y/digger,Steel spade\n/z/spade,Steel spade\n/pots,Pots"
  expect closest("/old/spade.html,Steel spade", new_list)
    == ["/z/spade 100", "/y/digger 85", "/x/spade 40"]
}

test "without titles, the folders tell two pages of one name apart" {
  found = closest("/roses/care.html", "/ferns/care\n/roses/care")
  expect found[0] == "/roses/care 100" and found[1].starts_with("/ferns/care 7")
}

test "a rare word finds its page among hundreds that share the common ones" {
  new_list = List.filled_by(500, n => "/shop/{n},Clay pot model{n}").join("\n")
  expect closest("/item.php?x=y,Clay pot model499", new_list)[0] == "/shop/499 85"
}

test "a file's ending makes no difference, wherever it is in the path" {
  expect closest("/about.php", "/about") == ["/about 100"]
  expect closest("/index.php/contact", "/contact") == ["/contact 100"]
}
