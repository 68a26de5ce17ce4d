import random
import ./helpers { Move, at, plan_of, plan_of_moves, plan_of_pairs, rules_for }
import ./review { select }
import ./switches { Switches }

fn strong(plan: Plan) -> List<Text> {
  patterns = trusted_patterns(select(plan, Switches {}).reviews)
  matches = strong_matches(plan, Matcher(plan.old_pages, plan.new_pages), patterns)
  matches.map((from, to) => "{from.encoded()} > {to.encoded()}")
}

test "the same title is a strong match, and a shared word isn't" {
  plan = plan_of("/p?id=1,Steel spade\n/p?id=2,Clay pot", "/spade,Steel spade\n/care,Pot care")
  expect strong(plan) == ["/p?id=1 > /spade"]
}

test "a page with two good candidates has no strong match" {
  expect strong(plan_of("/a,Opening hours", "/shop,Opening hours\n/cafe,Opening hours")).is_empty()
}

test "pages that differ in a number are never a strong match" {
  title = "The full annual report and audited accounts of the seed library trust"
  expect strong(plan_of("/a/report,{title} 2019", "/b/report,{title} 2020")).is_empty()
  expect strong(plan_of("/a/report,{title} 2019", "/b/report,{title} 2019")).size == 1
}

test "a pattern strengthens a match once two pairs agree, unless the titles are unrelated" {
  pairs: List<Text> = ["/blog/x > /news/x", "/blog/y > /news/y"]
  more_old = "/blog/roses,Pruning roses\n/blog/update,Flood damage"
  more_new = "/news/roses,Cutting back roses\n/news/update,New owners"
  expect strong(plan_of_pairs(pairs[..1], more_old: more_old, more_new: more_new)).is_empty()
  expect strong(plan_of_pairs(pairs, more_old: more_old, more_new: more_new))
    == ["/blog/roses > /news/roses"]
}

test "a folder that goes to one page doesn't take its other pages along" {
  pairs: List<Text> = ["/events/fair > /visit", "/events/swap > /visit"]
  expect strong(plan_of_pairs(pairs, more_old: "/events/talk")).is_empty()
}

test "the plan takes every strong match that's confirmed, and the rest stay unmatched" (
  moves: List<Move>,
) {
  plan = plan_of_moves(moves)
  matcher = Matcher(plan.old_pages, plan.new_pages)
  patterns = trusted_patterns(select(plan, Switches {}).reviews)
  var choices = copy plan.choices
  confirm_strong(edit choices, plan.addresses(), plan, matcher, patterns)
  offered = strong_matches(plan, matcher, patterns)
  expect Plan(plan.old_pages, plan.new_pages, choices).unmatched()
    == plan.unmatched().filter(page => not offered.has(page.address))
}

test "a pattern that's switched off strengthens no match" {
  plan = plan_of_pairs(["/blog/x > /news/x", "/blog/y > /news/y"])
  reviews = select(plan, Switches {}).reviews
  expect trusted_patterns(reviews) == [reviews[0].pattern]
  expect trusted_patterns(select(plan, Switches { off: Set.of([reviews[0].id]) }).reviews)
    .is_empty()
}

test "a waiting pattern strengthens a match" {
  pairs: List<Text> = ["/x.php > /x/", "/y.php > /y/"]
  (more_old, more_new) = ("/roses.php,Pruning roses", "/roses/,Cutting back roses")
  expect strong(plan_of_pairs(pairs[..1], more_old, more_new)).is_empty()
  expect strong(plan_of_pairs(pairs, more_old, more_new)) == ["/roses.php > /roses/"]
}

test "two thousand pages are matched, and condensed into a rule for each section" {
  set_time_limit(120s)
  old_list = List.filled_by(2000, n => "/old{n % 10}/{n % 7}/page{n}.html,Story no{n}").join("\n")
  new_list = List.filled_by(2000, n => "/new{n % 10}/page{n},Story no{n}").join("\n")
  pairs = strong(plan_of(old_list, new_list))
  plan = plan_of(old_list, new_list, pairs)
  expect pairs.size == 2000 and rules_for(plan).size == 10
}

// Each of a product's words is shared with a fifth of the shop, or more.
fn product(n: Size) -> Text {
  color = ["red", "blue", "green", "black", "white"][n % 5]
  size = ["tiny", "small", "medium", "large", "huge"][n / 5 % 5]
  stuff = ["clay", "steel", "stone"][n / 25 % 3]
  kind = ["pot", "urn", "tray", "trough"][n / 75]
  "{color} {size} {stuff} {kind}"
}

fn shop() -> Text {
  List.filled_by(300, n => "/shop/{n},{product(n)}").join("\n")
}

test "a page is found by its title, though every word of that is common" {
  expect strong(plan_of("/item.php,{product(299)}", shop())) == ["/item.php > /shop/299"]
}

test "a rival counts, though it's at the end of a long list" {
  expect strong(plan_of("/item.php,{product(0)}", shop())) == ["/item.php > /shop/0"]
  expect strong(plan_of("/item.php,{product(0)}", "{shop()}\n/sale/1,{product(0)}")).is_empty()
}

test "a rival counts, though other years' pages have more of the same words" {
  title = "The full annual report and audited accounts of the seed library trust"
  other_years = [2020, 2021, 2022].map(year => "/{year}/report,{title} {year}").join("\n")
  new_list = "{other_years}\n/north,{title} 2019\n/south,{title} 2019"
  expect strong(plan_of("/report.html,{title} 2019", new_list)).is_empty()
}

// So few words that each is on dozens of pages. Some of the pages have no title.
fn drawn_list(edit rng: random.Rng, size: Size, ending: Str) -> Text {
  words: List<Text> = ["red", "blue", "small", "large", "clay", "steel", "pot", "urn", "7", "12"]
  var list = ""
  for _ in 0..size {
    title = rng.sample(words, 3 + rng.below(4))
    name = rng.sample(title, 1 + rng.below(3)).join("-")
    list.add("/{words[rng.below(words.size)]}/{name}{ending}")
    list.add(if rng.chance(0.8) { ",{title.join(" ")}\n" } else { "\n" })
  }

  list
}

test "the suggestions, and whether one is strong, are as if every new page had been compared" {
  set_time_limit(120s)
  var rng = random.new(each(0..20))
  plan = plan_of(drawn_list(edit rng, 20, ".html"), drawn_list(edit rng, 150, ""))
  matcher = Matcher(plan.old_pages, plan.new_pages)
  for from, page in plan.old_pages {
    all = plan.new_pages.keys()
      .filter_map(to => suggestion(try matcher.compare(from, to), none))
      .sorted_by(it => (-it.score, page.title == "" or plan.new_pages[it.to].title != page.title))
    found = suggestions(matcher, [], from)
    expect found[..3].map(it => it.to) == all[..3].map(it => it.to)
    expect is_strong(found) == is_strong(all)
  }
}

test "a page for another year isn't a strong match, though only the addresses say so" {
  (old_line, new_line) = each(
    ("/2019/annual-report", "/2020/annual-report"),
    ("/report-2019.html,Annual report", "/report-2020,Annual report"),
  )
  expect strong(plan_of(old_line, new_line)).is_empty()
}

test "numbers differ if they come in another order, or one is repeated" {
  (old_title, new_title) =
    each(("Season 1 episode 2", "Season 2 episode 1"), ("Release 1.1 notes", "Release 1 notes"))
  expect strong(plan_of("/a,{old_title}", "/b,{new_title}")).is_empty()
}

test "a post that loses its date, or gets another id, is still a strong match" {
  new_line = each("/news/plans,Plans for 2020", "/news/482/plans,Plans for 2020")
  expect strong(plan_of("/blog/2019/12/plans.html,Plans for 2020", new_line)).size == 1
}

type YearPlace = folder | name | title | site_name

// A list with an annual report, and another page to show what the site's name is.
fn report_list(top: Str, year: Int, place: YearPlace) -> Text {
  folder = if place == :folder { "{top}/{year}" } else { top }
  name = if place == :name { "report-{year}" } else { "report" }
  title = if place == :title { "Annual report {year}" } else { "Annual report" }
  site = if place == :site_name { "Fair {year}" } else { "Fair" }
  "{folder}/{name},{title} | {site}\n/,Home | {site}"
}

type Year = Int where 1950 <= it <= 2050

test "wherever two pages give their years, a strong match needs the same one" (
  old_year: Year,
  new_year: Year,
  old_place: YearPlace,
  new_place: YearPlace,
) {
  old_list = report_list("/old", old_year, old_place)
  expect strong(plan_of(old_list, report_list("/new", old_year, old_place))).size == 1
  if new_year != old_year {
    expect strong(plan_of(old_list, report_list("/new", new_year, new_place))).is_empty()
  }
}

type Digit = Int where 1 <= it <= 2
type Version = List<Digit> where it.size <= 3

fn release_notes(address: Str, version: Version) -> Text {
  "{address},Release notes {version.map(digit => "{digit}").join(".")}"
}

test "titles with the same words are a strong match just if their numbers read the same" (
  old_version: Version,
  new_version: Version,
) {
  plan = plan_of(release_notes("/a/notes", old_version), release_notes("/b/notes", new_version))
  expect strong(plan).size == if old_version == new_version { 1 } else { 0 }
}

test "a page called php is matched by that name" {
  plan = plan_of("/tutorials/php\n/tutorials/java", "/learn/tutorials\n/learn/php\n/learn/java")
  expect strong(plan) == ["/tutorials/php > /learn/php", "/tutorials/java > /learn/java"]
}

test "a page called php isn't one called html" {
  expect strong(plan_of("/tutorials/php\n/tutorials/java", "/tutorials/html")).is_empty()
}

test "a pattern helps the suggestions only in the form that it was learned from" {
  more_new = "/news/roses,Cutting back roses"
  pairs: List<Text> = ["/blog/x > /news/x", "/blog/y > /news/y"]
  expect strong(plan_of_pairs(pairs, "/blog/roses,Pruning roses", more_new)).size == 1
  expect strong(plan_of_pairs(pairs, "/blog/roses/,Pruning roses", more_new)).is_empty()
  mixed: List<Text> = ["/blog/x > /news/x", "/blog/y/ > /news/y"]
  expect strong(plan_of_pairs(mixed, "/blog/roses,Pruning roses", more_new)).is_empty()
}

fn episodes(count: Size, season: Int, address: Str) -> Text {
  lines = List.filled_by(count, n => "{address}{n + 1},Episode {n + 1} - Season {season}")
  lines.join("\n")
}

test "each episode's strong match is in its own season, though another season is longer" {
  old_list = episodes(6, 1, "/s1/ep").replace(",", ".html,")
  seasons = "{episodes(6, 1, "/season-1/episode-")}\n{episodes(10, 2, "/season-2/episode-")}"
  expect strong(plan_of(old_list, "{seasons}\n/,Home\n/about,About\n/cast,Cast"))
    == List.filled_by(6, n => "/s1/ep{n + 1}.html > /season-1/episode-{n + 1}")
}

test "an identical title wins a tie" {
  plan = plan_of(
    "/women/shirt,Shirt - Women\n/women/coat,Coat - Women",
    """
      /shop/men/shirt,Shirt - Men
      /shop/men/coat,Coat - Men
      /shop/men/hat,Hat - Men
      /shop/women/shirt,Shirt - Women
      /about,About
      /contact,Contact
      /jobs,Jobs
      """,
  )
  found = suggestions(Matcher(plan.old_pages, plan.new_pages), [], at("/women/shirt"))
  expect found[0].to == at("/shop/women/shirt")
}

test "a number in just one site's name is ignored with the rest of it" {
  plan = plan_of(
    "/a.html,Apples | Studio 54\n/b.html,Beans | Studio 54\n/c.html,Corn | Studio 54",
    "/x,Apples - Fernhill\n/y,Beans - Fernhill\n/z,Corn - Fernhill",
  )
  expect strong(plan) == ["/a.html > /x", "/b.html > /y", "/c.html > /z"]
}

test "pages with a stock title are told apart by their names' numbers, though it has one too" {
  list = List.filled_by(4, n => "/pot-{n},Product | Studio 54").join("\n")
  plan = plan_of(list.replace("/", "/old/"), list)
  matcher = Matcher(plan.old_pages, plan.new_pages)
  expect matcher.compare(at("/old/pot-1"), at("/pot-2"))?.numbers_differ == true
}

// Parts of a title, any of which a short list may take for the site's name.
table Part | text: Str     | numbers: Str {
  install  | "Install"     | ""
  women    | "Women"       | ""
  filler   | "The"         | ""
  first    | "Version 1"   | "1 "
  second   | "Version 2"   | "2 "
  point    | "Version 2.1" | "2 1 "
  studio   | "Studio 54"   | "54 "
}

type Title = List<Part> where 1 <= it.size <= 3

// A page with one of a few titles, and a number in its name.
data Titled { title: u8, number: Digit }

type Site { titles: List<Title>, old_pages: List<Titled>, new_pages: List<Titled> }
  where titles.size > 0

fn Site.title(self, page: Titled) -> Title { @titles[page.title % @titles.size] }

fn Site.numbers(self, page: Titled) -> Text { @title(page).map(it => Text(it.numbers)).join("") }

fn Site.list(self, top: Str, pages: [Titled]) -> Text {
  lines = List.filled_by(pages.size, n => {
    "{top}{n}/page-{pages[n].number},{@title(pages[n]).map(it => Text(it.text)).join(" - ")}"
  })

  lines.join("\n")
}

fn Site.plan(self) -> Plan {
  plan_of(@list("/old", @old_pages), @list("/new", @new_pages))
}

test "whatever passes for the site's name, titles with other numbers are never a strong match" (
  site: Site,
) {
  plan = site.plan()
  matcher = Matcher(plan.old_pages, plan.new_pages)
  matches = strong_matches(plan, matcher, [])
  for i, old_page in site.old_pages {
    for j, new_page in site.new_pages {
      (from, to) = (plan.old_pages.key_at(i), plan.new_pages.key_at(j))
      (old_numbers, new_numbers) = (site.numbers(old_page), site.numbers(new_page))
      if old_numbers != "" and new_numbers != "" and old_numbers != new_numbers {
        expect matches.get(from) != to and matcher.compare(from, to)?.numbers_differ == true
      }
    }
  }
}

test "whatever passes for the site's name, an identical title matches unless it's on four pages" (
  site: Site,
) {
  plan = site.plan()
  matcher = Matcher(plan.old_pages, plan.new_pages)
  for from, old_page in plan.old_pages {
    is_stock = [plan.old_pages, plan.new_pages].any(pages => {
      pages.count((_, page) => page.title == old_page.title) > 3
    })

    for to, new_page in plan.new_pages {
      if new_page.title != old_page.title { continue }
      likeness = matcher.compare(from, to) else panic("both pages are listed")
      expect if is_stock {
        likeness.title is none
      } else {
        likeness.title == 100 and not likeness.numbers_differ
      }
    }
  }
}

test "the suggestions are the best of all the pages, and an identical title wins each tie" (
  site: Site,
) {
  plan = site.plan()
  matcher = Matcher(plan.old_pages, plan.new_pages)
  for from, page in plan.old_pages {
    all = plan.new_pages.keys()
      .filter_map(to => suggestion(try matcher.compare(from, to), none))
      .filter(it => it.score >= 20)
      .sorted_by(it => (-it.score, plan.new_pages[it.to].title != page.title))
    expect suggestions(matcher, [], from).first_items(3) == all.first_items(3)
  }
}
