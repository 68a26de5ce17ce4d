import ./address { Address }
import ./condense { condense }
import ./helpers {
  Move, all_on, archive_site, at, plan_of, plan_of_moves, plan_of_pairs, relaunched_site, rules_for,
  section_at,
}
import ./pattern { Pattern, Piece, Slot, Wildcard }
import ./plan { Plan }
import ./review { select }
import ./rules { follow }
import ./servers { ask_apache, ask_nginx }
import ./switches { Switches }

fn sample_rules() -> List<Rule> {
  pairs: List<Text> = [
    "/blog/1/a.html > /news/a",
    "/blog/2/b.html > /news/b",
    "/blog/3/c.html > /news/c",
    "/menu.php?id=1 > /café",
  ]

  rules_for(plan_of_pairs(pairs, more_new: "/blog/4/live.html"))
}

fn directives(format: Format) -> List<Text> {
  format.write(sample_rules())
    .lines()
    .map(line => Text(line.trim()))
    .filter(line => not line.is_empty() and line[0] != '#')
}

// The site's own rule, which has to get each request that ours leave alone.
const front_controller = "RewriteRule ^ index.php [L]"

fn expect_servers_send(rules: [Rule], request: Str, to: Address?) {
  expect ask_nginx(nginx(rules), request) == to?.encoded()
  expect ask_apache(apache(rules) + front_controller, request) == (to?.encoded() else "index.php")
}

// Where "Try an address" says that a request goes.
fn ask_page(rules: [Rule], request: Str) -> Address? {
  follow(rules, Address.of_request(request) else panic("that isn't a request"))
}

fn expect_page_and_servers_send(rules: [Rule], request: Str, to: Address?) {
  expect ask_page(rules, request) == to
  expect_servers_send(rules, request, to)
}

// A server copies a name as the visitor spelled it, so this reads its answer as an address.
fn expect_sent_in_any_spelling(rules: [Rule], request: Str, to: Address?) {
  expect ask_page(rules, request) == to
  expect ask_nginx(nginx(rules), request).map(answer => at(answer)) == to
  expect ask_apache(apache(rules), request).map(answer => at(answer)) == to
}

const any_tag = `(?:utm_[^&]*|(?:fbclid|gclid|msclkid|mc_cid|mc_eid)(?:=[^&]*)?)`
const tagged_id = "(?:{any_tag}&)*id=1(?:&{any_tag})*"

test "the rules for Apache" {
  expect directives(:apache) == [
    `RewriteEngine On`,
    `RewriteCond %{THE_REQUEST} "^\S+\s/+menu\.php\?` + tagged_id + `\s"`,
    `RewriteRule ^ "/caf\%C3\%A9" [R=301,L,NE,QSD]`,
    `RewriteCond %{THE_REQUEST} "^\S+\s/+blog/+4/+live\.html(?:\?|\s)"`,
    `RewriteRule ^ - [S=1]`,
    `RewriteCond %{THE_REQUEST} "^\S+\s/+blog/+(\d+)/+([\w-]+)\.html(?:\?|\s)"`,
    `RewriteRule ^ "/news/%2" [R=301,L,NE,QSD]`,
  ]
}

test "the rules for nginx" {
  expect directives(:nginx) == [
    `map $request_uri $forward_to {`,
    `default "";`,
    `"~^/+menu\.php\?` + tagged_id + `$" "/caf%C3%A9";`,
    `"~^/+blog/+4/+live\.html(?:\?|$)" "";`,
    `"~^/+blog/+(\d+)/+([\w-]+)\.html(?:\?|$)" "/news/$2";`,
    `}`,
  ]
}

test "the rules for a spreadsheet" {
  expect csv.rows(spreadsheet(sample_rules()), ',').map(cells => cells.join(",")) == [
    `Order,Kind,From,To`,
    `1,One page,/menu.php?id=1,/café`,
    `2,Leave alone,/blog/4/live.html,`,
    `3,Pattern,/blog/{number}/{name}.html,/news/{name}`,
  ]
}

test "both servers follow the plan, and treat other addresses as the rules do" (
  moves: List<Move>,
  others: List<Move>,
) {
  plan = plan_of_moves(moves)
  for switches in [Switches {}, all_on(plan)] {
    rules = condense(plan, select(plan, switches).set)
    for listed in plan.addresses() {
      expect_servers_send(rules, listed.encoded(), plan.partner(listed))
    }

    for other in plan_of_moves(others).addresses() {
      expect_servers_send(rules, other.encoded(), follow(rules, other))
    }
  }
}

test "any character can be in an address, on either side of a rule" {
  char = Char(u8(each(0x20..0x7f)))
  from = Address.read("/a{char}1?q={char}1") else return
  to = at("/b{char}1?q={char}1")
  expect_servers_send([:forward(from, to, :one)], from.encoded(), to)
  expect_servers_send([:forward(from, to, :one)], from.encoded() + "2", none)
}

test "other spellings of an address are forwarded too, and its near misses aren't" {
  rules: List<Rule> = [:forward(at("/~ann/café's.html"), at("/cafe"), :one)]
  expect_servers_send(
    rules,
    each("/%7eann/caf%c3%a9's.html", "/~ann/café's.html", "/~ann/caf%C3%A9%27s.html?utm_source=x"),
    at("/cafe"),
  )
  expect_servers_send(
    rules,
    each("/~ann/caf%C3%A9's-html", "/x/~ann/caf%C3%A9's.html", "/~Ann/caf%C3%A9's.html"),
    none,
  )
}

test "a letter may be spelled plainly beside escapes that aren't UTF-8" {
  rules: List<Rule> = [:forward(at("/%E9%C3%A9%80%C3"), at("/new"), :one)]
  expect_page_and_servers_send(rules, each("/%e9é%80%c3", "/%E9%C3%A9%80%C3"), at("/new"))
}

fn advice_rules(more_pairs: [Text] = []) -> List<Rule> {
  pairs: List<Text> = [
    "/advice.php?id=4&utm_source=mail > /guides/hostas",
    "/advice.php > /guides",
    "/?p=12 > /journal/leaf-mould",
  ]

  rules_for(
    plan_of_pairs(pairs + more_pairs, more_old: "/advice.php?id=7", more_new: "/\n/advice.php?id=9")
  )
}

test "a tagged link to a page with a query reaches its partner" {
  rules = advice_rules()
  request = each(
    "/advice.php?id=4",
    "/advice.php?id=4&utm_source=mail",
    "/advice.php?gclid=1&id=4&utm_medium=&mc_cid",
  )
  expect_page_and_servers_send(rules, request, at("/guides/hostas"))
  expect_page_and_servers_send(rules, "/?p=12&fbclid=abc", at("/journal/leaf-mould"))
}

test "a tagged link to a live or an unmatched page isn't forwarded" {
  request = each(
    "/advice.php?id=9&fbclid=abc",
    "/advice.php?mc_cid&id=9",
    "/advice.php?utm_source=mail&id=7",
    "/?fbclid=abc",
    "/?p=123&fbclid=abc",
  )
  expect_page_and_servers_send(advice_rules(), request, none)
}

test "a query that differs by more than its tags goes where its path does" {
  query = each("id=4&page=2", "id=4&xgclid=1", "id=4&gclids=1", "id=44&gclid=1", "utm_source=mail")
  expect_page_and_servers_send(advice_rules(), "/advice.php?{query}", at("/guides"))
}

test "a tag may come between two parameters, but their order counts" {
  rules = advice_rules(["/shop.php?cat=2&id=5 > /guides/hostas"])
  expect_page_and_servers_send(rules, "/shop.php?cat=2&utm_source=x&id=5", at("/guides/hostas"))
  expect_page_and_servers_send(rules, "/shop.php?id=5&cat=2", none)
}

test "a link may have any number of tags" {
  request = "/advice.php?{"gclid=1&".repeat(100)}id=4{"&utm_term=a".repeat(100)}"
  expect_page_and_servers_send(advice_rules(), request, at("/guides/hostas"))
}

table TagName | text: Str {
  source      | "utm_source"
  prefix      | "utm_"
  facebook    | "fbclid"
  google      | "gclid"
  microsoft   | "msclkid"
  campaign    | "mc_cid"
  reader      | "mc_eid"
}

table TagValue | text: Str {
  missing      | ""
  empty        | "="
  word         | "=mail"
  link         | "=/a%20b?id=1"
  unescaped    | "=50%off"
}

// None of these is a tag, though most look like one.
table Parameter | text: Str {
  id            | "id=1"
  longer_id     | "id=11"
  blank         | ""
  prefixed      | "xgclid=1"
  suffixed      | "gclids"
  shortened     | "utm=1"
  capitals      | "UTM_source=1"
  escaped       | "utm%5Fsource=1"
  in_value      | "to=/?gclid=1"
}

data Tag { place: u8, name: TagName, value: TagValue }

type Query = List<Parameter> where it.size <= 3
type Queries = List<Query> where it.size <= 3
type Tags = List<Tag> where it.size <= 4

fn tagged(request: Str, tags: [Tag]) -> Text {
  (path, query) = request.cut('?')
  var parameters = query.map(it => it.split('&').map(parameter => Text(parameter))) else []
  for tag in tags {
    parameters.insert(tag.place % (parameters.size + 1), "{tag.name.text}{tag.value.text}")
  }

  if parameters.is_empty() { path } else { "{path}?{parameters.join("&")}" }
}

fn page_with(query: Query) -> Text { "/page?{query.map(it => it.text).join("&")}" }

test "tags make no difference to where a request goes, and all else in its query does" (
  confirmed: Queries,
  unmatched: Query,
  alive: Query,
  others: Queries,
  tags: Tags,
) {
  pairs = List.filled_by(confirmed.size, index => "{page_with(confirmed[index])} > /new/{index}")
  plan = plan_of_pairs(
    pairs + ["/page > /new"],
    more_old: page_with(unmatched),
    more_new: page_with(alive),
  )

  rules = rules_for(plan)
  for listed in plan.addresses() {
    expect_page_and_servers_send(rules, tagged(listed.encoded(), tags), plan.partner(listed))
  }

  for other in others.map(page_with) {
    expect_page_and_servers_send(rules, tagged(other, tags), follow(rules, at(other)))
  }
}

fn moved_post(name: Str) -> Text { "/blog/{name}.html > /news/{name}" }

fn blog_plan(more_pairs: [Text] = [], more_old: Str = "", more_new: Str = "") -> Plan {
  pairs = ["café", "apples", "pears", "mother's-day"].map(name => moved_post(name))
  plan_of_pairs(pairs + more_pairs, more_old, more_new)
}

test "a name with an apostrophe reaches its partner in either spelling" {
  rules = rules_for(blog_plan())
  name = each("mother%27s-day", "mother's-day", "caf%C3%A9", "café")
  expect_sent_in_any_spelling(rules, "/blog/{name}.html", at("/news/{name}"))
  expect_page_and_servers_send(rules, "/news/{name}", none)
}

test "a live, unmatched or retired page with parentheses isn't forwarded in either spelling" {
  prices = "/blog/prices%282027%29.html"
  plan = each(blog_plan(more_new: prices), blog_plan(more_old: prices), blog_plan([prices]))
  expect_page_and_servers_send(rules_for(plan), each(prices, "/blog/prices(2027).html"), none)
}

test "a name with a dollar sign or brackets reaches its partner in either spelling" {
  rules = rules_for(blog_plan([moved_post("$5-plants"), moved_post("roses[2]")]))
  name = each("$5-plants", "%245-plants", "roses[2]", "roses%5b2%5D")
  expect_sent_in_any_spelling(rules, "/blog/{name}.html", at("/news/{name}"))
}

test "two hundred posts without punctuation come to one rule" {
  pairs = List.filled_by(200, index => moved_post("post-{index + 1}"))
  rules = rules_for(plan_of_pairs(pairs))
  expect rules.size == 1
  expect_page_and_servers_send(rules, "/blog/post-200.html", at("/news/post-200"))
}

type Spelling = plain | upper_escape | lower_escape

fn spelled(char: Char, spelling: Spelling) -> Text {
  escaped = "{char}".bytes.map(byte => "%{byte.hex(2)}").join("")
  match spelling {
    // A request can't hold these plainly.
    :plain if char is not ' ' | '#' | '%' and not "{char}".has_controls() => "{char}"
    :upper_escape => escaped.upper_ascii()
    else => escaped
  }
}

test "every kind of rule treats each spelling of each character as the page does" {
  char = Char(u8(each(0..=0xff)))
  name = "1{spelled(char, :upper_escape)}2"
  slots: List<Slot> = [:fixed(at("/{name}").path())] + Wildcard.all.map(it => Slot.wild(it))
  var rules = slots.map(slot => Rule.pattern(Pattern([slot], [:fixed("/new"), :copied(0)])))
  rules.push(:forward(at("/{name}"), at("/new"), :one))
  rules.push(:forward(at("/?{name}"), at("/new"), :one))
  for rule in rules {
    for spelling in Spelling.all {
      for request in ["/1{spelled(char, spelling)}2", "/?1{spelled(char, spelling)}2"] {
        expect_sent_in_any_spelling([rule], request, follow([rule], at(request)))
      }
    }
  }
}

// Each of these is the same plain or escaped.
const marks: List<Char> = "~,:@!()*'$[]\"<>\\^`\{|} é€".chars.list()

type Mark = Int where 0 <= it < marks.size
type Fate = moved | renamed | unmatched | retired | alive
type MarkedPosts = List<(Mark, Mark, Fate)> where it.size <= 6

test "a listed page goes where it was sent, however it's spelled and tagged" (
  posts: MarkedPosts,
  first: Spelling,
  second: Spelling,
  tags: Tags,
) {
  // These keep the pattern worth having, however many exceptions it needs.
  var pairs = List.filled_by(posts.size, index => moved_post("post-{index}"))
  var more_old = "", more_new = "", requests = List<Text>()
  for (a, b, fate) in posts {
    name = "{spelled(marks[a], :upper_escape)}x{spelled(marks[b], :lower_escape)}"
    requests.push("/blog/{spelled(marks[a], first)}x{spelled(marks[b], second)}.html")
    match fate {
      :moved => pairs.push(moved_post(name))
      :renamed => pairs.push("/blog/{name}.html > /story")
      :unmatched => more_old.add("/blog/{name}.html\n")
      :retired => pairs.push("/blog/{name}.html")
      :alive => more_new.add("/blog/{name}.html\n")
    }
  }

  plan = blog_plan(pairs, more_old, more_new)
  rules = rules_for(plan)
  expect rules.last() is some(:pattern(_))
  for request in requests {
    expect_sent_in_any_spelling(rules, tagged(request, tags), plan.partner(at(request)))
    if ask_nginx(nginx(rules), request) is some(reached) {
      expect_servers_send(rules, reached, none)
    }
  }
}

test "an address that was pasted with a doubled slash reaches its partner as it was pasted" {
  rules = rules_for(blog_plan(["/shop//spades > /spades"]))
  expect_page_and_servers_send(rules, "/shop//spades", at("/spades"))
  expect_page_and_servers_send(rules, "//blog///apples.html", at("/news/apples"))
}

const scraps: List<Text> = [
  "/", "//", "/a", "/1", ".html", "?", "&", "=", "gclid", "%2f", "'", "%28",
]

type Scrap = Int where 0 <= it < scraps.size
type Scraps = List<Scrap> where it.size <= 6

fn joined(chosen: Scraps) -> Text { chosen.map(scrap => scraps[scrap]).join("") }

test "the servers tidy away all that the page does, and nothing else" (start: Scraps, end: Scraps) {
  pasted = "/{joined(start)}{joined(end)}"
  pattern = Pattern([:fixed("/a"), :wild(:escaped_name)], [:copied(1)])
  rules: List<Rule> = [:forward(at(pasted), at("/new"), :one), :pattern(pattern)]
  expect_page_and_servers_send(rules, pasted, at("/new"))
  for scrap in scraps {
    request = "/{joined(start)}{scrap}{joined(end)}"
    expect_sent_in_any_spelling(rules, request, follow(rules, at(request)))
  }
}

test "a pattern doesn't divert a live page whose link escapes a plus or a hyphen" {
  rules = rules_for(blog_plan(more_new: "/blog/c++.html\n/blog/still-here.html"))
  expect_page_and_servers_send(rules, each("/blog/c%2B%2B.html", "/blog/still%2dhere.html"), none)
}

test "a pattern doesn't copy a name that a browser would take for two dots" {
  expect_page_and_servers_send(rules_for(blog_plan()), "/blog/%2E%2E.html", none)
}

test "no pattern diverts a live page, whichever character of its path a link escapes" {
  char = Char(u8(each(0x20..0x7f)))
  if char is '?' | '#' | '%' { return }  // A path can't hold these plainly.
  rules = rules_for(blog_plan(more_new: "/blog/a{char}b.html\tLive"))
  expect rules.last() is some(:pattern(_))
  for spelling in Spelling.all {
    expect_page_and_servers_send(rules, "/blog/a{spelled(char, spelling)}b.html", none)
  }
}

test "a query that isn't listed goes where its path does, whatever character it has" {
  char = Char(u8(each(0x21..0x7f)))
  request = each("/advice.php?x{char}", "/advice.php?id=4&x={char}z")
  expect_page_and_servers_send(advice_rules(), request, at("/guides"))
}

test "each download has the rules for sections, with an inner one first" {
  sections: List<Text> = ["/forum > /community", "/forum/private"]
  rules = rules_for(plan_of(archive_site, relaunched_site, [], sections))
  expect apache(rules).lines()[3..].filter(line => not line.is_empty()) == [
    `RewriteCond %{THE_REQUEST} "^\S+\s/+forum/+private(?:[/?]|\s)"`,
    `RewriteRule ^ - [S=1]`,
    `RewriteCond %{THE_REQUEST} "^\S+\s/+forum(?:[/?]|\s)"`,
    `RewriteRule ^ "/community" [R=301,L,NE,QSD]`,
  ]
  expect nginx(rules).lines()[5..]
    == [`  "~^/+forum/+private(?:[/?]|$)" "";`, `  "~^/+forum(?:[/?]|$)" "/community";`, `}`]
  expect csv.rows(spreadsheet(rules), ',')[1..].map(cells => cells.join(",")) == [
    "1,Retired section,/forum/private,,With or without",
    "2,Section,/forum,/community,With or without",
  ]
}

test "a section's rule treats each spelling of each character as the page does" {
  char = Char(u8(each(0..=0xff)))
  rules: List<Rule> = [:section(section_at("/1{spelled(char, :upper_escape)}2"), at("/né?a=%25"))]
  for spelling in Spelling.all {
    written = spelled(char, spelling)
    for request in [
      "/1{written}2",
      "//1{written}2//x?y",
      "/1{spelled(char, :upper_escape)}2{written}x",
    ] {
      expect_page_and_servers_send(rules, request, follow(rules, at(request)))
    }
  }
}

const shapes: List<List<Slot>> = [
  [:fixed("/a"), :wild(:escaped_name)],
  [:wild(:name), :wild(:number)],
  [:wild(:escaped_name), :wild(:name), :fixed("/a")],
  [:fixed("/a"), :wild(:name), :fixed(".html")],
]

const results: List<List<Piece>> = [
  [:copied(0), :copied(1)],
  [:copied(1), :copied(0)],
  [:fixed("/a"), :copied(1)],
  [:fixed("/a"), :fixed("/1")],
  [:fixed("/a"), :copied(1), :fixed("/a")],
]

test "the servers catch just the forms that a pattern does, whatever it leads to" {
  set_time_limit(120s)
  from = shapes[each(0..shapes.size)] + each(List<Slot>(), [Slot.fixed("/")])
  to = results[each(0..results.size)] + each(List<Piece>(), [Piece.fixed("/")])
  rules: List<Rule> = [:pattern(Pattern(from, to))]
  for path in ["/a", "/a/1", "/a/2", "/b/1", "/a/%C3%A9", "/a/1/a", "/b/1/a", "/a/1.html"] {
    for ending in ["", "/", "//?x/", "?x"] {
      expect_page_and_servers_send(rules, path + ending, follow(rules, at(path + ending)))
    }
  }
}

test "a page's rule forgives a final slash, and nothing else" (start: Scraps, end: Scraps) {
  pasted = "/{joined(start)}{joined(end)}"
  rules: List<Rule> = [:forward(at(pasted), at("/new"), :both)]
  for scrap in scraps + [""] {
    request = "/{joined(start)}{scrap}{joined(end)}"
    for asked in [at(request), at(request).twin() else at(request)] {
      expect_page_and_servers_send(rules, asked.encoded(), follow(rules, asked))
    }

    expect_page_and_servers_send(rules, request, follow(rules, at(request)))
  }
}

test "a rule for both forms ends with an optional slash" {
  rules = rules_for(plan_of_pairs(["/about/ > /company", "/a/x > /b/x", "/a/y > /b/y"]))
  expect nginx(rules).lines()[5..7]
    == [`  "~^/+about/*(?:\?|$)" "/company";`, `  "~^/+a/+([\w-]+)/*(?:\?|$)" "/b/$1";`]
}
