fn rows(text: Str) -> List<Text> {
  Listing.read(text).pages.map((_, page) => "{page.address.encoded()}|{page.title}|{page.visits}")
}

test "cells may be separated by tabs, commas or semicolons" {
  text = each(
    "/a\tSeeds\t1,200\n/b\tTools\t7",
    "/a,Seeds,\"1,200\"\r\n/b, Tools, 7",
    "/a;Seeds;1.200\r/b;Tools;7",
  )
  expect rows(text) == ["/a|Seeds|1200", "/b|Tools|7"]
}

test "without a header, the title and the visits are optional and in any order" {
  expect rows("/a\n/b,5\n/c,Tools\n9,Pots,/d") == ["/a||0", "/b||5", "/c|Tools|0", "/d|Pots|9"]
  expect rows("/a,Seeds, bulbs and more,3\n/b,1984,6")
    == ["/a|Seeds, bulbs and more|3", "/b|1984|6"]
}

test "a title with a slash isn't taken for the address" {
  expect rows("Node.js/React,/jobs,4") == ["/jobs|Node.js/React|4"]
}

test "a header picks the columns out of a wider report" {
  report = "\u{feff}# Pages\n\nPage path,Status,Page title,Views,Users\n/a,200,Seeds,40,31\n/b,200"
  expect rows(report) == ["/a|Seeds|40", "/b||0"]
  expect Listing.read(report).bad_lines.is_empty()
}

test "a crawler's word count isn't taken for visits" {
  expect rows("Address,Title 1,Word Count\n/a,Seeds,900") == ["/a|Seeds|0"]
}

test "a semicolon in the first address isn't taken for the separator" {
  expect rows("/a;v=2,Seeds,1\n/b,Pots,2") == ["/a;v=2|Seeds|1", "/b|Pots|2"]
}

test "a repeated address is one page, with all of its visits" {
  text = "/a,,5\nhttps://example.com/a?utm_source=mail,Seeds,2"
  expect rows(text) == ["/a|Seeds|7"]
  expect Listing.read(text).repeats == 1 and Listing.read(text).visits() == 7
}

test "a stray quote doesn't swallow the next line" {
  expect rows("/a,\"12 inch,1\n/b,9\" pot,2") == ["/a|\"12 inch|1", "/b|9\" pot|2"]
}

test "each line that can't be used is reported by its number" {
  text = "https://example.com/a\nAbout us\n\n/b About us 3\n/100%\nhttps://shop.example.com/c"
  expect rows(text) == ["/a||0"]
  expect Listing.read(text).bad_lines.map(line => "{line.number} {line.fault.name}")
    == ["2 no_address", "4 spaces", "5 stray_percent", "6 other_host"]
}

test "no line but a header is dropped in silence" (lines: List<Text>) {
  text = lines.map(line => "/" + line.replace("\r", "").replace("\n", "")).join("\n")
  listing = Listing.read("URL\n{text}")
  expect listing.pages.size + listing.repeats + listing.bad_lines.size == lines.size
}

test "a header says which of a line's addresses is the page's" {
  expect rows("Referrer,Page path,Views\nhttps://search.example/,/a,40") == ["/a||40"]
  expect rows("Title,URL\n/r/gardening tips,/tips") == ["/tips|/r/gardening tips|0"]
}

test "a column isn't taken for the title or the visits by a part of its name" {
  expect rows("Hostname,Page path,Last visited,Views\nexample.com,/a,2026-01-02,40") == ["/a||40"]
}

test "a first line isn't a header just because its file is called links.html" {
  text = "links.html,Links,3\n/a,Seeds,40"
  expect rows(text) == ["/a|Seeds|40"]
  expect Listing.read(text).bad_lines.map(line => line.number) == [1]
}

// Other columns that crawlers and analytics reports have.
table OtherColumn | heading: Str     | cell: Str {
  row             | "#"              | "1"
  referrer        | "Page referrer"  | "https://search.example/"
  picture         | "Image URL"      | "/seeds.jpg"
  canonical       | "Canonical link" | "/main"
  redirect        | "Redirect URL"   | ""
  folder          | "Folder"         | "/shop/"
  host            | "Hostname"       | "example.com"
  author          | "Author name"    | "Ann"
  length          | "Title length"   | "5"
  last_visit      | "Last visited"   | "2026-01-02"
  duration        | "Visit duration" | "75"
  average         | "Views per user" | "2"
  reviews         | "Reviews"        | "3"
  links           | "Inlinks"        | "8"
}

test "a report reads the same, whatever other columns it has and wherever they come" (
  others: List<(OtherColumn, u8)>,
  turn: u8,
  naming: u8,
) {
  names = [
    ["URL", "Title", "Visits"],
    ["Page path", "Page title", "Pageviews"],
    ["Address", "Name", "Sessions"],
    ["Top pages", "Title 1", "Clicks"],
  ][naming % 4]
  var columns = List<(Text, Text)>()
  for at in 0..3 {
    turned = (at + turn) % 3
    columns.push((names[turned], ["/a", "/dev/null", "40"][turned]))
  }

  for (other, place) in others {
    columns.insert(place % (columns.size + 1), (other.heading, other.cell))
  }

  report = "{columns.map(it => it.0).join(",")}\n{columns.map(it => it.1).join(",")}"
  expect rows(report) == ["/a|/dev/null|40"]
}

test "a no-break space that was copied with an address isn't part of it" {
  expect rows("/about\u{a0}\tAbout\t4") == ["/about|About|4"]
}

test "no kind of space or mark of direction around a cell changes how a line reads" {
  pad = each(
    " \u{a0}\u{2003}\u{2009}\u{202f}\u{3000}\u{200b}\u{2060}\u{feff}\u{200e}\u{200f}\u{202a}\u{202c}".chars.list()
  )
  separator = each("\t", ",", ";")
  line = ["/café", "Café", "12"].map(cell => "{pad}{cell}{pad}").join(separator)
  expect rows(line) == ["/caf%C3%A9|Café|12"]
}

test "an address keeps the invisible end of an emoji, or of a Persian word" {
  expect rows("/\u{2764}\u{fe0f}\n/\u{647}\u{200c}")
    == ["/%E2%9D%A4%EF%B8%8F||0", "/%D9%87%E2%80%8C||0"]
}

test "however a list is laid out, a line is doubted just if it isn't read as it was meant" {
  (separator, columns) =
    each((",", 1), (",", 2), (",", 3), (", ", 2), (", ", 3), (";", 3), ("\t", 3))
  header = each("", ["URL", "Title", "Visits"][..columns].join(separator))
  address = each("/b", "/b,c.html", "/map?at=51.5,-0.1", "/b;v=2")
  lines = [["/a", "Seeds", "7"], [address, "Pots", each("1320", "1,320")], ["/c", "Tools", "9"]]
  listing = Listing.read("{header}\n{lines.map(it => it[..columns].join(separator)).join("\n")}")
  page = listing.pages.value_at(1)
  is_right = page.address.encoded() == address and (columns < 3 or page.visits == 1320)
  expect listing.doubtful_lines.map(it => "{it.number}").join(" ")
    == if is_right { "" } else { "3" }
}

fn warned_lines(text: Str) -> List<Size> {
  listing = Listing.read(text)
  (listing.bad_lines.map(it => it.number) + listing.doubtful_lines.map(it => it.number)).sorted()
}

test "a tab still cuts a line at its end in a list of tabs, and in its middle in any list" {
  (tabbed, mixed) =
    ("/a,b.html\t\t\n/c\tCorn\t5\n/d\tDill\t2", "/a,Apples,5\n/b,Beans,4\n/c\tCorn\t3")
  expect rows(tabbed) == ["/a,b.html||0", "/c|Corn|5", "/d|Dill|2"]
  expect rows(mixed) == ["/a|Apples|5", "/b|Beans|4", "/c|Corn|3"]
  expect warned_lines(tabbed).is_empty() and warned_lines(mixed).is_empty()
}

// How a list with commas or semicolons is written.
data Layout { has_semicolons: Bool, has_header: Bool, is_title_first: Bool, is_quoted: Bool }

fn Layout.line(self, address: Str, title: Str, visits: Str) -> Text {
  shown = if @is_quoted { "\"{title}\"" } else { Text(title) }
  cells: List<Text> = if @is_title_first {
    [shown, address, visits]
  } else {
    [address, shown, visits]
  }

  cells.join(if @has_semicolons { ";" } else { "," })
}

// The pages are /p0, /p1 and so on, and each has 7 visits.
fn Layout.lines(self, titles: [Text]) -> List<Text> {
  pages = List.filled_by(titles.size, at => @line("/p{at}", titles[at], "7"))
  if @has_header { [@line("URL", "Title", "Visits")] + pages } else { pages }
}

type Few = Int where 0 <= it <= 3

test "tabs around any one line of a list without others change nothing" (
  layout: Layout,
  more_pages: Few,
  place: u8,
  before: Few,
  after: Few,
) {
  var lines = layout.lines(List.filled(1 + more_pages, Text("Pots")))
  plain = Listing.read(lines.join("\n"))
  at = place % lines.size
  lines[at] = "\t".repeat(before) + lines[at] + "\t".repeat(after)
  expect Listing.read(lines.join("\n")) == plain and plain.pages.size == 1 + more_pages
}

type TitlePart = word | tab | comma | semicolon | quote

test "a quoted title keeps its tabs, whatever else it has and however many lines have one" (
  layout: Layout,
  drawn: List<List<TitlePart>>,
) {
  titles = drawn.map(parts => {
    middle = parts.map(it => Text(["pot", "\t", ", ", "; ", "\""][Int(it)])).join("")
    "A{middle}z"
  })

  // With no title ahead of it, the first separator on a line is the list's own.
  quoted = Layout { ..layout, is_quoted: true, is_title_first: false }
  text = quoted.lines(titles.map(it => it.replace("\"", "\"\""))).join("\n")
  expect rows(text) == List.filled_by(titles.size, at => "/p{at}|{titles[at]}|7")
  expect warned_lines(text).is_empty()
}

test "wherever a tab is typed outside an address, its page is listed or its line is warned of" (
  layout: Layout,
  more_pages: Few,
) {
  lines = layout.lines(List.filled(1 + more_pages, Text("Clay pots")))
  (earlier, last) = (lines[..lines.size - 1].list(), lines[lines.size - 1])
  address = "/p{more_pages}"
  for at in 0..=last.size {
    typed = "{last[..at]}\t{last[at..]}"
    if not typed.contains(address) { continue }
    text = (earlier + [typed]).join("\n")
    expect rows(text).any(it => it.starts_with("{address}|")) or warned_lines(text).has(lines.size)
  }
}

test "a line that begins with # is still a comment if none of its cells is an address" {
  text = "# ----------\n# https://fernhill.example/\n# Pages\nPage,Title,Views\n/a,Apples,5\n# /b,Beans,4"
  expect rows(text) == ["/a|Apples|5"] and warned_lines(text).is_empty()
}

table Opening    | text: Str {
  plain          | "Pots"
  rank           | "#1 pot"
  spaced         | "# of pots"
  mark           | "#"
  marks          | "## Pots"
  with_comma     | "#1, of all pots"
  with_semicolon | "#1; the best"
  with_tab       | "#1\tpot"
}

table Written | text: Str {
  path        | "/pN"
  url         | "https://example.com/pN"
  elsewhere   | "https://shop.example.com/pN"
  quoted      | "\"/pN\""
  unreadable  | "/pN%"
}

type Divider = comma | semicolon | tab
data Line { opening: Opening, address: Written, divider: Divider, is_after_comment: Bool }

test "however a line with an address begins, it's read as a page or is named in a warning" (
  lines: List<Line>,
  has_header: Bool,
  ends_in_tab: Bool,
) {
  var written: List<Text> = if has_header { ["Title,Address"] } else { [] }
  var numbers = List<Size>()
  for at, line in lines {
    if line.is_after_comment { written.push("# Pages, by views") }
    divider = [",", ";", "\t"][Int(line.divider)]
    written.push("{line.opening.text}{divider}{line.address.text.replace("N", "{at}")}")
    numbers.push(written.size)
  }

  text = written.join("\n") + if ends_in_tab { "\t" } else { "" }
  (pages, warned) = (rows(text), warned_lines(text))
  for at, number in numbers {
    expect pages.any(it => it.starts_with("/p{at}|")) or warned.has(number)
  }

  expect warned.all(number => numbers.has(number))
}

test "a title that begins with # reads like any other" (layout: Layout, drawn: List<Bool>) {
  titles = drawn.map(has_mark => Text(if has_mark { "#1 pot" } else { "Pot" }))
  text = layout.lines(titles).join("\n")
  expect rows(text) == List.filled_by(titles.size, at => "/p{at}|{titles[at]}|7")
  expect warned_lines(text).is_empty()
}

test "a column with a plain name is the address, if it has addresses" {
  previous = "Previous page path,Page path,Page title,Views\n/,/apples.html,Apples,50\n/apples.html,/beans.html,Beans,5"
  expect rows(previous) == ["/apples.html|Apples|50", "/beans.html|Beans|5"]
  expect rows("Source page,Title,Views,URL\n/,Apples,50,/apples.html") == ["/apples.html|Apples|50"]
  expect rows("Page,Link,Page title,Views\nFruit,/a,Apples,5") == ["/a|Apples|5"]
}

test "a line with a cell too few or too many still takes its address from that column" {
  line = each("/,/beans.html,Beans", "/,/beans.html,Beans, broad,5")
  listing = Listing.read("Previous page path,Page path,Page title,Views\n/,/a,Apples,50\n{line}")
  expect listing.pages.keys().map(it => it.encoded()) == ["/a", "/beans.html"]
}

type Casing = usual | lower | upper

// A column whose name has a plain one within it, and whose cells would do for that one's.
data Lookalike { of: u8, name: u8, wording: u8, place: u8 }

test "columns with plain names are read, whatever others have those names within theirs" (
  names: (u8, u8, u8),
  casing: Casing,
  lookalikes: List<Lookalike>,
) {
  plain: List<List<Text>> = [
    ["URL", "Address", "Path", "Page", "Page path"],
    ["Title", "Page title"],
    ["Visits", "Views", "Pageviews", "Sessions", "Clicks"],
  ]
  var columns = List<(Text, Text)>()
  for at, pick in [names.0, names.1, names.2] {
    name = plain[at][pick % plain[at].size]
    cased = [name, name.lower_ascii(), name.upper_ascii()][Int(casing)]
    columns.push((cased, ["/a", "Seeds", "40"][at]))
  }

  for other in lookalikes {
    kind = other.of % 3
    wording = ["Previous NAME", "SubNAME", "NAME (total)", "NAME 2"][other.wording % 4]
    name = wording.replace("NAME", plain[kind][other.name % plain[kind].size])
    columns.insert(other.place % (columns.size + 1), (name, ["/b", "Pots", "9"][kind]))
  }

  report = "{columns.map(it => it.0).join(",")}\n{columns.map(it => it.1).join(",")}"
  expect rows(report) == ["/a|Seeds|40"]
}

test "of several plain names for the visits, the usual order of preference still picks one" {
  expect rows("URL,Clicks,Sessions,Pageviews\n/a,1,2,3") == ["/a||3"]
}

test "commas in most lines' first titles are taken for the separator, and each line is named" {
  listing = Listing.read("\"Pots, large\";/a;5\n\"Pots, small\";/b;4\nTools;/c;3")
  expect listing.pages.is_empty()
  expect listing.bad_lines.map(line => "{line.number} {line.fault.name}")
    == ["1 no_address", "2 no_address", "3 no_address"]
}

test "the lines that README.md says are misread get no warning" {
  (odd_visits, spaced, hosts) =
    ("/a,Apples,1.2K\n/b,Beans,900", "/a  About us  1,200", "v1.2/docs\n//example.com/a")
  expect rows(odd_visits) == ["/a|Apples, 1.2K|0", "/b|Beans|900"]
  expect rows(spaced) == ["/a%20%20About%20us%20%201||200"]
  expect rows(hosts) == ["/docs||0", "/example.com/a||0"]
  expect [odd_visits, spaced, hosts].all(text => warned_lines(text).is_empty())
}
