// What becomes of a list's lines, from the field that they're pasted into to the warnings and the
// downloads.
import test_tabs { BrowserTab, css, open_tab }
import ./tab_helpers { expect_routes, show, totals }

with test_tabs

const old_posts = "/blog/apples,Apples,5\n/blog/beans,Beans,4"
const new_posts = "/news/apples,Apples\n/news/beans,Beans"

// `ending` is a key to press after each list.
fn with_pasted(old_text: Str, new_text: Str = "", ending: Str? = none) -> BrowserTab {
  tab = open_tab("/")
  for (field, text) in [("Old site's pages", old_text), ("New site's pages", new_text)] {
    tab.paste(field, text)
    if ending is some(key) { tab.press_in(field, key) }
  }

  tab
}

// Those about lines that can't be used are inside ".faults", and the rest inside ".doubts".
fn warnings(tab: BrowserTab, inside: Str = ":is(.faults, .doubts)") -> List<Text> {
  tab.texts(css("{inside} li"))
}

// Confirms the two posts, whose pattern has to leave a page of the new list alone.
fn expect_live_page_stays(tab: BrowserTab, live_page: Str) {
  expect tab.texts(css(".summary")) == ["2 pages · 9 visits", "3 pages"]
  expect warnings(tab).is_empty()
  tab.click("Match the pages")
  tab.click("Review 2 strong matches")
  tab.click("Confirm 2 strong matches")
  show(tab, "Rules")
  expect totals(tab) == "2 forwarded, 0 retired, 0 unmatched, rules: 2"
  expect_routes(tab, ["/blog/apples > /news/apples", "/blog/beans > /news/beans", live_page])
}

test "pressing Tab after a list, or a tab in a quoted title, doesn't get a live page diverted" {
  set_time_limit(120s)
  last_line = each("/blog/tips,Tips", "/blog/tips,\"Tips\tand tricks\"")
  tab = with_pasted(old_posts, "{new_posts}\n{last_line}", ending: "tab")
  expect tab.value("New site's pages") == "{new_posts}\n{last_line}\t"
  expect_live_page_stays(tab, "/blog/tips")
}

test "a line that can't be used is named, and the button says that it will be left out" {
  tab = with_pasted("/a", "/b\nGift cards")
  expect warnings(tab, inside: ".faults")
    == ["Line 2 has no address such as /about or https://example.com/about."]
  expect not tab.is_disabled("Match without 1 line")
}

const cut_wrongly = "may have been cut in the wrong place. If its address or its visits have a comma or a semicolon, put them in quotes"

test "an address isn't cut short at its comma in silence" {
  expect warnings(with_pasted("/a\n/blog/one,two.html\n/b"), inside: ".doubts")
    == ["Line 2 {cut_wrongly}."]
}

test "visits aren't lost in silence" {
  (text, warning) = each(
    ("/about.html, About Us, 1,320", "Line 1 {cut_wrongly}."),
    (
      "URL,Title,Visits\n/a,Seeds,1.2K",
      "Line 2 has visits that aren't a whole number, so they count as 0.",
    ),
  )
  expect warnings(with_pasted(text), inside: ".doubts") == [warning]
}

test "nor are the columns under a header in another language" {
  expect warnings(with_pasted("URL;Titel;Besuche\n/a;Samen;40"), inside: ".doubts") == [
    "Line 1 is a header with no column called “Title”, so no titles are read.",
    "Line 1 is a header with no column called “Visits”, so no visits are read.",
  ]
}

test "there's no warning about quoted commas, a title's own, or a new list without visits" {
  (old_text, new_text) = each(
    ("/a\n\"/blog/one,two.html\"\n/b", ""),
    ("URL,Title,Visits\n/a,Seeds, bulbs,3\n/b,Pots,\"1,320\"", ""),
    ("", "Address,Title,Status\n/a,Seeds,200"),
  )
  expect warnings(with_pasted(old_text, new_text)).is_empty()
}

test "a tab that leaves a comma in an address gets a warning" {
  tab = with_pasted(old_posts, "{new_posts}\n/blog/tips,Tips\tand tricks", ending: "tab")
  expect warnings(tab) == [
    "Line 3 was cut at a tab, which leaves a comma or a semicolon in its address. If the tab is a stray one, take it out.",
  ]
}

test "a live page whose line begins with # is listed, and isn't diverted" {
  set_time_limit(120s)
  new_text =
    "Title,Address\nApples,/news/apples\nBeans,/news/beans\n#1 tip for ferns,/blog/fern-tip"
  expect_live_page_stays(with_pasted(old_posts, new_text), "/blog/fern-tip")
}

test "an old page whose line begins with # takes its place in the queue" {
  tab = with_pasted("#MeToo at work\t/metoo\t9000\nApples\t/a\t5", new_posts)
  tab.click("Match the pages")
  expect tab.texts(css(".queue .title")) == ["#MeToo at work", "Apples"]
}

test "every line that has a warning is named, however many there are" {
  (faulty, doubtful) = (List.filled(6, Text("/100%,Sale,3")), List.filled(5, Text("/a,Seeds,1.2K")))
  tab = with_pasted((["URL,Title,Visits"] + faulty + doubtful).join("\n"), new_posts)
  expect warnings(tab).map(it => Text(it.cut_text(" has ").0)) == [
    "Line 2",
    "Line 3",
    "Line 4",
    "Line 5",
    "2 more can't be used either: lines 6, 7.",
    "Line 8",
    "Line 9",
    "Line 10",
    "Line 11",
    "1 more may have been misread: line 12.",
  ]
}

test "the queue goes by the columns with plain names" {
  report = """
    Page path,Subtitle,Title,Unique Pageviews,Pageviews,Total time spent by visitors (in seconds)
    /a,Crisp,Apples,800,1000,3000
    /b,Broad,Beans,8,10,9000
    """
  tab = with_pasted(report, new_posts)
  tab.click("Match the pages")
  expect tab.texts(css(".queue .title, .queue .visits")) == ["Apples", "1,000", "Beans", "10"]
}

test "the columns that were read are named beside a list with a header, and no other" {
  set_time_limit(120s)
  (report, summary, named) = each(
    (
      "Previous page path,Page path,Page title,Views\n/,/apples.html,Apples,50\n/apples.html,/beans.html,Beans,5",
      "2 pages · 55 visits",
      "“Page path” for the address, “Page title” for the title, “Views” for the visits",
    ),
    (
      "Top pages,Title 1,Unique Pageviews\n/a,Apples,5",
      "1 page · 5 visits",
      "“Top pages” for the address, “Title 1” for the title, “Unique Pageviews” for the visits",
    ),
    ("Page title,\nApples,/a", "1 page", "column 2 for the address, “Page title” for the title"),
  )
  tab = with_pasted(report, new_posts)
  expect tab.texts(css(".summary")) == [summary, "2 pages"]
  expect tab.texts(css(".columns")) == ["Columns read: {named}."]
  tab.type("New site's pages", "Title,Address\nApples,/news/apples")
  expect tab.texts(css(".columns"))[1]
    == "Columns read: “Address” for the address, “Title” for the title."
}

test "two reports can be pasted as one list" {
  first = "URL,Title,Visits\n/a,Apples,1 200"
  second = "URL,Title,Visits\n/b,Beans,1'100\n/a,Pears,5\n/c,Corn,12345678901"
  tab = with_pasted("{first}\n{second}", new_posts)
  expect tab.texts(css(".summary"))[0] == "3 pages · 2,305 visits · 1 repeat merged"
  expect warnings(tab) == ["Line 6 has visits that aren't a whole number, so they count as 0."]
  tab.click("Match the pages")
  expect tab.texts(css(".queue .title, .queue .visits"))
    == ["Apples", "1,205", "Beans", "1,100", "Corn", "0"]
}
