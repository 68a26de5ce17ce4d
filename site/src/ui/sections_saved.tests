// A section's decision stands through edited lists, a reload and a project file.
import test_tabs { BrowserTab, css }
import ../helpers { archive_site, relaunched_site }
import ./tab_helpers {
  expect_routes, open_earlier_work, open_in_another_browser, open_with, replace_list,
  retire_section, send_section, show, table_rows, totals,
}

with test_tabs

test "nested sections are decided in either order, and one is set aside while its page has gone" {
  set_time_limit(120s)
  tab = open_with(archive_site, relaunched_site)
  is_inner_first = each(false, true)
  if is_inner_first { retire_section(tab, "/forum/private/") }
  send_section(tab, "/forum", "/community")
  if not is_inner_first { retire_section(tab, "/forum/private/") }
  expect totals(tab) == "2 forwarded, 2 retired, 7 unmatched, rules: 2"
  show(tab, "Rules")
  expect_routes(tab, [
    "/forum/viewtopic.php?t=1 > /community", "/forum/viewtopic.php?t=99 > /community",
    "/forum/privateer > /community", "/forum/private/rules", "/forum/private/x",
  ])
  replace_list(tab, "New", relaunched_site.replace("/community\n", ""))
  show(tab, "Sections")
  expect table_rows(tab, inside: ".decided") == [
    "/forum|/community|Set aside: its destination isn't on the new list|Change Remove",
    "/forum/private|Retired|Covers unlisted addresses too|Change Remove",
  ]
  expect totals(tab) == "0 forwarded, 2 retired, 9 unmatched, rules: 0"
  replace_list(tab, "New", relaunched_site)
  expect totals(tab) == "2 forwarded, 2 retired, 7 unmatched, rules: 2"
}

test "a decision is set aside while its section has no old page" {
  set_time_limit(120s)
  tab = open_with(archive_site, relaunched_site)
  send_section(tab, "/tag", "/blog")
  replace_list(tab, "Old", "/tags.html")
  expect table_rows(tab, inside: ".decided")
    == ["/tag|/blog|Set aside: it has no old page|Change Remove"]
  expect totals(tab) == "0 forwarded, 0 retired, 1 unmatched, rules: 0"
  replace_list(tab, "Old", "/tag/moss/")
  expect totals(tab) == "1 forwarded, 0 retired, 0 unmatched, rules: 1"
}

test "a section that lacks both an old page and its destination is labeled for the first" {
  set_time_limit(120s)
  tab = open_with("/v1.0/a,A,100\n/v2/a,C,1\n/v2.1/a,D,50\n/v2.1/b,E,50", "/x")
  tab.store(:local, "decisions", `{"sections":{"/tag":{"forward":"/blog"}}}`)
  show(tab, "Sections")
  expect table_rows(tab, inside: ".decided")
    == ["/tag|/blog|Set aside: it has no old page|Change Remove"]
}

test "pages that are listed later follow the decision, which outlasts a reload and a project file" {
  set_time_limit(120s)
  tab = open_with(archive_site, relaunched_site)
  send_section(tab, "/tag", "/blog")
  replace_list(tab, "Old", "{archive_site}\n/tag/moss/")
  expect totals(tab) == "5 forwarded, 0 retired, 7 unmatched, rules: 1"
  replace_list(tab, "New", "{relaunched_site}\n/tag/sale")
  expect_tags_are_shared(tab)
  tab.reload()
  expect_tags_are_shared(tab)
  expect_tags_are_shared(open_in_another_browser(tab))
}

fn expect_tags_are_shared(tab: BrowserTab) {
  expect totals(tab) == "5 forwarded, 0 retired, 7 unmatched, rules: 5"
  show(tab, "Rules")
  expect_routes(tab, ["/tag/moss/ > /blog", "/tag/sale", "/tag/new/feed/"])
}

test "saved work isn't read if it decides the whole site, or a query" {
  decisions = `{"sections": {"NAME": "retire"}}`
  (name, is_sound) = each(("/tag/", true), ("/", false), ("/tag?a", false))
  tab = open_with(archive_site, relaunched_site)
  tab.store(:local, "decisions", decisions.replace("NAME", name))
  expect tab.is_visible("The saved decisions can't be read") == not is_sound
}

// These are as the page wrote them before it had sections.
const earlier_lists = `{"old_text":"/news/apples.html\n/news/pears.html\n/news/plums.html\n/news/figs.html\n/news/closed.html\n/news/2019/","new_text":"/blog\n/blog/apples\n/blog/pears\n/blog/plums\n/blog/figs"}`
const earlier_decisions = `{"choices":{"/news/apples.html":{"forward":"/blog/apples"},"/news/pears.html":{"forward":"/blog/pears"},"/news/plums.html":{"forward":"/blog/plums"},"/news/figs.html":{"forward":"/blog/figs"}},"switched_off":[],"switched_on":[]}`

const earlier_apache: List<Text> = [
  `# Put this at the top of the .htaccess file in the site's top folder.`,
  `# The first rule that matches decides, so keep them in this order.`,
  `RewriteEngine On`,
  "",
  `RewriteCond %{THE_REQUEST} "^\S+\s/+news/+closed\.html(?:\?|\s)"`,
  `RewriteRule ^ - [S=1]`,
  "",
  `RewriteCond %{THE_REQUEST} "^\S+\s/+news/+([\w-]+)\.html(?:\?|\s)"`,
  `RewriteRule ^ "/blog/%1" [R=301,L,NE,QSD]`,
]

const earlier_nginx: List<Text> = [
  `# Include this file in the http block, and put this line in the site's server block:`,
  `#   if ($forward_to) { return 301 $forward_to; }`,
  `# The first rule that matches decides, so keep them in this order.`,
  `map $request_uri $forward_to {`,
  `  default "";`,
  `  "~^/+news/+closed\.html(?:\?|$)" "";`,
  `  "~^/+news/+([\w-]+)\.html(?:\?|$)" "/blog/$1";`,
  `}`,
]

const earlier_spreadsheet: List<Text> = [
  `Order,Kind,From,To`,
  `"1","Leave alone","/news/closed.html",""`,
  `"2","Pattern","/news/{name}.html","/blog/{name}"`,
]

test "earlier work opens with no section decided, and gives the same three downloads" {
  set_time_limit(120s)
  tab = open_earlier_work(
    earlier_lists,
    earlier_decisions,
    is_from_file: each(false, true),
    draft: "null",
  )
  expect tab.count(css(".unreadable")) == 0
  show(tab, "Sections")
  expect tab.is_visible("Send or retire a section, and it will appear here.")
  show(tab, "Rules")
  for format in ["Apache", "nginx", "Spreadsheet"] {
    tab.click(format)
    tab.click("Download")
  }

  expect tab.downloads().map(file => file.text()) == [
    "{earlier_apache.join("\n")}\n",
    "{earlier_nginx.join("\n")}\n",
    "{earlier_spreadsheet.join("\r\n")}\r\n",
  ]
}
