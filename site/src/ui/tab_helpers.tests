import json
import test_tabs { BrowserTab, css, open_blank_tab, open_tab }
import ../project { Decisions, Lists }
import ../servers { ask_apache, ask_nginx }

// Three posts have strong partners. The two pages called "update" have nothing else in
// common, and /links has no partner at all.
pub const old_site = """
  /links,Links,1
  /blog/cherries.html,Cherries,300
  /blog/apples.html,Apples,50000
  /privacy,Privacy,7
  /blog/update.html,Damsons,20
  /blog/beans.html,Beans,4000
  """

pub const new_site = """
  /news/apples,Apples
  /news/beans,Beans
  /news/cherries,Cherries
  /news/update,Delivery
  /fruit/plums,Plums
  /privacy,Privacy
  """

// Each of these pages keeps its name, and loses its ending.
pub const php_site = "/about.php\n/contact.php\n/prices.php\n/team.php"
pub const tidy_site = "/\n/about/\n/contact/\n/prices/\n/team/"

pub const pattern_switch = "Allow this pattern in the rules"

pub fn open_with(old_text: Str = old_site, new_text: Str = new_site) -> BrowserTab {
  tab = open_blank_tab()
  tab.store(:local, "lists", json.encode(Lists { old_text, new_text }))
  tab.visit("/")
  tab
}

// Confirms the first suggestion for each of the first few pages.
pub fn open_and_confirm(
  pages: Int,
  old_text: Str = old_site,
  new_text: Str = new_site,
) -> BrowserTab {
  tab = open_with(old_text, new_text)
  for _ in 0..pages { tab.press("1") }
  tab
}

// Does the same, and goes on to the Rules screen.
pub fn rules_after_confirming(
  pages: Int,
  old_text: Str = old_site,
  new_text: Str = new_site,
) -> BrowserTab {
  tab = open_and_confirm(pages, old_text, new_text)
  show(tab, "Rules")
  tab
}

// Opens work just as an earlier version of the page wrote it, to the browser or to a project file.
// A project file has no draft.
pub fn open_earlier_work(
  lists: Str,
  decisions: Str,
  is_from_file: Bool,
  draft: Str? = none,
) -> BrowserTab {
  tab = open_blank_tab()
  if not is_from_file {
    tab.store(:local, "lists", lists)
    tab.store(:local, "decisions", decisions)
    if draft is some(text) { tab.store(:local, "draft", text) }
  }

  tab.visit("/")
  if is_from_file {
    open_file(tab, "\{\"lists\":{lists},\"decisions\":{decisions}}")
  }

  tab
}

pub fn show(tab: BrowserTab, screen: Str) { tab.click(css("[role=tab] span", text: screen)) }

pub fn choose(tab: BrowserTab, item: Str) {
  tab.click("Project")
  tab.click(item)
}

pub fn open_file(tab: BrowserTab, text: Str) {
  tab.add_file("project.json", "application/json", text.bytes)
  tab.type(css(".masthead input[type=file]"), "project.json")
}

// Saves a project file, and opens it where nothing is stored.
pub fn open_in_another_browser(tab: BrowserTab) -> BrowserTab {
  choose(tab, "Save a project file")
  other = open_tab("/", browser: "colleague")
  open_file(other, tab.downloads().last()?.text() else panic("nothing was downloaded"))
  other
}

// `site` is "Old" or "New".
pub fn replace_list(tab: BrowserTab, site: Str, text: Str) {
  choose(tab, "Edit the lists")
  tab.type("{site} site's pages", "")
  tab.paste("{site} site's pages", text)
  tab.click("Match the pages")
}

pub fn answer_to(tab: BrowserTab, typed: Str) -> Text {
  // Pasting is far quicker than a key at a time.
  tab.type("Try an address", "")
  tab.paste("Try an address", typed)
  tab.texts(css(".answer")).join("")
}

// The files for Apache and for nginx.
pub fn download_both(tab: BrowserTab) -> List<Text> {
  earlier = tab.downloads().size
  for server in ["Apache", "nginx"] {
    tab.click(server)
    tab.click("Download")
  }

  tab.downloads()[earlier..].map(file => file.text())
}

// Each route is written as "/old > /new", or as "/old" alone if it isn't forwarded.
pub fn expect_routes(tab: BrowserTab, routes: [Text]) {
  files = download_both(tab)
  for route in routes {
    (request, to) = route.cut_text(" > ")
    expect answer_to(tab, request).cut_text("forwards it to ").1.map(it => it.cut(',').0) == to
    expect ask_apache(files[0], request) == to
    expect ask_nginx(files[1], request) == to
  }
}

// The rows of the table that's showing, or the one inside an element, with a bar between cells.
pub fn table_rows(tab: BrowserTab, inside: Str = "body") -> List<Text> {
  tab.texts(css("{inside} tbody tr > :is(td, th)"))
    .chunks(tab.count(css("{inside} thead th")))
    .map(cells => cells.join("|"))
}

// The saved decisions in alphabetical order, each as "/old > /new", or "/old" if it's retired.
pub fn saved_choices(tab: BrowserTab) -> List<Text> {
  saved = json.decode<Decisions>(tab.stored(:local, "decisions") else "\{}")
  choices = saved.choices.map((from, choice) => {
    if choice is :forward(to) { "{from.encoded()} > {to.encoded()}" } else { from.encoded() }
  })

  choices.sorted()
}

pub fn preview_section(tab: BrowserTab, typed: Str) {
  show(tab, "Sections")
  tab.type("Type any section", "")
  tab.paste("Type any section", typed)
  tab.press("enter")
}

pub fn pick_new_page(tab: BrowserTab, address: Str) {
  tab.paste("Search the new site", address)
  tab.press("enter")
}

// Confirms each pair, which is written as "/old > /new", by searching on the Match screen.
pub fn confirm_pairs(tab: BrowserTab, pairs: [Text]) {
  for pair in pairs {
    (from, some(to)) = pair.cut_text(" > ") else panic("that isn't a pair")
    tab.click(css(".queue .title", text: from))
    pick_new_page(tab, to)
  }
}

// Opens on the Rules screen, with both sides of each pair listed, and each pair confirmed.
pub fn rules_for_pairs(pairs: [Text], more_old: Str = "", more_new: Str = "") -> BrowserTab {
  old_list = pairs.map(pair => Text(pair.cut_text(" > ").0)).join("\n")
  new_list = Set.of(pairs.map(pair => Text(pair.cut_text(" > ").1 else ""))).keys().join("\n")
  tab = open_with("{old_list}\n{more_old}", "{new_list}\n{more_new}")
  confirm_pairs(tab, pairs)
  show(tab, "Rules")
  tab
}

pub fn send_section(tab: BrowserTab, section: Str, to: Str) {
  preview_section(tab, section)
  pick_new_page(tab, to)
}

pub fn retire_section(tab: BrowserTab, section: Str) {
  preview_section(tab, section)
  tab.click("Retire this section")
}

// The counts at the top of every screen.
pub fn totals(tab: BrowserTab) -> Text {
  pages = tab.texts(css(".progress b")).map(it => Text(it.cut(' ').0))
  rules = tab.texts(css("[role=tab]:last-child .badge")).join("")
  "{pages[0]} forwarded, {pages[2]} retired, {pages[3]} unmatched, rules: {rules}"
}
