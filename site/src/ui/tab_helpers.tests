import json
import test_tabs { BrowserTab, css, open_blank_tab }
import ../project { Decisions, Lists }

// Three posts have strong partners. The two pages called "update" have nothing else in
// common, and /links has no partner at all.
pub const old_site = """
  /links,Links,1
  /blog/cherries.html,Cherries,300
  /blog/apples.html,Apples,50000
  /privacy,Privacy,7
  /blog/update.html,Damsons,20
  /blog/beans.html,Beans,4000
  """

pub const new_site = """
  /news/apples,Apples
  /news/beans,Beans
  /news/cherries,Cherries
  /news/update,Delivery
  /fruit/plums,Plums
  /privacy,Privacy
  """

// Each of these pages keeps its name, and loses its ending.
pub const php_site = "/about.php\n/contact.php\n/prices.php\n/team.php"
pub const tidy_site = "/\n/about/\n/contact/\n/prices/\n/team/"

pub fn open_with(old_text: Str = old_site, new_text: Str = new_site) -> BrowserTab {
  tab = open_blank_tab()
  tab.store(:local, "lists", json.encode(Lists { old_text, new_text }))
  tab.visit("/")
  tab
}

pub fn show(tab: BrowserTab, screen: Str) { tab.click(css("[role=tab] span", text: screen)) }

pub fn choose(tab: BrowserTab, item: Str) {
  tab.click("Project")
  tab.click(item)
}

pub fn open_file(tab: BrowserTab, text: Str) {
  tab.add_file("project.json", "application/json", text.bytes)
  tab.type(css(".masthead input[type=file]"), "project.json")
}

pub fn answer_to(tab: BrowserTab, typed: Str) -> Text {
  // Pasting is far quicker than a key at a time.
  tab.type("Try an address", "")
  tab.paste("Try an address", typed)
  tab.texts(css(".answer")).join("")
}

// The files for Apache and for nginx.
pub fn download_both(tab: BrowserTab) -> List<Text> {
  earlier = tab.downloads().size
  for server in ["Apache", "nginx"] {
    tab.click(server)
    tab.click("Download")
  }

  tab.downloads()[earlier..].map(file => file.text())
}

// The rows of the table that's showing, with a bar between cells.
pub fn table_rows(tab: BrowserTab) -> List<Text> {
  tab.texts(css("tbody tr > :is(td, th)"))
    .chunks(tab.count(css("thead th")))
    .map(cells => cells.join("|"))
}

// The saved decisions in alphabetical order, each as "/old > /new", or "/old" if it's retired.
pub fn saved_choices(tab: BrowserTab) -> List<Text> {
  saved = json.decode<Decisions>(tab.stored(:local, "decisions") else "\{}")
  choices = saved.choices.map((from, choice) => {
    if choice is :forward(to) { "{from.encoded()} > {to.encoded()}" } else { from.encoded() }
  })

  choices.sorted()
}
