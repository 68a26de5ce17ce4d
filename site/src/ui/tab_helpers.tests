import json
import test_tabs { BrowserTab, css, open_blank_tab }
import ../project { Decisions, Lists }

// Three posts have strong partners. The two pages called "update" have nothing else in
// common, and /links has no partner at all.
pub const old_site = """
  /links,Links,1
  /blog/cherries.html,Cherries,300
  /blog/apples.html,Apples,50000
  /privacy,Privacy,7
  /blog/update.html,Damsons,20
  /blog/beans.html,Beans,4000
  """

pub const new_site = """
  /news/apples,Apples
  /news/beans,Beans
  /news/cherries,Cherries
  /news/update,Delivery
  /fruit/plums,Plums
  /privacy,Privacy
  """

pub fn open_with(old_text: Str = old_site, new_text: Str = new_site) -> BrowserTab {
  tab = open_blank_tab()
  tab.store(:local, "lists", json.encode(Lists { old_text, new_text }))
  tab.visit("/")
  tab
}

pub fn show(tab: BrowserTab, screen: Str) { tab.click(css("[role=tab] span", text: screen)) }

// The rows of the table that's showing, with a bar between cells.
pub fn table_rows(tab: BrowserTab) -> List<Text> {
  tab.texts(css("tbody tr > :is(td, th)"))
    .chunks(tab.count(css("thead th")))
    .map(cells => cells.join("|"))
}

// The saved decisions in alphabetical order, each as "/old > /new", or "/old" if it's retired.
pub fn saved_choices(tab: BrowserTab) -> List<Text> {
  saved = json.decode<Decisions>(tab.stored(:local, "decisions") else "\{}")
  choices = saved.choices.map((from, choice) => {
    if choice is :forward(to) { "{from.encoded()} > {to.encoded()}" } else { from.encoded() }
  })

  choices.sorted()
}
