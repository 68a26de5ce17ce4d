import ./address { Address }
import ./condense { condense }
import ./learn { learn }
import ./listing { Listing }
import ./plan { Choice, Plan }
import ./review { select }
import ./rules { Rule }
import ./section { Section }
import ./switches { Switches }

pub fn at(written: Str) -> Address { Address.read(written) else panic("that isn't an address") }

pub fn section_at(written: Str) -> Section {
  Section.read(written) else panic("that isn't a section")
}

// Each choice is written as "/old > /new", or as "/old" alone for what's retired.
pub fn plan_of(old_list: Str, new_list: Str, choices: [Text] = [], sections: [Text] = []) -> Plan {
  Plan(
    Listing.read(old_list).pages,
    Listing.read(new_list).pages,
    Map.of(choices, it => (at(it.cut('>').0), choice_in(it))),
    Map.of(sections, it => (section_at(it.cut('>').0), choice_in(it))),
  )
}

fn choice_in(written: Str) -> Choice {
  if written.cut('>').1 is some(target) { :forward(at(target)) } else { :retire }
}

// A site that drops its tag archives, its forum and its past events.
pub const archive_site = """
  /tag/ferns/, 50
  /tag/ferns/page/2/, 5
  /tag/roses/, 30
  /tag/spam/, 1
  /forum/viewtopic.php?t=1, 40
  /forum/viewtopic.php?t=2, 20
  /forum/private/rules, 3
  /forum/private/staff, 2
  /events/fair-2019, 8
  /events/walk-2020, 6
  /tags.html, 4
  """

pub const relaunched_site = "/\n/blog\n/community\n/plants/ferns\n/events\n/events/open-day"

// A plan whose lists have both sides of each pair, and the other pages that are given.
pub fn plan_of_pairs(pairs: [Text], more_old: Str = "", more_new: Str = "") -> Plan {
  old_list = pairs.map(pair => Text(pair.cut('>').0)).join("\n")
  new_list = pairs.map(pair => Text(pair.cut('>').1 else "")).join("\n")
  plan_of("{old_list}\n{more_old}", "{new_list}\n{more_new}", pairs)
}

// The rules that the page would show, with no switch touched.
pub fn rules_for(plan: Plan) -> List<Rule> { condense(plan, select(plan, Switches {}).set) }

// So few parts that generated addresses often share a shape, or appear on both sites.
pub table Folder | path: Str {
  top            | ""
  blog           | "/blog"
  news           | "/news"
  dated          | "/blog/2019"
}

pub table Name | path: Str {
  a            | "/a"
  b            | "/b"
  c            | "/c"
  blog         | "/blog"
  accented     | "/é"
}

pub table Ending | path: Str {
  bare           | ""
  slash          | "/"
  html           | ".html"
  query          | "?id=1"
  slash_query    | "/?id=1"
}

// Some pages that move together, and some of them that the editor has confirmed.
pub data Move { from: (Folder, Ending), to: (Folder, Ending), names: List<(Name, Bool)> }

pub fn plan_of_moves(moves: [Move]) -> Plan {
  var old_list = "", new_list = "", pairs = List<Text>()
  for move in moves.first_items(4) {
    for (name, is_confirmed) in move.names {
      from = "{move.from.0.path}{name.path}{move.from.1.path}"
      to = "{move.to.0.path}{name.path}{move.to.1.path}"
      old_list.add("{from}\n")
      new_list.add("{to}\n")
      if is_confirmed { pairs.push("{from} > {to}") }
    }
  }

  plan_of(old_list, new_list, pairs)
}

// A decision for a folder or a page, which goes to the new page at some position, or is retired.
pub data Ruling { folder: Folder, name: Name?, target: u8?, is_for_section: Bool }

// Adds decisions for sections, and for single pages, to a plan of moves.
pub fn plan_with_sections(moves: [Move], rulings: [Ruling]) -> Plan {
  plan = plan_of_moves(moves)
  targets = plan.new_pages.keys() + [at("/gone")]
  var choices = copy plan.choices, sections = Map<Section, Choice>()
  for it in rulings.first_items(8) {
    path = "{it.folder.path}{it.name?.path else ""}"
    choice = if it.target is some(n) {
      Choice.forward(targets[n % targets.size])
    } else {
      Choice.retire
    }

    section = Section.read(path) else continue
    if it.is_for_section { sections[section] = choice } else { choices[section.path] = choice }
  }

  Plan(plan.old_pages, plan.new_pages, choices, sections)
}

// Switches on every pattern that a plan teaches.
pub fn all_on(plan: Plan) -> Switches { Switches { on: Set.of(learn(plan).map(it => it.id)) } }
