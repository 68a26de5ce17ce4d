// A plain model of where an address goes, from README.md's seven steps. It works on text, and
// shares no code with the plan or the rules.
import ./condense { condense }
import ./formats { Format }
import ./helpers { Ending, all_on, at, plan_of }
import ./pattern { Pattern }
import ./review { select }
import ./rules { Rule, follow }
import ./servers { ask_apache, ask_nginx }

// A decision that leads nowhere retires what it's for.
data Site {
  old_pages: List<Text> = [],
  new_pages: List<Text> = [],
  own: Map<Text, Text?> = Map(),
  sections: Map<Text, Text?> = Map(),
}

fn is_in(section: Str, address: Str) -> Bool { "{address.cut('?').0}/".starts_with("{section}/") }

fn twin_of(address: Str) -> Text? {
  path = address.cut('?').0
  stem = path.trim_suffix("/")
  if stem.is_empty() or (try stem.cut_last('/').1).has('.') { return none }
  "{stem}{if stem == path { "/" } else { "" }}{address.trim_prefix(path)}"
}

// Any name may stand for a wildcard, since these sites have no numbers or accents.
fn looks_like(shape: Str, path: Str) -> Bool {
  (wanted, found) = (shape.split('/').list(), path.split('/').list())
  if wanted.size != found.size { return false }
  for index, name in found {
    if name != wanted[index] and not (wanted[index].has('{') and name != "") { return false }
  }

  true
}

fn Site.fits(self, to: Text?) -> Bool {
  if to is some(page) { @new_pages.has(page) } else { true }
}

fn Site.innermost(self, address: Str) -> Text? {
  around = @sections.keys().filter(section => {
    is_in(section, address)
      and @fits(@sections[section])
      and @old_pages.any(page => is_in(section, page))
  })

  try around.max_by(section => section.size)
}

fn Site.is_shared(self, section: Str) -> Bool { @new_pages.any(page => is_in(section, page)) }

fn Site.sends(self, address: Str, patterns: [Pattern]) -> Text? {
  if @new_pages.has(address) { return none }
  if @old_pages.has(address) {
    if @own.get(address) is some(to) and @fits(to) { return to }
    return @sections[try @innermost(address)]
  }

  if twin_of(address) is some(twin) {
    if @old_pages.has(twin) { return @sends(twin, patterns) }
    path = address.cut('?').0
    is_decided =
      @old_pages.has(path) or @new_pages.has(path) or patterns.any(it => it.fits(at(path)))
    if @new_pages.has(twin) and not is_decided { return none }
  }

  if address.has('?') { return @sends(address.cut('?').0, patterns) }
  for pattern in patterns {
    if pattern.fits(at(address)) { return pattern.apply(at(address))?.encoded() }
    if twin_of(address) is some(twin)
        and pattern.fits(at(twin))
        and not looks_like(pattern.to_text(), address) {
      return pattern.apply(at(twin))?.encoded()
    }
  }

  section = try @innermost(address)
  if @is_shared(section) { none } else { @sections[section] }
}

fn written(decisions: Map<Text, Text?>) -> List<Text> {
  decisions.map((from, to) => if to is some(page) { "{from} > {page}" } else { from })
}

const folders: List<Text> = ["/a", "/a/b", "/a/b/c", "/ab", "/n", "/n/a"]
const names: List<Text> = ["", "/b", "/x", "/y"]
const targets: List<Text> = ["/", "/new?id=1", "/n/x"]

type Folder = Int where 0 <= it < folders.size
type Name = Int where 0 <= it < names.size
type Target = Int where 0 <= it < targets.size

type Edit =
  | list_old(Folder, Name, Ending)
  | list_new(Folder, Name, Ending)
  | decide_page(Folder, Name, Ending, Target?)
  | move_folder(Folder, Ending, Folder)
  | decide_section(Folder, Target?)
  | type_section(Folder, Name, Target?)

type Edits = List<Edit> where it.size <= 12

fn page(folder: Folder, name: Name, ending: Ending) -> Text {
  "{folders[folder]}{names[name]}{ending.path}"
}

fn site_of(edits: Edits) -> Site {
  var site = Site { new_pages: ["/", "/new?id=1"] }
  for step in edits {
    match step {
      :list_old(folder, name, ending) => site.old_pages.push(page(folder, name, ending))
      :list_new(folder, name, ending) => site.new_pages.push(page(folder, name, ending))
      :decide_page(folder, name, ending, to) => {
        site.old_pages.push(page(folder, name, ending))
        site.own[page(folder, name, ending)] = to.map(it => targets[it])
      }
      :move_folder(from, ending, to) => for name in ["/p", "/q", "/r"] {
        site.old_pages.push("{folders[from]}{name}{ending.path}")
        site.new_pages.push("{folders[to]}{name}")
        site.own["{folders[from]}{name}{ending.path}"] = some("{folders[to]}{name}")
      }
      :decide_section(folder, to) => {
        site.old_pages.push("{folders[folder]}/x")
        site.sections[folders[folder]] = to.map(it => targets[it])
      }
      :type_section(folder, name, to) =>
        site.sections[page(folder, name, :bare)] = to.map(it => targets[it])
    }
  }

  site
}

fn rules_and_patterns(site: Site) -> (List<Rule>, List<Pattern>) {
  (old_list, new_list) = (site.old_pages.join("\n"), site.new_pages.join("\n"))
  plan = plan_of(old_list, new_list, written(site.own), written(site.sections))
  set = select(plan, all_on(plan)).set
  (condense(plan, set), set.patterns)
}

fn addresses_near(site: Site) -> List<Text> {
  paths = folders.flat_map(folder => names.map(name => "{folder}{name}"))
  listed = site.old_pages + site.new_pages
  listed
    + listed.filter_map(it => twin_of(it))
    + paths.flat_map(path => Ending.all.map(it => "{path}{it.path}"))
}

test "every address goes where the seven steps say, and comes to rest within two hops" (
  edits: Edits,
) {
  site = site_of(edits)
  (rules, patterns) = rules_and_patterns(site)
  for address in addresses_near(site) {
    expect follow(rules, at(address))?.encoded() == site.sends(address, patterns)
    second = follow(rules, at(address)) else continue
    third = follow(rules, second) else continue
    expect follow(rules, third) is none and not site.old_pages.has(address)
  }
}

test "both servers send an address where the seven steps say" (
  edits: Edits,
  asked: (Folder, Name),
) {
  set_time_limit(120s)
  site = site_of(edits)
  (rules, patterns) = rules_and_patterns(site)
  (apache, nginx) = (Format.apache.write(rules), Format.nginx.write(rules))
  for address in site.old_pages
      + site.new_pages
      + (site.old_pages + site.new_pages).filter_map(it => twin_of(it))
      + Ending.all.map(it => page(asked.0, asked.1, it)) {
    expect ask_apache(apache, address) == site.sends(address, patterns)
    expect ask_nginx(nginx, address) == site.sends(address, patterns)
  }
}

test "a section has at most one rule, and none that could be left out" (edits: Edits) {
  site = site_of(edits)
  rules = rules_and_patterns(site).0.filter(rule => rule is :section(_, _))
  for index, rule in rules {
    :section(section, to) = rule else continue
    expect not site.is_shared("{section}")
    expect follow(rules, section.path) == to
    expect follow(rules[..index] + rules[index + 1..], section.path) != to
  }
}

test "an old page's twin arrives in one hop, and no live page is diverted" (edits: Edits) {
  site = site_of(edits)
  rules = rules_and_patterns(site).0
  for page in site.new_pages { expect follow(rules, at(page)) is none }
  for page in site.old_pages {
    twin = twin_of(page) else continue
    to = follow(rules, at(twin)) else continue
    expect site.new_pages.has(to.encoded())
  }
}
