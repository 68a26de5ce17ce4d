import ./helpers { at }

test "a section has its own address and all that's below it, with any query" {
  tag = Section.named(each("/tag", "/tag/", "https://example.com//tag/#top", "/tag?utm_source=x"))
  expect tag.readable() == "/tag"
  expect ["/tag", "/tag/", "/tag?x=1", "/tag/a/b/c.html?x=1", "/tag/.feed"].all(
    it => tag.has(at(it))
  )
  expect not ["/", "/tags", "/tag.html", "/Tag/a", "/a/tag", "/tag%2Fa", "/?/tag/"].any(
    it => tag.has(at(it))
  )
}

test "a script can be a section" {
  script = Section.named("/viewtopic.php")
  expect script.has(at("/viewtopic.php?t=1")) and script.has(at("/viewtopic.php/1"))
  expect not script.has(at("/viewtopic.php5")) and not script.has(at("/viewtopic"))
}

test "a name is refused if it's the whole site, has a query or isn't an address" {
  expect Section.named(each("/", "//", "/tag/..", "https://example.com")) fails Refusal.whole_site
  expect Section.named(each("/viewtopic.php?t=1", "/tag/?a", "/?p=1")) fails Refusal.has_query
  expect Section.named(each("", "tag", "/100%")) fails Refusal.not_an_address
}

fn top_of(written: Str) -> Text? { Section.at_top_of(at(written))?.readable() }

test top_of {
  "/tag/ferns/"        => "/tag"
  "/tag/"              => "/tag"
  "/tags.html"         => "/tags.html"
  "/viewtopic.php?t=1" => "/viewtopic.php"
  "/.well-known/a.txt" => "/.well-known"
  "/caf%C3%A9/menu"    => "/café"
  "/"                  => none
  "/?p=12"             => none
}

const scraps: List<Text> = ["/", "/a", "a", ".a", ".", "?", "%2F"]

type Scrap = Int where 0 <= it < scraps.size
type Scraps = List<Scrap> where it.size <= 4

fn joined(chosen: Scraps) -> Text { chosen.map(scrap => scraps[scrap]).join("") }

test "a section has just the paths that are its name, or begin with that and a slash" (
  name: Scraps,
  more: Scraps,
  other: Scraps,
) {
  section = Section.read("/{joined(name)}") else return
  expect Section.read("{section}") == section
  for address in [at("/{joined(name)}{joined(more)}"), at("/{joined(other)}")] {
    expect section.has(address) == "{address.path()}/".starts_with("{section}/")
  }
}
