// Sections of a site, such as /tag, and the addresses that each one has.
import ./address { Address }

// `path` is the section's own address, which names it.
pub type Section { pub readonly path: Address }
  // So "/tag/" is the same section as "/tag", and the whole site isn't one.
  claim not @path.has_query() and @path.parts.last() != "/"

pub table Refusal | explanation: Str {
  not_an_address  | "Type a path that starts with a slash, or paste a URL."
  has_query       | "A section can't have a query. It has its pages with any query."
  whole_site      | "That's the whole site, which can't be a section."
  no_old_page     | "The old list has no page in that section."
}

pub Section is Shown {
  fn text(self) -> Text { @path.encoded() }
}

pub Section is FromText {
  fn read(written: Str) -> Section? {
    Section.named(written) catch _ { none }
  }
}

// Reads a section's name as an address is read.
pub fn Section.named(written: Str) -> Section {
  path = Address.read(written) else fail Refusal.not_an_address
  if path.has_query() { fail Refusal.has_query }
  size = if path.parts.last() == "/" { path.parts.size - 1 } else { path.parts.size }
  Section.of_first_parts(path, size) else fail Refusal.whole_site
}

// The top-level section that has an address. The home page is in none, whatever its query is.
pub fn Section.at_top_of(address: Address) -> Section? {
  claim if result is some(top) { top.has(address) }

  second_slash = address.parts[1..].find_where(part => part.starts_with("/"))
  Section.of_first_parts(
    address,
    if second_slash is some(at) { at + 1 } else { address.parts.size },
  )
}

fn Section.of_first_parts(address: Address, count: Int) -> Section? {
  require 0 <= count <= address.parts.size

  parts = address.parts[..count]
  if parts.is_empty() or parts.last() == "/" { return none }
  Section { path: Address.of_parts(parts) }
}

// Whether an address is the section's own or goes on from it with a slash, whatever its query is.
pub fn Section.has(self, address: Address) -> Bool {
  // So /tag has neither /tags nor /tag.html.
  claim if result {
    (name, path) = (@path.parts.join(""), address.parts.join(""))
    path == name or (path.starts_with(name) and path.get(name.size) == '/')
  }

  size = @path.parts.size
  proof {
    if size < address.parts.size { path_goes_on(address.parts, size) }
  }

  address.parts.starts_with(@path.parts)
    and (address.parts.size == size or address.parts[size].starts_with("/"))
}

pub fn Section.readable(self) -> Text { @path.readable() }

// Of two sections that have the same address, the deeper is inside the other.
pub fn Section.depth(self) -> Int { @path.parts.size }

pub proof fn sections_nest(outer: Section, inner: Section, address: Address) {
  require inner.has(address) and outer.depth() <= inner.depth()
  claim outer.has(address) == outer.has(inner.path)
}

proof fn path_goes_on(parts: [Text], count: Int) {
  require 0 <= count < parts.size
  claim parts.join("").starts_with(parts[..count].join("") + parts[count])

  if count < parts.size - 1 { path_goes_on(parts[..parts.size - 1], count) }
}
