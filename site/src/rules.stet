// Forwarding rules, and what a server does with them.
import ./address { Address }
import ./pattern { Pattern }
import ./section { Section }

// Whether a rule catches an address only as it's written, or its twin too.
pub type Forms = one | both

// `keep` leaves an address alone, though a later rule would catch it. So does a section's rule that
// leads nowhere.
pub type Rule =
  | forward(from: Address, to: Address, forms: Forms)
  | keep(page: Address, forms: Forms)
  | pattern(Pattern)
  | section(section: Section, to: Address?)

// Whether a rule catches its addresses both with and without a final slash.
pub fn Rule.catches_both_forms(self) -> Bool {
  match self {
    :forward(_, _, forms) | :keep(_, forms) => forms == :both
    :pattern(pattern) => pattern.catches_both_forms()
    :section(_, _) => true
  }
}

// A rule for a bare path covers it with any query, so that a link from a newsletter still works.
fn covers(listed: Address, asked: Address) -> Bool {
  listed.parts == asked.parts and (not listed.has_query() or listed.query == asked.query)
}

pub fn Rule.catches(self, address: Address) -> Bool {
  match self {
    :forward(from, _, forms) | :keep(from, forms) => covers(from, address)
      or (forms == :both and from.twin() is some(twin) and covers(twin, address))
    :pattern(pattern) => pattern.catches(address)
    :section(section, _) => section.has(address)
  }
}

fn Rule.destination(self, address: Address) -> Address? {
  match self {
    :forward(_, to, _) => to
    :keep(_, _) => none
    :pattern(pattern) => pattern.apply(address)
    :section(_, to) => to
  }
}

// Where a server sends an address. The first rule that catches it decides.
pub fn follow(rules: [Rule], address: Address) -> Address? {
  at = try rules.find_where(rule => rule.catches(address))
  rules[at].destination(address)
}

// The address that a rule is for, if it's for one page.
pub spec fn Rule.page(self) -> Address? {
  if self is :forward(from, _, _) | :keep(from, _) { from } else { none }
}

pub spec fn Rule.whole_section(self) -> Section? {
  if self is :section(section, _) { section } else { none }
}

