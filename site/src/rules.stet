// Forwarding rules, and what a server does with them.
import ./address { Address }
import ./pattern { Pattern }
import ./section { Section }

// Whether a rule catches an address only as it's written, or its twin too.
pub type Forms = one | both

// `keep` leaves an address alone, though a later rule would catch it. So does a section's rule that
// leads nowhere.
pub type Rule =
  | forward(from: Address, to: Address, forms: Forms)
  | keep(page: Address, forms: Forms)
  | pattern(Pattern)
  | section(section: Section, to: Address?)

// Whether a rule catches its addresses both with and without a final slash.
pub fn Rule.catches_both_forms(self) -> Bool {
  match self {
    :forward(_, _, forms) | :keep(_, forms) => forms == :both
    :pattern(pattern) => pattern.catches_both_forms()
    :section(_, _) => true
  }
}

// A rule for a bare path covers it with any query, so that a link from a newsletter still works.
fn covers(listed: Address, asked: Address) -> Bool {
  listed.parts == asked.parts and (not listed.has_query() or listed.query == asked.query)
}

pub fn Rule.catches(self, address: Address) -> Bool {
  match self {
    :forward(from, _, forms) | :keep(from, forms) => covers(from, address)
      or (forms == :both and from.twin() is some(twin) and covers(twin, address))
    :pattern(pattern) => pattern.catches(address)
    :section(section, _) => section.has(address)
  }
}

fn Rule.destination(self, address: Address) -> Address? {
  match self {
    :forward(_, to, _) => to
    :keep(_, _) => none
    :pattern(pattern) => pattern.apply(address)
    :section(_, to) => to
  }
}

// Where a server sends an address. The first rule that catches it decides.
pub fn follow(rules: [Rule], address: Address) -> Address? {
  at = try rules.find_where(rule => rule.catches(address))
  rules[at].destination(address)
}

// For each rule, the position of the pattern or section that it's an exception to, if there is one.
// The rules for one page have to come before all of those, as `condense` puts them.
pub fn overruled_by_each(rules: [Rule]) -> List<Int?> {
  page_rules = rules.count(rule => rule is :forward(_, _, _) | :keep(_, _))
  rules.map(rule => rule.overruled_among(rules[page_rules..]).map(at => page_rules + at))
}

// The first pattern that catches a rule's page in a form that the rule is for, or else a section
// that the page departs from.
fn Rule.overruled_among(self, wide_rules: [Rule]) -> Int? {
  :forward(page, _, forms) | :keep(page, forms) = self else return none
  twin = if forms == :both { page.twin() } else { none }
  at = try wide_rules.find_where(it => {
    it.catches(page) or (it is :pattern(_) and twin is some(other) and it.catches(other))
  })

  if wide_rules[at] is :section(_, to) and to == @destination(page) { none } else { at }
}

// The address that a rule is for, if it's for one page.
pub spec fn Rule.page(self) -> Address? {
  if self is :forward(from, _, _) | :keep(from, _) { from } else { none }
}

pub spec fn Rule.whole_section(self) -> Section? {
  if self is :section(section, _) { section } else { none }
}
