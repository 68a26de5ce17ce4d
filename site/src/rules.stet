// Forwarding rules, what a server does with them, and how a plan is condensed into them.
import ./address { Address }
import ./pattern { Pattern, PatternSet, is_not_caught_again }
import ./plan { Choice, Plan }

// `keep` leaves an address alone, though a later rule would catch it.
pub type Rule = forward(from: Address, to: Address) | keep(Address) | pattern(Pattern)

pub fn Rule.kind(self) -> Text {
  match self {
    :forward(_, _) => "One page"
    :keep(_) => "Leave alone"
    :pattern(_) => "Pattern"
  }
}

// What a rule catches and where it leads, as a person reads them.
pub fn Rule.sides(self) -> (Text, Text) {
  match self {
    :forward(from, to) => (from.readable(), to.readable())
    :keep(address) => (address.readable(), "")
    :pattern(pattern) => (pattern.from_text(), pattern.to_text())
  }
}

// A rule for a bare path covers it with any query, so that a link from a newsletter still works.
fn covers(listed: Address, asked: Address) -> Bool {
  listed.parts == asked.parts and (not listed.has_query() or listed.query == asked.query)
}

pub fn Rule.catches(self, address: Address) -> Bool {
  match self {
    :forward(from, _) | :keep(from) => covers(from, address)
    :pattern(pattern) => pattern.catches(address)
  }
}

fn Rule.destination(self, address: Address) -> Address? {
  match self {
    :forward(_, to) => to
    :keep(_) => none
    :pattern(pattern) => pattern.apply(address)
  }
}

// Where a server sends an address. The first rule that catches it decides.
pub fn follow(rules: [Rule], address: Address) -> Address? {
  at = try rules.find_where(rule => rule.catches(address))
  rules[at].destination(address)
}

// Returns the patterns, and before them a rule for each listed address that would otherwise go
// wrong. So the choice of patterns affects only how long the list is.
pub fn condense(plan: Plan, set: PatternSet) -> List<Rule> {
  // A confirmed address goes to exactly its chosen page, and no further.
  claim every from, choice in plan.choices {
    if choice is :forward(to) { follow(result, from) == to and follow(result, to) is none }
  }

  // No page of the new site is diverted.
  claim every address, _ in plan.new_pages { follow(result, address) is none }

  // No old page is forwarded on a guess, or after it has been retired.
  claim every address, _ in plan.old_pages {
    if follow(result, address) is some(to) { plan.choices.get(address) == Choice.forward(to) }
  }

  // A query that isn't on either list makes no difference.
  claim every address: Address {
    if not plan.is_listed(address) {
      follow(result, address) == follow(result, address.without_query())
    }
  }

  // There's no loop. Even an address that nobody listed comes to rest within two hops.
  claim every address: Address { rests_within_two_hops(result, address) }

  rules = with_query_rules(plan, set, with_path_rules(plan, set, pattern_rules(set)))
  prove every address: Address { rests_within_two_hops(rules, address) } by {
    is_not_caught_again(set, address)
  }

  rules
}

fn pattern_rules(set: PatternSet) -> List<Rule> {
  claim every address: Address { follow(result, address) == set.apply(address) }

  set.patterns.map(pattern => Rule.pattern(pattern))
}

fn with_path_rules(plan: Plan, set: PatternSet, rest: [Rule]) -> List<Rule> {
  proved require every address: Address { follow(rest, address) == set.apply(address) }
  claim every address: Address { follow(result, address) == by_path(plan, set, address) }

  wrong = wrong_paths(plan, set)
  rules = with_exceptions(plan, wrong, rest)
  prove every asked: Address { follow(rules, asked) == by_path(plan, set, asked) } by {
    path = asked.without_query()
    prove set.apply(asked) == set.apply(path)
    prove every address in wrong { covers(address, asked) == (address == path) }
    cases wrong.has(path)
  }

  rules
}

fn with_query_rules(plan: Plan, set: PatternSet, rest: [Rule]) -> List<Rule> {
  proved require every address: Address { follow(rest, address) == by_path(plan, set, address) }
  claim every address: Address {
    follow(result, address)
      == if plan.is_listed(address) { plan.partner(address) } else { by_path(plan, set, address) }
  }

  with_exceptions(plan, wrong_queries(plan, set), rest)
}

// The listed addresses with no query that the patterns alone would get wrong.
fn wrong_paths(plan: Plan, set: PatternSet) -> List<Address> {
  claim every it: Address {
    result.has(it)
      == (plan.is_listed(it) and not it.has_query() and set.apply(it) != plan.partner(it))
  }

  plan.addresses().filter(it => not it.has_query() and set.apply(it) != plan.partner(it))
}

// The listed addresses with a query that the rules for paths would get wrong.
fn wrong_queries(plan: Plan, set: PatternSet) -> List<Address> {
  claim every it: Address {
    result.has(it)
      == (plan.is_listed(it) and it.has_query() and by_path(plan, set, it) != plan.partner(it))
  }

  plan.addresses().filter(it => it.has_query() and by_path(plan, set, it) != plan.partner(it))
}

// Where an address goes if there's no rule for its query.
fn by_path(plan: Plan, set: PatternSet, address: Address) -> Address? {
  path = address.without_query()
  if plan.is_listed(path) { plan.partner(path) } else { set.apply(address) }
}

fn with_exceptions(plan: Plan, addresses: [Address], rest: [Rule]) -> List<Rule> {
  claim every asked: Address {
    if every address in addresses { not covers(address, asked) } {
      follow(result, asked) == follow(rest, asked)
    } else {
      any address in addresses {
        covers(address, asked) and follow(result, asked) == plan.partner(address)
      }
    }
  }

  addresses.map(address => rule_for(plan, address)) + rest
}

fn rule_for(plan: Plan, address: Address) -> Rule {
  if plan.partner(address) is some(to) { :forward(address, to) } else { :keep(address) }
}

pub spec fn rests_within_two_hops(rules: [Rule], address: Address) -> Bool {
  second = follow(rules, address) else return true
  third = follow(rules, second) else return true
  follow(rules, third) is none
}
