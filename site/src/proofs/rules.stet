part of rules

// An exception that catches no other rule's page leaves each of those as needed as it was.
proof fn exceptions_are_needed(plan: Plan, pages: [Address], rest: [Rule], rules: [Rule]) {
  require puts_first(rules, pages, rest)
  require every page in pages {
    plan.is_listed(page) and follow(rest, page) != plan.partner(page)
  }

  require every i, page in pages {
    every j, other in pages { i == j or not covers(page, other) }
  }

  require every page in pages {
    every rule in rest {
      if rule.page() is some(other) { not covers(page, other) }
    }
  }

  require every at in 0..rest.size { is_needed(rest, at, plan) }
  claim every at in 0..rules.size { is_needed(rules, at, plan) }

  prove every at in 0..rules.size { is_needed(rules, at, plan) } by {
    if rules[at].page() is some(page) {
      if at < pages.size {
        // Without its exception, a page falls through to the rest, which gets it wrong.
        passes_over(rules.without(at), rest, page)
      } else {
        // A later rule's page passes all of the exceptions.
        passes_over(rules.without(at), rest.without(at - pages.size), page)
      }
    }
  }
}

proof fn passes_over(rules: [Rule], rest: [Rule], address: Address) {
  require rest.size <= rules.size and rules[rules.size - rest.size..] == rest
  require every at in 0..rules.size - rest.size { not rules[at].catches(address) }
  claim follow(rules, address) == follow(rest, address)
}

// A page's rule and a section's lead to the new site. A pattern may not, but no other catches what
// it makes.
proof fn comes_to_rest(plan: Plan, set: PatternSet, rules: [Rule], address: Address) {
  require every it: Address { follow(rules, it) == by_all_rules(plan, set, it) }

  claim rests_within_two_hops(rules, address)

  is_not_caught_again(set, address)
  if follow(rules, address) is some(second) {
    if follow(rules, second) is some(third) { prove plan.new_pages.has(third) }
  }
}

proof fn few_exceptions(plan: Plan, set: PatternSet, addresses: [Address]) {
  require set.patterns.is_empty()
  require every it in addresses { plan.is_listed(it) }
  claim addresses.count(it => needs_exception(plan, set, it))
    <= addresses.count(it => may_need_a_rule(plan, it))

  prove every it in addresses {
    not needs_exception(plan, set, it) or may_need_a_rule(plan, it)
  }
}
