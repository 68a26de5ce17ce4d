part of condense

// A page's rule catches its own path or query, in each form that goes by that page.
proof fn rule_catches(plan: Plan, set: PatternSet, page: Address, asked: Address) {
  require plan.is_listed(page) and not shares_twins_rule(plan, page)
  claim rule_for(plan, set, page).catches(asked)
    == (page_for(plan, set, if page.has_query() { asked } else { asked.without_query() }) == page)
}

// The page that an address goes by has a rule, unless the later rules would get that address right.
proof fn right_without_a_rule(plan: Plan, set: PatternSet, address: Address) {
  claim if page_for(plan, set, address) is some(page) {
    plan.is_listed(page)
      and page.query == address.query
      and not shares_twins_rule(plan, page)
      and (needs_exception(plan, set, page)
        or by_later_rules(plan, set, address) == plan.partner(page))
  }
}

// Neither a pattern nor a section looks at the query.
proof fn wide_rules_ignore_the_query(plan: Plan, set: PatternSet, address: Address) {
  claim set.apply(address) == set.apply(address.without_query())
  claim plan.fallback(address) == plan.fallback(address.without_query())
}

// An exception that catches nothing for another rule's page leaves each of those as needed as it
// was.
proof fn exceptions_are_needed(
  plan: Plan,
  set: PatternSet,
  pages: [Address],
  rest: [Rule],
  rules: List<Rule>,
) {
  require puts_first(rules, plan, set, pages, rest)
  require pages.all_distinct(it => it)
  require every page in pages { plan.is_listed(page) and needs_exception(plan, set, page) }
  require every page in pages {
    every it: Address {
      if it.query == page.query { follow(rest, it) == by_later_rules(plan, set, it) }
    }
  }

  require every page in pages {
    every other in pages { page.has_query() == other.has_query() }
  }

  require every page in pages {
    every rule in rest {
      if rule.page() is some(other) { page.has_query() and not other.has_query() }
    }
  }

  require every at in 0..rest.size { is_needed(rest, at, plan) }
  claim every at in 0..rules.size { is_needed(rules, at, plan) }

  prove every at in 0..rules.size { is_needed(rules, at, plan) } by {
    if at < pages.size {
      exception_is_needed(plan, set, pages, rest, rules, at)
    } else {
      later_rule_is_needed(plan, set, pages, rest, rules, at)
    }
  }
}

// Without its exception, a page and its companion fall through to the rest, which gets one wrong.
proof fn exception_is_needed(
  plan: Plan,
  set: PatternSet,
  pages: [Address],
  rest: [Rule],
  rules: List<Rule>,
  at: Int,
) {
  require 0 <= at < pages.size
  require puts_first(rules, plan, set, pages, rest)
  require pages.all_distinct(it => it)
  require every page in pages {
    plan.is_listed(page)
      and needs_exception(plan, set, page)
      and page.has_query() == pages[at].has_query()
  }

  require every it: Address {
    if it.query == pages[at].query { follow(rest, it) == by_later_rules(plan, set, it) }
  }

  claim is_needed(rules, at, plan)

  spec page = pages[at]
  spec wrong = if by_later_rules(plan, set, page) != plan.partner(page) {
    page
  } else {
    page.twin() else page
  }

  twins_are_paired(page)
  prove page_for(plan, set, wrong) == page and wrong.query == page.query
  prove every i in 0..pages.size { rules[i].catches(wrong) == (i == at) }

  passes_over(rules.without(at), rest, wrong)
}

// A later rule's page passes all of the exceptions, and so does its twin.
proof fn later_rule_is_needed(
  plan: Plan,
  set: PatternSet,
  pages: [Address],
  rest: [Rule],
  rules: List<Rule>,
  at: Int,
) {
  require puts_first(rules, plan, set, pages, rest)
  require pages.size <= at < rules.size
  require is_needed(rest, at - pages.size, plan)
  require every page in pages {
    if rest[at - pages.size].page() is some(other) { page.has_query() and not other.has_query() }
  }

  claim is_needed(rules, at, plan)

  if rules[at].page() is some(page) {
    passes_over(rules.without(at), rest.without(at - pages.size), page)
    if page.twin() is some(twin) {
      passes_over(rules.without(at), rest.without(at - pages.size), twin)
    }
  }
}

proof fn passes_over(rules: [Rule], rest: [Rule], address: Address) {
  require rest.size <= rules.size and rules[rules.size - rest.size..] == rest
  require every at in 0..rules.size - rest.size { not rules[at].catches(address) }
  claim follow(rules, address) == follow(rest, address)
}

// A page's rule and a section's lead to the new site. A pattern may not, but no other catches what
// it makes.
proof fn comes_to_rest(plan: Plan, set: PatternSet, rules: [Rule], address: Address) {
  require every it: Address { follow(rules, it) == by_all_rules(plan, set, it) }
  claim rests_within_two_hops(rules, address)

  is_not_caught_again(set, address)
  prove every page, _ in plan.new_pages { follow(rules, page) is none }
  if follow(rules, address) is some(second) {
    prove plan.new_pages.has(second) or set.apply(second) is none
    if follow(rules, second) is some(third) { prove plan.new_pages.has(third) }
  }
}

proof fn few_exceptions(plan: Plan, set: PatternSet, addresses: [Address]) {
  require set.patterns.is_empty()
  require every it in addresses { plan.is_listed(it) }
  claim addresses.count(it => needs_exception(plan, set, it))
    <= addresses.count(it => may_need_a_rule(plan, it))

  prove every it in addresses {
    not needs_exception(plan, set, it) or may_need_a_rule(plan, it)
  } by {
    twins_share_their_sections(plan, it)
  }
}

proof fn twins_share_their_sections(plan: Plan, address: Address) {
  claim if address.twin() is some(twin) {
    (every it in plan.sections { it.section.has(twin) == it.section.has(address) })
      and plan.fallback(twin) == plan.fallback(address)
  }
}

proof fn unlisted_addresses_go_as_claimed(plan: Plan, set: PatternSet, rules: [Rule]) {
  require every it: Address { follow(rules, it) == by_all_rules(plan, set, it) }
  claim every page, _ in plan.new_pages {
    if page.twin() is some(twin) and not plan.is_listed(twin) and not plan.old_pages.has(page) {
      path = twin.without_query()
      follow(rules, twin)
        == if not plan.is_listed(path) and not set.patterns.any(it => it.fits(twin)) {
          none
        } else if twin.has_query() {
          follow(rules, path)
        } else {
          set.apply(twin)
        }
    }
  }

  claim every address: Address {
    if not is_listed_in_either_form(plan, address) {
      follow(rules, address) == follow(rules, address.without_query())
    }
  }

  claim every address: Address {
    if not is_listed_in_either_form(plan, address) and address.query == "" {
      follow(rules, address) == match (set.apply(address), plan.innermost(address)) {
        (some(to), _) => some(to)
        (none, some(Decided { choice: :forward(to), is_shared: false, .. })) => some(to)
        else => none
      }
    }
  }

  claim every address: Address {
    if not is_old_in_either_form(plan, address.without_query())
        and not is_old_in_either_form(plan, address)
        and set.apply(address) is none
        and follow(rules, address) is some(to) {
      any it in plan.sections {
        it.section.has(address)
          and it.choice == Choice.forward(to)
          and every page, _ in plan.new_pages { not it.section.has(page) }
      }
    }
  }

  prove every address: Address {
    follow(rules, address.without_query()) == by_path(plan, set, address)
  } by {
    wide_rules_ignore_the_query(plan, set, address)
  }
}

proof fn only_what_is_drawn_away_has_a_rule(plan: Plan, set: PatternSet, rules: [Rule]) {
  require every rule in rules {
    if rule.page() is some(page) { needs_exception(plan, set, page) }
  }

  claim every rule in rules {
    if rule.page() is some(page) and plan.section_deciding(page) is some(it) and not it.is_shared {
      is_drawn_away(plan, set, page, plan.partner(page))
        or (page.twin() is some(twin) and is_drawn_away(plan, set, twin, plan.partner(page)))
    }
  }

  prove every rule in rules {
    if rule.page() is some(page) and plan.section_deciding(page) is some(it) and not it.is_shared {
      is_drawn_away(plan, set, page, plan.partner(page))
        or (page.twin() is some(twin) and is_drawn_away(plan, set, twin, plan.partner(page)))
    }
  } by {
    if rule.page() is some(page) {
      twins_share_their_sections(plan, page)
      falls_to_its_section(plan, set, page)
    }
  }
}

proof fn falls_to_its_section(plan: Plan, set: PatternSet, address: Address) {
  claim is_drawn_away(plan, set, address, plan.fallback(address))
    or by_later_rules(plan, set, address) == plan.fallback(address)
}
