// Condenses a plan into an ordered list of rules.
import ./address { Address, twins_are_paired }
import ./pattern { PatternSet, is_not_caught_again }
import ./plan { Choice, Decided, Plan }
import ./rules { Forms, Rule, follow }
import ./section { sections_nest }
import ./twins { companion, page_for, shares_twins_rule }

part proofs/condense

// Returns the patterns and then the sections, and before them a rule for each listed address that
// would otherwise go wrong. So the choice of patterns can't misdirect a listed address.
pub fn condense(plan: Plan, set: PatternSet) -> List<Rule> {
  // A confirmed address goes to exactly its chosen page, and no further.
  claim every from, choice in plan.choices {
    if choice is :forward(to) { follow(result, from) == to and follow(result, to) is none }
  }

  // A page that's retired by its own decision isn't forwarded, whatever becomes of its section.
  claim every from, choice in plan.choices { choice != :retire or follow(result, from) is none }

  // Any other page that has gone follows the innermost decided section that has it, in one hop.
  claim every from, _ in plan.old_pages {
    if not plan.new_pages.has(from) and not plan.choices.has(from) {
      match plan.innermost(from)?.choice {
        some(:forward(to)) => follow(result, from) == to and follow(result, to) is none
        else => follow(result, from) is none
      }
    }
  }

  // No page of the new site is diverted.
  claim every address, _ in plan.new_pages { follow(result, address) is none }

  // No old page is forwarded on a guess, or after it has been retired.
  claim every address, _ in plan.old_pages {
    if follow(result, address) is some(to) { plan.choice_for(address) == Choice.forward(to) }
  }

  // An old page's twin goes where that page does, and no further, unless it's listed itself.
  claim every page, _ in plan.old_pages {
    if page.twin() is some(twin) and not plan.is_listed(twin) {
      follow(result, twin) == follow(result, page)
        and (if follow(result, twin) is some(to) { follow(result, to) is none })
    }
  }

  // The twin of a page that's only on the new list stays, unless its path is listed or fits a
  // pattern as it's written. Then it goes where that sends it.
  claim every page, _ in plan.new_pages {
    if page.twin() is some(twin) and not plan.is_listed(twin) and not plan.old_pages.has(page) {
      path = twin.without_query()
      follow(result, twin)
        == if not plan.is_listed(path) and not set.patterns.any(it => it.fits(twin)) {
          none
        } else if twin.has_query() {
          follow(result, path)
        } else {
          set.apply(twin)
        }
    }
  }

  // A query that's listed in neither form makes no difference.
  claim every address: Address {
    if not is_listed_in_either_form(plan, address) {
      follow(result, address) == follow(result, address.without_query())
    }
  }

  // An unlisted path follows a pattern, or else its innermost section, unless that's shared.
  claim every address: Address {
    if not is_listed_in_either_form(plan, address) and address.query == "" {
      follow(result, address) == match (set.apply(address), plan.innermost(address)) {
        (some(to), _) => some(to)
        (none, some(Decided { choice: :forward(to), is_shared: false, .. })) => some(to)
        else => none
      }
    }
  }

  // Only a pattern can forward an unlisted path from outside the sections that were sent, or from
  // one that the new site uses. An old page's twin isn't such a path.
  claim every address: Address {
    if not is_old_in_either_form(plan, address.without_query())
        and not is_old_in_either_form(plan, address)
        and set.apply(address) is none
        and follow(result, address) is some(to) {
      any it in plan.sections {
        it.section.has(address)
          and it.choice == Choice.forward(to)
          and every page, _ in plan.new_pages { not it.section.has(page) }
      }
    }
  }

  // A page that an unshared section decides has no rule of its own, unless a pattern catches it, or
  // it has a query and its path is listed and goes elsewhere. That goes for either of its forms.
  claim every rule in result {
    if rule.page() is some(page) and plan.section_deciding(page) is some(it) and not it.is_shared {
      is_drawn_away(plan, set, page, plan.partner(page))
        or (page.twin() is some(twin) and is_drawn_away(plan, set, twin, plan.partner(page)))
    }
  }

  // No two rules are for twins that go the same way.
  claim every rule in result {
    if rule.page() is some(page)
        and page.twin() is some(twin)
        and follow(result, twin) == follow(result, page) {
      every other in result { other.page() != twin }
    }
  }

  // There's no loop. Even an address that nobody listed comes to rest within two hops.
  claim every address: Address { rests_within_two_hops(result, address) }

  // No rule for one page is needless.
  claim every at in 0..result.size { is_needed(result, at, plan) }

  // Without patterns, there's at most a rule for each unshared section, and each page that may need
  // its own.
  claim if set.patterns.is_empty() {
    result.size
      <= plan.sections.count(it => not it.is_shared)
        + plan.addresses().count(it => may_need_a_rule(plan, it))
  }

  // The only other rules are the set's patterns and the sections', which come last.
  claim ends_with_wide_rules(result, exception_count(plan, set), plan, set)

  rules = with_query_rules(plan, set, with_path_rules(plan, set, wide_rules(plan, set)))
  prove every address: Address { rests_within_two_hops(rules, address) } by {
    comes_to_rest(plan, set, rules, address)
  }

  proof unlisted_addresses_go_as_claimed(plan, set, rules)
  prove every address, _ in plan.new_pages { follow(rules, address) is none }
  prove every address: Address {
    if plan.is_listed(address) { follow(rules, address) == plan.partner(address) }
  }

  prove every rule in rules {
    if rule.page() is some(page) { plan.is_listed(page) and needs_exception(plan, set, page) }
  }

  proof only_what_is_drawn_away_has_a_rule(plan, set, rules)

  proof {
    if set.patterns.is_empty() { few_exceptions(plan, set, plan.addresses()) }
  }

  prove wrong_addresses(plan, set, with_query: false).size
      + wrong_addresses(plan, set, with_query: true).size
    == exception_count(plan, set)

  rules
}

// The rules that are for more than one page.
fn wide_rules(plan: Plan, set: PatternSet) -> List<Rule> {
  claim every address: Address { follow(result, address) == by_wide_rules(plan, set, address) }
  claim ends_with_wide_rules(result, 0, plan, set)

  set.patterns.map(pattern => Rule.pattern(pattern)) + section_rules(plan)
}

// An unshared section gets a rule, unless its addresses would go the same way without one.
pub fn section_rules(plan: Plan) -> List<Rule> {
  claim every address: Address { follow(result, address) == plan.fallback(address) }
  claim result.size <= plan.sections.count(it => not it.is_shared)
  claim every rule in result { is_rule_for_one_of(rule, plan.sections) }
  claim result.all_distinct(rule => rule.whole_section())

  var rules = List<Rule>()
  for at, decided in reverse plan.sections {
    invariant every address: Address {
      follow(rules, address) == by_sections(plan.sections[at..], address)
    }

    invariant rules.size <= plan.sections[at..].count(it => not it.is_shared)
    invariant every rule in rules { is_rule_for_one_of(rule, plan.sections[at..]) }
    invariant rules.all_distinct(rule => rule.whole_section())

    to = decided.choice.target()
    if not decided.is_shared and follow(rules, decided.section.path) != to {
      rules.insert(0, :section(decided.section, to))
    }
  }

  rules
}

fn with_path_rules(plan: Plan, set: PatternSet, rest: [Rule]) -> List<Rule> {
  proved require every address: Address {
    follow(rest, address) == by_wide_rules(plan, set, address)
  }

  proved require ends_with_wide_rules(rest, 0, plan, set)
  claim every address: Address { follow(result, address) == by_path(plan, set, address) }
  claim every at in 0..result.size { is_needed(result, at, plan) }
  claim every rule in result {
    if rule.page() is some(page) { not page.has_query() and needs_exception(plan, set, page) }
  }

  claim ends_with_wide_rules(result, wrong_addresses(plan, set, with_query: false).size, plan, set)

  wrong = wrong_addresses(plan, set, with_query: false)
  rules = with_exceptions(plan, set, wrong, rest)
  prove every asked: Address { follow(rules, asked) == by_path(plan, set, asked) } by {
    right_without_a_rule(plan, set, asked.without_query())
    prove every page in wrong {
      rule_for(plan, set, page).catches(asked)
        == (page_for(plan, set, asked.without_query()) == page)
    } by {
      rule_catches(plan, set, page, asked)
    }
  }

  proof exceptions_are_needed(plan, set, wrong, rest, rules)
  rules
}

fn with_query_rules(plan: Plan, set: PatternSet, rest: [Rule]) -> List<Rule> {
  proved require every address: Address { follow(rest, address) == by_path(plan, set, address) }
  proved require every at in 0..rest.size { is_needed(rest, at, plan) }
  proved require every rule in rest {
    if rule.page() is some(page) { not page.has_query() }
  }

  claim every at in 0..result.size { is_needed(result, at, plan) }
  claim puts_first(result, plan, set, wrong_addresses(plan, set, with_query: true), rest)
  claim every address: Address { follow(result, address) == by_all_rules(plan, set, address) }

  wrong = wrong_addresses(plan, set, with_query: true)
  rules = with_exceptions(plan, set, wrong, rest)
  prove every asked: Address { follow(rules, asked) == by_all_rules(plan, set, asked) } by {
    right_without_a_rule(plan, set, asked)
    prove every page in wrong {
      rule_for(plan, set, page).catches(asked) == (page_for(plan, set, asked) == page)
    }
  }

  proof exceptions_are_needed(plan, set, wrong, rest, rules)
  rules
}

// The listed addresses, with a query or without one, that the rules after theirs would get wrong.
fn wrong_addresses(plan: Plan, set: PatternSet, with_query: Bool) -> List<Address> {
  claim result.all_distinct(it => it)
  claim result.size
    == plan.addresses().count(it => it.has_query() == with_query and needs_exception(plan, set, it))
  claim every it: Address {
    result.has(it)
      == (plan.is_listed(it) and it.has_query() == with_query and needs_exception(plan, set, it))
  }

  plan.addresses().filter(it => it.has_query() == with_query and gets_a_rule(plan, set, it))
}

fn gets_a_rule(plan: Plan, set: PatternSet, page: Address) -> Bool {
  claim result == needs_exception(plan, set, page)

  goes_wrong(plan, set, page, plan.partner(page)) and not shares_twins_rule(plan, page)
}

// Whether a listed page, or a twin that goes with it, would miss where it's wanted with no rule.
pub fn goes_wrong(plan: Plan, set: PatternSet, page: Address, wanted: Address?) -> Bool {
  by_later_rules(plan, set, page) != wanted
    or (page.twin() is some(twin)
      and by_later_rules(plan, set, twin) != wanted
      and companion(plan, set, page) is not none)
}

spec fn by_all_rules(plan: Plan, set: PatternSet, address: Address) -> Address? {
  if page_for(plan, set, address) is some(page) {
    plan.partner(page)
  } else {
    by_path(plan, set, address)
  }
}

// Where an address goes if there's no rule for just that address.
fn by_later_rules(plan: Plan, set: PatternSet, address: Address) -> Address? {
  if address.has_query() { by_path(plan, set, address) } else { by_wide_rules(plan, set, address) }
}

// Where an address goes if there's no rule for its query.
fn by_path(plan: Plan, set: PatternSet, address: Address) -> Address? {
  page = page_for(plan, set, address.without_query()) else return by_wide_rules(plan, set, address)
  plan.partner(page)
}

// Where an address goes if there's no rule for its path either.
fn by_wide_rules(plan: Plan, set: PatternSet, address: Address) -> Address? {
  if set.apply(address) is some(to) { to } else { plan.fallback(address) }
}

fn with_exceptions(plan: Plan, set: PatternSet, addresses: [Address], rest: [Rule]) -> List<Rule> {
  claim puts_first(result, plan, set, addresses, rest)
  claim every asked: Address {
    if every address in addresses { not rule_for(plan, set, address).catches(asked) } {
      follow(result, asked) == follow(rest, asked)
    } else {
      any address in addresses {
        rule_for(plan, set, address).catches(asked)
          and follow(result, asked) == plan.partner(address)
      }
    }
  }

  addresses.map(address => rule_for(plan, set, address)) + rest
}

fn rule_for(plan: Plan, set: PatternSet, page: Address) -> Rule {
  forms = if companion(plan, set, page) is none { Forms.one } else { Forms.both }
  if plan.partner(page) is some(to) { :forward(page, to, forms) } else { :keep(page, forms) }
}

// How many listed addresses need a rule of their own, beside these patterns.
pub spec fn exception_count(plan: Plan, set: PatternSet) -> Int {
  plan.addresses().count(address => needs_exception(plan, set, address))
}

pub spec fn needs_exception(plan: Plan, set: PatternSet, page: Address) -> Bool {
  wanted = plan.partner(page)
  not shares_twins_rule(plan, page)
    and (by_later_rules(plan, set, page) != wanted
      or (companion(plan, set, page) is some(twin) and by_later_rules(plan, set, twin) != wanted))
}

spec fn is_listed_in_either_form(plan: Plan, address: Address) -> Bool {
  plan.is_listed(address) or (address.twin() is some(twin) and plan.is_listed(twin))
}

spec fn is_old_in_either_form(plan: Plan, address: Address) -> Bool {
  plan.old_pages.has(address) or (address.twin() is some(twin) and plan.old_pages.has(twin))
}

// Whether a pattern catches an address, or it has a listed path that goes somewhere else.
spec fn is_drawn_away(plan: Plan, set: PatternSet, address: Address, wanted: Address?) -> Bool {
  path = address.without_query()
  set.apply(address) is not none
    or (plan.is_listed(path) and plan.partner(path) != wanted)
    or (path.twin() is some(twin) and plan.is_listed(twin) and plan.partner(twin) != wanted)
}

// A listed query, a confirmed pair, a page that's retired from a section which is sent, or one
// that a shared section sends.
spec fn may_need_a_rule(plan: Plan, address: Address) -> Bool {
  address.query != "" or match plan.choices.get(address) {
    some(:forward(_)) => true
    some(:retire) => plan.fallback(address) is not none
    none => plan.section_deciding(address) is some(it) and it.is_shared and it.choice != :retire
  }
}

spec fn is_rule_for_one_of(rule: Rule, sections: [Decided]) -> Bool {
  :section(section, to) = rule else return false
  any it in sections {
    it.section == section and it.choice.target() == to and not it.is_shared
  }
}

spec fn by_sections(sections: [Decided], address: Address) -> Address? {
  at = try sections.find_where(it => it.section.has(address))
  if sections[at].is_shared { none } else { sections[at].choice.target() }
}

// If a rule is for one page, then that page is listed, and it or its twin would go wrong without
// it.
pub spec fn is_needed(rules: [Rule], at: Int, plan: Plan) -> Bool {
  require 0 <= at < rules.size

  page = rules[at].page() else return true
  plan.is_listed(page)
    and (follow(rules.without(at), page) != plan.partner(page)
      or (page.twin() is some(twin)
        and rules[at].catches(twin)
        and follow(rules.without(at), twin) != plan.partner(page)))
}

pub spec fn ends_with_wide_rules(
  rules: [Rule],
  exceptions: Int,
  plan: Plan,
  set: PatternSet,
) -> Bool {
  sections = section_rules(plan)
  before_sections = exceptions + set.patterns.size
  exceptions >= 0 and rules.size == before_sections + sections.size and every at, rule in rules {
    if at < exceptions {
      rule.page() is not none
    } else if at < before_sections {
      rule == Rule.pattern(set.patterns[at - exceptions])
    } else {
      rule == sections[at - before_sections]
    }
  }
}

spec fn puts_first(
  rules: [Rule],
  plan: Plan,
  set: PatternSet,
  pages: [Address],
  rest: [Rule],
) -> Bool {
  rules.size == pages.size + rest.size
    and rules[pages.size..] == rest
    and every at, page in pages { rules[at] == rule_for(plan, set, page) }
}

pub spec fn rests_within_two_hops(rules: [Rule], address: Address) -> Bool {
  second = follow(rules, address) else return true
  third = follow(rules, second) else return true
  follow(rules, third) is none
}
