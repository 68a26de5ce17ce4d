// When an address and its twin go the same way, and so share one rule.
import ./address { Address }
import ./pattern { PatternSet }
import ./plan { Plan }

// The listed page whose rule would be for an address: its twin, or else the address itself.
pub fn page_for(plan: Plan, set: PatternSet, address: Address) -> Address? {
  if address.twin() is some(twin) and plan.is_listed(twin) and goes_with(plan, set, address, twin) {
    return twin
  }

  if plan.is_listed(address) { address } else { none }
}

// A listed page's twin, if the page's rule is for that too.
pub fn companion(plan: Plan, set: PatternSet, page: Address) -> Address? {
  twin = try page.twin()
  if goes_with(plan, set, twin, page) { twin } else { none }
}

// Listed twins that go the same way share the rule of the one with no final slash.
pub fn shares_twins_rule(plan: Plan, page: Address) -> Bool {
  page.has_final_slash()
    and page.twin() is some(twin)
    and plan.is_listed(twin)
    and plan.partner(twin) == plan.partner(page)
}

// Whether an address goes by the rule for its twin, which is a listed page.
fn goes_with(plan: Plan, set: PatternSet, address: Address, page: Address) -> Bool {
  if plan.is_listed(address) { return shares_twins_rule(plan, address) }

  // The new server may answer a live page's twin with that page, so no rule stretches to take it.
  plan.old_pages.has(page) or not is_decided_as_written(plan, set, address)
}

fn is_decided_as_written(plan: Plan, set: PatternSet, address: Address) -> Bool {
  plan.is_listed(address.without_query()) or set.patterns.any(pattern => pattern.fits(address))
}
