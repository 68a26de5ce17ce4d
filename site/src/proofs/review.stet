part of review

// This goes by induction on the addresses, each of which changes the count by at most one.
proof fn saving_is_exact(
  plan: Plan,
  earlier: PatternSet,
  pattern: Pattern,
  later: PatternSet,
  addresses: [Address],
) {
  require later.patterns == earlier.patterns + [pattern]

  spec reached = addresses
    .filter_map(from => catch_of(pattern, plan, from))
    .filter(it => is_left_open(plan, earlier, it.from))
  claim addresses.count(address => needs_exception(plan, later, address))
    == addresses.count(address => needs_exception(plan, earlier, address))
      - reached.count(it => it.effect == :replaces_it)
      + reached.count(it => it.effect == :needs_one)

  if addresses.last() is some(last) {
    saving_is_exact(plan, earlier, pattern, later, addresses[..addresses.size - 1])
    change_for_one(plan, earlier, pattern, later, last)
  }
}

proof fn change_for_one(
  plan: Plan,
  earlier: PatternSet,
  pattern: Pattern,
  later: PatternSet,
  address: Address,
) {
  require later.patterns == earlier.patterns + [pattern]

  spec (needed, needs) =
    (needs_exception(plan, earlier, address), needs_exception(plan, later, address))
  claim if catch_of(pattern, plan, address) is some(caught)
      and is_left_open(plan, earlier, address) {
    (caught.effect == :replaces_it) == (needed and not needs)
      and (caught.effect == :needs_one) == (needs and not needed)
  } else {
    needs == needed
  }

  // The new pattern is tried last, so it gets only what the earlier ones leave.
  prove later.apply(address)
    == if earlier.apply(address) is none { pattern.apply(address) } else { earlier.apply(address) }
}
