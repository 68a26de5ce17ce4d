part of review

// This goes by induction on the addresses, each of which changes the count by at most one.
proof fn saving_is_exact(
  plan: Plan,
  earlier: PatternSet,
  pattern: Pattern,
  later: PatternSet,
  addresses: [Address],
) {
  require later.patterns == earlier.patterns + [pattern]

  spec effects = addresses
    .filter(it => pattern.fits_either_form(it))
    .filter_map(page => stake_of(plan, page))
    .map(it => effect_on(it, plan, earlier, later))
  claim addresses.count(address => needs_exception(plan, later, address))
    == addresses.count(address => needs_exception(plan, earlier, address))
      - effects.count(it => it == :replaces_it)
      + effects.count(it => it == :needs_one)

  if addresses.last() is some(last) {
    saving_is_exact(plan, earlier, pattern, later, addresses[..addresses.size - 1])
    if not pattern.fits_either_form(last) {
      untouched_is_unchanged(plan, earlier, pattern, later, last)
    }
  }
}

proof fn untouched_is_unchanged(
  plan: Plan,
  earlier: PatternSet,
  pattern: Pattern,
  later: PatternSet,
  page: Address,
) {
  require later.patterns == earlier.patterns + [pattern]
  require not pattern.fits_either_form(page)
  claim needs_exception(plan, later, page) == needs_exception(plan, earlier, page)
}

proof fn one_top_has_them_all(pattern: Pattern, top: Text, addresses: [Address]) {
  require pattern.from.first() == Slot.fixed(top)
  claim addresses.filter(it => it.parts[0] == top).filter(it => pattern.fits_either_form(it))
    == addresses.filter(it => pattern.fits_either_form(it))

  if addresses.last() is some(last) {
    one_top_has_them_all(pattern, top, addresses[..addresses.size - 1])
    prove if pattern.fits_either_form(last) { last.parts[0] == top }
  }
}

proof fn catches_are_touched(pattern: Pattern, addresses: [Address]) {
  claim addresses.filter(it => pattern.fits_either_form(it)).count(it => pattern.catches(it))
    == addresses.count(it => pattern.catches(it))

  if addresses.size > 0 {
    catches_are_touched(pattern, addresses[..addresses.size - 1])
  }
}
