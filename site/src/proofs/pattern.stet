part of pattern

proof fn other_form_has_the_twins(pattern: Pattern, address: Address) {
  claim (pattern.other_form is some(shape) and has_shape(address, shape))
    == (address.twin() is some(twin) and pattern.fits(twin))
}

proof fn is_not_fed(first: Pattern, next: Pattern, address: Address) {
  require not first.may_feed(next)
  claim if first.apply(address) is some(made) { not next.catches(made) }

  if first.apply(address) is some(made) {
    prove has_shape(made, first.results)
    other_form_has_the_twins(next, made)
  }
}
