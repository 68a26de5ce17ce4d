part of pattern

proof fn is_not_fed(first: Pattern, next: Pattern, address: Address) {
  require not first.may_feed(next)
  claim if first.apply(address) is some(made) { not next.catches(made) }
}
