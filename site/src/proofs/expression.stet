part of expression

proof fn joined_stays_in_quotes(texts: [Text], separator: [u8]) {
  require stays_in_quotes(separator)
  claim if every text in texts { stays_in_quotes(text) } { stays_in_quotes(texts.join(separator)) }

  if texts.size > 1 { joined_stays_in_quotes(texts[..texts.size - 1], separator) }
}

proof fn joined_has_only_references(texts: [Text]) {
  claim if every text in texts { has_only_references(text) } { has_only_references(texts.join("")) }

  if texts.size > 1 { joined_has_only_references(texts[..texts.size - 1]) }
}
