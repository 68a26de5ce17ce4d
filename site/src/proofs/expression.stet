part of expression

proof fn joined_has_only_references(texts: [Text]) {
  claim if every text in texts { has_only_references(text) } { has_only_references(texts.join("")) }

  if texts.size > 1 { joined_has_only_references(texts[..texts.size - 1]) }
}
