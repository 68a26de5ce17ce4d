part of expression

proof fn joined_stays_in_quotes(texts: [Text], separator: [u8]) {
  require stays_in_quotes(separator)
  claim if every text in texts { stays_in_quotes(text) } { stays_in_quotes(texts.join(separator)) }

  if texts.size > 1 { joined_stays_in_quotes(texts[..texts.size - 1], separator) }
}

proof fn joined_has_only_references(texts: [Text]) {
  claim if every text in texts { has_only_references(text) } { has_only_references(texts.join("")) }

  if texts.size > 1 { joined_has_only_references(texts[..texts.size - 1]) }
}

proof fn replaced_stays_in_quotes(text: [u8], part: [u8], by: [u8]) {
  claim if stays_in_quotes(text) and stays_in_quotes(by) { stays_in_quotes(text.replace(part, by)) }

  if part.size > 0 and text.find_bytes(part) is some(at) {
    replaced_stays_in_quotes(text[at + part.size..], part, by)
  }
}
