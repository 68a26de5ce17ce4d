part of spelling

proof fn respelled_is_spelled(text: [u8]) {
  require has_whole_escapes(text)
  claim text.has('#') or is_spelled(respelled(text))

  if text.size > 0 and not text.has('#') {
    size = if text[0] == '%' { 3 } else { 1 }
    respelled_is_spelled(text[size..])
  }
}

pub proof fn joined_is_spelled(first: [u8], second: [u8]) {
  require is_spelled(first) and is_spelled(second)
  claim is_spelled(first + second)
}

// A cut at a separator never falls inside an escape.
pub proof fn pieces_are_spelled(text: [u8], cut: Int) {
  require is_spelled(text) and 0 <= cut < text.size and text[cut] is '/' | '.' | '?' | '&'
  claim is_spelled(text[..cut]) and is_spelled(text[cut..]) and is_spelled(text[cut + 1..])
}

pub proof fn spelled_has_no_controls(text: Str) {
  require is_spelled(text)
  claim not text.has_controls()

  harmless_characters_are_visible(text)
}

proof fn harmless_characters_are_visible(text: [u8]) {
  require is_harmless(text)
  claim every code in utf8_chars(text) { 0x20 < code < 0x7f }

  if text.size > 0 { harmless_characters_are_visible(text[1..]) }
}

pub proof fn spelled_stays(text: [u8]) {
  require is_spelled(text)
  claim has_whole_escapes(text) and respelled(text) == text

  if text.size > 0 {
    size = if text[0] == '%' { 3 } else { 1 }
    spelled_stays(text[size..])
  }
}

pub proof fn respelling_hides_the_way(before: [u8], way: [u8], after: [u8], character: [u8]) {
  require has_whole_escapes(before) and is_way_to_write(way, character)
  claim respelled(before + way + after) == respelled(before) + respelled(character + after)

  respelled_in_pieces(before, way + after)
  way_is_respelled(way, character, after)
}

proof fn respelled_in_pieces(first: [u8], second: [u8]) {
  require has_whole_escapes(first)
  claim respelled(first + second) == respelled(first) + respelled(second)

  if first.size > 0 {
    size = if first[0] == '%' { 3 } else { 1 }
    respelled_in_pieces(first[size..], second)
  }
}

proof fn way_is_respelled(way: [u8], character: [u8], after: [u8]) {
  require is_way_to_write(way, character)
  claim respelled(way + after) == respelled(character + after)

  if character.size > 0 {
    size = if way[0] == '%' { 3 } else { 1 }
    way_is_respelled(way[size..], character[1..], after)
  }
}
