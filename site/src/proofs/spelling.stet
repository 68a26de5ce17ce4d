part of spelling

proof fn respelled_is_spelled(text: [u8]) {
  require has_whole_escapes(text)
  claim text.has('#') or is_spelled(respelled(text))

  if text.size > 0 and not text.has('#') {
    size = if text[0] == '%' { 3 } else { 1 }
    first = spelling_of(escape_at(text, 0) else text[0], size == 3)
    rest_has_whole_escapes(text, size)
    respelled_is_spelled(text[size..])
    joined_is_spelled(first, respelled(text[size..]))
  }
}

proof fn rest_has_whole_escapes(text: [u8], from: Int) {
  require has_whole_escapes(text) and 0 <= from <= text.size
  claim has_whole_escapes(text[from..])

  prove every at in 0..text.size - from {
    escape_at(text[from..], at) == escape_at(text, from + at)
  }
}

pub proof fn joined_is_spelled(first: [u8], second: [u8]) {
  require is_spelled(first) and is_spelled(second)
  claim is_spelled(first + second)

  prove every at in 0..first.size + second.size { is_spelled_at(first + second, at) } by {
    if at < first.size {
      prove is_spelled_at(first, at)
    } else {
      prove is_spelled_at(second, at - first.size)
    }
  }
}

// A cut at a separator never falls inside an escape.
pub proof fn pieces_are_spelled(text: [u8], cut: Int) {
  require is_spelled(text) and 0 <= cut < text.size and text[cut] is '/' | '.' | '?' | '&'
  claim is_spelled(text[..cut]) and is_spelled(text[cut..]) and is_spelled(text[cut + 1..])

  prove every at in 0..cut { is_spelled_at(text[..cut], at) } by { prove is_spelled_at(text, at) }

  rest_is_spelled(text, cut)
  rest_is_spelled(text, cut + 1)
}

proof fn rest_is_spelled(text: [u8], from: Int) {
  require is_spelled(text) and 0 <= from <= text.size
  claim is_spelled(text[from..])

  prove every at in 0..text.size - from { is_spelled_at(text[from..], at) } by {
    prove is_spelled_at(text, from + at)
  }
}

pub proof fn spelled_is_harmless(text: [u8]) {
  require is_spelled(text)
  claim is_harmless(text)
}

pub proof fn spelled_has_no_controls(text: Str) {
  require is_spelled(text)
  claim not text.has_controls()

  spelled_is_harmless(text)
  harmless_characters_are_visible(text)
}

proof fn harmless_characters_are_visible(text: [u8]) {
  require is_harmless(text)
  claim every code in utf8_chars(text) { 0x20 < code < 0x7f }

  if text.size > 0 { harmless_characters_are_visible(text[1..]) }
}

pub proof fn spelled_stays(text: [u8]) {
  require is_spelled(text)
  claim has_whole_escapes(text) and respelled(text) == text

  if text.size > 0 {
    prove is_spelled_at(text, 0)
    size = if text[0] == '%' { 3 } else { 1 }
    prove spelling_of(escape_at(text, 0) else text[0], size == 3) == text[..size]
    rest_is_spelled(text, size)
    spelled_stays(text[size..])
  }
}

pub proof fn respelling_hides_the_way(before: [u8], way: [u8], after: [u8], character: [u8]) {
  require has_whole_escapes(before) and is_way_to_write(way, character)
  claim respelled(before + way + after) == respelled(before) + respelled(character + after)

  respelled_in_pieces(before, way + after)
  way_is_respelled(way, character, after)
}

proof fn respelled_in_pieces(first: [u8], second: [u8]) {
  require has_whole_escapes(first)
  claim respelled(first + second) == respelled(first) + respelled(second)

  if first.size > 0 {
    prove escape_at(first + second, 0) == escape_at(first, 0)
    size = if first[0] == '%' { 3 } else { 1 }
    prove (first + second)[size..] == first[size..] + second
    rest_has_whole_escapes(first, size)
    respelled_in_pieces(first[size..], second)
  }
}

proof fn way_is_respelled(way: [u8], character: [u8], after: [u8]) {
  require is_way_to_write(way, character)
  claim respelled(way + after) == respelled(character + after)

  if character.size > 0 {
    prove escape_at(way + after, 0) == escape_at(way, 0)
    size = if way[0] == '%' { 3 } else { 1 }
    prove (way + after)[size..] == way[size..] + after
    prove (character + after)[1..] == character[1..] + after
    way_is_respelled(way[size..], character[1..], after)
  }
}
