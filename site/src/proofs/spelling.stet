part of spelling

proof fn respelled_is_spelled(text: [u8]) {
  require has_whole_escapes(text)
  claim text.has('#') or is_spelled(respelled(text))

  if text.size > 0 and not text.has('#') {
    size = if text[0] == '%' { 3 } else { 1 }
    first = spelling_of(escape_at(text, 0) else text[0], size == 3)
    rest_has_whole_escapes(text, size)
    respelled_is_spelled(text[size..])
    joined_is_spelled(first, respelled(text[size..]))
  }
}

proof fn rest_has_whole_escapes(text: [u8], from: Int) {
  require has_whole_escapes(text) and 0 <= from <= text.size
  claim has_whole_escapes(text[from..])

  prove every at in 0..text.size - from {
    escape_at(text[from..], at) == escape_at(text, from + at)
  }
}

pub proof fn joined_is_spelled(first: [u8], second: [u8]) {
  require is_spelled(first) and is_spelled(second)
  claim is_spelled(first + second)

  prove every at in 0..first.size + second.size { is_spelled_at(first + second, at) } by {
    if at < first.size {
      prove is_spelled_at(first, at)
    } else {
      prove is_spelled_at(second, at - first.size)
    }
  }
}

// A cut at a separator never falls inside an escape.
pub proof fn pieces_are_spelled(text: [u8], cut: Int) {
  require is_spelled(text) and 0 <= cut < text.size and text[cut] is '/' | '.' | '?' | '&'
  claim is_spelled(text[..cut]) and is_spelled(text[cut..]) and is_spelled(text[cut + 1..])

  prove every at in 0..cut { is_spelled_at(text[..cut], at) } by { prove is_spelled_at(text, at) }

  rest_is_spelled(text, cut)
  rest_is_spelled(text, cut + 1)
}

proof fn rest_is_spelled(text: [u8], from: Int) {
  require is_spelled(text) and 0 <= from <= text.size
  claim is_spelled(text[from..])

  prove every at in 0..text.size - from { is_spelled_at(text[from..], at) } by {
    prove is_spelled_at(text, from + at)
  }
}
