// A character in an address may be plain or escaped, as in "~" and "%7e". This picks one for each.
import unicode

part proofs/spelling

// A server may read these differently when they're escaped, so they keep the spelling they came in.
pub const kept_as_written = ascii_set_where(c => {
  c is 'a'..='z' | 'A'..='Z' | '0'..='9' or "-_./?&=+;#%".has(c)
})

// Any other character means the same in either spelling. These few are written plainly, and the
// rest are escaped, which keeps quotes, spaces and dollar signs out of a server's configuration.
pub const written_plainly = ascii_set("~,:@!()*")

// A path can hold these plainly. A server decodes their escapes, so "/a%2Db" may be a link to the
// live page "/a-b".
pub fn needs_no_escape(byte: u8) -> Bool {
  kept_as_written.has(byte) and byte is not '?' | '#' | '%'
}

pub fn has_needless_escape(path: [u8]) -> Bool {
  claim result == any at in 0..path.size {
    escape_at(path, at) is some(byte) and is_significant(byte) and byte is not '?' | '#' | '%'
  }

  for at in 0..path.size {
    if path[at] != '%' { continue }
    high = path.get(at + 1)?.to_digit(16) else continue
    low = path.get(at + 2)?.to_digit(16) else continue
    if needs_no_escape(u8(16 * high + low)) { return true }
  }

  false
}

pub fn respell(text: Str) -> Text? {
  claim (result is not none) == has_whole_escapes(text)
  claim if result is some(spelled) { spelled == respelled(text) }
  claim if result is some(spelled) and not text.has('#') { is_spelled(spelled) }

  bytes = try written_bytes(text)
  var spelled = ""
  for at, (byte, is_escaped) in bytes {
    invariant spelled == spelling_of_all(bytes[..at])

    is_plain = written_plainly.has(byte) or (kept_as_written.has(byte) and not is_escaped)
    if is_plain { spelled.push(byte) } else { spelled.add(escape(byte)) }
  }

  proof respelled_is_spelled(text)
  spelled
}

// Each byte that a text stands for, and whether it's written as an escape such as "%20". Returns
// none if a percent sign doesn't begin an escape, since servers refuse such a request.
pub fn written_bytes(text: [u8]) -> List<(u8, Bool)>? {
  claim (result is not none) == has_whole_escapes(text)
  claim if result is some(bytes) { spelling_of_all(bytes) == respelled(text) }

  var bytes = List<(u8, Bool)>(), at = 0
  while at < text.size {
    invariant 0 <= at <= text.size
    invariant every i in 0..at { text[i] != '%' or escape_at(text, i) is not none }
    invariant spelling_of_all(bytes) + respelled(text[at..]) == respelled(text)

    if text[at] == '%' {
      high = try text.get(at + 1)?.to_digit(16)
      low = try text.get(at + 2)?.to_digit(16)
      bytes.push((u8(16 * high + low), true))
      at += 3
    } else {
      bytes.push((text[at], false))
      at += 1
    }
  }

  bytes
}

pub fn escape(byte: u8) -> Text {
  claim result == escaped(byte)

  var text = "%"
  text.push(hex_digit(byte / 16))
  text.push(hex_digit(byte % 16))
  text
}

fn hex_digit(value: u8) -> Ascii {
  require value < 16
  claim result.to_digit(16) == Int(value) and result is '0'..='9' | 'A'..='F'

  if value < 10 { '0' + value } else { 'A' + (value - 10) }
}

// Spells an address for a person, with "é" in place of "%C3%A9". ASCII and invisible characters
// stay escaped, since they could make two different addresses look the same.
pub fn unescape_letters(encoded: Str) -> Text {
  if not encoded.has('%') { return encoded }
  var bytes = List<u8>()
  written = written_bytes(encoded) else return encoded
  for (byte, is_escaped) in written {
    if is_escaped and byte < 0x80 { bytes.extend(escape(byte)) } else { bytes.push(byte) }
  }

  letters = bytes.utf8() else return encoded
  var shown = ""
  for char in letters.chars {
    if unicode.is_printable(char) and not unicode.is_default_ignorable(char) {
      shown.push_char(char)
    } else {
      for byte in "{char}".bytes { shown.add(escape(byte)) }
    }
  }

  shown
}

// Whether a text is in the one spelling: an escape has capitals, and isn't of a mark such as "~".
pub spec fn is_spelled(text: [u8]) -> Bool {
  every at in 0..text.size { is_spelled_at(text, at) }
}

spec fn is_spelled_at(text: [u8], at: Int) -> Bool {
  require 0 <= at < text.size

  if text[at] != '%' {
    return is_mark(text[at]) or (is_significant(text[at]) and text[at] != '#')
  }

  byte = escape_at(text, at) else return false
  not is_mark(byte) and text[at + 1] is not 'a'..='f' and text[at + 2] is not 'a'..='f'
}

// It has no space, line break, quote, dollar sign or other mark that a server's file gives a
// meaning.
pub spec fn is_harmless(text: [u8]) -> Bool {
  every byte in text {
    ' ' < byte < 0x7f and byte is not '"' | '\'' | '$' | '\\' | '{' | '}' | '#'
  }
}

// Whether a text has each of a character's bytes, plain or escaped in either case. That leaves out
// the characters whose escapes make a different address.
pub spec fn is_way_to_write(text: [u8], character: [u8]) -> Bool {
  byte = character.first() else return text.size == 0
  if is_significant(byte) { return false }
  if escape_at(text, 0) == byte { return is_way_to_write(text[3..], character[1..]) }
  text.first() == byte and is_way_to_write(text[1..], character[1..])
}

pub spec fn has_whole_escapes(text: [u8]) -> Bool {
  every at in 0..text.size { text[at] != '%' or escape_at(text, at) is not none }
}

pub spec fn respelled(text: [u8]) -> [u8] {
  if text.size == 0 { return [] }
  if escape_at(text, 0) is some(byte) { return spelling_of(byte, true) + respelled(text[3..]) }
  spelling_of(text[0], false) + respelled(text[1..])
}

// The byte that the escape at a position stands for, if there's one there.
spec fn escape_at(text: [u8], at: Int) -> u8? {
  if at < 0 or at + 3 > text.size or text[at] != '%' { return none }
  u8(16 * (try text[at + 1].to_digit(16)) + (try text[at + 2].to_digit(16)))
}

spec fn spelling_of(byte: u8, is_escaped: Bool) -> [u8] {
  if is_mark(byte) or (is_significant(byte) and not is_escaped) { [byte] } else { escaped(byte) }
}

spec fn spelling_of_all(bytes: [(u8, Bool)]) -> [u8] {
  bytes.flat_map(it => spelling_of(it.0, it.1))
}

spec fn escaped(byte: u8) -> [u8] { ['%', hex_digit(byte / 16), hex_digit(byte % 16)] }

// These two list their characters again, so that a slip in one of the sets above is caught.
spec fn is_mark(byte: u8) -> Bool { byte is '~' | ',' | ':' | '@' | '!' | '(' | ')' | '*' }

spec fn is_significant(byte: u8) -> Bool {
  byte is 'a'..='z' | 'A'..='Z' | '0'..='9'
    or byte is '-' | '_' | '.' | '/' | '?' | '&' | '=' | '+' | ';' | '#' | '%'
}
