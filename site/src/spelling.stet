// A character in an address may be plain or escaped, as in "~" and "%7e". This picks one for each.

// A server may read these differently when they're escaped, so they keep the spelling they came in.
pub const kept_as_written = ascii_set_where(c => {
  c is 'a'..='z' | 'A'..='Z' | '0'..='9' or "-_./?&=+;#%".has(c)
})

// Any other character means the same in either spelling. These few are written plainly, and the
// rest are escaped, which keeps quotes, spaces and dollar signs out of a server's configuration.
pub const written_plainly = ascii_set("~,:@!()*")

pub fn respell(text: Str) -> Text? {
  var spelled = ""
  for (byte, is_escaped) in try written_bytes(text) {
    is_plain = written_plainly.has(byte) or (kept_as_written.has(byte) and not is_escaped)
    if is_plain { spelled.push_char(Char(byte)) } else { spelled.add(escape(byte)) }
  }

  spelled
}

// Each byte that a text stands for, and whether it's written as an escape such as "%20". Returns
// none if a percent sign doesn't begin an escape, since servers refuse such a request.
pub fn written_bytes(text: Str) -> List<(u8, Bool)>? {
  var bytes = List<(u8, Bool)>(), at = 0
  while at < text.size {
    if text[at] == '%' {
      digits = try text.slice(at + 1, at + 3)
      bytes.push((try u8.of(try digits.parse_digits(16)), true))
      at += 3
    } else {
      bytes.push((text[at], false))
      at += 1
    }
  }

  bytes
}

pub fn escape(byte: u8) -> Text { "%{byte.hex(2).upper_ascii()}" }

// Spells an address for a person, with "é" in place of "%C3%A9". Escapes of ASCII stay, so that
// two different addresses never look the same.
pub fn unescape_letters(encoded: Str) -> Text {
  if not encoded.has('%') { return encoded }
  var bytes = List<u8>()
  written = written_bytes(encoded) else return encoded
  for (byte, is_escaped) in written {
    if is_escaped and byte < 0x80 { bytes.extend(escape(byte)) } else { bytes.push(byte) }
  }

  bytes.utf8() else encoded
}
