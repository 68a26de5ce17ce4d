// Writes a rule as a regular expression, of the kind that both Apache and nginx read.
//
// It's matched against the request as the browser sent it. A server's own idea of the path changes
// as it works, as from "/" to "/index.html", and a rule that went by that could loop.
import ./address { tracking_names, tracking_prefix }
import ./pattern { Pattern, Slot, Wildcard, fixed_texts_are_harmless }
import ./rules { Rule }
import ./spelling {
  escape, is_harmless, kept_as_written, needs_no_escape, written_bytes, written_plainly,
}

part proofs/expression

// Matches one tracking parameter, with or without a value.
const tag = "(?:{tracking_prefix}[^&]*|(?:{tracking_names.join("|")})(?:=[^&]*)?)"

// Follows a path that has no final slash, to match it with or without one.
const optional_slash = "/*"

// `end` matches what follows the address in the text that the server tests.
pub fn expression(rule: Rule, end: Str) -> Text {
  claim if stays_in_quotes(end) { stays_in_quotes(result) }

  any_query = `(?:\?|` + end + ")"
  match rule {
    :forward(from, _, forms) | :keep(from, forms) => {
      rest = if from.has_query() { query_expression(from.query) + end } else { any_query }
      if forms == :both and from.twin() is some(twin) {
        stem = if from.has_final_slash() { twin.path() } else { from.path() }
        path_expression(stem) + optional_slash + rest
      } else {
        path_expression(from.path()) + rest
      }
    }
    :pattern(pattern) => pattern_expression(pattern, any_query)
    :section(section, _) => path_expression(section.path.path()) + "(?:[/?]|" + end + ")"
  }
}

// Where a rule leads, or none if it leaves its address alone. A server refers to a captured part
// by `sign` and a number, so that sign is escaped wherever else it comes.
pub fn target(rule: Rule, sign: Str) -> Text? {
  claim (result is none) == (rule is :keep(_, _) | :section(_, none))

  // No address can close the quotes around it, or start a line of its own.
  claim if result is some(text) and sign is "$" | "%" { stays_in_quotes(text) }

  // nginx has no way to escape a dollar sign, so the only ones are those that copy a name.
  claim if sign == "$" and rule is :forward(_, to, _) | :section(_, some(to)) {
    result == to.encoded()
  }

  claim if sign == "$" and result is some(text) { has_only_references(text) }

  proof {
    if rule is :pattern(pattern) { fixed_texts_are_harmless(pattern) }
  }

  match rule {
    :keep(_, _) | :section(_, none) => none
    :forward(_, to, _) | :section(_, some(to)) => without_references(to.encoded(), sign)
    :pattern(pattern) => {
      pieces = pattern.to.map(piece => match piece {
        :fixed(text) => without_references(text, sign)
        :copied(position) => match pattern.from[position] {
          :fixed(text) => without_references(text, sign)
          :wild(_) => "/{sign}{pattern.from[..=position].count(slot => slot is :wild(_))}"
        }
      })

      proof joined_has_only_references(pieces)
      pieces.join("")
    }
  }
}

fn without_references(text: Str, sign: Str) -> Text {
  claim if is_harmless(text) and sign == "$" { result == text }
  claim if is_harmless(text) and sign is "$" | "%" { stays_in_quotes(result) }

  text.replace(sign, `\` + sign)
}

// In a path, several slashes in a row count as one.
fn path_expression(path: Str) -> Text {
  claim stays_in_quotes(result)

  exact = literal(path)
  exact.replace("/", "/+")
}

// Matches just these parameters, in this order, with any tags before, between and after them.
fn query_expression(query: Str) -> Text {
  claim stays_in_quotes(result)

  parameters = query.split('&').map(parameter => "{literal(parameter)}(?:&{tag})*")
  "\\?(?:{tag}&)*{parameters.join("&")}"
}

fn pattern_expression(pattern: Pattern, rest: Str) -> Text {
  claim if stays_in_quotes(rest) { stays_in_quotes(result) }

  if not pattern.catches_both_forms() {
    return shape_expression(pattern.from, captures: true) + rest
  }

  other_form = pattern.other_form else panic("a pattern that catches both forms has another")
  stem = pattern.from.first_items(other_form.size)
  both_forms = shape_expression(stem, captures: true) + optional_slash + rest
  if not pattern.may_make(other_form) { return both_forms }

  // It passes over its own results.
  "(?!{shape_expression(pattern.results, captures: false)}{rest}){both_forms}"
}

fn shape_expression(shape: [Slot], captures: Bool) -> Text {
  claim stays_in_quotes(result)

  slots = shape.map(slot => match slot {
    :fixed(text) => path_expression(text)
    :wild(wildcard) => path_expression("/") + wildcard_expression(wildcard, captures)
  })

  slots.join("")
}

fn wildcard_expression(wildcard: Wildcard, captures: Bool) -> Text {
  claim stays_in_quotes(result)

  name = if captures { "({characters(wildcard)}+)" } else { "{characters(wildcard)}+" }
  if wildcard == :escaped_name { no_needless_escape + name } else { name }
}

table characters(wildcard: Wildcard) -> Str {
  :number       => `\d`
  :name         => `[\w-]`
  :escaped_name => escaped_name_characters
}

const ascii = List.filled_by(0x80, code => u8(code))

// The wildcard takes the characters that an address escapes, but a request may spell them plainly.
// It refuses the punctuation that an address writes plainly, and any escape that isn't needed.
const escaped_name_characters: Text = {
  refused = ascii
    .filter(byte => kept_as_written.has(byte) or written_plainly.has(byte))
    .map(byte => "{Char(byte)}")
    .filter(char => not Wildcard.escaped_name.accepts("/{char}"))
  "[^{refused.join("")}]"
}

const no_needless_escape: Text = {
  never_escaped = ascii.filter(byte => written_plainly.has(byte) or needs_no_escape(byte))
  "(?![^/.?]*{any_escape_of(never_escaped)})"
}

// Escapes that begin alike share a choice, as in "%2[1A]".
fn any_escape_of(bytes: [u8]) -> Text {
  var last_digits = Map<Text, Text>()
  for escaped in bytes.map(escape) {
    last_digits.get_or_insert(escaped[..2], "").add(escaped[2..])
  }

  "(?i:{last_digits.map((start, digits) => "{start}[{digits}]").join("|")})"
}

// Matches a text however it's spelled, so "~" also matches "%7e", and "%C3%A9" also matches "é".
fn literal(encoded: Str) -> Text {
  claim stays_in_quotes(result)

  bytes = written_bytes(encoded) else panic("an address has only whole escapes")
  var written = "", character = List<u8>()
  for index, (byte, is_escaped) in bytes {
    if not kept_as_written.has(byte) {
      // A character's bytes share a group, since both servers limit how long a rule may be.
      character.push(byte)
      goes_on = character.utf8() is none and bytes.get(index + 1) is some((0x80..=0xbf, _))
      if not goes_on { written.add(plain_or_escaped(replace(edit character, []))) }
    } else if is_escaped {
      written.add("(?i:{escape(byte)})")
    } else {
      written.add(if byte is '.' | '?' | '+' { "\\{Char(byte)}" } else { "{Char(byte)}" })
    }
  }

  written
}

fn plain_or_escaped(character: [u8]) -> Text {
  claim stays_in_quotes(result)

  var escaped = ""
  for byte in character { escaped.add(escape(byte)) }
  "(?i:{escaped.lower_ascii().replace("%", `\x`)}|{escaped})"
}

// It has no double quote, space or line break.
pub spec fn stays_in_quotes(text: [u8]) -> Bool {
  every byte in text { ' ' < byte < 0x7f and byte != '"' }
}

// Each dollar sign is followed by a digit, so none of them names a variable.
pub spec fn has_only_references(text: [u8]) -> Bool {
  every at, byte in text { byte != '$' or text.get(at + 1) is some('0'..='9') }
}
