// The words by which a page can be recognized.
import text_search
import ./address { Address }
import ./numbers { Numbers, is_number }
import ./plan { Pages }
import ./titles { WholeTitle, own_parts, whole_titles }

// `title` is from the title's own part. `name` is from the last meaningful part of the address, and
// `path` is from all of it.
pub data Words {
  title: List<Text>,
  name: List<Text>,
  path: List<Text>,
  numbers: Numbers,
  whole_title: WholeTitle,
}

const fillers: List<Text> = ["a", "an", "and", "the", "of", "to", "for", "our", "us", "s"]
const address_fillers: List<Text> = ["index", "default", "id"]
const file_endings: List<Text> = ["html", "htm", "php", "asp", "aspx"]

// Returns the words of each page, in the pages' order.
pub fn words_of(pages: Pages) -> List<Words> {
  titles = pages.map((_, page) => page.title)
  (wholes, parts) = (whole_titles(titles), own_parts(titles))
  List.filled_by(pages.size, at => {
    address = pages.key_at(at)
    (title, name) = (split_words(parts[at]), name_words(address))
    Words {
      title: once_each(title),
      name: once_each(name),
      path: once_each(address_words(address.encoded())),
      numbers: Numbers(split_words(titles[at]), title, name, address_words(address.path())),
      whole_title: wholes[at],
    }
  })
}

fn once_each(words: [Text]) -> List<Text> { Set.of(words).keys() }

// A bare number isn't a name, since two sites seldom number their pages alike. Nor is a path that
// has a query, such as /product.php?id=3, since many pages share it.
fn name_words(address: Address) -> List<Text> {
  if address.has_query() { return [] }
  for segment in reverse address.path().split('/').list() {
    words = address_words(segment)
    if words.is_empty() { continue }
    return if words.all(is_number) { [] } else { words }
  }

  ["home"]
}

// A file's ending is left out only straight after a dot, since a page may be called "php".
fn address_words(encoded: Str) -> List<Text> {
  decoded = encoded.percent_decode() else encoded
  var words = List<Text>()
  for at, piece in decoded.split('.') {
    text = spaced(piece)
    first = text.cut(' ').0
    words.append(
      stems(if at > 0 and file_endings.has(first) { text.trim_prefix(first) } else { text })
    )
  }

  words.filter(word => not address_fillers.has(word))
}

// Each word in lower case, and without its accents or a plural's "s".
fn split_words(text: Str) -> List<Text> { stems(spaced(text)) }

// In lower case and without accents, with a space for each character that isn't in a word.
fn spaced(text: Str) -> Text {
  var plain = ""
  for char in text_search.fold(text).chars {
    plain.push_char(if is_in_word(char) { char } else { ' ' })
  }

  plain
}

fn stems(text: Str) -> List<Text> {
  var words = List<Text>()
  for word in text.words() {
    stem = if word.size > 3 { word.trim_suffix("s") } else { word }
    if not fillers.has(stem) { words.push(stem) }
  }

  words
}

// The gap in the ranges is Unicode's punctuation and symbols.
fn is_in_word(char: Char) -> Bool {
  char is 'a'..='z' | '0'..='9' | '\u{c0}'..='\u{1fff}' | '\u{3040}'..='\u{d7ff}'
}
