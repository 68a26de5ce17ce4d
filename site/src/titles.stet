// A title is used in two ways. The whole of it may be identical to another, letter for letter. Its
// own part, which lacks the site's name, gives the words that are compared.

// A stock title, such as "Product details", is on too many of its list's pages to identify one.
pub type WholeTitle { text: Text, is_stock: Bool }

// Titles that are `identical` match, whichever part of them each list took for the site's name. If
// that title is a stock one on either list, it only wins a tie. Empty titles are `different`.
pub type Sameness = different | identical_but_stock | identical

const max_title_uses = 3
const title_separators: List<Text> = [" - ", " – ", " — ", " · ", " :: ", " » "]

pub fn whole_titles(titles: [Text]) -> List<WholeTitle> {
  is_stock = are_overused(titles)
  List.filled_by(titles.size, at => WholeTitle { text: titles[at], is_stock: is_stock[at] })
}

// Takes the site's name out of titles such as "Spades | Fernhill". What's left may be overused even
// if the whole title isn't a stock one, and then the page has no title of its own.
pub fn own_parts(titles: [Text]) -> List<Text> {
  piece_uses = count_each(titles.flat_map(title => title_pieces(title)))
  is_common_at = max(2, titles.size.ceil_div(3))
  parts = titles.map(title => {
    pieces = title_pieces(title)
    pieces.filter(piece => pieces.size == 1 or piece_uses[piece] < is_common_at).join(" ")
  })

  is_overused = are_overused(parts)
  List.filled_by(parts.size, at => if is_overused[at] { "" } else { parts[at] })
}

pub fn WholeTitle.sameness(self, other: WholeTitle) -> Sameness {
  if @text.is_empty() or @text != other.text { return :different }
  if @is_stock or other.is_stock { :identical_but_stock } else { :identical }
}

// Which of one list's pages have each title.
pub type TitleIndex { titles: List<WholeTitle>, pages_by_text: Map<Text, List<Size>> }

pub fn TitleIndex.new(take titles: List<WholeTitle>) -> TitleIndex {
  var pages_by_text = Map<Text, List<Size>>()
  for at, title in titles {
    if not title.text.is_empty() { pages_by_text.get_or_insert(title.text, []).push(at) }
  }

  TitleIndex { titles, pages_by_text }
}

// The `sameness` of a title to each page's, which is far quicker than one at a time.
pub fn TitleIndex.sameness_to_each(self, title: WholeTitle) -> List<Sameness> {
  var found = List.filled(@titles.size, Sameness.different)
  pages = @pages_by_text.get(title.text) else return found
  sameness = title.sameness(@titles[pages[0]])
  for at in pages { found[at] = sameness }
  found
}

// For each of a list's pages, whether too many of them have that same text.
fn are_overused(texts: [Text]) -> List<Bool> {
  uses = count_each(texts)
  texts.map(text => uses[text] > max_title_uses)
}

fn title_pieces(title: Str) -> List<Text> {
  var text = Text(title)
  for separator in title_separators { text = text.replace(separator, "|") }
  text.split('|').map(piece => Text(piece.trim()))
}

fn count_each(texts: [Text]) -> Map<Text, Int> {
  var counts = Map<Text, Int>()
  for text in texts { counts.increment(text) }
  counts
}
