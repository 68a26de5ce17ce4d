// The numbers in a page's title and address, and when those of two pages differ.
import ./titles { Sameness }

// Each list is in the order that it's written. A page's `own` numbers are those of its title
// without the site's name, or those of its name if it has no title of its own. Its `years` may be
// from anywhere in its path or its whole title.
pub type Numbers {
  in_whole_title: List<Text>,
  own: List<Text>,
  has_own_title: Bool,
  years: List<Text>,
}

// Takes the words of each part of a page.
pub fn Numbers.new(whole_title: [Text], own_title: [Text], name: [Text], path: [Text]) -> Numbers {
  has_own_title = not own_title.is_empty()
  Numbers {
    in_whole_title: whole_title.filter(is_number),
    own: (if has_own_title { own_title } else { name }).filter(is_number),
    has_own_title,
    years: path.filter(is_year) + whole_title.filter(is_year),
  }
}

// These are README.md's three ways that numbers differ, in its order.
pub fn Numbers.differ_from(self, other: Numbers, titles: Sameness) -> Bool {
  claim if @clash_in_titles(other) { result }

  (@have_numbered_titles(other) and @in_whole_title != other.in_whole_title)
    or (@go_by_their_own(other, titles) and @own != other.own)
    or (@has_year_missing_from(other) and other.has_year_missing_from(self))
}

fn Numbers.have_numbered_titles(self, other: Numbers) -> Bool {
  not @in_whole_title.is_empty() and not other.in_whole_title.is_empty()
}

// Whole titles settle it if they're identical, or both have numbers. But where neither page has a
// title of its own, a number such as the one in "Product | Studio 54" says nothing of either.
fn Numbers.go_by_their_own(self, other: Numbers, titles: Sameness) -> Bool {
  if titles == :identical { return false }
  not @have_numbered_titles(other) or (not @has_own_title and not other.has_own_title)
}

// By itself this makes no difference, since a move often drops a post's date.
fn Numbers.has_year_missing_from(self, other: Numbers) -> Bool {
  @years.any(year => not other.years.has(year))
}

// Whether both whole titles have numbers, and not the same ones in the same order.
pub spec fn Numbers.clash_in_titles(self, other: Numbers) -> Bool {
  @in_whole_title.size > 0
    and other.in_whole_title.size > 0
    and @in_whole_title != other.in_whole_title
}

pub fn is_number(word: Str) -> Bool { word.bytes.all(byte => byte.is_digit()) }

fn is_year(word: Str) -> Bool {
  word.size == 4 and word.parse_digits(10) is some(1900..=2099)
}
