// Measures how alike an old page and a new one are, by the words that they share.
import ./address { Address }
import ./plan { Pages }
import ./words { Words, is_number, words_of }

pub type Percent = Int where 0 <= it <= 100

// `title` is none unless both pages have a title of their own.
pub data Likeness {
  to: Address,
  score: Percent,
  title: Percent?,
  name: Percent,
  numbers_differ: Bool,
}

const kept_per_page = 4

// An old page is compared with about this many new ones, which share its rarest words. That keeps
// the work in proportion to the length of the lists.
const compared_per_page = 40

// All that depends only on the two lists, so that it isn't worked out again after each decision.
pub type Matcher {
  old_profiles: Map<Address, Profile>,
  new_profiles: Map<Address, Profile>,
  pub readonly closest: Map<Address, List<Likeness>>,
}
  // What's kept in `closest` is what comparing the two pages gives.
  claim every from, found in @closest {
    @old_profiles.get(from) is some(page)
      and every it in found { is_measured(it, page, @new_profiles) }
  }

// A word is known by its position in the vocabulary. The fewer pages have it, the more it weighs.
type Term { word: Size, weight: F64 }

type Profile { title: List<Term>, name: List<Term>, path: List<Term>, numbers: List<Text> }

pub fn Matcher.new(old_pages: Pages, new_pages: Pages) -> Matcher {
  claim every address, _ in result.new_profiles { new_pages.has(address) }

  (old_words, new_words) = (words_of(old_pages), words_of(new_pages))
  vocabulary = weigh(old_words + new_words)
  old_profiles = profiles(old_pages, old_words, vocabulary)
  new_profiles = profiles(new_pages, new_words, vocabulary)
  pages_by_word = index_by_word(new_profiles, vocabulary.size)
  var closest = Map<Address, List<Likeness>>()
  for address, profile in old_profiles {
    closest[address] = closest_to(profile, new_profiles, pages_by_word)
  }

  Matcher { old_profiles, new_profiles, closest }
}

// Returns none unless `from` is an old page and `to` is a new one.
pub fn Matcher.compare(self, from: Address, to: Address) -> Likeness? {
  compare(try @old_profiles.get(from), try @new_profiles.get(to), to)
}

spec fn is_measured(likeness: Likeness, page: Profile, others: Map<Address, Profile>) -> Bool {
  others.get(likeness.to) is some(other) and likeness == compare(page, other, likeness.to)
}

fn weigh(pages: [Words]) -> Map<Text, F64> {
  var uses = Map<Text, Int>()
  for page in pages {
    for word in Set.of(page.title + page.path + page.name) { uses.increment(word) }
  }

  Map.of_pairs(uses.map((word, count) => (word, (1.0 + F64(pages.size) / F64(count)).ln())))
}

fn profiles(pages: Pages, words: [Words], vocabulary: Map<Text, F64>) -> Map<Address, Profile> {
  var found = Map<Address, Profile>()
  for at, page in words {
    found[pages.key_at(at)] = Profile {
      title: terms(page.title, vocabulary),
      name: terms(page.name, vocabulary),
      path: terms(page.path, vocabulary),
      numbers: (if page.title.is_empty() { page.name } else { page.title }).filter(is_number)
        .sorted(),
    }
  }

  found
}

fn terms(words: [Text], vocabulary: Map<Text, F64>) -> List<Term> {
  words.map(text => {
    word = vocabulary.position(text) else panic("every word has been weighed")
    Term { word, weight: vocabulary.value_at(word) }
  })
}

fn Profile.terms(self) -> List<Term> { @title + @name + @path }

fn index_by_word(pages: Map<Address, Profile>, word_count: Size) -> List<List<Size>> {
  var index = List.filled(word_count, List<Size>())
  for at in 0..pages.size {
    for term in pages.value_at(at).terms() {
      if index[term.word].last() != at { index[term.word].push(at) }
    }
  }

  index
}

fn closest_to(
  page: Profile,
  others: Map<Address, Profile>,
  by_word: [List<Size>],
) -> List<Likeness> {
  claim every it in result { is_measured(it, page, others) }

  var positions = Set<Size>()
  for term in page.terms().sorted_by(it => by_word[it.word].size) {
    if positions.size >= compared_per_page { break }
    positions.extend(by_word[term.word].first_items(compared_per_page))
  }

  var found = positions.map(at => compare(page, others.value_at(at), others.key_at(at)))
  found.sort_by(it => -it.score)
  found.truncate(kept_per_page)
  found
}

// The same title goes a long way by itself, since a page often keeps that when it's moved.
fn compare(old_page: Profile, new_page: Profile, to: Address) -> Likeness {
  name = overlap(old_page.name, new_page.name)
  numbers_differ = old_page.numbers != new_page.numbers
  if old_page.title.is_empty() or new_page.title.is_empty() {
    score = (60 * name + 40 * overlap(old_page.path, new_page.path)) / 100
    return Likeness { to, score, title: none, name, numbers_differ }
  }

  title = overlap(old_page.title, new_page.title)
  Likeness { to, score: max(85 * title, 60 * title + 40 * name) / 100, title, name, numbers_differ }
}

// The percentage of the two lists' weight that's in words which both have.
fn overlap(first: [Term], second: [Term]) -> Percent {
  var shared = 0.0
  for term in first {
    if second.any(other => other.word == term.word) { shared += term.weight }
  }

  if shared == 0.0 { return 0 }
  total = first.sum(term => term.weight) + second.sum(term => term.weight)
  (200.0 * shared / total).round().to_int_clamped(0, 100)
}
