// Measures how alike an old page and a new one are, by the words that they share.
import ./address { Address }
import ./numbers { Numbers }
import ./plan { Pages }
import ./titles { Sameness, TitleIndex, WholeTitle }
import ./words { Words, words_of }

pub type Percent = Int where 0 <= it <= 100

// `title` is none unless both pages have a title of their own. `has_identical_title` goes by the
// whole of it, and holds of a stock title too.
pub data Likeness {
  to: Address,
  score: Percent,
  title: Percent?,
  name: Percent,
  numbers_differ: Bool,
  has_identical_title: Bool,
}

// However alike they look, "Report 2019" isn't "Report 2020".
pub fn discounted(score: Int, numbers_differ: Bool) -> Int {
  if numbers_differ { score * 7 / 10 } else { score }
}

// Orders the candidates by their scores. An identical title wins a tie, even a stock one.
fn rank(score: Int, titles: Sameness) -> Int {
  2 * score + if titles == :different { 0 } else { 1 }
}

const kept_per_page = 4

// All that depends only on the two lists, so that it isn't worked out again after each decision.
pub type Matcher {
  old_profiles: Map<Address, Profile>,
  new_profiles: Map<Address, Profile>,
  pub readonly closest: Map<Address, List<Likeness>>,
}
  // What's kept in `closest` is what comparing the two pages gives.
  claim every from, found in @closest {
    @old_profiles.get(from) is some(page)
      and every it in found { is_measured(it, page, @new_profiles) }
  }

// A word is known by its position in the vocabulary. The fewer pages have it, the more it weighs.
type Term { word: Size, weight: F64 }

type Profile {
  whole_title: WholeTitle,
  title: List<Term>,
  name: List<Term>,
  path: List<Term>,
  numbers: Numbers,
}

pub fn Matcher.new(old_pages: Pages, new_pages: Pages) -> Matcher {
  claim every address, _ in result.new_profiles { new_pages.has(address) }

  (old_words, new_words) = (words_of(old_pages), words_of(new_pages))
  vocabulary = weigh(old_words + new_words)
  old_profiles = profiles(old_pages, old_words, vocabulary)
  new_profiles = profiles(new_pages, new_words, vocabulary)
  index = Index(new_profiles.values(), vocabulary.size)
  var closest = Map<Address, List<Likeness>>()
  for address, profile in old_profiles {
    closest[address] = closest_to(profile, new_profiles, index)
  }

  Matcher { old_profiles, new_profiles, closest }
}

// Returns none unless `from` is an old page and `to` is a new one.
pub fn Matcher.compare(self, from: Address, to: Address) -> Likeness? {
  claim if result is some(likeness) and @titles_clash(from, to) { likeness.numbers_differ }

  compare(try @old_profiles.get(from), try @new_profiles.get(to), to)
}

// Whether two pages' titles both have numbers, and not the same ones.
pub spec fn Matcher.titles_clash(self, from: Address, to: Address) -> Bool {
  @old_profiles.get(from) is some(old_page)
    and @new_profiles.get(to) is some(new_page)
    and old_page.numbers.clash_in_titles(new_page.numbers)
}

spec fn is_measured(likeness: Likeness, page: Profile, others: Map<Address, Profile>) -> Bool {
  others.get(likeness.to) is some(other) and likeness == compare(page, other, likeness.to)
}

fn weigh(pages: [Words]) -> Map<Text, F64> {
  var uses = Map<Text, Int>()
  for page in pages {
    for word in Set.of(page.title + page.path + page.name) { uses.increment(word) }
  }

  Map.of_pairs(uses.map((word, count) => (word, (1.0 + F64(pages.size) / F64(count)).ln())))
}

fn profiles(pages: Pages, words: [Words], vocabulary: Map<Text, F64>) -> Map<Address, Profile> {
  var found = Map<Address, Profile>()
  for at, page in words {
    found[pages.key_at(at)] = Profile {
      whole_title: page.whole_title,
      title: terms(page.title, vocabulary),
      name: terms(page.name, vocabulary),
      path: terms(page.path, vocabulary),
      numbers: page.numbers,
    }
  }

  found
}

fn terms(words: [Text], vocabulary: Map<Text, F64>) -> List<Term> {
  words.map(text => {
    word = vocabulary.position(text) else panic("every word has been weighed")
    Term { word, weight: vocabulary.value_at(word) }
  })
}

// For one part of the new pages, such as their titles: which pages have each word there, and what
// all of each page's words there weigh.
type PartIndex { pages_by_word: List<List<Size>>, weights: List<F64> }

type Index { whole_title: TitleIndex, title: PartIndex, name: PartIndex, path: PartIndex }

fn Index.new(pages: [Profile], word_count: Size) -> Index {
  Index {
    whole_title: TitleIndex(pages.map(page => page.whole_title)),
    title: PartIndex(pages.map(page => page.title), word_count),
    name: PartIndex(pages.map(page => page.name), word_count),
    path: PartIndex(pages.map(page => page.path), word_count),
  }
}

fn PartIndex.new(pages: [List<Term>], word_count: Size) -> PartIndex {
  var pages_by_word = List.filled(word_count, List<Size>())
  for at, page in pages {
    for term in page { pages_by_word[term.word].push(at) }
  }

  PartIndex { pages_by_word, weights: pages.map(page => weight_of(page)) }
}

// The `overlap` of these words with each new page's, which is far quicker than one at a time.
fn PartIndex.overlaps(self, words: [Term]) -> List<Percent> {
  var shared = List.filled(@weights.size, 0.0)
  for term in words {
    for at in @pages_by_word[term.word] { shared[at] += term.weight }
  }

  weight = weight_of(words)
  List.filled_by(shared.size, at => percent_shared(shared[at], weight + @weights[at]))
}

// Every new page is scored, since a match is strong only if none of them is a close rival. For
// speed, this goes by the index. The tests check it against `compare`, which does without one.
fn closest_to(page: Profile, others: Map<Address, Profile>, index: Index) -> List<Likeness> {
  claim every it in result { is_measured(it, page, others) }

  whole_titles = index.whole_title.sameness_to_each(page.whole_title)
  titles = index.title.overlaps(page.title)
  names = index.name.overlaps(page.name)
  paths = index.path.overlaps(page.path)
  var best = List<(Int, Size)>(), to_beat = 0
  for at in 0..others.size {
    sameness = whole_titles[at]
    is_identical = sameness == :identical
    has_titles = is_identical or (not page.title.is_empty() and index.title.weights[at] > 0.0)
    alike = score_of(has_titles, if is_identical { 100 } else { titles[at] }, names[at], paths[at])
    if rank(alike, sameness) <= to_beat { continue }
    numbers_differ = page.numbers.differ_from(others.value_at(at).numbers, sameness)
    ranked = rank(discounted(alike, numbers_differ), sameness)
    if ranked <= to_beat { continue }
    best.insert(best.count(it => it.0 >= ranked), (ranked, at))
    best.truncate(kept_per_page)
    if best.size == kept_per_page { to_beat = best[kept_per_page - 1].0 }
  }

  best.map(((_, at)) => compare(page, others.value_at(at), others.key_at(at)))
}

fn compare(old_page: Profile, new_page: Profile, to: Address) -> Likeness {
  sameness = old_page.whole_title.sameness(new_page.whole_title)
  is_identical = sameness == :identical
  has_titles = is_identical or (not old_page.title.is_empty() and not new_page.title.is_empty())
  title: Percent = if is_identical { 100 } else { overlap(old_page.title, new_page.title) }
  name = overlap(old_page.name, new_page.name)
  Likeness {
    to,
    score: score_of(has_titles, title, name, overlap(old_page.path, new_page.path)),
    title: if has_titles { title } else { none },
    name,
    numbers_differ: old_page.numbers.differ_from(new_page.numbers, sameness),
    has_identical_title: sameness != :different,
  }
}

// The same title goes a long way by itself, since a page often keeps that when it's moved.
fn score_of(has_titles: Bool, title: Percent, name: Percent, path: Percent) -> Percent {
  if not has_titles { return (60 * name + 40 * path) / 100 }
  max(85 * title, 60 * title + 40 * name) / 100
}

// The percentage of the two lists' weight that's in words which both have.
fn overlap(first: [Term], second: [Term]) -> Percent {
  var shared = 0.0
  for term in first {
    if second.any(other => other.word == term.word) { shared += term.weight }
  }

  percent_shared(shared, weight_of(first) + weight_of(second))
}

fn weight_of(words: [Term]) -> F64 { words.sum(term => term.weight) }

fn percent_shared(shared: F64, total: F64) -> Percent {
  if shared == 0.0 { return 0 }
  (200.0 * shared / total).round().to_int_clamped(0, 100)
}
