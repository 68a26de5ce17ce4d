// Suggests partners for an old page, and decides when a suggestion is strong.
import ./address { Address }
import ./likeness { Likeness, Matcher, discounted }
import ./pattern { Pattern }
import ./plan { Choice, Plan }
import ./review { Review }

// `pattern` is a learned pattern that leads to the same page.
pub type Suggestion {
  pub readonly to: Address,
  pub readonly score: Int,
  pub readonly likeness: Likeness,
  pub readonly pattern: Pattern?,
}
  // No pattern can make a strong match of pages that are less than half alike, or differ in a
  // number.
  claim if @score >= 75 { @likeness.score >= 50 and not @likeness.numbers_differ }
  // Only a difference in a number counts against the words.
  claim @score >= if @likeness.numbers_differ { @likeness.score * 7 / 10 } else { @likeness.score }

const least_shown = 20
const least_strong = 75
const least_lead = 15

// A pattern is evidence only once two confirmed pairs agree with it.
pub fn trusted_patterns(reviews: [Review]) -> List<Pattern> {
  trusted =
    reviews.filter(it => it.verdict != :switched_off and it.count_as_learned(:confirmed) >= 2)
  trusted.map(it => it.pattern)
}

// Returns the likeliest first.
pub fn suggestions(matcher: Matcher, patterns: [Pattern], from: Address) -> List<Suggestion> {
  claim every i in 1..result.size { result[i - 1].score >= result[i].score }
  claim every it in result { matcher.compare(from, it.to) == it.likeness }

  // An identical title wins a tie.
  claim every i in 1..result.size {
    if result[i - 1].score == result[i].score and result[i].likeness.has_identical_title {
      result[i - 1].likeness.has_identical_title
    }
  }

  // No page is its own rival.
  claim result.all_distinct(it => it.to)

  // None of the closest pages is left out, unless it's too unlike to be a match or a rival.
  claim if matcher.closest.get(from) is some(closest) {
    every likeness in closest {
      likeness.score < 30 or any it in result { it.to == likeness.to }
    }
  }

  var found = candidates(matcher, patterns, from)
  found.retain(it => it.score >= least_shown)
  found.sort_by(it => (-it.score, not it.likeness.has_identical_title))
  found
}

// The pages that the patterns lead to, and then the closest by their words.
fn candidates(matcher: Matcher, patterns: [Pattern], from: Address) -> List<Suggestion> {
  claim every it in result { matcher.compare(from, it.to) == it.likeness }
  claim result.all_distinct(it => it.to)
  claim if matcher.closest.get(from) is some(closest) {
    every likeness in closest {
      any it in result { it.to == likeness.to and it.likeness == likeness }
    }
  }

  var found = List<Suggestion>()
  for pattern in patterns {
    invariant found.all_distinct(it => it.to)

    if not pattern.fits(from) { continue }
    to = pattern.apply(from) else continue
    likeness = matcher.compare(from, to) else continue
    if not found.any(it => it.to == to) { found.push(suggestion(likeness, pattern)) }
  }

  if matcher.closest.get(from) is some(closest) {
    prove every likeness in closest { matcher.compare(from, likeness.to) == likeness }
    for likeness in closest {
      invariant found.all_distinct(it => it.to)

      if not found.any(it => it.to == likeness.to) { found.push(suggestion(likeness, none)) }
    }
  }

  found
}

fn suggestion(likeness: Likeness, take pattern: Pattern?) -> Suggestion {
  score = match pattern {
    some(it) if it.keeps_name() => (likeness.score + 100) / 2
    // That its neighbors all went to one page says little about this one.
    some(_) => max(likeness.score, 45)
    none => likeness.score
  }

  Suggestion {
    to: likeness.to,
    score: discounted(score, likeness.numbers_differ),
    likeness,
    pattern,
  }
}

// Whether the first suggestion is strong. Any other is weak.
pub fn is_strong(found: [Suggestion]) -> Bool {
  claim result
    == (found.size > 0
      and found[0].score >= 75
      and every i in 1..found.size { found[0].score - found[i].score >= 15 })

  best = found.first() else return false
  best.score >= least_strong and found[1..].all(rival => rival.score <= best.score - least_lead)
}

// The unmatched pages that have a strong match, which are offered in bulk.
pub fn strong_matches(plan: Plan, matcher: Matcher, patterns: [Pattern]) -> Map<Address, Address> {
  claim every from, to in result {
    found = suggestions(matcher, patterns, from)
    plan.choice_for(from) is none and is_strong(found) and found[0].to == to
  }

  // Every strong match is offered, unless a section has decided its page.
  claim every from: Address {
    result.get(from)
      == if plan.innermost(from) is none {
        strong_partner(plan, matcher, patterns, from)
      } else {
        none
      }
  }

  var matches = Map<Address, Address>()
  for from, _ in plan.old_pages {
    if plan.innermost(from) is not none { continue }
    if strong_partner(plan, matcher, patterns, from) is some(to) { matches[from] = to }
  }

  matches
}

// What a button that confirms in bulk does. It judges each match afresh, so that no caller can pass
// off a weak one.
pub fn confirm_strong(
  edit choices: Map<Address, Choice>,
  addresses: [Address],
  plan: Plan,
  matcher: Matcher,
  patterns: [Pattern],
) {
  // Each of these pages that has a strong match is confirmed to it, and no other page is touched.
  claim every from: Address {
    if addresses.has(from) and strong_partner(plan, matcher, patterns, from) is some(to) {
      choices.get(from) == Choice.forward(to)
    } else {
      choices.get(from) == (old choices).get(from)
    }
  }

  for from in addresses {
    if strong_partner(plan, matcher, patterns, from) is some(to) { choices[from] = :forward(to) }
  }
}

// The pages in a pattern's preview whose strong match is the page that the pattern leads to.
pub fn strong_catches(review: Review, matches: Map<Address, Address>) -> List<Address> {
  claim every from: Address {
    result.has(from) == any it in review.catches { it.from == from and matches.get(from) == it.to }
  }

  review.catches.filter(it => matches.get(it.from) == it.to).map(it => it.from)
}

pub fn strong_partner(
  plan: Plan,
  matcher: Matcher,
  patterns: [Pattern],
  from: Address,
) -> Address? {
  // An old page has one just if it's gone, has no decision of its own, and its first suggestion is
  // strong.
  claim if plan.old_pages.has(from)
      and not plan.new_pages.has(from)
      and not plan.choices.has(from) {
    found = suggestions(matcher, patterns, from)
    if is_strong(found) { result == found[0].to } else { result is none }
  } else {
    result is none
  }

  // It's never a page whose title has other numbers than this one's.
  claim if result is some(to) { not matcher.titles_clash(from, to) }

  if not plan.is_open(from) { return none }
  found = suggestions(matcher, patterns, from)
  if is_strong(found) { found[0].to } else { none }
}
