// Tries each learned pattern on both lists, and picks those that make the rules shorter.
import ./address { Address }
import ./learn { Learned, learn }
import ./pattern { Pattern, PatternSet }
import ./plan { Plan }

// What a pattern would do to a listed address that it catches, in the order that they're shown.
pub table Outcome | label: Str {
  offered         | "Could be confirmed"
  dead_end        | "No such new page"
  alive           | "Exists on the new site"
  elsewhere       | "Confirmed elsewhere"
  retired         | "Retired"
  confirmed       | "Confirmed"
}

pub data Catch { from: Address, to: Address, outcome: Outcome }

pub type Verdict = used | saves_nothing | could_loop | switched_off

// `replaces` counts the single rules that the pattern would stand in for, and `holds_back` the new
// ones that it would need, to leave pages alone.
pub data Review {
  key id: Text,
  pattern: Pattern,
  catches: List<Catch>,
  replaces: Int,
  holds_back: Int,
  verdict: Verdict,
}

pub data Selection { reviews: List<Review>, set: PatternSet }

pub fn select(plan: Plan, switched_off: Set<Text>) -> Selection {
  addresses = plan.addresses()
  var reviews = List<Review>(), set = PatternSet()
  for learned in learn(plan) {
    review = review_of(learned, plan, addresses, set, switched_off.has(learned.id))

    // A pattern that catches only the pair that it came from has nothing to show.
    if review.catches.size < 2 { continue }
    if review.verdict == :used { set.add(learned.pattern) }
    reviews.push(review)
  }

  Selection { reviews, set }
}

pub fn Review.count(self, outcome: Outcome) -> Int { @catches.count(it => it.outcome == outcome) }

fn review_of(
  learned: Learned,
  plan: Plan,
  addresses: [Address],
  earlier: PatternSet,
  is_off: Bool,
) -> Review {
  claim if result.verdict == :used { earlier.can_take(learned.pattern) and not is_off }

  catches = addresses.filter_map(from => {
    to = try learned.pattern.apply(from)
    Catch { from, to, outcome: outcome_of(plan, from, to) }
  })

  reached = catches.filter(it => earlier.apply(it.from) is none)
  replaces = reached.count(it => it.outcome == :confirmed and not it.from.has_query())
  holds_back = reached.count(it => it.outcome is not :confirmed | :elsewhere)
  verdict = verdict_for(is_off, earlier.can_take(learned.pattern), replaces > holds_back + 1)
  Review { id: learned.id, pattern: learned.pattern, catches, replaces, holds_back, verdict }
}

table verdict_for(is_off: Bool, is_safe: Bool, is_shorter: Bool) -> Verdict {
  true | _     | _     => :switched_off
  _    | false | _     => :could_loop
  _    | _     | false => :saves_nothing
  _    | _     | _     => :used
}

fn outcome_of(plan: Plan, from: Address, to: Address) -> Outcome {
  match plan.status(from) {
    :unchanged => :alive
    :retired => :retired
    :forwarded => if plan.partner(from) == to { :confirmed } else { :elsewhere }
    :unmatched => if plan.new_pages.has(to) { :offered } else { :dead_end }
  }
}
