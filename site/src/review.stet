// Tries each learned pattern on both lists, and picks those that make the rules shorter.
import ./address { Address }
import ./condense { condense, exception_count, goes_wrong, needs_exception }
import ./learn { Learned, learn }
import ./pattern { Pattern, PatternSet, Slot }
import ./plan { Choice, Plan }
import ./switches { Position, Switches }
import ./twins { shares_twins_rule }

part proofs/review

// What a pattern would do to a listed address that it catches, in the order that they're shown.
pub table Outcome | label: Str {
  offered         | "Could be confirmed"
  dead_end        | "No such new page"
  alive           | "Exists on the new site"
  elsewhere       | "Confirmed elsewhere"
  retired         | "Retired"
  by_section      | "Decided by its section"
  confirmed       | "Confirmed"
}

// What a pattern would do about the rule for one page.
type Effect = replaces_it | needs_one | no_change

// A listed page whose need for a rule a pattern may change, and where the plan sends it.
pub data Stake { page: Address, wanted: Address? }

pub data Catch { from: Address, to: Address, outcome: Outcome }

// A site-wide pattern is `waiting` until the editor switches it on or off.
pub type Verdict = used | saves_nothing | could_loop | switched_off | waiting

// `replaces` counts the single rules that the pattern would stand in for, and `holds_back` the new
// ones that it would need, to leave pages alone.
pub data Review {
  key id: Text,
  pattern: Pattern,
  catches: List<Catch>,
  stakes: List<Stake>,
  replaces: Int,
  holds_back: Int,
  verdict: Verdict,
}

pub data Selection { reviews: List<Review>, set: PatternSet }

pub fn select(plan: Plan, switches: Switches) -> Selection {
  claim every review in result.reviews { is_preview_of(review.catches, review.pattern, plan) }

  // Every learned pattern that catches two listed pages is previewed.
  claim every learned in learn(plan) { is_previewed_if_shared(learned, result.reviews, plan) }

  // The rules get just the patterns that are shown as used, and none that's switched off.
  claim has_just_the_used(result.set, result.reviews)

  claim every review in result.reviews {
    (review.verdict == :switched_off) == (switches.position(review.id) == :off)
  }

  // A pattern waits just if it's site-wide and hasn't been switched either way.
  claim every review in result.reviews {
    (review.verdict == :waiting)
      == (review.pattern.is_site_wide() and switches.position(review.id) == :untouched)
  }

  // Each pattern that's used does away with at least two exceptions.
  claim exception_count(plan, result.set) + 2 * result.set.patterns.size
    <= exception_count(plan, PatternSet())

  addresses = plan.addresses()
  by_top = addresses.group_by(it => it.parts[0])
  candidates = learn(plan)
  var reviews = List<Review>(), set = PatternSet()
  for at, learned in candidates {
    invariant exception_count(plan, set) + 2 * set.patterns.size
      <= exception_count(plan, PatternSet())
    invariant every it in candidates[..at] { is_previewed_if_shared(it, reviews, plan) }

    // The steps at the end of the loop show each half of this in turn.
    invariant has_just_the_used(set, reviews)

    touched = touched_by(learned.pattern, addresses, by_top)
    review = review_of(learned, plan, touched, set, switches.position(learned.id))

    prove review.catches.size == addresses.count(address => learned.pattern.catches(address))

    // A pattern that catches only the pair that it came from has nothing to show.
    if review.catches.size < 2 { continue }
    spec before = set.patterns
    if review.verdict == :used { set.add(learned.pattern) }
    prove every it in before { set.patterns.has(it) }
    prove review.verdict != :used or set.patterns.has(review.pattern)
    prove every it in reviews { it.verdict != :used or set.patterns.has(it.pattern) }
    reviews.push(review)
    prove if reviews.last() is some(added) and added.verdict == :used {
      any it in reviews { it.verdict == :used and it.pattern == learned.pattern }
    }
  }

  Selection { reviews, set }
}

// A preview has each listed page that the pattern catches, once, and no other. It says where the
// pattern would send each, and how that compares with the plan.
pub spec fn is_preview_of(catches: [Catch], pattern: Pattern, plan: Plan) -> Bool {
  has_them_all = every address: Address {
    if plan.is_listed(address) and pattern.catches(address) {
      any it in catches { it.from == address }
    }
  }

  has_them_all and catches.all_distinct(it => it.from) and every it in catches {
    plan.is_listed(it.from) and pattern.apply(it.from) == it.to and has_true_outcome(it, plan)
  }
}

// What each label tells the editor. No two of these can be true of one page.
spec fn has_true_outcome(caught: Catch, plan: Plan) -> Bool {
  choice = plan.choices.get(caught.from)
  is_open = choice is none and not plan.new_pages.has(caught.from)
  is_unmatched = is_open and not plan.sections.any(it => it.section.has(caught.from))
  match caught.outcome {
    :offered => is_unmatched and plan.new_pages.has(caught.to)
    :dead_end => is_unmatched and not plan.new_pages.has(caught.to)
    :alive => plan.new_pages.has(caught.from)
    :elsewhere => choice is some(:forward(partner)) and partner != caught.to
    :retired => choice == Choice.retire
    :by_section => is_open and not is_unmatched
    :confirmed => choice == Choice.forward(caught.to)
  }
}

spec fn is_previewed_if_shared(learned: Learned, reviews: [Review], plan: Plan) -> Bool {
  plan.addresses().count(address => learned.pattern.catches(address)) < 2 or any review in reviews {
    review.id == learned.id and review.pattern == learned.pattern
  }
}

spec fn has_just_the_used(set: PatternSet, reviews: [Review]) -> Bool {
  (every it in reviews { it.verdict != :used or set.patterns.has(it.pattern) })
    and every pattern in set.patterns {
      any it in reviews { it.verdict == :used and it.pattern == pattern }
    }
}

// Each pattern in the rules makes them at least one shorter than they'd be with no patterns.
pub proof fn patterns_shorten_the_rules(plan: Plan, switches: Switches) {
  claim if select(plan, switches) returns selection
      and condense(plan, selection.set) returns rules
      and condense(plan, PatternSet()) returns without_patterns {
    rules.size + selection.set.patterns.size <= without_patterns.size
  }
}

// The rules have no site-wide pattern but those that are switched on.
pub proof fn site_wide_patterns_need_a_yes(plan: Plan, switches: Switches) {
  claim if select(plan, switches) returns selection
      and condense(plan, selection.set) returns rules {
    every rule in rules {
      if rule is :pattern(pattern) and pattern.is_site_wide() {
        any it in selection.reviews { it.pattern == pattern and switches.position(it.id) == :on }
      }
    }
  }
}

// The waiting patterns that would each shorten the rules, if it alone were switched on. Its own
// figures don't settle that, since it could push a later pattern out.
pub fn worth_switching_on(plan: Plan, reviews: [Review]) -> List<Review> {
  saved_now = rules_saved(plan, reviews, none)
  reviews.filter(it => {
    it.verdict == :waiting
      and saving(it.replaces, it.holds_back) > 0
      and rules_saved(plan, reviews, it.id) > saved_now
  })
}

// How many rules the patterns that are on would save, along with one more. It picks them as
// `select` does, but from the previews, which are too slow to make again for each that's waiting.
fn rules_saved(plan: Plan, reviews: [Review], also_on: Str?) -> Int {
  var set = PatternSet(), saved = 0
  for review in reviews {
    if not (review.is_on() or review.id == also_on) or not set.can_take(review.pattern) { continue }
    (replaces, holds_back) = figures(review.pattern, review.stakes, plan, set)
    saves = saving(replaces, holds_back)
    if saves > 0 {
      set.add(review.pattern)
      saved += saves
    }
  }

  saved
}

// How much shorter a pattern makes the rules. The 1 is the rule that the pattern itself takes.
fn saving(replaces: Int, holds_back: Int) -> Int { replaces - holds_back - 1 }

pub fn Review.is_on(self) -> Bool { @verdict is not :switched_off | :waiting }

pub fn Review.count(self, outcome: Outcome) -> Int { @catches.count(it => it.outcome == outcome) }

// Suggestions go only by the form that a pattern was learned from.
pub fn Review.count_as_learned(self, outcome: Outcome) -> Int {
  @catches.count(it => it.outcome == outcome and @pattern.fits(it.from))
}

fn review_of(
  learned: Learned,
  plan: Plan,
  touched: [Address],
  earlier: PatternSet,
  switch: Position,
) -> Review {
  proved require touched == plan.addresses().filter(it => learned.pattern.fits_either_form(it))
  spec is_allowed = switch == :on or (switch == :untouched and not learned.pattern.is_site_wide())
  claim if result.verdict == :used { earlier.can_take(learned.pattern) and is_allowed }

  claim is_preview_of(result.catches, result.pattern, plan)
  claim result.catches.size == plan.addresses().count(address => learned.pattern.catches(address))

  // The two figures give exactly what the pattern would save, and it's used if that's anything.
  claim every later: PatternSet {
    if later.patterns == earlier.patterns + [learned.pattern] {
      exception_count(plan, later)
        == exception_count(plan, earlier) - result.replaces + result.holds_back
    }
  }

  claim if earlier.can_take(learned.pattern) and is_allowed {
    result.verdict
      == if result.replaces - result.holds_back >= 2 { Verdict.used } else { Verdict.saves_nothing }
  }

  stakes = touched.filter_map(page => stake_of(plan, page))

  // Looking only at the touched pages leaves none out of the preview.
  proof catches_are_touched(learned.pattern, plan.addresses())
  catches = preview(learned.pattern, plan, touched)
  (replaces, holds_back) = figures(learned.pattern, stakes, plan, earlier)
  prove every later: PatternSet {
    if later.patterns == earlier.patterns + [learned.pattern] {
      exception_count(plan, later) == exception_count(plan, earlier) - replaces + holds_back
    }
  } by {
    saving_is_exact(plan, earlier, learned.pattern, later, plan.addresses())
  }

  verdict = verdict_for(
    switch,
    learned.pattern.is_site_wide(),
    earlier.can_take(learned.pattern),
    saving(replaces, holds_back) > 0,
  )
  Review {
    id: learned.id,
    pattern: learned.pattern,
    catches,
    stakes,
    replaces,
    holds_back,
    verdict,
  }
}

// The listed pages that fit a pattern in either form.
fn touched_by(
  pattern: Pattern,
  addresses: [Address],
  by_top: Map<Text, List<Address>>,
) -> List<Address> {
  proved require every top: Text {
    (by_top.get(top) else []) == addresses.filter(it => it.parts[0] == top)
  }

  claim result == addresses.filter(it => pattern.fits_either_form(it))

  if pattern.from.first() is some(:fixed(top)) {
    proof one_top_has_them_all(pattern, top, addresses)
    return (by_top.get(top) else return []).filter(it => pattern.fits_either_form(it))
  }

  addresses.filter(it => pattern.fits_either_form(it))
}

fn stake_of(plan: Plan, page: Address) -> Stake? {
  if shares_twins_rule(plan, page) { none } else { Stake { page, wanted: plan.partner(page) } }
}

// A review's `replaces` and `holds_back`, if its pattern comes after these.
fn figures(pattern: Pattern, stakes: [Stake], plan: Plan, earlier: PatternSet) -> (Int, Int) {
  claim every later: PatternSet {
    if later.patterns == earlier.patterns + [pattern] {
      effects = stakes.map(it => effect_on(it, plan, earlier, later))
      result == (effects.count(it => it == :replaces_it), effects.count(it => it == :needs_one))
    }
  }

  if not earlier.can_take(pattern) { return (0, 0) }
  var later = copy earlier
  later.add(pattern)
  effects = stakes.map(it => effect_on(it, plan, earlier, later))
  (effects.count(it => it == :replaces_it), effects.count(it => it == :needs_one))
}

fn effect_on(stake: Stake, plan: Plan, earlier: PatternSet, later: PatternSet) -> Effect {
  Stake { page, wanted } = stake
  match (goes_wrong(plan, earlier, page, wanted), goes_wrong(plan, later, page, wanted)) {
    (true, false) => :replaces_it
    (false, true) => :needs_one
    else => :no_change
  }
}

fn preview(pattern: Pattern, plan: Plan, touched: [Address]) -> List<Catch> {
  proved require touched.all_distinct(it => it)
  proved require every it: Address {
    touched.has(it) == (plan.is_listed(it) and pattern.fits_either_form(it))
  }

  claim is_preview_of(result, pattern, plan)
  claim result.size == touched.count(address => pattern.catches(address))

  touched.filter_map(from => catch_of(pattern, plan, from))
}

fn catch_of(pattern: Pattern, plan: Plan, from: Address) -> Catch? {
  to = try pattern.apply(from)
  Catch { from, to, outcome: outcome_of(plan, from, to) }
}

table verdict_for(
  switch: Position,
  is_site_wide: Bool,
  is_safe: Bool,
  is_shorter: Bool,
) -> Verdict {
  :off       | _    | _     | _     => :switched_off
  :untouched | true | _     | _     => :waiting
  _          | _    | false | _     => :could_loop
  _          | _    | _     | false => :saves_nothing
  _          | _    | _     | _     => :used
}

fn outcome_of(plan: Plan, from: Address, to: Address) -> Outcome {
  if plan.section_deciding(from) is not none { return :by_section }
  match plan.status(from) {
    :unchanged => :alive
    :retired => :retired
    :forwarded => if plan.partner(from) == to { :confirmed } else { :elsewhere }
    :unmatched => if plan.new_pages.has(to) { :offered } else { :dead_end }
  }
}
