// Learns patterns from confirmed pairs. A poor guess here can't misdirect a listed page, since
// `condense` makes an exception of each one that a pattern gets wrong.
import ./address { Address }
import ./pattern { Pattern, Piece, Slot, Wildcard, is_named, makes_a_path }
import ./plan { Plan }
import ./switches { pattern_id }

// A pattern widens as more pairs are confirmed, but it keeps its `id`.
pub data Learned { id: Text, pattern: Pattern, examples: Int }

// Old addresses of one shape, which all changed in the same way.
type Family { to: List<Piece>, members: List<Address> }
  claim @members.size > 0 and can_rewrite(@to, @members[0])

// Apache and nginx can refer back to only nine parts of an address.
const max_parts = 9

// Where each new address has an id or a date of its own, every pair teaches another pattern for the
// same old addresses. Previewing them all would take the square of the site's size.
const max_patterns_per_shape = 20

// Returns the narrowest patterns first, so that a wide one doesn't hide them.
pub fn learn(plan: Plan) -> List<Learned> {
  var learned = List<Learned>()
  for id, family in families(plan) {
    pattern = family.pattern()

    // One pair is no reason to send a whole folder to a single page.
    if pattern.keeps_name() or family.members.size > 1 {
      learned.push(Learned { id, pattern, examples: family.members.size })
    }
  }

  learned.sort_by(it => (it.pattern.from.count(slot => slot is :wild(_)), -it.examples, it.id[..]))
  first_of_each_shape(learned)
}

fn first_of_each_shape(ranked: [Learned]) -> List<Learned> {
  var kept = List<Learned>(), seen = Map<List<Slot>, Int>()
  for it in ranked {
    seen.increment(it.pattern.from)
    if seen[it.pattern.from] <= max_patterns_per_shape { kept.push(it) }
  }

  kept
}

fn families(plan: Plan) -> Map<Text, Family> {
  var found = Map<Text, Family>()
  for from, choice in plan.choices {
    :forward(partner) = choice else continue
    if from.has_query() or partner.has_query() or from.parts.size > max_parts { continue }
    to = pieces(from, partner)
    id = pattern_id(family_shape(from, to), to)
    if edit found.get(id) is some(family) {
      family.members.push(from)
    } else {
      found[id] = Family { to, members: [from] }
    }
  }

  found
}

// Describes the new address in terms of the old one. If the page's own name has changed, then
// whatever else the two share is a coincidence.
fn pieces(from: Address, to: Address) -> List<Piece> {
  claim can_rewrite(result, from)

  keeps_name = page_name(from) == page_name(to)
  to.parts.map(part => {
    if keeps_name and is_name(part) and from.parts.find_last(part) is some(position) {
      return Piece.copied(position)
    }

    Piece.fixed(part)
  })
}

// The name of "/about/index.html" is "/about".
fn page_name(address: Address) -> Text? {
  try address.parts.last_where(part => is_name(part) and part is not "/index" | "/default")
}

// The shape that all of a family's members have. They may differ in any name, apart from a top
// folder that isn't copied.
fn family_shape(from: Address, to: [Piece]) -> List<Slot> {
  List.filled_by(from.parts.size, position => {
    part = from.parts[position]
    if is_number(part) { return Slot.wild(:number) }
    may_differ = is_name(part) and (position > 0 or to.has(:copied(position)))
    if may_differ { Slot.wild(:escaped_name) } else { Slot.fixed(part) }
  })
}

fn Family.pattern(self) -> Pattern {
  Pattern(List.filled_by(@members[0].parts.size, position => @slot(position)), @to)
}

// The narrowest slot that fits every member. The page's name and any number, such as a year, are
// expected to vary even before they're seen to.
fn Family.slot(self, position: Size) -> Slot {
  claim if result is :fixed(text) { @members[0].parts.get(position) == text }

  parts = @members.map(address => address.parts[position])
  is_page_name = @to.last_where(piece => piece is :copied(_)) == Piece.copied(position)
  if parts.all(is_number) { return :wild(:number) }
  if not is_page_name and parts.all(part => part == parts[0]) { return :fixed(parts[0]) }
  :wild(if parts.all(part => Wildcard.name.accepts(part)) { :name } else { :escaped_name })
}

fn is_name(part: Str) -> Bool { Wildcard.escaped_name.accepts(part) }

fn is_number(part: Str) -> Bool { Wildcard.number.accepts(part) }

spec fn can_rewrite(to: [Piece], from: Address) -> Bool {
  makes_a_path(to) and every piece in to {
    if piece is :copied(position) { from.parts.get(position) is some(part) and is_named(part) }
  }
}
