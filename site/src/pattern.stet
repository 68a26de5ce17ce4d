// Patterns such as /news/{number}/{name}.html → /journal/{name}, and sets of them that can't loop.
import ./address { Address }
import ./path { are_parts, is_part }
import ./spelling { has_needless_escape, is_harmless, unescape_letters }

part proofs/pattern

// From the narrowest to the widest. None takes a slash or a dot, so each stands for just one part
// of an address. An `escaped_name` may have whatever an address escapes, such as "é" or "'".
pub type Wildcard = number | name | escaped_name

// What a pattern asks of one part of an old address.
pub type Slot = fixed(Text) | wild(Wildcard)

// One part of the new address, which may be copied from a position in the old one.
pub type Piece = fixed(Text) | copied(Size)

// `results` is the shape of the addresses that it makes, and `other_form` is `from` with its final
// slash taken off or put on.
pub type Pattern {
  pub readonly from: List<Slot>,
  pub readonly to: List<Piece>,
  pub readonly results: List<Slot>,
  pub readonly other_form: List<Slot>?,
}
  claim is_well_formed(@from, @to)
  claim is_result_shape(@results, @from, @to) and is_twin_shape(@other_form, @from)

pub fn Pattern.new(take from: List<Slot>, take to: List<Piece>) -> Pattern {
  proved require is_well_formed(from, to)

  Pattern { from, to, results: result_shape(from, to), other_form: twin_shape(from) }
}

fn result_shape(from: [Slot], to: [Piece]) -> List<Slot> {
  proved require is_well_formed(from, to)
  claim is_result_shape(result, from, to)

  to.map(piece => match piece {
    :fixed(text) => Slot.fixed(text)
    :copied(position) => from[position]
  })
}

// The shape of the twins of a shape's addresses, if they have any.
fn twin_shape(shape: [Slot]) -> List<Slot>? {
  claim is_twin_shape(result, shape)

  has_final_slash = shape.last() == Slot.fixed("/")
  stem = if has_final_slash { shape[..shape.size - 1] } else { shape }
  if (try stem.last()) is :fixed(name) and (name == "/" or not name.starts_with("/")) {
    return none
  }

  if has_final_slash { stem } else { shape + [Slot.fixed("/")] }
}

// A pattern's own text is spelled as an address's is, and it copies only names.
pub spec fn is_well_formed(from: [Slot], to: [Piece]) -> Bool {
  opaque

  makes_a_path(to)
    and (every slot in from {
      if slot is :fixed(text) { is_part(text) }
    })
    and every piece in to {
      if piece is :copied(position) {
        position < from.size and (if from[position] is :fixed(text) { is_named(text) })
      }
    }
}

// Whether these pieces give the parts of a tidy path, whatever names are copied into them.
pub spec fn makes_a_path(pieces: [Piece]) -> Bool {
  pieces.size > 0
    and pieces[0].starts_with_slash()
    and (every piece in pieces {
      if piece is :fixed(text) { is_part(text) }
    })
    and every at in 1..pieces.size {
      pieces[at - 1] != Piece.fixed("/") or not pieces[at].starts_with_slash()
    }
}

spec fn is_result_shape(shape: [Slot], from: [Slot], to: [Piece]) -> Bool {
  opaque

  shape.size == to.size and every i, piece in to {
    match piece {
      :fixed(text) => shape[i] == Slot.fixed(text)
      :copied(position) => from.get(position) == shape[i]
    }
  }
}

spec fn is_twin_shape(other: List<Slot>?, shape: [Slot]) -> Bool {
  opaque

  stem_size = if shape.last() == Slot.fixed("/") { shape.size - 1 } else { shape.size }
  has_twins = stem_size > 0
    and (if shape[stem_size - 1] is :fixed(name) { name != "/" and name.starts_with("/") })
  twins = other else return not has_twins
  has_twins
    and twins.size == (if stem_size == shape.size { stem_size + 1 } else { stem_size })
    and every i, slot in twins {
      slot == if i < stem_size { shape[i] } else { Slot.fixed("/") }
    }
}

pub spec fn is_named(part: [u8]) -> Bool { part.size > 1 and part.starts_with("/") }

spec fn Piece.starts_with_slash(self) -> Bool {
  if self is :fixed(text) { text.starts_with("/") } else { true }
}

table allows(wildcard: Wildcard, byte: u8) -> Bool {
  _                      | '0'..='9'                            => true
  :name or :escaped_name | 'a'..='z' or 'A'..='Z' or '-' or '_' => true
  :escaped_name          | '%'                                  => true
  _                      | _                                    => false
}

pub fn Wildcard.accepts(self, part: Str) -> Bool {
  claim result
    == (part.size > 1
      and part[0] == '/'
      and not has_needless_escape(part)
      and every byte in part.bytes[1..] {
        byte.is_digit()
          or (self != :number and byte is 'a'..='z' | 'A'..='Z' | '-' | '_')
          or (self == :escaped_name and byte == '%')
      })

  // A browser would resolve these as "." and "..", and so land somewhere that no proof follows.
  claim if result { part != "/%2E" and part != "/%2E%2E" }

  part.size > 1
    and part[0] == '/'
    and part.bytes[1..].all(byte => allows(self, byte))
    and not has_needless_escape(part)
}

fn Slot.accepts(self, part: Str) -> Bool {
  claim if self is :fixed(text) { result == (part == text) }
  claim if self is :wild(wildcard) { result == wildcard.accepts(part) }

  match self {
    :fixed(text) => part == text
    :wild(wildcard) => wildcard.accepts(part)
  }
}

// A shape is only of the path, so an address has it whatever its query is.
fn has_shape(address: Address, shape: [Slot]) -> Bool {
  claim result
    == (address.parts.size == shape.size
      and every i in 0..shape.size { shape[i].accepts(address.parts[i]) })

  if address.parts.size != shape.size { return false }
  for i, slot in shape {
    if not slot.accepts(address.parts[i]) { return false }
  }

  true
}

// Whether an address has the pattern's shape in the form that it was learned from.
pub fn Pattern.fits(self, address: Address) -> Bool { has_shape(address, @from) }

pub fn Pattern.fits_either_form(self, address: Address) -> Bool {
  claim result == (@fits(address) or (address.twin() is some(twin) and @fits(twin)))

  @fits(address) or (@other_form is some(shape) and has_shape(address, shape))
}

// It catches the twin of an address that fits too, unless that's shaped like its own results.
pub fn Pattern.catches(self, address: Address) -> Bool {
  claim result
    == (@fits(address)
      or (address.twin() is some(twin) and @fits(twin) and not has_shape(address, @results)))

  @fits(address)
    or (@other_form is some(shape)
      and has_shape(address, shape)
      and not has_shape(address, @results))
}

// One that only adds or drops the slash has nothing to do to the other form.
pub fn Pattern.catches_both_forms(self) -> Bool { @other_form is some(shape) and shape != @results }

fn Pattern.rewrite(self, address: Address) -> Address {
  proved require @catches(address)

  parts = @to.map(piece => match piece {
    :fixed(text) => text
    :copied(position) => address.parts[position]
  })

  Address.of_parts(parts)
}

pub fn Pattern.apply(self, address: Address) -> Address? {
  claim (result is not none) == @catches(address)

  // The new address has a part for each piece, and nothing else, so the query isn't passed on.
  claim if result is some(made) {
    made.query == "" and made.parts.size == @to.size and every i, piece in @to {
      match piece {
        :fixed(text) => made.parts[i] == text
        :copied(position) => address.parts.get(position) == made.parts[i]
      }
    }
  }

  if @catches(address) { @rewrite(address) } else { none }
}

// A pattern that doesn't keep a page's name sends all that it catches to one page.
pub fn Pattern.keeps_name(self) -> Bool { @to.any(piece => piece is :copied(_)) }

// One that begins with /{name} or /{folder} reaches into every section of the site.
pub fn Pattern.is_site_wide(self) -> Bool {
  // Any other keeps to one section, or to those whose names are numbers.
  claim every address: Address {
    if not result and @catches(address) and address.parts.first() is some(top) {
      @from[0] == Slot.fixed(top) or Wildcard.number.accepts(top)
    }
  }

  @from.first() is some(:wild(:name | :escaped_name))
}

// The two sides as a person reads them.
pub fn Pattern.from_text(self) -> Text {
  List.filled_by(@from.size, position => @label(position)).join("")
}

pub fn Pattern.to_text(self) -> Text {
  labels = @to.map(piece => match piece {
    :fixed(text) => unescape_letters(text)
    :copied(position) => @label(position)
  })

  labels.join("")
}

// A second wildcard of the same kind is numbered, as in /{number}/{number2}.
fn Pattern.label(self, position: Size) -> Text {
  if @from[position] is :fixed(text) { return unescape_letters(text) }
  word = @wildcard_word(position)
  alike = List.filled_by(position + 1, at => @wildcard_word(at)).count(other => other == word)
  if alike == 1 { "/\{{word}}" } else { "/\{{word}{alike}}" }
}

fn Pattern.wildcard_word(self, position: Size) -> Text {
  last_name = @from.find_last_where(slot => slot is :wild(:name | :escaped_name))
  match @from[position] {
    :fixed(_) => ""
    :wild(:number) => "number"
    :wild(_) => if position == last_name { "name" } else { "folder" }
  }
}

// Whether this pattern could send some address, listed or not, to one that `next` catches.
fn Pattern.may_feed(self, next: Pattern) -> Bool {
  @may_make(next.from)
    or (next.other_form is some(shape)
      and @may_make(shape)
      and next.catches_both_forms()
      and @results != next.results)
}

// Whether some address that this pattern makes could have a shape.
pub fn Pattern.may_make(self, shape: [Slot]) -> Bool {
  claim result == (@to.size == shape.size and every i in 0..@to.size { @may_fill(i, shape[i]) })

  if @to.size != shape.size { return false }
  for i, slot in shape {
    if not @may_fill(i, slot) { return false }
  }

  true
}

// Whether the part that this pattern writes at an index could fit a slot.
fn Pattern.may_fill(self, index: Size, slot: Slot) -> Bool {
  require index < @to.size

  match @to[index] {
    :fixed(text) => slot.accepts(text)
    :copied(position) => if slot is :fixed(text) { @from[position].accepts(text) } else { true }
  }
}

// Patterns in the order that they're tried. None of them feeds another, or itself.
pub type PatternSet { pub readonly patterns: List<Pattern> }
  claim every first in @patterns {
    every next in @patterns { not first.may_feed(next) }
  }

pub fn PatternSet.new() -> PatternSet { PatternSet { patterns: [] } }

pub fn PatternSet.can_take(self, pattern: Pattern) -> Bool {
  not pattern.may_feed(pattern)
    and @patterns.all(other => not other.may_feed(pattern) and not pattern.may_feed(other))
}

pub fn PatternSet.add(edit self, take pattern: Pattern) {
  proved require @can_take(pattern)

  @patterns.push(pattern)
}

// Where the first pattern that catches an address sends it.
pub fn PatternSet.apply(self, address: Address) -> Address? {
  claim (result is none) == every pattern in @patterns { not pattern.catches(address) }
  claim every i, pattern in @patterns {
    if pattern.catches(address)
        and every earlier in 0..i { not @patterns[earlier].catches(address) } {
      result == pattern.apply(address)
    }
  }

  at = try @patterns.find_where(pattern => pattern.catches(address))
  @patterns[at].apply(address)
}

// `may_feed` compares only shapes, and this shows that it misses no address.
pub proof fn is_not_caught_again(set: PatternSet, address: Address) {
  claim if set.apply(address) is some(next) { set.apply(next) is none }

  prove every first in set.patterns {
    every next in set.patterns {
      if first.apply(address) is some(made) { not next.catches(made) }
    }
  } by {
    is_not_fed(first, next, address)
  }
}

pub proof fn fixed_texts_are_harmless(pattern: Pattern) {
  claim every slot in pattern.from {
    if slot is :fixed(text) { is_harmless(text) }
  }

  claim every piece in pattern.to {
    if piece is :fixed(text) { is_harmless(text) }
  }
}
