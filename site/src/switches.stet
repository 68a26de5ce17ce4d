// The switch that lets a pattern into the rules or keeps it out, and the id that it's saved under.
import ./pattern { Pattern, Piece, Slot }

// Saved work holds these ids, so their form can't change.
//
// The old side comes first, with "/#" for any number and "/?" for any name. Then comes each part of
// the new side after a space, as its text, or as the position from 0 that it's copied from. No part
// of an address has a space. So /blog/{name}.html → /news/{name} is "/blog/?.html /news 1".
pub fn pattern_id(old_side: [Slot], new_side: [Piece]) -> Text {
  var id = ""
  for slot in old_side {
    id.add(match slot {
      :fixed(text) => text
      :wild(:number) => "/#"
      :wild(_) => "/?"
    })
  }

  for piece in new_side {
    id.add(match piece {
      :fixed(text) => " {text}"
      :copied(position) => " {position}"
    })
  }

  id
}

// Patterns share a switch if their ids differ only by the final slash of the old side. It goes by
// the ids, since either form may widen before the other does.
fn switch_of(id: Str) -> (Str, Str?) {
  (old_side, new_side) = id.cut(' ')
  (old_side.trim_suffix("/"), new_side)
}

// Only a site-wide pattern has to be switched `on`. Any other is allowed while it's `untouched`.
pub type Position = untouched | off | on

// The ids of the patterns whose switches have been turned. Each stands for both of its forms.
pub data Switches { off: Set<Text> = Set(), on: Set<Text> = Set() }

// Earlier work may have one form off and the other on, and then both are off.
pub fn Switches.position(self, id: Str) -> Position {
  claim (result == :off) == has_either_form(@off, id)
  claim (result == :on) == (has_either_form(@on, id) and not has_either_form(@off, id))

  if has_either_form(@off, id) { return :off }
  if has_either_form(@on, id) { :on } else { :untouched }
}

pub fn Switches.turned(self, id: Str, pattern: Pattern, is_on: Bool) -> Switches {
  claim has_either_form(result.off, id) == not is_on

  // A pattern keeps its id as it widens, so a yes to a narrow one mustn't be kept.
  claim has_either_form(result.on, id) == (is_on and pattern.is_site_wide())

  claim every other: Text {
    if switch_of(other) != switch_of(id) {
      result.off.has(other) == @off.has(other) and result.on.has(other) == @on.has(other)
    }
  }

  var turned = copy self
  turned.off.retain(other => switch_of(other) != switch_of(id))
  turned.on.retain(other => switch_of(other) != switch_of(id))
  if not is_on { _ = turned.off.add(id) } else if pattern.is_site_wide() { _ = turned.on.add(id) }

  turned
}

// Whether these ids have a pattern's own, or that of its other form.
fn has_either_form(ids: Set<Text>, id: Str) -> Bool {
  ids.any(other => switch_of(other) == switch_of(id))
}
