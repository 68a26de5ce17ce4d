// What's saved of the editor's work. Everything else is worked out from it.
import json { Json }
import ./address { Address }
import ./learn { has_either_form, switch_of }
import ./pattern { Pattern }
import ./plan { Choice }
import ./section { Section }

// The lists are kept as they were pasted, so that she can go on editing them.
pub data Lists { old_text: Text = "", new_text: Text = "" }
pub Lists is Json

// `switched_off` has the ids of the patterns that she doesn't want in the rules, and `switched_on`
// those of the site-wide ones that she does. An id in either stands for both forms of its pattern.
pub data Decisions {
  choices: Map<Address, Choice> = Map(),
  switched_off: Set<Text> = Set(),
  switched_on: Set<Text> = Set(),
  sections: Map<Section, Choice> = Map(),
}

pub Decisions is Json

pub fn Decisions.set_switch(edit self, id: Str, pattern: Pattern, is_on: Bool) {
  claim has_either_form(@switched_off, id) == not is_on

  // A pattern keeps its id as it widens, so a yes to a narrow one mustn't be kept.
  claim has_either_form(@switched_on, id) == (is_on and pattern.is_site_wide())

  claim identical(@choices, old @choices) and identical(@sections, old @sections)
  claim every other: Text {
    if switch_of(other) != switch_of(id) {
      @switched_off.has(other) == (old @switched_off).has(other)
        and @switched_on.has(other) == (old @switched_on).has(other)
    }
  }

  @switched_off.retain(other => switch_of(other) != switch_of(id))
  @switched_on.retain(other => switch_of(other) != switch_of(id))
  if not is_on {
    _ = @switched_off.add(id)
  } else if pattern.is_site_wide() {
    _ = @switched_on.add(id)
  }
}

// What a project file holds.
pub data Project { lists: Lists, decisions: Decisions }
pub Project is Json { is_saved = true }

const example_old: Str = embed "example/old.csv"
const example_new: Str = embed "example/new.csv"

pub const example = Lists { old_text: example_old, new_text: example_new }
