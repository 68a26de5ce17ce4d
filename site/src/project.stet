// What's saved of the editor's work. Everything else is worked out from it.
import json { Json }
import ./address { Address }
import ./pattern { Pattern }
import ./plan { Choice }
import ./section { Section }
import ./switches { Switches }

// The lists are kept as they were pasted, so that she can go on editing them.
pub data Lists { old_text: Text = "", new_text: Text = "" }
pub Lists is Json

// `switched_off` and `switched_on` are how the patterns' `Switches` are saved.
pub data Decisions {
  choices: Map<Address, Choice> = Map(),
  switched_off: Set<Text> = Set(),
  switched_on: Set<Text> = Set(),
  sections: Map<Section, Choice> = Map(),
}

pub Decisions is Json

pub fn Decisions.switches(self) -> Switches { Switches { off: @switched_off, on: @switched_on } }

pub fn Decisions.set_switch(edit self, id: Str, pattern: Pattern, is_on: Bool) {
  claim identical(@switches(), (old @switches()).turned(id, pattern, is_on))
  claim identical(@choices, old @choices) and identical(@sections, old @sections)

  turned = @switches().turned(id, pattern, is_on)
  (@switched_off, @switched_on) = (turned.off, turned.on)
}

// What a project file holds.
pub data Project { lists: Lists, decisions: Decisions }
pub Project is Json { is_saved = true }

const example_old: Str = embed "example/old.csv"
const example_new: Str = embed "example/new.csv"

pub const example = Lists { old_text: example_old, new_text: example_new }
