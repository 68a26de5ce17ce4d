// What's saved of the editor's work. Everything else is worked out from it.
import json { Json }
import ./address { Address }
import ./plan { Choice }

// The lists are kept as they were pasted, so that she can go on editing them.
pub data Lists { old_text: Text = "", new_text: Text = "" }
pub Lists is Json

// `switched_off` has the ids of the patterns that she doesn't want in the rules.
pub data Decisions { choices: Map<Address, Choice> = Map(), switched_off: Set<Text> = Set() }
pub Decisions is Json

// What a project file holds.
pub data Project { lists: Lists, decisions: Decisions }
pub Project is Json { is_saved = true }

const example_old: Str = embed "example/old.csv"
const example_new: Str = embed "example/new.csv"

pub const example = Lists { old_text: example_old, new_text: example_new }
