// What's saved of the editor's work. Everything else is worked out from it.
import json { Json }

// The lists are kept as they were pasted, so that she can go on editing them.
pub data Lists { old_text: Text = "", new_text: Text = "" }
pub Lists is Json

const example_old: Str = embed "example/old.csv"
const example_new: Str = embed "example/new.csv"

pub const example = Lists { old_text: example_old, new_text: example_new }
