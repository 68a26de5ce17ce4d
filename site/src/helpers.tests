import ./address { Address }
import ./listing { Listing }
import ./plan { Choice, Plan }

pub fn at(written: Str) -> Address { Address.read(written) else panic("that isn't an address") }

// Each choice is written as "/old > /new", or as "/old" alone for a page that's retired.
pub fn plan_of(old_list: Str, new_list: Str, choices: [Text] = []) -> Plan {
  made = Map.of(choices, choice => {
    (from, to) = choice.cut('>')
    (at(from), if to is some(target) { Choice.forward(at(target)) } else { Choice.retire })
  })

  Plan(Listing.read(old_list).pages, Listing.read(new_list).pages, made)
}

// A plan whose lists have both sides of each pair, and the other pages that are given.
pub fn plan_of_pairs(pairs: [Text], more_old: Str = "", more_new: Str = "") -> Plan {
  old_list = pairs.map(pair => Text(pair.cut('>').0)).join("\n")
  new_list = pairs.map(pair => Text(pair.cut('>').1 else "")).join("\n")
  plan_of("{old_list}\n{more_old}", "{new_list}\n{more_new}", pairs)
}
