// How a rule is worded for people, in the rules table and the spreadsheet.
import ./rules { Rule }

pub fn kind_of(rule: Rule) -> Text {
  match rule {
    :forward(_, _, _) => "One page"
    :keep(_, _) => "Leave alone"
    :pattern(_) => "Pattern"
    :section(_, some(_)) => "Section"
    :section(_, none) => "Retired section"
  }
}

// What a rule catches and where it leads, as a person reads them.
pub fn sides_of(rule: Rule) -> (Text, Text) {
  match rule {
    :forward(from, to, _) => (from.readable(), to.readable())
    :keep(address, _) => (address.readable(), "")
    :pattern(pattern) => (pattern.from_text(), pattern.to_text())
    :section(section, to) => (section.readable(), to?.readable() else "")
  }
}

pub fn final_slash_of(rule: Rule) -> Text {
  if rule.catches_both_forms() { "With or without" } else { "As written" }
}
