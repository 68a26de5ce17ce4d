// What a cell of a list may be: an address, or a count of visits.
import ./address { Address }

// Longer numbers are ids or timestamps. The limit also keeps every total well within an Int.
const max_count_digits = 10

// A title such as "Node.js/React" could pass for an address with no scheme, so those come second.
pub fn find_address(cells: [Text]) -> Int? {
  sure = cells.find_where(is_surely_address)
  if sure is none { cells.find_where(looks_like_address) } else { sure }
}

pub fn is_surely_address(cell: Str) -> Bool {
  (cell.starts_with("/") or cell.contains("://")) and looks_like_address(cell)
}

pub fn looks_like_address(cell: Str) -> Bool { Address.read(cell.replace("%", "")) is not none }

// Reads 1200, which may also be written as 1,200 or 1.200 or 1 200.
pub fn read_count(cell: Str) -> Int? {
  spaced = cell.replace("\u{a0}", " ").replace("\u{202f}", " ")
  groups = spaced.split_in(ascii_set(",. '"))
  var digits = ""
  for index, group in groups {
    if index > 0 and group.size != 3 { return none }
    digits.add(group)
  }

  if digits.size > max_count_digits { return none }
  digits.parse_digits(10)
}
