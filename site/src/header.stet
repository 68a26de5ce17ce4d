// Finds which columns of a report have the address, the title and the visits.
import ./cells { is_surely_address, looks_like_address }
import ./rows { Row }

// What a column is read for.
pub type Role = address | title | visits

// A column's whole name may be one of these.
table plain_names(role: Role) -> List<Text> {
  :address => ["url", "address", "path", "page", "page path"]
  :title   => ["title", "page title"]
  :visits  => ["visits", "views", "pageviews", "sessions", "clicks"]
}

// Or it may have one of these within it.
table words_for(role: Role) -> List<Text> {
  :address => ["url", "address", "path", "page", "link"]
  :title   => ["title", "name"]
  :visits  => ["visit", "views", "session", "clicks", "hits", "users"]
}

// A header's column that's read. `number` counts from 1.
pub data Column { key role: Role, number: Int, name: Text }

// `size` counts all of its columns, and `columns` has one for each role that it has a column for.
pub type Header { pub readonly size: Int, pub readonly columns: List<Column> }

// A column with one of these is about something else, as "Image URL" and "Last visited" are.
const misleading_words: List<Text> = [
  "referr", "image", "canonical", "redirect", "host", "author", "length", "visited", "duration",
  "per user", "per session", "review",
]

// A line with "links.html" is a page that lacks its slash, and not a header.
const file_endings: List<Text> = [".htm", ".php", ".asp", ".pdf"]

// This many rows, counting the header's, show which columns hold addresses.
const sampled_rows = 50

// Returns none unless the first of a list's rows is a header.
pub fn Header.read(rows: [Row]) -> Header? {
  cells = (try rows.first()).cells
  names = cells.map(cell => cell.lower_ascii())
  if cells.any(looks_like_address)
      or not names.any(name => has_any(name, words_for(:address)))
      or names.any(name => has_any(name, file_endings)) {
    return none
  }

  columns = Role.all.filter_map(role => {
    at = try find_column(role, names, rows.first_items(sampled_rows)[1..])
    Column { role, number: at + 1, name: cells[at] }
  })

  Header { size: cells.size, columns }
}

// Of the columns that could be meant, one with a plain name comes first.
fn find_column(role: Role, names: [Text], sample: [Row]) -> Int? {
  likeliest_first = match role {
    :address => holding_addresses(names, sample)
    :title | :visits => named_with(words_for(role), names)
  }

  try likeliest_first.min_by(at => not plain_names(role).has(names[at]))
}

// The columns that mostly hold addresses. One that's named for something else comes last.
fn holding_addresses(names: [Text], sample: [Row]) -> List<Int> {
  title = find_column(:title, names, sample)
  found = positions(names).filter(at => {
    count = sample.count(row => row.cells.get(at) is some(cell) and looks_like_address(cell))
    2 * count > sample.size
  })

  found.sorted_by(at => {
    (at == title or is_misleading(names[at]), not has_any(names[at], words_for(:address)))
  })
}

// The columns whose names have one of these words and no misleading one, in the words' order.
fn named_with(words: [Text], names: [Text]) -> List<Int> {
  words.flat_map(word => {
    positions(names).filter(at => names[at].contains(word) and not is_misleading(names[at]))
  })
}

fn positions(names: [Text]) -> List<Int> { List.filled_by(names.size, at => Int(at)) }

fn is_misleading(name: Str) -> Bool { has_any(name, misleading_words) }

fn has_any(name: Str, words: [Text]) -> Bool { words.any(word => name.contains(word)) }

// Where a role's column is among a row's cells, counting from 0.
pub fn Header.position(self, role: Role) -> Int? {
  (try @columns.first_where(column => column.role == role)).number - 1
}

pub fn Header.cell(self, role: Role, cells: [Text]) -> read Text? { cells.get(try @position(role)) }

// A row with a cell too many has been cut somewhere within a column.
pub fn Header.has_room_for(self, cells: [Text]) -> Bool { cells.size <= @size }

// A row with a cell too many or too few may be out of step with the header.
pub fn Header.address_in(self, cells: [Text]) -> Int? {
  if cells.size == @size or is_surely_address(try @cell(:address, cells)) {
    @position(:address)
  } else {
    none
  }
}
