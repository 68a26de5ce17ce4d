// Decides which lines of a list may have been misread.
import ./cells { read_count }
import ./header { Header }
import ./rows { Cut, Row }

// A line that's used, but perhaps not as it was meant.
pub table Doubt | explanation: Str {
  extra_cut     | "may have been cut in the wrong place. If its address or its visits have a comma or a semicolon, put them in quotes"
  stray_tab     | "was cut at a tab, which leaves a comma or a semicolon in its address. If the tab is a stray one, take it out"
  odd_visits    | "has visits that aren't a whole number, so they count as 0"
  no_titles     | "is a header with no column called “Title”, so no titles are read"
  no_visits     | "is a header with no column called “Visits”, so no visits are read"
}

pub data DoubtfulLine { number: Size, doubt: Doubt }

// A missing column matters only if there's another that may have been meant for it. One is always
// counted for the address, whether or not it was found.
pub fn doubts_about_header(header: Header) -> List<Doubt> {
  var missing = List<Doubt>()
  if header.position(:title) is none { missing.push(:no_titles) }
  if header.position(:visits) is none { missing.push(:no_visits) }
  columns_read = 3 - missing.size
  if header.size > columns_read { missing } else { [] }
}

// `address` is the cell that was taken for the address, and `usual_cuts` is the list's
// `usual_tight_cuts`.
pub fn doubt_about_row(row: Row, address: Str, header: Header?, usual_cuts: Int) -> Doubt? {
  if row.cutting == :at_stray_tabs and (address.has(',') or address.has(';')) { return :stray_tab }
  if row.cutting is :at_separators(cuts) and has_extra_cut(cuts, usual_cuts) { return :extra_cut }
  if misses_visits(try header, row.cells) { :odd_visits } else { none }
}

// The median, in which a row that's cut at tabs has none.
pub fn usual_tight_cuts(rows: [Row]) -> Int {
  counts = rows.map(row => if row.cutting is :at_separators(cuts) { tight_cuts(cuts) } else { 0 })
  counts.sorted()[(rows.size - 1) / 2]
}

fn tight_cuts(cuts: [Cut]) -> Int { cuts.count(cut => cut == :tight) }

// "/a,b" may be an address, or an address and a title. So this asks only if a line stands out from
// the others, or puts a space after some of its own separators.
fn has_extra_cut(cuts: [Cut], usual_cuts: Int) -> Bool {
  is_spaced = cuts.first() == Cut.spaced or cuts.last() == Cut.spaced
  tight_cuts(cuts) > if is_spaced { 0 } else { usual_cuts }
}

fn misses_visits(header: Header, cells: [Text]) -> Bool {
  cell = header.cell(:visits, cells) else return false
  header.has_room_for(cells)
    and cell.bytes.any(byte => byte.is_digit())
    and read_count(cell) is none
}
