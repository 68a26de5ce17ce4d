// Reads a list of pages, as it's pasted from a spreadsheet, a crawler or an analytics report.
import ./address { Address, host_of }
import ./cells { find_address, looks_like_address, read_count }
import ./header { Column, Header }
import ./rows { Cut, Row, rows_of }

pub data Page { address: Address, title: Text = "", visits: Int = 0 }

pub table Fault | explanation: Str {
  no_address    | "has no address such as /about or https://example.com/about"
  stray_percent | "has a % in its address that should be written %25"
  spaces        | "needs a tab or a comma after its address, or %20 for a space within it"
  other_host    | "is on another host than the lines above it"
}

pub data BadLine { key number: Size, text: Text, fault: Fault }

// A line that's used, but perhaps not as it was meant.
pub table Doubt | explanation: Str {
  extra_cut     | "may have been cut in the wrong place. If its address or its visits have a comma or a semicolon, put them in quotes"
  stray_tab     | "was cut at a tab, which leaves a comma or a semicolon in its address. If the tab is a stray one, take it out"
  odd_visits    | "has visits that aren't a whole number, so they count as 0"
  no_titles     | "is a header with no column called “Title”, so no titles are read"
  no_visits     | "is a header with no column called “Visits”, so no visits are read"
}

pub data DoubtfulLine { number: Size, doubt: Doubt }

// `repeats` counts the lines whose address was listed already. Their visits are added to it.
pub data Listing {
  pages: Map<Address, Page> = Map(),
  host: Text? = none,
  columns: List<Column> = [],
  bad_lines: List<BadLine> = [],
  doubtful_lines: List<DoubtfulLine> = [],
  repeats: Int = 0,
}

pub fn Listing.read(text: Str) -> Listing {
  // The rules go by a page's key, and the screens by its own address.
  claim every address, page in result.pages { page.address == address }

  rows = rows_of(text)
  first_row = rows.first() else return Listing {}
  header = Header.read(rows)
  usual_cuts = usual_tight_cuts(rows)
  var listing = Listing { columns: header?.columns else [] }
  for row in rows {
    if header is some(columns) and row.text == first_row.text {
      for doubt in doubts_about(columns) { listing.doubt(row.number, doubt) }
      continue
    }

    written = listing.add_row(row.cells, header) catch fault {
      listing.bad_lines.push(BadLine { number: row.number, text: row.pasted, fault })
      continue
    }

    if row.cutting == :at_stray_tabs and (written.has(',') or written.has(';')) {
      listing.doubt(row.number, :stray_tab)
    } else if row.cutting is :at_separators(cuts) and has_extra_cut(cuts, usual_cuts) {
      listing.doubt(row.number, :extra_cut)
    } else if header is some(columns) and misses_visits(columns, row.cells) {
      listing.doubt(row.number, :odd_visits)
    }
  }

  listing
}

pub fn Listing.visits(self) -> Int { @pages.map((_, page) => page.visits).sum() }

pub fn Page.name(self) -> Text {
  if @title.is_empty() { @address.readable() } else { @title }
}

fn Listing.doubt(edit self, number: Size, doubt: Doubt) {
  @doubtful_lines.push(DoubtfulLine { number, doubt })
}

// Returns the cell that was taken for the address.
fn Listing.add_row(edit self, cells: [Text], header: Header?) -> Text {
  at = match header {
    some(columns) if columns.address_in(cells) is some(column) => column
    else => find_address(cells) else fail Fault.no_address
  }

  if not looks_like_address(cells[at]) { fail Fault.no_address }
  if cells.size == 1 and cells[at].has(' ') { fail Fault.spaces }
  address = Address.read(cells[at]) else fail Fault.stray_percent
  if host_of(cells[at]) is some(host) {
    if @host is some(known) and known != host { fail Fault.other_host }
    @host = host
  }

  (title, visits) = match header {
    some(columns) if columns.has_room_for(cells) =>
      (columns.cell(:title, cells) else "", read_count(columns.cell(:visits, cells) else "") else 0)
    else => guess_title_and_visits(cells[..at].list() + cells[at + 1..])
  }

  if @pages.has(address) { @repeats += 1 }
  edit page = @pages.get_or_insert(address, Page { address })
  page.visits += visits
  if page.title.is_empty() { page.title = title }
  cells[at]
}

fn usual_tight_cuts(rows: [Row]) -> Int {
  counts = rows
    .map(row => if row.cutting is :at_separators(cuts) {
      cuts.count(cut => cut == :tight)
    } else {
      0
    })
    .sorted()
  counts[(counts.size - 1) / 2]
}

// "/a,b" may be an address, or an address and a title. So this asks only if a line stands out from
// the others, or puts a space after some of its own separators.
fn has_extra_cut(cuts: [Cut], usual_cuts: Int) -> Bool {
  is_spaced = cuts.first() == Cut.spaced or cuts.last() == Cut.spaced
  cuts.count(cut => cut == :tight) > if is_spaced { 0 } else { usual_cuts }
}

// A missing column matters only if there's another that may have been meant for it.
fn doubts_about(header: Header) -> List<Doubt> {
  var missing = List<Doubt>()
  if header.position(:title) is none { missing.push(:no_titles) }
  if header.position(:visits) is none { missing.push(:no_visits) }
  columns_read = 3 - missing.size
  if header.size > columns_read { missing } else { [] }
}

fn misses_visits(header: Header, cells: [Text]) -> Bool {
  cell = header.cell(:visits, cells) else return false
  header.has_room_for(cells)
    and cell.bytes.any(byte => byte.is_digit())
    and read_count(cell) is none
}

// Without a header, a number at either end is the visits. The rest is the title, which may have
// been split at commas of its own.
fn guess_title_and_visits(cells: [Text]) -> (Text, Int) {
  filled = cells.filter(cell => not cell.is_empty())
  if filled.is_empty() { return ("", 0) }
  last = filled.size - 1
  if read_count(filled[last]) is some(visits) { return (filled[..last].join(", "), visits) }
  if read_count(filled[0]) is some(visits) { return (filled[1..].join(", "), visits) }
  (filled.join(", "), 0)
}
