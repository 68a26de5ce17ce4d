// Reads a list of pages, as it's pasted from a spreadsheet, a crawler or an analytics report.
import ./address { Address, host_of }
import ./cells { find_address, looks_like_address, read_count }
import ./doubts { DoubtfulLine, Doubt, doubt_about_row, doubts_about_header, usual_tight_cuts }
import ./header { Column, Header }
import ./rows { Row, rows_of }

pub data Page { address: Address, title: Text = "", visits: Int = 0 }

pub table Fault | explanation: Str {
  no_address    | "has no address such as /about or https://example.com/about"
  stray_percent | "has a % in its address that should be written %25"
  spaces        | "needs a tab or a comma after its address, or %20 for a space within it"
  other_host    | "is on another host than the lines above it"
}

pub data BadLine { key number: Size, text: Text, fault: Fault }

// `repeats` counts the lines whose address was listed already. Their visits are added to it.
pub data Listing {
  pages: Map<Address, Page> = Map(),
  host: Text? = none,
  columns: List<Column> = [],
  bad_lines: List<BadLine> = [],
  doubtful_lines: List<DoubtfulLine> = [],
  repeats: Int = 0,
}

pub fn Listing.read(text: Str) -> Listing {
  // The rules go by a page's key, and the screens by its own address.
  claim every address, page in result.pages { page.address == address }

  rows = rows_of(text)
  first_row = rows.first() else return Listing {}
  header = Header.read(rows)
  usual_cuts = usual_tight_cuts(rows)
  var listing = Listing { columns: header?.columns else [] }
  for row in rows {
    // The header comes again wherever another report was pasted below the first.
    if header is some(known) and row.text == first_row.text {
      for doubt in doubts_about_header(known) { listing.doubt(row.number, doubt) }
      continue
    }

    listing.add_row(row, header, usual_cuts) catch fault {
      listing.bad_lines.push(BadLine { number: row.number, text: row.pasted, fault })
    }
  }

  listing
}

pub fn Listing.visits(self) -> Int { @pages.map((_, page) => page.visits).sum() }

pub fn Page.name(self) -> Text {
  if @title.is_empty() { @address.readable() } else { @title }
}

fn Listing.doubt(edit self, number: Size, doubt: Doubt) {
  @doubtful_lines.push(DoubtfulLine { number, doubt })
}

// Fails with the Fault that keeps a row out of the list.
fn Listing.add_row(edit self, row: Row, header: Header?, usual_cuts: Int) {
  at = address_position(row.cells, header) else fail Fault.no_address
  written = row.cells[at]
  if row.cells.size == 1 and written.has(' ') { fail Fault.spaces }
  address = Address.read(written) else fail Fault.stray_percent
  if host_of(written) is some(host) {
    if @host is some(known) and known != host { fail Fault.other_host }
    @host = host
  }

  (title, visits) = title_and_visits(row.cells, at, header)
  if @pages.has(address) { @repeats += 1 }
  edit page = @pages.get_or_insert(address, Page { address })
  page.visits += visits
  if page.title.is_empty() { page.title = title }
  if doubt_about_row(row, written, header, usual_cuts) is some(doubt) { @doubt(row.number, doubt) }
}

fn address_position(cells: [Text], header: Header?) -> Int? {
  at = header?.address_in(cells) else return find_address(cells)
  if looks_like_address(cells[at]) { at } else { none }
}

fn title_and_visits(cells: [Text], address_at: Int, header: Header?) -> (Text, Int) {
  if header is some(known) and known.has_room_for(cells) {
    visits = read_count(known.cell(:visits, cells) else "") else 0
    return (known.cell(:title, cells) else "", visits)
  }

  guess_title_and_visits(cells[..address_at].list() + cells[address_at + 1..])
}

// Without a header, a number at either end is the visits. The rest is the title, which may have
// been split at commas of its own.
fn guess_title_and_visits(cells: [Text]) -> (Text, Int) {
  filled = cells.filter(cell => not cell.is_empty())
  if filled.is_empty() { return ("", 0) }
  last = filled.size - 1
  if read_count(filled[last]) is some(visits) { return (filled[..last].join(", "), visits) }
  if read_count(filled[0]) is some(visits) { return (filled[1..].join(", "), visits) }
  (filled.join(", "), 0)
}
