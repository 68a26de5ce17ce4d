// Reads a list of pages, as it's pasted from a spreadsheet, a crawler or an analytics report.
import csv
import unicode
import ./address { Address, host_of }

pub data Page { address: Address, title: Text = "", visits: Int = 0 }

pub table Fault | explanation: Str {
  no_address    | "has no address such as /about or https://example.com/about"
  stray_percent | "has a % in its address that should be written %25"
  spaces        | "needs a tab or a comma after its address, or %20 for a space within it"
  other_host    | "is on another host than the lines above it"
}

pub data BadLine { key number: Size, text: Text, fault: Fault }

// A line that's used, but perhaps not as it was meant.
pub table Doubt | explanation: Str {
  extra_cut     | "may have been cut in the wrong place. If its address or its visits have a comma or a semicolon, put them in quotes"
  stray_tab     | "was cut at a tab, which leaves a comma or a semicolon in its address. If the tab is a stray one, take it out"
  odd_visits    | "has visits that aren't a whole number, so they count as 0"
  no_titles     | "is a header with no column called “Title”, so no titles are read"
  no_visits     | "is a header with no column called “Visits”, so no visits are read"
}

pub data DoubtfulLine { number: Size, doubt: Doubt }

pub type Role = address | title | visits

// A header's column that was read. `number` counts from 1.
pub data Column { key role: Role, number: Int, name: Text }

// `repeats` counts the lines whose address was listed already. Their visits are added to it.
pub data Listing {
  pages: Map<Address, Page> = Map(),
  host: Text? = none,
  columns: List<Column> = [],
  bad_lines: List<BadLine> = [],
  doubtful_lines: List<DoubtfulLine> = [],
  repeats: Int = 0,
}

// Where a header row says that the address, the title and the visits are.
type Header { size: Int, address: Int?, title: Int?, visits: Int? }

const address_words: List<Text> = ["url", "address", "path", "page", "link"]
const title_words: List<Text> = ["title", "name"]
const visit_words: List<Text> = ["visit", "views", "session", "clicks", "hits", "users"]

// A column whose whole name is one of these comes before any other that could be meant.
const plain_addresses: List<Text> = ["url", "address", "path", "page", "page path"]
const plain_titles: List<Text> = ["title", "page title"]
const plain_visits: List<Text> = ["visits", "views", "pageviews", "sessions", "clicks"]

// A column with one of these is about something else, as "Image URL" and "Last visited" are.
const misleading_words: List<Text> = [
  "referr", "image", "canonical", "redirect", "host", "author", "length", "visited", "duration",
  "per user", "per session", "review",
]

// A line with "links.html" is a page that lacks its slash, and not a header.
const file_endings: List<Text> = [".htm", ".php", ".asp", ".pdf"]

// This many rows show which columns hold addresses.
const sampled_rows = 50

// Longer numbers are ids or timestamps. The limit also keeps every total well within an Int.
const max_count_digits = 10

pub fn Listing.read(text: Str) -> Listing {
  // The rules go by a page's key, and the screens by its own address.
  claim every address, page in result.pages { page.address == address }

  tidy = text.trim_prefix("\u{feff}").replace("\r\n", "\n").replace("\r", "\n")
  pasted = tidy.lines()
  separator = separator_of(pasted)
  is_tabbed = is_mostly_tabbed(pasted.filter(is_row), separator)
  lines = pasted.map(line => if is_tabbed { line } else { line.trim_chars(ascii_set("\t")) })
  row_lines = lines.filter(is_row)
  first_row = row_lines.first() else return Listing {}
  top_rows = row_lines.first_items(sampled_rows).map(line => cells_of(line, separator))
  header = read_header(top_rows[0], top_rows[1..])
  usual_cuts = usual_tight_cuts(row_lines, separator)
  var listing = Listing { columns: header?.columns_read(top_rows[0]) else [] }
  for index, line in lines {
    if not is_row(line) { continue }
    (number, cells) = (index + 1, cells_of(line, separator))
    if header is some(columns) and line == first_row {
      for doubt in columns.doubts() { listing.doubt(number, doubt) }
      continue
    }

    written = listing.add_row(cells, header) catch fault {
      listing.bad_lines.push(BadLine { number, text: pasted[index], fault })
      continue
    }

    if not is_tabbed
        and is_cut_at_tabs(line, separator)
        and (written.has(',') or written.has(';')) {
      listing.doubt(number, :stray_tab)
    } else if has_extra_cut(cuts_in(line, separator), usual_cuts) {
      listing.doubt(number, :extra_cut)
    } else if header is some(columns) and columns.misses_visits(cells) {
      listing.doubt(number, :odd_visits)
    }
  }

  listing
}

pub fn Listing.visits(self) -> Int { @pages.map((_, page) => page.visits).sum() }

pub fn Page.name(self) -> Text {
  if @title.is_empty() { @address.readable() } else { @title }
}

fn Listing.doubt(edit self, number: Size, doubt: Doubt) {
  @doubtful_lines.push(DoubtfulLine { number, doubt })
}

// Returns the cell that was taken for the address.
fn Listing.add_row(edit self, cells: [Text], header: Header?) -> Text {
  at = match header {
    some(columns) if columns.address_in(cells) is some(column) => column
    else => find_address(cells) else fail Fault.no_address
  }

  if not looks_like_address(cells[at]) { fail Fault.no_address }
  if cells.size == 1 and cells[at].has(' ') { fail Fault.spaces }
  address = Address.read(cells[at]) else fail Fault.stray_percent
  if host_of(cells[at]) is some(host) {
    if @host is some(known) and known != host { fail Fault.other_host }
    @host = host
  }

  (title, visits) = match header {
    some(columns) if cells.size <= columns.size => columns.pick(cells)
    else => guess_title_and_visits(cells[..at].list() + cells[at + 1..])
  }

  if @pages.has(address) { @repeats += 1 }
  edit page = @pages.get_or_insert(address, Page { address })
  page.visits += visits
  if page.title.is_empty() { page.title = title }
  cells[at]
}

// A title such as "Node.js/React" could pass for an address with no scheme, so those come second.
fn find_address(cells: [Text]) -> Int? {
  sure = cells.find_where(is_surely_address)
  if sure is none { cells.find_where(looks_like_address) } else { sure }
}

fn is_surely_address(cell: Str) -> Bool {
  (cell.starts_with("/") or cell.contains("://")) and looks_like_address(cell)
}

fn looks_like_address(cell: Str) -> Bool { Address.read(cell.replace("%", "")) is not none }

// Analytics reports begin with some lines of comments. But "#" may also head a column of row
// numbers, or begin a page's title.
fn is_row(line: Str) -> Bool {
  is_comment = line.starts_with("#")
    and line.bytes is not ['#', ',' | ';' | '\t', ..]
    and not may_have_address(line)
  not is_comment and not line.trim_chars(ascii_set("# \t,;")).is_empty()
}

// This tries every separator, so that a line which is cut at the wrong one still gets a warning.
fn may_have_address(line: Str) -> Bool {
  separators: List<csv.Separator> = ['\t', ',', ';']
  separators.any(it => cut_at(line, it).any(cell => looks_like_address(unpadded(cell))))
}

// This goes by most of the lines, since any one address may have a semicolon of its own.
fn separator_of(lines: [Str]) -> csv.Separator {
  with_semicolons = lines.count(line => line.cut(',').0.has(';'))
  if 2 * with_semicolons > lines.count(is_row) { ';' } else { ',' }
}

// Whether, for a row that has a tab, most of the other rows have one too.
fn is_mostly_tabbed(rows: [Str], separator: csv.Separator) -> Bool {
  2 * (rows.count(line => is_cut_at_tabs(line, separator)) - 1) > rows.size - 1
}

// Whether a line has a tab outside its quoted cells. A separator in such a tab's place would cut
// it.
fn is_cut_at_tabs(line: Str, separator: csv.Separator) -> Bool {
  if not line.has('\t') { return false }
  if line.cut('"').0.has('\t') { return true }
  stand_in = "{Char(separator)}"
  cut_at(line.replace("\t", stand_in), separator)
    != cut_at(line, separator).map(cell => cell.replace("\t", stand_in))
}

fn cells_of(line: Str, usual_separator: csv.Separator) -> List<Text> {
  separator: csv.Separator = if is_cut_at_tabs(line, usual_separator) {
    '\t'
  } else {
    usual_separator
  }

  cut_at(line, separator).map(cell => unpadded(cell))
}

// Each line is read by itself, so that a stray quote in one title can't swallow the pages below it.
fn cut_at(line: Str, separator: csv.Separator) -> List<Text> {
  leniency = csv.Leniency { quotes: :allow_stray, trim_around_quotes: true }
  csv.rows(csv.repair(line, separator, leniency), separator).flatten() catch _ {
    line.split(separator).map(cell => Text(cell))
  }
}

// Text that's copied from a document often has unusual spaces, or marks of direction, around it.
fn unpadded(cell: Str) -> Text {
  unicode.trim_where(cell, char => {
    char.is_space()
      or char is '\u{200b}' | '\u{2060}' | '\u{feff}'
      or char is '\u{200e}' | '\u{200f}' | '\u{202a}'..='\u{202e}'
  })
}

// A comma within an address or a number has no space after it.
type Cut = tight | spaced

// Each place where a line is cut at a comma or a semicolon.
fn cuts_in(line: Str, separator: csv.Separator) -> List<Cut> {
  if is_cut_at_tabs(line, separator) { return [] }
  var cuts = List<Cut>(), is_quoted = false
  for at, byte in line.bytes {
    if byte == '"' { is_quoted = not is_quoted }
    if byte == separator and not is_quoted {
      cuts.push(if line.bytes.get(at + 1) == ' ' { :spaced } else { :tight })
    }
  }

  cuts
}

fn usual_tight_cuts(rows: [Str], separator: csv.Separator) -> Int {
  counts = rows.map(line => cuts_in(line, separator).count(cut => cut == :tight)).sorted()
  counts[(counts.size - 1) / 2]
}

// "/a,b" may be an address, or an address and a title. So this asks only if a line stands out from
// the others, or puts a space after some of its own separators.
fn has_extra_cut(cuts: [Cut], usual_cuts: Int) -> Bool {
  is_spaced = cuts.first() == Cut.spaced or cuts.last() == Cut.spaced
  cuts.count(cut => cut == :tight) > if is_spaced { 0 } else { usual_cuts }
}

fn read_header(cells: [Text], rows: [List<Text>]) -> Header? {
  names = cells.map(cell => cell.lower_ascii())
  if cells.any(looks_like_address) or not names.any(name => has_any(name, address_words)) {
    return none
  }

  if names.any(name => has_any(name, file_endings)) { return none }
  title = find_column(names, plain_titles, title_words)
  with_addresses = List.filled_by(names.size, at => Int(at)).filter(at => {
    2 * rows.count(row => row.get(at) is some(cell) and looks_like_address(cell)) > rows.size
  })

  address = with_addresses.min_by(at => {
    (
      not plain_addresses.has(names[at]),
      at == title or has_any(names[at], misleading_words),
      not has_any(names[at], address_words),
    )
  })

  Header { size: names.size, address, title, visits: find_column(names, plain_visits, visit_words) }
}

fn find_column(names: [Text], plain: [Text], words: [Text]) -> Int? {
  has_plain = names.any(name => plain.has(name))
  for word in words {
    found = names.find_where(name => {
      name.contains(word)
        and if has_plain { plain.has(name) } else { not has_any(name, misleading_words) }
    })

    if found is not none { return found }
  }

  none
}

fn has_any(name: Str, words: [Text]) -> Bool { words.any(word => name.contains(word)) }

// A line with a cell too many or too few may be out of step with the header.
fn Header.address_in(self, cells: [Text]) -> Int? {
  if cells.size == @size or is_surely_address(try cell_at(cells, @address)) {
    @address
  } else {
    none
  }
}

fn Header.columns_read(self, names: [Text]) -> List<Column> {
  [(Role.address, @address), (Role.title, @title), (Role.visits, @visits)].filter_map(
    ((role, column)) => {
      at = try column
      Column { role, number: at + 1, name: names[at] }
    }
  )
}

fn Header.pick(self, cells: [Text]) -> (Text, Int) {
  (cell_at(cells, @title) else "", read_count(cell_at(cells, @visits) else "") else 0)
}

// A missing column matters only if there's another that may have been meant for it.
fn Header.doubts(self) -> List<Doubt> {
  var missing = List<Doubt>()
  if @title is none { missing.push(:no_titles) }
  if @visits is none { missing.push(:no_visits) }
  columns_read = 3 - missing.size
  if @size > columns_read { missing } else { [] }
}

fn Header.misses_visits(self, cells: [Text]) -> Bool {
  cell = cell_at(cells, @visits) else return false
  cells.size <= @size and cell.bytes.any(byte => byte.is_digit()) and read_count(cell) is none
}

fn cell_at(cells: [Text], column: Int?) -> Text? { try cells.get(try column) }

// Without a header, a number at either end is the visits. The rest is the title, which may have
// been split at commas of its own.
fn guess_title_and_visits(cells: [Text]) -> (Text, Int) {
  filled = cells.filter(cell => not cell.is_empty())
  if filled.is_empty() { return ("", 0) }
  last = filled.size - 1
  if read_count(filled[last]) is some(visits) { return (filled[..last].join(", "), visits) }
  if read_count(filled[0]) is some(visits) { return (filled[1..].join(", "), visits) }
  (filled.join(", "), 0)
}

// Reads 1200, which may also be written as 1,200 or 1.200 or 1 200.
fn read_count(cell: Str) -> Int? {
  spaced = cell.replace("\u{a0}", " ").replace("\u{202f}", " ")
  groups = spaced.split_in(ascii_set(",. '"))
  var digits = ""
  for index, group in groups {
    if index > 0 and group.size != 3 { return none }
    digits.add(group)
  }

  if digits.size > max_count_digits { return none }
  digits.parse_digits(10)
}
