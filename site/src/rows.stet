// Cuts a pasted list into rows, and each row into cells.
import csv
import unicode
import ./cells { looks_like_address }

// A line that's neither blank nor a comment. `number` counts all the lines, from 1. `text` is what
// was cut, which may lack the tabs at the ends of what was `pasted`.
pub data Row { number: Size, pasted: Text, text: Text, cells: List<Text>, cutting: Cutting }

// A row is cut `at_stray_tabs` if it has a tab, and most of the list's other rows don't. One with
// no tab is cut at the list's separator, which is a comma or a semicolon.
pub type Cutting = at_tabs | at_stray_tabs | at_separators(List<Cut>)

// A comma within an address or a number has no space after it.
pub type Cut = tight | spaced

pub fn rows_of(list: Str) -> List<Row> {
  tidy = list.trim_prefix("\u{feff}").replace("\r\n", "\n").replace("\r", "\n")
  lines = tidy.lines()
  separator = separator_of(lines)
  is_tabbed = is_mostly_tabbed(lines, separator)
  var rows = List<Row>()
  for index, pasted in lines {
    text = if is_tabbed { pasted } else { pasted.trim_chars(ascii_set("\t")) }
    if not is_row(text) { continue }
    cutting: Cutting = if not is_cut_at_tabs(text, separator) {
      :at_separators(cuts_in(text, separator))
    } else if is_tabbed {
      :at_tabs
    } else {
      :at_stray_tabs
    }

    divider: csv.Separator = if cutting is :at_separators(_) { separator } else { '\t' }
    cells = cut_at(text, divider).map(cell => unpadded(cell))
    rows.push(Row { number: index + 1, pasted, text, cells, cutting })
  }

  rows
}

// Analytics reports begin with some lines of comments. But "#" may also head a column of row
// numbers, or begin a page's title.
fn is_row(line: Str) -> Bool {
  is_comment = line.starts_with("#")
    and line.bytes is not ['#', ',' | ';' | '\t', ..]
    and not may_have_address(line)
  not is_comment and not line.trim_chars(ascii_set("# \t,;")).is_empty()
}

// This tries every separator, so that a line which is cut at the wrong one still gets a warning.
fn may_have_address(line: Str) -> Bool {
  separators: List<csv.Separator> = ['\t', ',', ';']
  separators.any(it => cut_at(line, it).any(cell => looks_like_address(unpadded(cell))))
}

// This goes by most of the lines, since any one address may have a semicolon of its own.
fn separator_of(lines: [Str]) -> csv.Separator {
  with_semicolons = lines.count(line => line.cut(',').0.has(';'))
  if 2 * with_semicolons > lines.count(is_row) { ';' } else { ',' }
}

// Whether, for a row that has a tab, most of the other rows have one too.
fn is_mostly_tabbed(lines: [Str], separator: csv.Separator) -> Bool {
  rows = lines.filter(is_row)
  2 * (rows.count(line => is_cut_at_tabs(line, separator)) - 1) > rows.size - 1
}

// Whether a line has a tab outside its quoted cells. A separator in such a tab's place would cut
// it.
fn is_cut_at_tabs(line: Str, separator: csv.Separator) -> Bool {
  if not line.has('\t') { return false }
  if line.cut('"').0.has('\t') { return true }
  stand_in = "{Char(separator)}"
  cut_at(line.replace("\t", stand_in), separator)
    != cut_at(line, separator).map(cell => cell.replace("\t", stand_in))
}

// Each line is read by itself, so that a stray quote in one title can't swallow the pages below it.
fn cut_at(line: Str, separator: csv.Separator) -> List<Text> {
  leniency = csv.Leniency { quotes: :allow_stray, trim_around_quotes: true }
  csv.rows(csv.repair(line, separator, leniency), separator).flatten() catch _ {
    line.split(separator).map(cell => Text(cell))
  }
}

// Text that's copied from a document often has unusual spaces, or marks of direction, around it.
fn unpadded(cell: Str) -> Text {
  unicode.trim_where(cell, char => {
    char.is_space()
      or char is '\u{200b}' | '\u{2060}' | '\u{feff}'
      or char is '\u{200e}' | '\u{200f}' | '\u{202a}'..='\u{202e}'
  })
}

// Each place where a line is cut at a comma or a semicolon.
fn cuts_in(line: Str, separator: csv.Separator) -> List<Cut> {
  var cuts = List<Cut>(), is_quoted = false
  for at, byte in line.bytes {
    if byte == '"' { is_quoted = not is_quoted }
    if byte == separator and not is_quoted {
      cuts.push(if line.bytes.get(at + 1) == ' ' { :spaced } else { :tight })
    }
  }

  cuts
}
