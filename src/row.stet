// Finds the columns of the curator's table, and takes one row's cells from them.
import csv
import unicode

// The uncertainty is required too, so that a misspelled heading can't hide what was stated.
pub table Column | darwin_core: Str {
  collection     | "collectionCode"
  specimen       | "catalogNumber"
  latitude       | "decimalLatitude"
  longitude      | "decimalLongitude"
  uncertainty_m  | "coordinateUncertaintyInMeters"
}

// The cells of one row that are used, without the spaces around them.
pub data Row {
  line: Size,
  collection: Text,
  specimen: Text,
  latitude: Text,
  longitude: Text,
  uncertainty_m: Text,
}

// Each of the row's fields is the cell that's under that field's heading.
pub spec fn has_cells(row: Row, headings: [List<u8>], cells: [List<u8>]) -> Bool {
  opaque
  is_cell(row.collection, :collection, headings, cells)
    and is_cell(row.specimen, :specimen, headings, cells)
    and is_cell(row.latitude, :latitude, headings, cells)
    and is_cell(row.longitude, :longitude, headings, cells)
    and is_cell(row.uncertainty_m, :uncertainty_m, headings, cells)
}

spec fn is_cell(text: Str, column: Column, headings: [List<u8>], cells: [List<u8>]) -> Bool {
  any at in 0..min(headings.size, cells.size) {
    is_heading(headings[at], column) and trimmed(cells[at]) == text.bytes
  }
}

spec fn is_heading(heading: [u8], column: Column) -> Bool {
  trimmed(heading).lower_ascii() == column.name.bytes
    or trimmed(heading).lower_ascii() == column.darwin_core.bytes.lower_ascii()
}

spec fn trimmed(cell: [u8]) -> [u8] {
  if cell.size <= Size.max_items() and is_utf8(cell) { unicode.trim(cell).bytes } else { cell }
}

// A reader's column has one of our names only if its heading says so.
pub spec fn are_renamed(names: [Text], headings: [List<u8>]) -> Bool {
  names.size == headings.size and every at, name in names {
    every column: Column { name != column.name or is_heading(headings[at], column) }
  }
}

// Returns none after the last row. `headings` is the table's first row, as it was typed.
pub fn Row.next(edit rows: csv.Reader, headings: ProofOnly<List<List<u8>>>) -> Row? {
  proved require not rows.is_exact() and are_renamed(rows.names, headings)

  spec left = csv.table_of((old rows).remaining(), (old rows).separator_byte())
  claim rows.names == old rows.names and not rows.is_exact()
  claim rows.separator_byte() == (old rows).separator_byte()
  claim if succeeds { (result is none) == left.is_empty() }
  claim if succeeds and result is some(row) {
    has_cells(row, headings, left[0])
      and csv.table_of(rows.remaining(), rows.separator_byte()) == left[1..]
  }

  if not rows.next() { return none }
  prove left.size > 0 and rows.row.size == left[0].size
  Row {
    line: rows.line,
    collection: cell(rows, :collection),
    specimen: cell(rows, :specimen),
    latitude: cell(rows, :latitude),
    longitude: cell(rows, :longitude),
    uncertainty_m: cell(rows, :uncertainty_m),
  }
}

// A quote that isn't meant as one, such as a ditto mark, opens a cell that runs on to the next
// quote. Then the row's first line and its last are each a whole row, when they're cut at every
// separator. Another quoted cell may hold separators too, so they're also counted without those.
pub fn runs_on(cells: [Text], separator: csv.Separator) -> Bool {
  if not cells.any(text => text.has('\n')) { return false }
  if cells_at_ends(cells.join("{Char(separator)}"), separator) == (cells.size, cells.size) {
    return true
  }

  for at, text in cells {
    if cells_at_ends(text, separator) == (cells.size - at, at + 1) { return true }
  }

  false
}

// A header that has taken in a row may have changed its own length by that. So if its first line
// has all the columns that are used, that line's length counts as the header's too.
pub fn header_runs_on(headings: [Text], separator: csv.Separator) -> Bool {
  (first, last) = cells_at_ends(headings.join("{Char(separator)}"), separator) else return false
  below = headings[min(first, headings.size)..]
  runs_on(headings, separator) or (first == last and below.all(it => column_name(it).is_empty()))
}

// Counts the cells on the first line and on the last, if there are several lines.
fn cells_at_ends(text: Str, separator: csv.Separator) -> (Int, Int)? {
  (first_line, some(rest)) = text.cut('\n') else return none
  last_line = rest.cut_last('\n').1 else rest
  (first_line.split(separator).count(), last_line.split(separator).count())
}

// Returns the separator under which the headings have the most of the columns. The rows only break
// a tie, as when they have none.
pub fn separator_of(table: Str) -> csv.Separator {
  separators: List<csv.Separator> = [csv.guess_separator(table), ',', ';', '\t', '|']
  separators.max_by(it => columns_found(table, it)) else panic("there are separators")
}

// A stray quote can hide headings from the reader, so they're also counted without quoting. The
// reader's own count comes second.
fn columns_found(table: Str, separator: csv.Separator) -> (Int, Int) {
  as_read = headings_of(table, separator).map(it => column_name(it))
  as_typed = plain_headings(table, separator).map(it => column_name(it))
  in_read = Column.all.count(it => as_read.has(it.name))
  (max(in_read, Column.all.count(it => as_typed.has(it.name))), in_read)
}

// There are none if the first row can't be read.
pub fn headings_of(table: Str, separator: csv.Separator) -> List<Text> {
  var rows = csv.reader(table, separator)
  has_headings = rows.next() catch _ { false }
  if has_headings { rows.row } else { [] }
}

// The table's first line, cut at every separator.
pub fn plain_headings(table: Str, separator: csv.Separator) -> List<Str> {
  table.trim_prefix("\u{feff}").trim_start().cut('\n').0.split(separator).list()
}

// A column that isn't used gets no name, so that it can't clash with another.
pub fn column_name(heading: Str) -> Text {
  claim every column: Column { result != column.name or is_heading(heading, column) }

  name = unicode.trim(heading).lower_ascii()
  column = Column.all.first_where(it => name == it.name or name == it.darwin_core.lower_ascii())
  column?.name else ""
}

fn cell(row: csv.Reader, column: Column) -> Text {
  unicode.trim(row.get(column.name) else panic("the header has every column"))
}
