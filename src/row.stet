// Takes one row's cells from the columns that headings.stet has named.
import csv
import unicode
import ./headings { Column, are_renamed, is_heading, trimmed }

// The cells of one row that are used, without the spaces around them.
pub data Row {
  line: Size,
  collection: Text,
  specimen: Text,
  latitude: Text,
  longitude: Text,
  uncertainty_m: Text,
}

// Each of the row's fields is the cell that's under that field's heading.
pub spec fn has_cells(row: Row, headings: [List<u8>], cells: [List<u8>]) -> Bool {
  opaque
  is_cell(row.collection, :collection, headings, cells)
    and is_cell(row.specimen, :specimen, headings, cells)
    and is_cell(row.latitude, :latitude, headings, cells)
    and is_cell(row.longitude, :longitude, headings, cells)
    and is_cell(row.uncertainty_m, :uncertainty_m, headings, cells)
}

spec fn is_cell(text: Str, column: Column, headings: [List<u8>], cells: [List<u8>]) -> Bool {
  any at in 0..min(headings.size, cells.size) {
    is_heading(headings[at], column) and trimmed(cells[at]) == text.bytes
  }
}

// Returns none after the last row. `headings` is the table's first row, as it was typed.
pub fn Row.next(edit rows: csv.Reader, headings: ProofOnly<List<List<u8>>>) -> Row? {
  proved require not rows.is_exact() and are_renamed(rows.names, headings)

  spec left = csv.table_of((old rows).remaining(), (old rows).separator_byte())
  claim rows.names == old rows.names and not rows.is_exact()
  claim rows.separator_byte() == (old rows).separator_byte()
  claim if succeeds { (result is none) == left.is_empty() }
  claim if succeeds and result is some(row) {
    has_cells(row, headings, left[0])
      and csv.table_of(rows.remaining(), rows.separator_byte()) == left[1..]
  }

  if not rows.next() { return none }
  prove left.size > 0 and rows.row.size == left[0].size
  Row {
    line: rows.line,
    collection: cell(rows, :collection),
    specimen: cell(rows, :specimen),
    latitude: cell(rows, :latitude),
    longitude: cell(rows, :longitude),
    uncertainty_m: cell(rows, :uncertainty_m),
  }
}

fn cell(row: csv.Reader, column: Column) -> Text {
  unicode.trim(row.get(column.name) else panic("the header has every column"))
}
