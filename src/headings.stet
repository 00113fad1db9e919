// Reads a table's headings: which separator they have, which columns they name, and whether a stray
// quote has spoiled them.
import csv
import unicode
import ./run_on { RunOnQuote, cells_at_ends, runs_on }

// The uncertainty is required too, so that a misspelled heading can't hide what was stated.
pub table Column | darwin_core: Str {
  collection     | "collectionCode"
  specimen       | "catalogNumber"
  latitude       | "decimalLatitude"
  longitude      | "decimalLongitude"
  uncertainty_m  | "coordinateUncertaintyInMeters"
}

pub const remarks_heading = "georeferenceRemarks"

pub data MissingColumn { column: Column }

pub spec fn is_heading(heading: [u8], column: Column) -> Bool {
  trimmed(heading).lower_ascii() == column.name.bytes
    or trimmed(heading).lower_ascii() == column.darwin_core.bytes.lower_ascii()
}

pub spec fn trimmed(cell: [u8]) -> [u8] {
  if cell.size <= Size.max_items() and is_utf8(cell) { unicode.trim(cell).bytes } else { cell }
}

// A reader's column has one of our names only if its heading says so.
pub spec fn are_renamed(names: [Text], headings: [List<u8>]) -> Bool {
  names.size == headings.size and every at, name in names {
    every column: Column { name != column.name or is_heading(headings[at], column) }
  }
}

// A column that isn't used gets no name, so that it can't clash with another.
pub fn column_name(heading: Str) -> Text {
  claim every column: Column { result != column.name or is_heading(heading, column) }

  name = unicode.trim(heading).lower_ascii()
  column = Column.all.first_where(it => name == it.name or name == it.darwin_core.lower_ascii())
  column?.name else ""
}

pub fn is_remarks(heading: Str) -> Bool {
  unicode.trim(heading).lower_ascii() == remarks_heading.lower_ascii()
}

// A stray quote can hide headings from the reader, so they're read in two ways. `quoted` is the
// reader's first row, or empty if it can't read one. `plain` is the first line, cut at every
// separator.
data Headings { separator: csv.Separator, quoted: List<Text>, plain: List<Text> }

fn Headings.of(table: Str, separator: csv.Separator) -> Headings {
  var rows = csv.reader(table, separator)
  has_row = rows.next() catch _ { false }
  first_line = table.trim_prefix("\u{feff}").trim_start().cut('\n').0
  Headings {
    separator,
    quoted: if has_row { rows.row } else { [] },
    plain: first_line.split(separator).map(it => "{it}"),
  }
}

// Returns the separator under which the headings have the most of the columns. The rows only break
// a tie, as when they have none.
pub fn separator_of(table: Str) -> csv.Separator {
  separators: List<csv.Separator> = [csv.guess_separator(table), ',', ';', '\t', '|']
  separators.max_by(it => Headings.of(table, it).rank()) else panic("there are separators")
}

// How many columns are found in either way, and then how many the reader finds.
fn Headings.rank(self) -> (Int, Int) {
  (quoted, plain) = (columns_in(@quoted).size, columns_in(@plain).size)
  (max(quoted, plain), quoted)
}

fn columns_in(headings: [Text]) -> List<Column> {
  names = headings.map(it => column_name(it))
  Column.all.filter(it => names.has(it.name))
}

// The reader refuses a heading that's repeated exactly, and doesn't name it. So this is asked
// before the table is read, for both of the ways in which it may be.
pub fn has_two_remarks(table: Str) -> Bool {
  Headings.of(table, '\t').plain.count(it => is_remarks(it)) > 1
    or Headings.of(table, separator_of(table)).quoted.count(it => is_remarks(it)) > 1
}

// Gives each of a new reader's columns our name for it, and fails unless they're all there. `table`
// is the text that it's reading.
pub fn name_columns(edit rows: csv.Reader, table: Str, separator: csv.Separator) {
  claim if succeeds {
    are_renamed(rows.names, (old rows).names.map(it => copy it.bytes))
  }

  claim rows.remaining() == (old rows).remaining() and rows.is_exact() == (old rows).is_exact()
  claim rows.separator_byte() == (old rows).separator_byte()

  headings = Headings.of(table, separator)
  if headings.have_taken_in_a_row() { fail RunOnQuote { line: rows.line } }
  rows.rename_columns(heading => column_name(heading))
  column = Column.all.first_where(it => not rows.names.has(it.name)) else return
  if headings.have_taken_in(column) { fail RunOnQuote { line: rows.line } }
  fail MissingColumn { column }
}

// A header that has taken in a row may have changed its own length by that. So if its first line
// has all the columns that are used, that line's length counts as the header's too.
fn Headings.have_taken_in_a_row(self) -> Bool {
  (first, last) = cells_at_ends(@quoted.join("{Char(@separator)}"), @separator) else return false
  below = @quoted[min(first, @quoted.size)..]
  runs_on(@quoted, @separator) or (first == last and columns_in(below).is_empty())
}

// Whether a column that the reader lacks was typed, inside a quote that runs on to a later line.
fn Headings.have_taken_in(self, column: Column) -> Bool {
  columns_in(@plain).has(column) and @quoted.any(it => it.has('\n'))
}
