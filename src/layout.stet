// Writes new uncertainties and their remarks into the curator's own table, and keeps all the rest.
import unicode
import ./archive { Archive }
import ./dialect { Dialect }
import ./revision { Revision }
import ./row { Column, column_name, headings_of, plain_headings, separator_of }

pub const remarks_heading = "georeferenceRemarks"
const byte_order_mark = "\u{feff}"

// Where a table's two columns are, counted from 0. A remarks column that's added comes last.
pub type Layout { dialect: Dialect, uncertainty_at: Size, remarks_at: Size, adds_remarks: Bool }
  claim @uncertainty_at != @remarks_at

pub fn Layout.of(archive: Archive) -> Layout {
  headings = archive.headings
  remarks_at = headings.find_where(it => is_remarks(it))
  Layout {
    dialect: archive.dialect,
    uncertainty_at: headings.find_where(it => column_name(it) == Column.uncertainty_m.name)
      else panic("the header has every column"),
    remarks_at: remarks_at else headings.size,
    adds_remarks: remarks_at is none,
  }
}

// The reader refuses a heading that's repeated exactly, and doesn't name it. So this is asked
// before the table is read, of its headings both with their quoting and without.
pub fn has_two_remarks(table: Str) -> Bool {
  plain_headings(table, '\t').count(it => is_remarks(it)) > 1
    or headings_of(table, separator_of(table)).count(it => is_remarks(it)) > 1
}

fn is_remarks(heading: Str) -> Bool {
  unicode.trim(heading).lower_ascii() == remarks_heading.lower_ascii()
}

// Returns each row's remarks, without the quotes around them. `table` is the text that the archive
// was read from.
pub fn Layout.remarks(self, table: Str) -> List<Str> {
  lines = @dialect.lines(table.trim_prefix(byte_order_mark))
  rows = lines.map(line => line.trim_suffix("\r")).filter(row => not row.is_empty())
  rows[1..].map(row => {
    cell = if @adds_remarks { "" } else { @dialect.cells(row)[@remarks_at] }
    @dialect.between_quotes(cell) else cell
  })
}

// `table` is the text that the archive was read from, and each of its rows has a revision or none.
pub fn Layout.fill(self, table: Str, revisions: [Revision?]) -> Text {
  claim any Layout.fill_lines(_, lines, given) returned filled {
    any start in ["", byte_order_mark] {
      given == revisions
        and table.bytes == start.bytes + lines.map(it => it.bytes).join("\n")
        and result.bytes == start.bytes + filled.map(it => it.bytes).join("\n")
    }
  }

  start = if table.starts_with(byte_order_mark) { byte_order_mark } else { "" }
  start + @fill_lines(@dialect.lines(table[start.size..]), revisions).join("\n")
}

// A blank line is kept, and any other has its own row, filled, before its own line end.
spec fn Layout.is_filled(
  self,
  line: Str,
  filled: [u8],
  rows_above: Int,
  revisions: [Revision?],
) -> Bool {
  row = line.trim_suffix("\r")
  ending = line.bytes[row.size..]
  if row.is_empty() { return filled == line.bytes }
  if rows_above == 0 {
    return filled == @with_column(row, remarks_heading).bytes + ending
  }

  revisions.get(rows_above - 1) is some(revision)
    and filled == @fill_row(row, revision).bytes + ending
}

spec fn rows_in(lines: [Str]) -> Int { lines.count(line => line != "" and line != "\r") }

fn Layout.fill_lines(self, lines: [Str], revisions: [Revision?]) -> List<Text> {
  // **Every row in its place.**
  claim result.size == lines.size and rows_in(lines) == revisions.size + 1
  claim every at, line in lines {
    @is_filled(line, result[at], rows_in(lines[..at]), revisions)
  }

  var filled = List<Text>(), rows_above = 0
  for done, line in lines {
    invariant filled.size == done and rows_above == rows_in(lines[..done])

    row = line.trim_suffix("\r")
    if row.is_empty() {
      filled.push(line)
      continue
    }

    new_row = if rows_above == 0 {
      @with_column(row, remarks_heading)
    } else {
      @fill_row(row, revisions[rows_above - 1])
    }

    filled.push(new_row + line[row.size..])
    rows_above += 1
  }

  if rows_above != revisions.size + 1 { panic("the table has the rows that were read") }
  filled
}

fn Layout.with_column(self, row: Str, cell: Str) -> Text {
  claim result.bytes
    == if @adds_remarks { row.bytes + [@dialect.separator] + cell.bytes } else { row.bytes }

  if @adds_remarks { "{row}{Char(@dialect.separator)}{cell}" } else { row }
}

fn Layout.fill_row(self, row: Str, revision: Revision?) -> Text {
  spec typed = @with_column(row, "")
  claim if revision is some(change) {
    result.bytes
      == @revise(@dialect.cells(typed), change).map(it => it.bytes).join([@dialect.separator])
  } else {
    result == typed
  }

  widened = @with_column(row, "")
  change = revision else return widened
  @revise(@dialect.cells(widened), change).join("{Char(@dialect.separator)}")
}

spec fn holds(cell: [u8], text: [u8]) -> Bool { cell == text or cell == "\"" + text + "\"" }

fn Layout.revise(self, cells: [Str], revision: Revision) -> List<Text> {
  // **Nothing else changes.**
  claim result.size == cells.size
  claim every at, cell in cells {
    at == @uncertainty_at or at == @remarks_at or result[at] == cell
  }

  // A new figure always comes with its remark, which only replaces a blank.
  spec earlier = @dialect.between_quotes(cells[@remarks_at]) else cells[@remarks_at]
  spec kept = if unicode.trim(earlier).is_empty() { [] } else { earlier.bytes + " | " }
  claim holds(result[@uncertainty_at], revision.meters)
  claim holds(result[@remarks_at], kept + revision.remark.bytes)

  var revised = cells.map(cell => "{cell}")
  revised[@uncertainty_at] = @retyped(cells[@uncertainty_at], revision.meters)
  revised[@remarks_at] = @with_remark(cells[@remarks_at], revision.remark)
  revised
}

fn Layout.with_remark(self, cell: Str, remark: Str) -> Text {
  earlier = @dialect.between_quotes(cell) else cell
  @retyped(cell, if unicode.trim(earlier).is_empty() { remark } else { "{earlier} | {remark}" })
}

// A cell keeps its quotes. It only needs new ones if the table is separated by bars.
fn Layout.retyped(self, cell: Str, text: Str) -> Text {
  is_quoted = @dialect.between_quotes(cell) is not none or text.has(@dialect.separator)
  if is_quoted { "\"{text}\"" } else { text }
}
