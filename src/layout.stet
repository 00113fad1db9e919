// Writes new uncertainties and their remarks into the curator's own table, and keeps all the rest.
import unicode
import ./archive { Archive }
import ./dialect { Dialect }
import ./headings { Column, column_name, is_remarks, remarks_heading }
import ./revision { Revision }

const byte_order_mark = "\u{feff}"

// Where a table's two columns are, counted from 0. A remarks column that's added comes last.
pub type Layout { dialect: Dialect, uncertainty_at: Size, remarks_at: Size, adds_remarks: Bool }
  claim @uncertainty_at != @remarks_at

pub fn Layout.of(archive: Archive) -> Layout {
  headings = archive.headings
  remarks_at = headings.find_where(it => is_remarks(it))
  Layout {
    dialect: archive.dialect,
    uncertainty_at: headings.find_where(it => column_name(it) == Column.uncertainty_m.name)
      else panic("the header has every column"),
    remarks_at: remarks_at else headings.size,
    adds_remarks: remarks_at is none,
  }
}

// One of the table's lines as it was typed, with the CR of its line end if it has one.
data TableLine { text: Str, role: Role }

// The rows below the headings are counted from 0, as the archive counts them.
type Role = blank | headings | record(Size)

fn TableLine.row(self) -> Str { @text.trim_suffix("\r") }

spec fn rows_in(lines: [Str]) -> Int { lines.count(line => line != "" and line != "\r") }

spec fn role_after(rows_above: Int, line: Str) -> Role {
  if line == "" or line == "\r" { return :blank }
  if rows_above == 0 { :headings } else { :record(rows_above - 1) }
}

// Says which of the lines are rows, and which row each is.
fn find_rows(lines: [Str]) -> List<TableLine> {
  claim result.size == lines.size
  claim every at, text in lines {
    result[at].text == text and result[at].role == role_after(rows_in(lines[..at]), text)
  }

  claim result.count(it => it.role is not :blank) == rows_in(lines)

  var found = List<TableLine>(), rows_above = 0
  for done, text in lines {
    invariant found.size == done and rows_above == rows_in(lines[..done])

    if text.trim_suffix("\r").is_empty() {
      found.push(TableLine { text, role: :blank })
      continue
    }

    found.push(TableLine {
      text,
      role: if rows_above == 0 { :headings } else { :record(rows_above - 1) },
    })

    rows_above += 1
  }

  found
}

// Returns the table's byte-order mark, if it has one, and the lines after it.
fn Layout.cut(self, table: Str) -> (Str, List<Str>) {
  start = if table.starts_with(byte_order_mark) { byte_order_mark } else { "" }
  (start, @dialect.lines(table[start.size..]))
}

// Returns each row's remarks, without the quotes around them. `table` is the text that the archive
// was read from.
pub fn Layout.remarks(self, table: Str) -> List<Str> {
  (_, lines) = @cut(table)
  find_rows(lines).filter(line => line.role is :record(_)).map(line => {
    if @adds_remarks { "" } else { @text_of(@dialect.cells(line.row())[@remarks_at]) }
  })
}

// `table` is the text that the archive was read from, and each of its rows has a revision or none.
pub fn Layout.fill(self, table: Str, revisions: [Revision?]) -> Text {
  claim any Layout.fill_lines(_, lines, given) returned filled {
    any start in ["", byte_order_mark] {
      given == revisions
        and table.bytes == start.bytes + lines.map(it => it.bytes).join("\n")
        and result.bytes == start.bytes + filled.map(it => it.bytes).join("\n")
    }
  }

  (start, lines) = @cut(table)
  start + @fill_lines(lines, revisions).join("\n")
}

// A blank line is kept, and any other has its own row, filled, before its own line end.
spec fn Layout.is_filled(
  self,
  line: Str,
  filled: [u8],
  rows_above: Int,
  revisions: [Revision?],
) -> Bool {
  row = line.trim_suffix("\r")
  ending = line.bytes[row.size..]
  if row.is_empty() { return filled == line.bytes }
  if rows_above == 0 {
    return filled == @with_column(row, remarks_heading).bytes + ending
  }

  revisions.get(rows_above - 1) is some(revision)
    and filled == @fill_row(row, revision).bytes + ending
}

fn Layout.fill_lines(self, lines: [Str], revisions: [Revision?]) -> List<Text> {
  // **Every row in its place.**
  claim result.size == lines.size and rows_in(lines) == revisions.size + 1
  claim every at, line in lines {
    @is_filled(line, result[at], rows_in(lines[..at]), revisions)
  }

  found = find_rows(lines)
  if found.count(it => it.role is not :blank) != revisions.size + 1 {
    panic("the table has the rows that were read")
  }

  found.map(line => @fill_line(line, revisions))
}

fn Layout.fill_line(self, line: TableLine, revisions: [Revision?]) -> Text {
  row = line.row()
  match line.role {
    :blank => line.text
    :headings => @with_column(row, remarks_heading) + line.text[row.size..]
    :record(index) => @fill_row(row, revisions[index]) + line.text[row.size..]
  }
}

fn Layout.with_column(self, row: Str, cell: Str) -> Text {
  claim result.bytes
    == if @adds_remarks { row.bytes + [@dialect.separator] + cell.bytes } else { row.bytes }

  if @adds_remarks { "{row}{Char(@dialect.separator)}{cell}" } else { row }
}

fn Layout.fill_row(self, row: Str, revision: Revision?) -> Text {
  spec typed = @with_column(row, "")
  claim if revision is some(change) {
    result.bytes
      == @revise(@dialect.cells(typed), change).map(it => it.bytes).join([@dialect.separator])
  } else {
    result == typed
  }

  widened = @with_column(row, "")
  change = revision else return widened
  @revise(@dialect.cells(widened), change).join("{Char(@dialect.separator)}")
}

spec fn holds(cell: [u8], text: [u8]) -> Bool { cell == text or cell == "\"" + text + "\"" }

fn Layout.revise(self, cells: [Str], revision: Revision) -> List<Text> {
  // **Nothing else changes.**
  claim result.size == cells.size
  claim every at, cell in cells {
    at == @uncertainty_at or at == @remarks_at or result[at] == cell
  }

  // A new figure always comes with its remark, which only replaces a blank.
  spec earlier = @dialect.between_quotes(cells[@remarks_at]) else cells[@remarks_at]
  spec kept = if unicode.trim(earlier).is_empty() { [] } else { earlier.bytes + " | " }
  claim holds(result[@uncertainty_at], revision.meters)
  claim holds(result[@remarks_at], kept + revision.remark.bytes)

  var revised = cells.map(cell => "{cell}")
  revised[@uncertainty_at] = @retyped(cells[@uncertainty_at], revision.meters)
  revised[@remarks_at] = @with_remark(cells[@remarks_at], revision.remark)
  revised
}

fn Layout.with_remark(self, cell: Str, remark: Str) -> Text {
  earlier = @text_of(cell)
  @retyped(cell, if unicode.trim(earlier).is_empty() { remark } else { "{earlier} | {remark}" })
}

fn Layout.text_of(self, cell: Str) -> Str { @dialect.between_quotes(cell) else cell }

// A cell keeps its quotes. It only needs new ones if the table is separated by bars.
fn Layout.retyped(self, cell: Str, text: Str) -> Text {
  is_quoted = @dialect.between_quotes(cell) is not none or text.has(@dialect.separator)
  if is_quoted { "\"{text}\"" } else { text }
}
