import csv

// What a person may type in a note or a remark, whether or not the table can then be read.
table Scrawl | text: Str {
  empty      | ""
  word       | " Moshi "
  ditto      | "\""
  two        | "\"\""
  seconds    | "15\""
  quoted     | "\"a,b\""
  two_lines  | "\"a,,\r\n,,,,b\""
  blank_line | "\"\n\""
  lone_cr    | "\"\r"
}

data Scrawled { note: Scrawl, remark: Scrawl, stated: u8? }
type ScrawledRows = List<Scrawled> where it.size <= 3

fn cells_in(table: Str, dialect: Dialect) -> List<List<Text>> {
  if dialect.has_quoting { return csv.rows(table, dialect.separator) }
  table.lines().map(line => line.split('\t').map(cell => "{cell}"))
}

test "whatever was typed, a fill only raises uncertainties and adds remarks, and does so once" (
  rows: ScrawledRows,
  has_remarks: Bool,
) {
  var typed = "collection,specimen,latitude,longitude,note,uncertainty_m,"
  typed.add(if has_remarks { "georeferenceRemarks" } else { "comment" })
  for row in rows {
    stated = row.stated.map(meters => "{meters}") else ""
    typed.add("\nA,x,41.529,-72.318,{row.note.text},{stated},{row.remark.text}")
  }

  table = typed.replace(",", each(",", "\t", "|"))
  archive = Archive.read(table) catch _ { return }
  allowance: Allowance? = each(none, 79)
  Filled { table: once, changed } = fill(table, archive, allowance)
  (before, after) = (cells_in(table, archive.dialect), cells_in(once, archive.dialect))
  expect after.size == before.size
  expect changed == List.filled_by(before.size, at => after[at][5] != before[at][5]).count(it => it)
  for at in 1..before.size {
    (was, now) = (before[at], after[at])
    expect now[..5] == was[..5] and (has_remarks or now[6] == was[6])
    if now[5] == was[5] {
      expect now[6..].join("") == was[6]
    } else {
      expect (now[5].to_int() else 0) > (was[5].to_int() else 0)
      expect now.last()?.contains("(was {if was[5].is_empty() { "blank" } else { was[5] }})")
        == true
      expect now[6].starts_with(was[6].trim_end())
    }
  }

  again = Archive.read(once) catch _ { return }
  expect (fill(once, again, allowance).table != once)
    == would_change_again(once, archive.dialect, allowance)
}
