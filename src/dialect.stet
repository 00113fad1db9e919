// Cuts a table into rows and cells as they were typed, so that it can be put back together byte for
// byte. The table has to be one that was read in this dialect.
import csv

// Without quoting, every quote is an ordinary character.
pub data Dialect { separator: csv.Separator, has_quoting: Bool }

// Each is a row or a blank line, with the CR of its line end if it has one.
pub fn Dialect.lines(self, text: Str) -> List<Str> {
  claim result.map(it => it.bytes).join("\n") == text.bytes

  @split(text, '\n')
}

// Each has its quotes and spaces.
pub fn Dialect.cells(self, row: Str) -> List<Str> {
  claim result.map(it => it.bytes).join([@separator]) == row.bytes

  @split(row, @separator)
}

// Cuts the text at each `mark` that's outside quotes.
fn Dialect.split(self, text: Str, mark: Ascii) -> List<Str> {
  claim result.map(it => it.bytes).join([mark]) == text.bytes

  var pieces = List<Str>(), start = 0, is_in_quotes = false
  for at, byte in text.bytes {
    if byte == '"' and @has_quoting {
      is_in_quotes = not is_in_quotes
    } else if byte == mark and not is_in_quotes {
      pieces.push(text[start..at])
      start = at + 1
    }
  }

  pieces.push(text[start..])
  pieces
}

// Returns what's between a cell's quotes, or none if it isn't a quoted cell.
pub fn Dialect.between_quotes(self, cell: Str) -> Str? {
  if not @has_quoting { return none }
  (try cell.strip_prefix("\"")).strip_suffix("\"")
}
