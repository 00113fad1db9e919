// Notices a stray quote that has joined several of a table's lines into one row.
import csv

// The row on this line has a quoted cell that has taken in another row.
pub data RunOnQuote { line: Size }

// A quote that isn't meant as one, such as a ditto mark, opens a cell that runs on to the next
// quote. Then the row's first line and its last are each a whole row, when they're cut at every
// separator. Another quoted cell may hold separators too, so they're also counted without those.
pub fn runs_on(cells: [Text], separator: csv.Separator) -> Bool {
  if not cells.any(text => text.has('\n')) { return false }
  if cells_at_ends(cells.join("{Char(separator)}"), separator) == (cells.size, cells.size) {
    return true
  }

  for at, text in cells {
    if cells_at_ends(text, separator) == (cells.size - at, at + 1) { return true }
  }

  false
}

// Counts the cells on the first line and on the last, if there are several lines.
pub fn cells_at_ends(text: Str, separator: csv.Separator) -> (Int, Int)? {
  (first_line, some(rest)) = text.cut('\n') else return none
  last_line = rest.cut_last('\n').1 else rest
  (first_line.split(separator).count(), last_line.split(separator).count())
}
