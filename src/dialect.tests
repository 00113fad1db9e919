const commas = Dialect { separator: ',', has_quoting: true }
const plain_tabs = Dialect { separator: '\t', has_quoting: false }

test "rows and cells keep their quotes, spaces and CRs" {
  expect commas.lines("a,\"b\r\n\"\"c\"\r\n\r\nd, e\n") == ["a,\"b\r\n\"\"c\"\r", "\r", "d, e", ""]
  expect commas.cells("\"a,\"\",b\", c ,") == ["\"a,\"\",b\"", " c ", ""]
  expect commas.between_quotes("\"a\"\"\"") == "a\"\"" and commas.between_quotes("a") == none
}

test "without quoting, a quote joins nothing" {
  expect plain_tabs.lines("a\t\"\nb\t\"") == ["a\t\"", "b\t\""]
  expect plain_tabs.cells("\"a\tb\"") == ["\"a", "b\""]
  expect plain_tabs.between_quotes("\"a\"") == none
}

table Piece | text: Str {
  letter    | "é"
  space     | " "
  tab       | "\t"
  quote     | "\""
  two       | "\"\""
  quoted    | "\t\"a\t\r\n\"\t"
  lf        | "\n"
  crlf      | "\r\n"
  cr        | "\r"
  mark      | "\u{feff}"
}

type Pieces = List<Piece> where it.size <= 10

test "whatever the reader accepts is cut into the reader's own rows and cells" (pieces: Pieces) {
  dialect = Dialect { separator: '\t', has_quoting: each(true, false) }
  text = pieces.map(piece => piece.text).join("")
  strict = csv.repair(text, '\t', csv.Leniency { quotes: :off })
  expected = csv.rows(if dialect.has_quoting { text } else { strict }, '\t') catch _ { return }

  var rows = List<List<Text>>()
  for line in dialect.lines(text.trim_prefix("\u{feff}")) {
    row = line.trim_suffix("\r")
    if row.is_empty() { continue }
    rows.push(dialect.cells(row).map(cell => {
      dialect.between_quotes(cell)?.replace("\"\"", "\"") else "{cell}"
    }))
  }

  expect rows == expected
}
