const header = "collection,specimen,latitude,longitude,uncertainty_m"

// Revises the rows that are marked.
fn filled(table: Str, marks: [Bool]) -> Text {
  revision = Revision { meters: "2400", remark: "Why" }
  Layout.of(Archive.read(table)).fill(table, marks.map(it => if it { revision } else { none }))
}

fn remarks_in(table: Str) -> List<Str> { Layout.of(Archive.read(table)).remarks(table) }

test "a missing remarks column is added, and blank lines get no cell" {
  (start, end, last_end) = (each("", "\u{feff}", "\u{feff}\n"), each("\n", "\r\n"), each("", "\n"))
  expect filled("{start}{header}{end}A,=x,1,2, 5 m{end}{end}A,y,1,2,5{last_end}", [true, false])
    == "{start}{header},georeferenceRemarks{end}A,=x,1,2,2400,Why{end}{end}A,y,1,2,5,{last_end}"
  expect filled(header, []) == "{header},georeferenceRemarks"
}

test "a remark replaces a blank or follows the text, and quotes are kept" {
  (before, after) = each(
    (",", "Why,2400"),
    (" \u{a0},5", "Why,2400"),
    ("\" \",\" 5 \"", "\"Why\",\"2400\""),
    (" Map ,\"\"", " Map  | Why,\"2400\""),
    ("\"a, \"\"b\"\"\r\nc\",", "\"a, \"\"b\"\"\r\nc | Why\",2400"),
    ("\"\"\"\",", "\"\"\" | Why\",2400"),
  )

  headings = header.replace("uncertainty_m", "\" GEOREFERENCEremarks \",uncertainty_m")
  expect filled("{headings}\nA,x,1,2,{before}\nA,y,1,2,{before}\n", [true, false])
    == "{headings}\nA,x,1,2,{after}\nA,y,1,2,{before}\n"
}

test "without quoting, a remark follows a cell's quotes" {
  table = "{header},georeferenceRemarks\nA,3\",1,2,,{each("\"", "\"\"", "\"Map\"")}"
  expect filled(table.replace(",", "\t"), [true])
    == "{table.replace(",,", ",2400,")} | Why".replace(",", "\t")
}

test "between bars, a second remark is quoted so that it stays one cell" {
  headings = "{header},georeferenceRemarks\n".replace(",", "|")
  expect filled("{headings}A|x|1|2||Map\nA|y|1|2||\n", [true, true])
    == "{headings}A|x|1|2|2400|\"Map | Why\"\nA|y|1|2|2400|Why\n"
}

test "each row has its own remarks, and blank lines have none" {
  (start, end) = (each("", "\u{feff}", "\u{feff}\n"), each("\n", "\r\n", "\r\n\n"))
  rows = ["{start}{header},georeferenceRemarks", "A,x,1,2,,Map", "A,y,,,,", "A,z,1,2,,\"a,\nb\""]
  expect remarks_in(rows.join(end) + each("", end)) == ["Map", "", "a,\nb"]
  expect remarks_in("{start}{header},note{end}A,x,1,2,,Map{end}") == [""]
}

test "without quoting, a row's remarks keep their quotes" {
  expect remarks_in("georeferenceRemarks,{header}\n\"Map\",A,3\",1,2,".replace(",", "\t"))
    == ["\"Map\""]
}
