import ./headings { Column }

const header = "collection,specimen,latitude,longitude,uncertainty_m\n"

const marks: List<Text> = [",", ";", "\t", "|"]
const with_note = "collection,specimen,latitude,longitude,uncertainty_m,note"

// What a person may type in a column that isn't used.
table Note | text: Str {
  plain    | "Moshi"
  ditto    | "\""
  unclosed | "\"Camp 3"
  seconds  | "3°20'15\""
  quoted   | "\"Camp 3\""
}

table Latitude | text: Str {
  number       | "1.5"
  blank        | ""
  word         | "NA"
}

type Notes = List<Note> where 1 <= it.size <= 5
type Position = Int where 0 <= it <= 5

type NotePairs = List<(Note, Note)> where 1 <= it.size <= 5

// One line of a table. A collector's name may rightly be quoted, with a separator inside it.
data Typed { note: Note, latitude: Latitude, has_quoted_collector: Bool }
type TypedLines = List<Typed> where 2 <= it.size <= 6

// A note of several lines, each of which has this many of some mark that isn't the separator.
data LongNote { lines: Position, marks: Position }

fn summary(text: Str) -> List<Text> {
  var lines = List<Text>()
  for collection, specimens in Archive.read(text).collections {
    for it in specimens {
      stated = it.stated?.text() else "-"
      lines.push("{collection} {it.name} {it.latitude.text()} {it.longitude.text()} {stated}")
    }
  }

  lines
}

fn records_up_to(count: Int) -> List<Text> {
  List.filled_by(count, at => "A s{at + 1} {at + 1}.5 {at + 1}.25 {at + 1}0")
}

// The column that's said to be missing, if that's why the table is refused.
fn said_missing(text: Str) -> Column? {
  _ = Archive.read(text) catch refusal {
    if refusal is MissingColumn { column } { return column }
  }

  none
}

// The table has the note column at `position`, and a record for each note.
fn table_with(notes: [Text], position: Position, separator: Str) -> Text {
  var lines = List<Text>()
  for at in 0..=notes.size {
    line = if at == 0 { header.trim() } else { "A,s{at},{at}.5,{at}.25,{at}0" }
    var cells: List<Text> = line.split(',').map(cell => "{cell}")
    cells.insert(position, if at == 0 { "note" } else { notes[at - 1] })
    lines.push(cells.join(separator))
  }

  lines.join("\n")
}

// The first line is the header.
fn table_of_lines(lines: [Typed], position: Position, separator: Str) -> Text {
  var texts = List<Text>()
  for at, line in lines {
    used = if at == 0 { header.trim() } else { "A,s{at},{line.latitude.text},{at}.25," }
    var cells: List<Text> = used.split(',').map(cell => "{cell}")
    cells.insert(position, line.note.text)
    cells.insert(1, if line.has_quoted_collector { "\"Lee{separator} J\"" } else { "Lee" })
    texts.push(cells.join(separator))
  }

  texts.join("\n")
}

// The table has decimal commas where it can, and its last row's note is `last`.
fn misleading(headings: Str, separator: Str, mark: Str, note: LongNote, last: Str) -> Text {
  line = "a" + "{mark} b".repeat(note.marks)
  quoted = "\"{List<Text>.filled(note.lines, line).join("\n")}\""
  point = if separator == "," { "." } else { "," }
  rows = [quoted, last].map(it => ["A", "x", "1{point}5", "2{point}5", "", it].join(separator))
  "{headings.replace(",", separator)}\n{rows.join("\n")}\n"
}

// Rows and their records

test "records are grouped by collection, in order" {
  expect summary(header + "B,1,1.50,2W,\nA,2,3,4,30 m\n B ,,5,6,12.5\n")
    == ["B 1 1.50 -2 -", "B line 4 5 6 12.5", "A 2 3 4 30"]
}

test "a row that can't be read is listed, and the others are kept" {
  archive = Archive.read(header + ",a,1,2,\nA,b,,2,\nA,c,1,181,\nA,d,1,2,\n")
  expect archive.collections.values().map(specimens => specimens.size) == [1]
  expect archive.skipped.map(it => (it.line, it.problem))
    == [(2, :no_collection), (3, :bad_latitude), (4, :bad_longitude)]
}

test "rows are numbered without blank lines or the line breaks in cells" {
  archive = Archive.read("\n" + header + "B,\"a\nb\",1,2,\n\nA,c,x,2,\nA,d,1,2,\nB,e,1,2,\n\n")
  expect archive.collections.values().flat_map(all => all.map(it => Int(it.row_index))) == [0, 3, 2]
  expect archive.row_count == 4
}

test "a skipped row has a site unless both of its coordinates are blank" {
  archive = Archive.read(header + "A,a,,,\n,b, ,\"\",NA\nA,c,,2,\nA,d,1,,\n,e,1,2,\n")
  expect archive.skipped.map(it => it.has_site) == [false, false, true, true, true]
}

// Uncertainties that could be misread

test "an uncertainty that could be misread is never taken as smaller or as blank" {
  text = each(
    header + "A,x,1,2,{each("2 km", "-5", "unknown", "1e4", "\"5,000\"", "5 000", "m")}\n",
    header.replace(",", ";") + "A;x;1;2;5.000\n",
  )

  expect Archive.read(text).skipped
    == [Skipped { line: 2, problem: :bad_uncertainty, has_site: true }]
}

test "beside a decimal comma, a point may group thousands, whatever separates the cells" {
  tabs = header.replace(",", "\t")
  text = each(
    tabs + "A\tx\t{each("1,50\t2,25", "1,50\t2", "1\t2,25")}\t5.000\n",
    header + "A,x,\"1,50\",\"2,25\",5.000\n",
  )

  expect Archive.read(text).skipped
    == [Skipped { line: 2, problem: :bad_uncertainty, has_site: true }]
  expect summary(tabs + "A\tx\t1.50\t2.25\t5.000\nA\ty\t1,50\t2,25\t5.5\n")
    == ["A x 1.50 2.25 5.000", "A y 1.50 2.25 5.5"]
}

test "beside whole degrees, a point may group thousands too" {
  tabs = header.replace(",", "\t")
  archive = Archive.read(tabs + "A\tx\t12,333333\t45,116667\t30\nA\ty\t12\t45\t250.000\n")
  expect archive.skipped == [Skipped { line: 3, problem: :bad_uncertainty, has_site: true }]
}

// Headings and separators

test "a Darwin Core export is read, whatever its other columns" {
  headings = "id,ID,CatalogNumber,collectionCode,decimalLongitude,decimalLatitude,"
  text = "\u{feff}{headings}coordinateUncertaintyInMeters\r\n7,8,x,A,2.0,1.0,30\r\n"
  expect summary(text.replace(",", each(",", "\t", ";"))) == ["A x 1.0 2.0 30"]
}

expect summary(header.replace(",", ";") + "A;x;1,50;2,25;12,5\n") == ["A x 1.50 2.25 12.5"]

test "an archive says how its table was read" {
  expect Archive.read(header.replace(",", ";")).dialect
    == Dialect { separator: ';', has_quoting: true }

  archive = Archive.read(("\",Note," + header).replace(",", "\t"))
  expect archive.dialect == Dialect { separator: '\t', has_quoting: false }
  expect archive.headings[..3] == ["\"", "Note", "collection"]
}

test "the headings decide the separator, whatever the rows hold" (note: LongNote) {
  separator = each(marks)
  text = misleading(with_note, separator, each(marks.filter(it => it != separator)), note, "")
  expect Archive.read(text).dialect == Dialect { separator: separator[0], has_quoting: true }
  expect summary(text) == ["A x 1.5 2.5 -", "A x 1.5 2.5 -"]
}

test "each column has to be there exactly once" {
  expect Archive.read(header.replace("_m", "_km")) fails MissingColumn { column: :uncertainty_m }
  expect Archive.read("") fails MissingColumn { column: :collection }
  expect Archive.read("coordinateUncertaintyInMeters," + header) fails csv.ParseError { .. }
}

test "a column is only said to be missing if the headings lack it" (
  note: LongNote,
  last: Note,
  heading: Note,
  position: Position,
  lacking: Column?,
) {
  var headings: List<Text> = Column.all.map(it => "{if it == lacking { "other" } else { it.name }}")
  headings.insert(position, heading.text)
  separator = each(marks)
  mark = each(marks.filter(it => it != separator))
  said = said_missing(misleading(headings.join(","), separator, mark, note, last.text))

  // A stray quote in the headings may be named first.
  expect said == lacking or (said is none and heading is not :plain | :quoted)
}

test "a quoted heading may have a line break" {
  position = each(0..=5)
  text = table_with(["Moshi"], position, ",").replace("note", "\"field\nnote\"")
  expect summary(text) == records_up_to(1)

  in_middle = "collection,specimen,latitude,\"field\nnote\",longitude,uncertainty_m,id\n"
  expect summary(in_middle + "A,x,1,Moshi,2,,7\n") == ["A x 1 2 -"]
}

// Stray quotes

test "whatever quotes were typed, each line is its own record or the table is refused" (
  notes: Notes,
  position: Position,
) {
  text = table_with(notes.map(note => "{note.text}"), position, each(",", ";", "\t"))
  records = summary(text) catch _ { return }
  expect records == records_up_to(notes.size)
}

test "whatever its cells hold, each line is kept or named, or else the table is refused" (
  lines: TypedLines,
) {
  text = table_of_lines(lines, each(0..=5), each(",", ";", "\t"))
  archive = Archive.read(text) catch _ { return }
  var kept = List<Text>(), skipped = List<Int>()
  for at in 1..lines.size {
    if lines[at].latitude is :number {
      kept.push("A s{at} 1.5 {at}.25 -")
    } else {
      skipped.push(at + 1)
    }
  }

  expect summary(text) == kept and archive.skipped.map(it => Int(it.line)) == skipped
}

test "a quoted note may have line breaks, unless its first and last lines both pass for rows" {
  separator = each(",", ";", "\t")
  (in_first, in_second, position) = (each(0..=5), each(0..=5), each(0..=5))
  first = "beech{separator} ".repeat(in_first)
  second = "oak{separator} ".repeat(in_second)
  note = "\"{first}wood\n{second}scrub\""
  text = table_with([note, note], position, separator)
  if in_first != 5 - position or in_second != position {
    expect summary(text) == records_up_to(2)
  } else if separator == "\t" {
    archive = Archive.read(text)
    expect archive.collections.values().sum(it => it.size) + archive.skipped.size == 4
  } else {
    expect summary(text) fails RunOnQuote { line: 2 }
  }
}

test "a run-on quote is noticed whether or not the separators in other cells are counted" {
  rows = each(
    "A,\"x, y\",1,2,,\"\nA,z,NA,NA,,\"\n",  // The first line has six cells without them.
    "A,\"x\n,\",1,2,,\"\nA,z,3,4,,\"\n",    // The first line isn't the one with the ditto mark.
    "\"A,B\",\"x,1,2,\n\",1,2,,\"p,q\"\n",  // Each line has six cells only with them.
  )

  expect Archive.read(header.replace("\n", ",note\n") + rows) fails RunOnQuote { line: 2 }
}

test "a quote in the header can't take in every row, whichever column it's closed in" {
  text = header.replace("\n", ",\",note\n") + "A,x,1,2,,Moshi,Camp\nA,y,3,4,,Moshi,\"\n"
  expect summary(text) fails RunOnQuote { line: 1 }
  expect summary(text.replace(",", "\t")) == ["A x 1 2 -", "A y 3 4 -"]

  // Two ditto marks side by side make the second row as short as the joined header.
  expect summary(text.replace("Moshi,\"", "\",\"").replace("Camp", "\"")) fails RunOnQuote {
    line: 1,
  }
}

test "a stray quote that takes in the headings after it is refused with its line" {
  expect Archive.read("\n\",{header}A,x,1,2,\"\n") fails RunOnQuote { line: 2 }
}

// Tab-separated tables without quoting

test "whatever quotes were typed between tabs, each line is its own record" (
  heading: Note,
  pairs: NotePairs,
  position: Position,
) {
  // Commas in the notes mustn't pass for the separator, even where a quote hides the tabs.
  commas = each("", ", by the road, 2 km N")
  notes = pairs.map(((first, second)) => "{first.text}{commas}\t{second.text}")
  text = table_with(notes, position, "\t").replace("note", "{heading.text}\tnote")
  expect summary(text) == records_up_to(pairs.size)
}

test "a stray quote is an ordinary character between tabs, and is refused between other marks" {
  rows = "\"A\",3\",1,2,\r\n\r\nB,\",3,4,\r\n"
  expect summary((header + rows).replace(",", "\t")) == ["\"A\" 3\" 1 2 -", "B \" 3 4 -"]
  expect summary((header + rows).replace(",", each(",", ";"))) fails csv.ParseError {
    line: 2,
    kind: :bare_quote,
  }
}

test "a tab-separated table that can't be read either way is refused for its own fault" {
  note = each("3°20'15\"", "\"Camp")
  stray = "{header}A,x,1,2,\nA,y,1,2\n".replace(",", "\t").replace("x", note)
  expect Archive.read(stray) fails csv.ParseError { line: 3, kind: :wrong_cell_count }

  quoted = "{header}A,\"x\ny\",1,2,\nA,z,1,2\n".replace(",", "\t")
  expect Archive.read(quoted) fails csv.ParseError { line: 4, kind: :wrong_cell_count }

  headings = "\"collection\"\tspecimen\tlatitude\tlongitude\n"
  expect Archive.read(headings) fails MissingColumn { column: :uncertainty_m }
}
