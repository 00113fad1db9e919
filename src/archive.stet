// Reads the curator's table, and groups its records by collection.
import csv
import ./coordinate { Axis }
import ./dialect { Dialect }
import ./headings { MissingColumn, are_renamed, name_columns, separator_of }
import ./numeral { Numeral, shows, unsigned_reading }
import ./row { Row, has_cells }
import ./run_on { RunOnQuote, runs_on }
import ./specimen { Specimen }

pub table Problem | message: Str {
  no_collection   | "it names no collection"
  bad_latitude    | "the latitude isn't decimal degrees from -90 to 90"
  bad_longitude   | "the longitude isn't decimal degrees from -180 to 180"
  bad_uncertainty | "the uncertainty isn't a plain number of meters"
}

// `has_site` is false if the row's latitude and longitude are both blank.
pub data Skipped { line: Size, problem: Problem, has_site: Bool }

// What became of one row.
pub type Outcome = kept(Row, Specimen) | skipped(Row, Problem)

// Collections and their records are in the order that they first appear.
pub type Archive {
  pub readonly dialect: Dialect,
  pub readonly headings: List<Text>,
  pub readonly row_count: Size = 0,
  pub readonly collections: Map<Text, List<Specimen>> = Map(),
  pub readonly skipped: List<Skipped> = [],
  outcomes: ProofOnly<List<Outcome>> = proof_only([]),
}
  // **None left out.** Each row is in its own collection or among the skipped, once and in order.
  claim every name: Text {
    (@collections.get(name) else []) == kept_under(name, @outcomes)
  }
  claim @skipped == @outcomes.flat_map(it => as_skipped(it))
  claim @row_count == @outcomes.size
  claim every at, outcome in @outcomes {
    if outcome is :kept(row, specimen) { is_read_from(specimen, row) and specimen.row_index == at }
  }
  claim every _, specimens in @collections { not specimens.is_empty() }

spec fn kept_under(name: Text, outcomes: [Outcome]) -> [Specimen] {
  outcomes.flat_map(it => as_kept(it, name))
}

spec fn as_kept(outcome: Outcome, name: Text) -> [Specimen] {
  if outcome is :kept(row, specimen) and row.collection == name { [specimen] } else { [] }
}

spec fn as_skipped(outcome: Outcome) -> [Skipped] {
  :skipped(row, problem) = outcome else return []
  [Skipped { line: row.line, problem, has_site: row.latitude != "" or row.longitude != "" }]
}

spec fn Outcome.row(self) -> Row {
  match self {
    :kept(row, _) | :skipped(row, _) => row
  }
}

// The record has its row's name, and each of its numbers comes from the cell for that number.
spec fn is_read_from(specimen: Specimen, row: Row) -> Bool {
  opaque
  name = if row.specimen.is_empty() { "line " + decimal(row.line) } else { row.specimen.bytes }
  specimen.name == name
    and Axis.latitude.read(row.latitude) == specimen.latitude
    and Axis.longitude.read(row.longitude) == specimen.longitude
    and match specimen.stated {
      some(meters) => shows(row.uncertainty_m.replace(",", "."), meters.reading())
      none => row.uncertainty_m.is_empty()
    }
}

// Every row below the headings has its outcome, and each cell is taken from its own column.
spec fn Archive.has_rows_of(self, text: [u8], separator: u8) -> Bool {
  table = csv.table_of(csv.without_bom(text, true), separator)
  @outcomes.size == table.size - 1
    and every at, outcome in @outcomes { has_cells(outcome.row(), table[0], table[at + 1]) }
}

// Tab-separated exports often have no quoting, so a table that's refused is tried as one of those.
pub fn Archive.read(text: Str) -> Archive {
  claim if succeeds {
    result.has_rows_of(text, separator_of(text))
      or result.has_rows_of(with_plain_quotes(text), '\t')
  }

  quoted = Dialect { separator: separator_of(text), has_quoting: true }
  plain = Dialect { separator: '\t', has_quoting: false }
  Archive.parse(text, quoted) catch refusal {
    Archive.parse(with_plain_quotes(text), plain) catch again {
      // Unless its columns were found and a quote was at fault, the first reason says more.
      if again is MissingColumn(_) { fail refusal }
      if refusal is csv.ParseError { kind: :wrong_cell_count | :bare_cr, .. } { fail refusal }
      fail again
    }
  }
}

// Rewrites tab-separated text so that each line is a row, and each quote an ordinary character.
fn with_plain_quotes(text: Str) -> Text { csv.repair(text, '\t', csv.Leniency { quotes: :off }) }

// `text` is strict CSV, whichever dialect it was typed in.
fn Archive.parse(text: Str, dialect: Dialect) -> Archive {
  claim if succeeds { result.has_rows_of(text, dialect.separator) }

  separator = dialect.separator
  spec table = csv.table_of(csv.without_bom(text, true), separator)
  var rows = csv.named_reader(text, separator)
  var archive = Archive { dialect, headings: rows.names }
  name_columns(edit rows, text, separator)

  loop {
    invariant rows.separator_byte() == separator and not rows.is_exact()
    invariant archive.outcomes.size < table.size and are_renamed(rows.names, table[0])
    invariant csv.table_of(rows.remaining(), separator) == table[archive.outcomes.size + 1..]
    invariant every at, outcome in archive.outcomes {
      has_cells(outcome.row(), table[0], table[at + 1])
    }

    row = Row.next(edit rows, proof_only(table[0])) else return archive
    if runs_on(rows.row, separator) { fail RunOnQuote { line: row.line } }
    archive.add(row, groups_with_points: separator == ';')
  }
}

fn Archive.add(edit self, row: Row, groups_with_points: Bool) {
  claim @outcomes.last() is some(outcome)
    and outcome.row() == row
    and @outcomes == old @outcomes + [outcome]

  row_index = @row_count
  @row_count += 1
  specimen = read_specimen(row, row_index, groups_with_points) catch problem {
    has_site = not (row.latitude.is_empty() and row.longitude.is_empty())
    @skipped.push(Skipped { line: row.line, problem, has_site })
    @outcomes = proof_only(@outcomes + [Outcome.skipped(row, problem)])
    return
  }

  @outcomes = proof_only(@outcomes + [Outcome.kept(row, specimen)])
  @collections.get_or_insert(row.collection, []).push(specimen)
}

fn read_specimen(row: Row, row_index: Size, groups_with_points: Bool) -> Specimen {
  claim if succeeds { is_read_from(result, row) and result.row_index == row_index }

  // 5.000 is taken for five only if the row's coordinates show that a point is its decimal mark.
  claim if succeeds and result.stated?.places == 3 {
    (row.latitude.has('.') or row.longitude.has('.'))
      and not row.latitude.has(',')
      and not row.longitude.has(',')
  }

  // A row is only skipped for a fault that it has.
  claim if fails Problem.no_collection { row.collection.is_empty() }
  claim if fails Problem.bad_latitude { Axis.latitude.read(row.latitude) is none }
  claim if fails Problem.bad_longitude { Axis.longitude.read(row.longitude) is none }
  claim if fails Problem.bad_uncertainty { not is_plain_meters(row.uncertainty_m) }

  if row.collection.is_empty() { fail Problem.no_collection }
  coordinates = [row.latitude, row.longitude]
  shows_decimal_point =
    coordinates.any(it => it.has('.')) and not coordinates.any(it => it.has(','))
  Specimen {
    row_index,
    name: if row.specimen.is_empty() { "line {row.line}" } else { row.specimen },
    latitude: Axis.latitude.read(row.latitude) else fail Problem.bad_latitude,
    longitude: Axis.longitude.read(row.longitude) else fail Problem.bad_longitude,
    stated: read_stated(row.uncertainty_m, groups_with_points or not shows_decimal_point),
  }
}

// It's blank, or a number that can't be in thousands.
spec fn is_plain_meters(text: [u8]) -> Bool {
  text.size == 0 or unsigned_reading(text) is some(meters) and meters.places != 3
}

// Reading 5,000 as five meters would reduce it, so what may be grouped in thousands is refused.
fn read_stated(text: Str, groups_with_points: Bool) -> Numeral? {
  // **Read as typed.** Only a blank cell states nothing, and any other keeps all of its digits.
  spec typed = text.replace(",", ".")
  claim if succeeds { (result is none) == text.is_empty() }
  claim if succeeds and result is some(meters) { shows(typed, meters.reading()) }
  claim if fails { fails Problem.bad_uncertainty and not is_plain_meters(text) }

  // No other unit is taken for meters.
  claim if succeeds {
    every at, c in typed.bytes {
      c is '0'..='9' | '.' or c.is_space() or (c == 'm' and at == typed.size - 1)
    }
  }

  // A mark that may group thousands is never taken for a decimal point.
  claim if succeeds and result?.places == 3 { not text.has(',') and not groups_with_points }

  if text.is_empty() { return none }
  with_point = text.replace(",", ".")
  without_unit = with_point.trim_suffix("m")
  meters = Numeral.read(without_unit.trim()) else fail Problem.bad_uncertainty
  if meters.places == 3 and (groups_with_points or text.has(',')) { fail Problem.bad_uncertainty }
  proof numeral.shows_itself(without_unit.trim(), meters.reading())
  proof numeral.shows_trimmed(without_unit, meters.reading())
  proof numeral.shows_inside(with_point, 0, without_unit.size, meters.reading())
  meters
}
