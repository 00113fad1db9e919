// Reads the curator's table, and groups its records by collection.
import csv
import unicode
import ./coordinate { Axis }
import ./numeral { Numeral, shows }
import ./specimen { Specimen }

// The uncertainty is required too, so that a misspelled heading can't hide what was stated.
pub table Column | darwin_core: Str {
  collection     | "collectionCode"
  specimen       | "catalogNumber"
  latitude       | "decimalLatitude"
  longitude      | "decimalLongitude"
  uncertainty_m  | "coordinateUncertaintyInMeters"
}

pub data MissingColumn { column: Column }

pub table Problem | message: Str {
  no_collection   | "it names no collection"
  bad_latitude    | "the latitude isn't decimal degrees from -90 to 90"
  bad_longitude   | "the longitude isn't decimal degrees from -180 to 180"
  bad_uncertainty | "the uncertainty isn't a plain number of meters"
}

pub data Skipped { line: Size, problem: Problem }

// Collections and their records are in the order that they first appear.
pub data Archive { collections: Map<Text, List<Specimen>>, skipped: List<Skipped> }

pub fn Archive.read(text: Str) -> Archive {
  separator = csv.guess_separator(text)
  var rows = csv.named_reader(text, separator)
  rows.rename_columns(heading => column_name(heading))
  for column in Column.all {
    if not rows.names.has(column.name) { fail MissingColumn { column } }
  }

  var archive = Archive { collections: Map(), skipped: [] }
  while rows.next() {
    archive.add(rows, groups_with_points: separator == ';') catch problem {
      archive.skipped.push(Skipped { line: rows.line, problem })
    }
  }

  archive
}

// A column that isn't used gets no name, so that it can't clash with another.
fn column_name(heading: Str) -> Text {
  name = unicode.trim(heading).lower_ascii()
  column = Column.all.first_where(it => name == it.name or name == it.darwin_core.lower_ascii())
  column?.name else ""
}

fn Archive.add(edit self, row: csv.Reader, groups_with_points: Bool) {
  collection = cell(row, :collection)
  if collection.is_empty() { fail Problem.no_collection }
  latitude = Axis.latitude.read(cell(row, :latitude)) else fail Problem.bad_latitude
  longitude = Axis.longitude.read(cell(row, :longitude)) else fail Problem.bad_longitude
  stated = read_stated(cell(row, :uncertainty_m), groups_with_points)
  name = cell(row, :specimen)
  @collections.get_or_insert(collection, []).push(Specimen {
    name: if name.is_empty() { "line {row.line}" } else { name },
    latitude,
    longitude,
    stated,
  })
}

fn cell(row: csv.Reader, column: Column) -> Text {
  unicode.trim(row.get(column.name) else panic("the header has every column"))
}

// Reading 5,000 as five meters would reduce it, so what may be grouped in thousands is refused.
fn read_stated(text: Str, groups_with_points: Bool) -> Numeral? {
  // **Read as typed.** Only a blank cell states nothing, and any other keeps all of its digits.
  claim if succeeds { (result is none) == text.is_empty() }
  claim if succeeds and result is some(meters) { shows(text.replace(",", "."), meters.reading()) }

  // A mark that may group thousands is never taken for a decimal point.
  claim if succeeds and result?.places == 3 { not text.has(',') and not groups_with_points }

  if text.is_empty() { return none }
  with_point = text.replace(",", ".")
  without_unit = with_point.trim_suffix("m")
  meters = Numeral.read(without_unit.trim()) else fail Problem.bad_uncertainty
  if meters.places == 3 and (groups_with_points or text.has(',')) { fail Problem.bad_uncertainty }
  proof numeral.shows_itself(without_unit.trim(), meters.reading())
  proof numeral.shows_trimmed(without_unit, meters.reading())
  proof numeral.shows_inside(with_point, 0, without_unit.size, meters.reading())
  meters
}
