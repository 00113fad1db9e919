import ./numeral { Numeral }

// One record of a collection. `stated` is the contributor's own uncertainty, in meters.
pub data Specimen {
  row_index: Size,  // The first row below the headings is 0, and blank lines don't count.
  name: Text,
  latitude: Numeral,
  longitude: Numeral,
  stated: Numeral?,
}
