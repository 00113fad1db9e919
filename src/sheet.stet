// Writes the advice as CSV, with one row for each record.
import csv
import ./advice { Advice, Entry }

const headings: List<Text> = [
  "collection",
  "specimen",
  "latitude",
  "longitude",
  "stated_m",
  "suggested_m",
  "standing",
  "grid",
  "original_latitude",
  "original_longitude",
  "collection_grid",
  "collection_suggested_m",
]

pub fn write(all_advice: [(Text, Advice)]) -> Text {
  var sheet = csv.Writer.for_people(',')
  sheet.write_row(headings)
  for (collection, advice) in all_advice {
    for entry in advice.entries { sheet.write_row(row(collection, advice, entry)) }
  }

  // Without a byte-order mark, Excel garbles the degree sign.
  "\u{feff}{sheet.take_text()}"
}

fn row(collection: Str, advice: Advice, entry: Entry) -> List<Text> {
  finding = entry.finding
  [
    collection,
    finding.specimen.name,
    finding.specimen.latitude.text(),
    finding.specimen.longitude.text(),
    finding.specimen.stated?.text() else "",
    entry.suggested.text(),
    entry.standing.name,
    finding.grid()?.title else "",
    finding.originals?.latitude.notation(:latitude) else "",
    finding.originals?.longitude.notation(:longitude) else "",
    advice.verdict?.grid.title else "",
    advice.suggested.text(),
  ]
}
