// Writes the advice as CSV, with one row for each record.
import csv
import ./advice { Advice, Entry }
import ./numeral { signed_reading }
import ./original { gives_back }

const headings: List<Text> = [
  "collection",
  "specimen",
  "latitude",
  "longitude",
  "stated_m",
  "suggested_m",
  "standing",
  "grid",
  "original_latitude",
  "original_longitude",
  "collection_grid",
  "collection_suggested_m",
]

pub fn write(all_advice: [(Text, Advice)]) -> Text {
  var sheet = csv.Writer.for_people(',')
  sheet.write_row(headings)
  for (collection, advice) in all_advice {
    for entry in advice.entries { sheet.write_row(row(collection, advice, entry)) }
  }

  // Without a byte-order mark, Excel garbles the degree sign.
  "\u{feff}{sheet.take_text()}"
}

fn row(collection: Str, advice: Advice, entry: Entry) -> List<Text> {
  spec specimen = entry.finding.specimen
  claim result.size == headings.size

  // **Its own row.** A record is printed under its own names, with the values that were read.
  claim cell(result, "collection") == collection and cell(result, "specimen") == specimen.name
  claim signed_reading(cell(result, "latitude")) == specimen.latitude.reading()
  claim signed_reading(cell(result, "longitude")) == specimen.longitude.reading()
  claim signed_reading(cell(result, "stated_m")) == specimen.stated?.reading()
  claim signed_reading(cell(result, "suggested_m")) == entry.suggested.reading()
  claim signed_reading(cell(result, "collection_suggested_m")) == advice.suggested.reading()

  // **Round trip, as printed.**
  claim if entry.finding.originals is none {
    cell(result, "original_latitude") == "" and cell(result, "original_longitude") == ""
  } else {
    gives_back(cell(result, "original_latitude"), :latitude, specimen.latitude)
      and gives_back(cell(result, "original_longitude"), :longitude, specimen.longitude)
  }

  finding = entry.finding
  [
    collection,
    finding.specimen.name,
    finding.specimen.latitude.text(),
    finding.specimen.longitude.text(),
    finding.specimen.stated?.text() else "",
    entry.suggested.text(),
    entry.standing.name,
    finding.grid()?.title else "",
    finding.originals?.latitude.notation(:latitude) else "",
    finding.originals?.longitude.notation(:longitude) else "",
    advice.verdict?.grid.title else "",
    advice.suggested.text(),
  ]
}

// The claims find a cell as a reader does, by its heading.
spec fn cell(cells: [Text], heading: Str) -> [u8] {
  at = headings.find_where(it => it == heading) else return []
  cells.get(at)?.bytes else []
}
