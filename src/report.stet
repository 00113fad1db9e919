// Writes the advice for a person to read.
import printf
import unicode
import ./advice { Advice, Entry }
import ./coordinate { Axis }
import ./numeral { signed_reading }
import ./original { gives_back }
import ./sieve { Verdict }
import ./specimen { Specimen }
import ./survey { Finding }

// Longer odds than ten to this power would be false precision of our own.
const max_odds_exponent = 9

pub fn write(all_advice: [(Text, Advice)]) -> Text {
  all_advice.map(((collection, advice)) => section(collection, advice)).join("\n")
}

fn section(collection: Str, advice: Advice) -> Text {
  records = advice.entries.size.with_noun("record")
  var text = "{printf.replace_control_chars(collection)}: {records}\n"
  text.add("  Grid: {describe(advice.verdict)}\n")
  added = if advice.allowance is some(meters) { "plus {meters} m" } else { "alone" }
  text.add("  Suggested uncertainty, from precision {added}: ")
  text.add("{advice.suggested.text()} m{wider_note(advice)}\n")
  text.add(listing("Records that follow their neighbors", advice, is_following: true))
  text.add(listing("Records that stand apart", advice, is_following: false))
  text
}

fn describe(verdict: Verdict?) -> Text {
  some(Verdict { grid, odds_exponent }) =
    verdict else return "none that the collection as a whole supports"

  odds = Int(10).pow(min(odds_exponent, max_odds_exponent)).with_commas()
  "{grid.title}, at odds of over {odds} to 1 against coincidence"
}

// Warns against applying the collection's figure to every record.
fn wider_note(advice: Advice) -> Text {
  wider = advice.entries.count(entry => advice.suggested.is_below(entry.suggested))
  if wider == 0 { "" } else { ", but more for {wider.with_noun("record")}" }
}

fn listing(title: Str, advice: Advice, is_following: Bool) -> Text {
  var rows: List<List<Text>> = [["specimen", "typed", "likely original", "stated m", "suggested m"]]
  for entry in advice.entries {
    if (entry.standing is :follows) == is_following { rows.push(row(entry)) }
  }

  if rows.size == 1 { return "" }
  var text = "\n  {title}:\n"
  for line in unicode.format_table(rows, [:left, :left, :left, :right, :right]).lines() {
    text.add("    {line.trim_end()}\n")
  }

  text
}

fn row(entry: Entry) -> List<Text> {
  // **Its own row.** A record is printed under its own name, with the values that were read.
  spec record = entry.finding.specimen
  claim result.size == 6 and result[0] == record.name
  claim signed_reading(result[3]) == record.stated?.reading()
  claim signed_reading(result[4]) == entry.suggested.reading()
  claim shows_site(result[1], record)

  // **Round trip, as printed.**
  claim if entry.finding.originals is none {
    result[2] == "-"
  } else {
    gives_site(result[2], record)
  }

  specimen = entry.finding.specimen
  [
    specimen.name,
    typed_site(specimen),
    original_site(entry.finding),
    specimen.stated?.text() else "-",
    entry.suggested.text(),
    remark(entry),
  ]
}

spec fn shows_site(cell: [u8], specimen: Specimen) -> Bool {
  any at, c in cell {
    c == ' '
      and signed_reading(cell[..at]) == specimen.latitude.reading()
      and signed_reading(cell[at + 1..]) == specimen.longitude.reading()
  }
}

spec fn gives_site(cell: [u8], specimen: Specimen) -> Bool {
  any at, c in cell {
    c == ' '
      and gives_back(cell[..at], :latitude, specimen.latitude)
      and gives_back(cell[at + 1..], :longitude, specimen.longitude)
  }
}

fn typed_site(specimen: Specimen) -> Text {
  claim shows_site(result, specimen)

  side_by_side(specimen.latitude.text(), specimen.longitude.text())
}

fn original_site(finding: Finding) -> Text {
  claim if finding.originals is none { result == "-" } else { gives_site(result, finding.specimen) }

  pair = finding.originals else return "-"
  side_by_side(pair.latitude.notation(Axis.latitude), pair.longitude.notation(Axis.longitude))
}

fn side_by_side(left: Str, right: Str) -> Text {
  claim result.size > left.size and result[left.size] == ' '
  claim result.bytes[..left.size] == left and result.bytes[left.size + 1..] == right

  "{left} {right}"
}

fn remark(entry: Entry) -> Text {
  match entry.standing {
    :off_grid => "off the collection's grid"
    :short => "far fewer digits than its neighbors"
    :follows | :own_grid => {
      grid = entry.finding.grid() else return ""
      if entry.finding.originals is none { return "on {grid.title}, but for padding or noise" }
      if entry.standing is :own_grid { "on {grid.title}" } else { "" }
    }
  }
}
