// Decides whether filling a table changes a record's uncertainty, and words the remark that says
// so.
import big
import ./advice { Advice, Entry, is_unvouched }
import ./numeral { Numeral, is_at_least, signed_reading }

// Publishing 1 m because a coordinate has six places would be false precision of our own.
const min_meters_for_blank = 30

// What goes in a record's two cells.
pub data Revision { meters: Text, remark: Text }

// Puts each record's revision at its row. A row that wasn't weighed has none.
pub fn by_row(all_advice: [(Text, Advice)], row_count: Size) -> List<Revision?> {
  // A row is only revised for its own record, whose figure then goes up.
  claim result.size == row_count
  claim every at, it in result {
    if it is some(revision) { is_for_row(revision, at, all_advice) }
  }

  var revisions = List<Revision?>.filled(row_count, none)
  for (_, advice) in all_advice {
    for entry in advice.entries {
      revisions[entry.finding.specimen.row_index] = Revision.of(entry)
    }
  }

  revisions
}

spec fn is_for_row(revision: Revision, row_index: Int, all_advice: [(Text, Advice)]) -> Bool {
  any pair in all_advice {
    any entry in pair.1.entries {
      entry.finding.specimen.row_index == row_index
        and revision.raises(entry.finding.specimen.stated)
    }
  }
}

// Returns none if the record's uncertainty stays as it was typed.
pub fn Revision.of(entry: Entry) -> Revision? {
  spec old_figure = entry.finding.specimen.stated
  claim (result is not none)
    == if old_figure is some(meters) and meters.units.value() != 0 {
      not is_at_least(meters, entry.suggested)
    } else {
      is_at_least(entry.suggested, Numeral.whole(30))
    }

  claim if result is some(it) { signed_reading(it.meters) == entry.suggested.reading() }

  // **Never down, and never in silence.**
  claim if result is some(it) { it.raises(old_figure) }

  stated = entry.finding.specimen.stated
  if not is_outdone(stated, entry.suggested) { return none }
  meters = entry.suggested.text()
  was = stated?.text() else "blank"
  Revision { meters, remark: "Uncertainty {meters} m (was {was}) for {reason(entry)}" }
}

// The new figure is larger than the old one, and the remark begins with both.
pub spec fn Revision.raises(self, stated: Numeral?) -> Bool {
  opaque
  new = signed_reading(@meters) else return false
  opening = "Uncertainty " + @meters.bytes + " m (was "
  was = stated else return @remark.bytes.starts_with(opening + "blank)")
  @remark.bytes.starts_with(opening + was.text().bytes + ")")
    and new.units * big.power(10, was.places) > was.units.value() * big.power(10, new.places)
}

fn is_outdone(stated: Numeral?, suggested: Numeral) -> Bool {
  if stated is some(meters) and not meters.units.is_zero() { return meters.is_below(suggested) }
  not suggested.is_below(Numeral.whole(min_meters_for_blank))
}

fn reason(entry: Entry) -> Text {
  finding = entry.finding
  grid = finding.grid() else {
    return if is_unvouched(finding, entry.standing) { "its collection" } else { "its digits" }
  }

  pair = finding.originals else return grid.title
  site = "{pair.latitude.notation(:latitude)} {pair.longitude.notation(:longitude)}"

  // With a double prime for seconds, a remark needs no quotes.
  "{grid.title}: likely {site.replace("\"", "\u{2033}")}"
}
