// Decides whether filling a table changes a record's uncertainty, and words the remark that says
// so.
import big
import ./advice { Advice, Allowance, Entry, is_unvouched }
import ./numeral { Numeral, is_at_least, signed_reading }

// Publishing 1 m because a coordinate has six places would be false precision of our own.
const min_meters_for_blank = 30

// What goes in a record's two cells.
pub data Revision { meters: Text, remark: Text }

// Puts each record's revision at its row. A row that wasn't weighed has none. `remarks` is what
// each row has in that column so far.
pub fn by_row(all_advice: [(Text, Advice)], remarks: [Str]) -> List<Revision?> {
  // A row is only revised for its own record, whose figure then goes up.
  claim result.size == remarks.size
  claim every at, it in result {
    if it is some(revision) { is_for_row(revision, at, all_advice) }
  }

  // Each entry is judged with its own advice's allowance.
  claim before Revision.of(judged, added, _) {
    any pair in all_advice {
      pair.1.allowance == added and any it in pair.1.entries { it == judged }
    }
  }

  var revisions = List<Revision?>.filled(remarks.size, none)
  for (_, advice) in all_advice {
    for entry in advice.entries {
      at = entry.finding.specimen.row_index
      revisions[at] = Revision.of(entry, advice.allowance, remarks[at])
    }
  }

  revisions
}

spec fn is_for_row(revision: Revision, row_index: Int, all_advice: [(Text, Advice)]) -> Bool {
  any pair in all_advice {
    any entry in pair.1.entries {
      entry.finding.specimen.row_index == row_index
        and revision.raises(entry.finding.specimen.stated)
    }
  }
}

// Returns none if the record's uncertainty stays as it was typed.
pub fn Revision.of(entry: Entry, allowance: Allowance?, remarks: Str) -> Revision? {
  spec old_figure = entry.finding.specimen.stated
  claim (result is not none)
    == if allowance is some(added) and has_allowance(entry, added, remarks) {
      false
    } else if old_figure is some(meters) and meters.units.value() != 0 {
      not is_at_least(meters, entry.suggested)
    } else {
      is_at_least(entry.suggested, Numeral.whole(30))
    }

  claim if result is some(it) { signed_reading(it.meters) == entry.suggested.reading() }

  // **Never down, and never in silence.**
  claim if result is some(it) { it.raises(old_figure) }

  stated = entry.finding.specimen.stated
  if not is_outdone(stated, entry.suggested) { return none }
  if allowance is some(added) and has_allowance(entry, added, remarks) { return none }
  meters = entry.suggested.text()
  was = stated?.text() else "blank"
  Revision { meters, remark: "{opening(meters)}{was}) for {reason(entry, allowance)}" }
}

// How a remark on this figure begins. The old figure comes next.
fn opening(meters: Str) -> Text { "Uncertainty {meters} m (was " }

// Whether an earlier fill wrote the stated figure with this allowance, and it's still enough.
// Adding to such a figure would make it grow with every fill.
fn has_allowance(entry: Entry, allowance: Allowance, remarks: Str) -> Bool {
  // No remark can keep a figure that's too small.
  claim if result {
    entry.finding.specimen.stated is some(meters)
      and is_at_least(meters, Numeral.whole(entry.needed + allowance))
  }

  stated = entry.finding.specimen.stated else return false
  if stated.is_below(Numeral.whole(entry.needed + allowance)) { return false }
  start = opening(stated.text())
  remarks.split('|').any(it => it.trim().starts_with(start) and it.contains(plus(allowance)))
}

// The new figure is larger than the old one, and the remark begins with both.
pub spec fn Revision.raises(self, stated: Numeral?) -> Bool {
  opaque
  new = signed_reading(@meters) else return false
  start = "Uncertainty " + @meters.bytes + " m (was "
  was = stated else return @remark.bytes.starts_with(start + "blank)")
  @remark.bytes.starts_with(start + was.text().bytes + ")")
    and new.units * big.power(10, was.places) > was.units.value() * big.power(10, new.places)
}

fn is_outdone(stated: Numeral?, suggested: Numeral) -> Bool {
  if stated is some(meters) and not meters.units.is_zero() { return meters.is_below(suggested) }
  not suggested.is_below(Numeral.whole(min_meters_for_blank))
}

fn plus(allowance: Allowance?) -> Text {
  if allowance is some(meters) { " plus {meters} m" } else { "" }
}

// Names what the new figure comes from, before any allowance.
fn source(entry: Entry) -> Str {
  called_for = Numeral.whole(entry.needed)
  if entry.finding.specimen.stated is some(stated) and called_for.is_below(stated) {
    return "its stated figure"
  }

  if entry.finding.grid() is some(grid) { return grid.title }
  if is_unvouched(entry.finding, entry.standing) { "its collection" } else { "its digits" }
}

fn reason(entry: Entry, allowance: Allowance?) -> Text {
  cause = "{source(entry)}{plus(allowance)}"
  pair = entry.finding.originals else return cause
  site = "{pair.latitude.notation(:latitude)} {pair.longitude.notation(:longitude)}"

  // With a double prime for seconds, a remark needs no quotes.
  "{cause}: likely {site.replace("\"", "\u{2033}")}"
}
