// Fills in the curator's table. revision.stet decides what changes in each row, and layout.stet
// writes that into the table as it was typed.
import ./advice { Allowance }
import ./analysis { advise }
import ./archive { Archive }
import ./dialect { Dialect }
import ./layout { Layout }
import ./revision

// The new table, and how many of its rows changed.
pub data Filled { table: Text, changed: Int }

// `table` is the text that the archive was read from.
pub fn fill(table: Str, archive: Archive, allowance: Allowance?) -> Filled {
  claim if succeeds {
    any advise(given, added) returned results {
      identical(given, archive)
        and added == allowance
        and result.table == Layout.of(archive)
          .fill(table, revision.by_row(results, earlier_remarks(table, archive, allowance)))
    }
  }

  revisions =
    revision.by_row(advise(archive, allowance), earlier_remarks(table, archive, allowance))
  Filled {
    table: Layout.of(archive).fill(table, revisions),
    changed: revisions.count(it => it is not none),
  }
}

// They only show which figures have the allowance already, so without one they aren't read.
fn earlier_remarks(table: Str, archive: Archive, allowance: Allowance?) -> List<Str> {
  if allowance is none { return List<Str>.filled(archive.row_count, "") }
  Layout.of(archive).remarks(table)
}

// With one more column, a quoted cell of several lines may look like a run-on quote. Between tabs,
// a second fill would then read each of its lines as a row, and could write into it.
pub fn would_change_again(filled: Str, dialect: Dialect, allowance: Allowance?) -> Bool {
  again = Archive.read(filled) catch _ { return false }
  again.dialect != dialect and fill(filled, again, allowance).table != filled
}
