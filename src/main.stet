// false-precision [--csv | --fill] [--add METERS] [FILE]
//
// Reads a table of specimen records, and reports which coordinates are less precise than they look.
import cli
import csv
import io
import system
import ./advice { Advice, Allowance }
import ./archive { Archive, MissingColumn, RunOnQuote, Skipped }
import ./dialect { Dialect }
import ./layout { Layout }
import ./report
import ./revision
import ./sheet
import ./specimen { Specimen }
import ./survey { Survey, WrongAnswer }

// Spots coordinates whose long decimals came from coarse degrees and minutes. FILE, or standard
// input, is CSV with the columns collection, specimen, latitude, longitude and uncertainty_m.
data Options {
  file: cli.FileOrDash?,
  as_csv: Bool,  // write a row of CSV for each record, in place of the report
  fill: Bool,  // write the table back, with better uncertainties and a remark on each change
  allowance: Allowance?,  // add this to each suggested uncertainty, as for an unknown datum
} where not (as_csv and fill), "--fill can't be used with --csv"

Options is cli.Cli {
  file as "FILE", as_csv as "--csv", fill as "--fill", allowance as "--add METERS"
}

// Each holds the message for the user.
type Failure = bad_input(Text) | unfinished(Text)

fn read_table(file: cli.FileOrDash?) -> Text {
  bytes = io.reader_or_stdin(file?.path()).read_all() catch e { fail Failure.bad_input("{e}") }
  bytes.into_text() else fail Failure.bad_input("the input isn't UTF-8")
}

fn read_archive(table: Str) -> Archive {
  Archive.read(table) catch e {
    fail Failure.bad_input(match e {
      csv.ParseError(error) => "{error}"
      MissingColumn { column } => "no column is named {column.name} or {column.darwin_core}"
      RunOnQuote { line } =>
        "a quote on line {line} runs on into the next row (write a ditto mark as \"\"\"\")"
    })
  }
}

spec fn is_advice_on(advice: Advice, specimens: [Specimen]) -> Bool {
  advice.entries.size == specimens.size
    and every at, entry in advice.entries { entry.finding.specimen == specimens[at] }
}

fn advise(archive: Archive, allowance: Allowance?) -> List<(Text, Advice)> {
  // **None left out.** Each collection's advice is under its own name, and on its own records.
  spec collections = archive.collections.entry_list()
  claim if succeeds {
    result.size == collections.size and every at, it in collections {
      result[at].0 == it.key and is_advice_on(result[at].1, it.value)
    }
  }

  // With an allowance, every collection's advice has it added, and without one, none does.
  claim if succeeds {
    every pair in result {
      pair.1.allowance == allowance
        and (allowance is none or any Advice.plus(_, _) returned sums { sums == pair.1 })
    }
  }

  var all_advice = List<(Text, Advice)>()
  for collection, specimens in archive.collections {
    survey = Survey.of(specimens) catch e {
      fail Failure.unfinished(match e {
        WrongAnswer(wrong) => "the analysis of {collection} was wrong: {wrong.message}"
        NoAnswer(_) => "the analysis of {collection} didn't finish"
      })
    }

    advice = Advice.of(survey)
    all_advice.push(
      (collection, if allowance is some(meters) { advice.plus(meters) } else { advice })
    )
  }

  all_advice
}

fn name_skipped(all_skipped: [Skipped]) {
  // Each skipped row gets a message, which begins with its line number.
  claim io.print_error.calls.size == all_skipped.size
  claim before io.print_error(message) {
    all_skipped.get(io.print_error.calls.size) is some(next)
      and message.bytes.starts_with("false-precision: line " + decimal(next.line) + " ")
  }

  for skipped in all_skipped {
    io.print_error("false-precision: line {skipped.line} is skipped: {skipped.problem.message}")
  }
}

// Returns the exit code, which is 1 if a row was skipped.
fn run_report(options: Options) -> u8 {
  // A run that ends well has advised on all that it read, and named the rows that it skipped.
  claim if succeeds {
    any read_archive returned input {
      result == (if input.skipped.is_empty() { 0 } else { 1 })
        and any name_skipped(named) returned _ { named == input.skipped }
        and any advise(given, added) returned results {
          identical(given, input)
            and added == options.allowance
            and (any sheet.write(written) returned text {
              written == results and io.printed() == text.bytes
            }
              or any report.write(written) returned text {
                written == results and io.printed() == text.bytes
              })
        }
    }
  }

  archive = read_archive(read_table(options.file))
  name_skipped(archive.skipped)
  all_advice = advise(archive, options.allowance)
  print(if options.as_csv { sheet.write(all_advice) } else { report.write(all_advice) })
  if archive.skipped.is_empty() { 0 } else { 1 }
}

// Returns the exit code, which is 1 if a row with a site was skipped.
fn run_fill(options: Options) -> u8 {
  // Nothing is printed until the whole table is filled.
  claim before print(output) {
    any fill(_, _, _) returned filled { filled.0 == output }
  }

  // A run that ends well has printed the table that it read, filled, and named each skipped row
  // that has a site.
  claim if succeeds {
    any read_archive(text) returned input {
      result == (if input.skipped.any(it => it.has_site) { 1 } else { 0 })
        and any name_skipped(named) returned _ { named == input.skipped.filter(it => it.has_site) }
        and any fill(typed, given, added) returned filled {
          typed == text
            and identical(given, input)
            and added == options.allowance
            and io.printed() == filled.0.bytes
        }
    }
  }

  table = read_table(options.file)
  if layout.has_two_remarks(table) {
    fail Failure.bad_input("more than one column is named {layout.remarks_heading}")
  }

  archive = read_archive(table)
  unreadable = archive.skipped.filter(it => it.has_site)
  name_skipped(unreadable)
  (filled, changed) = fill(table, archive, options.allowance)
  if would_change_again(filled, archive.dialect, options.allowance) {
    fail Failure.bad_input(
      "once this table was filled, the lines of a quoted cell would pass for rows"
    )
  }

  print(filled)
  io.print_error("false-precision: {changed} of {archive.row_count} rows changed")
  if unreadable.is_empty() { 0 } else { 1 }
}

// Returns the filled table, and how many of its rows changed.
fn fill(table: Str, archive: Archive, allowance: Allowance?) -> (Text, Int) {
  claim if succeeds {
    any advise(given, added) returned results {
      identical(given, archive)
        and added == allowance
        and result.0 == Layout.of(archive)
          .fill(table, revision.by_row(results, earlier_remarks(table, archive, allowance)))
    }
  }

  revisions =
    revision.by_row(advise(archive, allowance), earlier_remarks(table, archive, allowance))
  (Layout.of(archive).fill(table, revisions), revisions.count(it => it is not none))
}

// They only show which figures have the allowance already, so without one they aren't read.
fn earlier_remarks(table: Str, archive: Archive, allowance: Allowance?) -> List<Str> {
  if allowance is none { return List<Str>.filled(archive.row_count, "") }
  Layout.of(archive).remarks(table)
}

// With one more column, a quoted cell of several lines may look like a run-on quote. Between tabs,
// a second fill would then read each of its lines as a row, and could write into it.
fn would_change_again(filled: Str, dialect: Dialect, allowance: Allowance?) -> Bool {
  again = Archive.read(filled) catch _ { return false }
  again.dialect != dialect and fill(filled, again, allowance).0 != filled
}

fn print(output: Str) {
  io.with_stdout(add => add(output)) catch e {
    fail Failure.unfinished("the output is incomplete: {e.text()}")
  }
}

fn report_error(exit_code: u8, message: Str) -> u8 {
  io.report(exit_code, "false-precision: {system.unquoted_line(message)}")
}

fn main() -> u8 {
  options = cli.read<Options>("false-precision") catch e { return cli.report(e) }
  (if options.fill { run_fill(options) } else { run_report(options) }) catch failure {
    match failure {
      :bad_input(message) => report_error(2, message)
      :unfinished(message) => report_error(3, message)
    }
  }
}
