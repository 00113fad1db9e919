// false-precision [--csv | --fill] [--add METERS] [FILE]
//
// Reads a table of specimen records, and reports which coordinates are less precise than they look.
import cli
import csv
import io
import system
import ./advice { Allowance }
import ./analysis { Unfinished, advise }
import ./archive { Archive, Skipped }
import ./filling { fill, would_change_again }
import ./headings { MissingColumn, has_two_remarks, remarks_heading }
import ./report
import ./run_on { RunOnQuote }
import ./sheet

// Spots coordinates whose long decimals came from coarse degrees and minutes. FILE, or standard
// input, is CSV with the columns collection, specimen, latitude, longitude and uncertainty_m.
data Options {
  file: cli.FileOrDash?,
  as_csv: Bool,  // write a row of CSV for each record, in place of the report
  fill: Bool,  // write the table back, with better uncertainties and a remark on each change
  allowance: Allowance?,  // add this to each suggested uncertainty, as for an unknown datum
} where not (as_csv and fill), "--fill can't be used with --csv"

Options is cli.Cli {
  file as "FILE", as_csv as "--csv", fill as "--fill", allowance as "--add METERS"
}

// Each holds the message for the user.
type Failure = bad_input(Text) | unfinished(Text)

fn read_table(file: cli.FileOrDash?) -> Text {
  bytes = io.reader_or_stdin(file?.path()).read_all() catch e { fail Failure.bad_input("{e}") }
  bytes.into_text() else fail Failure.bad_input("the input isn't UTF-8")
}

fn read_archive(table: Str) -> Archive {
  Archive.read(table) catch e {
    fail Failure.bad_input(match e {
      csv.ParseError(error) => "{error}"
      MissingColumn { column } => "no column is named {column.name} or {column.darwin_core}"
      RunOnQuote { line } =>
        "a quote on line {line} runs on into the next row (write a ditto mark as \"\"\"\")"
    })
  }
}

fn name_skipped(all_skipped: [Skipped]) {
  // Each skipped row gets a message, which begins with its line number.
  claim io.print_error.calls.size == all_skipped.size
  claim before io.print_error(message) {
    all_skipped.get(io.print_error.calls.size) is some(next)
      and message.bytes.starts_with("false-precision: line " + decimal(next.line) + " ")
  }

  for skipped in all_skipped {
    io.print_error("false-precision: line {skipped.line} is skipped: {skipped.problem.message}")
  }
}

// Returns the exit code, which is 1 if a row was skipped.
fn run_report(options: Options) -> u8 {
  // A run that ends well has advised on all that it read, and named the rows that it skipped.
  claim if succeeds {
    any read_archive returned input {
      result == (if input.skipped.is_empty() { 0 } else { 1 })
        and any name_skipped(named) returned _ { named == input.skipped }
        and any advise(given, added) returned results {
          identical(given, input)
            and added == options.allowance
            and (any sheet.write(written) returned text {
              written == results and io.printed() == text.bytes
            }
              or any report.write(written) returned text {
                written == results and io.printed() == text.bytes
              })
        }
    }
  }

  archive = read_archive(read_table(options.file))
  name_skipped(archive.skipped)
  all_advice = advise(archive, options.allowance)
  print(if options.as_csv { sheet.write(all_advice) } else { report.write(all_advice) })
  if archive.skipped.is_empty() { 0 } else { 1 }
}

// Returns the exit code, which is 1 if a row with a site was skipped.
fn run_fill(options: Options) -> u8 {
  // Nothing is printed until the whole table is filled.
  claim before print(output) {
    any fill(_, _, _) returned filled { filled.table == output }
  }

  // A run that ends well has printed the table that it read, filled, and named each skipped row
  // that has a site.
  claim if succeeds {
    any read_archive(text) returned input {
      result == (if input.skipped.any(it => it.has_site) { 1 } else { 0 })
        and any name_skipped(named) returned _ { named == input.skipped.filter(it => it.has_site) }
        and any fill(typed, given, added) returned filled {
          typed == text
            and identical(given, input)
            and added == options.allowance
            and io.printed() == filled.table.bytes
        }
    }
  }

  table = read_table(options.file)
  if has_two_remarks(table) {
    fail Failure.bad_input("more than one column is named {remarks_heading}")
  }

  archive = read_archive(table)
  unreadable = archive.skipped.filter(it => it.has_site)
  name_skipped(unreadable)
  filled = fill(table, archive, options.allowance)
  if would_change_again(filled.table, archive.dialect, options.allowance) {
    fail Failure.bad_input(
      "once this table was filled, the lines of a quoted cell would pass for rows"
    )
  }

  print(filled.table)
  io.print_error("false-precision: {filled.changed} of {archive.row_count} rows changed")
  if unreadable.is_empty() { 0 } else { 1 }
}

fn print(output: Str) {
  io.with_stdout(add => add(output)) catch e {
    fail Failure.unfinished("the output is incomplete: {e.text()}")
  }
}

fn report_error(exit_code: u8, message: Str) -> u8 {
  io.report(exit_code, "false-precision: {system.unquoted_line(message)}")
}

fn main() -> u8 {
  options = cli.read<Options>("false-precision") catch e { return cli.report(e) }
  (if options.fill { run_fill(options) } else { run_report(options) }) catch failure {
    match failure {
      Failure.bad_input(message) => report_error(2, message)
      Failure.unfinished(message) => report_error(3, message)
      Unfinished(analysis) => report_error(3, analysis.message())
    }
  }
}
