// These tests run the real main on a simulated machine. Those on what it finds, reads and fills are
// in end_to_end/, and share the helpers here.
import server/scenarios { CommandResult, run_command, start_command }

pub const museum: [u8] = embed "../examples/museum.csv"
pub const museum_report: [u8] = embed "../examples/museum.txt"
pub const header = "collection,specimen,latitude,longitude,uncertainty_m\n"

pub fn with_tool(scene: fn()) {
  scenarios.run(main, autostart: false, files: [("museum.csv", museum.utf8_lossy())], scene)
}

pub fn refusal(message: Str) -> CommandResult {
  CommandResult { exit_code: 2, stderr: "false-precision: {message}\n" }
}

pub fn run_on_quote(line: Int) -> CommandResult {
  refusal("a quote on line {line} runs on into the next row (write a ditto mark as \"\"\"\")")
}

// What --fill gives for a table whose rows can all be read.
pub fn filled(table: Str, count: Str) -> CommandResult {
  CommandResult { stdout: table, stderr: "false-precision: {count} rows changed\n" }
}

// The rows that --csv prints for these records, which it has to accept.
pub fn results(records: [Text]) -> List<Text> { results_of([header + records.join("\n")]) }

// The same, for lines that begin with their own header.
pub fn results_of(lines: [Text]) -> List<Text> {
  result = run_command("--csv", input: lines.join("\n"))
  expect (result.exit_code, result.stderr) == (0, "")
  sheet_rows(result.stdout)
}

// The rows below the headings in what --csv printed, without their quotes.
pub fn sheet_rows(output: Str) -> List<Text> {
  csv.rows(output, ',')[1..].map(cells => cells.join(","))
}

test "the example's report, from a file or from standard input" with scenarios {
  with_tool(() => {
    expected = CommandResult { stdout: museum_report.utf8_lossy() }
    expect run_command("museum.csv") == expected
    expect run_command("", input: museum.utf8_lossy()) == expected
    expect run_command("-", input: header) == CommandResult {}
  })
}

test "the report says why a record has no original, or stands apart" with scenarios {
  with_tool(() => {
    input = """
      collection,specimen,latitude,longitude,uncertainty_m
      Ants,A-1,41.333333,-72.116667,
      Ants,A-2,41.283333,-72.433333,30
      Ants,,41.716667,-72.866667,
      Ants,A-4,41.183300,-72.533300,
      Ants,A-5,42,-72,
      Ants,A-6,41.271846,-72.190352,8

      """
    stdout = """
      Ants: 6 records
        Grid: whole minutes, at odds of over 1,000,000,000 to 1 against coincidence
        Suggested uncertainty, from precision alone: 2400 m, but more for 1 record

        Records that follow their neighbors:
          specimen  typed                 likely original  stated m  suggested m
          A-1       41.333333 -72.116667  41°20'N 72°07'W         -         2400
          A-2       41.283333 -72.433333  41°17'N 72°26'W        30         2400
          line 4    41.716667 -72.866667  41°43'N 72°52'W         -         2400
          A-4       41.183300 -72.533300  -                       -         2400  on whole minutes, but for padding or noise

        Records that stand apart:
          specimen  typed                 likely original  stated m  suggested m
          A-5       42 -72                42°00'N 72°00'W         -       140000  far fewer digits than its neighbors
          A-6       41.271846 -72.190352  -                       8            8  off the collection's grid

      """
    expect run_command("-", input) == CommandResult { stdout }
  })
}

test "--csv has a row for each record" with scenarios {
  with_tool(() => {
    input = header + "A,b,12.333333,45.116667,30\nB,=1,1.5,2.5,\nA,a,-2.716667,-5.883333,9000\n"
    output = run_command("--csv", input: input).stdout
    expect output.starts_with("\u{feff}collection,specimen,latitude,")
    expect sheet_rows(output) == [
      "A,b,12.333333,45.116667,30,2700,follows,whole minutes,12°20'N,45°07'E,whole minutes,2700",
      "A,a,-2.716667,-5.883333,9000,9000,follows,whole minutes,2°43'S,5°53'W,whole minutes,2700",
      "B,'=1,1.5,2.5,,16000,follows,,,,,16000",
    ]
  })
}

test "a name can't send the terminal an escape code" with scenarios {
  with_tool(() => {
    result = run_command("", input: header + "\u{1b}[2J,\u{1b}[2J,1,2,\n")
    expect result.exit_code == 0 and not result.stdout.has(0x1b)
  })
}

test "a reader that goes away ends the tool with 141" with scenarios {
  with_tool(() => {
    process = start_command("museum.csv")
    process.close_output()
    expect process.wait_for_exit(1m) == 141
  })
}

test "damaged input is read or refused, and never crashes" (position: u16, new_byte: u8?) {
  var input = copy museum
  index = Int(position) % input.size
  if new_byte is some(byte) { input[index] = byte } else { input.truncate(index) }
  archive = Archive.read(input.utf8_lossy()) catch _ { return }
  expect advise(archive, none).size == archive.collections.size
}
