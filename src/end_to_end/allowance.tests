// What --add does to the report, to --csv and to a fill.
import csv
import server/scenarios { CommandResult, run_command }
import /src/main { filled, header, sheet_rows, with_tool }

const moths_and_ferns = """
  collection,specimen,latitude,longitude,uncertainty_m
  Moths,M-1,41.333333,-72.116667,30
  Moths,M-2,41.416667,-72.283333,
  Moths,M-3,41.183333,-72.533333,12.5
  Moths,M-4,41.566667,-72.383333,
  Moths,M-5,41.271846,-72.190352,
  Ferns,F-1,41.718264,-72.531907,
  Ferns,F-2,41.702915,-72.488126,

  """

test "an allowance is a whole number from 1 to 100000" with scenarios {
  with_tool(() => {
    for mode in ["", "--csv", "--fill"] {
      for meters in [
        "", "0", "-1", "100001", "2.5", "1e3", "1,000", "79m", "99999999999999999999",
      ] {
        result = run_command("museum.csv {mode} --add {meters}")
        expect (result.exit_code, result.stdout) == (2, "") and result.stderr.contains("--add")
      }
    }

    expect run_command("museum.csv --add 1").stdout.contains("from precision plus 1 m: 2701 m, but")
    expect run_command("--help").stdout.contains("--add METERS")
  })
}

test "the report names the allowance, and has the sums" with scenarios {
  with_tool(() => {
    stdout = """
      Moths: 5 records
        Grid: whole minutes, at odds of over 1,000,000,000 to 1 against coincidence
        Suggested uncertainty, from precision plus 100 m: 2500 m

        Records that follow their neighbors:
          specimen  typed                 likely original  stated m  suggested m
          M-1       41.333333 -72.116667  41°20'N 72°07'W        30         2500
          M-2       41.416667 -72.283333  41°25'N 72°17'W         -         2500
          M-3       41.183333 -72.533333  41°11'N 72°32'W      12.5         2500
          M-4       41.566667 -72.383333  41°34'N 72°23'W         -         2500

        Records that stand apart:
          specimen  typed                 likely original  stated m  suggested m
          M-5       41.271846 -72.190352  -                       -         2500  off the collection's grid

      Ferns: 2 records
        Grid: none that the collection as a whole supports
        Suggested uncertainty, from precision plus 100 m: 101 m

        Records that follow their neighbors:
          specimen  typed                 likely original  stated m  suggested m
          F-1       41.718264 -72.531907  -                       -          101
          F-2       41.702915 -72.488126  -                       -          101

      """
    scenarios.write_file("moths.csv", moths_and_ferns)
    expect run_command("--add 100 moths.csv") == CommandResult { stdout }
  })
}

test "--add raises both suggestions in --csv" with scenarios {
  with_tool(() => {
    result = run_command("--csv --add 79", input: moths_and_ferns)
    expect (result.exit_code, result.stderr) == (0, "")
    expect result.stdout.lines()[0] == run_command("--csv", input: header).stdout.lines()[0]
    expect sheet_rows(result.stdout) == [
      "Moths,M-1,41.333333,-72.116667,30,2479,follows,whole minutes,41°20'N,72°07'W,whole minutes,2479",
      "Moths,M-2,41.416667,-72.283333,,2479,follows,whole minutes,41°25'N,72°17'W,whole minutes,2479",
      "Moths,M-3,41.183333,-72.533333,12.5,2479,follows,whole minutes,41°11'N,72°32'W,whole minutes,2479",
      "Moths,M-4,41.566667,-72.383333,,2479,follows,whole minutes,41°34'N,72°23'W,whole minutes,2479",
      "Moths,M-5,41.271846,-72.190352,,2479,off_grid,,,,whole minutes,2479",
      "Ferns,F-1,41.718264,-72.531907,,80,follows,,,,,80",
      "Ferns,F-2,41.702915,-72.488126,,80,follows,,,,,80",
    ]

    largest = run_command("--add 100000 --csv", input: header + "Snails,S-1,42,-72,\n")
    expect csv.rows(largest.stdout, ',')[1].join(",")
      == "Snails,S-1,42,-72,,240000,follows,,,,,240000"
  })
}

test "--fill writes the sums and names the allowance, and a second fill changes nothing"
    with scenarios {
  with_tool(() => {
    output = """
      collection,specimen,latitude,longitude,uncertainty_m,georeferenceRemarks
      Moths,M-1,41.333333,-72.116667,2479,Uncertainty 2479 m (was 30) for whole minutes plus 79 m: likely 41°20'N 72°07'W
      Moths,M-2,41.416667,-72.283333,2479,Uncertainty 2479 m (was blank) for whole minutes plus 79 m: likely 41°25'N 72°17'W
      Moths,M-3,41.183333,-72.533333,2479,Uncertainty 2479 m (was 12.5) for whole minutes plus 79 m: likely 41°11'N 72°32'W
      Moths,M-4,41.566667,-72.383333,2479,Uncertainty 2479 m (was blank) for whole minutes plus 79 m: likely 41°34'N 72°23'W
      Moths,M-5,41.271846,-72.190352,2479,Uncertainty 2479 m (was blank) for its collection plus 79 m
      Ferns,F-1,41.718264,-72.531907,80,Uncertainty 80 m (was blank) for its digits plus 79 m
      Ferns,F-2,41.702915,-72.488126,80,Uncertainty 80 m (was blank) for its digits plus 79 m
      Ferns,F-3,,,,

      """
    expect run_command("--fill --add 79", input: moths_and_ferns + "Ferns,F-3,,,\n")
      == filled(output, "7 of 8")
    expect run_command("--fill --add 79", input: output) == filled(output, "0 of 8")
    expect run_command("--fill", input: output) == filled(output, "0 of 8")
  })
}

test "the sum has to reach 30 m to replace a blank or a zero" with scenarios {
  with_tool(() => {
    input = [
      "collectionCode;catalogNumber;decimalLatitude;decimalLongitude;coordinateUncertaintyInMeters;georeferenceRemarks\r\n",
      "Ferns;F-1;41,7182;-72,5319;\"0\";From the label\r\n",
      "Ferns;F-2;41,702915;-72,488126;;\r\n",
      "Ferns;F-3;41,6554;-72,4407;;\r\n",
    ].join("")
    output = [
      "collectionCode;catalogNumber;decimalLatitude;decimalLongitude;coordinateUncertaintyInMeters;georeferenceRemarks\r\n",
      "Ferns;F-1;41,7182;-72,5319;\"30\";From the label | Uncertainty 30 m (was 0) for its digits plus 16 m\r\n",
      "Ferns;F-2;41,702915;-72,488126;;\r\n",
      "Ferns;F-3;41,6554;-72,4407;30;Uncertainty 30 m (was blank) for its digits plus 16 m\r\n",
    ].join("")
    expect run_command("--fill --add 15", input) == filled(input, "0 of 3")
    expect run_command("--fill --add 16", input) == filled(output, "2 of 3")
    expect run_command("--fill --add 16", input: output) == filled(output, "0 of 3")
  })
}

test "a remark gives the stated figure as its reason, if that's the larger" with scenarios {
  with_tool(() => {
    input = """
      collection,specimen,latitude,longitude,uncertainty_m
      Ants,A-1,41.333333,-72.116667,5000
      Ants,A-2,41.283333,-72.433333,2400
      Ants,A-3,41.716667,-72.866667,2400.5
      Ants,A-4,41.183333,-72.533333,30
      Moss,M-1,41.501377,-72.144529,5000
      Moss,M-2,41.471853,-72.640719,1

      """
    output = """
      collection,specimen,latitude,longitude,uncertainty_m,georeferenceRemarks
      Ants,A-1,41.333333,-72.116667,5028,Uncertainty 5028 m (was 5000) for its stated figure plus 28 m: likely 41°20'N 72°07'W
      Ants,A-2,41.283333,-72.433333,2428,Uncertainty 2428 m (was 2400) for whole minutes plus 28 m: likely 41°17'N 72°26'W
      Ants,A-3,41.716667,-72.866667,2429,Uncertainty 2429 m (was 2400.5) for its stated figure plus 28 m: likely 41°43'N 72°52'W
      Ants,A-4,41.183333,-72.533333,2428,Uncertainty 2428 m (was 30) for whole minutes plus 28 m: likely 41°11'N 72°32'W
      Moss,M-1,41.501377,-72.144529,5028,Uncertainty 5028 m (was 5000) for its stated figure plus 28 m
      Moss,M-2,41.471853,-72.640719,29,Uncertainty 29 m (was 1) for its digits plus 28 m

      """
    expect run_command("--fill --add 28", input) == filled(output, "6 of 6")
    expect run_command("--fill --add 28", input: output) == filled(output, "0 of 6")
  })
}

test "a filled table takes a new allowance once, and --csv always adds to it" with scenarios {
  with_tool(() => {
    var table = header + "Traps,T-1,41.529,-72.318,\nTraps,T-2,41.471,-72.204,5000\n"
    for (command, figures) in [
      ("--fill", "140 5000"),
      ("--fill --add 79", "219 5079"),
      ("--fill --add 100", "319 5179"),
    ] {
      table = run_command(command, input: table).stdout
      expect csv.rows(table, ',')[1..].map(cells => cells[4]).join(" ") == figures
      expect run_command(command, input: table) == filled(table, "0 of 2")
    }

    sheet = run_command("--csv --add 100", input: table).stdout
    expect csv.rows(sheet, ',')[1..].map(cells => cells[5]) == ["419", "5279"]
  })
}

test "a remark in either wording shows that a figure has its allowance" with scenarios {
  with_tool(() => {
    input = """
      collection,specimen,latitude,longitude,uncertainty_m,georeferenceRemarks
      Ants,A-1,41.333333,-72.116667,5028,Uncertainty 5028 m (was 5000) for whole minutes plus 28 m: likely 41°20'N 72°07'W
      Ants,A-2,41.283333,-72.433333,2428,Uncertainty 2428 m (was 2400) for whole minutes plus 28 m: likely 41°17'N 72°26'W
      Ants,A-3,41.716667,-72.866667,2429,Uncertainty 2429 m (was 2400.5) for whole minutes plus 28 m: likely 41°43'N 72°52'W
      Ants,A-4,41.183333,-72.533333,2428,Uncertainty 2428 m (was 30) for whole minutes plus 28 m: likely 41°11'N 72°32'W
      Moss,M-1,41.501377,-72.144529,5028,Uncertainty 5028 m (was 5000) for its digits plus 28 m
      Moss,M-2,41.471853,-72.640719,29,Uncertainty 29 m (was 1) for its digits plus 28 m
      Bees,B-1,41.333333,-72.116667,5028,Uncertainty 5028 m (was 5000) for its stated figure plus 28 m: likely 41°20'N 72°07'W
      Bees,B-2,41.283333,-72.433333,2428,Uncertainty 2428 m (was 2400) for whole minutes plus 28 m: likely 41°17'N 72°26'W
      Bees,B-3,41.716667,-72.866667,2429,Uncertainty 2429 m (was 2400.5) for its stated figure plus 28 m: likely 41°43'N 72°52'W
      Bees,B-4,41.183333,-72.533333,2428,Uncertainty 2428 m (was 30) for whole minutes plus 28 m: likely 41°11'N 72°32'W
      Traps,T-1,41.501377,-72.144529,5028,Uncertainty 5028 m (was 5000) for its stated figure plus 28 m
      Traps,T-2,41.471853,-72.640719,29,Uncertainty 29 m (was 1) for its digits plus 28 m

      """
    expect run_command("--fill --add 28", input) == filled(input, "0 of 12")
  })
}

test "each row's own remarks decide whether it has the allowance, among blank lines and notes"
    with scenarios {
  with_tool(() => {
    input = [
      "\u{feff}georeferenceRemarks,collection,specimen,latitude,longitude,uncertainty_m\r\n",
      "\r\n",
      "\"Map,\r\n",
      "sheet 4 | Uncertainty 2500 m (was 30) for whole minutes plus 100 m: likely 41°20'N 72°07'W\",Ants,A-1,41.333333,-72.116667,2500\r\n",
      "\r\n",
      ",Ants,A-2,,,\r\n",
      "Uncertainty 2450 m (was blank) for whole minutes plus 50 m,Ants,A-3,41.716667,-72.866667,2450\r\n",
      ",Ants,A-4,41.283333,-72.433333,",
    ].join("")
    output = [
      "\u{feff}georeferenceRemarks,collection,specimen,latitude,longitude,uncertainty_m\r\n",
      "\r\n",
      "\"Map,\r\n",
      "sheet 4 | Uncertainty 2500 m (was 30) for whole minutes plus 100 m: likely 41°20'N 72°07'W\",Ants,A-1,41.333333,-72.116667,2500\r\n",
      "\r\n",
      ",Ants,A-2,,,\r\n",
      "Uncertainty 2450 m (was blank) for whole minutes plus 50 m | Uncertainty 2550 m (was 2450) for its stated figure plus 100 m: likely 41°43'N 72°52'W,Ants,A-3,41.716667,-72.866667,2550\r\n",
      "Uncertainty 2500 m (was blank) for whole minutes plus 100 m: likely 41°17'N 72°26'W,Ants,A-4,41.283333,-72.433333,2500",
    ].join("")
    expect run_command("--fill --add 100", input) == filled(output, "2 of 4")
  })
}
