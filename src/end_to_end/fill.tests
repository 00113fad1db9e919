// What --fill changes in a table, what it keeps and what it refuses.
import server/scenarios { CommandResult, run_command }
import /src/main { filled, header, museum, refusal, run_on_quote, with_tool }
import /src/sieve { Sieve }

// With one more column, the note's first line and its last each have as many cells as the header.
const note_that_nearly_fits =
  "collection,specimen,latitude,longitude,note,uncertainty_m\nA,x,41.3,-72.1,\"a,,\n,,,,b\",\n"

test "--fill gives the table back in its own order, and a second fill changes nothing"
    with scenarios {
  with_tool(() => {
    input = """
      collection,specimen,locality,latitude,longitude,uncertainty_m
      Ants,A-1,"Old quarry, north face",41.333333,-72.116667,
      Moss,M-1,Mill pond,41.529137,-72.318264,8
      Ants,A-2,=see label,41.416667,-72.283333,12.5
      Ants,A-3,Ridge,41.583333,-72.433333,5000 m
      Moss,M-2,Mill pond,41.471853,-72.204719,
      Ants,A-4,No label,,,
      Ants,A-5,Ford,41.271846,-72.190352,
      Ants,A-6,Bog,41.716667,-72.866667,2400.0

      """
    output = """
      collection,specimen,locality,latitude,longitude,uncertainty_m,georeferenceRemarks
      Ants,A-1,"Old quarry, north face",41.333333,-72.116667,2400,Uncertainty 2400 m (was blank) for whole minutes: likely 41°20'N 72°07'W
      Moss,M-1,Mill pond,41.529137,-72.318264,8,
      Ants,A-2,=see label,41.416667,-72.283333,2400,Uncertainty 2400 m (was 12.5) for whole minutes: likely 41°25'N 72°17'W
      Ants,A-3,Ridge,41.583333,-72.433333,5000 m,
      Moss,M-2,Mill pond,41.471853,-72.204719,,
      Ants,A-4,No label,,,,
      Ants,A-5,Ford,41.271846,-72.190352,2400,Uncertainty 2400 m (was blank) for its collection
      Ants,A-6,Bog,41.716667,-72.866667,2400.0,

      """
    expect run_command("--fill", input) == filled(output, "3 of 8")

    scenarios.write_file("filled.csv", output)
    expect run_command("--fill filled.csv") == filled(output, "0 of 8")
  })
}

test "--fill keeps a byte-order mark, quotes, spaces, line ends and earlier remarks"
    with scenarios {
  with_tool(() => {
    input = [
      "\u{feff}\"collectionCode\",\"catalogNumber\",\" GeoreferenceRemarks\",\"decimalLatitude\",\"decimalLongitude\",\"coordinateUncertaintyInMeters\"\r\n",
      "\"Ants\",\"A-1\",\"From the label, \"\"by the mill\"\"\",\"41.333333\",\"-72.116667\",\"30\"\r\n",
      "\r\n",
      "\"Ants\",\"A-2\",\"\",\"41.416667\",\"-72.283333\",\"\"\r\n",
      "Ants,A-3, , 41.583333 ,-72.433333, 100 m\r\n",
      "Ants,A-4,\"Checked\r\n",
      "twice\",41.716667,-72.866667,3000\r\n",
      "Ants,A-5,Gazetteer,41.183333,-72.533333,",
    ].join("")
    output = [
      "\u{feff}\"collectionCode\",\"catalogNumber\",\" GeoreferenceRemarks\",\"decimalLatitude\",\"decimalLongitude\",\"coordinateUncertaintyInMeters\"\r\n",
      "\"Ants\",\"A-1\",\"From the label, \"\"by the mill\"\" | Uncertainty 2400 m (was 30) for whole minutes: likely 41°20'N 72°07'W\",\"41.333333\",\"-72.116667\",\"2400\"\r\n",
      "\r\n",
      "\"Ants\",\"A-2\",\"Uncertainty 2400 m (was blank) for whole minutes: likely 41°25'N 72°17'W\",\"41.416667\",\"-72.283333\",\"2400\"\r\n",
      "Ants,A-3,Uncertainty 2400 m (was 100) for whole minutes: likely 41°35'N 72°26'W, 41.583333 ,-72.433333,2400\r\n",
      "Ants,A-4,\"Checked\r\n",
      "twice\",41.716667,-72.866667,3000\r\n",
      "Ants,A-5,Gazetteer | Uncertainty 2400 m (was blank) for whole minutes: likely 41°11'N 72°32'W,41.183333,-72.533333,2400",
    ].join("")
    expect run_command("--fill", input) == filled(output, "4 of 5")
  })
}

test "--fill words its remarks so that they need no quotes between semicolons" with scenarios {
  with_tool(() => {
    input = """
      collection;specimen;latitude;longitude;uncertainty_m;note
      Bees;B-1;41,136944 N;72,318611 W;12,5;"wet; shaded"
      Bees;B-2;41,471389 N;72,204722 W;;
      Bees;B-3;41,386389 N;72,452222 W;50,5;
      Wasps;W-1;41,333300;-72,116700;;
      Wasps;W-2;41,416700;-72,283300;;
      Wasps;W-3;41,583300;-72,433300;;

      """
    output = """
      collection;specimen;latitude;longitude;uncertainty_m;note;georeferenceRemarks
      Bees;B-1;41,136944 N;72,318611 W;39;"wet; shaded";Uncertainty 39 m (was 12.5) for whole seconds: likely 41°08'13\u{2033}N 72°19'07\u{2033}W
      Bees;B-2;41,471389 N;72,204722 W;39;;Uncertainty 39 m (was blank) for whole seconds: likely 41°28'17\u{2033}N 72°12'17\u{2033}W
      Bees;B-3;41,386389 N;72,452222 W;50,5;;
      Wasps;W-1;41,333300;-72,116700;2400;;Uncertainty 2400 m (was blank) for whole minutes
      Wasps;W-2;41,416700;-72,283300;2400;;Uncertainty 2400 m (was blank) for whole minutes
      Wasps;W-3;41,583300;-72,433300;2400;;Uncertainty 2400 m (was blank) for whole minutes

      """
    expect run_command("--fill", input) == filled(output, "5 of 6")
  })
}

test "--fill quotes a second remark between bars" with scenarios {
  with_tool(() => {
    input = """
      collection|specimen|latitude|longitude|uncertainty_m|georeferenceRemarks
      Ants|A-1|41.333333|-72.116667||From the label
      Ants|A-2|41.716667|-72.866667|30|

      """
    output = """
      collection|specimen|latitude|longitude|uncertainty_m|georeferenceRemarks
      Ants|A-1|41.333333|-72.116667|2400|"From the label | Uncertainty 2400 m (was blank) for whole minutes: likely 41°20'N 72°07'W"
      Ants|A-2|41.716667|-72.866667|2400|Uncertainty 2400 m (was 30) for whole minutes: likely 41°43'N 72°52'W

      """
    expect run_command("--fill", input) == filled(output, "2 of 2")
  })
}

test "--fill keeps the quotes of a tab-separated table that's read without quoting" with scenarios {
  with_tool(() => {
    input = [
      "collectionCode\tcatalogNumber\tlocality\tdecimalLatitude\tdecimalLongitude\tcoordinateUncertaintyInMeters\tgeoreferenceRemarks\n",
      "Ants\tA-1\t41°20'00\"N\t41.333333\t-72.116667\t\t\"As on label\"\n",
      "Ants\tA-2\t\"\t41.416667\t-72.283333\t30\t\n",
      "Ants\tA-3\tRidge\t41.583333\t-72.433333\t9000\t\n",
    ].join("")
    output = [
      "collectionCode\tcatalogNumber\tlocality\tdecimalLatitude\tdecimalLongitude\tcoordinateUncertaintyInMeters\tgeoreferenceRemarks\n",
      "Ants\tA-1\t41°20'00\"N\t41.333333\t-72.116667\t2400\t\"As on label\" | Uncertainty 2400 m (was blank) for whole minutes: likely 41°20'N 72°07'W\n",
      "Ants\tA-2\t\"\t41.416667\t-72.283333\t2400\tUncertainty 2400 m (was 30) for whole minutes: likely 41°25'N 72°17'W\n",
      "Ants\tA-3\tRidge\t41.583333\t-72.433333\t9000\t\n",
    ].join("")
    expect run_command("--fill", input) == filled(output, "2 of 3")
  })
}

test "--fill leaves a blank or a zero alone, unless it has 30 m or more to put there"
    with scenarios {
  with_tool(() => {
    input = """
      collection,specimen,latitude,longitude,uncertainty_m
      Traps,T-1,41.5291,-72.3183,
      Traps,T-2,41.4719,-72.2047,0
      Traps,T-3,41.3862,-72.4521,5
      Traps,T-4,41.6137,-72.1879,20
      Traps,T-5,41.27,-72.43,0

      Snails,S-1,41.529,-72.318,
      Snails,S-2,41.471,-72.204,0.0

      """
    output = """
      collection,specimen,latitude,longitude,uncertainty_m,georeferenceRemarks
      Traps,T-1,41.5291,-72.3183,,
      Traps,T-2,41.4719,-72.2047,0,
      Traps,T-3,41.3862,-72.4521,14,Uncertainty 14 m (was 5) for its digits
      Traps,T-4,41.6137,-72.1879,20,
      Traps,T-5,41.27,-72.43,1400,Uncertainty 1400 m (was 0) for its digits

      Snails,S-1,41.529,-72.318,140,Uncertainty 140 m (was blank) for its digits
      Snails,S-2,41.471,-72.204,140,Uncertainty 140 m (was 0.0) for its digits

      """
    expect run_command("--fill", input) == filled(output, "4 of 7")
  })
}

test "--fill names a row that it can't read, unless it has no coordinates" with scenarios {
  with_tool(() => {
    input = """
      collection,specimen,latitude,longitude,uncertainty_m
      Ants,A-1,41.333333,-72.116667,
      Ants,A-2,41.416667,,30
      ,,,,
      Ants,A-3,41.583333,-72.433333,about a mile
      ,A-4, , ,NA
      Ants,A-5,41.716667,-72.866667,

      """
    output = """
      collection,specimen,latitude,longitude,uncertainty_m,georeferenceRemarks
      Ants,A-1,41.333333,-72.116667,2400,Uncertainty 2400 m (was blank) for whole minutes: likely 41°20'N 72°07'W
      Ants,A-2,41.416667,,30,
      ,,,,,
      Ants,A-3,41.583333,-72.433333,about a mile,
      ,A-4, , ,NA,
      Ants,A-5,41.716667,-72.866667,2400,Uncertainty 2400 m (was blank) for whole minutes: likely 41°43'N 72°52'W

      """
    stderr = """
      false-precision: line 3 is skipped: the longitude isn't decimal degrees from -180 to 180
      false-precision: line 5 is skipped: the uncertainty isn't a plain number of meters
      false-precision: 2 of 6 rows changed

      """
    expect run_command("--fill", input) == CommandResult { exit_code: 1, stdout: output, stderr }
  })
}

test "--fill doesn't write to its input" with scenarios {
  with_tool(() => {
    expect run_command("--fill museum.csv").stderr == "false-precision: 6 of 10 rows changed\n"
    expect scenarios.read_file("museum.csv") == museum.utf8_lossy()
  })
}

test "--fill refuses --csv, two remarks columns, and what the report refuses" with scenarios {
  with_tool(() => {
    both = run_command("--fill --csv museum.csv")
    expect (both.exit_code, both.stdout) == (2, "")
    expect both.stderr.contains("--fill can't be used with --csv")

    two = header.replace("\n", ",georeferenceRemarks,GEOREFERENCEREMARKS\n")
      + "Ants,A-1,41.333333,-72.116667,,,\n"
    for input in [two, two.replace("GEOREFERENCEREMARKS", "georeferenceRemarks")] {
      expect run_command("--fill", input)
        == refusal("more than one column is named georeferenceRemarks")
    }

    expect run_command("--csv", input: two).exit_code == 0

    for input in ["", "a,b\n", header + "A,x,,\n", header + "A,\",1,2,\nA,\",3,4,\n"] {
      refused = run_command("", input)
      expect refused.exit_code == 2 and run_command("--fill", input) == refused
    }
  })
}

test "--fill prints no table and no count if an analysis doesn't finish" with scenarios {
  with_tool(() => {
    Sieve.sift.answer_next(:malformed)
    expect run_command("--fill museum.csv") == CommandResult {
      exit_code: 3,
      stderr: "false-precision: the analysis of Harlow beetles didn't finish\n",
    }
  })
}

test "--fill refuses a table if a second fill would write into one of its notes" with scenarios {
  with_tool(() => {
    for command in ["--fill", "--fill --add 79"] {
      expect run_command(command, input: note_that_nearly_fits.replace(",", "\t"))
        == refusal("once this table was filled, the lines of a quoted cell would pass for rows")
    }
  })
}

test "such a table is filled if a second fill would be refused, or change nothing" with scenarios {
  with_tool(() => {
    between_commas = run_command("--fill", input: note_that_nearly_fits)
    expect between_commas.exit_code == 0
    expect run_command("--fill", input: between_commas.stdout) == run_on_quote(2)

    no_site = note_that_nearly_fits.replace("41.3,-72.1", ",").replace(",", "\t")
    between_tabs = run_command("--fill", input: no_site)
    expect between_tabs.exit_code == 0
    expect run_command("--fill", input: between_tabs.stdout)
      == filled(between_tabs.stdout, "0 of 2")
  })
}
