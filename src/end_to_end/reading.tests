// Which tables and rows are read, and what is said of the others.
import server/scenarios { CommandResult, run_command }
import /src/main {
  filled, header, museum, museum_report, refusal, results, results_of, run_on_quote, sheet_rows,
  with_tool,
}

test "hemispheres, signs and units are read, up to the poles and the date line" with scenarios {
  with_tool(() => {
    expect results([
      "Bees,=B-1,3.333333 S,E 37.116667,",
      "Bees,B-2,−3.416667°,+37.283333°,30 m",
      "Bees,B-3,s2.983333,37.433333e,5000m",
      "Ice,I-1,90,-180,",
      "Ice,I-2,-90,180,",
    ])
      == [
        "Bees,'=B-1,-3.333333,37.116667,,2700,follows,whole minutes,3°20'S,37°07'E,whole minutes,2700",
        "Bees,B-2,-3.416667,37.283333,30,2700,follows,whole minutes,3°25'S,37°17'E,whole minutes,2700",
        "Bees,B-3,-2.983333,37.433333,5000,5000,follows,whole minutes,2°59'S,37°26'E,whole minutes,2700",
        "Ice,I-1,90,-180,,120000,follows,,,,,120000",
        "Ice,I-2,-90,180,,120000,follows,,,,,120000",
      ]
  })
}

test "a skipped row is named, and the rest are reported" with scenarios {
  with_tool(() => {
    expect run_command("", input: museum.utf8_lossy() + "Coastal survey,C-5,50.1,-3.1,2 km\n")
      == CommandResult {
        exit_code: 1,
        stdout: museum_report.utf8_lossy(),
        stderr: "false-precision: line 12 is skipped: the uncertainty isn't a plain number of meters\n",
      }
  })
}

test "each skipped row is named with its fault, and has no say in its collection" with scenarios {
  with_tool(() => {
    input = """
      collection,specimen,latitude,longitude,uncertainty_m
      Ants,A-1,41.333333,-72.116667,
      Ants,A-2,41.416667,-72.283333,"5,000"
      Ants,A-3,41.583333,-72.433333,NA
      ,A-4,41.183333,-72.533333,
      Ants,A-5,90.5,-72.533333,
      Ants,A-6,41.716667,-72.866667,

      """
    stderr = """
      false-precision: line 3 is skipped: the uncertainty isn't a plain number of meters
      false-precision: line 4 is skipped: the uncertainty isn't a plain number of meters
      false-precision: line 5 is skipped: it names no collection
      false-precision: line 6 is skipped: the latitude isn't decimal degrees from -90 to 90

      """
    result = run_command("--csv", input)
    expect (result.exit_code, result.stderr) == (1, stderr)
    expect sheet_rows(result.stdout) == [
      "Ants,A-1,41.333333,-72.116667,,2400,follows,whole minutes,41°20'N,72°07'W,whole minutes,2400",
      "Ants,A-6,41.716667,-72.866667,,2400,follows,whole minutes,41°43'N,72°52'W,whole minutes,2400",
    ]
  })
}

test "input that isn't a table of records is refused" with scenarios {
  with_tool(() => {
    expect run_command("x") == refusal("\"x\": no such file or folder")
    expect run_command("", input: "a,b\n")
      == refusal("no column is named collection or collectionCode")
    expect run_command("", input: header + "A,x,1,5,2,5,\n")
      == refusal("a row has a different number of cells than the header, on line 2")
    scenarios.write_file("latin1.csv", [0xb0])
    expect run_command("latin1.csv") == refusal("the input isn't UTF-8")
  })
}

test "--fill says which column is missing between semicolons" with scenarios {
  with_tool(() => {
    input = """
      collection;specimen;latitude;longitude;uncertainty_km
      Ants;A-1;41,333333;-72,116667;2

      """
    expect run_command("--fill", input)
      == refusal("no column is named uncertainty_m or coordinateUncertaintyInMeters")
  })
}

test "a note's commas don't hide the semicolons of a short table" with scenarios {
  with_tool(() => {
    input = """
      collection;specimen;latitude;longitude;uncertainty_m;notes
      Ants;A-1;41,333333;-72,116667;;"Mill pond, north bank
      leg. Smith, 1931
      det. Jones, 1950"
      Ants;A-2;41,283333;-72,433333;;

      """
    output = """
      collection;specimen;latitude;longitude;uncertainty_m;notes;georeferenceRemarks
      Ants;A-1;41,333333;-72,116667;2400;"Mill pond, north bank
      leg. Smith, 1931
      det. Jones, 1950";Uncertainty 2400 m (was blank) for whole minutes: likely 41°20'N 72°07'W
      Ants;A-2;41,283333;-72,433333;2400;;Uncertainty 2400 m (was blank) for whole minutes: likely 41°17'N 72°26'W

      """
    expect run_command("--fill", input) == filled(output, "2 of 2")
  })
}

test "a ditto mark among decimal commas is refused with its line" with scenarios {
  with_tool(() => {
    input = """
      collection;specimen;latitude;longitude;uncertainty_m;notes
      Ants;A-1;41,333333;-72,116667;;pond
      Ants;A-2;41,35;-72,116667;;"
      Ants;A-3;41,283333;-72,433333;;ridge
      Ants;A-4;41,283333;-72,433333;;ridge
      Ants;A-5;41,283333;-72,433333;;ridge

      """
    expect run_command("--csv", input) == refusal("a quote isn't closed, on line 3")
  })
}

test "two ditto marks can't join their rows into one record" with scenarios {
  with_tool(() => {
    ledger = """
      collection,specimen,locality,latitude,longitude,uncertainty_m
      Beetles,B-1,Moshi,-3.333333,37.333333,
      Beetles,B-2,",-3.416667,37.283333,90000
      Beetles,B-3,",-2.983333,37.433333,
      """
    expect run_command("", input: ledger.replace(",", each(",", ";"))) == run_on_quote(3)
  })
}

test "ditto marks can't join rows whose latitudes are words" with scenarios {
  with_tool(() => {
    in_last_column = """
      collection,specimen,latitude,longitude,uncertainty_m,locality
      Ants,A-1,41.333333,-72.116667,,"
      Ants,A-2,41.516667,-72.733333,,Mill pond
      Ants,A-3,41.133333,-72.866667,,Ridge road
      Ants,A-4,NA,NA,,"
      Ants,A-5,41.416667,-72.283333,,Old quarry

      """
    expect run_command("--csv", input: in_last_column) == run_on_quote(2)

    before_site = """
      collection,specimen,locality,latitude,longitude,uncertainty_m
      Ants,A-1,Old quarry,41.416667,-72.283333,
      Ants,A-2,",unknown,unknown,
      Ants,A-3,",41.333333,-72.116667,

      """
    expect run_command("--csv", input: before_site) == run_on_quote(3)
  })
}

test "a tab-separated export without quoting has a record on each line" with scenarios {
  with_tool(() => {
    expect results_of([
      "collectionCode\tcatalogNumber\tlocality\tdecimalLatitude\tdecimalLongitude\tcoordinateUncertaintyInMeters",
      "Ants\tA-1\t\"Big Rock\" camp\t41.333333\t-72.116667\t",
      "Ants\tA-2\t\"\t41.416667\t-72.283333\t90000",
      "Ants\tA-3\t\"\t41.516667\t-72.733333\t",
      "Ants\tA-4\t41°08'00\"N by the map\t41.133333\t-72.866667\t\n",
    ])
      == [
        "Ants,A-1,41.333333,-72.116667,,2400,follows,whole minutes,41°20'N,72°07'W,whole minutes,2400",
        "Ants,A-2,41.416667,-72.283333,90000,90000,follows,whole minutes,41°25'N,72°17'W,whole minutes,2400",
        "Ants,A-3,41.516667,-72.733333,,2400,follows,whole minutes,41°31'N,72°44'W,whole minutes,2400",
        "Ants,A-4,41.133333,-72.866667,,2400,follows,whole minutes,41°08'N,72°52'W,whole minutes,2400",
      ]
  })
}

test "a tab-separated table that's properly quoted is read with its quoting" with scenarios {
  with_tool(() => {
    expect results_of([
      "collection\tspecimen\tlocality\tlatitude\tlongitude\tuncertainty_m",
      "\"Ants\"\tA-1\t\"Mill pond\nunder a \"\"nurse\"\" log\"\t41.333333\t-72.116667\t",
      "\"Ants\"\tA-2\tRidge road\t41.416667\t-72.283333\t",
      "\"Ants\"\tA-3\t\"Old quarry\"\t41.516667\t-72.733333\t\n",
    ])
      == [
        "Ants,A-1,41.333333,-72.116667,,2400,follows,whole minutes,41°20'N,72°07'W,whole minutes,2400",
        "Ants,A-2,41.416667,-72.283333,,2400,follows,whole minutes,41°25'N,72°17'W,whole minutes,2400",
        "Ants,A-3,41.516667,-72.733333,,2400,follows,whole minutes,41°31'N,72°44'W,whole minutes,2400",
      ]
  })
}
