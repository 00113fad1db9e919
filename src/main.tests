// These tests run the real main on a simulated machine.
import server/scenarios { CommandResult, run_command, start_command }
import ./sieve { Sieve }

const museum: [u8] = embed "../examples/museum.csv"
const museum_report: [u8] = embed "../examples/museum.txt"
const header = "collection,specimen,latitude,longitude,uncertainty_m\n"

fn with_tool(scene: fn()) {
  scenarios.run(main, autostart: false, files: [("museum.csv", museum.utf8_lossy())], scene)
}

fn refusal(message: Str) -> CommandResult {
  CommandResult { exit_code: 2, stderr: "false-precision: {message}\n" }
}

test "the example's report, from a file or from standard input" with scenarios {
  with_tool(() => {
    expected = CommandResult { stdout: museum_report.utf8_lossy() }
    expect run_command("museum.csv") == expected
    expect run_command("", input: museum.utf8_lossy()) == expected
    expect run_command("-", input: header) == CommandResult {}
  })
}

test "--csv has a row for each record" with scenarios {
  with_tool(() => {
    input = header + "A,b,12.333333,45.116667,30\nB,=1,1.5,2.5,\nA,a,-2.716667,-5.883333,9000\n"
    output = run_command("--csv", input: input).stdout
    expect output.starts_with("\u{feff}collection,specimen,latitude,")
    expect csv.rows(output, ',')[1..].map(cells => cells.join(",")) == [
      "A,b,12.333333,45.116667,30,2700,follows,whole minutes,12°20'N,45°07'E,whole minutes,2700",
      "A,a,-2.716667,-5.883333,9000,9000,follows,whole minutes,2°43'S,5°53'W,whole minutes,2700",
      "B,'=1,1.5,2.5,,16000,follows,,,,,16000",
    ]
  })
}

// The rows that --csv prints for these records, which it has to accept.
fn results(records: [Text]) -> List<Text> { results_of([header + records.join("\n")]) }

// The same, for lines that begin with their own header.
fn results_of(lines: [Text]) -> List<Text> {
  result = run_command("--csv", input: lines.join("\n"))
  expect (result.exit_code, result.stderr) == (0, "")
  csv.rows(result.stdout, ',')[1..].map(cells => cells.join(","))
}

test "two sites in two notations get a grid each, and none for their collection" with scenarios {
  with_tool(() => {
    expect results([
      "Coast,C-1,50.718264,-3.531907,8",
      "Coast,C-2,50.702915,-3.488126,",
      "Ferns,F-1,20.716667,-100.433333,",
      "Ferns,F-2,17.000000,-99.000000,",
    ])
      == [
        "Coast,C-1,50.718264,-3.531907,8,8,follows,,,,,1",
        "Coast,C-2,50.702915,-3.488126,,1,follows,,,,,1",
        "Ferns,F-1,20.716667,-100.433333,,2600,own_grid,whole minutes,20°43'N,100°26'W,,2600",
        "Ferns,F-2,17.000000,-99.000000,,160000,own_grid,whole degrees,17°N,99°W,,2600",
      ]

    input = header + "Ferns,F-1,20.716667,-100.433333,\nFerns,F-2,17.000000,-99.000000,\n"
    stdout = """
      Ferns: 2 records
        Grid: none that the collection as a whole supports
        Suggested uncertainty, from precision alone: 2600 m, but more for 1 record

        Records that stand apart:
          specimen  typed                  likely original   stated m  suggested m
          F-1       20.716667 -100.433333  20°43'N 100°26'W         -         2600  on whole minutes
          F-2       17.000000 -99.000000   17°N 99°W                -       160000  on whole degrees

      """
    expect run_command("", input) == CommandResult { stdout }
  })
}

test "repeating one of two such sites doesn't give their collection a grid" with scenarios {
  with_tool(() => {
    expect results([
      "Ferns,F-1,20.716667,-100.433333,",
      "Ferns,F-2,17.000000,-99.000000,",
      "Ferns,F-3,20.716667,-100.433333,9000",
      "Ferns,F-4,20.716667,-100.433333,",
    ])
      == [
        "Ferns,F-1,20.716667,-100.433333,,2600,own_grid,whole minutes,20°43'N,100°26'W,,2600",
        "Ferns,F-2,17.000000,-99.000000,,160000,own_grid,whole degrees,17°N,99°W,,2600",
        "Ferns,F-3,20.716667,-100.433333,9000,9000,own_grid,whole minutes,20°43'N,100°26'W,,2600",
        "Ferns,F-4,20.716667,-100.433333,,2600,own_grid,whole minutes,20°43'N,100°26'W,,2600",
      ]
  })
}

test "two sites in minutes outweigh one in seconds" with scenarios {
  with_tool(() => {
    expect results([
      "Moths,M-1,-2.316667,-80.966667,",
      "Moths,M-2,-1.183333,-79.716667,30",
      "Moths,M-3,-0.385278,-78.123889,",
    ])
      == [
        "Moths,M-1,-2.316667,-80.966667,,2700,follows,whole minutes,2°19'S,80°58'W,whole minutes,2700",
        "Moths,M-2,-1.183333,-79.716667,30,2700,follows,whole minutes,1°11'S,79°43'W,whole minutes,2700",
        "Moths,M-3,-0.385278,-78.123889,,44,own_grid,whole seconds,0°23'07\"S,78°07'26\"W,whole minutes,2700",
      ]
  })
}

test "three sites in minutes outweigh two in seconds" with scenarios {
  with_tool(() => {
    expect results([
      "Bees,B-1,-3.333333,37.116667,",
      "Bees,B-2,-3.416667,37.283333,",
      "Bees,B-3,-2.983333,37.433333,5000",
      "Bees,B-4,-3.271944,37.190278,",
      "Bees,B-5,-3.128611,36.853056,10",
    ])
      == [
        "Bees,B-1,-3.333333,37.116667,,2700,follows,whole minutes,3°20'S,37°07'E,whole minutes,2700",
        "Bees,B-2,-3.416667,37.283333,,2700,follows,whole minutes,3°25'S,37°17'E,whole minutes,2700",
        "Bees,B-3,-2.983333,37.433333,5000,5000,follows,whole minutes,2°59'S,37°26'E,whole minutes,2700",
        "Bees,B-4,-3.271944,37.190278,,44,own_grid,whole seconds,3°16'19\"S,37°11'25\"E,whole minutes,2700",
        "Bees,B-5,-3.128611,36.853056,10,44,own_grid,whole seconds,3°07'43\"S,36°51'11\"E,whole minutes,2700",
      ]
  })
}

test "two sites in degrees outweigh one in minutes" with scenarios {
  with_tool(() => {
    expect results([
      "Snails,S-1,-30.000000,24.000000,",
      "Snails,S-2,-32.000000,22.000000,200000",
      "Snails,S-3,-33.516667,19.816667,",
    ])
      == [
        "Snails,S-1,-30.000000,24.000000,,150000,follows,whole degrees,30°S,24°E,whole degrees,150000",
        "Snails,S-2,-32.000000,22.000000,200000,200000,follows,whole degrees,32°S,22°E,whole degrees,150000",
        "Snails,S-3,-33.516667,19.816667,,2500,own_grid,whole minutes,33°31'S,19°49'E,whole degrees,150000",
      ]
  })
}

test "a collection that's mostly in seconds stays on seconds" with scenarios {
  with_tool(() => {
    expect results([
      "Frogs,R-1,10.271944,-84.190278,",
      "Frogs,R-2,10.128611,-83.853056,",
      "Frogs,R-3,9.385278,-83.123889,",
      "Frogs,R-4,9.316667,-82.966667,",
      "Frogs,R-5,10.183333,-84.716667,",
    ])
      == [
        "Frogs,R-1,10.271944,-84.190278,,44,follows,whole seconds,10°16'19\"N,84°11'25\"W,whole seconds,44",
        "Frogs,R-2,10.128611,-83.853056,,44,follows,whole seconds,10°07'43\"N,83°51'11\"W,whole seconds,44",
        "Frogs,R-3,9.385278,-83.123889,,44,follows,whole seconds,9°23'07\"N,83°07'26\"W,whole seconds,44",
        "Frogs,R-4,9.316667,-82.966667,,2700,own_grid,whole minutes,9°19'N,82°58'W,whole seconds,44",
        "Frogs,R-5,10.183333,-84.716667,,2700,own_grid,whole minutes,10°11'N,84°43'W,whole seconds,44",
      ]
  })
}

test "five sites in minutes outweigh four measured ones nearby" with scenarios {
  with_tool(() => {
    expect results([
      "Reserve,R-1,42.5167,-72.1833,",
      "Reserve,R-2,42.5333,-72.1833,30",
      "Reserve,R-3,42.5167,-72.1667,",
      "Reserve,R-4,42.5333,-72.1667,",
      "Reserve,R-5,42.5167,-72.2167,5000",
      "Reserve,R-6,42.5291,-72.1904,20",
      "Reserve,R-7,42.5238,-72.1751,",
      "Reserve,R-8,42.5312,-72.2046,5",
      "Reserve,R-9,42.5204,-72.1979,",
    ])
      == [
        "Reserve,R-1,42.5167,-72.1833,,2400,follows,whole minutes,42°31'N,72°11'W,whole minutes,2400",
        "Reserve,R-2,42.5333,-72.1833,30,2400,follows,whole minutes,42°32'N,72°11'W,whole minutes,2400",
        "Reserve,R-3,42.5167,-72.1667,,2400,follows,whole minutes,42°31'N,72°10'W,whole minutes,2400",
        "Reserve,R-4,42.5333,-72.1667,,2400,follows,whole minutes,42°32'N,72°10'W,whole minutes,2400",
        "Reserve,R-5,42.5167,-72.2167,5000,5000,follows,whole minutes,42°31'N,72°13'W,whole minutes,2400",
        "Reserve,R-6,42.5291,-72.1904,20,20,off_grid,,,,whole minutes,2400",
        "Reserve,R-7,42.5238,-72.1751,,2400,off_grid,,,,whole minutes,2400",
        "Reserve,R-8,42.5312,-72.2046,5,14,off_grid,,,,whole minutes,2400",
        "Reserve,R-9,42.5204,-72.1979,,2400,off_grid,,,,whole minutes,2400",
      ]
  })
}

test "twelve sites in minutes outweigh nine in seconds nearby" with scenarios {
  with_tool(() => {
    expect results([
      "Island,I-1,41.1667,-71.5333,",
      "Island,I-2,41.1667,-71.5667,",
      "Island,I-3,41.1667,-71.5833,",
      "Island,I-4,41.1667,-71.6167,",
      "Island,I-5,41.1833,-71.5333,",
      "Island,I-6,41.1833,-71.5667,",
      "Island,I-7,41.1833,-71.5833,",
      "Island,I-8,41.1833,-71.6167,",
      "Island,I-9,41.2167,-71.5333,",
      "Island,I-10,41.2167,-71.5667,",
      "Island,I-11,41.2167,-71.5833,",
      "Island,I-12,41.2167,-71.6167,",
      "Island,I-13,41.1739,-71.5894,",
      "Island,I-14,41.2006,-71.5553,",
      "Island,I-15,41.1731,-71.5428,",
      "Island,I-16,41.1681,-71.5903,",
      "Island,I-17,41.1708,-71.5647,",
      "Island,I-18,41.2036,-71.6094,",
      "Island,I-19,41.1922,-71.5725,",
      "Island,I-20,41.1789,-71.5483,",
      "Island,I-21,41.1853,-71.5636,",
    ])
      == [
        "Island,I-1,41.1667,-71.5333,,2400,follows,whole minutes,41°10'N,71°32'W,whole minutes,2400",
        "Island,I-2,41.1667,-71.5667,,2400,follows,whole minutes,41°10'N,71°34'W,whole minutes,2400",
        "Island,I-3,41.1667,-71.5833,,2400,follows,whole minutes,41°10'N,71°35'W,whole minutes,2400",
        "Island,I-4,41.1667,-71.6167,,2400,follows,whole minutes,41°10'N,71°37'W,whole minutes,2400",
        "Island,I-5,41.1833,-71.5333,,2400,follows,whole minutes,41°11'N,71°32'W,whole minutes,2400",
        "Island,I-6,41.1833,-71.5667,,2400,follows,whole minutes,41°11'N,71°34'W,whole minutes,2400",
        "Island,I-7,41.1833,-71.5833,,2400,follows,whole minutes,41°11'N,71°35'W,whole minutes,2400",
        "Island,I-8,41.1833,-71.6167,,2400,follows,whole minutes,41°11'N,71°37'W,whole minutes,2400",
        "Island,I-9,41.2167,-71.5333,,2400,follows,whole minutes,41°13'N,71°32'W,whole minutes,2400",
        "Island,I-10,41.2167,-71.5667,,2400,follows,whole minutes,41°13'N,71°34'W,whole minutes,2400",
        "Island,I-11,41.2167,-71.5833,,2400,follows,whole minutes,41°13'N,71°35'W,whole minutes,2400",
        "Island,I-12,41.2167,-71.6167,,2400,follows,whole minutes,41°13'N,71°37'W,whole minutes,2400",
        "Island,I-13,41.1739,-71.5894,,2400,off_grid,,,,whole minutes,2400",
        "Island,I-14,41.2006,-71.5553,,2400,off_grid,,,,whole minutes,2400",
        "Island,I-15,41.1731,-71.5428,,2400,off_grid,,,,whole minutes,2400",
        "Island,I-16,41.1681,-71.5903,,2400,off_grid,,,,whole minutes,2400",
        "Island,I-17,41.1708,-71.5647,,2400,off_grid,,,,whole minutes,2400",
        "Island,I-18,41.2036,-71.6094,,2400,off_grid,,,,whole minutes,2400",
        "Island,I-19,41.1922,-71.5725,,2400,off_grid,,,,whole minutes,2400",
        "Island,I-20,41.1789,-71.5483,,2400,off_grid,,,,whole minutes,2400",
        "Island,I-21,41.1853,-71.5636,,2400,off_grid,,,,whole minutes,2400",
      ]
  })
}

test "repeats don't make half of the sites a majority" with scenarios {
  with_tool(() => {
    expect results([
      "Reserve,R-1,42.5167,-72.1833,",
      "Reserve,R-2,42.5333,-72.1833,30",
      "Reserve,R-3,42.5167,-72.1667,",
      "Reserve,R-4,42.5333,-72.1667,",
      "Reserve,R-5,42.5291,-72.1904,20",
      "Reserve,R-6,42.5238,-72.1751,",
      "Reserve,R-7,42.5312,-72.2046,5",
      "Reserve,R-8,42.5204,-72.1979,",
      "Reserve,R-9,42.5167,-72.1833,",
      "Reserve,R-10,42.5167,-72.1833,",
    ])
      == [
        "Reserve,R-1,42.5167,-72.1833,,2400,own_grid,whole minutes,42°31'N,72°11'W,,14",
        "Reserve,R-2,42.5333,-72.1833,30,2400,own_grid,whole minutes,42°32'N,72°11'W,,14",
        "Reserve,R-3,42.5167,-72.1667,,2400,own_grid,whole minutes,42°31'N,72°10'W,,14",
        "Reserve,R-4,42.5333,-72.1667,,2400,own_grid,whole minutes,42°32'N,72°10'W,,14",
        "Reserve,R-5,42.5291,-72.1904,20,20,follows,,,,,14",
        "Reserve,R-6,42.5238,-72.1751,,14,follows,,,,,14",
        "Reserve,R-7,42.5312,-72.2046,5,14,follows,,,,,14",
        "Reserve,R-8,42.5204,-72.1979,,14,follows,,,,,14",
        "Reserve,R-9,42.5167,-72.1833,,2400,own_grid,whole minutes,42°31'N,72°11'W,,14",
        "Reserve,R-10,42.5167,-72.1833,,2400,own_grid,whole minutes,42°31'N,72°11'W,,14",
      ]
  })
}

test "a collection gets what most of its sites need, though they're on no one grid" with scenarios {
  with_tool(() => {
    expect results([
      "Wasps,W-1,-3.333333,37.116667,",
      "Wasps,W-2,-3.416667,37.283333,",
      "Wasps,W-3,-2.983333,37.433333,5000",
      "Wasps,W-4,-3.000000,37.000000,",
      "Wasps,W-5,-3.271944,37.190278,",
      "Wasps,W-6,-3.128611,36.853056,10",
    ])
      == [
        "Wasps,W-1,-3.333333,37.116667,,2700,own_grid,whole minutes,3°20'S,37°07'E,whole seconds,2700",
        "Wasps,W-2,-3.416667,37.283333,,2700,own_grid,whole minutes,3°25'S,37°17'E,whole seconds,2700",
        "Wasps,W-3,-2.983333,37.433333,5000,5000,own_grid,whole minutes,2°59'S,37°26'E,whole seconds,2700",
        "Wasps,W-4,-3.000000,37.000000,,160000,own_grid,whole degrees,3°S,37°E,whole seconds,2700",
        "Wasps,W-5,-3.271944,37.190278,,44,follows,whole seconds,3°16'19\"S,37°11'25\"E,whole seconds,2700",
        "Wasps,W-6,-3.128611,36.853056,10,44,follows,whole seconds,3°07'43\"S,36°51'11\"E,whole seconds,2700",
      ]
  })
}

test "a collection without a grid gets what most of its sites need too" with scenarios {
  with_tool(() => {
    expect results([
      "Lichens,L-1,50.74,-3.59,",
      "Lichens,L-2,50.64,-3.49,",
      "Lichens,L-3,50.683333,-3.466667,",
      "Lichens,L-4,50.718264,-3.531907,8",
      "Lichens,L-5,50.702915,-3.488126,",
      "Lichens,L-6,50.655471,-3.440738,",
      "Lichens,L-7,50.53,-3.62,",
    ])
      == [
        "Lichens,L-1,50.74,-3.59,,1400,short,,,,,1400",
        "Lichens,L-2,50.64,-3.49,,1400,short,,,,,1400",
        "Lichens,L-3,50.683333,-3.466667,,2300,own_grid,whole minutes,50°41'N,3°28'W,,1400",
        "Lichens,L-4,50.718264,-3.531907,8,8,follows,,,,,1400",
        "Lichens,L-5,50.702915,-3.488126,,1,follows,,,,,1400",
        "Lichens,L-6,50.655471,-3.440738,,1,follows,,,,,1400",
        "Lichens,L-7,50.53,-3.62,,1400,short,,,,,1400",
      ]
  })
}

test "a collection on one grid gets what its sites' digits add to a cell" with scenarios {
  with_tool(() => {
    expect results([
      "Sedges,S-1,42.0292,-72.9431,",
      "Sedges,S-2,42.7289,-72.9178,",
      "Sedges,S-3,42.2961,-72.9106,",
      "Sedges,S-4,42.3092,-72.2200,",
      "Sedges,S-5,42.1875,-72.3525,",
      "Sedges,S-6,42.3294,-72.7133,",
      "Sedges,S-7,42.9867,-72.8325,",
      "Sedges,S-8,42.4236,-72.0986,",
      "Sedges,S-9,42.3839,-72.7642,",
      "Sedges,S-10,42.4411,-72.5756,",
      "Sedges,S-11,42.2831,-72.2022,",
    ])
      == [
        "Sedges,S-1,42.0292,-72.9431,,45,follows,whole seconds,42°01'45\"N,72°56'35\"W,whole seconds,44",
        "Sedges,S-2,42.7289,-72.9178,,42,follows,whole seconds,42°43'44\"N,72°55'04\"W,whole seconds,44",
        "Sedges,S-3,42.2961,-72.9106,,45,follows,whole seconds,42°17'46\"N,72°54'38\"W,whole seconds,44",
        "Sedges,S-4,42.3092,-72.2200,,44,follows,whole seconds,42°18'33\"N,72°13'12\"W,whole seconds,44",
        "Sedges,S-5,42.1875,-72.3525,,39,follows,whole seconds,42°11'15\"N,72°21'09\"W,whole seconds,44",
        "Sedges,S-6,42.3294,-72.7133,,45,follows,whole seconds,42°19'46\"N,72°42'48\"W,whole seconds,44",
        "Sedges,S-7,42.9867,-72.8325,,44,follows,whole seconds,42°59'12\"N,72°49'57\"W,whole seconds,44",
        "Sedges,S-8,42.4236,-72.0986,,41,follows,whole seconds,42°25'25\"N,72°05'55\"W,whole seconds,44",
        "Sedges,S-9,42.3839,-72.7642,,44,follows,whole seconds,42°23'02\"N,72°45'51\"W,whole seconds,44",
        "Sedges,S-10,42.4411,-72.5756,,45,follows,whole seconds,42°26'28\"N,72°34'32\"W,whole seconds,44",
        "Sedges,S-11,42.2831,-72.2022,,45,follows,whole seconds,42°16'59\"N,72°12'08\"W,whole seconds,44",
      ]
  })
}

test "a majority that may be a coincidence gives no grid, but sets the uncertainty" with scenarios {
  with_tool(() => {
    input = header
      + "Mosses,M-1,42.5167,-72.1833,\nMosses,M-2,42.5167,-72.1667,\nMosses,M-3,42.5291,-72.1904,20\n"
    stdout = """
      Mosses: 3 records
        Grid: none that the collection as a whole supports
        Suggested uncertainty, from precision alone: 2400 m

        Records that follow their neighbors:
          specimen  typed             likely original  stated m  suggested m
          M-3       42.5291 -72.1904  -                      20           20

        Records that stand apart:
          specimen  typed             likely original  stated m  suggested m
          M-1       42.5167 -72.1833  42°31'N 72°11'W         -         2400  on whole minutes
          M-2       42.5167 -72.1667  42°31'N 72°10'W         -         2400  on whole minutes

      """
    expect run_command("", input) == CommandResult { stdout }
  })
}

test "padded minutes stand apart among GPS readings" with scenarios {
  with_tool(() => {
    expect results([
      "Moss,G-1,41.529137,-72.318264,8",
      "Moss,G-2,41.471853,-72.640719,",
      "Moss,G-3,41.206482,-72.907351,",
      "Moss,G-4,41.384926,-72.153068,",
      "Moss,G-5,41.093574,-72.481692,",
      "Moss,L-1,41.333300,-72.116700,",
      "Moss,L-2,41.416700,-72.283300,30",
      "Moss,L-3,41.516700,-72.733300,",
    ])
      == [
        "Moss,G-1,41.529137,-72.318264,8,8,follows,,,,,1",
        "Moss,G-2,41.471853,-72.640719,,1,follows,,,,,1",
        "Moss,G-3,41.206482,-72.907351,,1,follows,,,,,1",
        "Moss,G-4,41.384926,-72.153068,,1,follows,,,,,1",
        "Moss,G-5,41.093574,-72.481692,,1,follows,,,,,1",
        "Moss,L-1,41.333300,-72.116700,,2400,own_grid,whole minutes,,,,1",
        "Moss,L-2,41.416700,-72.283300,30,2400,own_grid,whole minutes,,,,1",
        "Moss,L-3,41.516700,-72.733300,,2400,own_grid,whole minutes,,,,1",
      ]
  })
}

test "a site on no grid counts once, however often it's repeated or retyped" with scenarios {
  with_tool(() => {
    expect results([
      "Ticks,K-1,42,-72,",
      "Ticks,K-2,42,-72,",
      "Ticks,K-3,42,-72,",
      "Ticks,K-4,41.529137,-72.318264,",
      "Ticks,K-5,41.471853,-72.640719,",
      "Slugs,S-1,41.333333,-72.116667,",
      "Slugs,S-2,41.416667,-72.283333,",
      "Slugs,S-3,41.5291,-72.3183,",
      "Slugs,S-4,41.52910,-72.31830,",
    ])
      == [
        "Ticks,K-1,42,-72,,140000,short,,,,,1",
        "Ticks,K-2,42,-72,,140000,short,,,,,1",
        "Ticks,K-3,42,-72,,140000,short,,,,,1",
        "Ticks,K-4,41.529137,-72.318264,,1,follows,,,,,1",
        "Ticks,K-5,41.471853,-72.640719,,1,follows,,,,,1",
        "Slugs,S-1,41.333333,-72.116667,,2400,own_grid,whole minutes,41°20'N,72°07'W,,2400",
        "Slugs,S-2,41.416667,-72.283333,,2400,own_grid,whole minutes,41°25'N,72°17'W,,2400",
        "Slugs,S-3,41.5291,-72.3183,,14,follows,,,,,2400",
        "Slugs,S-4,41.52910,-72.31830,,2,follows,,,,,2400",
      ]
  })
}

test "minutes are found through floats, and measured readings keep their figures" with scenarios {
  with_tool(() => {
    expect results([
      "Flies,F-1,41.333332,-72.116669,",
      "Flies,F-2,41.416668,-72.283333,30",
      "Flies,F-3,41.516666,-72.733330,5000",
      "Flies,F-4,41.133335,-72.866669,",
      "Flies,F-5,40.966667,-73.016670,",
      "Flies,F-6,41.216667,-72.633331,",
      "Traps,T-1,41.529137,-72.318260,",
      "Traps,T-2,41.471851,-72.640717,",
      "Traps,T-3,41.206482,-72.907349,",
      "Traps,T-4,41.384926,-72.153069,",
      "Traps,T-5,41.093575,-72.481689,",
    ])
      == [
        "Flies,F-1,41.333332,-72.116669,,2400,follows,whole minutes,,,whole minutes,2400",
        "Flies,F-2,41.416668,-72.283333,30,2400,follows,whole minutes,,,whole minutes,2400",
        "Flies,F-3,41.516666,-72.733330,5000,5000,follows,whole minutes,,,whole minutes,2400",
        "Flies,F-4,41.133335,-72.866669,,2400,follows,whole minutes,,,whole minutes,2400",
        "Flies,F-5,40.966667,-73.016670,,2400,follows,whole minutes,,,whole minutes,2400",
        "Flies,F-6,41.216667,-72.633331,,2400,follows,whole minutes,,,whole minutes,2400",
        "Traps,T-1,41.529137,-72.318260,,1,follows,,,,,1",
        "Traps,T-2,41.471851,-72.640717,,1,follows,,,,,1",
        "Traps,T-3,41.206482,-72.907349,,1,follows,,,,,1",
        "Traps,T-4,41.384926,-72.153069,,1,follows,,,,,1",
        "Traps,T-5,41.093575,-72.481689,,1,follows,,,,,1",
      ]
  })
}

test "minutes are found in a float's shortest form, and if they were typed to four places"
    with scenarios {
  with_tool(() => {
    expect results([
      "Weevils,W-1,-41.283333,174.76666,",
      "Weevils,W-2,-41.033333,175.38333,",
      "Weevils,W-3,-40.933334,175.68333,",
      "Weevils,W-4,-41.483334,173.96666,",
      "Weevils,W-5,-40.616665,175.31667,",
      "Mites,M-1,41.33330154418945,-72.11669921875,",
      "Mites,M-2,41.41669845581055,-72.2833023071289,",
      "Mites,M-3,41.516700744628906,-72.7332992553711,",
      "Mites,M-4,41.13330078125,-72.86669921875,",
      "Mites,M-5,40.96670150756836,-73.0167007446289,",
    ])
      == [
        "Weevils,W-1,-41.283333,174.76666,,2400,follows,whole minutes,41°17'S,174°46'E,whole minutes,2400",
        "Weevils,W-2,-41.033333,175.38333,,2400,follows,whole minutes,41°02'S,175°23'E,whole minutes,2400",
        "Weevils,W-3,-40.933334,175.68333,,2400,follows,whole minutes,,,whole minutes,2400",
        "Weevils,W-4,-41.483334,173.96666,,2400,follows,whole minutes,,,whole minutes,2400",
        "Weevils,W-5,-40.616665,175.31667,,2400,follows,whole minutes,,,whole minutes,2400",
        "Mites,M-1,41.33330154418945,-72.11669921875,,2400,follows,whole minutes,,,whole minutes,2400",
        "Mites,M-2,41.41669845581055,-72.2833023071289,,2400,follows,whole minutes,,,whole minutes,2400",
        "Mites,M-3,41.516700744628906,-72.7332992553711,,2400,follows,whole minutes,,,whole minutes,2400",
        "Mites,M-4,41.13330078125,-72.86669921875,,2400,follows,whole minutes,,,whole minutes,2400",
        "Mites,M-5,40.96670150756836,-73.0167007446289,,2400,follows,whole minutes,,,whole minutes,2400",
      ]
  })
}

test "a skipped row is named, and the rest are reported" with scenarios {
  with_tool(() => {
    expect run_command("", input: museum.utf8_lossy() + "Coastal survey,C-5,50.1,-3.1,2 km\n")
      == CommandResult {
        exit_code: 1,
        stdout: museum_report.utf8_lossy(),
        stderr: "false-precision: line 12 is skipped: the uncertainty isn't a plain number of meters\n",
      }
  })
}

test "input that isn't a table of records is refused" with scenarios {
  with_tool(() => {
    expect run_command("x") == refusal("\"x\": no such file or folder")
    expect run_command("", input: "a,b\n")
      == refusal("no column is named collection or collectionCode")
    expect run_command("", input: header + "A,x,1,5,2,5,\n")
      == refusal("a row has a different number of cells than the header, on line 2")
    scenarios.write_file("latin1.csv", [0xb0])
    expect run_command("latin1.csv") == refusal("the input isn't UTF-8")
  })
}

test "two ditto marks can't join their rows into one record" with scenarios {
  with_tool(() => {
    ledger = """
      collection,specimen,locality,latitude,longitude,uncertainty_m
      Beetles,B-1,Moshi,-3.333333,37.333333,
      Beetles,B-2,",-3.416667,37.283333,90000
      Beetles,B-3,",-2.983333,37.433333,
      """
    expect run_command("", input: ledger.replace(",", each(",", ";"))) == run_on_quote(3)
  })
}

fn run_on_quote(line: Int) -> CommandResult {
  refusal("a quote on line {line} runs on into the next row (write a ditto mark as \"\"\"\")")
}

test "ditto marks can't join rows whose latitudes are words" with scenarios {
  with_tool(() => {
    in_last_column = """
      collection,specimen,latitude,longitude,uncertainty_m,locality
      Ants,A-1,41.333333,-72.116667,,"
      Ants,A-2,41.516667,-72.733333,,Mill pond
      Ants,A-3,41.133333,-72.866667,,Ridge road
      Ants,A-4,NA,NA,,"
      Ants,A-5,41.416667,-72.283333,,Old quarry

      """
    expect run_command("--csv", input: in_last_column) == run_on_quote(2)

    before_site = """
      collection,specimen,locality,latitude,longitude,uncertainty_m
      Ants,A-1,Old quarry,41.416667,-72.283333,
      Ants,A-2,",unknown,unknown,
      Ants,A-3,",41.333333,-72.116667,

      """
    expect run_command("--csv", input: before_site) == run_on_quote(3)
  })
}

test "a tab-separated export without quoting has a record on each line" with scenarios {
  with_tool(() => {
    expect results_of([
      "collectionCode\tcatalogNumber\tlocality\tdecimalLatitude\tdecimalLongitude\tcoordinateUncertaintyInMeters",
      "Ants\tA-1\t\"Big Rock\" camp\t41.333333\t-72.116667\t",
      "Ants\tA-2\t\"\t41.416667\t-72.283333\t90000",
      "Ants\tA-3\t\"\t41.516667\t-72.733333\t",
      "Ants\tA-4\t41°08'00\"N by the map\t41.133333\t-72.866667\t\n",
    ])
      == [
        "Ants,A-1,41.333333,-72.116667,,2400,follows,whole minutes,41°20'N,72°07'W,whole minutes,2400",
        "Ants,A-2,41.416667,-72.283333,90000,90000,follows,whole minutes,41°25'N,72°17'W,whole minutes,2400",
        "Ants,A-3,41.516667,-72.733333,,2400,follows,whole minutes,41°31'N,72°44'W,whole minutes,2400",
        "Ants,A-4,41.133333,-72.866667,,2400,follows,whole minutes,41°08'N,72°52'W,whole minutes,2400",
      ]
  })
}

test "a tab-separated table that's properly quoted is read with its quoting" with scenarios {
  with_tool(() => {
    expect results_of([
      "collection\tspecimen\tlocality\tlatitude\tlongitude\tuncertainty_m",
      "\"Ants\"\tA-1\t\"Mill pond\nunder a \"\"nurse\"\" log\"\t41.333333\t-72.116667\t",
      "\"Ants\"\tA-2\tRidge road\t41.416667\t-72.283333\t",
      "\"Ants\"\tA-3\t\"Old quarry\"\t41.516667\t-72.733333\t\n",
    ])
      == [
        "Ants,A-1,41.333333,-72.116667,,2400,follows,whole minutes,41°20'N,72°07'W,whole minutes,2400",
        "Ants,A-2,41.416667,-72.283333,,2400,follows,whole minutes,41°25'N,72°17'W,whole minutes,2400",
        "Ants,A-3,41.516667,-72.733333,,2400,follows,whole minutes,41°31'N,72°44'W,whole minutes,2400",
      ]
  })
}

test "a name can't send the terminal an escape code" with scenarios {
  with_tool(() => {
    result = run_command("", input: header + "\u{1b}[2J,\u{1b}[2J,1,2,\n")
    expect result.exit_code == 0 and not result.stdout.has(0x1b)
  })
}

test "a reader that goes away ends the tool with 141" with scenarios {
  with_tool(() => {
    process = start_command("museum.csv")
    process.close_output()
    expect process.wait_for_exit(1m) == 141
  })
}

test "damaged input is read or refused, and never crashes" (position: u16, new_byte: u8?) {
  var input = copy museum
  index = Int(position) % input.size
  if new_byte is some(byte) { input[index] = byte } else { input.truncate(index) }
  archive = Archive.read(input.utf8_lossy()) catch _ { return }
  expect advise(archive, none).size == archive.collections.size
}

// What --fill gives for a table whose rows can all be read.
fn filled(table: Str, count: Str) -> CommandResult {
  CommandResult { stdout: table, stderr: "false-precision: {count} rows changed\n" }
}

test "--fill gives the table back in its own order, and a second fill changes nothing"
    with scenarios {
  with_tool(() => {
    input = """
      collection,specimen,locality,latitude,longitude,uncertainty_m
      Ants,A-1,"Old quarry, north face",41.333333,-72.116667,
      Moss,M-1,Mill pond,41.529137,-72.318264,8
      Ants,A-2,=see label,41.416667,-72.283333,12.5
      Ants,A-3,Ridge,41.583333,-72.433333,5000 m
      Moss,M-2,Mill pond,41.471853,-72.204719,
      Ants,A-4,No label,,,
      Ants,A-5,Ford,41.271846,-72.190352,
      Ants,A-6,Bog,41.716667,-72.866667,2400.0

      """
    output = """
      collection,specimen,locality,latitude,longitude,uncertainty_m,georeferenceRemarks
      Ants,A-1,"Old quarry, north face",41.333333,-72.116667,2400,Uncertainty 2400 m (was blank) for whole minutes: likely 41°20'N 72°07'W
      Moss,M-1,Mill pond,41.529137,-72.318264,8,
      Ants,A-2,=see label,41.416667,-72.283333,2400,Uncertainty 2400 m (was 12.5) for whole minutes: likely 41°25'N 72°17'W
      Ants,A-3,Ridge,41.583333,-72.433333,5000 m,
      Moss,M-2,Mill pond,41.471853,-72.204719,,
      Ants,A-4,No label,,,,
      Ants,A-5,Ford,41.271846,-72.190352,2400,Uncertainty 2400 m (was blank) for its collection
      Ants,A-6,Bog,41.716667,-72.866667,2400.0,

      """
    expect run_command("--fill", input) == filled(output, "3 of 8")

    scenarios.write_file("filled.csv", output)
    expect run_command("--fill filled.csv") == filled(output, "0 of 8")
  })
}

test "--fill keeps a byte-order mark, quotes, spaces, line ends and earlier remarks"
    with scenarios {
  with_tool(() => {
    input = [
      "\u{feff}\"collectionCode\",\"catalogNumber\",\" GeoreferenceRemarks\",\"decimalLatitude\",\"decimalLongitude\",\"coordinateUncertaintyInMeters\"\r\n",
      "\"Ants\",\"A-1\",\"From the label, \"\"by the mill\"\"\",\"41.333333\",\"-72.116667\",\"30\"\r\n",
      "\r\n",
      "\"Ants\",\"A-2\",\"\",\"41.416667\",\"-72.283333\",\"\"\r\n",
      "Ants,A-3, , 41.583333 ,-72.433333, 100 m\r\n",
      "Ants,A-4,\"Checked\r\n",
      "twice\",41.716667,-72.866667,3000\r\n",
      "Ants,A-5,Gazetteer,41.183333,-72.533333,",
    ].join("")
    output = [
      "\u{feff}\"collectionCode\",\"catalogNumber\",\" GeoreferenceRemarks\",\"decimalLatitude\",\"decimalLongitude\",\"coordinateUncertaintyInMeters\"\r\n",
      "\"Ants\",\"A-1\",\"From the label, \"\"by the mill\"\" | Uncertainty 2400 m (was 30) for whole minutes: likely 41°20'N 72°07'W\",\"41.333333\",\"-72.116667\",\"2400\"\r\n",
      "\r\n",
      "\"Ants\",\"A-2\",\"Uncertainty 2400 m (was blank) for whole minutes: likely 41°25'N 72°17'W\",\"41.416667\",\"-72.283333\",\"2400\"\r\n",
      "Ants,A-3,Uncertainty 2400 m (was 100) for whole minutes: likely 41°35'N 72°26'W, 41.583333 ,-72.433333,2400\r\n",
      "Ants,A-4,\"Checked\r\n",
      "twice\",41.716667,-72.866667,3000\r\n",
      "Ants,A-5,Gazetteer | Uncertainty 2400 m (was blank) for whole minutes: likely 41°11'N 72°32'W,41.183333,-72.533333,2400",
    ].join("")
    expect run_command("--fill", input) == filled(output, "4 of 5")
  })
}

test "--fill leaves a blank or a zero alone, unless it has 30 m or more to put there"
    with scenarios {
  with_tool(() => {
    input = """
      collection,specimen,latitude,longitude,uncertainty_m
      Traps,T-1,41.5291,-72.3183,
      Traps,T-2,41.4719,-72.2047,0
      Traps,T-3,41.3862,-72.4521,5
      Traps,T-4,41.6137,-72.1879,20
      Traps,T-5,41.27,-72.43,0

      Snails,S-1,41.529,-72.318,
      Snails,S-2,41.471,-72.204,0.0

      """
    output = """
      collection,specimen,latitude,longitude,uncertainty_m,georeferenceRemarks
      Traps,T-1,41.5291,-72.3183,,
      Traps,T-2,41.4719,-72.2047,0,
      Traps,T-3,41.3862,-72.4521,14,Uncertainty 14 m (was 5) for its digits
      Traps,T-4,41.6137,-72.1879,20,
      Traps,T-5,41.27,-72.43,1400,Uncertainty 1400 m (was 0) for its digits

      Snails,S-1,41.529,-72.318,140,Uncertainty 140 m (was blank) for its digits
      Snails,S-2,41.471,-72.204,140,Uncertainty 140 m (was 0.0) for its digits

      """
    expect run_command("--fill", input) == filled(output, "4 of 7")
  })
}

test "--fill words its remarks so that they need no quotes between semicolons" with scenarios {
  with_tool(() => {
    input = """
      collection;specimen;latitude;longitude;uncertainty_m;note
      Bees;B-1;41,136944 N;72,318611 W;12,5;"wet; shaded"
      Bees;B-2;41,471389 N;72,204722 W;;
      Bees;B-3;41,386389 N;72,452222 W;50,5;
      Wasps;W-1;41,333300;-72,116700;;
      Wasps;W-2;41,416700;-72,283300;;
      Wasps;W-3;41,583300;-72,433300;;

      """
    output = """
      collection;specimen;latitude;longitude;uncertainty_m;note;georeferenceRemarks
      Bees;B-1;41,136944 N;72,318611 W;39;"wet; shaded";Uncertainty 39 m (was 12.5) for whole seconds: likely 41°08'13\u{2033}N 72°19'07\u{2033}W
      Bees;B-2;41,471389 N;72,204722 W;39;;Uncertainty 39 m (was blank) for whole seconds: likely 41°28'17\u{2033}N 72°12'17\u{2033}W
      Bees;B-3;41,386389 N;72,452222 W;50,5;;
      Wasps;W-1;41,333300;-72,116700;2400;;Uncertainty 2400 m (was blank) for whole minutes
      Wasps;W-2;41,416700;-72,283300;2400;;Uncertainty 2400 m (was blank) for whole minutes
      Wasps;W-3;41,583300;-72,433300;2400;;Uncertainty 2400 m (was blank) for whole minutes

      """
    expect run_command("--fill", input) == filled(output, "5 of 6")
  })
}

test "--fill keeps the quotes of a tab-separated table that's read without quoting" with scenarios {
  with_tool(() => {
    input = [
      "collectionCode\tcatalogNumber\tlocality\tdecimalLatitude\tdecimalLongitude\tcoordinateUncertaintyInMeters\tgeoreferenceRemarks\n",
      "Ants\tA-1\t41°20'00\"N\t41.333333\t-72.116667\t\t\"As on label\"\n",
      "Ants\tA-2\t\"\t41.416667\t-72.283333\t30\t\n",
      "Ants\tA-3\tRidge\t41.583333\t-72.433333\t9000\t\n",
    ].join("")
    output = [
      "collectionCode\tcatalogNumber\tlocality\tdecimalLatitude\tdecimalLongitude\tcoordinateUncertaintyInMeters\tgeoreferenceRemarks\n",
      "Ants\tA-1\t41°20'00\"N\t41.333333\t-72.116667\t2400\t\"As on label\" | Uncertainty 2400 m (was blank) for whole minutes: likely 41°20'N 72°07'W\n",
      "Ants\tA-2\t\"\t41.416667\t-72.283333\t2400\tUncertainty 2400 m (was 30) for whole minutes: likely 41°25'N 72°17'W\n",
      "Ants\tA-3\tRidge\t41.583333\t-72.433333\t9000\t\n",
    ].join("")
    expect run_command("--fill", input) == filled(output, "2 of 3")
  })
}

test "--fill names a row that it can't read, unless it has no coordinates" with scenarios {
  with_tool(() => {
    input = """
      collection,specimen,latitude,longitude,uncertainty_m
      Ants,A-1,41.333333,-72.116667,
      Ants,A-2,41.416667,,30
      ,,,,
      Ants,A-3,41.583333,-72.433333,about a mile
      ,A-4, , ,NA
      Ants,A-5,41.716667,-72.866667,

      """
    output = """
      collection,specimen,latitude,longitude,uncertainty_m,georeferenceRemarks
      Ants,A-1,41.333333,-72.116667,2400,Uncertainty 2400 m (was blank) for whole minutes: likely 41°20'N 72°07'W
      Ants,A-2,41.416667,,30,
      ,,,,,
      Ants,A-3,41.583333,-72.433333,about a mile,
      ,A-4, , ,NA,
      Ants,A-5,41.716667,-72.866667,2400,Uncertainty 2400 m (was blank) for whole minutes: likely 41°43'N 72°52'W

      """
    stderr = """
      false-precision: line 3 is skipped: the longitude isn't decimal degrees from -180 to 180
      false-precision: line 5 is skipped: the uncertainty isn't a plain number of meters
      false-precision: 2 of 6 rows changed

      """
    expect run_command("--fill", input) == CommandResult { exit_code: 1, stdout: output, stderr }
  })
}

test "--fill doesn't write to its input" with scenarios {
  with_tool(() => {
    expect run_command("--fill museum.csv").stderr == "false-precision: 6 of 10 rows changed\n"
    expect scenarios.read_file("museum.csv") == museum.utf8_lossy()
  })
}

test "--fill refuses --csv, two remarks columns, and what the report refuses" with scenarios {
  with_tool(() => {
    both = run_command("--fill --csv museum.csv")
    expect (both.exit_code, both.stdout) == (2, "")
    expect both.stderr.contains("--fill can't be used with --csv")

    two = header.replace("\n", ",georeferenceRemarks,GEOREFERENCEREMARKS\n")
      + "Ants,A-1,41.333333,-72.116667,,,\n"
    for input in [two, two.replace("GEOREFERENCEREMARKS", "georeferenceRemarks")] {
      expect run_command("--fill", input)
        == refusal("more than one column is named georeferenceRemarks")
    }

    expect run_command("--csv", input: two).exit_code == 0

    for input in ["", "a,b\n", header + "A,x,,\n", header + "A,\",1,2,\nA,\",3,4,\n"] {
      refused = run_command("", input)
      expect refused.exit_code == 2 and run_command("--fill", input) == refused
    }
  })
}

test "--fill prints no table and no count if an analysis doesn't finish" with scenarios {
  with_tool(() => {
    Sieve.sift.answer_next(:malformed)
    expect run_command("--fill museum.csv") == CommandResult {
      exit_code: 3,
      stderr: "false-precision: the analysis of Harlow beetles didn't finish\n",
    }
  })
}

// With one more column, the note's first line and its last each have as many cells as the header.
const note_that_nearly_fits =
  "collection,specimen,latitude,longitude,note,uncertainty_m\nA,x,41.3,-72.1,\"a,,\n,,,,b\",\n"

test "--fill refuses a table if a second fill would write into one of its notes" with scenarios {
  with_tool(() => {
    for command in ["--fill", "--fill --add 79"] {
      expect run_command(command, input: note_that_nearly_fits.replace(",", "\t"))
        == refusal("once this table was filled, the lines of a quoted cell would pass for rows")
    }
  })
}

test "such a table is filled if a second fill would be refused, or change nothing" with scenarios {
  with_tool(() => {
    between_commas = run_command("--fill", input: note_that_nearly_fits)
    expect between_commas.exit_code == 0
    expect run_command("--fill", input: between_commas.stdout) == run_on_quote(2)

    no_site = note_that_nearly_fits.replace("41.3,-72.1", ",").replace(",", "\t")
    between_tabs = run_command("--fill", input: no_site)
    expect between_tabs.exit_code == 0
    expect run_command("--fill", input: between_tabs.stdout)
      == filled(between_tabs.stdout, "0 of 2")
  })
}

const moths_and_ferns = """
  collection,specimen,latitude,longitude,uncertainty_m
  Moths,M-1,41.333333,-72.116667,30
  Moths,M-2,41.416667,-72.283333,
  Moths,M-3,41.183333,-72.533333,12.5
  Moths,M-4,41.566667,-72.383333,
  Moths,M-5,41.271846,-72.190352,
  Ferns,F-1,41.718264,-72.531907,
  Ferns,F-2,41.702915,-72.488126,

  """

test "--add raises both suggestions in --csv" with scenarios {
  with_tool(() => {
    result = run_command("--csv --add 79", input: moths_and_ferns)
    expect (result.exit_code, result.stderr) == (0, "")
    expect result.stdout.lines()[0] == run_command("--csv", input: header).stdout.lines()[0]
    expect csv.rows(result.stdout, ',')[1..].map(cells => cells.join(",")) == [
      "Moths,M-1,41.333333,-72.116667,30,2479,follows,whole minutes,41°20'N,72°07'W,whole minutes,2479",
      "Moths,M-2,41.416667,-72.283333,,2479,follows,whole minutes,41°25'N,72°17'W,whole minutes,2479",
      "Moths,M-3,41.183333,-72.533333,12.5,2479,follows,whole minutes,41°11'N,72°32'W,whole minutes,2479",
      "Moths,M-4,41.566667,-72.383333,,2479,follows,whole minutes,41°34'N,72°23'W,whole minutes,2479",
      "Moths,M-5,41.271846,-72.190352,,2479,off_grid,,,,whole minutes,2479",
      "Ferns,F-1,41.718264,-72.531907,,80,follows,,,,,80",
      "Ferns,F-2,41.702915,-72.488126,,80,follows,,,,,80",
    ]

    largest = run_command("--add 100000 --csv", input: header + "Snails,S-1,42,-72,\n")
    expect csv.rows(largest.stdout, ',')[1].join(",")
      == "Snails,S-1,42,-72,,240000,follows,,,,,240000"
  })
}

test "the report names the allowance, and has the sums" with scenarios {
  with_tool(() => {
    stdout = """
      Moths: 5 records
        Grid: whole minutes, at odds of over 1,000,000,000 to 1 against coincidence
        Suggested uncertainty, from precision plus 100 m: 2500 m

        Records that follow their neighbors:
          specimen  typed                 likely original  stated m  suggested m
          M-1       41.333333 -72.116667  41°20'N 72°07'W        30         2500
          M-2       41.416667 -72.283333  41°25'N 72°17'W         -         2500
          M-3       41.183333 -72.533333  41°11'N 72°32'W      12.5         2500
          M-4       41.566667 -72.383333  41°34'N 72°23'W         -         2500

        Records that stand apart:
          specimen  typed                 likely original  stated m  suggested m
          M-5       41.271846 -72.190352  -                       -         2500  off the collection's grid

      Ferns: 2 records
        Grid: none that the collection as a whole supports
        Suggested uncertainty, from precision plus 100 m: 101 m

        Records that follow their neighbors:
          specimen  typed                 likely original  stated m  suggested m
          F-1       41.718264 -72.531907  -                       -          101
          F-2       41.702915 -72.488126  -                       -          101

      """
    scenarios.write_file("moths.csv", moths_and_ferns)
    expect run_command("--add 100 moths.csv") == CommandResult { stdout }
  })
}

test "an allowance is a whole number from 1 to 100000" with scenarios {
  with_tool(() => {
    for mode in ["", "--csv", "--fill"] {
      for meters in [
        "", "0", "-1", "100001", "2.5", "1e3", "1,000", "79m", "99999999999999999999",
      ] {
        result = run_command("museum.csv {mode} --add {meters}")
        expect (result.exit_code, result.stdout) == (2, "") and result.stderr.contains("--add")
      }
    }

    expect run_command("museum.csv --add 1").stdout.contains("from precision plus 1 m: 2701 m, but")
    expect run_command("--help").stdout.contains("--add METERS")
  })
}

test "--fill writes the sums and names the allowance, and a second fill changes nothing"
    with scenarios {
  with_tool(() => {
    output = """
      collection,specimen,latitude,longitude,uncertainty_m,georeferenceRemarks
      Moths,M-1,41.333333,-72.116667,2479,Uncertainty 2479 m (was 30) for whole minutes plus 79 m: likely 41°20'N 72°07'W
      Moths,M-2,41.416667,-72.283333,2479,Uncertainty 2479 m (was blank) for whole minutes plus 79 m: likely 41°25'N 72°17'W
      Moths,M-3,41.183333,-72.533333,2479,Uncertainty 2479 m (was 12.5) for whole minutes plus 79 m: likely 41°11'N 72°32'W
      Moths,M-4,41.566667,-72.383333,2479,Uncertainty 2479 m (was blank) for whole minutes plus 79 m: likely 41°34'N 72°23'W
      Moths,M-5,41.271846,-72.190352,2479,Uncertainty 2479 m (was blank) for its collection plus 79 m
      Ferns,F-1,41.718264,-72.531907,80,Uncertainty 80 m (was blank) for its digits plus 79 m
      Ferns,F-2,41.702915,-72.488126,80,Uncertainty 80 m (was blank) for its digits plus 79 m
      Ferns,F-3,,,,

      """
    expect run_command("--fill --add 79", input: moths_and_ferns + "Ferns,F-3,,,\n")
      == filled(output, "7 of 8")
    expect run_command("--fill --add 79", input: output) == filled(output, "0 of 8")
    expect run_command("--fill", input: output) == filled(output, "0 of 8")
  })
}

test "the sum has to reach 30 m to replace a blank or a zero" with scenarios {
  with_tool(() => {
    input = [
      "collectionCode;catalogNumber;decimalLatitude;decimalLongitude;coordinateUncertaintyInMeters;georeferenceRemarks\r\n",
      "Ferns;F-1;41,7182;-72,5319;\"0\";From the label\r\n",
      "Ferns;F-2;41,702915;-72,488126;;\r\n",
      "Ferns;F-3;41,6554;-72,4407;;\r\n",
    ].join("")
    output = [
      "collectionCode;catalogNumber;decimalLatitude;decimalLongitude;coordinateUncertaintyInMeters;georeferenceRemarks\r\n",
      "Ferns;F-1;41,7182;-72,5319;\"30\";From the label | Uncertainty 30 m (was 0) for its digits plus 16 m\r\n",
      "Ferns;F-2;41,702915;-72,488126;;\r\n",
      "Ferns;F-3;41,6554;-72,4407;30;Uncertainty 30 m (was blank) for its digits plus 16 m\r\n",
    ].join("")
    expect run_command("--fill --add 15", input) == filled(input, "0 of 3")
    expect run_command("--fill --add 16", input) == filled(output, "2 of 3")
    expect run_command("--fill --add 16", input: output) == filled(output, "0 of 3")
  })
}

test "a filled table takes a new allowance once, and --csv always adds to it" with scenarios {
  with_tool(() => {
    var table = header + "Traps,T-1,41.529,-72.318,\nTraps,T-2,41.471,-72.204,5000\n"
    for (command, figures) in [
      ("--fill", "140 5000"),
      ("--fill --add 79", "219 5079"),
      ("--fill --add 100", "319 5179"),
    ] {
      table = run_command(command, input: table).stdout
      expect csv.rows(table, ',')[1..].map(cells => cells[4]).join(" ") == figures
      expect run_command(command, input: table) == filled(table, "0 of 2")
    }

    sheet = run_command("--csv --add 100", input: table).stdout
    expect csv.rows(sheet, ',')[1..].map(cells => cells[5]) == ["419", "5279"]
  })
}

test "minutes beside hundredths don't pass for tenths of a minute" with scenarios {
  with_tool(() => {
    input = """
      collection,specimen,latitude,longitude,uncertainty_m
      Ants,A-1,41.333333,-72.116667,30
      Ants,A-2,41.283333,-72.433333,30
      Ants,A-3,41.530000,-72.810000,30
      Ants,A-4,41.670000,-72.290000,30

      """
    output = """
      collection,specimen,latitude,longitude,uncertainty_m,georeferenceRemarks
      Ants,A-1,41.333333,-72.116667,2400,Uncertainty 2400 m (was 30) for whole minutes: likely 41°20'N 72°07'W
      Ants,A-2,41.283333,-72.433333,2400,Uncertainty 2400 m (was 30) for whole minutes: likely 41°17'N 72°26'W
      Ants,A-3,41.530000,-72.810000,1400,Uncertainty 1400 m (was 30) for hundredths of a degree: likely 41.53°N 72.81°W
      Ants,A-4,41.670000,-72.290000,1400,Uncertainty 1400 m (was 30) for hundredths of a degree: likely 41.67°N 72.29°W

      """
    expect run_command("--fill", input) == filled(output, "4 of 4")
  })
}

test "two coarse notations keep their own grids among readings, and a fine one keeps its own"
    with scenarios {
  with_tool(() => {
    input = """
      collection,specimen,latitude,longitude,uncertainty_m
      Bees,B-1,41.333333,-72.116667,
      Bees,B-2,41.283333,-72.433333,
      Bees,B-3,41.716667,-72.866667,
      Bees,B-4,41.530000,-72.810000,
      Bees,B-5,41.670000,-72.290000,
      Bees,B-6,41.420000,-72.580000,
      Bees,B-7,41.529137,-72.318264,8
      Bees,B-8,41.471853,-72.640719,8
      Ferns,F-1,41.300000,-72.700000,
      Ferns,F-2,41.900000,-72.100000,
      Ferns,F-3,41.600000,-73.200000,
      Ferns,F-4,41.333333,-72.166667,
      Ferns,F-5,41.833333,-72.666667,
      Ferns,F-6,41.166667,-73.333333,
      Ferns,F-7,41.206482,-72.907351,8
      Ferns,F-8,41.384926,-72.153068,8
      Moss,M-1,41.338333,-72.121667,
      Moss,M-2,41.286667,-72.445000,
      Moss,M-3,41.721667,-72.871667,
      Moss,M-4,41.548333,-72.303333,

      """
    output = """
      collection,specimen,latitude,longitude,uncertainty_m,georeferenceRemarks
      Bees,B-1,41.333333,-72.116667,2400,Uncertainty 2400 m (was blank) for whole minutes: likely 41°20'N 72°07'W
      Bees,B-2,41.283333,-72.433333,2400,Uncertainty 2400 m (was blank) for whole minutes: likely 41°17'N 72°26'W
      Bees,B-3,41.716667,-72.866667,2400,Uncertainty 2400 m (was blank) for whole minutes: likely 41°43'N 72°52'W
      Bees,B-4,41.530000,-72.810000,1400,Uncertainty 1400 m (was blank) for hundredths of a degree: likely 41.53°N 72.81°W
      Bees,B-5,41.670000,-72.290000,1400,Uncertainty 1400 m (was blank) for hundredths of a degree: likely 41.67°N 72.29°W
      Bees,B-6,41.420000,-72.580000,1400,Uncertainty 1400 m (was blank) for hundredths of a degree: likely 41.42°N 72.58°W
      Bees,B-7,41.529137,-72.318264,8,
      Bees,B-8,41.471853,-72.640719,8,
      Ferns,F-1,41.300000,-72.700000,14000,Uncertainty 14000 m (was blank) for tenths of a degree: likely 41.3°N 72.7°W
      Ferns,F-2,41.900000,-72.100000,14000,Uncertainty 14000 m (was blank) for tenths of a degree: likely 41.9°N 72.1°W
      Ferns,F-3,41.600000,-73.200000,14000,Uncertainty 14000 m (was blank) for tenths of a degree: likely 41.6°N 73.2°W
      Ferns,F-4,41.333333,-72.166667,24000,Uncertainty 24000 m (was blank) for tens of minutes: likely 41°20'N 72°10'W
      Ferns,F-5,41.833333,-72.666667,24000,Uncertainty 24000 m (was blank) for tens of minutes: likely 41°50'N 72°40'W
      Ferns,F-6,41.166667,-73.333333,24000,Uncertainty 24000 m (was blank) for tens of minutes: likely 41°10'N 73°20'W
      Ferns,F-7,41.206482,-72.907351,8,
      Ferns,F-8,41.384926,-72.153068,8,
      Moss,M-1,41.338333,-72.121667,240,Uncertainty 240 m (was blank) for tenths of a minute: likely 41°20.3'N 72°07.3'W
      Moss,M-2,41.286667,-72.445000,240,Uncertainty 240 m (was blank) for tenths of a minute: likely 41°17.2'N 72°26.7'W
      Moss,M-3,41.721667,-72.871667,240,Uncertainty 240 m (was blank) for tenths of a minute: likely 41°43.3'N 72°52.3'W
      Moss,M-4,41.548333,-72.303333,240,Uncertainty 240 m (was blank) for tenths of a minute: likely 41°32.9'N 72°18.2'W

      """
    expect run_command("--fill", input) == filled(output, "16 of 20")
  })
}

test "padding doesn't hide the grid of latitudes and longitudes that had different lengths"
    with scenarios {
  with_tool(() => {
    expect results([
      "Wasps,W-1,-33.333300,151.117000,30",
      "Wasps,W-2,-33.283300,150.433000,30",
      "Wasps,W-3,-32.116700,151.567000,30",
      "Wasps,W-4,-34.733300,150.317000,30",
      "Sedges,S-1,-33.271940,151.190600,",
      "Sedges,S-2,-33.128610,150.853100,",
      "Sedges,S-3,-32.385280,151.124400,",
      "Sedges,S-4,-34.714440,150.575600,",
      "Sedges,S-5,-33.917780,150.329400,",
      "Sedges,S-6,-32.810280,151.436900,",
      "Sedges,S-7,-34.202220,150.764700,",
      "Sedges,S-8,-33.524720,150.044700,",
    ])
      == [
        "Wasps,W-1,-33.333300,151.117000,30,2500,follows,whole minutes,,,whole minutes,2500",
        "Wasps,W-2,-33.283300,150.433000,30,2500,follows,whole minutes,,,whole minutes,2500",
        "Wasps,W-3,-32.116700,151.567000,30,2500,follows,whole minutes,,,whole minutes,2500",
        "Wasps,W-4,-34.733300,150.317000,30,2500,follows,whole minutes,,,whole minutes,2500",
        "Sedges,S-1,-33.271940,151.190600,,47,follows,whole seconds,,,whole seconds,47",
        "Sedges,S-2,-33.128610,150.853100,,47,follows,whole seconds,,,whole seconds,47",
        "Sedges,S-3,-32.385280,151.124400,,48,follows,whole seconds,,,whole seconds,47",
        "Sedges,S-4,-34.714440,150.575600,,47,follows,whole seconds,,,whole seconds,47",
        "Sedges,S-5,-33.917780,150.329400,,47,follows,whole seconds,,,whole seconds,47",
        "Sedges,S-6,-32.810280,151.436900,,48,follows,whole seconds,,,whole seconds,47",
        "Sedges,S-7,-34.202220,150.764700,,44,follows,whole seconds,,,whole seconds,47",
        "Sedges,S-8,-33.524720,150.044700,,44,follows,whole seconds,,,whole seconds,47",
      ]
  })
}

test "noise in one coordinate doesn't hide a record's grid, or lower its figure" with scenarios {
  with_tool(() => {
    expect results([
      "Ants,A-1,41.3333,-72.1167,30",
      "Ants,A-2,41.2833,-72.4333,30",
      "Ants,A-3,41.1167,-72.5667,30",
      "Ants,A-4,41.7333,-72.31669999999999,30",
      "Bees,B-1,41.333,-72.117,",
      "Bees,B-2,41.283,-72.433,",
      "Bees,B-3,41.167,-72.567,",
      "Bees,B-4,41.533,-72.783,",
      "Bees,B-5,41.617,-72.683,",
      "Bees,B-6,41.73300000000001,-72.317,30",
      "Traps,T-1,41.5291,-72.3183,",
      "Traps,T-2,41.4719,-72.2047,",
      "Traps,T-3,41.3862,-72.45209999999999,",
    ])
      == [
        "Ants,A-1,41.3333,-72.1167,30,2400,follows,whole minutes,41°20'N,72°07'W,whole minutes,2400",
        "Ants,A-2,41.2833,-72.4333,30,2400,follows,whole minutes,41°17'N,72°26'W,whole minutes,2400",
        "Ants,A-3,41.1167,-72.5667,30,2400,follows,whole minutes,41°07'N,72°34'W,whole minutes,2400",
        "Ants,A-4,41.7333,-72.31669999999999,30,2400,follows,whole minutes,,,whole minutes,2400",
        "Bees,B-1,41.333,-72.117,,2400,follows,whole minutes,41°20'N,72°07'W,whole minutes,2400",
        "Bees,B-2,41.283,-72.433,,2400,follows,whole minutes,41°17'N,72°26'W,whole minutes,2400",
        "Bees,B-3,41.167,-72.567,,2400,follows,whole minutes,41°10'N,72°34'W,whole minutes,2400",
        "Bees,B-4,41.533,-72.783,,2400,follows,whole minutes,41°32'N,72°47'W,whole minutes,2400",
        "Bees,B-5,41.617,-72.683,,2400,follows,whole minutes,41°37'N,72°41'W,whole minutes,2400",
        "Bees,B-6,41.73300000000001,-72.317,30,2400,follows,whole minutes,,,whole minutes,2400",
        "Traps,T-1,41.5291,-72.3183,,14,follows,,,,,14",
        "Traps,T-2,41.4719,-72.2047,,14,follows,,,,,14",
        "Traps,T-3,41.3862,-72.45209999999999,,14,follows,,,,,14",
      ]
  })
}

test "a note's commas don't hide the semicolons of a short table" with scenarios {
  with_tool(() => {
    input = """
      collection;specimen;latitude;longitude;uncertainty_m;notes
      Ants;A-1;41,333333;-72,116667;;"Mill pond, north bank
      leg. Smith, 1931
      det. Jones, 1950"
      Ants;A-2;41,283333;-72,433333;;

      """
    output = """
      collection;specimen;latitude;longitude;uncertainty_m;notes;georeferenceRemarks
      Ants;A-1;41,333333;-72,116667;2400;"Mill pond, north bank
      leg. Smith, 1931
      det. Jones, 1950";Uncertainty 2400 m (was blank) for whole minutes: likely 41°20'N 72°07'W
      Ants;A-2;41,283333;-72,433333;2400;;Uncertainty 2400 m (was blank) for whole minutes: likely 41°17'N 72°26'W

      """
    expect run_command("--fill", input) == filled(output, "2 of 2")
  })
}

test "a ditto mark among decimal commas is refused with its line" with scenarios {
  with_tool(() => {
    input = """
      collection;specimen;latitude;longitude;uncertainty_m;notes
      Ants;A-1;41,333333;-72,116667;;pond
      Ants;A-2;41,35;-72,116667;;"
      Ants;A-3;41,283333;-72,433333;;ridge
      Ants;A-4;41,283333;-72,433333;;ridge
      Ants;A-5;41,283333;-72,433333;;ridge

      """
    expect run_command("--csv", input) == refusal("a quote isn't closed, on line 3")
  })
}

test "a remark gives the stated figure as its reason, if that's the larger" with scenarios {
  with_tool(() => {
    input = """
      collection,specimen,latitude,longitude,uncertainty_m
      Ants,A-1,41.333333,-72.116667,5000
      Ants,A-2,41.283333,-72.433333,2400
      Ants,A-3,41.716667,-72.866667,2400.5
      Ants,A-4,41.183333,-72.533333,30
      Moss,M-1,41.501377,-72.144529,5000
      Moss,M-2,41.471853,-72.640719,1

      """
    output = """
      collection,specimen,latitude,longitude,uncertainty_m,georeferenceRemarks
      Ants,A-1,41.333333,-72.116667,5028,Uncertainty 5028 m (was 5000) for its stated figure plus 28 m: likely 41°20'N 72°07'W
      Ants,A-2,41.283333,-72.433333,2428,Uncertainty 2428 m (was 2400) for whole minutes plus 28 m: likely 41°17'N 72°26'W
      Ants,A-3,41.716667,-72.866667,2429,Uncertainty 2429 m (was 2400.5) for its stated figure plus 28 m: likely 41°43'N 72°52'W
      Ants,A-4,41.183333,-72.533333,2428,Uncertainty 2428 m (was 30) for whole minutes plus 28 m: likely 41°11'N 72°32'W
      Moss,M-1,41.501377,-72.144529,5028,Uncertainty 5028 m (was 5000) for its stated figure plus 28 m
      Moss,M-2,41.471853,-72.640719,29,Uncertainty 29 m (was 1) for its digits plus 28 m

      """
    expect run_command("--fill --add 28", input) == filled(output, "6 of 6")
    expect run_command("--fill --add 28", input: output) == filled(output, "0 of 6")
  })
}

test "a remark in either wording shows that a figure has its allowance" with scenarios {
  with_tool(() => {
    input = """
      collection,specimen,latitude,longitude,uncertainty_m,georeferenceRemarks
      Ants,A-1,41.333333,-72.116667,5028,Uncertainty 5028 m (was 5000) for whole minutes plus 28 m: likely 41°20'N 72°07'W
      Ants,A-2,41.283333,-72.433333,2428,Uncertainty 2428 m (was 2400) for whole minutes plus 28 m: likely 41°17'N 72°26'W
      Ants,A-3,41.716667,-72.866667,2429,Uncertainty 2429 m (was 2400.5) for whole minutes plus 28 m: likely 41°43'N 72°52'W
      Ants,A-4,41.183333,-72.533333,2428,Uncertainty 2428 m (was 30) for whole minutes plus 28 m: likely 41°11'N 72°32'W
      Moss,M-1,41.501377,-72.144529,5028,Uncertainty 5028 m (was 5000) for its digits plus 28 m
      Moss,M-2,41.471853,-72.640719,29,Uncertainty 29 m (was 1) for its digits plus 28 m
      Bees,B-1,41.333333,-72.116667,5028,Uncertainty 5028 m (was 5000) for its stated figure plus 28 m: likely 41°20'N 72°07'W
      Bees,B-2,41.283333,-72.433333,2428,Uncertainty 2428 m (was 2400) for whole minutes plus 28 m: likely 41°17'N 72°26'W
      Bees,B-3,41.716667,-72.866667,2429,Uncertainty 2429 m (was 2400.5) for its stated figure plus 28 m: likely 41°43'N 72°52'W
      Bees,B-4,41.183333,-72.533333,2428,Uncertainty 2428 m (was 30) for whole minutes plus 28 m: likely 41°11'N 72°32'W
      Traps,T-1,41.501377,-72.144529,5028,Uncertainty 5028 m (was 5000) for its stated figure plus 28 m
      Traps,T-2,41.471853,-72.640719,29,Uncertainty 29 m (was 1) for its digits plus 28 m

      """
    expect run_command("--fill --add 28", input) == filled(input, "0 of 12")
  })
}

test "three sites are enough for each of the less usual grids" with scenarios {
  with_tool(() => {
    expect results([
      "Oaks,O-1,41.500000,-72.500000,",
      "Oaks,O-2,42.500000,-73.000000,",
      "Oaks,O-3,43.000000,-74.500000,",
      "Elms,E-1,41.250000,-72.750000,",
      "Elms,E-2,42.750000,-73.250000,",
      "Elms,E-3,43.250000,-74.500000,",
      "Firs,F-1,41.083333,-72.416667,",
      "Firs,F-2,41.583333,-72.916667,",
      "Firs,F-3,42.416667,-73.083333,",
      "Yews,Y-1,41.341667,-72.125000,",
      "Yews,Y-2,41.291667,-72.441667,",
      "Yews,Y-3,41.725000,-72.858333,",
      "Bays,B-1,41.336111,-72.122222,",
      "Bays,B-2,41.294444,-72.447222,",
      "Bays,B-3,41.719444,-72.877778,",
      "Figs,F-1,41.529000,-72.318000,",
      "Figs,F-2,41.471000,-72.204000,",
      "Figs,F-3,41.386000,-72.452000,",
    ])
      == [
        "Oaks,O-1,41.500000,-72.500000,,70000,follows,half degrees,41°30'N,72°30'W,half degrees,70000",
        "Oaks,O-2,42.500000,-73.000000,,70000,follows,half degrees,42°30'N,73°00'W,half degrees,70000",
        "Oaks,O-3,43.000000,-74.500000,,70000,follows,half degrees,43°00'N,74°30'W,half degrees,70000",
        "Elms,E-1,41.250000,-72.750000,,35000,follows,quarter degrees,41°15'N,72°45'W,quarter degrees,35000",
        "Elms,E-2,42.750000,-73.250000,,35000,follows,quarter degrees,42°45'N,73°15'W,quarter degrees,35000",
        "Elms,E-3,43.250000,-74.500000,,35000,follows,quarter degrees,43°15'N,74°30'W,quarter degrees,35000",
        "Firs,F-1,41.083333,-72.416667,,12000,follows,fives of minutes,41°05'N,72°25'W,fives of minutes,12000",
        "Firs,F-2,41.583333,-72.916667,,12000,follows,fives of minutes,41°35'N,72°55'W,fives of minutes,12000",
        "Firs,F-3,42.416667,-73.083333,,12000,follows,fives of minutes,42°25'N,73°05'W,fives of minutes,12000",
        "Yews,Y-1,41.341667,-72.125000,,1200,follows,half minutes,41°20'30\"N,72°07'30\"W,half minutes,1200",
        "Yews,Y-2,41.291667,-72.441667,,1200,follows,half minutes,41°17'30\"N,72°26'30\"W,half minutes,1200",
        "Yews,Y-3,41.725000,-72.858333,,1200,follows,half minutes,41°43'30\"N,72°51'30\"W,half minutes,1200",
        "Bays,B-1,41.336111,-72.122222,,390,follows,tens of seconds,41°20'10\"N,72°07'20\"W,tens of seconds,390",
        "Bays,B-2,41.294444,-72.447222,,390,follows,tens of seconds,41°17'40\"N,72°26'50\"W,tens of seconds,390",
        "Bays,B-3,41.719444,-72.877778,,390,follows,tens of seconds,41°43'10\"N,72°52'40\"W,tens of seconds,390",
        "Figs,F-1,41.529000,-72.318000,,140,follows,thousandths of a degree,41.529°N,72.318°W,thousandths of a degree,140",
        "Figs,F-2,41.471000,-72.204000,,140,follows,thousandths of a degree,41.471°N,72.204°W,thousandths of a degree,140",
        "Figs,F-3,41.386000,-72.452000,,140,follows,thousandths of a degree,41.386°N,72.452°W,thousandths of a degree,140",
      ]
  })
}

test "the report says why a record has no original, or stands apart" with scenarios {
  with_tool(() => {
    input = """
      collection,specimen,latitude,longitude,uncertainty_m
      Ants,A-1,41.333333,-72.116667,
      Ants,A-2,41.283333,-72.433333,30
      Ants,,41.716667,-72.866667,
      Ants,A-4,41.183300,-72.533300,
      Ants,A-5,42,-72,
      Ants,A-6,41.271846,-72.190352,8

      """
    stdout = """
      Ants: 6 records
        Grid: whole minutes, at odds of over 1,000,000,000 to 1 against coincidence
        Suggested uncertainty, from precision alone: 2400 m, but more for 1 record

        Records that follow their neighbors:
          specimen  typed                 likely original  stated m  suggested m
          A-1       41.333333 -72.116667  41°20'N 72°07'W         -         2400
          A-2       41.283333 -72.433333  41°17'N 72°26'W        30         2400
          line 4    41.716667 -72.866667  41°43'N 72°52'W         -         2400
          A-4       41.183300 -72.533300  -                       -         2400  on whole minutes, but for padding or noise

        Records that stand apart:
          specimen  typed                 likely original  stated m  suggested m
          A-5       42 -72                42°00'N 72°00'W         -       140000  far fewer digits than its neighbors
          A-6       41.271846 -72.190352  -                       8            8  off the collection's grid

      """
    expect run_command("-", input) == CommandResult { stdout }
  })
}

test "hemispheres, signs and units are read, up to the poles and the date line" with scenarios {
  with_tool(() => {
    expect results([
      "Bees,=B-1,3.333333 S,E 37.116667,",
      "Bees,B-2,−3.416667°,+37.283333°,30 m",
      "Bees,B-3,s2.983333,37.433333e,5000m",
      "Ice,I-1,90,-180,",
      "Ice,I-2,-90,180,",
    ])
      == [
        "Bees,'=B-1,-3.333333,37.116667,,2700,follows,whole minutes,3°20'S,37°07'E,whole minutes,2700",
        "Bees,B-2,-3.416667,37.283333,30,2700,follows,whole minutes,3°25'S,37°17'E,whole minutes,2700",
        "Bees,B-3,-2.983333,37.433333,5000,5000,follows,whole minutes,2°59'S,37°26'E,whole minutes,2700",
        "Ice,I-1,90,-180,,120000,follows,,,,,120000",
        "Ice,I-2,-90,180,,120000,follows,,,,,120000",
      ]
  })
}

test "each skipped row is named with its fault, and has no say in its collection" with scenarios {
  with_tool(() => {
    input = """
      collection,specimen,latitude,longitude,uncertainty_m
      Ants,A-1,41.333333,-72.116667,
      Ants,A-2,41.416667,-72.283333,"5,000"
      Ants,A-3,41.583333,-72.433333,NA
      ,A-4,41.183333,-72.533333,
      Ants,A-5,90.5,-72.533333,
      Ants,A-6,41.716667,-72.866667,

      """
    stderr = """
      false-precision: line 3 is skipped: the uncertainty isn't a plain number of meters
      false-precision: line 4 is skipped: the uncertainty isn't a plain number of meters
      false-precision: line 5 is skipped: it names no collection
      false-precision: line 6 is skipped: the latitude isn't decimal degrees from -90 to 90

      """
    result = run_command("--csv", input)
    expect (result.exit_code, result.stderr) == (1, stderr)
    expect csv.rows(result.stdout, ',')[1..].map(cells => cells.join(",")) == [
      "Ants,A-1,41.333333,-72.116667,,2400,follows,whole minutes,41°20'N,72°07'W,whole minutes,2400",
      "Ants,A-6,41.716667,-72.866667,,2400,follows,whole minutes,41°43'N,72°52'W,whole minutes,2400",
    ]
  })
}

test "--fill says which column is missing between semicolons" with scenarios {
  with_tool(() => {
    input = """
      collection;specimen;latitude;longitude;uncertainty_km
      Ants;A-1;41,333333;-72,116667;2

      """
    expect run_command("--fill", input)
      == refusal("no column is named uncertainty_m or coordinateUncertaintyInMeters")
  })
}

test "--fill quotes a second remark between bars" with scenarios {
  with_tool(() => {
    input = """
      collection|specimen|latitude|longitude|uncertainty_m|georeferenceRemarks
      Ants|A-1|41.333333|-72.116667||From the label
      Ants|A-2|41.716667|-72.866667|30|

      """
    output = """
      collection|specimen|latitude|longitude|uncertainty_m|georeferenceRemarks
      Ants|A-1|41.333333|-72.116667|2400|"From the label | Uncertainty 2400 m (was blank) for whole minutes: likely 41°20'N 72°07'W"
      Ants|A-2|41.716667|-72.866667|2400|Uncertainty 2400 m (was 30) for whole minutes: likely 41°43'N 72°52'W

      """
    expect run_command("--fill", input) == filled(output, "2 of 2")
  })
}

test "a round site costs a pair its grid, and noise is never tried at one place" with scenarios {
  with_tool(() => {
    expect results([
      "Ants,A-1,41.333333,-72.116667,",
      "Ants,A-2,41.583333,-72.416667,",
      "Bees,B-1,41.3333,-72.30000000000001,",
      "Wasps,W-1,41.73330000000001,-72.31669999999999,",
    ])
      == [
        "Ants,A-1,41.333333,-72.116667,,2400,own_grid,whole minutes,41°20'N,72°07'W,,2400",
        "Ants,A-2,41.583333,-72.416667,,12000,own_grid,fives of minutes,41°35'N,72°25'W,,2400",
        "Bees,B-1,41.3333,-72.30000000000001,,2400,own_grid,whole minutes,,,,2400",
        "Wasps,W-1,41.73330000000001,-72.31669999999999,,2400,own_grid,whole minutes,,,,2400",
      ]
  })
}

test "each row's own remarks decide whether it has the allowance, among blank lines and notes"
    with scenarios {
  with_tool(() => {
    input = [
      "\u{feff}georeferenceRemarks,collection,specimen,latitude,longitude,uncertainty_m\r\n",
      "\r\n",
      "\"Map,\r\n",
      "sheet 4 | Uncertainty 2500 m (was 30) for whole minutes plus 100 m: likely 41°20'N 72°07'W\",Ants,A-1,41.333333,-72.116667,2500\r\n",
      "\r\n",
      ",Ants,A-2,,,\r\n",
      "Uncertainty 2450 m (was blank) for whole minutes plus 50 m,Ants,A-3,41.716667,-72.866667,2450\r\n",
      ",Ants,A-4,41.283333,-72.433333,",
    ].join("")
    output = [
      "\u{feff}georeferenceRemarks,collection,specimen,latitude,longitude,uncertainty_m\r\n",
      "\r\n",
      "\"Map,\r\n",
      "sheet 4 | Uncertainty 2500 m (was 30) for whole minutes plus 100 m: likely 41°20'N 72°07'W\",Ants,A-1,41.333333,-72.116667,2500\r\n",
      "\r\n",
      ",Ants,A-2,,,\r\n",
      "Uncertainty 2450 m (was blank) for whole minutes plus 50 m | Uncertainty 2550 m (was 2450) for its stated figure plus 100 m: likely 41°43'N 72°52'W,Ants,A-3,41.716667,-72.866667,2550\r\n",
      "Uncertainty 2500 m (was blank) for whole minutes plus 100 m: likely 41°17'N 72°26'W,Ants,A-4,41.283333,-72.433333,2500",
    ].join("")
    expect run_command("--fill --add 100", input) == filled(output, "2 of 4")
  })
}
