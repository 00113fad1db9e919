// How a collection's uncertainty follows from what its sites need.
import server/scenarios { CommandResult, run_command }
import /src/main { header, results, with_tool }

test "a collection gets what most of its sites need, though they're on no one grid" with scenarios {
  with_tool(() => {
    expect results([
      "Wasps,W-1,-3.333333,37.116667,",
      "Wasps,W-2,-3.416667,37.283333,",
      "Wasps,W-3,-2.983333,37.433333,5000",
      "Wasps,W-4,-3.000000,37.000000,",
      "Wasps,W-5,-3.271944,37.190278,",
      "Wasps,W-6,-3.128611,36.853056,10",
    ])
      == [
        "Wasps,W-1,-3.333333,37.116667,,2700,own_grid,whole minutes,3°20'S,37°07'E,whole seconds,2700",
        "Wasps,W-2,-3.416667,37.283333,,2700,own_grid,whole minutes,3°25'S,37°17'E,whole seconds,2700",
        "Wasps,W-3,-2.983333,37.433333,5000,5000,own_grid,whole minutes,2°59'S,37°26'E,whole seconds,2700",
        "Wasps,W-4,-3.000000,37.000000,,160000,own_grid,whole degrees,3°S,37°E,whole seconds,2700",
        "Wasps,W-5,-3.271944,37.190278,,44,follows,whole seconds,3°16'19\"S,37°11'25\"E,whole seconds,2700",
        "Wasps,W-6,-3.128611,36.853056,10,44,follows,whole seconds,3°07'43\"S,36°51'11\"E,whole seconds,2700",
      ]
  })
}

test "a collection without a grid gets what most of its sites need too" with scenarios {
  with_tool(() => {
    expect results([
      "Lichens,L-1,50.74,-3.59,",
      "Lichens,L-2,50.64,-3.49,",
      "Lichens,L-3,50.683333,-3.466667,",
      "Lichens,L-4,50.718264,-3.531907,8",
      "Lichens,L-5,50.702915,-3.488126,",
      "Lichens,L-6,50.655471,-3.440738,",
      "Lichens,L-7,50.53,-3.62,",
    ])
      == [
        "Lichens,L-1,50.74,-3.59,,1400,short,,,,,1400",
        "Lichens,L-2,50.64,-3.49,,1400,short,,,,,1400",
        "Lichens,L-3,50.683333,-3.466667,,2300,own_grid,whole minutes,50°41'N,3°28'W,,1400",
        "Lichens,L-4,50.718264,-3.531907,8,8,follows,,,,,1400",
        "Lichens,L-5,50.702915,-3.488126,,1,follows,,,,,1400",
        "Lichens,L-6,50.655471,-3.440738,,1,follows,,,,,1400",
        "Lichens,L-7,50.53,-3.62,,1400,short,,,,,1400",
      ]
  })
}

test "a collection on one grid gets what its sites' digits add to a cell" with scenarios {
  with_tool(() => {
    expect results([
      "Sedges,S-1,42.0292,-72.9431,",
      "Sedges,S-2,42.7289,-72.9178,",
      "Sedges,S-3,42.2961,-72.9106,",
      "Sedges,S-4,42.3092,-72.2200,",
      "Sedges,S-5,42.1875,-72.3525,",
      "Sedges,S-6,42.3294,-72.7133,",
      "Sedges,S-7,42.9867,-72.8325,",
      "Sedges,S-8,42.4236,-72.0986,",
      "Sedges,S-9,42.3839,-72.7642,",
      "Sedges,S-10,42.4411,-72.5756,",
      "Sedges,S-11,42.2831,-72.2022,",
    ])
      == [
        "Sedges,S-1,42.0292,-72.9431,,45,follows,whole seconds,42°01'45\"N,72°56'35\"W,whole seconds,44",
        "Sedges,S-2,42.7289,-72.9178,,42,follows,whole seconds,42°43'44\"N,72°55'04\"W,whole seconds,44",
        "Sedges,S-3,42.2961,-72.9106,,45,follows,whole seconds,42°17'46\"N,72°54'38\"W,whole seconds,44",
        "Sedges,S-4,42.3092,-72.2200,,44,follows,whole seconds,42°18'33\"N,72°13'12\"W,whole seconds,44",
        "Sedges,S-5,42.1875,-72.3525,,39,follows,whole seconds,42°11'15\"N,72°21'09\"W,whole seconds,44",
        "Sedges,S-6,42.3294,-72.7133,,45,follows,whole seconds,42°19'46\"N,72°42'48\"W,whole seconds,44",
        "Sedges,S-7,42.9867,-72.8325,,44,follows,whole seconds,42°59'12\"N,72°49'57\"W,whole seconds,44",
        "Sedges,S-8,42.4236,-72.0986,,41,follows,whole seconds,42°25'25\"N,72°05'55\"W,whole seconds,44",
        "Sedges,S-9,42.3839,-72.7642,,44,follows,whole seconds,42°23'02\"N,72°45'51\"W,whole seconds,44",
        "Sedges,S-10,42.4411,-72.5756,,45,follows,whole seconds,42°26'28\"N,72°34'32\"W,whole seconds,44",
        "Sedges,S-11,42.2831,-72.2022,,45,follows,whole seconds,42°16'59\"N,72°12'08\"W,whole seconds,44",
      ]
  })
}

test "a majority that may be a coincidence gives no grid, but sets the uncertainty" with scenarios {
  with_tool(() => {
    input = header
      + "Mosses,M-1,42.5167,-72.1833,\nMosses,M-2,42.5167,-72.1667,\nMosses,M-3,42.5291,-72.1904,20\n"
    stdout = """
      Mosses: 3 records
        Grid: none that the collection as a whole supports
        Suggested uncertainty, from precision alone: 2400 m

        Records that follow their neighbors:
          specimen  typed             likely original  stated m  suggested m
          M-3       42.5291 -72.1904  -                      20           20

        Records that stand apart:
          specimen  typed             likely original  stated m  suggested m
          M-1       42.5167 -72.1833  42°31'N 72°11'W         -         2400  on whole minutes
          M-2       42.5167 -72.1667  42°31'N 72°10'W         -         2400  on whole minutes

      """
    expect run_command("", input) == CommandResult { stdout }
  })
}

test "a site on no grid counts once, however often it's repeated or retyped" with scenarios {
  with_tool(() => {
    expect results([
      "Ticks,K-1,42,-72,",
      "Ticks,K-2,42,-72,",
      "Ticks,K-3,42,-72,",
      "Ticks,K-4,41.529137,-72.318264,",
      "Ticks,K-5,41.471853,-72.640719,",
      "Slugs,S-1,41.333333,-72.116667,",
      "Slugs,S-2,41.416667,-72.283333,",
      "Slugs,S-3,41.5291,-72.3183,",
      "Slugs,S-4,41.52910,-72.31830,",
    ])
      == [
        "Ticks,K-1,42,-72,,140000,short,,,,,1",
        "Ticks,K-2,42,-72,,140000,short,,,,,1",
        "Ticks,K-3,42,-72,,140000,short,,,,,1",
        "Ticks,K-4,41.529137,-72.318264,,1,follows,,,,,1",
        "Ticks,K-5,41.471853,-72.640719,,1,follows,,,,,1",
        "Slugs,S-1,41.333333,-72.116667,,2400,own_grid,whole minutes,41°20'N,72°07'W,,2400",
        "Slugs,S-2,41.416667,-72.283333,,2400,own_grid,whole minutes,41°25'N,72°17'W,,2400",
        "Slugs,S-3,41.5291,-72.3183,,14,follows,,,,,2400",
        "Slugs,S-4,41.52910,-72.31830,,2,follows,,,,,2400",
      ]
  })
}
