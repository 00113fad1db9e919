// Which grid a collection and each of its records get.
import server/scenarios { CommandResult, run_command }
import /src/main { filled, header, results, with_tool }

test "three sites are enough for each of the less usual grids" with scenarios {
  with_tool(() => {
    expect results([
      "Oaks,O-1,41.500000,-72.500000,",
      "Oaks,O-2,42.500000,-73.000000,",
      "Oaks,O-3,43.000000,-74.500000,",
      "Elms,E-1,41.250000,-72.750000,",
      "Elms,E-2,42.750000,-73.250000,",
      "Elms,E-3,43.250000,-74.500000,",
      "Firs,F-1,41.083333,-72.416667,",
      "Firs,F-2,41.583333,-72.916667,",
      "Firs,F-3,42.416667,-73.083333,",
      "Yews,Y-1,41.341667,-72.125000,",
      "Yews,Y-2,41.291667,-72.441667,",
      "Yews,Y-3,41.725000,-72.858333,",
      "Bays,B-1,41.336111,-72.122222,",
      "Bays,B-2,41.294444,-72.447222,",
      "Bays,B-3,41.719444,-72.877778,",
      "Figs,F-1,41.529000,-72.318000,",
      "Figs,F-2,41.471000,-72.204000,",
      "Figs,F-3,41.386000,-72.452000,",
    ])
      == [
        "Oaks,O-1,41.500000,-72.500000,,70000,follows,half degrees,41°30'N,72°30'W,half degrees,70000",
        "Oaks,O-2,42.500000,-73.000000,,70000,follows,half degrees,42°30'N,73°00'W,half degrees,70000",
        "Oaks,O-3,43.000000,-74.500000,,70000,follows,half degrees,43°00'N,74°30'W,half degrees,70000",
        "Elms,E-1,41.250000,-72.750000,,35000,follows,quarter degrees,41°15'N,72°45'W,quarter degrees,35000",
        "Elms,E-2,42.750000,-73.250000,,35000,follows,quarter degrees,42°45'N,73°15'W,quarter degrees,35000",
        "Elms,E-3,43.250000,-74.500000,,35000,follows,quarter degrees,43°15'N,74°30'W,quarter degrees,35000",
        "Firs,F-1,41.083333,-72.416667,,12000,follows,fives of minutes,41°05'N,72°25'W,fives of minutes,12000",
        "Firs,F-2,41.583333,-72.916667,,12000,follows,fives of minutes,41°35'N,72°55'W,fives of minutes,12000",
        "Firs,F-3,42.416667,-73.083333,,12000,follows,fives of minutes,42°25'N,73°05'W,fives of minutes,12000",
        "Yews,Y-1,41.341667,-72.125000,,1200,follows,half minutes,41°20'30\"N,72°07'30\"W,half minutes,1200",
        "Yews,Y-2,41.291667,-72.441667,,1200,follows,half minutes,41°17'30\"N,72°26'30\"W,half minutes,1200",
        "Yews,Y-3,41.725000,-72.858333,,1200,follows,half minutes,41°43'30\"N,72°51'30\"W,half minutes,1200",
        "Bays,B-1,41.336111,-72.122222,,390,follows,tens of seconds,41°20'10\"N,72°07'20\"W,tens of seconds,390",
        "Bays,B-2,41.294444,-72.447222,,390,follows,tens of seconds,41°17'40\"N,72°26'50\"W,tens of seconds,390",
        "Bays,B-3,41.719444,-72.877778,,390,follows,tens of seconds,41°43'10\"N,72°52'40\"W,tens of seconds,390",
        "Figs,F-1,41.529000,-72.318000,,140,follows,thousandths of a degree,41.529°N,72.318°W,thousandths of a degree,140",
        "Figs,F-2,41.471000,-72.204000,,140,follows,thousandths of a degree,41.471°N,72.204°W,thousandths of a degree,140",
        "Figs,F-3,41.386000,-72.452000,,140,follows,thousandths of a degree,41.386°N,72.452°W,thousandths of a degree,140",
      ]
  })
}

test "two sites in two notations get a grid each, and none for their collection" with scenarios {
  with_tool(() => {
    expect results([
      "Coast,C-1,50.718264,-3.531907,8",
      "Coast,C-2,50.702915,-3.488126,",
      "Ferns,F-1,20.716667,-100.433333,",
      "Ferns,F-2,17.000000,-99.000000,",
    ])
      == [
        "Coast,C-1,50.718264,-3.531907,8,8,follows,,,,,1",
        "Coast,C-2,50.702915,-3.488126,,1,follows,,,,,1",
        "Ferns,F-1,20.716667,-100.433333,,2600,own_grid,whole minutes,20°43'N,100°26'W,,2600",
        "Ferns,F-2,17.000000,-99.000000,,160000,own_grid,whole degrees,17°N,99°W,,2600",
      ]

    input = header + "Ferns,F-1,20.716667,-100.433333,\nFerns,F-2,17.000000,-99.000000,\n"
    stdout = """
      Ferns: 2 records
        Grid: none that the collection as a whole supports
        Suggested uncertainty, from precision alone: 2600 m, but more for 1 record

        Records that stand apart:
          specimen  typed                  likely original   stated m  suggested m
          F-1       20.716667 -100.433333  20°43'N 100°26'W         -         2600  on whole minutes
          F-2       17.000000 -99.000000   17°N 99°W                -       160000  on whole degrees

      """
    expect run_command("", input) == CommandResult { stdout }
  })
}

test "repeating one of two such sites doesn't give their collection a grid" with scenarios {
  with_tool(() => {
    expect results([
      "Ferns,F-1,20.716667,-100.433333,",
      "Ferns,F-2,17.000000,-99.000000,",
      "Ferns,F-3,20.716667,-100.433333,9000",
      "Ferns,F-4,20.716667,-100.433333,",
    ])
      == [
        "Ferns,F-1,20.716667,-100.433333,,2600,own_grid,whole minutes,20°43'N,100°26'W,,2600",
        "Ferns,F-2,17.000000,-99.000000,,160000,own_grid,whole degrees,17°N,99°W,,2600",
        "Ferns,F-3,20.716667,-100.433333,9000,9000,own_grid,whole minutes,20°43'N,100°26'W,,2600",
        "Ferns,F-4,20.716667,-100.433333,,2600,own_grid,whole minutes,20°43'N,100°26'W,,2600",
      ]
  })
}

test "a round site costs a pair its grid, and noise is never tried at one place" with scenarios {
  with_tool(() => {
    expect results([
      "Ants,A-1,41.333333,-72.116667,",
      "Ants,A-2,41.583333,-72.416667,",
      "Bees,B-1,41.3333,-72.30000000000001,",
      "Wasps,W-1,41.73330000000001,-72.31669999999999,",
    ])
      == [
        "Ants,A-1,41.333333,-72.116667,,2400,own_grid,whole minutes,41°20'N,72°07'W,,2400",
        "Ants,A-2,41.583333,-72.416667,,12000,own_grid,fives of minutes,41°35'N,72°25'W,,2400",
        "Bees,B-1,41.3333,-72.30000000000001,,2400,own_grid,whole minutes,,,,2400",
        "Wasps,W-1,41.73330000000001,-72.31669999999999,,2400,own_grid,whole minutes,,,,2400",
      ]
  })
}

test "two sites in minutes outweigh one in seconds" with scenarios {
  with_tool(() => {
    expect results([
      "Moths,M-1,-2.316667,-80.966667,",
      "Moths,M-2,-1.183333,-79.716667,30",
      "Moths,M-3,-0.385278,-78.123889,",
    ])
      == [
        "Moths,M-1,-2.316667,-80.966667,,2700,follows,whole minutes,2°19'S,80°58'W,whole minutes,2700",
        "Moths,M-2,-1.183333,-79.716667,30,2700,follows,whole minutes,1°11'S,79°43'W,whole minutes,2700",
        "Moths,M-3,-0.385278,-78.123889,,44,own_grid,whole seconds,0°23'07\"S,78°07'26\"W,whole minutes,2700",
      ]
  })
}

test "three sites in minutes outweigh two in seconds" with scenarios {
  with_tool(() => {
    expect results([
      "Bees,B-1,-3.333333,37.116667,",
      "Bees,B-2,-3.416667,37.283333,",
      "Bees,B-3,-2.983333,37.433333,5000",
      "Bees,B-4,-3.271944,37.190278,",
      "Bees,B-5,-3.128611,36.853056,10",
    ])
      == [
        "Bees,B-1,-3.333333,37.116667,,2700,follows,whole minutes,3°20'S,37°07'E,whole minutes,2700",
        "Bees,B-2,-3.416667,37.283333,,2700,follows,whole minutes,3°25'S,37°17'E,whole minutes,2700",
        "Bees,B-3,-2.983333,37.433333,5000,5000,follows,whole minutes,2°59'S,37°26'E,whole minutes,2700",
        "Bees,B-4,-3.271944,37.190278,,44,own_grid,whole seconds,3°16'19\"S,37°11'25\"E,whole minutes,2700",
        "Bees,B-5,-3.128611,36.853056,10,44,own_grid,whole seconds,3°07'43\"S,36°51'11\"E,whole minutes,2700",
      ]
  })
}

test "two sites in degrees outweigh one in minutes" with scenarios {
  with_tool(() => {
    expect results([
      "Snails,S-1,-30.000000,24.000000,",
      "Snails,S-2,-32.000000,22.000000,200000",
      "Snails,S-3,-33.516667,19.816667,",
    ])
      == [
        "Snails,S-1,-30.000000,24.000000,,150000,follows,whole degrees,30°S,24°E,whole degrees,150000",
        "Snails,S-2,-32.000000,22.000000,200000,200000,follows,whole degrees,32°S,22°E,whole degrees,150000",
        "Snails,S-3,-33.516667,19.816667,,2500,own_grid,whole minutes,33°31'S,19°49'E,whole degrees,150000",
      ]
  })
}

test "a collection that's mostly in seconds stays on seconds" with scenarios {
  with_tool(() => {
    expect results([
      "Frogs,R-1,10.271944,-84.190278,",
      "Frogs,R-2,10.128611,-83.853056,",
      "Frogs,R-3,9.385278,-83.123889,",
      "Frogs,R-4,9.316667,-82.966667,",
      "Frogs,R-5,10.183333,-84.716667,",
    ])
      == [
        "Frogs,R-1,10.271944,-84.190278,,44,follows,whole seconds,10°16'19\"N,84°11'25\"W,whole seconds,44",
        "Frogs,R-2,10.128611,-83.853056,,44,follows,whole seconds,10°07'43\"N,83°51'11\"W,whole seconds,44",
        "Frogs,R-3,9.385278,-83.123889,,44,follows,whole seconds,9°23'07\"N,83°07'26\"W,whole seconds,44",
        "Frogs,R-4,9.316667,-82.966667,,2700,own_grid,whole minutes,9°19'N,82°58'W,whole seconds,44",
        "Frogs,R-5,10.183333,-84.716667,,2700,own_grid,whole minutes,10°11'N,84°43'W,whole seconds,44",
      ]
  })
}

test "five sites in minutes outweigh four measured ones nearby" with scenarios {
  with_tool(() => {
    expect results([
      "Reserve,R-1,42.5167,-72.1833,",
      "Reserve,R-2,42.5333,-72.1833,30",
      "Reserve,R-3,42.5167,-72.1667,",
      "Reserve,R-4,42.5333,-72.1667,",
      "Reserve,R-5,42.5167,-72.2167,5000",
      "Reserve,R-6,42.5291,-72.1904,20",
      "Reserve,R-7,42.5238,-72.1751,",
      "Reserve,R-8,42.5312,-72.2046,5",
      "Reserve,R-9,42.5204,-72.1979,",
    ])
      == [
        "Reserve,R-1,42.5167,-72.1833,,2400,follows,whole minutes,42°31'N,72°11'W,whole minutes,2400",
        "Reserve,R-2,42.5333,-72.1833,30,2400,follows,whole minutes,42°32'N,72°11'W,whole minutes,2400",
        "Reserve,R-3,42.5167,-72.1667,,2400,follows,whole minutes,42°31'N,72°10'W,whole minutes,2400",
        "Reserve,R-4,42.5333,-72.1667,,2400,follows,whole minutes,42°32'N,72°10'W,whole minutes,2400",
        "Reserve,R-5,42.5167,-72.2167,5000,5000,follows,whole minutes,42°31'N,72°13'W,whole minutes,2400",
        "Reserve,R-6,42.5291,-72.1904,20,20,off_grid,,,,whole minutes,2400",
        "Reserve,R-7,42.5238,-72.1751,,2400,off_grid,,,,whole minutes,2400",
        "Reserve,R-8,42.5312,-72.2046,5,14,off_grid,,,,whole minutes,2400",
        "Reserve,R-9,42.5204,-72.1979,,2400,off_grid,,,,whole minutes,2400",
      ]
  })
}

test "twelve sites in minutes outweigh nine in seconds nearby" with scenarios {
  with_tool(() => {
    expect results([
      "Island,I-1,41.1667,-71.5333,",
      "Island,I-2,41.1667,-71.5667,",
      "Island,I-3,41.1667,-71.5833,",
      "Island,I-4,41.1667,-71.6167,",
      "Island,I-5,41.1833,-71.5333,",
      "Island,I-6,41.1833,-71.5667,",
      "Island,I-7,41.1833,-71.5833,",
      "Island,I-8,41.1833,-71.6167,",
      "Island,I-9,41.2167,-71.5333,",
      "Island,I-10,41.2167,-71.5667,",
      "Island,I-11,41.2167,-71.5833,",
      "Island,I-12,41.2167,-71.6167,",
      "Island,I-13,41.1739,-71.5894,",
      "Island,I-14,41.2006,-71.5553,",
      "Island,I-15,41.1731,-71.5428,",
      "Island,I-16,41.1681,-71.5903,",
      "Island,I-17,41.1708,-71.5647,",
      "Island,I-18,41.2036,-71.6094,",
      "Island,I-19,41.1922,-71.5725,",
      "Island,I-20,41.1789,-71.5483,",
      "Island,I-21,41.1853,-71.5636,",
    ])
      == [
        "Island,I-1,41.1667,-71.5333,,2400,follows,whole minutes,41°10'N,71°32'W,whole minutes,2400",
        "Island,I-2,41.1667,-71.5667,,2400,follows,whole minutes,41°10'N,71°34'W,whole minutes,2400",
        "Island,I-3,41.1667,-71.5833,,2400,follows,whole minutes,41°10'N,71°35'W,whole minutes,2400",
        "Island,I-4,41.1667,-71.6167,,2400,follows,whole minutes,41°10'N,71°37'W,whole minutes,2400",
        "Island,I-5,41.1833,-71.5333,,2400,follows,whole minutes,41°11'N,71°32'W,whole minutes,2400",
        "Island,I-6,41.1833,-71.5667,,2400,follows,whole minutes,41°11'N,71°34'W,whole minutes,2400",
        "Island,I-7,41.1833,-71.5833,,2400,follows,whole minutes,41°11'N,71°35'W,whole minutes,2400",
        "Island,I-8,41.1833,-71.6167,,2400,follows,whole minutes,41°11'N,71°37'W,whole minutes,2400",
        "Island,I-9,41.2167,-71.5333,,2400,follows,whole minutes,41°13'N,71°32'W,whole minutes,2400",
        "Island,I-10,41.2167,-71.5667,,2400,follows,whole minutes,41°13'N,71°34'W,whole minutes,2400",
        "Island,I-11,41.2167,-71.5833,,2400,follows,whole minutes,41°13'N,71°35'W,whole minutes,2400",
        "Island,I-12,41.2167,-71.6167,,2400,follows,whole minutes,41°13'N,71°37'W,whole minutes,2400",
        "Island,I-13,41.1739,-71.5894,,2400,off_grid,,,,whole minutes,2400",
        "Island,I-14,41.2006,-71.5553,,2400,off_grid,,,,whole minutes,2400",
        "Island,I-15,41.1731,-71.5428,,2400,off_grid,,,,whole minutes,2400",
        "Island,I-16,41.1681,-71.5903,,2400,off_grid,,,,whole minutes,2400",
        "Island,I-17,41.1708,-71.5647,,2400,off_grid,,,,whole minutes,2400",
        "Island,I-18,41.2036,-71.6094,,2400,off_grid,,,,whole minutes,2400",
        "Island,I-19,41.1922,-71.5725,,2400,off_grid,,,,whole minutes,2400",
        "Island,I-20,41.1789,-71.5483,,2400,off_grid,,,,whole minutes,2400",
        "Island,I-21,41.1853,-71.5636,,2400,off_grid,,,,whole minutes,2400",
      ]
  })
}

test "repeats don't make half of the sites a majority" with scenarios {
  with_tool(() => {
    expect results([
      "Reserve,R-1,42.5167,-72.1833,",
      "Reserve,R-2,42.5333,-72.1833,30",
      "Reserve,R-3,42.5167,-72.1667,",
      "Reserve,R-4,42.5333,-72.1667,",
      "Reserve,R-5,42.5291,-72.1904,20",
      "Reserve,R-6,42.5238,-72.1751,",
      "Reserve,R-7,42.5312,-72.2046,5",
      "Reserve,R-8,42.5204,-72.1979,",
      "Reserve,R-9,42.5167,-72.1833,",
      "Reserve,R-10,42.5167,-72.1833,",
    ])
      == [
        "Reserve,R-1,42.5167,-72.1833,,2400,own_grid,whole minutes,42°31'N,72°11'W,,14",
        "Reserve,R-2,42.5333,-72.1833,30,2400,own_grid,whole minutes,42°32'N,72°11'W,,14",
        "Reserve,R-3,42.5167,-72.1667,,2400,own_grid,whole minutes,42°31'N,72°10'W,,14",
        "Reserve,R-4,42.5333,-72.1667,,2400,own_grid,whole minutes,42°32'N,72°10'W,,14",
        "Reserve,R-5,42.5291,-72.1904,20,20,follows,,,,,14",
        "Reserve,R-6,42.5238,-72.1751,,14,follows,,,,,14",
        "Reserve,R-7,42.5312,-72.2046,5,14,follows,,,,,14",
        "Reserve,R-8,42.5204,-72.1979,,14,follows,,,,,14",
        "Reserve,R-9,42.5167,-72.1833,,2400,own_grid,whole minutes,42°31'N,72°11'W,,14",
        "Reserve,R-10,42.5167,-72.1833,,2400,own_grid,whole minutes,42°31'N,72°11'W,,14",
      ]
  })
}

test "minutes beside hundredths don't pass for tenths of a minute" with scenarios {
  with_tool(() => {
    input = """
      collection,specimen,latitude,longitude,uncertainty_m
      Ants,A-1,41.333333,-72.116667,30
      Ants,A-2,41.283333,-72.433333,30
      Ants,A-3,41.530000,-72.810000,30
      Ants,A-4,41.670000,-72.290000,30

      """
    output = """
      collection,specimen,latitude,longitude,uncertainty_m,georeferenceRemarks
      Ants,A-1,41.333333,-72.116667,2400,Uncertainty 2400 m (was 30) for whole minutes: likely 41°20'N 72°07'W
      Ants,A-2,41.283333,-72.433333,2400,Uncertainty 2400 m (was 30) for whole minutes: likely 41°17'N 72°26'W
      Ants,A-3,41.530000,-72.810000,1400,Uncertainty 1400 m (was 30) for hundredths of a degree: likely 41.53°N 72.81°W
      Ants,A-4,41.670000,-72.290000,1400,Uncertainty 1400 m (was 30) for hundredths of a degree: likely 41.67°N 72.29°W

      """
    expect run_command("--fill", input) == filled(output, "4 of 4")
  })
}

test "two coarse notations keep their own grids among readings, and a fine one keeps its own"
    with scenarios {
  with_tool(() => {
    input = """
      collection,specimen,latitude,longitude,uncertainty_m
      Bees,B-1,41.333333,-72.116667,
      Bees,B-2,41.283333,-72.433333,
      Bees,B-3,41.716667,-72.866667,
      Bees,B-4,41.530000,-72.810000,
      Bees,B-5,41.670000,-72.290000,
      Bees,B-6,41.420000,-72.580000,
      Bees,B-7,41.529137,-72.318264,8
      Bees,B-8,41.471853,-72.640719,8
      Ferns,F-1,41.300000,-72.700000,
      Ferns,F-2,41.900000,-72.100000,
      Ferns,F-3,41.600000,-73.200000,
      Ferns,F-4,41.333333,-72.166667,
      Ferns,F-5,41.833333,-72.666667,
      Ferns,F-6,41.166667,-73.333333,
      Ferns,F-7,41.206482,-72.907351,8
      Ferns,F-8,41.384926,-72.153068,8
      Moss,M-1,41.338333,-72.121667,
      Moss,M-2,41.286667,-72.445000,
      Moss,M-3,41.721667,-72.871667,
      Moss,M-4,41.548333,-72.303333,

      """
    output = """
      collection,specimen,latitude,longitude,uncertainty_m,georeferenceRemarks
      Bees,B-1,41.333333,-72.116667,2400,Uncertainty 2400 m (was blank) for whole minutes: likely 41°20'N 72°07'W
      Bees,B-2,41.283333,-72.433333,2400,Uncertainty 2400 m (was blank) for whole minutes: likely 41°17'N 72°26'W
      Bees,B-3,41.716667,-72.866667,2400,Uncertainty 2400 m (was blank) for whole minutes: likely 41°43'N 72°52'W
      Bees,B-4,41.530000,-72.810000,1400,Uncertainty 1400 m (was blank) for hundredths of a degree: likely 41.53°N 72.81°W
      Bees,B-5,41.670000,-72.290000,1400,Uncertainty 1400 m (was blank) for hundredths of a degree: likely 41.67°N 72.29°W
      Bees,B-6,41.420000,-72.580000,1400,Uncertainty 1400 m (was blank) for hundredths of a degree: likely 41.42°N 72.58°W
      Bees,B-7,41.529137,-72.318264,8,
      Bees,B-8,41.471853,-72.640719,8,
      Ferns,F-1,41.300000,-72.700000,14000,Uncertainty 14000 m (was blank) for tenths of a degree: likely 41.3°N 72.7°W
      Ferns,F-2,41.900000,-72.100000,14000,Uncertainty 14000 m (was blank) for tenths of a degree: likely 41.9°N 72.1°W
      Ferns,F-3,41.600000,-73.200000,14000,Uncertainty 14000 m (was blank) for tenths of a degree: likely 41.6°N 73.2°W
      Ferns,F-4,41.333333,-72.166667,24000,Uncertainty 24000 m (was blank) for tens of minutes: likely 41°20'N 72°10'W
      Ferns,F-5,41.833333,-72.666667,24000,Uncertainty 24000 m (was blank) for tens of minutes: likely 41°50'N 72°40'W
      Ferns,F-6,41.166667,-73.333333,24000,Uncertainty 24000 m (was blank) for tens of minutes: likely 41°10'N 73°20'W
      Ferns,F-7,41.206482,-72.907351,8,
      Ferns,F-8,41.384926,-72.153068,8,
      Moss,M-1,41.338333,-72.121667,240,Uncertainty 240 m (was blank) for tenths of a minute: likely 41°20.3'N 72°07.3'W
      Moss,M-2,41.286667,-72.445000,240,Uncertainty 240 m (was blank) for tenths of a minute: likely 41°17.2'N 72°26.7'W
      Moss,M-3,41.721667,-72.871667,240,Uncertainty 240 m (was blank) for tenths of a minute: likely 41°43.3'N 72°52.3'W
      Moss,M-4,41.548333,-72.303333,240,Uncertainty 240 m (was blank) for tenths of a minute: likely 41°32.9'N 72°18.2'W

      """
    expect run_command("--fill", input) == filled(output, "16 of 20")
  })
}
