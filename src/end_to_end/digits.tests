// Digits that software has changed: padding, noise and floats.
import server/scenarios
import /src/main { results, with_tool }

test "padded minutes stand apart among GPS readings" with scenarios {
  with_tool(() => {
    expect results([
      "Moss,G-1,41.529137,-72.318264,8",
      "Moss,G-2,41.471853,-72.640719,",
      "Moss,G-3,41.206482,-72.907351,",
      "Moss,G-4,41.384926,-72.153068,",
      "Moss,G-5,41.093574,-72.481692,",
      "Moss,L-1,41.333300,-72.116700,",
      "Moss,L-2,41.416700,-72.283300,30",
      "Moss,L-3,41.516700,-72.733300,",
    ])
      == [
        "Moss,G-1,41.529137,-72.318264,8,8,follows,,,,,1",
        "Moss,G-2,41.471853,-72.640719,,1,follows,,,,,1",
        "Moss,G-3,41.206482,-72.907351,,1,follows,,,,,1",
        "Moss,G-4,41.384926,-72.153068,,1,follows,,,,,1",
        "Moss,G-5,41.093574,-72.481692,,1,follows,,,,,1",
        "Moss,L-1,41.333300,-72.116700,,2400,own_grid,whole minutes,,,,1",
        "Moss,L-2,41.416700,-72.283300,30,2400,own_grid,whole minutes,,,,1",
        "Moss,L-3,41.516700,-72.733300,,2400,own_grid,whole minutes,,,,1",
      ]
  })
}

test "padding doesn't hide the grid of latitudes and longitudes that had different lengths"
    with scenarios {
  with_tool(() => {
    expect results([
      "Wasps,W-1,-33.333300,151.117000,30",
      "Wasps,W-2,-33.283300,150.433000,30",
      "Wasps,W-3,-32.116700,151.567000,30",
      "Wasps,W-4,-34.733300,150.317000,30",
      "Sedges,S-1,-33.271940,151.190600,",
      "Sedges,S-2,-33.128610,150.853100,",
      "Sedges,S-3,-32.385280,151.124400,",
      "Sedges,S-4,-34.714440,150.575600,",
      "Sedges,S-5,-33.917780,150.329400,",
      "Sedges,S-6,-32.810280,151.436900,",
      "Sedges,S-7,-34.202220,150.764700,",
      "Sedges,S-8,-33.524720,150.044700,",
    ])
      == [
        "Wasps,W-1,-33.333300,151.117000,30,2500,follows,whole minutes,,,whole minutes,2500",
        "Wasps,W-2,-33.283300,150.433000,30,2500,follows,whole minutes,,,whole minutes,2500",
        "Wasps,W-3,-32.116700,151.567000,30,2500,follows,whole minutes,,,whole minutes,2500",
        "Wasps,W-4,-34.733300,150.317000,30,2500,follows,whole minutes,,,whole minutes,2500",
        "Sedges,S-1,-33.271940,151.190600,,47,follows,whole seconds,,,whole seconds,47",
        "Sedges,S-2,-33.128610,150.853100,,47,follows,whole seconds,,,whole seconds,47",
        "Sedges,S-3,-32.385280,151.124400,,48,follows,whole seconds,,,whole seconds,47",
        "Sedges,S-4,-34.714440,150.575600,,47,follows,whole seconds,,,whole seconds,47",
        "Sedges,S-5,-33.917780,150.329400,,47,follows,whole seconds,,,whole seconds,47",
        "Sedges,S-6,-32.810280,151.436900,,48,follows,whole seconds,,,whole seconds,47",
        "Sedges,S-7,-34.202220,150.764700,,44,follows,whole seconds,,,whole seconds,47",
        "Sedges,S-8,-33.524720,150.044700,,44,follows,whole seconds,,,whole seconds,47",
      ]
  })
}

test "noise in one coordinate doesn't hide a record's grid, or lower its figure" with scenarios {
  with_tool(() => {
    expect results([
      "Ants,A-1,41.3333,-72.1167,30",
      "Ants,A-2,41.2833,-72.4333,30",
      "Ants,A-3,41.1167,-72.5667,30",
      "Ants,A-4,41.7333,-72.31669999999999,30",
      "Bees,B-1,41.333,-72.117,",
      "Bees,B-2,41.283,-72.433,",
      "Bees,B-3,41.167,-72.567,",
      "Bees,B-4,41.533,-72.783,",
      "Bees,B-5,41.617,-72.683,",
      "Bees,B-6,41.73300000000001,-72.317,30",
      "Traps,T-1,41.5291,-72.3183,",
      "Traps,T-2,41.4719,-72.2047,",
      "Traps,T-3,41.3862,-72.45209999999999,",
    ])
      == [
        "Ants,A-1,41.3333,-72.1167,30,2400,follows,whole minutes,41°20'N,72°07'W,whole minutes,2400",
        "Ants,A-2,41.2833,-72.4333,30,2400,follows,whole minutes,41°17'N,72°26'W,whole minutes,2400",
        "Ants,A-3,41.1167,-72.5667,30,2400,follows,whole minutes,41°07'N,72°34'W,whole minutes,2400",
        "Ants,A-4,41.7333,-72.31669999999999,30,2400,follows,whole minutes,,,whole minutes,2400",
        "Bees,B-1,41.333,-72.117,,2400,follows,whole minutes,41°20'N,72°07'W,whole minutes,2400",
        "Bees,B-2,41.283,-72.433,,2400,follows,whole minutes,41°17'N,72°26'W,whole minutes,2400",
        "Bees,B-3,41.167,-72.567,,2400,follows,whole minutes,41°10'N,72°34'W,whole minutes,2400",
        "Bees,B-4,41.533,-72.783,,2400,follows,whole minutes,41°32'N,72°47'W,whole minutes,2400",
        "Bees,B-5,41.617,-72.683,,2400,follows,whole minutes,41°37'N,72°41'W,whole minutes,2400",
        "Bees,B-6,41.73300000000001,-72.317,30,2400,follows,whole minutes,,,whole minutes,2400",
        "Traps,T-1,41.5291,-72.3183,,14,follows,,,,,14",
        "Traps,T-2,41.4719,-72.2047,,14,follows,,,,,14",
        "Traps,T-3,41.3862,-72.45209999999999,,14,follows,,,,,14",
      ]
  })
}

test "minutes are found through floats, and measured readings keep their figures" with scenarios {
  with_tool(() => {
    expect results([
      "Flies,F-1,41.333332,-72.116669,",
      "Flies,F-2,41.416668,-72.283333,30",
      "Flies,F-3,41.516666,-72.733330,5000",
      "Flies,F-4,41.133335,-72.866669,",
      "Flies,F-5,40.966667,-73.016670,",
      "Flies,F-6,41.216667,-72.633331,",
      "Traps,T-1,41.529137,-72.318260,",
      "Traps,T-2,41.471851,-72.640717,",
      "Traps,T-3,41.206482,-72.907349,",
      "Traps,T-4,41.384926,-72.153069,",
      "Traps,T-5,41.093575,-72.481689,",
    ])
      == [
        "Flies,F-1,41.333332,-72.116669,,2400,follows,whole minutes,,,whole minutes,2400",
        "Flies,F-2,41.416668,-72.283333,30,2400,follows,whole minutes,,,whole minutes,2400",
        "Flies,F-3,41.516666,-72.733330,5000,5000,follows,whole minutes,,,whole minutes,2400",
        "Flies,F-4,41.133335,-72.866669,,2400,follows,whole minutes,,,whole minutes,2400",
        "Flies,F-5,40.966667,-73.016670,,2400,follows,whole minutes,,,whole minutes,2400",
        "Flies,F-6,41.216667,-72.633331,,2400,follows,whole minutes,,,whole minutes,2400",
        "Traps,T-1,41.529137,-72.318260,,1,follows,,,,,1",
        "Traps,T-2,41.471851,-72.640717,,1,follows,,,,,1",
        "Traps,T-3,41.206482,-72.907349,,1,follows,,,,,1",
        "Traps,T-4,41.384926,-72.153069,,1,follows,,,,,1",
        "Traps,T-5,41.093575,-72.481689,,1,follows,,,,,1",
      ]
  })
}

test "minutes are found in a float's shortest form, and if they were typed to four places"
    with scenarios {
  with_tool(() => {
    expect results([
      "Weevils,W-1,-41.283333,174.76666,",
      "Weevils,W-2,-41.033333,175.38333,",
      "Weevils,W-3,-40.933334,175.68333,",
      "Weevils,W-4,-41.483334,173.96666,",
      "Weevils,W-5,-40.616665,175.31667,",
      "Mites,M-1,41.33330154418945,-72.11669921875,",
      "Mites,M-2,41.41669845581055,-72.2833023071289,",
      "Mites,M-3,41.516700744628906,-72.7332992553711,",
      "Mites,M-4,41.13330078125,-72.86669921875,",
      "Mites,M-5,40.96670150756836,-73.0167007446289,",
    ])
      == [
        "Weevils,W-1,-41.283333,174.76666,,2400,follows,whole minutes,41°17'S,174°46'E,whole minutes,2400",
        "Weevils,W-2,-41.033333,175.38333,,2400,follows,whole minutes,41°02'S,175°23'E,whole minutes,2400",
        "Weevils,W-3,-40.933334,175.68333,,2400,follows,whole minutes,,,whole minutes,2400",
        "Weevils,W-4,-41.483334,173.96666,,2400,follows,whole minutes,,,whole minutes,2400",
        "Weevils,W-5,-40.616665,175.31667,,2400,follows,whole minutes,,,whole minutes,2400",
        "Mites,M-1,41.33330154418945,-72.11669921875,,2400,follows,whole minutes,,,whole minutes,2400",
        "Mites,M-2,41.41669845581055,-72.2833023071289,,2400,follows,whole minutes,,,whole minutes,2400",
        "Mites,M-3,41.516700744628906,-72.7332992553711,,2400,follows,whole minutes,,,whole minutes,2400",
        "Mites,M-4,41.13330078125,-72.86669921875,,2400,follows,whole minutes,,,whole minutes,2400",
        "Mites,M-5,40.96670150756836,-73.0167007446289,,2400,follows,whole minutes,,,whole minutes,2400",
      ]
  })
}
