import ./samples { specimens }

fn places(sites: [Text]) -> List<Size> { meaningful_places(specimens(sites)) }

expect places([]).is_empty()
expect places(["12.5 45.116667", "12 45"]) == [6, 0]
expect places(["12.333333333333334 45.1"]) == [12]
expect places(["12.000000 45.250000"]) == [6]

test "zeros are padding only if most of the collection has them" {
  expect places(["12.333300 45.116700", "1.250000 2.716700", "3.141592 2.718281"]) == [4, 4, 6]
  expect places(["12.333300 45.116700", "3.141592 2.718281"]) == [6, 6]
}
