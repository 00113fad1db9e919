import ./samples { specimens }

fn places(sites: [Text]) -> List<Size> { places_of(specimens(sites)).map(it => it.meaningful) }

expect places([]).is_empty()
expect places(["12.5 45.116667", "12 45"]) == [6, 0]
expect places(["12.333333333333334 45.1"]) == [12]
expect places(["12.333299999999999 45.116700000000002"]) == [4]
expect places(["12.000000 45.250000"]) == [6]

test "one zero, or zeros after three places, are padding only if most of the collection has them" {
  (site, unpadded) = each(("12.333330 45.116670", 5), ("12.333000 45.117000", 3))
  expect places([site, "1.250000 2.716700", "3.141592 2.718281"]) == [unpadded, 4, 6]
  expect places([site, "3.141592 2.718281"]) == [6, 6]
}

test "a record is padded by itself if both coordinates have two zeros after four places or more" {
  (site, kept) = each(
    ("12.333300 45.116700", 4),
    ("12.500000 45.11670000", 4),
    ("12.3333300 45.1166700", 5),
    ("12.333299999999999 45.116700000000002", 4),
    ("12.333300 45.11670", 6),
    ("12.333300 45.1167", 6),
    ("12.333300 45.116710", 6),
  )

  expect places([site, "3.141592 2.718281"]) == [kept, 6]
}

test "the first three places are never padding, and the twelfth is never noise" {
  expect places(["12.331000 45.100000", "1.257000 2.713000", "3.000000 2.000000"]) == [3, 3, 3]
  expect places(["12.330000 45.110000", "1.250000 2.710000"]) == [6, 6]
  expect places(["1.123456789012 2", "1.1234567890123 2"]) == [12, 12]
}

test "where zeros are padding, each coordinate may have had its own length, of three or more" {
  (site, latitude, longitude) = each(
    ("12.333300 45.117000", 4, 3),
    ("12.500000 45.116700", 3, 4),
    ("12.333330 45.117000", 6, 6),  // One zero isn't padding in a minority.
  )

  found = places_of(specimens([site, "3.141592 2.718281"]))[0]
  expect found == Places { meaningful: max(latitude, longitude), latitude, longitude }
}

test "the zeros that noise rounds to are set aside, if the record has three places of its own" {
  (site, meaningful, latitude, longitude) = each(
    ("12.7333 45.31669999999999", 4, 4, 4),
    ("12.73300000000001 45.317", 3, 3, 3),
    ("12.73300000000001 45.31699999999999", 3, 3, 3),
    ("12.73330 45.31700000000001", 5, 5, 3),  // The zero that was typed stays.
    ("12.7333 45.30000000000001", 4, 4, 2),
    ("12.73 45.31000000000001", 12, 2, 12),
  )

  found = places_of(specimens([site, "3.141592 2.718281"]))[0]
  expect found == Places { meaningful, latitude, longitude }
}
