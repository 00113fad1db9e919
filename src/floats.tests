import ./samples { specimen, specimens }

test "a record may be blurred only if floats give exactly the digits of both coordinates" {
  (site, expected) = each(
    ("41.333332 -72.116669", true),
    ("41.33333200 -72.11666900", true),  // It was padded afterward.
    ("41.333302 -72.116699", true),      // It was typed to four places first.
    ("-41.283333 174.76666", true),
    ("41.333332 -72.116667", false),  // No float gives this longitude.
    ("41.333336 -72.116669", false),  // This latitude is the next float.
    ("41.529137 -72.318260", false),
    ("41.500000 -72.250000", false),  // There's nothing to set aside.
  )

  expect may_have_blurred(specimen(site)) == expected
}

test "floats have to explain more than half of the sites, however often each is repeated" {
  (stored, reading) = ("41.333332 -72.116669", "41.529137 -72.318264")
  expect not explain_most(specimens([stored, stored, reading]))
  expect explain_most(specimens([stored, "41.416668 -72.283333", reading, reading]))
}
