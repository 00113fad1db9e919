type MorePlaces = Int where 0 <= it <= 20

test "a coordinate may have a sign, a letter, a degree sign or a decimal comma" {
  north = each("12.50", "+12.50", " 12.50N ", "n 12.50", "12.50° N", "12,50")
  south = each("-12.50", "−12.50", "12.50 S", "S12.50°")
  expect Axis.latitude.read(north)?.text() == "12.50"
  expect Axis.latitude.read(south)?.text() == "-12.50"
}

expect Axis.longitude.read("120.25W")?.text() == "-120.25"

test "a coordinate that could be misread is refused" {
  cell = each("", "-12.5 S", "N12.5S", "--1", "12.5 E", "12°30'", "1.25e1", "1,234.5")
  expect Axis.latitude.read(cell) is none
}

test "a coordinate has to be on the globe" {
  expect Axis.latitude.read("-90.000") is not none and Axis.longitude.read("180") is not none
  expect Axis.latitude.read(each("90.00000000000000000001", "-91")) is none
  expect Axis.longitude.read("-180.1") is none
}

test "a letter gives the sign on its own axis, and is refused on the other" (
  units: u16,
  places: MorePlaces,
) {
  digits = Numeral { units: big.Integer.from_int(Int(units)), places: places + 3 }
  (axis, letter, degrees) = each(
    (Axis.latitude, "N", digits),
    (Axis.latitude, "S", digits.negated()),
    (Axis.longitude, "E", digits),
    (Axis.longitude, "W", digits.negated()),
  )

  cell = each("{digits.text()}{letter}", "{letter} {digits.text()}°")
  expect Axis.all.map(it => it.read(cell))
    == Axis.all.map(it => if it == axis { some(degrees) } else { none })
}
