fn is_original(typed: Str, grid: Grid, line: Line) -> Bool {
  Original.checked(Axis.longitude.read(typed) else panic("not a longitude"), grid, line) is not none
}

test "12°40' may have been rounded or truncated, to any number of places" {
  typed = each("12.666667", "12.666666", "12.67", "12.6", "13", "12.666666666666666666666666666667")
  expect is_original(typed, :minute, 760) and is_original("-{typed}", :minute, -760)
}

test "a last digit that's off by one is refused" {
  expect not is_original(each("12.333334", "12.333332", "12.333300"), :minute, 740)
  expect not is_original(each("12.499999", "12.500001"), :minute, 750)
}

test "a half may have been rounded either way" {
  expect is_original(each("12.2", "12.3"), :quarter, 49)
}

test "the hemisphere has to agree" {
  expect not is_original("-12.5", :minute, 750) and not is_original("12.5", :minute, -750)
  expect not is_original("-0.01", :minute, 0)
}
