fn number(text: Str) -> Numeral { Numeral.read(text) else panic("not a number") }

test "every typed place is kept" {
  text = each("0", "12", "12.50", "0.001", "12.33333333333333392545227979", "1.000000")
  expect number(text).text() == text
}

expect number(".5").text() == "0.5" and number("007.").text() == "7"
expect number("0.05").negated().text() == "-0.05"
expect number("1.2999").shortened(2).text() == "1.30" and number("1.2").shortened(2).text() == "1.2"

expect ["12", "12.000", "12.001", "0.5"].map(it => number(it).ceiling().decimal())
  == ["12", "12", "13", "1"]

test "only digits and one point are a number" {
  expect Numeral.read(each("", ".", "1.2.3", "-1", "+1", "1e3", "1 000", "1_0", "NaN")) is none
}

test "numbers compare by value" {
  expect number("9.99").is_below(number("10")) and not number("10").is_below(number("9.99"))
  expect not number("1.50").is_below(number("1.5")) and not number("1.5").is_below(number("1.50"))
}

// The claims about uncertainties take a latitude's float on trust.
test "a number's float is the one that its text parses to" (units: Int, places: u8) {
  numeral = Numeral { units: big.Integer.from_int(units), places }
  expect numeral.text().to_float() == numeral.to_float()
}
