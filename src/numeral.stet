// A decimal number exactly as it was typed. 12.50 and 12.5 differ here, since the number of places
// says how precise a value claims to be.
import big
import system

// Its value is `units` divided by ten to the power `places`.
pub data Numeral { units: big.Integer, places: Size }

pub fn Numeral.whole(number: Int) -> Numeral {
  Numeral { units: big.Integer.from_int(number), places: 0 }
}

// Reads digits with at most one point, and no sign.
pub fn Numeral.read(text: Str) -> Numeral? {
  (whole, after_point) = text.cut('.')
  fraction = after_point else ""
  units = try big.Nat.parse_decimal("{whole}{fraction}", max_digits: system.no_limit)
  Numeral { units: units.to_integer(), places: fraction.size }
}

pub fn Numeral.negated(self) -> Numeral { Numeral { units: @units.neg(), places: @places } }

// How many units make one.
pub fn Numeral.scale(self) -> big.Integer {
  claim result.value() == big.power(10, @places)

  big.Integer.from_int(10).pow(@places)
}

pub spec fn is_at_least(a: Numeral, b: Numeral) -> Bool {
  a.units.value() * big.power(10, b.places) >= b.units.value() * big.power(10, a.places)
}

pub fn Numeral.is_below(self, other: Numeral) -> Bool {
  claim result == not is_at_least(self, other)

  @units.mul(other.scale()).compare(other.units.mul(@scale())) < 0
}

// Rounds to at most this many places.
pub fn Numeral.shortened(self, places: Size) -> Numeral {
  if @places <= places { return self }
  divisor = big.Integer.from_int(10).pow(@places - places)
  Numeral { units: @units.div_rounded(divisor, :half_even) else panic("it isn't zero"), places }
}

pub fn Numeral.to_float(self) -> F64 {
  @units.divide_to_float(@scale()) else panic("it fits in a float")
}

pub fn Numeral.text(self) -> Text {
  sign = if @units.negative { "-" } else { "" }
  digits = @units.magnitude.decimal().pad_start(@places + 1, '0')
  point = digits.size - @places
  if @places == 0 { "{sign}{digits}" } else { "{sign}{digits[..point]}.{digits[point..]}" }
}
