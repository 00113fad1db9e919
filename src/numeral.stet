// A decimal number exactly as it was typed. 12.50 and 12.5 differ here, since the number of places
// says how precise a value claims to be.
part proofs/numeral

import big
import system

// Its value is `units` divided by ten to the power `places`.
pub data Numeral { units: big.Integer, places: Size }

// What a text says to someone who reads it, which the claims compare with a Numeral.
pub spec data Reading { units: Int, places: Int }

pub spec fn Numeral.reading(self) -> Reading { Reading { units: @units.value(), places: @places } }

// This is none unless the text is digits with at most one point.
pub spec fn unsigned_reading(text: [u8]) -> Reading? {
  point = text.find('.') else text.size
  fraction = text[min(point + 1, text.size)..]
  digits = text[..point] + fraction
  if digits.size == 0 or any c in digits { not '0' <= c <= '9' } { return none }
  Reading { units: value_of_digits(digits, 10), places: fraction.size }
}

pub spec fn signed_reading(text: [u8]) -> Reading? {
  if text.first() != '-' { return unsigned_reading(text) }
  unsigned = try unsigned_reading(text[1..])
  Reading { ..unsigned, units: -unsigned.units }
}

// The text is this number, perhaps between some marks that have no digit or point.
pub spec fn shows(text: [u8], number: Reading) -> Bool {
  any start in 0..=text.size {
    any end in start..=text.size { shows_between(text, start, end, number) }
  }
}

spec fn shows_between(text: [u8], start: Int, end: Int, number: Reading) -> Bool {
  0 <= start <= end <= text.size
    and unsigned_reading(text[start..end]) == number
    and every at, c in text { start <= at < end or is_mark(c) }
}

pub spec fn is_mark(c: u8) -> Bool { c is not '0'..='9' | '.' }

pub fn Numeral.whole(number: Int) -> Numeral {
  Numeral { units: big.Integer.from_int(number), places: 0 }
}

// Reads digits with at most one point, and no sign.
pub fn Numeral.read(text: Str) -> Numeral? {
  // **Read as typed.** Every plain number is read, with its own value and places.
  claim match result {
    some(numeral) => unsigned_reading(text) == numeral.reading()
    none => unsigned_reading(text) is none
  }

  (whole, after_point) = text.cut('.')
  fraction = after_point else ""
  units = try big.Nat.parse_decimal("{whole}{fraction}", max_digits: system.no_limit)
  Numeral { units: units.to_integer(), places: fraction.size }
}

pub fn Numeral.negated(self) -> Numeral { Numeral { units: @units.neg(), places: @places } }

// How many units make one.
pub fn Numeral.scale(self) -> big.Integer {
  claim result.value() == big.power(10, @places)

  big.Integer.from_int(10).pow(@places)
}

pub spec fn is_at_least(a: Numeral, b: Numeral) -> Bool {
  a.units.value() * big.power(10, b.places) >= b.units.value() * big.power(10, a.places)
}

pub fn Numeral.is_below(self, other: Numeral) -> Bool {
  claim result == not is_at_least(self, other)

  @units.mul(other.scale()).compare(other.units.mul(@scale())) < 0
}

// Rounds to at most this many places.
pub fn Numeral.shortened(self, places: Size) -> Numeral {
  spec unit = big.power(10, @places - places)
  claim result.places == min(@places, places)
  claim -unit <= 2 * (result.units.value() * unit - @units.value()) <= unit
  claim if @places <= places { result == self }

  if @places <= places { return self }
  divisor = big.Integer.from_int(10).pow(@places - places)
  Numeral { units: @units.div_rounded(divisor, :half_even) else panic("it isn't zero"), places }
}

// Rounds up to a whole number.
pub fn Numeral.ceiling(self) -> big.Integer {
  spec unit = big.power(10, @places)
  claim (result.value() - 1) * unit < @units.value() <= result.value() * unit

  @units.div_rounded(@scale(), :ceiling) else panic("it isn't zero")
}

pub fn Numeral.to_float(self) -> F64 {
  @units.divide_to_float(@scale()) else panic("it fits in a float")
}

pub fn Numeral.text(self) -> Text {
  // **Printed as read.** The text has exactly this value and these places.
  claim signed_reading(result) == @reading()

  sign = if @units.negative { "-" } else { "" }
  digits = @units.magnitude.decimal().pad_start(@places + 1, '0')
  point = digits.size - @places
  proof padded_digits(@units.magnitude.value(), @places + 1)
  if @places == 0 { "{sign}{digits}" } else { "{sign}{digits[..point]}.{digits[point..]}" }
}
