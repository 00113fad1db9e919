// Reads a latitude or a longitude in decimal degrees, as people type them.
import big
import unicode
import ./numeral { Numeral, Reading, shows, signed_reading, unsigned_reading }

pub table Axis | limit: Int | positive: Str | negative: Str {
  latitude     | 90         | "N"           | "S"
  longitude    | 180        | "E"           | "W"
}

// A coordinate has a sign or a hemisphere's letter but never both, since -12 S could mean either.
pub fn Axis.read(self, cell: Str) -> Numeral? {
  // **Read as typed.** A coordinate has all of its cell's digits, and is on the globe. It's below
  // zero just if the cell has a minus sign, or the letter for south or for west.
  spec typed = unicode.trim(cell).upper_ascii().replace("−", "-").replace(",", ".")
  spec sign = if @says_negative(typed) { -1 } else { 1 }
  claim if result is some(degrees) {
    shows(typed, Reading { units: sign * degrees.units.value(), places: degrees.places })
      and @covers(degrees.reading())
  }

  // A signed decimal that's on the globe is never refused.
  claim if signed_reading(typed) is some(plain) and @covers(plain) { result?.reading() == plain }

  text = unicode.trim(cell).upper_ascii().replace("−", "-").replace(",", ".")
  degrees = try @read_signed(text)
  if @is_on_globe(degrees) { degrees } else { none }
}

spec fn Axis.says_negative(self, text: [u8]) -> Bool {
  text.has('-') or text.has(if self is :latitude { 'S' } else { 'W' })
}

spec fn Axis.covers(self, degrees: Reading) -> Bool {
  limit = if self is :latitude { 90 } else { 180 }
  max(degrees.units, -degrees.units) <= limit * big.power(10, degrees.places)
}

fn Axis.is_on_globe(self, degrees: Numeral) -> Bool {
  claim result == @covers(degrees.reading())

  not Numeral.whole(@limit).is_below(Numeral { ..degrees, units: degrees.units.abs() })
}

fn Axis.read_signed(self, text: Str) -> Numeral? {
  spec sign = if @says_negative(text) { -1 } else { 1 }
  claim if result is some(degrees) {
    shows(text, Reading { units: sign * degrees.units.value(), places: degrees.places })
  }

  claim if signed_reading(text) is some(plain) { result?.reading() == plain }

  (is_negative, unsigned) = @split_sign(text)
  degrees = try read_unsigned(unsigned)
  spec from = Int(text[0] is '-' | '+' or text[0] == @negative[0] or text[0] == @positive[0])
  proof numeral.shows_inside(text, from, from + unsigned.size, degrees.reading())
  if is_negative { degrees.negated() } else { degrees }
}

// Reads a number, with or without a degree sign.
fn read_unsigned(text: Str) -> Numeral? {
  claim if result is some(degrees) {
    shows(text, degrees.reading()) and not text.has('-') and not text.has('S') and not text.has('W')
  }

  claim if unsigned_reading(text) is some(plain) { result?.reading() == plain }

  number = text.trim().trim_suffix("°")
  degrees = try Numeral.read(number)
  proof numeral.shows_itself(number, degrees.reading())
  proof numeral.shows_inside(text.trim(), 0, number.size, degrees.reading())
  proof numeral.shows_trimmed(text, degrees.reading())
  degrees
}

// Returns whether the text is negative, and the text without its sign or its letter.
fn Axis.split_sign(self, text: Str) -> (Bool, Str) {
  if without_mark(text, "-", @negative) is some(rest) { return (true, rest) }
  (false, without_mark(text, "+", @positive) else text)
}

fn without_mark(text: Str, sign: Str, letter: Str) -> Str? {
  text.strip_prefix(sign) else text.strip_prefix(letter) else text.strip_suffix(letter)
}
