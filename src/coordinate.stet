// Reads a latitude or a longitude in decimal degrees, as people type them.
import unicode
import ./numeral { Numeral }

pub table Axis | limit: Int | positive: Str | negative: Str {
  latitude     | 90         | "N"           | "S"
  longitude    | 180        | "E"           | "W"
}

// A coordinate has a sign or a hemisphere's letter but never both, since -12 S could mean either.
pub fn Axis.read(self, cell: Str) -> Numeral? {
  text = unicode.trim(cell).upper_ascii().replace("−", "-").replace(",", ".")
  (is_negative, unsigned) = @split_sign(text)
  degrees = try Numeral.read(unsigned.trim().trim_suffix("°"))
  if Numeral.whole(@limit).is_below(degrees) { return none }
  if is_negative { degrees.negated() } else { degrees }
}

// Returns whether the text is negative, and the text without its sign or its letter.
fn Axis.split_sign(self, text: Str) -> (Bool, Str) {
  if without_mark(text, "-", @negative) is some(rest) { return (true, rest) }
  (false, without_mark(text, "+", @positive) else text)
}

fn without_mark(text: Str, sign: Str, letter: Str) -> Str? {
  text.strip_prefix(sign) else text.strip_prefix(letter) else text.strip_suffix(letter)
}
