// A proposed original coordinate. Only this module can make one, and it does so only if the
// proposal gives back the digits that were submitted.
import big
import ./coordinate { Axis }
import ./grid { Grid, Line }
import ./numeral { Numeral }

// Writing `line` in decimal degrees to as many places as `typed` has, by truncating or by rounding
// a half away from zero, gives exactly `typed`. Any other way to round a half does one of those.
pub spec fn converts_to(grid: Grid, line: Int, typed: Numeral) -> Bool {
  scaled = max(line, -line) * big.power(10, typed.places)
  truncated = scaled / grid.per_degree
  rounded = (2 * scaled + grid.per_degree) / (2 * grid.per_degree)
  sign = if line < 0 { -1 } else { 1 }
  typed.units.value() == sign * truncated or typed.units.value() == sign * rounded
}

pub type Original { pub readonly typed: Numeral, pub readonly grid: Grid, pub readonly line: Line }
  // **Round trip.** Every original rounds or truncates back to exactly the submitted digits.
  claim converts_to(@grid, @line, @typed)

pub fn Original.checked(typed: Numeral, grid: Grid, line: Line) -> Original? {
  claim (result is not none) == converts_to(grid, line, typed)
  claim if result is some(original) {
    original.typed == typed and original.grid == grid and original.line == line
  }

  // The line may be up to half a unit short of the digits, or less than a whole unit beyond them.
  // Every distance is multiplied by `per_degree`, to keep it whole.
  digits = if line < 0 { typed.units.neg() } else { typed.units }
  scaled = typed.scale().mul_int(line.abs())
  beyond = scaled.sub(digits.mul_int(grid.per_degree))
  proof rounding_window(scaled.value(), grid.per_degree, digits.value())
  if beyond.mul_int(2).compare(big.Integer.from_int(-grid.per_degree)) < 0 { return none }
  if beyond.compare(big.Integer.from_int(grid.per_degree)) >= 0 { return none }
  Original { typed, grid, line }
}

pub fn Original.notation(self, axis: Axis) -> Text { @grid.notation(@line, axis) }

proof fn rounding_window(dividend: Int, divisor: Int, digits: Int) {
  require dividend >= 0, divisor > 0

  claim (digits == dividend / divisor or digits == (2 * dividend + divisor) / (2 * divisor))
    == (-divisor <= 2 * (dividend - digits * divisor) < 2 * divisor)
}
