// A proposed original coordinate. Only this module can make one, and it does so only if the
// proposal gives back the digits that were submitted.
import big
import ./angle { angle_of, ticks_per_degree }
import ./coordinate { Axis }
import ./grid { Grid, Line }
import ./numeral { Numeral, Reading }

// Writing `parts / per_degree` in decimal degrees to as many places as `typed` has, by truncating
// or by rounding a half away from zero, gives exactly `typed`. Any other way to round a half does
// one of those.
spec fn is_written_as(parts: Int, per_degree: Int, typed: Reading) -> Bool {
  if per_degree <= 0 { return false }
  scaled = max(parts, -parts) * big.power(10, typed.places)
  truncated = scaled / per_degree
  rounded = (2 * scaled + per_degree) / (2 * per_degree)
  sign = if parts < 0 { -1 } else { 1 }
  typed.units == sign * truncated or typed.units == sign * rounded
}

pub spec fn converts_to(grid: Grid, line: Int, typed: Numeral) -> Bool {
  is_written_as(line, grid.per_degree, typed.reading())
}

// The same, of a notation as it's printed.
pub spec fn gives_back(notation: [u8], axis: Axis, typed: Numeral) -> Bool {
  opaque
  angle_of(notation, axis) is some(ticks)
    and is_written_as(ticks, ticks_per_degree, typed.reading())
}

pub type Original { pub readonly typed: Numeral, pub readonly grid: Grid, pub readonly line: Line }
  // **Round trip.** Every original rounds or truncates back to exactly the submitted digits.
  claim converts_to(@grid, @line, @typed)

pub fn Original.checked(typed: Numeral, grid: Grid, line: Line) -> Original? {
  claim (result is not none) == converts_to(grid, line, typed)
  claim if result is some(original) {
    original.typed == typed and original.grid == grid and original.line == line
  }

  // The line may be up to half a unit short of the digits, or less than a whole unit beyond them.
  // Every distance is multiplied by `per_degree`, to keep it whole.
  digits = if line < 0 { typed.units.neg() } else { typed.units }
  scaled = typed.scale().mul_int(line.abs())
  beyond = scaled.sub(digits.mul_int(grid.per_degree))
  proof rounding_window(scaled.value(), grid.per_degree, digits.value())
  if beyond.mul_int(2).compare(big.Integer.from_int(-grid.per_degree)) < 0 { return none }
  if beyond.compare(big.Integer.from_int(grid.per_degree)) >= 0 { return none }
  Original { typed, grid, line }
}

pub fn Original.notation(self, axis: Axis) -> Text {
  claim gives_back(result, axis, @typed)

  spec factor = ticks_per_degree / @grid.per_degree
  proof same_in_finer_parts(@line, @grid.per_degree, factor, @typed.reading())
  @grid.notation(@line, axis)
}

proof fn rounding_window(dividend: Int, divisor: Int, digits: Int) {
  require dividend >= 0, divisor > 0

  claim (digits == dividend / divisor or digits == (2 * dividend + divisor) / (2 * divisor))
    == (-divisor <= 2 * (dividend - digits * divisor) < 2 * divisor)
}

proof fn same_in_finer_parts(parts: Int, per_degree: Int, factor: Int, typed: Reading) {
  require per_degree > 0, factor > 0, is_written_as(parts, per_degree, typed)

  claim is_written_as(parts * factor, per_degree * factor, typed)

  scaled = max(parts, -parts) * big.power(10, typed.places)
  factor_cancels(scaled, per_degree, factor)
  factor_cancels(2 * scaled + per_degree, 2 * per_degree, factor)
}

proof fn factor_cancels(dividend: Int, divisor: Int, factor: Int) {
  require dividend >= 0, divisor > 0, factor > 0

  claim dividend * factor / (divisor * factor) == dividend / divisor
}
