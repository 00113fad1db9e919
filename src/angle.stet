// What a notation says to someone who reads it. This is only for claims, and shares nothing with
// the code that writes notations.
part proofs/angle

import ./coordinate { Axis }
import ./numeral { Reading, unsigned_reading }

// A tick is a thousandth of a second, so every notation is a whole number of them.
pub const ticks_per_degree = 3_600_000

// The angle that a notation such as 12°05'30"S stands for, in ticks.
pub spec fn angle_of(notation: [u8], axis: Axis) -> Int? {
  letter = try notation.last()
  ticks = try unsigned_angle(notation[..notation.size - 1])
  match (axis, letter) {
    (:latitude, 'N') | (:longitude, 'E') => ticks
    (:latitude, 'S') | (:longitude, 'W') => -ticks
    else => none
  }
}

pub spec fn unsigned_angle(text: [u8]) -> Int? {
  degrees = try next_field(text, "°")
  minutes = try next_field(degrees.rest, "'")
  seconds = try next_field(minutes.rest, "\"")
  if text.size == 0 or seconds.rest.size > 0 { return none }
  if minutes.thousandths >= 60_000 or seconds.thousandths >= 60_000 { return none }
  3_600 * degrees.thousandths + 60 * minutes.thousandths + seconds.thousandths
}

spec data Field { thousandths: Int, rest: [u8] }

// Reads a number and the mark after it. A field that's left off the end is zero.
spec fn next_field(text: [u8], mark: [u8]) -> Field? {
  if text.size == 0 { return Field { thousandths: 0, rest: text } }
  end = try text.find_where(c => numeral.is_mark(c))
  number = try unsigned_reading(text[..end])
  if number.places > 3 or not appears_at(text, mark, end) { return none }
  Field {
    thousandths: number.units * Int(10).power(3 - number.places),
    rest: text[end + mark.size..],
  }
}
