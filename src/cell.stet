// The size of a grid's cell on the ground.

// No degree on the WGS 84 ellipsoid is longer than this. The longest is 111,694 m, at the poles.
const meters_per_degree = 111_700.0

// Returns the diagonal, in meters, of a cell that's `span` degrees on each side and touches this
// latitude. A coordinate that was truncated to the cell's corner can be that far from the truth.
pub fn diagonal(span: F64, latitude: F64) -> Int {
  require 0.0 <= span <= 360.0, -90.0 <= latitude <= 90.0

  widest_at = max(latitude.abs() - span, 0.0)
  meters = meters_per_degree * span * F64(1.0).hypot(widest_at.to_radians().cos())
  to_two_figures(meters.ceil().to_int() else panic("the earth is finite"))
}

// Rounds up, so that an uncertainty isn't falsely precise itself.
fn to_two_figures(meters: Int) -> Int {
  claim result >= meters

  var step = 1
  while meters > 100 * step { step *= 10 }
  meters.round_up(step)
}

expect [1, 99, 100, 101, 2_633, 2_700].map(meters => to_two_figures(meters))
  == [1, 99, 100, 110, 2_700, 2_700]

// The Georeferencing Best Practices give 2,615 m for a minute at the equator, and 156,904 m for a
// degree.
expect diagonal(1.0 / 60.0, 0.0) == 2_700 and diagonal(1.0, 0.0) == 160_000
expect diagonal(1.0 / 60.0, -60.0) == 2_100 and diagonal(1.0 / 60.0, 90.0) == 1_900
expect diagonal(0.000_000_000_001, 45.0) == 1
