// The size of a grid's cell on the ground.

// No degree on the WGS 84 ellipsoid is longer than this. The longest is 111,694 m, at the poles.
const meters_per_degree = 111_700.0

// No place after the twelfth is meaningful.
const min_span = 1e-12

// This many meters reach from the bottom to the top of such a cell, anywhere on earth.
pub spec fn covers_height(meters: Int, per_degree: Int) -> Bool {
  1 <= per_degree <= 1_000_000_000_000
    and 0 <= meters <= 100_000_000
    and F64(meters) >= 111_694.0 * (1.0 / F64(per_degree))
}

// Returns the diagonal, in meters, of a cell that's `span` degrees on each side and touches this
// latitude. A coordinate that was truncated to the cell's corner can be that far from the truth.
pub fn diagonal(span: F64, latitude: F64) -> Int {
  require min_span <= span <= 360.0, -90.0 <= latitude <= 90.0

  // It's at least the cell's height, and at most a tenth over the diagonal at the equator.
  claim 111_694.0 * span <= F64(result) <= 173_800.0 * span + 2.0
  claim 0 <= result <= 100_000_000

  widest_at = max(latitude.abs() - span, 0.0)
  diagonal_of(span, widest_at.to_radians().cos())
}

// `narrowing` is the cell's width as a share of its height.
fn diagonal_of(span: F64, narrowing: F64) -> Int {
  require min_span <= span <= 360.0, narrowing.abs() <= 1.0

  claim 111_694.0 * span <= F64(result) <= 173_800.0 * span + 2.0
  claim 0 <= result <= 100_000_000

  meters = meters_per_degree * span * (1.0 + narrowing * narrowing).sqrt()
  prove 1.0 <= (1.0 + narrowing * narrowing).sqrt() <= 1.4143
  whole = meters.ceil().to_int() else panic("the earth is finite")
  prove meters <= F64(whole) <= meters + 1.1
  rounded = to_two_figures(whole)
  prove F64(whole) <= F64(rounded) <= 1.10001 * F64(whole)
  rounded
}

// Rounds up, so that an uncertainty isn't falsely precise itself.
fn to_two_figures(meters: Int) -> Int {
  require meters >= 0

  claim meters <= result and 10 * result <= 11 * meters

  var step = 1
  while meters > 100 * step { step *= 10 }

  meters.round_up(step)
}

expect [1, 99, 100, 101, 2_633, 2_700].map(meters => to_two_figures(meters))
  == [1, 99, 100, 110, 2_700, 2_700]

// The Georeferencing Best Practices give 2,615 m for a minute at the equator, and 156,904 m for a
// degree.
expect diagonal(1.0 / 60.0, 0.0) == 2_700 and diagonal(1.0, 0.0) == 160_000
expect diagonal(1.0 / 60.0, -60.0) == 2_100 and diagonal(1.0 / 60.0, 90.0) == 1_900
expect diagonal(0.000_000_000_001, 45.0) == 1

pub proof fn wider_covers(meters: Int, span: F64, per_degree: Int, extra: F64) {
  require 1 <= per_degree <= 1_000_000_000_000, not extra < 0.0
  require span == 1.0 / F64(per_degree) + extra, min_span <= span <= 360.0
  require 0 <= meters <= 100_000_000, 111_694.0 * span <= F64(meters)

  claim covers_height(meters, per_degree)

  prove 1.0 / F64(per_degree) <= span
}
