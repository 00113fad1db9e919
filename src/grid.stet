// The grids that a coordinate may first have been written on.
import ./angle { angle_of, ticks_per_degree }
import ./coordinate { Axis }

// The smallest part that a notation shows, and how many of them make a degree.
pub table Unit | per_degree: Int {
  degree       | 1
  tenth        | 10
  hundredth    | 100
  thousandth   | 1_000
  minute       | 60
  minute_tenth | 600
  second       | 3_600
}

// These go from the coarsest to the finest.
pub table Grid | per_degree: Int | unit: Unit    | title: Str {
  degree       | 1               | :degree       | "whole degrees"
  half_degree  | 2               | :minute       | "half degrees"
  quarter      | 4               | :minute       | "quarter degrees"
  ten_minutes  | 6               | :minute       | "tens of minutes"
  tenth        | 10              | :tenth        | "tenths of a degree"
  five_minutes | 12              | :minute       | "fives of minutes"
  minute       | 60              | :minute       | "whole minutes"
  hundredth    | 100             | :hundredth    | "hundredths of a degree"
  half_minute  | 120             | :second       | "half minutes"
  ten_seconds  | 360             | :second       | "tens of seconds"
  minute_tenth | 600             | :minute_tenth | "tenths of a minute"
  thousandth   | 1_000           | :thousandth   | "thousandths of a degree"
  second       | 3_600           | :second       | "whole seconds"
}

// A grid's unit can write each of its lines exactly.
claim every grid: Grid { grid.unit.per_degree % grid.per_degree == 0 }

// One of a grid's lines, counted north from the equator or east from the prime meridian.
pub type Line = Int where -180 * 3_600 <= it <= 180 * 3_600

// Splits a line's distance from zero into whole degrees, and the units that are left over.
fn Grid.split(self, line: Line) -> (Int, Int) {
  claim 0 <= result.1 < @unit.per_degree
  claim (result.0 * @unit.per_degree + result.1) * @per_degree == line.abs() * @unit.per_degree

  units = line.abs() * (@unit.per_degree / @per_degree)
  (units / @unit.per_degree, units % @unit.per_degree)
}

// Writes a line as the collector would have, as in 12°20'N.
pub fn Grid.notation(self, line: Line, axis: Axis) -> Text {
  // **Printed as checked.** The notation reads as exactly this line.
  claim angle_of(result, axis) is some(ticks) and ticks * @per_degree == line * ticks_per_degree

  (degrees, rest) = @split(line)
  unsigned = match @unit {
    :degree => "{degrees}°"
    :tenth => "{degrees}.{rest}°"
    :hundredth => "{degrees}.{rest.zero_pad(2)}°"
    :thousandth => "{degrees}.{rest.zero_pad(3)}°"
    :minute => "{degrees}°{rest.zero_pad(2)}'"
    :minute_tenth => "{degrees}°{(rest / 10).zero_pad(2)}.{rest % 10}'"
    :second => "{degrees}°{(rest / 60).zero_pad(2)}'{(rest % 60).zero_pad(2)}\""
  }

  prove angle.unsigned_angle(unsigned) is some(ticks)
      and ticks * @unit.per_degree == (degrees * @unit.per_degree + rest) * ticks_per_degree by {
    match @unit {
      :degree => angle.whole_degrees_read(degrees)
      :tenth => angle.decimal_degrees_read(degrees, rest, 1)
      :hundredth => angle.decimal_degrees_read(degrees, rest, 2)
      :thousandth => angle.decimal_degrees_read(degrees, rest, 3)
      :minute => angle.minutes_read(degrees, rest)
      :minute_tenth => angle.decimal_minutes_read(degrees, rest / 10, rest % 10)
      :second => angle.seconds_read(degrees, rest / 60, rest % 60)
    }
  }

  "{unsigned}{if line < 0 { axis.negative } else { axis.positive }}"
}
