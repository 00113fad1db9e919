// These use the WGS 84 ellipsoid's own radii, which cell.stet doesn't.
const equator_radius = 6_378_137.0
const eccentricity_squared = 0.006_694_379_990_14

// The length of a straight line on the map, in meters, from this latitude to a point that's `north`
// degrees north of it and as many east.
fn ground_distance(latitude: F64, north: F64) -> F64 {
  steps = 20
  var meters = 0.0
  for step in 0..steps {
    at = (latitude + north * (F64(step) + 0.5) / F64(steps)).to_radians()
    bulge = 1.0 - eccentricity_squared * at.sin() * at.sin()
    along_meridian = equator_radius * (1.0 - eccentricity_squared) / bulge.pow(1.5)
    along_parallel = equator_radius / bulge.sqrt() * at.cos()
    meters += along_meridian.hypot(along_parallel) * north.abs().to_radians() / F64(steps)
  }

  meters
}

test "at every latitude, a diagonal reaches across the cell, and is at most an eighth too long" {
  span = 1.0 / F64(each(1, 2, 4, 6, 10, 12, 60, 100, 120, 360, 600, 1_000, 3_600, 10_000, 100_000))
  for tenths in -900..=900 {
    latitude = F64(tenths) / 10.0
    reaches = [-span, span].filter(north => (latitude + north).abs() <= 90.0)
    longest = reaches.map(north => ground_distance(latitude, north)).max_by(it => it)
      else panic("one way is clear")
    expect longest <= F64(diagonal(span, latitude)) <= (1.125 * longest).ceil()
  }
}
