// Recognizes digits that went through a single-precision float, which turns 41°20' into 41.333332.
import ./numeral { Numeral }
import ./padding { Length }
import ./specimen { Specimen }

// Such a float moves a coordinate by under 0.000008°, so this many places come through it.
pub const safe_places = 4

// Whether most of the sites have digits that such floats could have given.
pub fn explain_most(specimens: [Specimen]) -> Bool {
  sites = padding.one_per_site(specimens)
  2 * sites.count(specimen => explain(specimen)) > sites.size
}

// Whether the record has digits after the safe places, and such floats could have put them there.
pub fn may_have_blurred(specimen: Specimen) -> Bool {
  Length.of_record(specimen).without_zeros > safe_places and explain(specimen)
}

fn explain(specimen: Specimen) -> Bool {
  is_printed_float(specimen.latitude) and is_printed_float(specimen.longitude)
}

// What was stored may be a whole minute, cut to any length, or any number of four places. Those
// others are tried too, so that a grid such as hundredths can't pass for minutes with a few misses.
fn is_printed_float(typed: Numeral) -> Bool {
  numeral = padding.without_noise(typed)
  degrees = numeral.to_float().abs()
  scale = 10.0.powi(padding.last_nonzero_place(numeral))
  minutes = (degrees * 60.0).round()
  for places in safe_places..=padding.max_places {
    cut = 10.0.powi(places)
    units = if places == safe_places { degrees * cut } else { minutes * cut / 60.0 }
    for stored in [units.round() / cut, units.floor() / cut] {
      // Printing rounds by up to half a unit, and rounding noise away adds a little to that.
      if (F64(F32(stored)) - degrees).abs() * scale < 0.6 { return true }
    }
  }

  false
}
