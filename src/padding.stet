// Decides how many of a record's decimal places mean anything. Software adds two kinds that don't:
// zeros to fill a column, as in 12.333300, and floating-point noise, as in 12.333333333333334.
//
// It measures each coordinate as a Length, and gives each record three forms. search/forms.py
// chooses among them, by the same names.
//
//     padded       12.333300 45.117000   without noise, but with all the zeros that were typed
//     meaningful   12.3333   45.1170     without padding, at the longer coordinate's length
//     own          12.3333   45.117      with each coordinate as short as it may have been
import big
import ./numeral { Numeral, zeros_divide }
import ./specimen { Specimen }

// A 64-bit float holds about 15 digits, and a longitude's whole degrees take three of them.
pub const max_places = 12

// Shorter values say nothing about padding, since the zeros of 12.250000 are evidence for a grid.
const min_places = 3

// A coordinate with noise may have been shorter, but at one place it would match nearly any grid.
const min_places_under_noise = 2

// A record that's this long, and then has this many zeros, is padded whatever its neighbors have.
const min_places_alone = 4
const min_zeros_alone = 2

// How many places a record has in its meaningful form, and each coordinate in its own form.
pub data Places { meaningful: Size, latitude: Size, longitude: Size }

pub fn Places.even(places: Size) -> Places {
  Places { meaningful: places, latitude: places, longitude: places }
}

// What's after `places` is only padding or noise. The numbers are written out here, so that a
// change to the constants above can't loosen the rule unnoticed.
spec fn may_stop_at(numeral: Numeral, places: Int) -> Bool {
  numeral.places <= places
    or places == 12
    or (places >= 3 and has_zeros_after(numeral.shortened(12), places))
}

// One coordinate may have been shorter still, if it has noise.
spec fn may_have_had(numeral: Numeral, places: Int) -> Bool {
  may_stop_at(numeral, places)
    or (numeral.places > 12 and places == 2 and has_zeros_after(numeral.shortened(12), 2))
}

spec fn has_zeros_after(numeral: Numeral, places: Int) -> Bool {
  numeral.units.magnitude.value() % big.power(10, numeral.places - places) == 0
}

pub spec fn may_set_aside(specimen: Specimen, places: Places) -> Bool {
  places.meaningful <= min(max(specimen.latitude.places, specimen.longitude.places), 12)
    and max(places.latitude, places.longitude) <= places.meaningful
    and may_stop_at(specimen.latitude, places.meaningful)
    and may_stop_at(specimen.longitude, places.meaningful)
    and may_have_had(specimen.latitude, places.latitude)
    and may_have_had(specimen.longitude, places.longitude)
}

// How many places a coordinate has, once any noise is rounded away. 12.333300 has six with its
// zeros, and four without them.
pub data Length { with_zeros: Size, without_zeros: Size, has_noise: Bool }

fn Length.of(numeral: Numeral) -> Length {
  Length {
    with_zeros: min(numeral.places, max_places),
    without_zeros: last_nonzero_place(without_noise(numeral)),
    has_noise: has_noise(numeral),
  }
}

pub fn Length.of_record(specimen: Specimen) -> Length {
  longer(Length.of(specimen.latitude), Length.of(specimen.longitude))
}

// The longer coordinate speaks for both, since the other may have lost its trailing zeros.
fn longer(a: Length, b: Length) -> Length {
  Length {
    with_zeros: max(a.with_zeros, b.with_zeros),
    without_zeros: max(a.without_zeros, b.without_zeros),
    has_noise: a.has_noise or b.has_noise,
  }
}

fn Length.is_long(self) -> Bool { @without_zeros >= min_places }

// Returns the places of each of a collection's records.
pub fn places_of(specimens: [Specimen]) -> List<Places> {
  claim result.size == specimens.size
  claim every at, specimen in specimens { may_set_aside(specimen, result[at]) }

  usual = usual_padding_start(specimens)
  specimens.map(specimen => Places.of(specimen, usual))
}

// If most of the long sites end in zeros, this is where the middle one's digits end.
fn usual_padding_start(specimens: [Specimen]) -> Size? {
  claim if result is some(places) { places >= 3 }

  long = one_per_site(specimens).map(it => Length.of_record(it)).filter(it => it.is_long())
  padded = long.count(it => it.without_zeros < it.with_zeros)
  if 2 * padded <= long.size { return none }
  long.map(it => it.without_zeros).sorted()[long.size / 2]
}

fn Places.of(specimen: Specimen, usual_start: Size?) -> Places {
  claim if (usual_start else 3) >= 3 { may_set_aside(specimen, result) }

  (latitude, longitude) = (Length.of(specimen.latitude), Length.of(specimen.longitude))
  record = longer(latitude, longitude)
  start = padding_start(latitude, longitude, usual_start)
  meaningful = start else max(noise_start(latitude, record), noise_start(longitude, record))
  Places {
    meaningful,
    latitude: min(meaningful, own_places(latitude, record, is_padded: start is not none)),
    longitude: min(meaningful, own_places(longitude, record, is_padded: start is not none)),
  }
}

// How many places come before a record's padding, if it counts as padded. One column may hold
// numbers of several lengths, so only a short record goes by its collection's usual start.
fn padding_start(latitude: Length, longitude: Length, usual_start: Size?) -> Size? {
  record = longer(latitude, longitude)
  zeros = min(latitude.with_zeros, longitude.with_zeros) - record.without_zeros
  if record.without_zeros >= min_places_alone and zeros >= min_zeros_alone {
    return record.without_zeros
  }

  usual = try usual_start
  min(record.with_zeros, if record.is_long() { record.without_zeros } else { usual })
}

// How many places come before a coordinate's noise, which is all of them if it has none.
fn noise_start(coordinate: Length, record: Length) -> Size {
  if are_zeros_noise(coordinate, record) { coordinate.without_zeros } else { coordinate.with_zeros }
}

// The zeros that noise rounds to are noise too. A short record keeps them, like any other zeros.
fn are_zeros_noise(coordinate: Length, record: Length) -> Bool {
  coordinate.has_noise and record.is_long()
}

// The fewest places that a coordinate may have had.
fn own_places(coordinate: Length, record: Length, is_padded: Bool) -> Size {
  if are_zeros_noise(coordinate, record) {
    return max(coordinate.without_zeros, min_places_under_noise)
  }

  if is_padded { max(coordinate.without_zeros, min_places) } else { coordinate.with_zeros }
}

// Noise in just one coordinate rounds to zeros that no column was filled with, so those are cut.
pub fn padded_form(specimen: Specimen, places: Places) -> (Numeral, Numeral) {
  Specimen { latitude, longitude, .. } = specimen
  kept = if has_noise(latitude) == has_noise(longitude) {
    max_places
  } else {
    max(places.meaningful, min(latitude.places, longitude.places))
  }

  (latitude.shortened(kept), longitude.shortened(kept))
}

pub fn one_per_site(specimens: [Specimen]) -> List<Specimen> {
  Map.of(specimens, it => ((without_noise(it.latitude), without_noise(it.longitude)), it)).values()
}

// Noise may hide padding, as in 12.333299999999999, so it's rounded away first.
pub fn without_noise(numeral: Numeral) -> Numeral { numeral.shortened(max_places) }

fn has_noise(numeral: Numeral) -> Bool { numeral.places > max_places }

pub fn last_nonzero_place(numeral: Numeral) -> Size {
  claim every places in result..numeral.places { has_zeros_after(numeral, places) }

  text = numeral.text()
  fraction = text.cut('.').1 else return 0
  proof zeros_divide(text, numeral.reading())
  last = fraction.bytes.find_last_where(digit => digit != '0') else return 0
  last + 1
}
