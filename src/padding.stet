// Decides how many of a record's decimal places mean anything. Software adds two kinds that don't:
// zeros to fill a column, as in 12.333300, and floating-point noise, as in 12.333333333333334.
import big
import ./numeral { Numeral, zeros_divide }
import ./specimen { Specimen }

// A 64-bit float holds about 15 digits, and a longitude's whole degrees take three of them.
pub const max_places = 12

// Shorter values say nothing about padding, since the zeros of 12.250000 are evidence for a grid.
const min_places = 3

// A coordinate with noise may have been shorter, but at one place it would match nearly any grid.
const min_places_under_noise = 2

// A record that's this long, and then has this many zeros, is padded whatever its neighbors have.
const min_places_alone = 4
const min_zeros_alone = 2

// How many of a record's places mean anything. Either coordinate may have had fewer, and been
// padded to the other's length, so each has the fewest that it may have had.
pub data Places { meaningful: Size, latitude: Size, longitude: Size }

pub fn Places.even(places: Size) -> Places {
  Places { meaningful: places, latitude: places, longitude: places }
}

// What's after `places` is only padding or noise. The numbers are written out here, so that a
// change to the constants above can't loosen the rule unnoticed.
spec fn may_stop_at(numeral: Numeral, places: Int) -> Bool {
  numeral.places <= places
    or places == 12
    or (places >= 3 and has_zeros_after(numeral.shortened(12), places))
}

// One coordinate may have been shorter still, if it has noise.
spec fn may_have_had(numeral: Numeral, places: Int) -> Bool {
  may_stop_at(numeral, places)
    or (numeral.places > 12 and places == 2 and has_zeros_after(numeral.shortened(12), 2))
}

spec fn has_zeros_after(numeral: Numeral, places: Int) -> Bool {
  numeral.units.magnitude.value() % big.power(10, numeral.places - places) == 0
}

pub spec fn may_set_aside(specimen: Specimen, places: Places) -> Bool {
  places.meaningful <= min(max(specimen.latitude.places, specimen.longitude.places), 12)
    and max(places.latitude, places.longitude) <= places.meaningful
    and may_stop_at(specimen.latitude, places.meaningful)
    and may_stop_at(specimen.longitude, places.meaningful)
    and may_have_had(specimen.latitude, places.latitude)
    and may_have_had(specimen.longitude, places.longitude)
}

// Noise may hide padding, as in 12.333299999999999, so it's rounded away first.
pub fn without_noise(numeral: Numeral) -> Numeral { numeral.shortened(max_places) }

fn has_noise(numeral: Numeral) -> Bool { numeral.places > max_places }

// How far a record's zeros may count toward a grid, if none passes without them. Noise in just one
// coordinate rounds to zeros that no column was filled with.
pub fn filled_places(specimen: Specimen, places: Places) -> Size {
  if has_noise(specimen.latitude) == has_noise(specimen.longitude) { return max_places }
  max(places.meaningful, min(specimen.latitude.places, specimen.longitude.places))
}

// Returns the places of each of a collection's records.
pub fn places_of(specimens: [Specimen]) -> List<Places> {
  claim result.size == specimens.size
  claim every at, specimen in specimens { may_set_aside(specimen, result[at]) }

  usual = usual_length_if_padded(specimens)
  specimens.map(specimen => Places.of(specimen, usual))
}

fn Places.of(specimen: Specimen, usual_if_padded: Size?) -> Places {
  claim if (usual_if_padded else 3) >= 3 { may_set_aside(specimen, result) }

  meaningful = places_to_keep(specimen, usual_if_padded)
  is_padded = usual_if_padded is not none or meaningful < places_before_noise(specimen)
  Places {
    meaningful,
    latitude: min(meaningful, own_length(specimen.latitude, specimen, is_padded)),
    longitude: min(meaningful, own_length(specimen.longitude, specimen, is_padded)),
  }
}

// The fewest places that one of the record's coordinates may have had.
fn own_length(numeral: Numeral, specimen: Specimen, is_padded: Bool) -> Size {
  if has_noise(numeral) and unpadded_places(specimen) >= min_places {
    return max(length_before_noise(numeral), min_places_under_noise)
  }

  if not is_padded { return numeral.places }
  max(last_nonzero_place(without_noise(numeral)), min_places)
}

// One column may hold numbers of several lengths, so a long record's padding begins where its own
// digits end. A short one is taken to have had the usual length.
fn places_to_keep(specimen: Specimen, usual_if_padded: Size?) -> Size {
  claim if (usual_if_padded else 3) >= 3 { may_set_aside(specimen, Places.even(result)) }

  typed = typed_places(specimen)
  unpadded = unpadded_places(specimen)
  shorter = min(min(specimen.latitude.places, specimen.longitude.places), max_places)
  if unpadded >= min_places_alone and shorter - unpadded >= min_zeros_alone { return unpadded }

  usual = usual_if_padded else return places_before_noise(specimen)
  min(typed, if unpadded >= min_places { unpadded } else { usual })
}

// If most of the long sites end in zeros, this is the middle one's length without them.
fn usual_length_if_padded(specimens: [Specimen]) -> Size? {
  claim if result is some(places) { places >= 3 }

  long = one_per_site(specimens).filter(specimen => unpadded_places(specimen) >= min_places)
  padded = long.count(specimen => unpadded_places(specimen) < typed_places(specimen))
  if 2 * padded <= long.size { return none }
  long.map(specimen => unpadded_places(specimen)).sorted()[long.size / 2]
}

pub fn one_per_site(specimens: [Specimen]) -> List<Specimen> {
  Map.of(specimens, it => ((without_noise(it.latitude), without_noise(it.longitude)), it)).values()
}

// The longer coordinate speaks for both, since the other may have lost its trailing zeros.
fn typed_places(specimen: Specimen) -> Size {
  min(max(specimen.latitude.places, specimen.longitude.places), max_places)
}

// The same, without the zeros that noise rounds to. A short record keeps those, like any others.
fn places_before_noise(specimen: Specimen) -> Size {
  if unpadded_places(specimen) < min_places { return typed_places(specimen) }
  max(length_before_noise(specimen.latitude), length_before_noise(specimen.longitude))
}

fn length_before_noise(numeral: Numeral) -> Size {
  if has_noise(numeral) { last_nonzero_place(without_noise(numeral)) } else { numeral.places }
}

pub fn unpadded_places(specimen: Specimen) -> Size {
  latitude = last_nonzero_place(without_noise(specimen.latitude))
  longitude = last_nonzero_place(without_noise(specimen.longitude))
  max(latitude, longitude)
}

pub fn last_nonzero_place(numeral: Numeral) -> Size {
  claim every places in result..numeral.places { has_zeros_after(numeral, places) }

  text = numeral.text()
  fraction = text.cut('.').1 else return 0
  proof zeros_divide(text, numeral.reading())
  last = fraction.bytes.find_last_where(digit => digit != '0') else return 0
  last + 1
}
