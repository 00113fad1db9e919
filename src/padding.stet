// Decides how many of a record's decimal places mean anything. Software adds two kinds that don't:
// zeros to fill a column, as in 12.333300, and floating-point noise, as in 12.333333333333334.
import big
import ./numeral { Numeral, zeros_divide }
import ./specimen { Specimen }

// A 64-bit float holds about 15 digits, and a longitude's whole degrees take three of them.
pub const max_places = 12

// Shorter values say nothing about padding, since the zeros of 12.250000 are evidence for a grid.
const min_places = 3

// A record that's this long, and then has this many zeros, is padded whatever its neighbors have.
const min_places_alone = 4
const min_zeros_alone = 2

// How many of a record's places mean anything. Either coordinate may have had fewer, and been
// padded to the other's length, so each has the fewest that it may have had.
pub data Places { meaningful: Size, latitude: Size, longitude: Size }

pub fn Places.even(places: Size) -> Places {
  Places { meaningful: places, latitude: places, longitude: places }
}

// What's after `places` is only padding or noise. The numbers are written out here, so that a
// change to the constants above can't loosen the rule unnoticed.
spec fn may_stop_at(numeral: Numeral, places: Int) -> Bool {
  numeral.places <= places
    or places == 12
    or (places >= 3 and has_zeros_after(numeral.shortened(12), places))
}

spec fn has_zeros_after(numeral: Numeral, places: Int) -> Bool {
  numeral.units.magnitude.value() % big.power(10, numeral.places - places) == 0
}

pub spec fn may_set_aside(specimen: Specimen, places: Places) -> Bool {
  places.meaningful <= min(max(specimen.latitude.places, specimen.longitude.places), 12)
    and max(places.latitude, places.longitude) <= places.meaningful
    and may_stop_at(specimen.latitude, places.meaningful)
    and may_stop_at(specimen.longitude, places.meaningful)
    and may_stop_at(specimen.latitude, places.latitude)
    and may_stop_at(specimen.longitude, places.longitude)
}

// Noise may hide padding, as in 12.333299999999999, so it's rounded away first.
pub fn without_noise(numeral: Numeral) -> Numeral { numeral.shortened(max_places) }

// Returns the places of each of a collection's records.
pub fn places_of(specimens: [Specimen]) -> List<Places> {
  claim result.size == specimens.size
  claim every at, specimen in specimens { may_set_aside(specimen, result[at]) }

  usual = usual_length_if_padded(specimens)
  specimens.map(specimen => Places.of(specimen, usual))
}

fn Places.of(specimen: Specimen, usual_if_padded: Size?) -> Places {
  claim if (usual_if_padded else 3) >= 3 { may_set_aside(specimen, result) }

  meaningful = places_to_keep(specimen, usual_if_padded)
  is_padded = usual_if_padded is not none or meaningful < typed_places(specimen)
  Places {
    meaningful,
    latitude: min(meaningful, own_length(specimen.latitude, is_padded)),
    longitude: min(meaningful, own_length(specimen.longitude, is_padded)),
  }
}

// The fewest places that this coordinate may have had.
fn own_length(numeral: Numeral, is_padded: Bool) -> Size {
  if is_padded {
    max(last_nonzero_place(without_noise(numeral)), min_places)
  } else {
    numeral.places
  }
}

// One column may hold numbers of several lengths, so a long record's padding begins where its own
// digits end. A short one is taken to have had the usual length.
fn places_to_keep(specimen: Specimen, usual_if_padded: Size?) -> Size {
  claim if (usual_if_padded else 3) >= 3 { may_set_aside(specimen, Places.even(result)) }

  typed = typed_places(specimen)
  unpadded = unpadded_places(specimen)
  shorter = min(min(specimen.latitude.places, specimen.longitude.places), max_places)
  if unpadded >= min_places_alone and shorter - unpadded >= min_zeros_alone { return unpadded }

  usual = usual_if_padded else return typed
  min(typed, if unpadded >= min_places { unpadded } else { usual })
}

// If most of the long sites end in zeros, this is the middle one's length without them.
fn usual_length_if_padded(specimens: [Specimen]) -> Size? {
  claim if result is some(places) { places >= 3 }

  long = one_per_site(specimens).filter(specimen => unpadded_places(specimen) >= min_places)
  padded = long.count(specimen => unpadded_places(specimen) < typed_places(specimen))
  if 2 * padded <= long.size { return none }
  long.map(specimen => unpadded_places(specimen)).sorted()[long.size / 2]
}

pub fn one_per_site(specimens: [Specimen]) -> List<Specimen> {
  Map.of(specimens, it => ((without_noise(it.latitude), without_noise(it.longitude)), it)).values()
}

// The longer coordinate speaks for both, since the other may have lost its trailing zeros.
fn typed_places(specimen: Specimen) -> Size {
  min(max(specimen.latitude.places, specimen.longitude.places), max_places)
}

pub fn unpadded_places(specimen: Specimen) -> Size {
  latitude = last_nonzero_place(without_noise(specimen.latitude))
  longitude = last_nonzero_place(without_noise(specimen.longitude))
  max(latitude, longitude)
}

pub fn last_nonzero_place(numeral: Numeral) -> Size {
  claim every places in result..numeral.places { has_zeros_after(numeral, places) }

  text = numeral.text()
  fraction = text.cut('.').1 else return 0
  proof zeros_divide(text, numeral.reading())
  last = fraction.bytes.find_last_where(digit => digit != '0') else return 0
  last + 1
}
