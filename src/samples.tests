// Makes collections for the other tests.
import random
import ./coordinate { Axis }
import ./grid { Grid }
import ./numeral { Numeral }
import ./specimen { Specimen }

// Reads "LATITUDE LONGITUDE", with a stated uncertainty after them or not.
pub fn specimen(site: Str) -> Specimen {
  words = site.words().list()
  Specimen {
    row_index: 0,
    name: site,
    latitude: Axis.latitude.read(words[0]) else panic("not a latitude"),
    longitude: Axis.longitude.read(words[1]) else panic("not a longitude"),
    stated: words.get(2).map(meters => Numeral.read(meters) else panic("not a number")),
  }
}

pub fn specimens(sites: [Text]) -> List<Specimen> { sites.map(site => specimen(site)) }

// The places that a coordinate was cut to, where that's enough to tell padding from its own digits.
pub type Cut = Int where 3 <= it <= 8

pub type Conversion = rounded | truncated

// Random sites on a grid, in decimal degrees.
pub fn gridded(
  edit rng: random.Rng,
  count: Int,
  per_degree: Int,
  places: Int,
  conversion: Conversion = :rounded,
) -> List<Text> {
  var sites = List<Text>()
  for _ in 0..count {
    latitude = rng.between(-80 * per_degree, 80 * per_degree)
    longitude = rng.between(-170 * per_degree, 170 * per_degree)
    both = [latitude, longitude].map(line => decimal(line, per_degree, places, conversion))
    sites.push(both.join(" "))
  }

  sites
}

// Random sites whose every digit was measured.
pub fn measured(edit rng: random.Rng, count: Int, places: Int) -> List<Text> {
  gridded(edit rng, count, Int(10).pow(places), places)
}

// Random sites on a grid, or measured ones if there's none.
pub fn drawn(edit rng: random.Rng, count: Int, grid: Grid?, places: Int) -> List<Text> {
  on = grid else return measured(edit rng, count, places)
  gridded(edit rng, count, on.per_degree, places)
}

// The same, with latitudes and longitudes that were cut to different lengths.
pub fn uneven(edit rng: random.Rng, count: Int, grid: Grid?, places: [Int; 2]) -> List<Text> {
  north = drawn(edit rng, count, grid, places[0])
  east = drawn(edit rng, count, grid, places[1])
  List.filled_by(
    count,
    at => "{north[at].cut(' ').0} {east[at].cut(' ').1 else panic("it has two")}",
  )
}

// Separate sites on a grid, in a square that begins at 42°N 72°W and is `side` lines across.
pub fn regional(
  edit rng: random.Rng,
  count: Size,
  per_degree: Int,
  places: Int,
  side: Int,
) -> List<Text> {
  require count <= side * side

  var sites = Set<Text>()
  while sites.size < count {
    lines = [42 * per_degree + rng.below(side), -72 * per_degree - rng.below(side)]
    sites.add(lines.map(line => decimal(line, per_degree, places, :rounded)).join(" "))
  }

  sites.keys()
}

// The same sites, with two more zeros on each coordinate.
pub fn padded(sites: [Text]) -> List<Text> { sites.map(site => "{site.replace(" ", "00 ")}00") }

// The same sites, with zeros that fill each coordinate to this many places.
pub fn zero_filled(sites: [Text], places: Int) -> List<Text> {
  sites.map(site => {
    site.words().map(it => "{it}".pad_end(it.find_or_end('.') + 1 + places, '0')).join(" ")
  })
}

// What arithmetic may do to a coordinate, after its twelfth place.
pub table Noise | error: F64? {
  clean         | none
  above         | 1e-13
  below         | -1e-13
}

pub fn with_noise(site: Str, noises: [Noise; 2]) -> Text {
  numbers = site.words().list()
  List
    .filled_by(2, at => {
      error = noises[at].error else return "{numbers[at]}"
      ((numbers[at].to_float() else panic("it's a number")) + error).to_fixed(14)
    })
    .join(" ")
}

// The same sites, after they were stored as double-precision floats and printed to 15 places.
pub fn through_doubles(sites: [Text]) -> List<Text> {
  sites.map(site => {
    site.words().map(it => (it.to_float() else panic("it's a number")).to_fixed(15)).join(" ")
  })
}

// How a database may print a single-precision float.
pub type Printing = fixed(FloatPlaces) | shortest | shortest_double
pub type FloatPlaces = Int where 6 <= it <= 20

// The same sites, after they were stored as single-precision floats.
pub fn through_floats(sites: [Text], printing: Printing) -> List<Text> {
  sites.map(site => site.words().map(number => through_float(number, printing)).join(" "))
}

fn through_float(number: Str, printing: Printing) -> Text {
  stored = number.to_f32() else panic("it's a number")
  match printing {
    :fixed(places) => F64(stored).to_fixed(places)
    :shortest => stored.without_exponent()
    :shortest_double => F64(stored).without_exponent()
  }
}

// The same sites without their trailing zeros, as a spreadsheet leaves them.
pub fn stripped(sites: [Text]) -> List<Text> {
  sites.map(site => site.words().map(number => without_zeros(number)).join(" "))
}

fn without_zeros(number: Str) -> Text {
  var text = "{number}"
  while text.has('.') and text.bytes.last() is some('0' | '.') { _ = text.pop() }
  text
}

fn decimal(line: Int, per_degree: Int, places: Int, conversion: Conversion) -> Text {
  scale = Int(10).pow(places)
  rounding: Round = if conversion is :rounded { :half_up } else { :down }
  units = line.abs().mul_div(scale, per_degree, rounding) else panic("too many places")
  fraction = if places == 0 { "" } else { ".{(units % scale).zero_pad(places)}" }
  "{if line < 0 { "-" } else { "" }}{units / scale}{fraction}"
}
