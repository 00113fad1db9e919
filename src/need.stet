// Works out the uncertainty that each record needs, and that most of a collection's sites do.
import big
import ./cell
import ./grid { Grid, Line }
import ./numeral { Numeral, is_at_least }
import ./sieve { Placement }
import ./specimen { Specimen }
import ./survey { Finding }

// Every grid's lines are among these.
const lines_per_degree = 18_000

// What the records of one site share. A point is counted in `lines_per_degree`, so that it's the
// same on every grid. A record that's on no grid goes by the value of its meaningful digits, which
// is counted in units of the twelfth place, so that it's the same however many zeros were typed.
pub type Site = point(latitude: Int, longitude: Int) | value(latitude: Int, longitude: Int)

// What one record's grid and digits call for.
pub data Need { site: Site, meters: Int }

// The claims judge the code by these spec functions, so neither may be written in terms of the
// other.
spec fn is_site_of(site: Site, finding: Finding) -> Bool {
  opaque
  match finding.placement {
    some(Placement { grid, point }) => site is :point(latitude, longitude)
      and latitude * grid.per_degree == point.latitude * lines_per_degree
      and longitude * grid.per_degree == point.longitude * lines_per_degree
    none => site is :value(latitude, longitude)
      and is_value_of(latitude, latitude_of(finding))
      and is_value_of(longitude, longitude_of(finding))
  }
}

spec fn latitude_of(finding: Finding) -> Numeral {
  finding.specimen.latitude.shortened(finding.places.meaningful)
}

spec fn longitude_of(finding: Finding) -> Numeral {
  finding.specimen.longitude.shortened(finding.places.meaningful)
}

spec fn is_value_of(units: Int, digits: Numeral) -> Bool {
  units * big.power(10, digits.places) == digits.units.value() * 1_000_000_000_000
}

// The figure is the diagonal of the record's cell, with the way to its point added to each side.
spec fn is_figure_for(meters: Int, finding: Finding) -> Bool {
  opaque
  drift = match finding.placement {
    some(Placement { grid, point }) => max(
      way_to(point.latitude, grid, finding.specimen.latitude),
      way_to(point.longitude, grid, finding.specimen.longitude),
    )
    none => 0.0
  }

  span = 1.0 / F64(cells_per_degree(finding)) + drift
  meters == cell.diagonal(span, finding.specimen.latitude.to_float())
}

spec fn way_to(line: Line, grid: Grid, typed: Numeral) -> F64 {
  (F64(line) / F64(grid.per_degree) - typed.to_float()).abs()
}

pub spec fn cells_per_degree(finding: Finding) -> Int {
  digits = Int(10).power(finding.places.meaningful)
  if finding.placement is some(Placement { grid, .. }) and grid.per_degree < digits {
    grid.per_degree
  } else {
    digits
  }
}

pub fn Need.of(finding: Finding) -> Need {
  claim is_site_of(result.site, finding) and is_figure_for(result.meters, finding)
  claim cell.covers_height(result.meters, cells_per_degree(finding))

  Need { site: Site.of(finding), meters: own_uncertainty(finding) }
}

// **One site, however it's typed.** Two records on no grid share a site just if their values are
// equal.
pub proof fn equal_values_are_one_site(a_site: Site, a: Finding, b_site: Site, b: Finding) {
  require a.placement is none, b.placement is none
  require is_site_of(a_site, a), is_site_of(b_site, b)

  claim (a_site == b_site)
    == (is_equal(latitude_of(a), latitude_of(b)) and is_equal(longitude_of(a), longitude_of(b)))

  // The argument is the same for each axis.
  if a_site is :value(a_north, a_east) and b_site is :value(b_north, b_east) {
    values_agree(a_north, latitude_of(a), b_north, latitude_of(b))
    values_agree(a_east, longitude_of(a), b_east, longitude_of(b))
  }
}

spec fn is_equal(a: Numeral, b: Numeral) -> Bool { is_at_least(a, b) and is_at_least(b, a) }

proof fn values_agree(a_units: Int, a: Numeral, b_units: Int, b: Numeral) {
  require is_value_of(a_units, a), is_value_of(b_units, b)

  claim (a_units == b_units) == is_equal(a, b)
}

fn Site.of(finding: Finding) -> Site {
  claim is_site_of(result, finding)

  if finding.placement is some(Placement { grid, point }) {
    step = lines_per_degree / grid.per_degree
    return :point(point.latitude * step, point.longitude * step)
  }

  places = finding.places.meaningful
  :value(value_of(finding.specimen.latitude, places), value_of(finding.specimen.longitude, places))
}

fn value_of(typed: Numeral, meaningful_places: Size) -> Int {
  require meaningful_places <= 12

  claim is_value_of(result, typed.shortened(meaningful_places))

  digits = typed.shortened(meaningful_places)
  proof big.exponents_add(10, 12 - digits.places, digits.places)
  units = digits.units.mul(big.Integer.from_int(10).pow(12 - digits.places))
  units.to_int() else panic("a coordinate is on the globe")
}

// Returns each site that's on no grid, with the precision of its longest form.
pub fn ungridded_sites(findings: [Finding]) -> Map<Site, Int> {
  claim every it in findings {
    if it.placement is none {
      result.get(Site.of(it)) is some(most) and most >= cells_per_degree(it)
    }
  }

  claim every site, most in result {
    any it in findings {
      it.placement is none and Site.of(it) == site and cells_per_degree(it) == most
    }
  }

  var longest = Map<Site, Int>()
  for finding in findings {
    if finding.placement is none {
      site = Site.of(finding)
      longest[site] = max(longest.get(site) else 1, per_degree(finding))
    }
  }

  longest
}

// A record is only as precise as the coarser of its grid and its digits.
pub fn per_degree(finding: Finding) -> Int {
  claim result == cells_per_degree(finding) and 1 <= result <= 1_000_000_000_000

  digits = Int(10).pow(finding.places.meaningful)
  if finding.grid() is some(grid) { min(grid.per_degree, digits) } else { digits }
}

// This is measured from the typed coordinate, so it includes the way from there to its point.
fn own_uncertainty(finding: Finding) -> Int {
  claim is_figure_for(result, finding) and cell.covers_height(result, cells_per_degree(finding))

  drift = finding.placement.map(placement => drift_of(finding.specimen, placement))
  span = 1.0 / F64(per_degree(finding)) + (drift else 0.0)
  meters = cell.diagonal(span, finding.specimen.latitude.to_float())
  proof cell.wider_covers(meters, span, per_degree(finding), drift else 0.0)
  meters
}

// How far the record is from its point, in degrees, on the axis where that's farther.
fn drift_of(specimen: Specimen, placement: Placement) -> F64 {
  Placement { grid, point } = placement
  north = F64(point.latitude) / F64(grid.per_degree) - specimen.latitude.to_float()
  east = F64(point.longitude) / F64(grid.per_degree) - specimen.longitude.to_float()
  max(north.abs(), east.abs())
}

// Each site that these records have, once.
pub spec fn sites(needs: [Need]) -> [Site] {
  last = needs.last() else return []
  before = sites(needs[..needs.size - 1])
  if before.has(last.site) { before } else { before + [last.site] }
}

// How many sites need more than this for every one of their records.
pub spec fn sites_above(needs: [Need], meters: Int) -> Int {
  sites(needs).count(site => every need in needs { need.site != site or need.meters > meters })
}

// Returns the largest figure that more than half of the sites need.
pub fn for_most_sites(needs: [Need]) -> Int {
  require not needs.is_empty()

  claim 2 * sites_above(needs, result) <= sites(needs).size
  claim 2 * sites_above(needs, result - 1) > sites(needs).size

  smallest = by_site(needs)
  most = reached_by_most(smallest.values())

  // The claims count the sites above two figures, and the Map gives the same count for each.
  proof counts_agree(needs, smallest, most)
  proof counts_agree(needs, smallest, most - 1)
  most
}

spec fn are_smallest(smallest: Map<Site, Int>, needs: [Need]) -> Bool {
  (every need in needs {
    smallest.get(need.site) is some(meters) and meters <= need.meters
  }) and every site, meters in smallest { needs.has(Need { site, meters }) }
}

// A repeated site counts once, by the smallest of its records' figures.
fn by_site(needs: [Need]) -> Map<Site, Int> {
  claim result.keys() == sites(needs) and are_smallest(result, needs)

  var smallest = Map<Site, Int>()
  for need in needs {
    smallest[need.site] = min(smallest.get(need.site) else need.meters, need.meters)
  }

  smallest
}

// Returns the largest figure that more than half of these reach or pass.
fn reached_by_most(figures: [Int]) -> Int {
  require not figures.is_empty()

  claim 2 * figures.count(meters => meters >= result) > figures.size
  claim 2 * figures.count(meters => meters > result) <= figures.size

  figures.sorted()[(figures.size - 1) / 2]
}

proof fn counts_agree(needs: [Need], smallest: Map<Site, Int>, meters: Int) {
  require smallest.keys() == sites(needs), are_smallest(smallest, needs)

  claim smallest.values().count(it => it > meters) == sites_above(needs, meters)
}
