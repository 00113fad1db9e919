// Finds the uncertainty that most of a collection's sites need.
import ./numeral { Numeral }
import ./sieve { Placement }
import ./survey { Finding }

// What the records of one site share. A point is a fraction in lowest terms, so that it's the same
// on every grid. A record that's on no grid has only its meaningful digits to go by.
pub type Site =
  | point(latitude: Int, longitude: Int, per_degree: Int)
  | digits(latitude: Numeral, longitude: Numeral)

pub fn Site.of(finding: Finding) -> Site {
  if finding.placement is some(Placement { grid, point }) {
    common = grid.per_degree.gcd(point.latitude).gcd(point.longitude)
    return :point(point.latitude / common, point.longitude / common, grid.per_degree / common)
  }

  places = finding.meaningful_places
  :digits(finding.specimen.latitude.shortened(places), finding.specimen.longitude.shortened(places))
}

// What one record's grid and digits call for.
pub data Need { site: Site, meters: Int }

// A repeated site counts once, by the smallest of its records' figures.
pub fn by_site(needs: [Need]) -> Map<Site, Int> {
  claim every need in needs {
    result.get(need.site) is some(meters) and meters <= need.meters
  }

  claim every site, meters in result { needs.has(Need { site, meters }) }

  var smallest = Map<Site, Int>()
  for need in needs {
    smallest[need.site] = min(smallest.get(need.site) else need.meters, need.meters)
  }

  smallest
}

// Returns the largest figure that more than half of these reach or pass.
pub fn reached_by_most(figures: [Int]) -> Int {
  require not figures.is_empty()

  claim 2 * figures.count(meters => meters >= result) > figures.size
  claim 2 * figures.count(meters => meters > result) <= figures.size

  figures.sorted()[(figures.size - 1) / 2]
}
