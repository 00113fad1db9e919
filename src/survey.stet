// What was found about one collection. Nothing can be proved about the Python that searches for
// grids, so its answer is checked here, and the claims say that no Survey can skip the check.
import ./grid { Grid }
import ./numeral { Numeral }
import ./original { Original, converts_to }
import ./padding
import ./sieve { Placement, Point, Proposal, Sieve, Site, Spacing, Verdict }
import ./specimen { Specimen }

const min_odds_exponent = 3

pub data Originals { latitude: Original, longitude: Original }

pub type Finding {
  pub readonly specimen: Specimen,
  pub readonly meaningful_places: Size,
  pub readonly placement: Placement?,
  pub readonly originals: Originals?,  // There are none if padding or noise changed the digits.
}
  // Nothing is set aside but zeros after the third place, and places after the twelfth.
  claim padding.may_set_aside(@specimen, @meaningful_places)
  // A record's point gives back its meaningful digits.
  claim if @placement is some(Placement { grid, point }) {
    converts_to(grid, point.latitude, @specimen.latitude.shortened(@meaningful_places))
      and converts_to(grid, point.longitude, @specimen.longitude.shortened(@meaningful_places))
  }
  // A record's originals are for all of its own digits.
  claim if @originals is some(pair) {
    pair.latitude.typed == @specimen.latitude and pair.longitude.typed == @specimen.longitude
  }
  // It has originals just if its point gives back all of those digits, and they are that point.
  claim (@originals is not none)
    == (@placement is some(Placement { grid, point })
      and converts_to(grid, point.latitude, @specimen.latitude)
      and converts_to(grid, point.longitude, @specimen.longitude))
  claim if @originals is some(pair) and @placement is some(Placement { grid, point }) {
    (pair.latitude.grid, pair.latitude.line) == (grid, point.latitude)
      and (pair.longitude.grid, pair.longitude.line) == (grid, point.longitude)
  }

pub fn Finding.grid(self) -> Grid? { @placement?.grid }

// Both records match the grid, and they differ both in their digits and in their points on it.
pub spec fn are_separate_matches(a: Finding, b: Finding, grid: Grid) -> Bool {
  a.placement is some(first)
    and b.placement is some(second)
    and first.grid == grid
    and second.grid == grid
    and first.point != second.point
    and (a.specimen.latitude != b.specimen.latitude or a.specimen.longitude != b.specimen.longitude)
}

pub type Survey { pub readonly verdict: Verdict?, pub readonly findings: List<Finding> }
  // **Never one record alone.** A collection has a grid only if two separate sites match it.
  claim if @verdict is some(verdict) {
    any a in @findings {
      any b in @findings { are_separate_matches(a, b, verdict.grid) }
    }
  }
  // The odds that Python gives for it are at least 1,000 to 1.
  claim if @verdict is some(verdict) { verdict.odds_exponent >= 3 }

// The ways in which Python's answer can fail the check. Each would be a bug in sieve.py.
pub table WrongAnswer | message: Str {
  wrong_count         | "it didn't answer for each record"
  wrong_original      | "it proposed an original that doesn't give back the digits"
  lone_match          | "it assigned a grid that fewer than two sites match"
  weak_odds           | "it assigned a grid at odds of under 1,000 to 1"
}

pub fn Survey.of(specimens: [Specimen]) -> Survey {
  // Every record has its finding, in the same order.
  claim if succeeds {
    result.findings.size == specimens.size
      and every at, specimen in specimens { result.findings[at].specimen == specimen }
  }

  spacings = Grid.all.map(grid => Spacing { grid, per_degree: grid.per_degree })
  places = padding.meaningful_places(specimens)
  sites = List.filled_by(specimens.size, at => Site {
    latitude: padding.without_noise(specimens[at].latitude).text(),
    longitude: padding.without_noise(specimens[at].longitude).text(),
    meaningful_places: places[at],
  })

  :ok(Proposal { verdict, placements }) = Sieve.sift(spacings, sites) else fail NoAnswer {}
  if placements.size != specimens.size { fail WrongAnswer.wrong_count }

  var findings = List<Finding>()
  for at, specimen in specimens {
    findings.push(Finding.checked(specimen, places[at], placements[at]))
  }

  if verdict is some(chosen) {
    if not has_two_matches(findings, chosen.grid) { fail WrongAnswer.lone_match }
    if chosen.odds_exponent < min_odds_exponent { fail WrongAnswer.weak_odds }
  }

  Survey { verdict, findings }
}

fn Finding.checked(specimen: Specimen, meaningful_places: Size, placement: Placement?) -> Finding {
  proved require padding.may_set_aside(specimen, meaningful_places)

  claim if succeeds { result.specimen == specimen }

  some(Placement { grid, point }) = placement
    else return Finding { specimen, meaningful_places, placement, originals: none }

  latitude = specimen.latitude.shortened(meaningful_places)
  longitude = specimen.longitude.shortened(meaningful_places)
  if Originals.checked(latitude, longitude, grid, point) is none { fail WrongAnswer.wrong_original }

  originals = Originals.checked(specimen.latitude, specimen.longitude, grid, point)
  Finding { specimen, meaningful_places, placement, originals }
}

fn Originals.checked(
  latitude: Numeral,
  longitude: Numeral,
  grid: Grid,
  point: Point,
) -> Originals? {
  Originals {
    latitude: try Original.checked(latitude, grid, point.latitude),
    longitude: try Original.checked(longitude, grid, point.longitude),
  }
}

fn has_two_matches(findings: [Finding], grid: Grid) -> Bool {
  claim if result {
    any a in findings {
      any b in findings { are_separate_matches(a, b, grid) }
    }
  }

  first = findings.first_where(finding => finding.grid() == grid) else return false
  findings.any(other => other.grid() == grid and other.is_apart_from(first))
}

fn Finding.is_apart_from(self, other: Finding) -> Bool {
  has_same_digits = @specimen.latitude == other.specimen.latitude
    and @specimen.longitude == other.specimen.longitude
  not has_same_digits and @placement?.point != other.placement?.point
}
