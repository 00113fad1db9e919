// What was found about one collection. Nothing can be proved about the Python that searches for
// grids, so its answer is checked here, and the claims say that no Survey can skip the check.
import ./floats
import ./grid { Grid }
import ./numeral { Numeral }
import ./original { Original, converts_to }
import ./padding { Places }
import ./sieve { Placement, Point, Proposal, Record, Sieve, Spacing, Verdict }
import ./specimen { Specimen }

const min_odds_exponent = 3

pub data Originals { latitude: Original, longitude: Original }

pub type Finding {
  pub readonly specimen: Specimen,
  pub readonly places: Places,
  pub readonly placement: Placement?,
  pub readonly originals: Originals?,  // There are none if padding or noise changed the digits.
}
  // Nothing is set aside but zeros after the third place, and places after the twelfth. The one
  // exception is what a float added after the fourth, if the record is on a grid without it.
  claim padding.may_set_aside(@specimen, @places) or is_unblurred(@specimen, @places, @placement)
  // A record's point gives back each coordinate's own digits.
  claim if @placement is some(Placement { grid, point }) {
    converts_to(grid, point.latitude, @specimen.latitude.shortened(@places.latitude))
      and converts_to(grid, point.longitude, @specimen.longitude.shortened(@places.longitude))
  }
  // A record's originals are for all of its own digits.
  claim if @originals is some(pair) {
    pair.latitude.typed == @specimen.latitude and pair.longitude.typed == @specimen.longitude
  }
  // It has originals just if its point gives back all of those digits, and they are that point.
  claim (@originals is not none)
    == (@placement is some(Placement { grid, point })
      and converts_to(grid, point.latitude, @specimen.latitude)
      and converts_to(grid, point.longitude, @specimen.longitude))
  claim if @originals is some(pair) and @placement is some(Placement { grid, point }) {
    (pair.latitude.grid, pair.latitude.line) == (grid, point.latitude)
      and (pair.longitude.grid, pair.longitude.line) == (grid, point.longitude)
  }

spec fn is_unblurred(specimen: Specimen, places: Places, placement: Placement?) -> Bool {
  places == Places.even(4) and placement is not none and floats.may_have_blurred(specimen)
}

pub fn Finding.grid(self) -> Grid? { @placement?.grid }

// Both records match the grid, and they differ both in their digits and in their points on it.
pub spec fn are_separate_matches(a: Finding, b: Finding, grid: Grid) -> Bool {
  a.placement is some(first)
    and b.placement is some(second)
    and first.grid == grid
    and second.grid == grid
    and first.point != second.point
    and (a.specimen.latitude != b.specimen.latitude or a.specimen.longitude != b.specimen.longitude)
}

pub type Survey { pub readonly verdict: Verdict?, pub readonly findings: List<Finding> }
  // **Never one record alone.** A collection has a grid only if two separate sites match it.
  claim if @verdict is some(verdict) {
    any a in @findings {
      any b in @findings { are_separate_matches(a, b, verdict.grid) }
    }
  }
  // The odds that Python gives for it are at least 1,000 to 1.
  claim if @verdict is some(verdict) { verdict.odds_exponent >= 3 }
  // That exception is only made in a collection that gets whole minutes or a coarser grid.
  claim (@verdict is some(verdict) and verdict.grid.per_degree <= 60)
    or every it in @findings { padding.may_set_aside(it.specimen, it.places) }

// The ways in which Python's answer can fail the check. Each would be a bug in sieve.py.
pub table WrongAnswer | message: Str {
  wrong_count         | "it didn't answer for each record"
  wrong_original      | "it proposed an original that doesn't give back the digits"
  lone_match          | "it assigned a grid that fewer than two sites match"
  weak_odds           | "it assigned a grid at odds of under 1,000 to 1"
}

// Every record has its finding, in the same order.
spec fn are_findings_on(findings: [Finding], specimens: [Specimen]) -> Bool {
  findings.size == specimens.size
    and every at, specimen in specimens { findings[at].specimen == specimen }
}

pub fn Survey.of(specimens: [Specimen]) -> Survey {
  claim if succeeds { are_findings_on(result.findings, specimens) }

  places = padding.places_of(specimens)
  survey = Survey.checked(specimens, places, sift(specimens, places))
  Survey.through_floats(specimens, survey.findings) else survey
}

// Tries again with the records that are on no grid rounded to four places, if floats may have
// blurred them. Returns none unless the collection then gets whole minutes or a coarser grid.
fn Survey.through_floats(specimens: [Specimen], first_try: [Finding]) -> Survey? {
  proved require are_findings_on(first_try, specimens)
  proved require every it in first_try { padding.may_set_aside(it.specimen, it.places) }

  claim if succeeds and result is some(survey) { are_findings_on(survey.findings, specimens) }

  blurred = first_try.map(it => it.placement is none and floats.may_have_blurred(it.specimen))
  if not blurred.has(true) or not floats.explain_most(specimens) { return none }

  rounded = List.filled_by(specimens.size, at => {
    if blurred[at] { Places.even(floats.safe_places) } else { first_try[at].places }
  })

  proposal = sift(specimens, rounded)
  if (try proposal.verdict).grid.per_degree > Grid.minute.per_degree { return none }

  // A record that's still on no grid was measured, for all we know, so it keeps its places.
  places = List.filled_by(specimens.size, at => {
    if proposal.placements[at] is none { first_try[at].places } else { rounded[at] }
  })

  Survey.checked(specimens, places, proposal)
}

// Fails unless each of Python's points gives back its record's digits, and its verdict stands.
fn Survey.checked(specimens: [Specimen], places: [Places], proposal: Proposal) -> Survey {
  proved require places.size == specimens.size and proposal.placements.size == specimens.size
  proved require every at, specimen in specimens {
    padding.may_set_aside(specimen, places[at])
      or (is_unblurred(specimen, places[at], proposal.placements[at])
        and proposal.verdict is some(verdict)
        and verdict.grid.per_degree <= 60)
  }

  claim if succeeds { are_findings_on(result.findings, specimens) }
  claim if succeeds {
    every at, it in result.findings { it.places == places[at] }
  }

  var findings = List<Finding>()
  for at, specimen in specimens {
    findings.push(Finding.checked(specimen, places[at], proposal.placements[at]))
  }

  check_verdict(proposal.verdict, findings)
  Survey { verdict: proposal.verdict, findings }
}

// Asks Python about the records, each of which has these places.
fn sift(specimens: [Specimen], places: [Places]) -> Proposal {
  claim if succeeds { result.placements.size == specimens.size }

  spacings = Grid.all.map(grid => Spacing { grid, per_degree: grid.per_degree })
  records = List.filled_by(specimens.size, at => {
    (latitude, longitude) = padding.padded_form(specimens[at], places[at])
    Record {
      padded_latitude: latitude.text(),
      padded_longitude: longitude.text(),
      places: places[at],
    }
  })

  :ok(proposal) = Sieve.sift(spacings, records) else fail NoAnswer {}
  if proposal.placements.size != specimens.size { fail WrongAnswer.wrong_count }
  proposal
}

fn check_verdict(verdict: Verdict?, findings: [Finding]) {
  chosen = verdict else return
  if not has_two_matches(findings, chosen.grid) { fail WrongAnswer.lone_match }
  if chosen.odds_exponent < min_odds_exponent { fail WrongAnswer.weak_odds }
}

fn Finding.checked(specimen: Specimen, places: Places, placement: Placement?) -> Finding {
  proved require padding.may_set_aside(specimen, places)
    or is_unblurred(specimen, places, placement)

  claim if succeeds { result.specimen == specimen and result.places == places }

  some(Placement { grid, point }) = placement
    else return Finding { specimen, places, placement, originals: none }

  latitude = specimen.latitude.shortened(places.latitude)
  longitude = specimen.longitude.shortened(places.longitude)
  if Originals.checked(latitude, longitude, grid, point) is none { fail WrongAnswer.wrong_original }

  originals = Originals.checked(specimen.latitude, specimen.longitude, grid, point)
  Finding { specimen, places, placement, originals }
}

fn Originals.checked(
  latitude: Numeral,
  longitude: Numeral,
  grid: Grid,
  point: Point,
) -> Originals? {
  Originals {
    latitude: try Original.checked(latitude, grid, point.latitude),
    longitude: try Original.checked(longitude, grid, point.longitude),
  }
}

fn has_two_matches(findings: [Finding], grid: Grid) -> Bool {
  claim if result {
    any a in findings {
      any b in findings { are_separate_matches(a, b, grid) }
    }
  }

  first = findings.first_where(finding => finding.grid() == grid) else return false
  findings.any(other => other.grid() == grid and other.is_apart_from(first))
}

fn Finding.is_apart_from(self, other: Finding) -> Bool {
  has_same_digits = @specimen.latitude == other.specimen.latitude
    and @specimen.longitude == other.specimen.longitude
  not has_same_digits and @placement?.point != other.placement?.point
}
