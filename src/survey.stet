// What was found about one collection. Nothing can be proved about the Python that searches for
// grids, so its answer is checked here, and the claims say that no Survey can skip the check.
import ./grid { Grid }
import ./original { Original }
import ./padding
import ./sieve { Placement, Proposal, Sieve, Site, Spacing, Verdict }
import ./specimen { Specimen }

pub data Originals { latitude: Original, longitude: Original }

pub type Finding {
  pub readonly specimen: Specimen,
  pub readonly meaningful_places: Size,
  pub readonly grid: Grid?,
  pub readonly originals: Originals?,
}
  // A record's originals are for its own digits, and on its own grid.
  claim if @originals is some(pair) {
    pair.latitude.typed == @specimen.latitude
      and pair.longitude.typed == @specimen.longitude
      and @grid == some(pair.latitude.grid)
      and @grid == some(pair.longitude.grid)
  }

// Both records match the grid, and they differ both in their digits and in their points on it.
pub spec fn are_separate_matches(a: Finding, b: Finding, grid: Grid) -> Bool {
  a.grid == some(grid)
    and b.grid == some(grid)
    and a.originals is some(first)
    and b.originals is some(second)
    and (are_apart(first.latitude, second.latitude) or are_apart(first.longitude, second.longitude))
}

spec fn are_apart(a: Original, b: Original) -> Bool { a.line != b.line and a.typed != b.typed }

pub type Survey { pub readonly verdict: Verdict?, pub readonly findings: List<Finding> }
  // **Never one record alone.** A collection has a grid only if two separate sites match it.
  claim if @verdict is some(verdict) {
    any a in @findings {
      any b in @findings { are_separate_matches(a, b, verdict.grid) }
    }
  }

// The ways in which Python's answer can fail the check. Each would be a bug in sieve.py.
pub table WrongAnswer | message: Str {
  wrong_count         | "it didn't answer for each record"
  wrong_original      | "it proposed an original that doesn't give back the digits"
  lone_match          | "it assigned a grid that fewer than two sites match"
}

pub fn Survey.of(specimens: [Specimen]) -> Survey {
  // Every record has its finding, in the same order.
  claim if succeeds {
    result.findings.size == specimens.size
      and every at, specimen in specimens { result.findings[at].specimen == specimen }
  }

  spacings = Grid.all.map(grid => Spacing { grid, per_degree: grid.per_degree })
  places = padding.meaningful_places(specimens)
  sites = List.filled_by(specimens.size, at => Site {
    latitude: specimens[at].latitude.text(),
    longitude: specimens[at].longitude.text(),
    meaningful_places: places[at],
  })

  :ok(Proposal { verdict, placements }) = Sieve.sift(spacings, sites) else fail NoAnswer {}
  if placements.size != specimens.size { fail WrongAnswer.wrong_count }

  var findings = List<Finding>()
  for at, specimen in specimens {
    findings.push(Finding.checked(specimen, places[at], placements[at]))
  }

  if verdict is some(chosen) and not has_two_matches(findings, chosen.grid) {
    fail WrongAnswer.lone_match
  }

  Survey { verdict, findings }
}

fn Finding.checked(specimen: Specimen, meaningful_places: Size, placement: Placement?) -> Finding {
  claim if succeeds { result.specimen == specimen }

  some(Placement { grid, point: some(point) }) = placement
    else return Finding { specimen, meaningful_places, grid: placement?.grid, originals: none }

  latitude =
    Original.checked(specimen.latitude, grid, point.latitude) else fail WrongAnswer.wrong_original
  longitude =
    Original.checked(specimen.longitude, grid, point.longitude) else fail WrongAnswer.wrong_original
  Finding { specimen, meaningful_places, grid, originals: Originals { latitude, longitude } }
}

fn has_two_matches(findings: [Finding], grid: Grid) -> Bool {
  claim if result {
    any a in findings {
      any b in findings { are_separate_matches(a, b, grid) }
    }
  }

  first = findings.first_where(it => it.originals_on(grid) is not none) else return false
  anchor = first.originals_on(grid) else return false
  findings.any(other => other.originals_on(grid) is some(pair) and anchor.is_apart_from(pair))
}

fn Finding.originals_on(self, grid: Grid) -> read Originals? {
  if @grid == some(grid) and @originals is some(pair) { pair } else { none }
}

fn Originals.is_apart_from(self, other: Originals) -> Bool {
  (@latitude.line != other.latitude.line and @latitude.typed != other.latitude.typed)
    or (@longitude.line != other.longitude.line and @longitude.typed != other.longitude.typed)
}
