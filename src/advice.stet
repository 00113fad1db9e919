// Turns a survey into what a curator can act on: which records stand apart, and how uncertain each
// one is.
import big
import ./cell
import ./grid { Grid }
import ./need { Need, cells_per_degree, per_degree, sites, sites_above }
import ./numeral { Numeral, Reading, is_at_least }
import ./sieve { Verdict }
import ./survey { Finding, Survey }

// How a record compares with the rest of its collection.
pub type Standing =
  | follows
  | own_grid  // It's on a grid that isn't its collection's.
  | off_grid  // It misses its collection's grid, and is on no other.
  | short     // Its digits are far coarser than its neighbors'.

// A record that lost a trailing zero is ten times coarser, so it has to be more than that.
const short_factor = 10

// Meters that the curator adds to every suggestion, as for an unknown datum.
pub type Allowance = Int where 1 <= it <= 100_000

// `needed` is the meters that the record calls for, before any allowance. `suggested` goes by what
// was stated, if that's more, and includes the allowance.
pub type Entry {
  pub readonly finding: Finding,
  pub readonly standing: Standing,
  pub readonly needed: Int,
  pub readonly suggested: Numeral,
}
  // **Never reduced.** A suggestion is at least what the contributor stated.
  claim if @finding.specimen.stated is some(stated) { is_at_least(@suggested, stated) }

// `suggested` is in meters. It's for the collection's usual precision, unless most sites need more.
// It includes `allowance`, and so does each entry's.
pub data Advice {
  verdict: Verdict?,
  suggested: Numeral,
  entries: List<Entry>,
  allowance: Allowance? = none,
}

// It misses its collection's grid, though it has digits enough, and nobody has vouched for it.
spec fn is_doubtful(finding: Finding, verdict: Verdict?) -> Bool {
  verdict is some(Verdict { grid, .. })
    and finding.placement is none
    and finding.specimen.stated is none
    and 10 * cells_per_degree(finding) >= grid.per_degree
}

// The suggestion is this many meters, or what was stated if that's no less.
spec fn is_suggested(entry: Entry, meters: Int) -> Bool {
  opaque
  unit = big.power(10, entry.suggested.places)
  entry.needed == meters
    and entry.suggested.units.value() >= meters * unit
    and (entry.suggested == entry.finding.specimen.stated
      or entry.suggested.reading() == Reading { units: meters, places: 0 })
}

pub fn Advice.of(survey: Survey) -> Advice {
  require not survey.findings.is_empty()

  // Every finding has its entry, in the same order.
  claim result.verdict == survey.verdict and result.entries.size == survey.findings.size
  claim every at, finding in survey.findings { result.entries[at].finding == finding }
  claim result.allowance is none

  // **Enough for most.** At most half of the sites need more than the collection's uncertainty.
  spec all_needs = own_needs(survey)
  spec meters = result.suggested.units.value()
  claim result.suggested.places == 0 and 2 * sites_above(all_needs, meters) <= sites(all_needs).size

  // **A cell, and no more than is needed.** The collection's uncertainty is its usual cell's
  // diagonal, unless most sites need all of a larger figure. With a grid, that's the grid's cell.
  spec usual_cell = usual_uncertainty(survey, usual_per_degree(survey))
  claim meters == usual_cell
    or (meters > usual_cell and 2 * sites_above(all_needs, meters - 1) > sites(all_needs).size)
  claim if survey.verdict is some(verdict) {
    cell.covers_height(usual_cell, verdict.grid.per_degree)
  }

  // **Enough for each.** A record gets its own figure, and a doubtful one at least the
  // collection's.
  claim every at, entry in result.entries {
    if is_doubtful(entry.finding, survey.verdict) {
      is_suggested(entry, max(all_needs[at].meters, meters))
    } else {
      is_suggested(entry, all_needs[at].meters)
    }
  }

  usual = usual_per_degree(survey)
  needs = own_needs(survey)
  suggested = max(usual_uncertainty(survey, usual), need.for_most_sites(needs))

  entries = List.filled_by(needs.size, at => {
    finding = survey.findings[at]
    standing = standing_of(finding, survey.verdict?.grid, usual)
    Entry.new(finding, standing, needed_uncertainty(finding, standing, needs[at].meters, suggested))
  })

  Advice { verdict: survey.verdict, suggested: Numeral.whole(suggested), entries }
}

// `sum` is the least whole number that's this many meters more than `figure`.
spec fn is_sum(sum: Numeral, figure: Numeral, meters: Int) -> Bool {
  unit = big.power(10, figure.places)
  exact = figure.units.value() + meters * unit
  sum.places == 0 and (sum.units.value() - 1) * unit < exact <= sum.units.value() * unit
}

// Adds the allowance to the collection's suggestion, and to each record's.
pub fn Advice.plus(self, meters: Allowance) -> Advice {
  require @allowance is none

  // **Only the suggestions change.** Each grid, original, standing and need is as it was.
  claim result.verdict == @verdict and result.entries.size == @entries.size
  claim every at, entry in @entries {
    result.entries[at].finding == entry.finding
      and result.entries[at].standing == entry.standing
      and result.entries[at].needed == entry.needed
  }

  // **That many meters more.**
  claim result.allowance == meters and is_sum(result.suggested, @suggested, meters)
  claim every at, entry in @entries {
    is_sum(result.entries[at].suggested, entry.suggested, meters)
  }

  Advice {
    verdict: @verdict,
    suggested: whole_sum(@suggested, meters),
    entries: @entries.map(entry => entry.plus(meters)),
    allowance: meters,
  }
}

fn Entry.plus(self, meters: Allowance) -> Entry {
  Entry { ..self, suggested: whole_sum(@suggested, meters) }
}

fn whole_sum(figure: Numeral, meters: Allowance) -> Numeral {
  Numeral { units: figure.ceiling().add_int(meters), places: 0 }
}

// The diagonal of one of the collection's usual cells, where they're widest.
fn usual_uncertainty(survey: Survey, usual: Int) -> Int {
  require 1 <= usual <= 1_000_000_000_000

  spec all_latitudes = survey.findings.map(finding => finding.specimen.latitude.to_float())
  claim any latitude in all_latitudes {
    -90.0 <= latitude <= 90.0
      and result == cell.diagonal(1.0 / F64(usual), latitude)
      and every other in all_latitudes { not other.abs() < latitude.abs() }
  }

  claim cell.covers_height(result, usual)

  latitudes = survey.findings.map(finding => finding.specimen.latitude.to_float())
  nearest_equator = latitudes.min_by(latitude => latitude.abs()) else panic("there's a record")
  cell.diagonal(1.0 / F64(usual), nearest_equator)
}

fn own_needs(survey: Survey) -> List<Need> {
  claim result.size == survey.findings.size
  claim every at, finding in survey.findings { result[at] == Need.of(finding) }

  survey.findings.map(finding => Need.of(finding))
}

// The precision of the collection's grid, or else that of its middle site. A record on a grid of
// its own has no say unless they all are, so that one site can't widen everyone's uncertainty.
fn usual_per_degree(survey: Survey) -> Int {
  spec ungridded = need.ungridded_sites(survey.findings).values()
  claim if survey.verdict is some(verdict) {
    result == verdict.grid.per_degree
  } else if ungridded.size > 0 {
    2 * ungridded.count(it => it <= result) > ungridded.size
      and 2 * ungridded.count(it => it >= result) >= ungridded.size
  } else {
    (any it in survey.findings { cells_per_degree(it) == result })
      and every it in survey.findings { cells_per_degree(it) <= result }
  }

  if survey.verdict is some(verdict) { return verdict.grid.per_degree }
  ordinary = need.ungridded_sites(survey.findings).values()
  if not ordinary.is_empty() { return middle(ordinary) }
  survey.findings.map(finding => per_degree(finding)).max() else panic("there's a record")
}

// Of two in the middle, this is the larger.
fn middle(numbers: [Int]) -> Int {
  require not numbers.is_empty()

  claim 2 * numbers.count(it => it <= result) > numbers.size
  claim 2 * numbers.count(it => it >= result) >= numbers.size

  numbers.sorted()[numbers.size / 2]
}

fn standing_of(finding: Finding, collection_grid: Grid?, usual: Int) -> Standing {
  if finding.grid() is not none and finding.grid() != collection_grid { return :own_grid }
  if per_degree(finding) * short_factor < usual { return :short }
  if finding.grid() == collection_grid { :follows } else { :off_grid }
}

// A stated uncertainty that's large enough is kept as it was written.
fn Entry.new(finding: Finding, standing: Standing, meters: Int) -> Entry {
  claim result.finding == finding and is_suggested(result, meters)

  needed = Numeral.whole(meters)
  suggested = larger(finding.specimen.stated else needed, needed)
  Entry { finding, standing, needed: meters, suggested }
}

// Returns `first` in a tie.
fn larger(first: Numeral, second: Numeral) -> Numeral {
  claim is_at_least(result, first) and is_at_least(result, second)
  claim result == first or result == second

  if first.is_below(second) { second } else { first }
}

// A record that's off the grid may be a GPS reading. With nobody's word for that, it may as well be
// a typing error, so it gets the collection's uncertainty.
fn needed_uncertainty(finding: Finding, standing: Standing, own: Int, for_collection: Int) -> Int {
  if is_unvouched(finding, standing) { max(for_collection, own) } else { own }
}

pub fn is_unvouched(finding: Finding, standing: Standing) -> Bool {
  standing is :off_grid and finding.specimen.stated is none
}
