// Turns a survey into what a curator can act on: which records stand apart, and how uncertain each
// one is.
import ./cell
import ./grid { Grid }
import ./need { Need, per_degree, sites, sites_above }
import ./numeral { Numeral, is_at_least }
import ./sieve { Verdict }
import ./survey { Finding, Survey }

// How a record compares with the rest of its collection.
pub type Standing =
  | follows
  | own_grid  // It's on a grid that isn't its collection's.
  | off_grid  // It misses its collection's grid, and is on no other.
  | short     // Its digits are far coarser than its neighbors'.

// A record that lost a trailing zero is ten times coarser, so it has to be more than that.
const short_factor = 10

// `suggested` is in meters.
pub type Entry {
  pub readonly finding: Finding,
  pub readonly standing: Standing,
  pub readonly suggested: Numeral,
}
  // **Never reduced.** A suggestion is at least what the contributor stated.
  claim if @finding.specimen.stated is some(stated) { is_at_least(@suggested, stated) }

// `suggested` is in meters. It's for the collection's usual precision, unless most sites need more.
pub data Advice { verdict: Verdict?, suggested: Numeral, entries: List<Entry> }

pub fn Advice.of(survey: Survey) -> Advice {
  require not survey.findings.is_empty()

  // Every finding has its entry, in the same order.
  claim result.verdict == survey.verdict and result.entries.size == survey.findings.size
  claim every at, finding in survey.findings { result.entries[at].finding == finding }

  // **Enough for most.** At most half of the sites need more than the collection's uncertainty.
  spec all_needs = own_needs(survey)
  spec meters = result.suggested.units.value()
  claim result.suggested.places == 0 and 2 * sites_above(all_needs, meters) <= sites(all_needs).size

  usual = usual_per_degree(survey)
  latitudes = survey.findings.map(finding => finding.specimen.latitude.to_float())
  nearest_equator = latitudes.min_by(latitude => latitude.abs()) else panic("there's a record")
  needs = own_needs(survey)
  for_most = need.for_most_sites(needs)
  suggested = max(cell.diagonal(1.0 / F64(usual), nearest_equator), for_most)

  entries = List.filled_by(needs.size, at => {
    finding = survey.findings[at]
    standing = standing_of(finding, survey.verdict?.grid, usual)
    needed = needed_uncertainty(finding, standing, needs[at].meters, suggested)
    Entry.new(finding, standing, Numeral.whole(needed))
  })

  Advice { verdict: survey.verdict, suggested: Numeral.whole(suggested), entries }
}

fn own_needs(survey: Survey) -> List<Need> {
  claim result.size == survey.findings.size
  claim every at, finding in survey.findings { result[at] == Need.of(finding) }

  survey.findings.map(finding => Need.of(finding))
}

// The precision of the collection's grid, or else that of its middle record. A record on a grid of
// its own has no say unless they all are, so that one site can't widen everyone's uncertainty.
fn usual_per_degree(survey: Survey) -> Int {
  if survey.verdict is some(verdict) { return verdict.grid.per_degree }
  ordinary = survey.findings.filter_map(it => if it.grid() is none { per_degree(it) } else { none })
  if not ordinary.is_empty() { return ordinary.sorted()[ordinary.size / 2] }
  survey.findings.map(finding => per_degree(finding)).max() else panic("there's a record")
}

fn standing_of(finding: Finding, collection_grid: Grid?, usual: Int) -> Standing {
  if finding.grid() is not none and finding.grid() != collection_grid { return :own_grid }
  if per_degree(finding) * short_factor < usual { return :short }
  if finding.grid() == collection_grid { :follows } else { :off_grid }
}

// A stated uncertainty that's large enough is kept as it was written.
fn Entry.new(finding: Finding, standing: Standing, needed: Numeral) -> Entry {
  claim result.finding == finding and is_at_least(result.suggested, needed)

  Entry { finding, standing, suggested: larger(finding.specimen.stated else needed, needed) }
}

// Returns `first` in a tie.
fn larger(first: Numeral, second: Numeral) -> Numeral {
  claim is_at_least(result, first) and is_at_least(result, second)
  claim result == first or result == second

  if first.is_below(second) { second } else { first }
}

// A record that's off the grid may be a GPS reading. With nobody's word for that, it may as well be
// a typing error, so it gets the collection's uncertainty.
fn needed_uncertainty(finding: Finding, standing: Standing, own: Int, for_collection: Int) -> Int {
  is_doubtful = standing is :off_grid and finding.specimen.stated is none
  if is_doubtful { max(for_collection, own) } else { own }
}
