import random
import ./samples {
  Conversion, Cut, Printing, drawn, gridded, measured, padded, regional, specimens, through_doubles,
  through_floats, zero_filled,
}

const beetle = "12.333333 45.116667"
const weevil = "-12.716667 -45.883333"

const in_minutes: List<Text> = [beetle, weevil, "-2.983333 37.433333"]
const in_seconds: List<Text> = ["-3.271944 37.190278", "-3.128611 36.853056"]
const in_degrees: List<Text> = ["17.000000 -99.000000"]

const reserve: List<Text> = [
  "42.5167 -72.1833",
  "42.5333 -72.1833",
  "42.5167 -72.1667",
  "42.5333 -72.1667",
  "42.5167 -72.2167",
]

const near_reserve: List<Text> = [
  "42.5291 -72.1904",
  "42.5238 -72.1751",
  "42.5312 -72.2046",
  "42.5204 -72.1979",
]

// How many sites a test draws.
type Handful = Int where 0 <= it <= 3
type Strays = Int where 0 <= it <= 10
type Minority = Int where 1 <= it <= 20
type Readings = Int where 0 <= it <= 100

// How many places they have.
type MeasuredPlaces = Int where 0 <= it <= 6
type ReadingPlaces = Int where 4 <= it <= 9
type LongCut = Int where 4 <= it <= 10
type FloatCut = Int where 4 <= it <= 15

data Notation { grid: Grid, count: Minority }
type Notations = List<Notation> where 2 <= it.size <= 4

// How software may have written a column out.
type Export = zero_filled(Width) | as_doubles
type Width = Int where 9 <= it <= 20
type Cuts = List<Cut> where 1 <= it.size <= 4

fn Export.of(self, sites: [Text]) -> List<Text> {
  match self {
    :zero_filled(width) => zero_filled(sites, width)
    :as_doubles => through_doubles(sites)
  }
}

// Some sites that were written in one notation, and converted in one way.
data Part { grid: Grid, count: Few, places: AnyPlaces, conversion: Conversion, mishap: Mishap? }
type Few = Int where 1 <= it <= 3
type AnyPlaces = Int where 0 <= it <= 15
type Parts = List<Part> where it.size <= 4
type Mishap = padded | repeated | retyped | stored(Printing)

fn Part.sites(self, edit rng: random.Rng) -> List<Text> {
  var again = copy rng
  sites = gridded(edit rng, @count, @grid.per_degree, @places, @conversion)
  match @mishap {
    none => sites
    some(:padded) => if @places == 0 { sites } else { padded(sites) }
    some(:stored(printing)) => through_floats(sites, printing)
    some(:repeated) => sites + sites
    some(:retyped) => sites + gridded(edit again, @count, @grid.per_degree, 6)
  }
}

fn survey(sites: [Text]) -> Survey { Survey.of(specimens(sites)) }
fn grid_of(sites: [Text]) -> Grid? { survey(sites).verdict?.grid }
fn record_grids(sites: [Text]) -> List<Grid?> { survey(sites).findings.map(it => it.grid()) }

fn as_floats(sites: [Text]) -> List<Text> { through_floats(sites, :fixed(6)) }

// The coarser grids that have this point too.
fn coarser_grids(placement: Placement) -> List<Grid> {
  Placement { grid, point } = placement
  Grid.all.filter(coarser => {
    coarser.per_degree < grid.per_degree
      and point.latitude * coarser.per_degree % grid.per_degree == 0
      and point.longitude * coarser.per_degree % grid.per_degree == 0
  })
}

// Whether one coordinate ends in zeros, without which the record matches a grid that's at most half
// as fine as this one. Those zeros are then no evidence.
fn is_coarser_without_zeros(finding: Finding, grid: Grid) -> Bool {
  (specimen, places) = (finding.specimen, finding.places)
  places.latitude != places.longitude and Grid.all.any(coarser => {
    2 * coarser.per_degree <= grid.per_degree
      and is_on(coarser, specimen.latitude.shortened(places.latitude))
      and is_on(coarser, specimen.longitude.shortened(places.longitude))
  })
}

fn is_on(grid: Grid, digits: Numeral) -> Bool {
  below =
    (digits.to_float() * F64(grid.per_degree)).floor().to_int() else panic("it's on the globe")
  [below, below + 1].any(line => Original.checked(digits, grid, line) is not none)
}

// `answer_next` stands in for Python, to give the answers that it never should.
fn answer_in_minutes(points: [(Int, Int)], odds_exponent: Int = 9) {
  placements = points.map(((latitude, longitude)) => {
    some(Placement { grid: :minute, point: Point { latitude, longitude } })
  })

  verdict = Verdict { grid: :minute, odds_exponent }
  Sieve.sift.answer_next(:ok(Proposal { verdict, placements }))
}

// Finding a collection's grid

test "two sites in whole minutes give a collection its grid" {
  found = survey([beetle, weevil])

  // The second site's digits have a chance of (80 / 1,000,000)² by coincidence.
  expect found.verdict == Verdict { grid: :minute, odds_exponent: 8 }
  expect found.findings.map(it => it.originals?.latitude.line) == [some(740), some(-763)]
  expect found.findings.map(it => it.originals?.longitude.line) == [some(2_707), some(-2_753)]
}

test "every grid is recognized, whether it was rounded or truncated" {
  grid = each(Grid.all)
  var rng = random.new(1)
  found = survey(gridded(edit rng, 30, grid.per_degree, each(5, 6, 9), each(Conversion.all)))
  expect found.verdict?.grid == grid and found.findings.all(it => it.originals is not none)
}

test "weak matches add up across a collection" {
  var rng = random.new(2)
  sites = gridded(edit rng, 12, 3_600, 4)  // Each has about one chance in four by coincidence.
  expect grid_of(sites[..4]) is none and grid_of(sites) == :second
}

test "a grid needs most of the sites" {
  var rng = random.new(4)
  minutes = gridded(edit rng, 10, 60, 6)
  expect grid_of(minutes + measured(edit rng, 9, 6)) == :minute
  expect grid_of(minutes + measured(edit rng, 10, 6)) is none
}

test "of several lines that give the same digits, the nearest is proposed" {
  found = survey([beetle, weevil, "12.5 45.1"])
  expect found.findings[2].originals is some(pair)
    and (pair.latitude.line, pair.longitude.line) == (750, 2_706)
}

test "a collection that's really on a grid keeps it, with the sites that are round by chance" {
  var rng = random.new(16)
  grid = each(Grid.all)
  found = survey(gridded(edit rng, 200, grid.per_degree, 6))
  expect found.verdict?.grid == grid and found.findings.all(it => it.grid() == grid)
}

test "round values that turn up by chance stay on their collection's grid" {
  var rng = random.new(8)
  expect record_grids(gridded(edit rng, 2_000, 60, 6)).all(grid => grid == :minute)
}

test "a site that's round by chance, and would get no grid for it, is still evidence" {
  // The last matches tenths of a minute, as one in 16 of such digits would.
  expect grid_of([
    "42.0292 -72.9431",
    "42.7289 -72.9178",
    "42.2961 -72.9106",
    "42.4236 -72.0986",
    "42.3839 -72.7642",
    "42.4411 -72.5756",
    "42.3294 -72.713",
    "42.2817 -72.203",
  ]) == :second

  // The second matches whole minutes, as one in 156 would.
  expect grid_of(["2.875 30.425", "2.867 30.450", "2.892 30.417", "2.858 30.408"]) == :half_minute
}

// Coincidence

test "one record is never enough, however it's repeated or padded out" {
  expect grid_of([]) is none and grid_of([beetle]) is none
  expect grid_of(List.filled(50, "{beetle}")) is none
  expect grid_of([beetle, "12.33333333 45.11666667", "12.3333 45.1166"]) is none
  expect grid_of([beetle, "13.5 46.1", "14 47", "11.2 44.9"]) is none
}

test "sites along one line count that line once" {
  sites: List<Text> = ["12.333333 45.1", "12.333333 45.2", "12.333333 45.3", "12.333333 45.4"]
  expect grid_of(sites) is none
}

test "measured coordinates get no grid" {
  var rng = random.new(3)
  places = each(0..=7)
  count = each(2, 3, 5, 10, 100)
  for _ in 0..20 { expect grid_of(measured(edit rng, count, places)) is none }
}

test "two long records don't give a grid to measured sites that match it by coincidence" {
  var rng = random.new(11)
  (count, places) = each((100, 3), (100, 2), (100, 1))
  found = survey(measured(edit rng, count, places) + ["{beetle}", "{weevil}"])
  expect found.verdict is none
  expect found.findings.filter_map(it => it.grid()) == [Grid.minute, Grid.minute]
}

test "sites in minutes don't vouch for a finer grid that measured ones match by coincidence" {
  var rng = random.new(12)
  expect grid_of(measured(edit rng, 24, 4) + gridded(edit rng, 20, 60, 6)) is none
}

test "coincidences don't turn two fifths of the sites into a majority" {
  var rng = random.new(13)
  (per_degree, places) = each((3_600, 4), (360, 3), (600, 3), (60, 2))
  sites = gridded(edit rng, 400, per_degree, 6) + measured(edit rng, 600, places)
  expect grid_of(sites) is none
}

test "a minority on a grid never gives measured sites a finer one, or one that any digits match" (
  grid: Grid,
  count: Minority,
  places: MeasuredPlaces,
  seed: u8,
) {
  var rng = random.new(seed)
  sites = measured(edit rng, 10 + 2 * count, places) + gridded(edit rng, count, grid.per_degree, 8)
  chosen = grid_of(sites)?.per_degree

  // Most sites may still match the minority's grid, if their digits could have missed it.
  digits = Int(10).pow(places)
  expect chosen == digits or (chosen else 0) <= min(grid.per_degree, digits * 2 / 3)
}

// A record's own grid

test "a lone match gets an original, and its collection gets no grid" {
  var rng = random.new(5)
  found = survey(measured(edit rng, each(0, 200), 6) + ["{beetle}"])
  expect found.verdict is none and found.findings.filter_map(it => it.grid()) == [Grid.minute]
  expect found.findings.last()?.originals?.latitude.line == 740
}

test "a match that stands out among a few sites is a coincidence among many" {
  var rng = random.new(6)
  sites = measured(edit rng, 300, 4)
  odd: List<Text> = ["12.3333 45.1167"]  // One site in 15,625 matches whole minutes like this.
  expect record_grids(odd + sites[..20])[0] == :minute and record_grids(odd + sites)[0] is none
}

test "each part of a mixed collection gets its own grid" {
  var rng = random.new(7)
  parts: List<(Grid, Int)> = [(:minute, each(10, 100)), (:degree, each(10, 100)), (:second, 20)]
  var sites = measured(edit rng, each(0, 500), 7)
  var expected = List<Grid?>.filled(sites.size, none)
  for (grid, count) in parts {
    sites.append(gridded(edit rng, count, grid.per_degree, 7))
    expected.grow_by(count, grid)
  }

  // This site in seconds counts as padded, and four places are too few for it to stand apart.
  if sites.find("17.9200000 39.9125000") is some(at) { expected[at] = none }
  expect record_grids(sites) == expected
}

test "each of two coarse notations gets its own grid, beside a few readings and finer sites" (
  cut: Cut,
  finer: Grid,
  in_finer: Handful,
  readings: Handful,
  seed: u8,
) {
  // Neither of a pair has all of the other's lines.
  pairs: List<(Grid, Grid)> = [
    (:quarter, :ten_minutes),
    (:quarter, :tenth),
    (:ten_minutes, :tenth),
    (:tenth, :five_minutes),
    (:ten_minutes, :hundredth),
    (:five_minutes, :hundredth),
    (:minute, :hundredth),
    (:hundredth, :half_minute),
  ]

  var rng = random.new(seed)
  (a, b) = rng.choice(pairs) else panic("there are pairs")
  found = record_grids(
    gridded(edit rng, 40, a.per_degree, cut)
      + gridded(edit rng, 40, b.per_degree, cut)
      + gridded(edit rng, in_finer, finer.per_degree, cut)
      + measured(edit rng, readings, cut)
  )

  // A site that fits two grids may get either.
  expect found[..80].all(it => it is some(grid) and grid.per_degree <= b.per_degree)
}

// Sites on coarser grids, which are no evidence for a finer one

test "a grid is only given if some site needs it, and to a collection if two are evidence for it" (
  notations: Notations,
  places: LongCut,
  readings: Strays,
  seed: u8,
) {
  var rng = random.new(seed), sites = measured(edit rng, readings, places)
  for it in notations {
    sites.append(gridded(edit rng, it.count, it.grid.per_degree, places))
  }

  found = survey(sites)
  placements = found.findings.filter_map(it => it.placement)
  needed = placements.filter(it => coarser_grids(it).is_empty()).map(it => it.grid)
  expect placements.all(it => needed.has(it.grid))

  // A site on a coarser grid matches anyway if the collection's has all of that one's lines.
  grid = found.verdict?.grid else return
  expect placements.count(it => {
    it.grid == grid and coarser_grids(it).all(coarser => grid.per_degree % coarser.per_degree != 0)
  }) >= 2
}

test "sites on coarser grids don't make up a finer grid's majority" {
  var rng = random.new(15)
  seconds = gridded(edit rng, 10, 3_600, 6)
  coarse = gridded(edit rng, 5, 60, 6) + gridded(edit rng, 5, each(60, 100), 6)
  expect grid_of(seconds + coarse + measured(edit rng, 9, 6)) == :second
  expect grid_of(seconds + coarse + measured(edit rng, 10, 6)) is none
}

// A majority on a coarser grid

test "a coarser grid that most sites are on has its own odds" {
  // Two sites count, at a little over 10⁸ to 1 each, and the two misses cost ten to one each.
  expect survey(in_minutes + in_seconds).verdict == Verdict { grid: :minute, odds_exponent: 14 }
}

test "exactly half of the sites isn't enough for a coarser grid" {
  expect grid_of(in_minutes[..2] + in_seconds) == :second

  // Here most sites match whole minutes, but one of those stands apart on whole degrees.
  expect grid_of(in_minutes + in_degrees + in_seconds) == :second
}

test "a repeated site counts once for a coarser grid, and once against it" {
  again: List<Text> = [each(beetle, "12.33333333 45.11666667", "12.333333 45.116666")]
  expect grid_of(in_minutes + again + in_degrees + in_seconds) == :second

  once_more: List<Text> = [each("-3.271944 37.190278", "-3.27194444 37.19027778")]
  expect grid_of(in_minutes + in_degrees + in_seconds[..1] + once_more) == :minute
}

test "a coarser grid still has to beat coincidence" {
  // These share their lines, so there's no evidence left without the strongest match.
  sites: List<Text> = ["12.333333 45.116667", "45.116667 12.333333", "-12.333333 45.116667"]
  found = survey(sites + in_seconds)
  expect found.verdict?.grid == :second and found.findings.count(it => it.grid() == :minute) == 3
}

test "a majority has its own odds only where its grid fails the test on all of the sites" {
  // Three lines count, at a little over 100 to 1 each, and each miss costs ten to one.
  expect [0, 1, 2, 3, 4].map(misses => survey(reserve + near_reserve[..misses]).verdict)
    == [6, 5, 4, 3, 6].map(odds_exponent => some(Verdict { grid: :minute, odds_exponent }))
}

test "retyping a site doesn't make half of the sites a majority" {
  again: List<Text> = [each("42.516667 -72.183333", "42.5166 -72.1833", "42.52 -72.18")]
  expect grid_of(reserve[..4] + again + near_reserve) is none
}

// Padding and noise

test "padding doesn't hide a grid, or make one up" {
  var rng = random.new(9)
  places = each(3, 4, 6)
  expect grid_of(padded(gridded(edit rng, 60, 60, places))) == :minute
  expected: Grid? = if places == 3 { :thousandth } else { none }
  expect record_grids(padded(measured(edit rng, 2_000, places))).all(grid => grid == expected)
}

test "padding doesn't hide the grid that most sites are on" {
  expect grid_of(padded(in_minutes + in_seconds)) == :minute
  expect grid_of(["12.500000 45.100000", "13.700000 46.300000", "14.331000 47.117000"]) == :tenth
}

test "padding doesn't hide a majority that's weighed by itself" {
  expect survey(padded(reserve + near_reserve)).verdict == survey(reserve).verdict
}

test "one much-visited site doesn't hide the padding of the others" {
  sites: List<Text> = ["42.333300 -72.116700", "42.716700 -72.883300", "42.183300 -72.433300"]
  expect grid_of(sites + List<Text>.filled(each(1, 3, 50), "42.529148 -72.190437")) == :minute
}

test "a padded column may hold numbers of several lengths" {
  minutes: List<Text> = ["42.33330000 -72.11670000", "42.71670000 -72.88330000"]
  others: List<Text> = [
    "42.52914800 -72.19043700",
    "42.52381200 -72.17519600",
    "42.53127700 -72.20463100",
  ]

  expect record_grids(minutes + others) == [some(Grid.minute), some(Grid.minute), none, none, none]
}

test "two more zeros change no record's grid or meaningful places, whatever its neighbors have" (
  grid: Grid?,
  cut: LongCut,
  count: Minority,
  readings: Readings,
  seed: u8,
) {
  var rng = random.new(seed)
  neighbors = measured(edit rng, readings, 7).filter(site => not site.ends_with("0"))
  sites = drawn(edit rng, count, grid, cut).filter(site => not site.ends_with("0"))
  plain = survey(sites + neighbors)
  found = survey(padded(sites) + neighbors)
  for at, finding in plain.findings {
    expect found.findings[at].places.meaningful == finding.places.meaningful

    // A majority's zeros may count toward a grid.
    expect found.findings[at].placement == finding.placement
      or sites.size > neighbors.size
      or (finding.grid() is some(had) and is_coarser_without_zeros(found.findings[at], had))
  }
}

test "a padded site's own zeros are no evidence, if it matches a far coarser grid without them" {
  var rng = random.new(148)
  neighbors = measured(edit rng, 18, 7).filter(site => not site.ends_with("0"))
  sites = gridded(edit rng, 17, 3_600, 5).filter(site => not site.ends_with("0"))

  // As 3.580 75.95556, it matches tens of seconds by chance.
  at = sites.find("3.58000 75.95556") else panic("it's drawn")
  expect record_grids(sites + neighbors)[at] == :second
  expect record_grids(padded(sites) + neighbors)[at] is none
}

test "digits that padding or noise has changed get a grid, but no original" {
  changed = each("12.333333333333334 45.1", "12.299999999999999 45.1")
  last = survey([beetle, weevil, changed]).findings[2]
  expect last.grid() == :minute and last.originals is none

  found = survey(["12.333300 45.116700", "12.716700 45.883300"])
  expect found.verdict?.grid == :minute
  expect found.findings.all(it => it.grid() == :minute and it.originals is none)
}

test "floating-point noise doesn't hide minutes that were cut to four places" {
  sites: List<Text> = [
    "42.333300000000001 -72.116699999999994",
    "42.716700000000003 -72.883300000000006",
    "42.183300000000003 -72.433300000000003",
  ]

  expect grid_of(sites) == :minute
}

test "however minutes were cut and exported, each record is on a grid" (
  cuts: Cuts,
  export: Export,
  seed: u8,
) {
  var rng = random.new(seed), sites = List<Text>()
  for cut in cuts { sites.append(gridded(edit rng, 20, 60, cut)) }
  found = survey(export.of(sites))
  expect found.verdict?.grid == :minute
  expect found.findings.all(it => it.grid() is some(grid) and grid.per_degree <= 60)
}

// Single-precision floats

test "however its floats were printed, a collection on minutes or a coarser grid gets that grid" (
  cut: FloatCut,
  conversion: Conversion,
  printing: Printing,
  strays: Strays,
  seed: u8,
) {
  var rng = random.new(seed)
  grid = each(Grid.all.filter(it => it.per_degree <= 60))

  // In their shortest form these are only short decimals, which any such digits match.
  if (grid is :degree and printing is not :fixed(_)) or (grid, printing) == (:tenth, :shortest) {
    return
  }

  sites = gridded(edit rng, 60, grid.per_degree, cut, conversion)
  stored = through_floats(sites + measured(edit rng, strays, 7), printing)
  found = survey(stored)

  // The matches have to outnumber the sites that are too short to miss the grid.
  is_telling = stored[..60].count(site => site.has('.')) > 30
  expect found.verdict?.grid == if is_telling { some(grid) } else { none }
  expect not is_telling
    or found.findings[..60].all(it => it.grid() is some(own) and own.per_degree <= 60)

  // The readings among them keep their places.
  expect found.findings[60..].map(it => it.places) == padding.places_of(specimens(stored))[60..]
}

test "half degrees in their shortest form get no grid, if half of the sites have no decimals" {
  var rng = random.new(213)
  stored = through_floats(gridded(edit rng, 60, 2, 4), :shortest_double)
  (long, short) = (stored.filter(site => site.has('.')), stored.filter(site => not site.has('.')))
  expect grid_of(stored) is none
  expect grid_of(long + short[..long.size]) is none
  expect grid_of(long + short[..long.size - 1]) == :half_degree
}

test "floats face the usual test against coincidence, as four places" {
  expect survey(as_floats([beetle, weevil])).verdict == Verdict { grid: :minute, odds_exponent: 4 }
  expect grid_of(as_floats(List.filled(50, "{beetle}"))) is none
  expect grid_of(as_floats(["41.333333 -72.116667", "41.333333 -72.283333"])) is none

  // Two of these hundredths are whole minutes by chance.
  expect grid_of(as_floats(["41.35 -72.15", "41.45 -72.85", "41.53 -72.37"])) is none
}

test "floats aren't seen through for a finer grid" {
  var rng = random.new(14)
  sites = as_floats(regional(edit rng, 30, each(100, 3_600), 4, side: 90))
  expect survey(sites).findings.map(it => it.places) == padding.places_of(specimens(sites))
}

test "measured readings that went through floats get no grid, and keep all of their places" (
  count: Minority,
  places: ReadingPlaces,
  printing: Printing,
  seed: u8,
) {
  var rng = random.new(seed)
  readings = through_floats(measured(edit rng, count, places), printing)
  found = survey(readings)
  expect found.verdict is none
  expect found.findings.map(it => it.places) == padding.places_of(specimens(readings))
}

// Any collection, in any order

test "any mix of notations gets an answer" (parts: Parts, seed: u8) {
  var rng = random.new(seed), sites = List<Text>()
  for part in parts { sites.append(part.sites(edit rng)) }
  expect survey(sites).findings.size == sites.size
}

test "a site in any notation, beside one or two in any other, gets an answer" {
  var rng = random.new(10)
  first = gridded(edit rng, each(1, 2), each(Grid.all).per_degree, 6)
  for grid in Grid.all {
    sites = first + gridded(edit rng, 1, grid.per_degree, 6)
    expect survey(sites).findings.size == sites.size
  }
}

test "the order of the records doesn't matter" (seed: u8) {
  var rng = random.new(seed)
  sites = gridded(edit rng, 4, 60, 3) + gridded(edit rng, 3, 12, 5) + measured(edit rng, 2, 4)
  expect survey(sites.reversed()).verdict == survey(sites).verdict
  expect record_grids(sites.reversed()) == record_grids(sites).reversed()
}

test "more specimens from one site change no grid, and no record's meaningful places" (
  parts: Parts,
  seed: u8,
) {
  var rng = random.new(seed), sites = List<Text>()
  for part in parts { sites.append(part.sites(edit rng)) }
  visited = rng.choice(sites) else return
  before = survey(sites)
  after = survey(sites + List<Text>.filled(30, visited))
  expect after.verdict == before.verdict
  for at, finding in before.findings {
    expect after.findings[at].placement == finding.placement
    expect after.findings[at].places == finding.places
  }
}

// Wrong answers from Python

test "an original that doesn't give back the digits is refused" {
  answer_in_minutes([(740, 2_707), each((-763, -2_754), (763, -2_753))])
  expect survey([beetle, weevil]) fails WrongAnswer.wrong_original
}

test "a grid that rests on one site is refused" {
  answer_in_minutes([(740, 2_707), (740, 2_707)])
  expect survey([beetle, "12.3333 45.1167"]) fails WrongAnswer.lone_match
  answer_in_minutes([(740, 2_707), (741, 2_707)])
  expect survey(["12 45", "12 45"]) fails WrongAnswer.lone_match
}

test "an answer that skips a record is refused" {
  answer_in_minutes([(740, 2_707)])
  expect survey([beetle, weevil]) fails WrongAnswer.wrong_count
}

test "a grid at odds of under 1,000 to 1 is refused" {
  answer_in_minutes([(740, 2_707), (-763, -2_753)], each(2, 0, -1))
  expect survey([beetle, weevil]) fails WrongAnswer.weak_odds
  answer_in_minutes([(740, 2_707), (-763, -2_753)], 3)
  expect grid_of([beetle, weevil]) == :minute
}
