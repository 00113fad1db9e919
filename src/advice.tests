import random
import ./samples {
  Cut, Noise, drawn, gridded, measured, padded, regional, specimens, stripped, uneven, with_noise,
  zero_filled,
}

const in_minutes: List<Text> = ["2.333333 45.116667", "60.716667 45.883333", "3.05 45.266667"]

// Three of these sites need 2700 m or more, and two need 44 m. The collection is on whole seconds.
const wasps: List<Text> = [
  "-3.333333 37.116667",
  "-3.416667 37.283333",
  "-3.000000 37.000000",
  "-3.271944 37.190278",
  "-3.128611 36.853056",
]

const third_in_seconds: List<Text> = ["-3.385278 37.123889"]

// How many sites a test draws, or how many lines are on a side of their square.
type Count = Int where 1 <= it <= 8
type Several = Int where 10 <= it <= 40
type Others = Int where 0 <= it <= 200
type Side = Int where 2 <= it <= 6

// How many places they have.
type ShortCut = Int where 2 <= it <= 8
type RegionalCut = Int where 4 <= it <= 7

type Noises = List<[Noise; 2]> where 1 <= it.size <= 5

// Some sites in one notation, or measured ones, each of which has `visits` records.
data Visited { grid: Grid?, count: Count, places: VisitedCut, visits: Count }
type VisitedCut = Int where 0 <= it <= 9
type AllVisited = List<Visited> where 1 <= it.size <= 4

fn advice(sites: [Text]) -> Advice { Advice.of(Survey.of(specimens(sites))) }

// The standing and the suggestion of one more record among these.
fn added(sites: [Text], site: Str) -> (Standing, Text) {
  var all_sites = copy sites
  all_sites.push(site)
  entry = advice(all_sites).entries[sites.size]
  (entry.standing, entry.suggested.text())
}

// Each record's grid and figure, and then its collection's.
fn outcomes(sites: [Text]) -> List<(Grid?, Text)> {
  found = advice(sites)
  var all = found.entries.map(entry => (entry.finding.grid(), entry.suggested.text()))
  all.push((found.verdict?.grid, found.suggested.text()))
  all
}

// The great-circle distance, in meters, between two points in degrees.
fn distance(a: (F64, F64), b: (F64, F64)) -> F64 {
  north = ((b.0 - a.0).to_radians() / 2.0).sin()
  east = ((b.1 - a.1).to_radians() / 2.0).sin()
  haversine = north * north + a.0.to_radians().cos() * b.0.to_radians().cos() * east * east
  2.0 * 6_378_137.0 * haversine.sqrt().asin()
}

// A record's suggestion and standing

test "a stated uncertainty is raised, or kept exactly" {
  expect added(in_minutes, "2.35 45.133333 {each("0", "30", "2699.99")}") == (:follows, "2700")
  stated = each("2700.0", "2700.01", "5000", "99999999999999999999999999")
  expect added(in_minutes, "2.35 45.133333 {stated}") == (:follows, stated)
}

test "a record off the grid is trusted only if it states an uncertainty" {
  expect added(in_minutes, "2.718281 45.141592") == (:off_grid, "2700")
  expect added(in_minutes, "2.718281 45.141592 5") == (:off_grid, "5")
}

test "a coarser record gets a wider uncertainty than its neighbors" {
  expect added(in_minutes, "2.000000 45.000000") == (:own_grid, "160000")
  expect added(in_minutes, "2 45") == (:short, "160000")
  expect added(in_minutes, "2.5 45.1") == (:follows, "16000")
}

test "a record off the grid gets the raised figure only if it states none" {
  sites = wasps + ["-2.983333 37.433333"]
  expect advice(sites + ["-3.271846 37.190352"]).verdict?.grid == :second
  expect added(sites, "-3.271846 37.190352") == (:off_grid, "2700")
  expect added(sites, "-3.271846 37.190352 5") == (:off_grid, "5")
}

test "wherever in its cell a specimen was found, the suggestion reaches it" {
  grid = each(Grid.all)
  var rng = random.new(2)
  step = 1.0 / F64(grid.per_degree)
  sites = gridded(edit rng, 60, grid.per_degree, each(4, 6), :truncated)
  is_padded = each(false, true)
  for Entry { finding, suggested, .. } in advice(
    if is_padded { padded(sites) } else { sites }
  ).entries {
    expect is_padded or finding.originals is not none
    point = finding.placement?.point else panic("it's on the grid")
    typed = (finding.specimen.latitude.to_float(), finding.specimen.longitude.to_float())
    for (north, east) in [(-1, -1), (-1, 1), (1, -1), (1, 1)] {
      corner = (F64(point.latitude + north) * step, F64(point.longitude + east) * step)
      expect distance(typed, corner) <= suggested.to_float()
    }
  }
}

test "the poles and the date line are no trouble" {
  expect advice(["90 180", "-90 -180"]).suggested.text() == "120000"
}

// A collection's uncertainty

test "a collection's uncertainty is that of its widest cell" {
  found = advice(in_minutes)
  expect found.suggested.text() == "2700"
  expect found.entries.map(entry => entry.suggested.text()) == ["2700", "2100", "2700"]
  expect found.entries.all(entry => entry.standing == :follows)
}

test "without a grid, the usual digits decide" {
  var rng = random.new(1)
  sites = measured(edit rng, 20, 4)
  expect advice(sites).suggested.text() == "16"
  expect added(sites, "2.718 45.141") == (:follows, "160")
  expect added(sites, "2.71 45.14") == (:short, "1600")
  expect added(sites, "2.333333 45.116667") == (:own_grid, "2700")
}

test "one much-visited site doesn't set the uncertainty of the others" {
  repeats = List<Text>.filled(5, "2.333333 45.116667")
  expect advice(repeats + ["2.7187 45.1412"]).suggested.text() == "16"
  expect advice(repeats).suggested.text() == "2700"
}

test "a collection's uncertainty is never below what most of its sites need" (
  parts: AllVisited,
  seed: u8,
) {
  var rng = random.new(seed), records = List<Text>()
  for part in parts {
    for site in drawn(edit rng, part.count, part.grid, part.places) {
      records.grow_by(part.visits, "{site} 0")  // A record that states 0 m gets its own figure.
    }
  }

  found = advice(records)
  needs = Map.of(found.entries, entry => (entry.finding.specimen.name, entry.suggested)).values()
  expect 2 * needs.count(need => found.suggested.is_below(need)) <= needs.size
}

test "exactly half of the sites doesn't raise a collection's uncertainty, nor does a stated one" {
  expect advice(wasps).suggested.text() == "2700"
  expect advice(wasps + third_in_seconds).suggested.text() == "44"
  expect advice(wasps.map(site => "{site} 9000")).suggested.text() == "2700"
}

test "a repeated site counts once toward a collection's uncertainty, and once against it" {
  coarse = each("-3.333333 37.116667", "-3.333333 37.116666", "-3.33333333 37.11666667", "-3 37")
  expect advice(wasps + third_in_seconds + List<Text>.filled(3, coarse)).suggested.text() == "44"

  fine = each("-3.271944 37.190278", "-3.27194444 37.19027778", "-3.2719 37.1903")
  expect advice(wasps + List<Text>.filled(3, fine)).suggested.text() == "2700"
}

test "a repeated site counts by the smallest of its figures" {
  // The sites that are typed to one place need 16000 m, and the others 2700 m.
  sites: List<Text> = ["2.333333 45.116667", "2.716667 45.883333", "2.5 45.1", "2.3 45.9"]
  expect advice(sites + ["2.1 45.2"]).suggested.text() == "16000"
  expect advice(sites + ["2.1 45.2", "2.100 45.200"]).suggested.text() == "2700"
}

test "a site on no grid that's typed in two ways is one site, which goes by its longest form" {
  retyped: List<Text> = ["2.7187 45.1412", "2.71870 45.1412"]
  expect advice(each(retyped, retyped.reversed()) + ["2.3 45.9"]).suggested.text() == "2"
  expect advice(retyped + ["2.3 45.9", "2.7 45.3"]).suggested.text() == "16000"

  // In the test for a grid it's two misses, which two sites in minutes don't outnumber.
  expect advice(in_minutes[..2] + retyped[..1]).verdict?.grid == :minute
  expect advice(in_minutes[..2] + retyped).verdict is none
}

test "more specimens from one site change no figure, and no record's standing" (
  parts: AllVisited,
  seed: u8,
) {
  var rng = random.new(seed), sites = List<Text>()
  for part in parts {
    sites.append(drawn(edit rng, part.count, part.grid, part.places))
  }

  visited = rng.choice(sites) else panic("there's a site")
  before = advice(sites)
  after = advice(sites + List<Text>.filled(40, visited))
  expect after.suggested == before.suggested
  for at, entry in before.entries {
    expect (after.entries[at].standing, after.entries[at].suggested)
      == (entry.standing, entry.suggested)
  }
}

// The grid that most sites are on

test "the notation that most sites are in sets a collection's grid and uncertainty" {
  // A site that's drawn may be on a coarser grid by chance, so two are given that aren't.
  (grid, near_equator, second, meters) = each(
    (Grid.degree, "1.000000 45.000000", "30.000000 47.000000", "160000"),
    (Grid.minute, "1.116667 45.283333", "30.516667 47.800000", "2700"),
    (Grid.second, "1.128611 45.271944", "30.516944 47.800000", "44"),
  )

  (most, rest) = each((2, 1), (3, 2), (60, 40), (51, 50))
  var rng = random.new(3)
  var sites = gridded(edit rng, most - 2, grid.per_degree, 6)
  sites.extend([near_equator, second])
  for _ in 0..rest {
    other = rng.choice([1, 60, 3_600, 1_000_000].filter(it => it != grid.per_degree))
      else panic("there are three")
    sites.append(gridded(edit rng, 1, other, 6))
  }

  found = advice(sites)
  expect found.verdict?.grid == grid and found.suggested.text() == meters
  expect found.entries.find_where(entry => entry.standing != :follows) == most
  expect found.entries.count(entry => entry.standing == :follows) == most
}

test "a round site doesn't join one in minutes to give their collection that grid" {
  found = advice(["30.500000 47.800000", "1.116667 45.283333", "5.000000 -26.000000"])
  expect found.verdict is none
  expect found.entries.map(entry => entry.finding.grid()) == [some(Grid.tenth), :minute, :degree]
}

test "most sites never stand apart on one coarser grid" (
  a: Grid,
  in_a: Count,
  b: Grid,
  in_b: Count,
  seed: u8,
) {
  var rng = random.new(seed)
  sites = gridded(edit rng, in_a, a.per_degree, 9) + gridded(edit rng, in_b, b.per_degree, 9)
  found = advice(sites)
  chosen = found.verdict?.grid else return
  for grid in Grid.all.filter(it => it.per_degree < chosen.per_degree) {
    expect 2 * found.entries.count(entry => entry.finding.grid() == grid) <= sites.size
  }
}

test "other sites never outvote a majority that has a grid by itself" (
  grid: Grid,
  side: Side,
  places: RegionalCut,
  other: Grid?,
  seed: u8,
) {
  var rng = random.new(seed)
  most = regional(edit rng, side * side, grid.per_degree, places, side)
  rest = drawn(edit rng, most.size - 1, other, places)
  sites = Set.of(most + rest).keys()  // A site that's drawn twice is one site.
  found = advice(sites)
  for apart_on in Grid.all {
    apart = found.entries
      .filter(entry => entry.standing == :own_grid and entry.finding.grid() == apart_on)
      .map(entry => entry.finding.specimen.name)
    expect 2 * apart.size <= sites.size or advice(apart).verdict?.grid != apart_on
  }
}

test "a grid that three sites in five came from is found, however they were typed" (
  grid: Grid,
  cut: Cut,
  loses_zeros: Bool,
  others: Others,
  other: Grid?,
  seed: u8,
) {
  // The finest grids need five places to show, and short decimals need their zeros.
  places = if grid.per_degree > 360 { max(cut, 5) } else { cut }
  is_decimal = grid is :degree | :tenth | :hundredth | :thousandth

  // A miss costs ten to one, and half degrees without their zeros give under five to one for a
  // site.
  count = if loses_zeros and grid is :half_degree { others / 2 } else { others }
  var rng = random.new(seed)
  sites = regional(edit rng, 300, grid.per_degree, places, side: 40)
    + drawn(edit rng, count, other, places)
  found = advice(if loses_zeros and not is_decimal { stripped(sites) } else { sites })
  if grid is :thousandth and found.verdict is none {
    // Their zeros were set aside as padding, and the three places that are left give the same
    // figure.
    expect 140.0 <= found.suggested.to_float() <= 160.0
  } else {
    expect found.verdict?.grid == grid
  }
}

test "thousandths that pass for padding among many readings still set the uncertainty" {
  var rng = random.new(12)
  found = advice(regional(edit rng, 300, 1_000, 5, side: 40) + measured(edit rng, 200, 5))
  expect found.verdict is none and 140.0 <= found.suggested.to_float() <= 160.0
}

test "a regional collection gets the grid that most of its sites are in" {
  (most, rest, places) = each((2_700, 300, 4), (1_500, 500, 6), (301, 300, 6))
  other = each(3_600, 1_000_000)
  var rng = random.new(4)
  sites = regional(edit rng, most, 60, places, side: 60)
  found = advice(sites + regional(edit rng, rest, other, places, side: other))
  expect found.verdict?.grid == :minute and found.suggested.text() == "2400"
  expect found.entries[..most].all(entry => entry.standing == :follows)
}

test "a regional collection in minutes keeps its grid when its trailing zeros are lost" {
  (other, places) = each((1_000_000, 4), (3_600, 4), (3_600, 6))
  var rng = random.new(5)
  sites = regional(edit rng, 700, 60, places, side: 60)
  found = advice(stripped(sites + regional(edit rng, 300, other, places, side: other)))
  expect found.verdict?.grid == :minute and found.suggested.text() == "2400"
}

test "a regional collection that's mostly in minutes gets that grid at three places" {
  var rng = random.new(6)
  sites = regional(edit rng, 600, 60, 3, side: 60) + regional(edit rng, 400, 1_000, 3, side: 1_000)
  expect advice(sites).verdict?.grid == :minute
}

test "a majority that has lost its zeros keeps its grid beside one that's twice as fine" {
  (grid, others) = each((Grid.ten_minutes, 132), (Grid.ten_minutes, 200), (Grid.minute, 200))
  var rng = random.new(57)
  sites = regional(edit rng, 300, grid.per_degree, 3, side: 40)
    + gridded(edit rng, others, 2 * grid.per_degree, 3)
  expect advice(stripped(sites)).verdict?.grid == grid
}

test "sites that are round by chance don't give a coarse minority the collection's grid" {
  var rng = random.new(0)
  sites = regional(edit rng, 300, 120, 3, side: 40) + gridded(edit rng, 164, 60, 3)
  expect advice(sites).verdict?.grid == :half_minute
}

// Padding and noise

test "padding doesn't make a record look more precise" {
  sites: List<Text> = ["2.333 45.116", "2.716 45.883", "3.266 45.433"]
  found = advice(each(sites, padded(sites)))
  expect found.entries.map(entry => entry.suggested.text()) == ["2800", "2800", "2800"]
}

test "whatever length each coordinate had, padding changes no grid and no figure" (
  grid: Grid?,
  latitude: Cut,
  longitude: Cut,
  count: Several,
  is_minority: Bool,
  seed: u8,
) {
  // Three places on both aren't padding in a minority, and otherwise mark thousandths of a degree.
  longest = max(latitude, longitude)
  if longest == 3 { return }

  // Nobody can tell a coordinate's own last zero from padding.
  var rng = random.new(seed)
  sites = uneven(edit rng, 20 * count, grid, [latitude, longitude])
    .filter(site => not site.words().any(it => it.ends_with("0")))
    .first_items(count)
  readings = measured(edit rng, if is_minority { 2 * count } else { 0 }, 10)
    .filter(site => not site.ends_with("0"))
  width = longest + if is_minority { 2 } else { 1 }
  if sites.is_empty() { return }
  expect outcomes(zero_filled(sites, width) + readings) == outcomes(sites + readings)
}

test "a coordinate may have had its own length, though its neighbors had none to lose" {
  var rng = random.new(7)
  neighbors = padded(gridded(edit rng, 20, 60, 4))
  site = each("2.333300 45.117000", "2.333000 45.116700", "2.333333 45.117000")
  expect added(neighbors, site).0 == :follows
}

test "a padded coordinate's own last zero is still evidence for its grid" {
  var rng = random.new(8)
  expect added(measured(edit rng, 100, 6), "2.333300 45.150000") == (:own_grid, "2700")

  // At three places, this latitude would match tens of seconds by chance.
  expect added(measured(edit rng, 20, 7), "2.3050000 45.1083300") == (:own_grid, "270")

  sites: List<Text> = ["2.3333 45.1500", "2.4167 45.2833"]
  expect advice(padded(sites)).verdict == advice(sites).verdict
}

test "readings of another length don't make a minority's padding count as its own zeros" {
  var rng = random.new(11)
  readings = measured(edit rng, 20, 10)
  sites: List<Text> = ["2.315 45.271944", "2.717 45.128611", "3.123 44.385278"]
  expect outcomes(zero_filled(sites, 8) + readings) == outcomes(sites + readings)
}

test "noise in either coordinate costs a record no grid, and doesn't lower its figure" (
  grid: Grid?,
  cuts: (Cut, ShortCut),
  is_swapped: Bool,
  noises: Noises,
  count: Several,
  readings: Count,
  seed: u8,
) {
  // Noise hides whether a coordinate had a last zero.
  var rng = random.new(seed)
  places: [Int; 2] = if is_swapped { [cuts.1, cuts.0] } else { [cuts.0, cuts.1] }
  candidates = uneven(edit rng, 20 * count, grid, places)
    .filter(site => not site.words().any(it => it.ends_with("0")))
  sites = copy candidates.first_items(count)
  neighbors = measured(edit rng, readings, 6)
  noisy = List.filled_by(sites.size, at => with_noise(sites[at], noises[at % noises.size]))
  (before, after) = (advice(sites + neighbors).entries, advice(noisy + neighbors).entries)
  for at in 0..sites.size {
    if before[at].finding.grid() is some(had) {
      expect after[at].finding.grid() is some(has) and has.per_degree <= had.per_degree
    }

    expect not after[at].suggested.is_below(before[at].suggested)
  }
}

test "noise doesn't cost a coordinate that ended in zeros its evidence for a grid" {
  var rng = random.new(9)
  site = with_noise("2.3333 45.3000", [each(Noise.all), each(Noise.all)])
  expect added(measured(edit rng, 100, 6), site) == (:own_grid, "2700")
}

test "a noisy record isn't confused with one that has twelve places" {
  var rng = random.new(10)
  twins: List<Text> = ["2.333 45.117000000000", "2.333 45.11700000000001"]
  sites = gridded(edit rng, 10, 60, 6)
  expect outcomes(sites + twins)[10..12] == outcomes(sites + twins.reversed())[10..12].reversed()
  expect outcomes(sites + twins)[11] == (some(Grid.minute), "2700")
}

// Allowances

test "an allowance is added to each suggestion, which is rounded up to a meter and no further" {
  (stated, sum) = each(
    ("", "2779"),
    ("0", "2779"),
    ("2699.99", "2779"),
    ("2700.0", "2779"),
    ("2700.01", "2780"),
    ("5000", "5079"),
    ("99999999999999999999999999", "100000000000000000000000078"),
  )

  found = advice(in_minutes + ["2.35 45.133333 {stated}"]).plus(79)
  expect found.suggested.text() == "2779"
  expect found.entries.map(entry => entry.suggested.text()) == ["2779", "2179", "2779", sum]
}

test "a record that gets its collection's uncertainty gets the allowance once" {
  entry = advice(in_minutes + ["2.718281 45.141592"]).plus(100).entries[3]
  expect (entry.standing, entry.suggested.text()) == (:off_grid, "2800")
}
