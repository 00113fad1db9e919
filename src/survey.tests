import random
import ./samples { Conversion, gridded, measured, specimens }
import ./sieve { Point }

fn survey(sites: [Text]) -> Survey { Survey.of(specimens(sites)) }
fn grid_of(sites: [Text]) -> Grid? { survey(sites).verdict?.grid }

const beetle = "12.333333 45.116667"
const weevil = "-12.716667 -45.883333"

test "two sites in whole minutes give a collection its grid" {
  found = survey([beetle, weevil])

  // The second site's digits have a chance of (80 / 1,000,000)² by coincidence.
  expect found.verdict == Verdict { grid: :minute, odds_exponent: 8 }
  expect found.findings.map(it => it.originals?.latitude.line) == [some(740), some(-763)]
  expect found.findings.map(it => it.originals?.longitude.line) == [some(2_707), some(-2_753)]
}

test "every grid is recognized, whether it was rounded or truncated" {
  grid = each(Grid.all)
  var rng = random.new(1)
  found = survey(gridded(edit rng, 30, grid.per_degree, each(5, 6, 9), each(Conversion.all)))
  expect found.verdict?.grid == grid and found.findings.all(it => it.originals is not none)
}

test "weak matches add up across a collection" {
  var rng = random.new(2)
  sites = gridded(edit rng, 12, 3_600, 4)  // Each has about one chance in four by coincidence.
  expect grid_of(sites[..4]) is none and grid_of(sites) == :second
}

test "one record is never enough, however it's repeated or padded out" {
  expect grid_of([]) is none and grid_of([beetle]) is none
  expect grid_of(List.filled(50, "{beetle}")) is none
  expect grid_of([beetle, "12.33333333 45.11666667", "12.3333 45.1166"]) is none
  expect grid_of([beetle, "13.5 46.1", "14 47", "11.2 44.9"]) is none
}

test "sites along one line count that line once" {
  sites: List<Text> = ["12.333333 45.1", "12.333333 45.2", "12.333333 45.3", "12.333333 45.4"]
  expect grid_of(sites) is none
}

test "measured coordinates get no grid" {
  var rng = random.new(3)
  places = each(0..=7)
  count = each(2, 3, 5, 10, 100)
  for _ in 0..20 { expect grid_of(measured(edit rng, count, places)) is none }
}

test "a grid needs most of the sites" {
  var rng = random.new(4)
  minutes = gridded(edit rng, 10, 60, 6)
  expect grid_of(minutes + measured(edit rng, 9, 6)) == :minute
  expect grid_of(minutes + measured(edit rng, 10, 6)) is none
}

test "of several lines that give the same digits, the nearest is proposed" {
  found = survey([beetle, weevil, "12.5 45.1"])
  expect found.findings[2].originals is some(pair)
    and (pair.latitude.line, pair.longitude.line) == (750, 2_706)
}

// `answer_next` stands in for Python, to give the answers that it never should.
fn answer_in_minutes(points: [(Int, Int)]) {
  placements = points.map(((latitude, longitude)) => {
    some(Placement { grid: :minute, point: Point { latitude, longitude } })
  })

  verdict = Verdict { grid: :minute, odds_exponent: 9 }
  Sieve.sift.answer_next(:ok(Proposal { verdict, placements }))
}

test "an original that doesn't give back the digits is refused" {
  answer_in_minutes([(740, 2_707), each((-763, -2_754), (763, -2_753))])
  expect survey([beetle, weevil]) fails WrongAnswer.wrong_original
}

test "a grid that rests on one site is refused" {
  answer_in_minutes([(740, 2_707), (740, 2_707)])
  expect survey([beetle, "12.3333 45.1167"]) fails WrongAnswer.lone_match
  answer_in_minutes([(740, 2_707), (741, 2_707)])
  expect survey(["12 45", "12 45"]) fails WrongAnswer.lone_match
}

test "an answer that skips a record is refused" {
  answer_in_minutes([(740, 2_707)])
  expect survey([beetle, weevil]) fails WrongAnswer.wrong_count
}
