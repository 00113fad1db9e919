import random
import ./advice { Advice }
import ./grid { Grid }
import ./samples { drawn, gridded, specimens }
import ./survey { Survey }

const in_minutes: List<Text> = ["41.333333 -72.116667", "41.416667 -72.283333", "41.05 -72.433333"]

fn revisions(sites: [Text]) -> List<Revision?> {
  Advice.of(Survey.of(specimens(sites))).entries.map(entry => Revision.of(entry, none, ""))
}

// The remark on one more record among these.
fn remark_on(site: Str, neighbors: [Text] = []) -> Text? {
  var sites = copy neighbors
  sites.push(site)
  revisions(sites)[neighbors.size]?.remark
}

// What a fill with 79 m added makes of a record that needs 2400 m without them.
fn with_79(stated: Str, remarks: Str = "") -> Revision? {
  advice = Advice.of(Survey.of(specimens(["41.716667 -72.866667 {stated}"]))).plus(79)
  Revision.of(advice.entries[0], advice.allowance, remarks)
}

data Stated { meters: u16, has_half: Bool }
type TypedPlaces = Int where 0 <= it <= 7

test "a stated figure is replaced just if it's below the suggestion" {
  stated = each("0.001", "12.5", "2399.99")
  expect revisions(["41.716667 -72.866667 {stated}"]) == [
    Revision {
      meters: "2400",
      remark: "Uncertainty 2400 m (was {stated}) for whole minutes: likely 41°43'N 72°52'W",
    },
  ]

  expect remark_on("41.716667 -72.866667 {each("2400", "2400.0", "2400.01", "5000")}") == none
  expect remark_on("41.529137 -72.318264 0.5") == "Uncertainty 1 m (was 0.5) for its digits"
}

test "a blank or a zero is only replaced by 30 m or more" {
  (stated, was) = each(("", "blank"), ("0", "0"), ("0.00", "0.00"))
  expect remark_on("41.5291 -72.3183 {stated}") == none
  expect remark_on("41.529 -72.318 {stated}") == "Uncertainty 140 m (was {was}) for its digits"
}

test "a suggestion of exactly 30 m is enough" {
  stated = each(none, Numeral.read("0"))
  expect is_outdone(stated, Numeral.whole(30)) and not is_outdone(stated, Numeral.whole(29))
}

test "only a record that's off the grid and states nothing is revised for its collection" {
  expect remark_on("41.271846 -72.190352", in_minutes)
    == "Uncertainty 2400 m (was blank) for its collection"
  expect remark_on("41.271846 -72.190352 0", in_minutes) == none
  expect remark_on("41.2718 -72.1904 5", in_minutes) == "Uncertainty 14 m (was 5) for its digits"
}

test "a record with a grid but no original is given its grid alone" {
  expect remark_on("41.333300 -72.116700", ["41.416700 -72.283300", "41.583300 -72.433300"])
    == "Uncertainty 2400 m (was blank) for whole minutes"
}

test "on every grid, a figure is whole and a remark has nothing that needs quotes" (seed: u64) {
  var rng = random.new(seed)
  grid = rng.choice(Grid.all) else panic("there are grids")
  for revision in revisions(gridded(edit rng, 4, grid.per_degree, 7)) {
    Revision { meters, remark } = revision else panic("every grid's cell is over 30 m")
    expect meters.bytes.all(c => c.is_digit())
    expect not remark.bytes.any(c => c is '"' | ',' | ';' | '|' | '\t' | '\r' | '\n')
  }
}

test "an allowance goes on top of a stated figure that's large enough" {
  (stated, sum, why) = each(
    ("30", "2479", "whole minutes"),
    ("2400", "2479", "whole minutes"),
    ("2479", "2558", "its stated figure"),
    ("5000.5", "5080", "its stated figure"),
  )

  expect with_79(stated) == Revision {
    meters: sum,
    remark: "Uncertainty {sum} m (was {stated}) for {why} plus 79 m: likely 41°43'N 72°52'W",
  }
}

test "a figure stays if a remark says that it has this allowance" {
  first = with_79(each("", "0", "30", "5000.5")) else panic("it's revised")
  (before, after) = (each("", "Map | ", "Map | | ", "a\nb: c | "), each("", " | Checked", "; ok"))
  expect with_79(first.meters, "{before}{first.remark}{after}") == none
}

test "a remark on another figure or another allowance doesn't keep this one out" {
  remarks = each(
    "Uncertainty 3000 m (was 30) for whole minutes",
    "Uncertainty 3000 m (was 30) for whole minutes plus {each(7, 179, 790)} m",
    "Uncertainty 2479 m (was 3000) for whole minutes plus 79 m",
    "Uncertainty 30000 m (was 30) for whole minutes plus 79 m",
    "Uncertainty 2479 m (was 30) for its digits plus 79 m | Uncertainty 3000 m (was 2479) for its digits",
    "3000 m is the radius plus 79 m",
  )

  expect with_79("3000", remarks)?.meters == "3079"
}

test "a figure that has its allowance is raised if its record has come to need more" {
  (stated, sum) = each(("80", "2479"), ("2478", "2557"))
  expect with_79(stated, "Uncertainty {stated} m (was 1) for its digits plus 79 m")?.meters == sum
}

test "a remark's reason, with its allowance, gives the remark's own figure" (
  grid: Grid?,
  places: TypedPlaces,
  stated: Stated,
  allowance: Allowance,
  seed: u8,
) {
  var rng = random.new(seed)
  sites = drawn(edit rng, 4, grid, places)

  // A record that states 0 m gets just what its grid or digits call for.
  unstated = Advice.of(Survey.of(specimens(sites.map(site => "{site} 0")))).entries[0]
  own = unstated.needed
  whole = each(Int(stated.meters), own - 1, own)
  typed = "{whole}{if stated.has_half { ".5" } else { "" }}"
  advice = Advice.of(Survey.of(specimens(sites.map(site => "{site} {typed}")))).plus(allowance)
  Revision { meters, remark } = Revision.of(advice.entries[0], allowance, "") else return
  reason = remark.cut_text(" for ").1?.cut_text(" plus ").0
  if reason == "its stated figure" {
    rounded_up = whole + Int(stated.has_half)
    expect meters == "{rounded_up + allowance}" and rounded_up > own
  } else {
    expect meters == "{own + allowance}"
    expect reason == (unstated.finding.grid()?.title else "its digits")
  }
}
