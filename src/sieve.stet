// Asks which grids could have produced a collection's digits. sieve.py answers the port, and
// survey.stet checks the answer.
import ./grid { Grid, Line }
import ./padding { Places }

pub data Spacing { grid: Grid, per_degree: Int }

// A record's padded form, in signed decimal degrees, and the places that cut it to its other forms.
pub data Record { padded_latitude: Text, padded_longitude: Text, places: Places }

pub data Point { latitude: Line, longitude: Line }

// The grid that a record seems to have come from, and the point on it that gives each
// coordinate's own digits.
pub data Placement { grid: Grid, point: Point }

// The odds for this grid, against coincidence, are at least ten to the power `odds_exponent`.
pub data Verdict { grid: Grid, odds_exponent: Int }

// There's one placement for each record, in the same order.
pub data Proposal { verdict: Verdict?, placements: List<Placement?> }

pub port Sieve {
  // The spacings go from the coarsest to the finest.
  sift(spacings: [Spacing], records: [Record]) readonly within forever -> Proposal
}
