# Notes

## Open questions
- **Who are a record's "neighbors"?** Taken as the other records of its collection, however far
  away they were found.
- **Which grids count?** The spec names degrees and minutes. Seconds, common parts of a degree or a
  minute, and short decimals are tested too, so that they aren't mistaken for minutes.
- **How large is an honest uncertainty?** Taken as the whole diagonal of a grid cell, since nobody
  knows whether the collector rounded or truncated. It covers precision alone, and not the datum or
  the extent of the locality, so it's a lower bound.

## Rules that must always hold
1. Every original that's proposed for my record rounds or truncates back to exactly the digits that
   I submitted.
2. The uncertainty that a contributor stated is never reduced.
3. One matching record is never enough to give my collection a grid, however often its site is
   repeated.
4. Digits that match a grid by coincidence don't get my collection a grid.
5. None of my records is silently left out, or reported under another's name.
6. If my table can be read, I get a result for every collection, whatever digits its records have.

## Other rules
- A record matches a grid only if its latitude and its longitude both do.
- Where several lines of a grid give the same digits, the nearest is proposed.
- The longer of a record's two coordinates sets its precision, since trailing zeros get lost.
- Places after the twelfth are floating-point noise. Trailing zeros after the third place or later
  are padding, if most of the collection's long records have them. Neither is evidence, and a record
  that they've changed gets a grid and an uncertainty, but no original (rule 1).
- Minutes that were cut to two places and then padded, as in 12.330000, pass for hundredths.
- A lone record may get an original and a wider uncertainty for itself, but no grid for its collection.
- A collection's uncertainty is for its record nearest the equator. Without a grid, it goes by the
  digits of its middle record. Each record's own is for its own latitude, so it may be smaller.
- A record that's off its collection's grid and states no uncertainty gets the collection's.
- A row is skipped if it has no collection, or a coordinate or uncertainty that can't be read. That
  includes an uncertainty that may be in thousands: `5,000`, or `5.000` between semicolons.
- A record with no name is called by its line number.
- Coordinates are printed as signed decimals, with all their places.
- The CSV output begins with a byte-order mark, and has a `'` before a cell that could run as a formula.
