# Notes

## Open questions
- **Who are a record's "neighbors"?** Taken as the other records of its collection, however far
  away they were found.
- **Which grids count?** The spec names degrees and minutes. Seconds, common parts of a degree or a
  minute, and short decimals are tested too, so that they aren't mistaken for minutes.
- **How large is an honest uncertainty?** Taken as the whole diagonal of a grid cell, since nobody
  knows whether the collector rounded or truncated. It covers precision alone, and not the datum or
  the extent of the locality, so it's a lower bound.

## Rules that must always hold
1. Every original that's proposed for my record rounds or truncates back to exactly the digits that
   I submitted.
2. The uncertainty that a contributor stated is never reduced.
3. One matching record is never enough to give my collection a grid, however often its site is
   repeated.
4. Digits that match a grid by coincidence don't get my collection a grid.
5. None of my records is silently left out, or reported under another's name.
