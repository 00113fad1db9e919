# Notes

## Open questions
- **Should two sites in whole minutes keep their grid if one is on fives of minutes by chance?** They don't.
  The ticket says both that such a site is no evidence and that a real grid is kept, and the digits can't
  tell the two apart. Rule 12 is taken to come first, which errs toward the wider figure.
- **How short may a coordinate with noise have been?** Noise hides whether it had trailing zeros. It's tried
  at two places or more, since at one it matches nearly any grid. So `41.3333, -72.30000000000001` gets whole
  minutes, as with `-72.3000`, and not the tens of minutes that it gets with `-72.3`.

## Rules that must always hold
1. Every original that's proposed for my record rounds or truncates back to exactly the digits that
   I submitted.
2. The uncertainty that a contributor stated is never reduced.
3. One matching record is never enough to give my collection a grid, however often its site is
   repeated.
4. Digits that match a grid by coincidence don't get my collection a grid, whether or not they're padded
   or noisy, or went through floats.
5. None of my records is silently left out, or reported under another's name.
6. If my table can be read, I get a result for every collection, whatever digits its records have,
   and the order of my rows doesn't change it.
7. My collection's uncertainty is never below what more than half of its sites need.
8. Filling changes nothing in my table but uncertainties and remarks, and every row comes back in its
   place.
9. No uncertainty goes down when I fill my table, and none changes without a remark that gives the old one.
10. Filling a table that's just been filled changes nothing more.
11. An allowance changes no grid, no original and no record's standing.
12. Neither my collection nor a record gets a fine grid only because of sites that are on coarser ones.
13. I'm never told that a column is missing when my headings have it.

## Other rules
- A record's neighbors are the rest of its collection, however far away they were found.
- The 13 grids are degrees, minutes and seconds, common parts of a degree or a minute, and short
  decimals (src/grid.stet).
- A suggestion is a cell's whole diagonal, since nobody knows whether the collector rounded or truncated.
- Exactly half of the sites isn't enough for a grid that they stand apart on to become the
  collection's. In that count, records at one point of a grid are one site, however many places they
  were typed to.
- Sites stand apart together if they match at 1,000 to 1 against a coincidence on the finer grid, or on
  none. There the misses are discounted as much as the matches are for sharing their lines. A miss costs
  ten to one, or three to one if it's on the finer grid.
- Such a grid's odds are those of the whole collection if they reach 1,000 to 1. Otherwise they're
  those of its majority alone.
- A site that's too short to miss a grid, as any three places are for whole seconds, counts neither
  way. The matches have to outnumber such sites, as well as the misses.
- The matches that are expected by luck, going by the number of misses, count as misses in a majority.
  Where the majority would leave a finer grid, that's the luck of sites on that grid.
- A grid has to pass without the sites that would get coarser ones if the collection had none, but the
  printed odds include them.
- A grid also needs sites of its own: two for a collection, and one for a record. A site isn't its own if
  it matches a coarser grid that under a tenth of all such digits would.
- A site that's on two grids, neither of which has all of the other's lines, counts for both, so long as
  some site needs the finer. It may get either.
- A site that's round by chance stays on a finer grid that has two of its own, and counts toward its
  majority. One that stands apart counts neither way.
- Records also stand apart together, on one coarser grid or several, if luck would give each grid at most
  a tenth of its sites, and they match at 1,000 to 1 between them. They needn't be a majority. In a
  collection with no grid, that takes two grids or more.
- A site that misses a grid and is typed in two ways is two misses.
- A record matches a grid only if its latitude and its longitude both do.
- Where several lines of a grid give the same digits, the nearest is proposed.
- The longer of a record's two coordinates sets its precision, since trailing zeros get lost.
- Places after the twelfth are floating-point noise, and are rounded away. So are the zeros that this
  leaves, if the record's own digits run to three places or more. If only one coordinate has noise, those
  beyond the other's length never count toward a grid.
- Trailing zeros after the third place or later are then padding, if most of the collection's long
  sites have them. They're set aside, unless no grid passes the test without them.
- A record is padded whatever its neighbors have, if its own digits run to four places or more, and
  both coordinates have at least two zeros after that place. `41.333300, -72.1167` isn't.
- A record's padding begins where its own digits end. If that's before the third place, it begins
  where the middle long site's does.
- Where padding is set aside, each coordinate matches a grid at its own length, of three places or more.
  In a padded collection that goes for a record with zeros on just one coordinate, too.
- Zeros that only bring a coordinate up to the other's length are still evidence for a grid, as in
  `41.333300, -72.150000`, if they cost the site no grid, or leave it one that's under twice as fine. But none
  are if more sites of that length have such zeros that no grid accounts for than have no such zeros.
- A record may be a single-precision float's print if both coordinates are exactly what such a float
  makes of a whole minute, cut to four places or more, or of any number of four places.
- If that holds for most of a collection's sites, those of them that are on no grid are rounded to four
  places and the collection is tested again. That answer stands only if it's whole minutes or a
  coarser grid. A record that's still on no grid then keeps all of its places.
- A record that noise, padding or a float has changed may count toward a grid, and gets a grid and an
  uncertainty, but no original (rule 1).
- A lone record may get an original and a wider uncertainty for itself, but no grid for its collection.
- A collection's uncertainty is for its record nearest the equator. Without a grid, it goes by the
  digits of its middle site on no grid. Each record's own is for its own latitude, so it may be smaller.
- That's raised if most sites need more (rule 7). What a site needs is what its grid and digits call
  for, whatever was stated. The raise changes no grid and no record's standing.
- In both counts, records are one site if they're given the same point, on whichever grids, or if
  they're on no grid and their values are equal. A site counts by the smallest of its records' figures,
  which on no grid is that of its longest form, once padding is set aside.
- A record that's off its collection's grid and states no uncertainty gets the collection's, after
  any raise.
- A row is skipped if it has no collection, or a coordinate or uncertainty that can't be read. That
  includes an uncertainty that may be in thousands: `5,000`, or `5.000` between semicolons or in
  a row whose coordinates have a decimal comma or no decimal point.
- If no separator gives the headings all five columns, the one that gives them the most says which is
  missing. A column that a stray quote has taken in, on its way to a later line, is refused as that quote.
- The table is refused if a quoted cell spreads a row or the header over several lines, and its first
  line and its last, cut at every separator, each have as many cells as the header (rule 5).
- The row's other quoted cells can't hide that. It's refused too if the lines where that cell begins and
  ends have as many cells as the header, when each of the others counts as one.
- A header of several lines is also refused if its first line has all five columns, and as many cells
  as its last.
- A tab-separated table that's refused with its quoting is read with one row to a line, and every quote
  as an ordinary character. That includes one whose quotes only leave a row with too few cells.
- If that fails too, the first reason is given where it was a row's length or a lone CR, or where the
  second is a missing column. Otherwise the second is.
- A record with no name is called by its line number.
- Coordinates are printed as signed decimals, with all their places.
- The CSV output begins with a byte-order mark, and has a `'` before a cell that could run as a formula.
- `--fill` takes a stated zero for a figure when it weighs a record, so one that's off its collection's
  grid goes by its own digits, and doesn't get the collection's uncertainty.
- A cell is blank if it has nothing but white space. A new uncertainty replaces the whole cell, with its
  spaces and its unit, and a remark follows the old one's last space.
- In a table that's read without quoting, a remark follows any quotes in its cell.
- Bars are accepted as separators too. There a remark that follows another has its cell quoted, since
  ` | ` would otherwise split it (rule 8).
- `--fill` refuses a tab-separated table if the new column would have it read without its quoting, and a
  second fill would then change it (rule 10).
- A row with no coordinates still has the table refused if it has the wrong number of cells.
- The count of rows includes those that weren't weighed, and is in plain digits.
- With `--add`, each suggestion is that many meters more than without it, rounded up to a whole meter and
  no further. A fill goes by the sum, also for the 30 m that a blank or a zero needs.
- An allowance goes on top of a contributor's larger figure too.
- A remark names the allowance after its reason. Whatever reason it gives, it shows that its figure has
  that allowance.
- Rule 10 is about a fill with the same allowance as the last, or with none. Another allowance is a new
  request.
- A figure has its allowance already if one of its row's remarks gives that figure and that allowance,
  and it's still at least the record's own figure plus the allowance.
