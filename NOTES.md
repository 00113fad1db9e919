# Notes

## Rules that must always hold
1. Every original that's proposed for my record rounds or truncates back to exactly the digits that
   I submitted.
2. The uncertainty that a contributor stated is never reduced.
3. One matching record is never enough to give my collection a grid, however often its site is
   repeated.
4. Digits that match a grid by coincidence don't get my collection a grid, whether or not they're padded
   or noisy, or went through floats.
5. None of my records is silently left out, or reported under another's name.
6. If my table can be read, I get a result for every collection, whatever digits its records have,
   and the order of my rows doesn't change it.
7. My collection's uncertainty is never below what more than half of its sites need.
8. Filling changes nothing in my table but uncertainties and remarks, and every row comes back in its
   place.
9. No uncertainty goes down when I fill my table, and none changes without a remark that gives the old one.
10. Filling a table that's just been filled, with the same allowance or with none, changes nothing more.
11. An allowance changes no grid, no original and no record's standing.
12. Neither my collection nor a record gets a fine grid only because of sites that are on coarser ones.
13. I'm never told that a column is missing when my headings have it.

## Other rules
These use README.md's words. A grid's *lines* are its latitudes and longitudes, and they cross at its *points*.

### Sites and matches
- The 13 grids are listed in src/grid.stet. A record matches one if both of its coordinates are lines of
  it, rounded or truncated. Where several lines give the same digits, the nearest is proposed.
- Records are one site if they're given the same point, on whichever grids, or if they're on no grid and
  their values are equal. But in the test for a grid, a site that's typed in two ways is two misses.

### A collection's grid
- A grid passes the test if most sites match it, at odds of 1,000 to 1 against coincidence. It has to
  reach them without its strongest match, and without the sites that would get coarser grids if the
  collection had none, though the printed odds include those. A line counts once, and each miss costs ten to one.
- In that majority, the matches that are expected by luck, going by the number of misses, count as misses.
  Where the majority would leave a finer grid, that's the luck of sites on that grid.
- A site that stands apart counts neither way. Nor does one that's too short to miss the grid, as any three
  places are for whole seconds, but the matches have to outnumber those too.
- A grid needs sites of its own: two for a collection, and one for a record. A site isn't its own if it
  matches a coarser grid that under a tenth of all such digits would. So two sites in whole minutes give their
  collection no grid if one is on fives of minutes by chance, since rule 12 comes first.
- A site that's round by chance stays on a finer grid that has two of its own, and counts toward its majority.
- A site that's on two grids, neither of which has all of the other's lines, counts for both, so long as
  some site needs the finer. It may get either.
- The likeliest grid that passes is taken, or none. But if more than half of the sites would then stand
  apart on one coarser grid, the collection gets that one. It's enough that those sites pass the test by
  themselves. The odds are then the whole collection's if they reach 1,000 to 1, and otherwise the majority's.
- The collection has no grid after all if fewer than two separate sites are left on it, once those that
  stand apart are taken out.

### A record's grid
- A record gets a grid of its own if it matches too well for a coincidence in a collection of that size.
  It gets that grid's original and uncertainty even if it's alone, or its collection has no grid.
- Sites that are too short to stand apart one by one may do so together, if they match at 1,000 to 1 against a
  coincidence on the finer grid, or on none. The misses are discounted as much as the matches are for sharing
  their lines. A miss costs ten to one, or three to one if it's on the finer grid.
- Such sites needn't be a majority, or all on one grid, if luck would give each grid at most a tenth of its
  sites. In a collection with no grid, that takes two grids or more.

### Padding, noise and floats
- Places after the twelfth are noise, and are rounded away. So are the zeros that this leaves, if the
  record's own digits run to three places or more. Noise hides whether a coordinate had trailing zeros, so
  it's then tried at two places or more, and never at one, where nearly any grid would match. So
  `41.3333, -72.30000000000001` gets whole minutes, and not the tens of minutes that it gets with `-72.3`.
- Zeros after the third place are padding if most of the collection's sites of three places or more have them.
  Whatever its neighbors have, a record is padded if its own digits run to four places or more, and both
  coordinates have two zeros or more after that place. `41.333300, -72.1167` isn't.
- Padding begins where a record's own digits end. If that's before the third place, it begins where the middle
  long site's does. Each coordinate then matches a grid at its own length, of three places or more, as in
  `-33.333300, 151.117000`. In a padded collection, that goes for a record with zeros on just one coordinate too.
- Zeros that only bring a coordinate up to the other's length are still evidence for a grid, as in
  `41.333300, -72.150000`, if they cost the site no grid, or leave it one that's under twice as fine. But none
  are if more sites of that length have such zeros that no grid accounts for than have no such zeros.
- If no grid passes the test without the padding, it's tried with it. Where only one coordinate has noise,
  its zeros beyond the other's length still don't count.
- A record may be a single-precision float's print if both coordinates are exactly what such a float makes of
  a whole minute, cut to four places or more, or of any number of four places. If most sites may be, those of
  them that are on no grid are rounded to four places, and the collection is tested again. That answer stands
  only if it's whole minutes or a coarser grid. A record that's still on no grid keeps all of its places.

### Uncertainties
- A record's own figure is the diagonal of its grid's cell or its last digit's, whichever is coarser, at its own
  latitude. On a grid, the cell is widened by the distance from the typed coordinates to the grid's point.
- A collection's figure is the diagonal of its grid's cell, at its record nearest the equator. Without a grid,
  it goes by the digits of its middle site on no grid. It's raised to the largest figure that more than half of
  its sites need (rule 7), which changes no grid and no standing.
- A record that's off the grid and states nothing gets at least that raised figure, unless it has far fewer digits
  than its neighbors. A stated zero counts as a figure here, so such a record goes by its own digits.
- A site needs the smallest of its records' own figures, whatever was stated. On no grid, that's the figure of
  its longest form, once padding is set aside.

### Reading a table
- The separator is the one under which the headings have the most of the five columns, whatever the rows hold.
  That one says which column is missing. A column that a stray quote has taken in, on its way to a later line,
  is refused as that quote.
- A row is skipped if it has no collection, or a coordinate or uncertainty that can't be read. That includes an
  uncertainty that may be in thousands: `5,000`, or `5.000` in a row whose coordinates have a decimal comma or
  no decimal point.
- The table is refused if any row has the wrong number of cells, even one with no coordinates.
- It's refused if a quoted cell spreads a row or the header over several lines, and the first and the last each
  have as many cells as the header (rule 5). They're counted both by cutting at every separator, and where that
  cell begins and ends, with each other quoted cell as one. A header of several lines is also refused if its
  first line has all five columns, and as many cells as its last.
- A tab-separated table that's refused with its quoting, even for a row's length, is read without it. If that
  fails too, the first reason is given where it was a row's length or a lone CR, or where the second is a
  missing column. Otherwise the second is.

### Printing
- A record with no name is called by its line number. Coordinates are printed as signed decimals, with all
  their places.
- `--csv` calls a standing `follows`, `off_grid`, `short` or `own_grid`. It begins with a byte-order mark, and
  has a `'` before a cell that could run as a formula.

### Filling
- A cell is blank if it has nothing but white space. A new uncertainty is in whole meters, and replaces the
  whole cell, with its spaces and its unit. The cell keeps any quotes.
- A remark follows ` | ` if its cell has text already, after that text's last space, and after its quotes in a
  table that's read without quoting. Between bars, the cell is then quoted (rule 8).
- A remark's reason is `its stated figure`, if that's above what the record calls for. Otherwise it's the
  record's grid, or `its collection` for a record that's off the collection's grid and stated nothing, or else
  `its digits`. Any allowance follows the reason, and then any original.
- With `--add`, a fill goes by the sum, also for the 30 m that a blank or a zero needs. A figure stays if one of
  its row's remarks gives that figure and that allowance, for whatever reason, and it's still at least what
  the record calls for plus the allowance.
- A table with two remarks columns is refused. So is a tab-separated one if the new column would have it read
  without its quoting, and a second fill would then change it (rule 10).
- A row with no coordinates gets no message, and has no effect on the exit code. The count of rows includes
  those that weren't weighed, and is in plain digits.
