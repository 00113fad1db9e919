# False Precision in Coordinates

A museum record that ends in .333333 may locate a beetle only to the nearest mile. This command
spots coordinates whose long decimals came from coarse degrees and minutes. For each collection it
gives the likely original notations, an honest uncertainty, and the records that stand apart.

## Running it
Building needs Linux, Python 3.11 or later and a C compiler. Keep tmp/main.foreign beside the program.

    stet build
    tmp/main examples/museum.csv            # prints the report in examples/museum.txt
    tmp/main --csv < examples/museum.csv    # a row for each record, to open in a spreadsheet
    tmp/main --fill examples/museum.csv     # your own table, with the uncertainties filled in
    tmp/main --add 100 examples/museum.csv  # any of those, with 100 m more for the datum

The input is UTF-8 CSV, separated by commas, semicolons or tabs. It needs these columns, under either
name, and ignores any others. The separator is the one under which the headings have them, whatever the
rows hold. Export it as text, since a spreadsheet may change the digits.

| Column | Darwin Core name | Holds |
|-|-|-|
| collection | collectionCode | The group that the record is weighed with |
| specimen | catalogNumber | The record's name |
| latitude, longitude | decimalLatitude, decimalLongitude | Decimal degrees as typed: `-3.4166`, `3,4166 S` |
| uncertainty_m | coordinateUncertaintyInMeters | The contributor's uncertainty in meters, or blank |

A stray quote, such as a bare ditto mark, has a table refused, with its line. So does a quoted cell that
spreads a row over several lines, if the first and the last each have as many cells as the header. Between
tabs, such a table is read instead with one row to a line, and every quote as an ordinary character.

It exits with 0, or with 1 if it skipped a row that it couldn't read, which it names on standard
error. 2 means that the input was refused, and 3 that the run didn't finish.

## Filling in your table
`--fill` prints your table back with better uncertainties, and a remark on each change. All else comes
back byte for byte. It never writes to the input, so send the output to another file. It can't be used
with `--csv`.

    $ tmp/main --fill examples/museum.csv > filled.csv
    false-precision: 6 of 10 rows changed
    $ head -4 filled.csv
    collection,specimen,latitude,longitude,uncertainty_m,georeferenceRemarks
    Harlow beetles,B-101,-3.333333,37.116667,2700,Uncertainty 2700 m (was blank) for whole minutes: likely 3°20'S 37°07'E
    Harlow beetles,B-102,-3.416666,37.283333,2700,Uncertainty 2700 m (was 30) for whole minutes: likely 3°25'S 37°17'E
    Harlow beetles,B-103,-3.05,36.866667,5000,

- **A stated figure** is replaced if it's below the record's suggestion. A blank or a zero is only
  replaced by 30 m or more. The new figure is in whole meters, and its cell keeps any quotes.
- **The remark** goes in the column `georeferenceRemarks`, after ` | ` if the cell has text already. If
  there's no such column, it's added as the last. A table with two is refused.
- **Its reason** is the record's grid, with its original if it has one. Otherwise it's `its collection`
  for a record that's off the collection's grid and stated nothing, and `its digits` for any other.
- **A row with no coordinates** comes back as it was, with no message and no effect on the exit code.
  Any other row that can't be read comes back too, but is named.

Nothing is put before a cell that looks like a formula, so open the result as warily as the original.

## Allowing for the datum
`--add METERS` makes every suggestion that many meters more, in the report, `--csv` and `--fill`. METERS
is a whole number from 1 to 100000. The sum is rounded up to a whole meter and no further. No grid,
original or standing changes.

    $ tmp/main --add 100 examples/museum.csv | head -3
    Harlow beetles: 6 records
      Grid: whole minutes, at odds of over 1,000,000,000 to 1 against coincidence
      Suggested uncertainty, from precision plus 100 m: 2800 m, but more for 2 records

- **A larger stated figure gets it too,** since that's its record's suggestion: 5000 m becomes 5100 m.
  In a fill, the reason is then `its stated figure`, and any original follows. One that only equals what the
  record's grid or digits call for keeps their reason.
- **`--fill` goes by the sum,** also for the 30 m that a blank or a zero needs. Its remark names the
  allowance: `Uncertainty 2800 m (was 30) for whole minutes plus 100 m: likely 3°25'S 37°17'E`.
- **Filling again with the same allowance changes nothing.** A figure stays if a remark says that it has
  this allowance, unless its record has come to need more. So keep the remarks.
- **Any other run with `--add` adds to a filled figure,** as to any stated one. That's a fill with another
  allowance, the report and `--csv`. To change an allowance, fill your original table again.

## How it decides
Python (src/sieve.py, with `fractions` and `decimal`) tests 13 grids, from whole degrees to whole
seconds, and counts how often random digits of the same length would match each.

- **A collection gets a grid** if most of its sites match, at odds of 1,000 to 1 against coincidence
  even without its strongest match and the sites that are on coarser grids. A repeated site or grid
  line counts once, and the matches that luck would give anyway don't count toward the majority.
- **Sites on coarser grids are no evidence for a finer one,** for a collection or a record. Whole minutes
  beside hundredths of a degree each get their own grid, though all of them match tenths of a minute. Beside
  real tenths they still do, if there are too many of them for a coincidence.
- **The likeliest such grid is taken,** unless more than half of the sites would then stand apart on
  one coarser grid that passes the same test. Then the collection gets that one. Sites whose digits
  are too short to stand apart one by one may do so together.
- **The other sites can't outvote such a majority.** It's enough that its sites pass the test by
  themselves, whether the collection would otherwise have a finer grid or none.
- **It has no grid after all** if fewer than two separate sites are left on it, once those that stand
  apart are taken out. Its records may still get grids and originals of their own.
- **A record stands apart** if it misses that grid (`off_grid`), has far fewer digits than its
  neighbors (`short`), or matches another grid too well for a coincidence in a collection of that
  size (`own_grid`).
- **Padding is set aside:** zeros after the third place if most of the collection has them, and
  otherwise two or more on both coordinates, after four places or more of a record's own. Each
  coordinate may have had its own length, of three places or more, as in `-33.333300,151.117000`.
- **Noise after the twelfth place is set aside,** in one coordinate or both, as in `-72.31669999999999`. A
  record with three places or more of its own gets the grid and figure of those places.
- **Single-precision floats,** such as `41.333332` for 41°20', are tried again at four places, if most
  sites have such digits. That's kept if it gives whole minutes or a coarser grid. As with padding, a
  record gets an original only if that gives back every digit.
- **The suggested uncertainty** is the diagonal of a grid cell, or of the last digit's, rounded up to
  two figures. A larger stated one is kept. It covers precision alone, so add to it for the datum and
  the size of the locality, as `--add` does.
- **A collection's uncertainty** is that of its grid or its usual digits, or else the largest figure
  that more than half of its sites need, if that's more. In both, records on no grid whose values are
  equal are one site, which goes by its longest form.

## Its limits
- **Evenly spaced sites may get a grid.** Ten traps that are 30 m apart, typed to four places, can keep
  step with whole seconds. The odds suppose that each site's digits are independent.
- **A very small collection may lose its grid to a round site.** Two sites in whole minutes get no grid for
  their collection about one time in eight, since one is on a coarser grid by chance, and gets that. For
  half minutes or fives of minutes it's nearer one time in two, and one in 25 with five sites.
- **A few coarse sites can hide on a finer grid that's really there.** Beside two or more sites in tenths of
  a minute, those in whole minutes get 240 m if they're under about a fifth, or there are only two.
- **Padding may count toward a grid that isn't decimal,** if no grid passes without it. Two measured
  sites that are padded from three places get tenths of a minute about one time in 700.
- **Very short digits may lose their grid to a minority.** A tenth to a third of other sites can cost
  minutes at two places their grid, or half degrees without their zeros. They then get 1400 m for
  2400 m, or 14 km for 70 km. Minutes that were padded from two places pass for hundredths.
- **Ditto marks are found by counting cells.** A real note whose first and last lines happen to fit is
  refused too. Rows that a quote has joined aren't noticed if the first or the last has the wrong
  number of cells, and the joined row has the right one.
- **Floats are only seen through to whole minutes or a coarser grid,** where most sites have them, and
  if they were typed to four places or more. They count as four places against coincidence, so two
  sites may not be enough. In their shortest form, tenths, halves and the like are just short digits.
- **A reading that ends in two zeros by chance is widened,** as from 1 m to 14 m. That's about one in
  10,000. A site in seconds that ends so may lose a grid of its own, and get 16 m for 43 m. A minority
  with one zero, or with zeros after only three places, isn't taken as padded. Nor is a collection whose
  zeros are all on one axis, as in `-33.333333,151.116670`.
- **Only equal values make one site on no grid.** `41.5291` and `41.52912` are two. In the test for a
  grid, a site that's typed in two ways is still two misses.
- **A tab-separated table is read wholly with its quoting, or wholly without.** After one stray quote,
  `"Ants"` keeps its quotes and each line of a note is a row, so a quoted heading or a line break in a
  note can still have the table refused.
- **A filled table has one more cell to count.** That can make a note of several lines pass for rows, so
  that a later run refuses the table or, between tabs, reads it without quoting. If a second `--fill`
  would then change it, the first is refused.

## What's proved
Nothing is proved about the Python that finds the grids. Its answer is checked on every run, and one that
fails stops the run. It's proved that no result skips that check, so in any run that finishes:

- Every original gives back its record's digits.
- A collection has a grid only if two records, with different digits and at different points, match
  it, and the odds that Python gives for it are at least 1,000 to 1.

The rules below are proved too, with two gaps. They take the grids as found, so if a grid is missed, a
figure can be far too small and still meet them. And they don't say that a good table or row is accepted.

- **A stated uncertainty is never reduced.** No suggestion is below it.
- **Numbers are read as typed.** A coordinate keeps its digits and its sign or hemisphere. A stated
  uncertainty keeps its digits, and no other unit is taken for meters. A plain decimal that's on the globe,
  such as `-3.4166`, always reads as a coordinate.
- **No row is lost before printing.** Once the table is split into rows, each gets one result, under its
  own name and collection, or is named as skipped. `--fill` doesn't name one that has no coordinates.
- **Few digits are ignored:** only places after the twelfth, and trailing zeros after the third. To match a
  grid, a coordinate that has over twelve places may lose a zero in the third too. A record that's taken
  for a single-precision float may also be rounded to four places, but only if it's then on a grid, and its
  collection is on whole minutes or a coarser one.
- **A record's line has its own name, coordinates and uncertainties,** in the report and `--csv`. Its
  original, as printed, rounds or truncates to exactly its digits.
- **A record's own figure** is the diagonal of its grid's cell or its last digit's, whichever is coarser.
  The last digit is that of its longer coordinate. On a grid, the cell is widened by the distance from the
  typed coordinates to the grid's point.
- **A record's suggestion** is its own figure or its stated one, whichever is larger. If it states nothing
  and is on no grid, though its collection is, it gets at least the collection's. That doesn't apply to
  a record with far fewer digits than its neighbors.
- **A collection's uncertainty** is the diagonal of its grid's cell, at its record nearest the equator.
  With no grid, it goes by the digits of its middle site, among those on no grid. It's raised to the
  largest figure that more than half of its sites need, if that's more. A repeated site counts once, by its
  most precise record.
- **A diagonal** is at least its cell's height, and at most 11% and 2 m over its length at the
  equator.
- **An allowance** is added to each of those suggestions, and the sum is rounded up to a whole meter. It
  changes no grid, original or standing. In a fill, no remark can keep a figure that's below the record's
  own figure plus the allowance.
- **A fill only raises a figure,** to its record's suggestion, with a remark that begins with the new
  figure and the old one. A blank or a zero is never replaced by less than 30 m.
- **A fill keeps the rest,** byte for byte and in order. Besides any new column, it changes just two cells
  for each figure that it raises. That it picks the right row and cells is only tested.

## What's only tested
- **That coincidence gives no grid.** That's a matter of odds, so a rare collection will get one.
  test/coincidence.py runs 22,000 measured collections that crowd into a few kilometers, at three to
  five places and some padded, noisy or through floats. It compares the odds of 3,000 gridded ones with a
  slow model's.
- **The choice of grid,** that none rests on sites that are on coarser ones, which records stand apart,
  when zeros count as padding, that padding and noise cost no grid, and which digits are taken for a
  float's print.
- **That every collection gets a result,** whatever the order of its rows. The proofs say nothing of
  a run that stops. test/mixed.py runs 6,000 collections in mixed notations, in two orders.
- **That a diagonal reaches across its cell** at each latitude, which is compared with the WGS 84
  ellipsoid, and turning a coordinate into a float for that.
- **The rest of reading:** that a good table or row is accepted, finding the separator, which column is
  called missing, a row's line number, noticing that a stray quote has joined two lines into one row, turning
  a tab-separated table's quotes into ordinary characters, and which marks may stand beside a coordinate or
  group thousands.
- **The rest of printing:** laying the cells out under their collections, the grids and standings in
  `--csv`, and the report's remarks and headings, which include the collection's grid and uncertainty.
  test/archive.py checks the report and `--csv` for some 34,000 made-up records against Python's own
  decimal arithmetic.
- **The rest of filling:** cutting a table where the reader does, finding its two columns, which cells
  get quotes, a remark's reason, allowance and original, that no record due for a change is missed, the
  count, recognizing an earlier fill's remark, and that a second fill changes nothing. test/fill.py
  compares each byte of 71 tables with a plain model's, 30 of them with an allowance.

A run on 640,000 records takes a minute or two, or up to four if they're one collection in mixed
notations or through floats. `--fill` takes about as long.
