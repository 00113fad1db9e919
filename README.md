# False Precision in Coordinates

A museum record that ends in .333333 may locate a beetle only to the nearest mile, because someone turned
20 minutes into decimals. This command finds such records in a curator's table. For each collection, it gives
the likely original notations, an honest uncertainty, and the records that don't follow their neighbors.

## Checking a table
You need Stet, Linux, Python 3.11 or later and a C compiler. Run `stet build` in this folder to make the
program, tmp/main. If you move it, keep tmp/main.foreign beside it. Then give it a table:

    $ cat examples/museum.csv
    collection,specimen,latitude,longitude,uncertainty_m
    Harlow beetles,B-101,-3.333333,37.116667,
    Harlow beetles,B-102,-3.416666,37.283333,30
    Harlow beetles,B-103,-3.05,36.866667,5000
    Harlow beetles,B-104,-2.983333,37.433333,
    Harlow beetles,B-105,-3.271846,37.190352,
    Harlow beetles,B-106,-3.000000,37.000000,
    Coastal survey,C-1,50.718264,-3.531907,8
    Coastal survey,C-2,50.702915,-3.488126,8
    Coastal survey,C-3,50.683333,-3.466667,8
    Coastal survey,C-4,50.655471,-3.440738,
    $ tmp/main examples/museum.csv
    Harlow beetles: 6 records
      Grid: whole minutes, at odds of over 1,000,000,000 to 1 against coincidence
      Suggested uncertainty, from precision alone: 2700 m, but more for 2 records

      Records that follow their neighbors:
        specimen  typed                likely original  stated m  suggested m
        B-101     -3.333333 37.116667  3°20'S 37°07'E          -         2700
        B-102     -3.416666 37.283333  3°25'S 37°17'E         30         2700
        B-103     -3.05 36.866667      3°03'S 36°52'E       5000         5000
        B-104     -2.983333 37.433333  2°59'S 37°26'E          -         2700

      Records that stand apart:
        specimen  typed                likely original  stated m  suggested m
        B-105     -3.271846 37.190352  -                       -         2700  off the collection's grid
        B-106     -3.000000 37.000000  3°S 37°E                -       160000  on whole degrees

    Coastal survey: 4 records
      Grid: none that the collection as a whole supports
      Suggested uncertainty, from precision alone: 1 m, but more for 3 records

      Records that follow their neighbors:
        specimen  typed                likely original  stated m  suggested m
        C-1       50.718264 -3.531907  -                       8            8
        C-2       50.702915 -3.488126  -                       8            8
        C-4       50.655471 -3.440738  -                       -            1

      Records that stand apart:
        specimen  typed                likely original  stated m  suggested m
        C-3       50.683333 -3.466667  50°41'N 3°28'W          8         2300  on whole minutes

The report and this page use a few words of their own.

- A **grid** is the step that coordinates were first written in. There are 13, from whole degrees to whole seconds.
- A **site** is one place, however many records come from it. A collection gets a grid if most of its sites
  match it, at odds of at least 1,000 to 1 against coincidence.
- A record's **neighbors** are the rest of its collection. It **stands apart** from them if it misses their
  grid, is on a grid of its own, or has far fewer digits.
- The **suggested uncertainty** is the whole diagonal of a grid's cell, or of the last digit's, since nobody knows
  whether the collector rounded or truncated. It's rounded up to two figures, and a larger stated one is kept.
  A record that misses the grid and states nothing, like B-105, gets at least its collection's.
- Software can add **padding** (`41.333300`) or **noise** (`-72.31669999999999`), or blur digits by storing them as
  single-precision **floats** (`41.333332`). The command sets those digits aside. Such a record can get a grid
  and an uncertainty, but it gets an original only if that gives back every digit.

With `--csv`, the command prints a row for each record instead, to open in a spreadsheet. With no file, it reads
standard input. It exits with 0, or with 1 if it skipped a row that it couldn't read, which it names on standard
error. A 2 means that the input was refused, and a 3 that the run didn't finish. A table of 640,000 records takes
from one to four minutes.

## Preparing your table
Export the table as UTF-8 text, since a spreadsheet may change the digits. Commas, semicolons, tabs or bars (`|`)
may separate its cells. It needs these columns, under either name, and may have others.

| Column | Darwin Core name | Holds |
|-|-|-|
| collection | collectionCode | The group that the record is weighed with |
| specimen | catalogNumber | The record's name |
| latitude, longitude | decimalLatitude, decimalLongitude | Decimal degrees as typed: `-3.4166`, `3,4166 S` |
| uncertainty_m | coordinateUncertaintyInMeters | The contributor's uncertainty in meters, or blank |

A stray quote, such as a bare ditto mark, has the table refused, and the message says where it is. A tab-separated
table is read without quoting instead, so that each line is a row and each quote an ordinary character.

## Filling in your table
`--fill` prints your table back with better uncertainties, and changes nothing else but the remarks. It never
writes to the input, and it can't be used with `--csv`.

    $ tmp/main --fill examples/museum.csv > tmp/filled.csv
    false-precision: 6 of 10 rows changed
    $ head -3 tmp/filled.csv
    collection,specimen,latitude,longitude,uncertainty_m,georeferenceRemarks
    Harlow beetles,B-101,-3.333333,37.116667,2700,Uncertainty 2700 m (was blank) for whole minutes: likely 3°20'S 37°07'E
    Harlow beetles,B-102,-3.416666,37.283333,2700,Uncertainty 2700 m (was 30) for whole minutes: likely 3°25'S 37°17'E

A stated figure is replaced if it's below the suggestion, but a blank or a zero only by 30 m or more. Each change
gets a remark in `georeferenceRemarks`, which is added as the last column if it's missing. A skipped row comes back
as it was. So does a cell that looks like a formula, so open the result as warily as the original.

## Allowing for the datum
A suggestion covers precision alone. To allow for the datum or the size of a locality, give `--add METERS` with a
whole number from 1 to 100000. It adds that allowance to every suggestion, in the report, `--csv` or `--fill`, and
rounds up to a whole meter. With `--add 100`, B-101 gets 2800 m, and B-103's stated 5000 m becomes 5100 m.

A fill's remarks name the allowance, so keep them: they're why filling again with the same one changes nothing.
Any other run with `--add` adds to the filled figures. To change an allowance, fill your original table again.

## Its limits
**A figure can be too small.**
- Centers of cells, hundredths of a minute and tenths of a second aren't grids.
- The longer coordinate speaks for both, since trailing zeros get lost. So `41,-72.123457` gets 1 m.
- A lone coarse record can hide in a large collection. Beside two or more sites in tenths of a minute, those in
  whole minutes get 240 m if they're under about a fifth of the sites, or there are only two.
- A tenth to a third of other sites can cost very short digits their grid. Minutes at two places then get 1400 m
  for 2400 m, and half degrees without their zeros get 14 km for 70 km.
- Padding is missed if it's all on one axis, or if a minority has just one zero, or zeros after only three places.
  Minutes that were padded from two places pass for hundredths. Rarely, a padded site in seconds loses its grid because
  one coordinate ended in zeros of its own.
- Floats are seen through only to whole minutes or a coarser grid, where most sites have them, and if they were typed
  to four places or more. Two sites may not be enough. Floats that were cut off aren't seen through, and in their
  shortest form, tenths and halves are just short digits.

**Chance can give a grid, or take one away.**
- Evenly spaced sites may get a grid. Ten traps that are 30 m apart can keep step with whole seconds.
- A very small collection may lose its grid to a site that's round by chance. With two sites, that's about one time in
  eight for whole minutes, and one in two for half minutes or fives of minutes, which falls to one in 25 with five.
- Two measured sites that are padded from three places get tenths of a minute about one time in 700.
- About one reading in 10,000 ends in two zeros on both coordinates, and passes for padded. It may get 14 m for 1 m,
  and a site in seconds may lose a grid of its own, and get 16 m for 43 m.

**Some values are taken literally.**
- A stated `0` off the grid stays, and `0.000000,0.000000` is a site. A row with `NA` for its uncertainty is skipped.
- `5.000` beside decimal points is five meters, except between semicolons, where its row is skipped.
- `41.5,-72.1` among whole minutes gets 14000 m for its digits, though its remark names the grid.
- On no grid, only equal values make one site, so `41.5291` and `41.52912` are two.

**A table can be refused or misread, and a run can stop.**
- Two columns with one heading have a table refused, even unused ones. So do `collection` and `collectionCode` together.
- Ditto marks are found by counting cells. A real note of several lines is refused if its first and last lines pass for
  rows, which can start to happen once `--fill` has added a column. Rows that a quote has joined go unnoticed if one of
  them has the wrong number of cells and the joined row has the right one.
- One stray quote turns off the quoting of a whole tab-separated table. `"Ants"` then keeps its quotes, and a quoted
  heading or a note of several lines can have the table refused.
- If Python is killed or runs out of memory, the exit code is 101.

## What's proved
The command is written in Stet, whose compiler proves claims about it, but Python searches for the grids. Nothing is
proved about that search. Its answer is checked on every run, and it's proved that no result skips the check:

- Every original, as it's printed in the report or `--csv`, rounds or truncates to exactly its record's digits.
- A collection has a grid only if two different sites match it, and Python gives odds of at least 1,000 to 1.

The rules below are proved too. They take the grids as found, so if one is missed, a figure can still be far too small.

- No suggestion is below the uncertainty that was stated.
- A number that's read keeps its digits, a coordinate keeps its sign, and no other unit is taken for meters. A plain decimal that's on
  the globe always reads as a coordinate.
- Once the table is split into rows, each gets one result under its own name and collection, or is named as skipped,
  except that `--fill` doesn't name one with no coordinates. A record is printed with its own values.
- The only digits that are set aside are places after the twelfth, and trailing zeros after the third. A coordinate with
  noise may lose a zero in the third place too. A float may be rounded to four places, but only if it's then on a grid,
  in a collection on whole minutes or a coarser one.
- Each suggestion is the diagonal or the stated figure that this page and NOTES.md describe, and a collection's is never
  below what most of its sites need. A diagonal is at least its cell's height, and at most 11% and 2 m over its length
  at the equator.
- An allowance is added to each suggestion, and changes nothing else. No remark can make a fill keep a figure that's
  below what its record calls for plus the allowance.
- A fill only raises a figure, to its suggestion, with a remark that begins with the new figure and the old one. It never
  puts less than 30 m in place of a blank or a zero. Apart from those two cells and any new column, it keeps every byte.

## What's only tested
- The search is only tested: the choice of grid, which records stand apart, and which digits are padding or a float's.
  That coincidence gives no grid is a matter of odds, and is tried on 22,000 measured collections.
- Tests alone show that a good table or row is accepted, and that every collection gets a result in any order of its rows.
- Finding the separator, a missing column, a line number or a stray quote is only tested. So are reading a table without
  quoting, and which marks may stand beside a number.
- That a diagonal reaches across its cell at each latitude is only tested, against the WGS 84 ellipsoid.
- The layout of the report and `--csv` is only tested, as are the grids, standings and headings that they print.
- Tests alone show that a fill picks the right rows and cells, misses none, and quotes and counts them rightly. The same
  goes for the rest of a remark's wording, recognizing an earlier remark, and that a second fill changes nothing.

`stet prove --thorough` runs the proofs, and `stet test --thorough --scripts` the tests. NOTES.md has the finer rules.
