# False Precision in Coordinates

A museum record that ends in .333333 may locate a beetle only to the nearest mile. This command
spots coordinates whose long decimals came from coarse degrees and minutes. For each collection it
gives the likely original notations, an honest uncertainty, and the records that stand apart.

## Running it
Building needs Linux, Python 3.11 or later and a C compiler. Keep tmp/main.foreign beside the program.

    stet build
    tmp/main examples/museum.csv          # prints the report in examples/museum.txt
    tmp/main --csv < examples/museum.csv  # a row for each record, to open in a spreadsheet

The input is UTF-8 CSV, separated by commas, semicolons or tabs. It needs these columns, under either
name, and ignores any others. Export it as text, since a spreadsheet may change the digits.

| Column | Darwin Core name | Holds |
|-|-|-|
| collection | collectionCode | The group that the record is weighed with |
| specimen | catalogNumber | The record's name |
| latitude, longitude | decimalLatitude, decimalLongitude | Decimal degrees as typed: `-3.4166`, `3,4166 S` |
| uncertainty_m | coordinateUncertaintyInMeters | The contributor's uncertainty in meters, or blank |

It exits with 0, or with 1 if it skipped a row that it couldn't read, which it names on standard
error. 2 means that the input was refused, and 3 that the run didn't finish.

## How it decides
Python (src/sieve.py, with `fractions` and `decimal`) tests 13 grids, from whole degrees to whole
seconds, and counts how often random digits of the same length would match each.

- **A collection gets a grid** if most of its sites match, at odds of 1,000 to 1 against coincidence
  even without its strongest match. A repeated site or grid line counts once.
- **The likeliest such grid is taken,** unless more than half of the sites would then stand apart on
  one coarser grid that passes the same test. Then the collection gets that one.
- **The other sites can't outvote such a majority.** It's enough that its sites pass the test by
  themselves, whether the collection would otherwise have a finer grid or none.
- **It has no grid after all** if fewer than two separate sites are left on it, once those that stand
  apart are taken out. Its records may still get grids and originals of their own.
- **A record stands apart** if it misses that grid (`off_grid`), has far fewer digits than its
  neighbors (`short`), or matches another grid too well for a coincidence in a collection of that
  size (`own_grid`).
- **The suggested uncertainty** is the diagonal of a grid cell, or of the last digit's, rounded up to
  two figures. A larger stated one is kept. It covers precision alone, so add to it for the datum and
  the size of the locality.
- **A collection's uncertainty** is that of its grid or its usual digits, or else the largest figure
  that more than half of its sites need, if that's more.

## What's proved
Python's answer is checked on every run, and one that fails stops the run. Whatever Python answers,
it's proved that:

- Every proposed original rounds or truncates back to exactly its record's digits.
- A collection has a grid only if two records, with different digits and at different points, match
  it. They match in the digits that are left when padding and floating-point noise are set aside.
- A record's suggested uncertainty is never below its stated one.
- A collection's uncertainty is never below the figure that more than half of its sites reach, where
  a site counts once, by the smallest of its records' figures. Working out a record's figure, and
  which records are one site, are only tested.
- Each record that's passed to the analysis gets one result, in the same order.

Those proofs are about the values between reading and printing. Reading the table, spotting padding
and noise, and printing notations and reports are only tested. So are the choice of grid, the odds,
which records stand apart, whether a record's figure is large enough, and that Python's answer passes
the check, so that every collection gets a result. test/archive.py checks the printed results for
some 34,000 made-up records against Python's own decimal arithmetic, and test/mixed.py runs 6,000
collections in mixed notations, with their rows in two orders.

A run on 640,000 records takes a minute or two, or up to four if they're one collection in mixed
notations.
