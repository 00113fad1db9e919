# Reviews

## 2027-01-07, of 208aaaa
**Tried,** through the built program:
- Collections built from a known grid: all 13, rounded, truncated, padded, stripped of zeros and through
  floats, with up to 35% of measured sites. Also 9,600 measured collections, and the poles and zero.
- 6,000 mixed collections in two orders, each filled twice, with and without `--add`. Nothing differed.
- 1,500 tables with odd quotes, separators and remarks, filled twice. No other cell changed.
- A table that's cut short, given twice or reached by a link, the program's own output, a full disk, and
  the edges of `--add`.
- 40,000 collections (12 s), 100 MB in 255 columns (7 s), and numbers of 200,000 digits.

I saw no panic, no stopped analysis and no original that fails to give back its digits.

### Bugs, worst first
**1. Floating-point noise in one coordinate hides a record's grid, and its false precision stays.**

    collection,specimen,latitude,longitude,uncertainty_m
    A,1,41.3333,-72.1167,30
    A,2,41.2833,-72.4333,30
    A,3,41.1167,-72.5667,30
    A,4,41.7333,-72.31669999999999,30

- Right: A-4 is on whole minutes and gets 2400 m, with no original. NOTES.md says that places after the
  twelfth are rounded away, and that a record that noise has changed gets a grid and an uncertainty. It
  does get 2400 m as `41.7333,-72.3167`, and with noise in both, as `41.73330000000001,-72.31669999999999`.
- Seen: `--csv` calls it `off_grid` and suggests 30 m, so `--fill` leaves it alone. Exit 0.
- NOTES.md does say that `41.333300, -72.1167` isn't padded, but nobody typed any zeros here.

**2. A valid table is refused if it's short and a note has several lines.**

    collection;specimen;latitude;longitude;uncertainty_m;notes
    A;1;41,333333;-72,116667;;"Mill pond, north bank
    leg. Smith, 1931
    det. Jones, 1950"
    A;2;41,283333;-72,433333;;

- Right: whole minutes and 2400 m for both, as it gives when the note is on one line. README.md accepts
  semicolons and decimal commas, and no line of the note has as many cells as the header.
- Seen: exit 2 and `no column is named collection or collectionCode`, for the report, `--csv` and `--fill`.
  With more copies of the last row, it's refused up to 17 records and read from 18.
- Short tables are refused between commas too, if their notes' lines have semicolons, and between tabs, if
  they have commas.

**3. A ditto mark among decimal commas is reported as a missing column.**

    collection;specimen;latitude;longitude;uncertainty_m;notes
    A;1;41,333333;-72,116667;;pond
    A;2;41,35;-72,116667;;"
    A;3;41,283333;-72,433333;;x
    A;3;41,283333;-72,433333;;x
    A;3;41,283333;-72,433333;;x

- Right: a refusal that names line 3. README.md says that a bare ditto mark has a table refused "with its
  line".
- Seen: exit 2 and `no column is named collection or collectionCode`, with no line, though that column is
  the first. It's the same with 1,000 copies of the last row.

**4. A table is refused if two columns that aren't used have the same heading.**

    collection,specimen,latitude,longitude,uncertainty_m,notes,notes
    A,1,41.333333,-72.116667,,a,b

- Right: 2400 m, as with `notes,Notes`. README.md says that it needs five columns "and ignores any others".
- Seen: exit 2 and `two columns have the same name, on line 1`, which doesn't say which.

### For the owner to decide
README.md or NOTES.md names each of these gaps. I saw each one, and none gives a warning.
- **Floats on a finer grid get 1 m.** Forty sites in hundredths of a degree, stored as single-precision
  floats, get 1 m for 1400 m, and whole seconds get 1 m for about 43 m. So does a lone
  `41.333332,-72.116669`, for 2400 m.
- **The longer coordinate speaks for both.** `41,-72.123457` gets 1 m, though its latitude may be 111 km out.
  So does `41.333333,-72.529137`, whose latitude alone is a whole minute.
- **A stated zero vouches for a record.** Off a collection's whole minutes, a blank is filled with 2400 m,
  but a `0` stays `0`. Many databases write 0 for "unknown".
- **A row can vanish.** If one row ends in a bare `"`, and the next does too but is a cell short, the second
  is in no result and no message. Exit 0.
- **`5.000` is five meters** between commas, beside coordinates with decimal points. `--fill` replaces it
  with 2400, which is a reduction if the contributor meant 5,000.
- **Allowances pile up.** `--fill --add 100` and then `--fill --add 50` take a stated 5000 m to 5150 m.
- **A coarse record can hide in a large collection.** `41.000000,-72.000000` among 200 sites in whole minutes
  gets 2400 m, for 140 km. `41.3333,-72.1167` among 200 measured to four places gets 14 m, for 2400 m.
- **Short digits can get the wrong grid.** Minutes that were padded from two places get 1400 m for 2400 m.
  Two sites in padded tenths, `41.500000,-72.500000` and `41.500000,-73.000000`, get half degrees and 70 km
  for 14 km. Twelve traps that are evenly spaced get whole seconds.

## 2027-01-07, a second review of the same code (58b5360)
**Tried,** through the built program, where the review above didn't look:
- Every pair of the 13 grids in one collection, in six proportions, with and without measured sites. Also
  crowded collections of up to 3,000 records, and one site typed in several ways.
- 32 ways in which software prints a number, and latitudes and longitudes of different lengths.
- 12,000 collections that mix floats, noise and padding, some at the poles, the date line and zero. Each got
  a result, and repeating a record changed none.
- 2,000 valid tables with other separators in their headings and cells, filled twice. All were read, and no
  second fill changed anything.
- One collection of 1,000,000 records (197 s), and of 2,000,000 (398 s), run side by side.
- An empty environment, a link to the program, an input that's emptied during the run, and losing Python.

The four bugs above are still open, since the code hasn't changed.

### Bugs, worst first
**1. Two coarse notations in one collection are merged into a fine grid that no record was on.**

    collection,specimen,latitude,longitude,uncertainty_m
    A,1,41.333333,-72.116667,30
    A,2,41.283333,-72.433333,30
    A,3,41.530000,-72.810000,30
    A,4,41.670000,-72.290000,30

- Right: 2400 m for the two in whole minutes and 1400 m for the two in hundredths, as each pair gets by
  itself. README.md says that a grid has to pass without "the sites that are on coarser grids", and here
  every site is on one.
- Seen: `tenths of a minute, at odds of over 1,000,000,000 to 1`, and 240 m for all four. `--fill` writes
  that, with originals such as `41°31.8'N 72°48.6'W` for `41.530000,-72.810000`. Exit 0.
- More evidence doesn't help. With 200 measured sites, 400 in whole minutes get 2300 or 2400 m. Add 400 in
  hundredths, all at six places, and 783 of the 800 get 230 or 240 m.
- It happens in a collection that gets no grid, too, as with ten of each among 80 measured sites. Other
  pairs do it when there are some measured sites: tenths of a degree with tens of minutes get 2400 m, for
  14 km and 24 km.

**2. Padding hides the grid if latitudes and longitudes had different numbers of places.** That's what a
fixed number of significant digits gives, as in Australia, where longitudes have one more whole digit.

    collection,specimen,latitude,longitude,uncertainty_m
    A,1,-33.333300,151.117000,30
    A,2,-33.283300,150.433000,30
    A,3,-32.116700,151.567000,30
    A,4,-34.733300,150.317000,30

- Right: whole minutes and 2500 m, as it gives without the zeros (`-33.3333,151.117`). README.md says that
  "zeros after the third place" are set aside if most of the collection has them, and every record does.
- Seen: no grid, 15 m for the collection and 30 m for each record. `--fill` changes no row. Exit 0.
- Sixty sites in whole seconds, at seven significant digits, get 45 m. Padded to six places, they get 2 m.
- NOTES.md has the longer coordinate set a record's precision, but without the zeros that costs no grid.

**3. If Python is killed or runs out of memory, the program panics.**
- Input: one collection of 200,000 sites in whole minutes. Run it with `STET_FOREIGN_MB=150`, or `kill -9`
  the program's child during the analysis, as Linux does when memory is short.
- Right: exit 3 and `the analysis of … didn't finish`. README.md says that 3 means "that the run didn't
  finish", and gives no other code for it.
- Seen: exit 101 and a stack trace, with `Panic at std/foreign.stet:193`, and no collection's name. I saw it
  for the report, `--csv` and `--fill`. Nothing is printed on standard output, so no data is harmed.

### For the owner to decide
Each of these follows from a rule in README.md or NOTES.md. I saw each one, and only the last has a message.
- **A large coarse minority can go unnoticed.** 400 sites in whole minutes among 600 in tenths of a minute
  get 240 m, for 2400 m. Of 450 in minutes at three places, among 550 measured sites, 432 get 140 m.
- **The centers of cells aren't a grid.** Quarter-degree squares given by their centers, such as
  `-33.125,18.375`, get half minutes and 1300 m, though each square is some 36 km across its diagonal.
- **Hundredths of a minute aren't a grid either.** Sixty such sites get 1 m, for about 23 m.
- **Noise costs two places their grid,** as padding does. Tens of minutes such as `42.50,-76.33` get 24 km,
  but 1400 m if they were printed as `42.5,-76.329999999999998`.
- **A float that was cut off, and not rounded, isn't seen through.** Sixty sites in whole minutes, such as
  `44.116664,-77.650001`, get 1 m.
- **`0.000000,0.000000` is taken for a site,** though it often means "unknown". It gets 160 km, and moves
  its collection's figure to the equator's, as from 2400 m to 2700 m.
- **A table with both `collection` and `collectionCode` is refused,** as with `latitude` and
  `decimalLatitude`. The message is `two columns have the same name`, though no two headings are the same.
