Harlow beetles: 6 records
  Grid: whole minutes, at odds of over 1,000,000,000 to 1 against coincidence
  Suggested uncertainty, from precision alone: 2700 m, but more for 2 records

  Records that follow their neighbors:
    specimen  typed                likely original  stated m  suggested m
    B-101     -3.333333 37.116667  3°20'S 37°07'E          -         2700
    B-102     -3.416666 37.283333  3°25'S 37°17'E         30         2700
    B-103     -3.05 36.866667      3°03'S 36°52'E       5000         5000
    B-104     -2.983333 37.433333  2°59'S 37°26'E          -         2700

  Records that stand apart:
    specimen  typed                likely original  stated m  suggested m
    B-105     -3.271846 37.190352  -                       -         2700  off the collection's grid
    B-106     -3.000000 37.000000  3°S 37°E                -       160000  on whole degrees

Coastal survey: 4 records
  Grid: none that the collection as a whole supports
  Suggested uncertainty, from precision alone: 1 m, but more for 3 records

  Records that follow their neighbors:
    specimen  typed                likely original  stated m  suggested m
    C-1       50.718264 -3.531907  -                       8            8
    C-2       50.702915 -3.488126  -                       8            8
    C-4       50.655471 -3.440738  -                       -            1

  Records that stand apart:
    specimen  typed                likely original  stated m  suggested m
    C-3       50.683333 -3.466667  50°41'N 3°28'W          8         2300  on whole minutes
