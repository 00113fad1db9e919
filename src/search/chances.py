"""Weighs matches against coincidence.

Coincidence means that a coordinate's decimals are as likely to be any digits as any others. Chances
are exact fractions and odds are decimal logarithms, so every machine gives the same answer.
"""
from collections import Counter
from decimal import Decimal
from fractions import Fraction
from functools import cache
from math import inf, prod

# A grid is its number of lines per degree, so a coarser one is smaller. This is finer than them all.
NO_GRID = inf

# A collection gets a grid only at odds of 1,000 to 1 or better.
MIN_ODDS_EXPONENT = 3

# The share of a gridded collection's sites that are expected to miss the grid.
MISS_RATE = Fraction(1, 10)

# The same share, where the misses are on a finer grid. They're another notation, and not just slips.
FINER_MISS_RATE = Fraction(1, 3)


@cache
def endings(grid, places):
    """Returns all the decimals that a grid's lines give, when they're rounded or truncated."""
    scale = 10**places
    truncated = {line * scale // grid for line in range(grid)}
    rounded = {(2 * line * scale + grid) // (2 * grid) % scale for line in range(grid)}
    return truncated | rounded


@cache
def chance(grid, places, usual=NO_GRID):
    """Returns the chance that coordinates with these numbers of places all match by coincidence.

    `usual` is the finer grid that they're already known to be on.
    """
    def share(each):
        if usual == NO_GRID:
            return Fraction(len(endings(grid, each)), 10**each)
        return Fraction(len(endings(grid, each) & endings(usual, each)), len(endings(usual, each)))

    return prod(map(share, places), start=Fraction(1))


@cache
def log10(fraction):
    return (Decimal(fraction.numerator) / fraction.denominator).log10()


def fresh_lines(points):
    """Counts the matches by their coordinates' places. A grid line counts once, however many sites lie along it."""
    def longest_first(site):
        return -sum(site.form.places), site.form

    seen, counts = set(), Counter()
    for site in sorted(points, key=longest_first):
        lines = {abs(line): digits.places for digits, line in zip(site.form, points[site])}
        counts[tuple(places for line, places in lines.items() if line not in seen)] += 1
        seen.update(lines)
    return counts


def miss_rate(usual):
    return MISS_RATE if usual == NO_GRID else FINER_MISS_RATE


def evidence(grid, counts, usual):
    """Returns log10 of how much likelier these matches are on this grid than by coincidence among sites on `usual`."""
    return sum(
        count * log10((1 - miss_rate(usual)) / chance(grid, places, usual) + miss_rate(usual))
        for places, count in counts.items()
    )


def odds_exponent(grid, points, misses, usual=NO_GRID):
    """Returns the evidence for a collection's grid, less that of its misses."""
    # The strongest match is left out, so that no one record can carry a collection.
    counts = fresh_lines(points)
    if counts:
        counts[min(counts, key=lambda places: chance(grid, places, usual))] -= 1
    return misses * log10(miss_rate(usual)) + evidence(grid, counts, usual)


def discounted(misses, groups):
    """Matches that share their lines count for less, so this discounts the misses by as much.

    Each group has the matches of one grid.
    """
    lines = sum(len({abs(line) for point in points.values() for line in point}) for points in groups)
    return Decimal(misses * lines) / (2 * sum(len(set(points.values())) for points in groups))
